fn candidates(band: Band) -> List<Int> { List.filled_by(band.count(), i => Int(band.at(i))) }

test "the high end is a candidate only if a step lands on it" {
  expect candidates(Band { low: 100, high: 150, step: 25 }) == [100, 125, 150]
  expect candidates(Band { low: 100, high: 149, step: 25 }) == [100, 125]
}

test "a band may have one candidate" {
  expect candidates(Band { low: 100, high: each(100, 124), step: 25 }) == [100]
}

test "a band has just its candidates" {
  band = Band { low: 100, high: 160, step: 25 }
  khz = each(1..200)
  expect band.has(khz) == [100, 125, 150].has(khz)
}

test "a band is read from its text" (band: Band) { expect Band.read("{band}") == band }

test "a malformed band is refused" {
  expect Band.read(each("", "1:2", "1:2:3:4", "2:1:1", "0:2:1", "1:2:0", "1:2:-1", "1:50:12.5"))
    is none
}
