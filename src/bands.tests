fn candidates(band: Band) -> List<Int> { List.filled_by(band.count(), i => Int(band.at(i))) }

test "the high end is a candidate only if a step lands on it" {
  expect candidates(Band { low: 100, high: 150, step: 25 }) == [100, 125, 150]
  expect candidates(Band { low: 100, high: 149, step: 25 }) == [100, 125]
}

test "a band may have one candidate" {
  expect candidates(Band { low: 100, high: each(100, 124), step: 25 }) == [100]
}

test "a band has just its candidates" {
  band = Band { low: 100, high: 160, step: 25 }
  khz = each(1..200)
  expect band.has(khz) == [100, 125, 150].has(khz)
}
