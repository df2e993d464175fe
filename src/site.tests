import ./samples { site_of }

test "a guard reaches both ways, and includes its edges" {
  site = site_of([(1000, 10)])
  expect site.clearance(each(990, 1000, 1010)) == 0
  expect site.clearance(each(989, 1011)) == 1
}

test "a guard of 0 protects just the carrier" {
  site = site_of([(1000, 0)])
  expect site.clearance(1000) == 0
  expect site.clearance(each(999, 1001)) == 1
}

test "the nearest guard needn't belong to the nearest carrier" {
  site = site_of([(1090, 1), (1000, 100), (950, 5), (1200, 0), (1000, 100)])
  expect site.clearance(1095) == 0
  expect site.clearance(1110) == 10
  expect site.clearance(1190) == 10
}

test "the largest numbers are exact" {
  expect site_of([(max_khz, max_khz)]).clearance(5 * max_khz) == 3 * max_khz
  expect site_of([(1, max_khz)]).clearance(0) == 0
}

test "lines with the same frequency are one transmitter, with the widest guard" {
  site = site_of([(1100, 2), (1000, 0), (1100, 10), (1104, 5), (1000, 0)])
  expect site.transmitters().map(each => (Int(each.frequency), Int(each.guard))).sorted()
    == [(1000, 0), (1100, 10), (1104, 5)]
}
