test "a short band gets large cells, and a long one gets a pixel for each candidate" {
  expect Axis(Band { low: 5, high: 5, step: 1 }).cell == 720
  expect Axis(Band { low: 1, high: 100, step: 1 }).cell == 7
  expect Axis(Band { low: 1, high: 5000, step: 1 }).length() == 5000
}

test "a label is at the middle of its cell" {
  axis = Axis(Band { low: 1000, high: 1025, step: 10 })
  expect axis.ticks(80).map(khz => (khz, axis.position(khz)))
    == [(1000, 120.0), (1010, 360.0), (1020, 600.0)]
}

test "labels are a round number of steps apart" {
  axis = Axis(Band { low: 150_000, high: 156_000, step: 25 })
  expect axis.ticks(80) == [150_000, 151_250, 152_500, 153_750, 155_000]
}
