import ./samples { site_of }

pub fn small_plane() -> Plane {
  site = site_of([(1000, 2)])
  Plane(site, Band { low: 1000, high: 1020, step: 10 }, Band { low: 1020, high: 1030, step: 10 })
}

test "the first frequency goes across, and the second goes down" {
  expected: List<List<Verdict>> = [
    [:dirty(1), :dirty(3), :clean(18)],
    [:dirty(1), :clean(8), :dirty(5)],
  ]
  expect small_plane().rows == expected
}
