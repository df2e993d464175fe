import ./bands { Band }
import ./model { model_mix_ranking, model_ranking }
import ./samples { Few, MixingSite, SmallBand, numbers_of, site_of }

fn best_beside(frequency: Frequency, first: Band, second: Band, count: Size) -> List<Pair> {
  best_pairs(Plane(site_of([(frequency, 2)]), first, second), count)
}

test "the widest margins come first, up to the count" {
  first = Band { low: 1000, high: 1020, step: 10 }
  second = Band { low: 1030, high: 1040, step: 10 }
  expected: List<Pair> = [
    Pair { f1: 1010, f2: 1030, margin: 8 },
    Pair { f1: 1010, f2: 1040, margin: 8 },
  ]
  expect best_beside(1000, first, second, each(2, 99)) == expected
  expect best_beside(1000, first, second, 1) == expected[..1]
  expect best_beside(1000, first, second, 0).is_empty()
}

test "a shared frequency isn't listed, and a mirrored pair is listed once" {
  band = Band { low: 1100, high: 1110, step: 10 }
  expect best_beside(1000, band, band, 99) == [Pair { f1: 1100, f2: 1110, margin: 78 }]
}

test "a pair whose mirror isn't in the plane is listed, whichever frequency is higher" {
  first = Band { low: 1110, high: 1110, step: 10 }
  second = Band { low: 1100, high: 1110, step: 10 }
  expect best_beside(1000, first, second, 99) == [Pair { f1: 1110, f2: 1100, margin: 78 }]
}

type Nearby = Int where 70 <= it <= 140

test "matches the model" (frequency: Nearby, first: SmallBand, second: SmallBand, count: Few) {
  best = best_beside(frequency, first.band(), second.band(), count)
  expect best.map(pair => (Int(pair.f1), Int(pair.f2), Int(pair.margin)))
    == model_ranking([(frequency, 2)], first.band(), second.band()).first_items(count)
}

test "with mixes, the fewest hits come first, whatever their margin" {
  site = site_of([(1000, 5), (1100, 5)])
  first = Band { low: 1150, high: 1200, step: 50 }
  second = Band { low: 5000, high: 5000, step: 1 }
  expect best_pairs(Plane(site, first, second), 1) == [Pair { f1: 1200, f2: 5000, margin: 95 }]
  expect best_pairs(Plane(site, first, second, 0), 1) == [Pair { f1: 1150, f2: 5000, margin: 45 }]
}

test "a clash reaches the guard's edges, for each harmonic up to the fifth" {
  times = each(1..=6)
  off = each(-13, -12, 12, 13)
  low = Band { low: 100_000, high: 100_000, step: 1 }
  high = Band { low: times * 100_000 + off, high: times * 100_000 + off, step: 1 }
  (first, second) = each((low, high), (high, low))
  site = site_of([(152_480, 50)])
  expect best_pairs(Plane(site, first, second), 1).size == 1
  expect best_pairs(Plane(site, first, second, 12), 1).is_empty()
    == (times <= 5 and off.abs() == 12)
}

test "with mixes, it matches the model too" (
  site: MixingSite,
  guard: Few,
  first: SmallBand,
  second: SmallBand,
  count: Few,
) {
  carriers = numbers_of(site)
  plane = Plane(site_of(carriers), first.band(), second.band(), guard)
  ranking = model_mix_ranking(carriers, guard, first.band(), second.band())
  for limit in [Int(count), 99] {
    expect best_pairs(plane, limit).map(pair => (Int(pair.f1), Int(pair.f2), Int(pair.margin)))
      == ranking.first_items(limit)
  }
}
