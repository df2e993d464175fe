import ./bands { Band }
import ./model { model_verdict }
import ./site { Carrier, Site }

fn best_beside(frequency: Frequency, first: Band, second: Band, count: Size) -> List<Pair> {
  best_pairs(Plane(Site([Carrier { frequency, guard: 2 }]), first, second), count)
}

test "the widest margins come first, up to the count" {
  first = Band { low: 1000, high: 1020, step: 10 }
  second = Band { low: 1030, high: 1040, step: 10 }
  expected: List<Pair> = [
    Pair { f1: 1010, f2: 1030, margin: 8 },
    Pair { f1: 1010, f2: 1040, margin: 8 },
  ]
  expect best_beside(1000, first, second, each(2, 99)) == expected
  expect best_beside(1000, first, second, 1) == expected[..1]
  expect best_beside(1000, first, second, 0).is_empty()
}

test "a shared frequency isn't listed, and a mirrored pair is listed once" {
  band = Band { low: 1100, high: 1110, step: 10 }
  expect best_beside(1000, band, band, 99) == [Pair { f1: 1100, f2: 1110, margin: 78 }]
}

test "a pair whose mirror isn't in the plane is listed, whichever frequency is higher" {
  first = Band { low: 1110, high: 1110, step: 10 }
  second = Band { low: 1100, high: 1110, step: 10 }
  expect best_beside(1000, first, second, 99) == [Pair { f1: 1110, f2: 1100, margin: 78 }]
}

// These bands often overlap.
data SmallBand { low: Low, steps: Few, step: Step }
type Low = Int where 100 <= it <= 112
type Few = Int where 0 <= it <= 6
type Step = Int where 1 <= it <= 4
type Nearby = Int where 70 <= it <= 140

fn SmallBand.band(self) -> Band { Band { low: @low, high: @low + @steps * @step, step: @step } }
fn SmallBand.list(self) -> List<Int> { List.filled_by(@steps + 1, i => @low + i * @step) }

test "matches the model" (frequency: Nearby, first: SmallBand, second: SmallBand, count: Few) {
  var clean = List<(Int, Int, Int)>()
  for f1 in first.list() {
    for f2 in second.list() {
      ["clean", margin] = model_verdict([(frequency, 2)], f1, f2).words().list() else continue
      if f1 == f2 or clean.any(seen => seen.1 == f2 and seen.2 == f1) { continue }
      clean.push((-(margin.to_int() else panic("not a margin")), f1, f2))
    }
  }

  best = best_beside(frequency, first.band(), second.band(), count)
  expect best.map(pair => (-pair.margin, Int(pair.f1), Int(pair.f2)))
    == clean.sorted().first_items(count)
}
