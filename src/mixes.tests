import ./hits { list_hits }
import ./model { model_hits }
import ./samples { TinyBand, TinyGuard, TinySite, numbers_of, site_of }
import ./site { max_khz }

fn check_counts(carriers: [(Int, Int)], guard: Guard, first: Band, second: Band) {
  site = site_of(carriers)
  mixes = Mixes(site, guard, first, second)
  swapped = Mixes(site, guard, second, first)
  for y in 0..second.count() {
    for x in 0..first.count() {
      (f1, f2) = (first.at(x), second.at(y))

      // A pair that's studied has two frequencies of its own.
      if f1 == f2 or carriers.any(((khz, _)) => khz == f1 or khz == f2) { continue }

      (twos, threes) = model_hits(carriers, guard, f1, f2)
      expect mixes.count_at(x, y) == HitCount { two_signal: twos.size, three_signal: threes.size }
      expect swapped.count_at(y, x) == mixes.count_at(x, y)

      hits = list_hits(mixes.existing, mixes.transmitter(f1), mixes.transmitter(f2))
      expect hits.two_signal.size == twos.size and hits.three_signal.size == threes.size
    }
  }
}

test "the counts match the model and the lists, either way round" (
  site: TinySite,
  guard: TinyGuard,
  first: TinyBand,
  second: TinyBand,
) {
  check_counts(numbers_of(site), guard, first.band(), second.band())
}

test "the largest numbers are exact" {
  carriers = [(1, each(0, max_khz)), (max_khz, 0), (max_khz - 2, 0), (max_khz / 2, 1)]
  first = Band { low: max_khz - 4, high: max_khz, step: 1 }
  second = Band { low: 2, high: max_khz, step: max_khz / 2 - 3 }
  check_counts(carriers, each(0, max_khz - 3, max_khz), first, second)
}
