import ./model { model_hits }
import ./samples { Tiny, TinyGuard, TinySite, numbers_of, site_of }
import ./site { Guard, max_khz }

fn signed(khz: Int, is_sum: Bool) -> Int {
  if is_sum { khz } else { -khz }
}

// The hits, in the model's form.
fn listed(
  carriers: [(Int, Int)],
  guard: Guard,
  f1: Frequency,
  f2: Frequency,
) -> (List<List<Int>>, List<List<Int>>) {
  site = site_of(carriers)
  first = Carrier { frequency: f1, guard }
  hits = list_hits(site.transmitters(), first, Carrier { frequency: f2, guard })
  var two_signal = List<List<Int>>(), three_signal = List<List<Int>>()
  for hit in hits.two_signal { two_signal.push([hit.on, hit.a, signed(hit.b, hit.is_sum)]) }
  for hit in hits.three_signal {
    three_signal.push([hit.on, hit.a, hit.b, signed(hit.c, hit.is_sum)])
  }

  (two_signal, three_signal)
}

test "a guard includes its edges, for an existing carrier and for a new one" {
  carriers = [(1000, 5), (1100, 5)]
  expect listed(carriers, 3, 1206, 5000).0.is_empty()
  expect listed(carriers, 3, 1205, 5000).0 == [[1000, 1100, -1205]]
  expect listed(carriers, 3, 1204, 5000).0 == [[1000, 1100, -1204]]
  expect listed(carriers, 3, 1203, 5000).0 == [[1000, 1100, -1203], [1203, 1100, -1000]]
}

test "a mix is taken without its sign" {
  (two_signal, three_signal) = listed([(300, 0), (2300, 0), (9000, 0)], 0, 1000, 5700)
  expect two_signal == [[300, 1000, -2300], [2300, 1000, 300]]
  expect three_signal == [
    [1000, 2300, 5700, -9000],
    [2300, 1000, 5700, -9000],
    [5700, 1000, 2300, -9000],
    [9000, 1000, 2300, 5700],
  ]
}

test "a sum of three is one mix, whichever of them is new, and comes after its difference" {
  (carrier, f1, f2) = each((10, 1000, 3300), (1000, 10, 3300), (3300, 1000, 10))
  expect listed([(carrier, 0), (4310, 0)], 0, f1, f2).1.filter(hit => hit[0] == 4310)
    == [[4310, 10, 1000, 3300]]
  expect listed([(carrier, 0), (3301, 1011)], 0, f1, f2).1
      .filter(hit => hit[..3] == [3301, 10, 1000])
    == [[3301, 10, 1000, -3300], [3301, 10, 1000, 3300]]
}

test "a hit among the existing carriers alone doesn't count" {
  (two_signal, three_signal) = listed([(100, 0), (110, 0), (120, 0), (130, 0)], 0, 5000, 17_000)
  expect two_signal.is_empty() and three_signal.is_empty()
}

test "the largest numbers are exact" {
  carriers = [(1, each(0, max_khz)), (max_khz, 0), (max_khz - 2, 0), (max_khz / 2, 1)]
  guard = each(0, max_khz - 3, max_khz)
  expect listed(carriers, guard, max_khz - 1, 2) == model_hits(carriers, guard, max_khz - 1, 2)
}

test "matches the model, either way round" (site: TinySite, guard: TinyGuard, f1: Tiny, f2: Tiny) {
  carriers = numbers_of(site)

  // A pair that's studied has two frequencies of its own.
  if f1 == f2 or carriers.any(((frequency, _)) => frequency == f1 or frequency == f2) { return }

  expect listed(carriers, guard, f1, f2) == model_hits(carriers, guard, f1, f2)
  expect listed(carriers, guard, f2, f1) == model_hits(carriers, guard, f1, f2)
}
