// A slow and obvious version of the spec, for tests to compare with. Carriers are given as
// (frequency, guard), and verdicts as text. It calls none of the program's code.
import ./bands { Band }

pub fn model_candidates(band: Band) -> List<Int> {
  var candidates = List<Int>(), khz = Int(band.low)
  while khz <= band.high {
    candidates.push(khz)
    khz += band.step
  }

  candidates
}

// Every pair in the plane, row by row.
pub fn model_pairs(first: Band, second: Band) -> List<(Int, Int)> {
  model_candidates(second).flat_map(f2 => model_candidates(first).map(f1 => (f1, f2)))
}

pub fn model_verdict(carriers: [(Int, Int)], f1: Int, f2: Int) -> Text {
  var offending_orders = List<Int>(), distances = List<Int>()
  for m in -5..=5 {
    for n in -5..=5 {
      order = m.abs() + n.abs()
      if order < 1 or order > 5 { continue }
      product = m * f1 + n * f2
      for (frequency, guard) in carriers {
        low = frequency - guard
        high = frequency + guard
        if product < low {
          distances.push(low - product)
        } else if product > high {
          distances.push(product - high)
        } else {
          offending_orders.push(order)
        }
      }
    }
  }

  if offending_orders.min() is some(order) { return "dirty {order}" }
  "clean {distances.min() else panic("there are no carriers")}"
}

// The margin, if the pair is clean.
pub fn model_margin(carriers: [(Int, Int)], f1: Int, f2: Int) -> Int? {
  try model_verdict(carriers, f1, f2).strip_prefix("clean ")?.to_int()
}

// Every pair that may be listed, as (f1, f2, margin), with the best first.
pub fn model_ranking(carriers: [(Int, Int)], first: Band, second: Band) -> List<(Int, Int, Int)> {
  var clean = List<(Int, Int, Int)>()
  for f1 in model_candidates(first) {
    for f2 in model_candidates(second) {
      margin = model_margin(carriers, f1, f2) else continue
      if f1 == f2 or clean.any(seen => seen.0 == f2 and seen.1 == f1) { continue }
      clean.push((f1, f2, margin))
    }
  }

  clean.sorted_by(((f1, f2, margin)) => (-margin, f1, f2))
}

// The colour of each order from the first, as it's written in hex.
pub const model_tints: List<Text> = ["ffe066", "f9a03f", "ec5b38", "c92a52", "8a1c5c"]
pub const model_grey = "808080"

// A clean pair's two-signal hits as [on, A, ±B], and its three-signal hits as [on, A, B, ±C], in
// order.
pub fn model_hits(
  carriers: [(Int, Int)],
  guard: Int,
  f1: Int,
  f2: Int,
) -> (List<List<Int>>, List<List<Int>>) {
  var guards = Map<Int, Int>()
  for (frequency, width) in carriers + [(f1, guard), (f2, guard)] {
    guards[frequency] = max(guards.get(frequency) else 0, width)
  }

  transmitters = guards.keys().sorted()
  var two_signal = List<List<Int>>(), three_signal = List<List<Int>>()
  for on in transmitters {
    width = guards.get(on) else panic("it has no guard")
    for a in transmitters {
      for b in transmitters {
        for last in [-b, b] {
          if ((2 * a + last).abs() - on).abs() <= width and counts([on, a, b], f1, f2) {
            two_signal.push([on, a, last])
          }
        }

        if a >= b { continue }
        for c in transmitters {
          for last in [-c, c] {
            if 0 < last <= b { continue }  // A sum of three is written with them rising.
            if ((a + b + last).abs() - on).abs() <= width and counts([on, a, b, c], f1, f2) {
              three_signal.push([on, a, b, last])
            }
          }
        }
      }
    }
  }

  (two_signal, three_signal)
}

// Whether these are all different transmitters, and one of them is new.
fn counts(involved: [Int], f1: Int, f2: Int) -> Bool {
  Set.of(involved).size == involved.size and (involved.has(f1) or involved.has(f2))
}

pub fn model_clashes(guard: Int, f1: Int, f2: Int) -> Bool {
  for (sent, received) in [(f1, f2), (f2, f1)] {
    for times in 1..=5 {
      if received - guard <= times * sent <= received + guard { return true }
    }
  }

  false
}

// The pairs of `model_ranking` that don't clash, in the order that they have with mixes.
pub fn model_mix_ranking(
  carriers: [(Int, Int)],
  guard: Int,
  first: Band,
  second: Band,
) -> List<(Int, Int, Int)> {
  apart =
    model_ranking(carriers, first, second).filter(((f1, f2, _)) => not model_clashes(guard, f1, f2))

  // The sort is stable, so ties keep the order that they have without mixes.
  apart.sorted_by(((f1, f2, _)) => {
    (two_signal, three_signal) = model_hits(carriers, guard, f1, f2)
    (two_signal.size, three_signal.size)
  })
}

// How --hits shows a frequency, given the named lines as (frequency, name), in the list's order.
pub fn model_label(names: [(Int, Text)], khz: Int) -> Text {
  var shown = List<Text>()
  for (frequency, name) in names {
    if frequency == khz and not shown.has(name) { shown.push(name) }
  }

  if shown.is_empty() { "{khz}" } else { "{khz} ({shown.join(", ")})" }
}
