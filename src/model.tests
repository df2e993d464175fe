// A slow and obvious version of the spec, for tests to compare with. Carriers are given as
// (frequency, guard), and verdicts as text. It calls none of the program's code.

pub fn model_verdict(carriers: [(Int, Int)], f1: Int, f2: Int) -> Text {
  var offending_orders = List<Int>(), distances = List<Int>()
  for m in -5..=5 {
    for n in -5..=5 {
      order = m.abs() + n.abs()
      if order < 1 or order > 5 { continue }
      product = m * f1 + n * f2
      for (frequency, guard) in carriers {
        low = frequency - guard
        high = frequency + guard
        if product < low {
          distances.push(low - product)
        } else if product > high {
          distances.push(product - high)
        } else {
          offending_orders.push(order)
        }
      }
    }
  }

  if offending_orders.min() is some(order) { return "dirty {order}" }
  "clean {distances.min() else panic("there are no carriers")}"
}

// The margin, if the pair is clean.
pub fn model_margin(carriers: [(Int, Int)], f1: Int, f2: Int) -> Int? {
  try model_verdict(carriers, f1, f2).strip_prefix("clean ")?.to_int()
}

// Every pair that may be listed, as (f1, f2, margin), with the best first.
pub fn model_ranking(carriers: [(Int, Int)], first: [Int], second: [Int]) -> List<(Int, Int, Int)> {
  var clean = List<(Int, Int, Int)>()
  for f1 in first {
    for f2 in second {
      margin = model_margin(carriers, f1, f2) else continue
      if f1 == f2 or clean.any(seen => seen.0 == f2 and seen.1 == f1) { continue }
      clean.push((f1, f2, margin))
    }
  }

  clean.sorted_by(((f1, f2, margin)) => (-margin, f1, f2))
}

// The colour of each order from the first, as it's written in hex.
pub const model_tints: List<Text> = ["ffe066", "f9a03f", "ec5b38", "c92a52", "8a1c5c"]
