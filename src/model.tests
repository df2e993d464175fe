// A slow and obvious version of the spec, for tests to compare with. Carriers are given as
// (frequency, guard), and verdicts as text. It calls none of the program's code.

pub fn model_verdict(carriers: [(Int, Int)], f1: Int, f2: Int) -> Text {
  var offending_orders = List<Int>(), distances = List<Int>()
  for m in -5..=5 {
    for n in -5..=5 {
      order = m.abs() + n.abs()
      if order < 1 or order > 5 { continue }
      product = m * f1 + n * f2
      for (frequency, guard) in carriers {
        low = frequency - guard
        high = frequency + guard
        if product < low {
          distances.push(low - product)
        } else if product > high {
          distances.push(product - high)
        } else {
          offending_orders.push(order)
        }
      }
    }
  }

  if offending_orders.min() is some(order) { return "dirty {order}" }
  "clean {distances.min() else panic("there are no carriers")}"
}
