// Decides whether a pair of new frequencies is clean.
import ./site { Carrier, Frequency, Site, gap }

pub const max_order = 5

pub type Order = Int where 1 <= it <= max_order
pub type Margin = Int where it >= 1

// A margin is the distance in kHz from the nearest product to a guard. An order is the smallest
// among the products that fall within a guard.
pub type Verdict = clean(Margin) | dirty(Order)

spec fn product_clears(carriers: [Carrier], f1: Int, f2: Int, m: Int, n: Int, margin: Int) -> Bool {
  every carrier in carriers { gap(m * f1 + n * f2, carrier) >= margin }
}

// Whether every product up to this order is at least `margin` outside every guard.
pub spec fn clears(carriers: [Carrier], f1: Int, f2: Int, order: Int, margin: Int) -> Bool {
  every m in -5..=5 {
    every n in -5..=5 {
      if 1 <= m.abs() + n.abs() <= order { product_clears(carriers, f1, f2, m, n, margin) }
    }
  }
}

// The specification of a verdict. Just one verdict meets it for each pair.
pub spec fn is_right(verdict: Verdict, carriers: [Carrier], f1: Int, f2: Int) -> Bool {
  match verdict {
    :clean(margin) =>
      clears(carriers, f1, f2, 5, margin) and not clears(carriers, f1, f2, 5, margin + 1)
    :dirty(order) =>
      clears(carriers, f1, f2, order - 1, 1) and not clears(carriers, f1, f2, order, 1)
  }
}

// The harm to avoid, said without `gap` or `clears`: a product lands on a neighbour.
pub spec fn interferes(carriers: [Carrier], f1: Int, f2: Int) -> Bool {
  any m in -5..=5 {
    any n in -5..=5 {
      1 <= m.abs() + n.abs() <= 5 and any carrier in carriers {
        carrier.frequency - carrier.guard <= m * f1 + n * f2 <= carrier.frequency + carrier.guard
      }
    }
  }
}

// The clearance of m·f1 + n·f2 and its opposite. Carriers are positive, so of those two, the
// positive one is the nearer to every guard.
fn product_clearance(site: Site, f1: Frequency, f2: Frequency, m: Int, n: Int) -> Int {
  require -5 <= m <= 5, -5 <= n <= 5, m.abs() + n.abs() <= max_order
  claim result >= 0
  claim result == 0 or product_clears(site.carriers, f1, f2, m, n, result)
  claim result == 0 or product_clears(site.carriers, f1, f2, -m, -n, result)
  claim not product_clears(site.carriers, f1, f2, m, n, result + 1)
    or not product_clears(site.carriers, f1, f2, -m, -n, result + 1)

  site.clearance((m * f1 + n * f2).abs())
}

// The least clearance among the products of exactly this order.
fn order_clearance(site: Site, f1: Frequency, f2: Frequency, order: Order) -> Int {
  claim result >= 0
  claim not clears(site.carriers, f1, f2, order, result + 1)
  claim result == 0 or every m in -5..=5 {
    every n in -5..=5 {
      if m.abs() + n.abs() == order { product_clears(site.carriers, f1, f2, m, n, result) }
    }
  }

  // Each product stands for its opposite too, so n needn't go below 0.
  var least = product_clearance(site, f1, f2, order, 0)
  for m in (1 - order)..order {
    invariant least >= 0 and not clears(site.carriers, f1, f2, order, least + 1)
    invariant least == 0 or every done in -5..=5 {
      every n in 0..=5 {
        if done.abs() + n == order and (done < m or n == 0) {
          product_clears(site.carriers, f1, f2, done, n, least)
            and product_clears(site.carriers, f1, f2, -done, -n, least)
        }
      }
    }

    least = min(least, product_clearance(site, f1, f2, m, order - m.abs()))
  }

  least
}

pub fn judge(site: Site, f1: Frequency, f2: Frequency) -> Verdict {
  claim is_right(result, site.carriers, f1, f2)
  claim (result is :dirty(_)) == interferes(site.carriers, f1, f2)

  var margin = Int.max_value()
  for order in 1..max_order + 1 {
    // The lower orders all clear the guards by `margin`.
    invariant margin >= 1 and clears(site.carriers, f1, f2, order - 1, margin)

    // One of their products is no farther from a guard than that.
    invariant order == 1 or not clears(site.carriers, f1, f2, order - 1, margin + 1)

    clearance = order_clearance(site, f1, f2, order)
    if clearance == 0 { return :dirty(order) }
    margin = min(margin, clearance)
  }

  :clean(margin)
}

pub proof fn one_verdict_is_right(a: Verdict, b: Verdict, carriers: [Carrier], f1: Int, f2: Int) {
  require is_right(a, carriers, f1, f2), is_right(b, carriers, f1, f2)
  claim a == b
}

pub proof fn swapping_keeps_the_verdict(site: Site, a: Frequency, b: Frequency) {
  claim judge(site, a, b) == judge(site, b, a)
}
