// Numbers of hits as sums over the transmitters, for proofs. The lists in hits.stet and the counts
// in mixes.stet are each proved to come to these, so a slip here would stop those proofs.
import ./site { Carrier, lands_on }

// How many hits a new transmitter has with just x and y, and with just x, y and z.
pub spec fn twos_among(new: Carrier, x: Carrier, y: Carrier) -> Int {
  (f, a, b) = (new.frequency, x.frequency, y.frequency)
  if a == b { return 0 }
  Int(lands_on(2 * f - a, y)) + Int(lands_on(2 * a - f, y)) + Int(lands_on(2 * a - b, new))
}

pub spec fn threes_among(new: Carrier, x: Carrier, y: Carrier, z: Carrier) -> Int {
  (f, a, b, c) = (new.frequency, x.frequency, y.frequency, z.frequency)
  if a == b or a == c or b == c { return 0 }
  Int(lands_on(f + a - b, z))
    + Int(a < b and lands_on(a + b - f, z))
    + Int(a < b and lands_on(a + b - c, new))
}

// How many it has with all the others.
pub spec fn twos_with(new: Carrier, others: [Carrier]) -> Int {
  others.sum(x => others.sum(y => twos_among(new, x, y)))
}

pub spec fn threes_with(new: Carrier, others: [Carrier]) -> Int {
  others.sum(x => others.sum(y => others.sum(z => threes_among(new, x, y, z))))
}

// How many a pair has, if the second joins the site and then the first does.
pub spec fn pair_twos(existing: [Carrier], first: Carrier, second: Carrier) -> Int {
  twos_with(second, existing) + twos_with(first, existing + [second])
}

pub spec fn pair_threes(existing: [Carrier], first: Carrier, second: Carrier) -> Int {
  threes_with(second, existing) + threes_with(first, existing + [second])
}
