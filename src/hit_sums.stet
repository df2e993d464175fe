// Numbers of hits as sums over the transmitters, for proofs. The lists in hits.stet and the counts
// in mixes.stet are each proved to come to these, so a slip here would stop those proofs.
import ./site { Carrier, are_apart, lands_on }

// How many hits a new transmitter has with just x and y, and with just x, y and z.
pub spec fn twos_among(new: Carrier, x: Carrier, y: Carrier) -> Int {
  (f, a, b) = (new.frequency, x.frequency, y.frequency)
  if a == b { return 0 }
  Int(lands_on(2 * f - a, y))
    + Int(lands_on(2 * a - f, y))
    + Int(lands_on(2 * a - b, new))
    + Int(lands_on(2 * f + a, y))
    + Int(lands_on(2 * a + f, y))
    + Int(lands_on(2 * a + b, new))
}

pub spec fn threes_among(new: Carrier, x: Carrier, y: Carrier, z: Carrier) -> Int {
  (f, a, b, c) = (new.frequency, x.frequency, y.frequency, z.frequency)
  if a == b or a == c or b == c { return 0 }
  Int(lands_on(f + a - b, z))
    + Int(a < b and lands_on(a + b - f, z))
    + Int(a < b and lands_on(a + b - c, new))
    + Int(a < b and lands_on(a + b + f, z))
    + Int(a < b < c and lands_on(a + b + c, new))
}

// How many it has with all the others.
pub spec fn twos_with(new: Carrier, others: [Carrier]) -> Int {
  others.sum(x => others.sum(y => twos_among(new, x, y)))
}

pub spec fn threes_with(new: Carrier, others: [Carrier]) -> Int {
  others.sum(x => others.sum(y => others.sum(z => threes_among(new, x, y, z))))
}

// How many a pair has, if the second joins the site and then the first does.
pub spec fn pair_twos(existing: [Carrier], first: Carrier, second: Carrier) -> Int {
  twos_with(second, existing) + twos_with(first, existing + [second])
}

pub spec fn pair_threes(existing: [Carrier], first: Carrier, second: Carrier) -> Int {
  threes_with(second, existing) + threes_with(first, existing + [second])
}

// How many more a new transmitter has once another is added beside the others.
pub spec fn twos_added(new: Carrier, added: Carrier, others: [Carrier]) -> Int {
  others.sum(x => twos_among(new, added, x) + twos_among(new, x, added))
}

pub spec fn threes_placed(new: Carrier, added: Carrier, x: Carrier, y: Carrier) -> Int {
  threes_among(new, added, x, y) + threes_among(new, x, added, y) + threes_among(new, x, y, added)
}

pub spec fn threes_added(new: Carrier, added: Carrier, others: [Carrier]) -> Int {
  others.sum(x => others.sum(y => threes_placed(new, added, x, y)))
}

pub proof fn adding_a_transmitter(new: Carrier, added: Carrier, others: [Carrier]) {
  claim twos_with(new, others + [added]) == twos_with(new, others) + twos_added(new, added, others)
  claim threes_with(new, others + [added])
    == threes_with(new, others) + threes_added(new, added, others)

  // We split the sums for each of the others as x, and then for `added` as x.
  spec joined = others + [added]
  prove every x in others {
    joined.sum(y => joined.sum(z => threes_among(new, x, y, z)))
      == others.sum(y => others.sum(z => threes_among(new, x, y, z)))
        + others.sum(y => threes_among(new, x, added, y) + threes_among(new, x, y, added))
  }

  prove joined.sum(y => joined.sum(z => threes_among(new, added, y, z)))
    == others.sum(y => others.sum(z => threes_among(new, added, y, z)))

  prove every x in others {
    others.sum(y => threes_placed(new, added, x, y))
      == others.sum(y => threes_among(new, added, x, y))
        + others.sum(y => threes_among(new, x, added, y) + threes_among(new, x, y, added))
  }
}

pub proof fn either_may_join_first(existing: [Carrier], a: Carrier, b: Carrier) {
  require are_apart(existing + [a] + [b])
  claim pair_twos(existing, a, b) == pair_twos(existing, b, a)
  claim pair_threes(existing, a, b) == pair_threes(existing, b, a)

  adding_a_transmitter(a, b, existing)
  adding_a_transmitter(b, a, existing)
  prove every x in existing {
    every y in existing { threes_placed(a, b, x, y) == threes_placed(b, a, x, y) }
  }
}
