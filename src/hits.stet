// Lists the mixes that a pair of new transmitters brings to the site, and whom they land on.
part proofs/hits

import ./hit_sums { pair_threes, pair_twos, threes_among, threes_with, twos_among, twos_with }
import ./site { Carrier, Frequency, are_apart, lands_on }

// 2a − b, or 2a + b for a sum, is within the guard of the transmitter at `on`.
pub data TwoSignalHit { a: Frequency, b: Frequency, on: Frequency, is_sum: Bool = false }

// The same for a + b − c, or a + b + c. Those that are added are in rising order.
pub data ThreeSignalHit {
  a: Frequency,
  b: Frequency,
  c: Frequency,
  on: Frequency,
  is_sum: Bool = false,
}

pub data Hits { two_signal: List<TwoSignalHit>, three_signal: List<ThreeSignalHit> }

// A mix is taken without its sign.
pub fn TwoSignalHit.mix(self) -> Int {
  if @is_sum { 2 * @a + @b } else { (2 * @a - @b).abs() }
}

pub fn ThreeSignalHit.mix(self) -> Int {
  if @is_sum { @a + @b + @c } else { (@a + @b - @c).abs() }
}

spec fn is_among(transmitters: [Carrier], khz: Int) -> Bool {
  any each in transmitters { each.frequency == khz }
}

spec fn is_guarded(transmitters: [Carrier], on: Int, mix: Int) -> Bool {
  any each in transmitters { each.frequency == on and lands_on(mix, each) }
}

// What a hit is. A frequency may be among these more than once, and then any of its guards will do.
pub spec fn TwoSignalHit.is_real(self, transmitters: [Carrier]) -> Bool {
  is_among(transmitters, @a)
    and is_among(transmitters, @b)
    and @a != @b
    and @on != @a
    and @on != @b
    and is_guarded(transmitters, @on, if @is_sum { 2 * @a + @b } else { 2 * @a - @b })
}

pub spec fn ThreeSignalHit.is_real(self, transmitters: [Carrier]) -> Bool {
  is_among(transmitters, @a)
    and is_among(transmitters, @b)
    and is_among(transmitters, @c)
    and @a < @b
    and (not @is_sum or @b < @c)
    and @c != @a
    and @c != @b
    and @on != @a
    and @on != @b
    and @on != @c
    and is_guarded(transmitters, @on, if @is_sum { @a + @b + @c } else { @a + @b - @c })
}

pub spec fn TwoSignalHit.involves(self, khz: Int) -> Bool { khz == @a or khz == @b or khz == @on }

pub spec fn ThreeSignalHit.involves(self, khz: Int) -> Bool {
  khz == @a or khz == @b or khz == @c or khz == @on
}

// Whether these are all of a pair's hits and no others, with each just once.
pub spec fn Hits.are_exact(self, carriers: [Carrier], first: Carrier, second: Carrier) -> Bool {
  transmitters = carriers + [second] + [first]
  (f1, f2) = (first.frequency, second.frequency)
  has_twos = every hit: TwoSignalHit {
    @two_signal.has(hit) == (hit.is_real(transmitters) and (hit.involves(f1) or hit.involves(f2)))
  }

  has_threes = every hit: ThreeSignalHit {
    @three_signal.has(hit) == (hit.is_real(transmitters) and (hit.involves(f1) or hit.involves(f2)))
  }

  has_twos
    and has_threes
    and @two_signal.all_distinct(hit => hit)
    and @three_signal.all_distinct(hit => hit)
}

// Each kind rises by the frequency that's hit, and then by a, b and c. In a tie, the sum comes
// last.
pub spec fn Hits.are_in_order(self) -> Bool {
  twos = @two_signal.map(hit => (hit.on, hit.a, hit.b, hit.is_sum))
  threes = @three_signal.map(hit => (hit.on, hit.a, hit.b, hit.c, hit.is_sum))
  (every i in 1..twos.size { twos[i - 1] < twos[i] })
    and every i in 1..threes.size { threes[i - 1] < threes[i] }
}

// The harm to avoid, said without naming the kinds of mix: a third-order product of two or three
// transmitters, with any signs, lands on another one, and the pair's hits don't show it.
pub proof fn no_product_is_missed(
  hits: Hits,
  carriers: [Carrier],
  first: Carrier,
  second: Carrier,
  signals: [Frequency; 3],
  factors: [Int; 3],
  victim: Carrier,
) {
  transmitters = carriers + [second] + [first]
  (x, y, z) = (signals[0], signals[1], signals[2])
  (l, m, n) = (factors[0], factors[1], factors[2])
  product = l * x + m * y + n * z
  involved = if n == 0 { [victim.frequency, x, y] } else { [victim.frequency, x, y, z] }

  require hits.are_exact(carriers, first, second), transmitters.has(victim)
  require involved.all_distinct(khz => khz), every khz in involved { is_among(transmitters, khz) }
  require involved.has(first.frequency) or involved.has(second.frequency)
  require l != 0, m != 0, l.abs() + m.abs() + n.abs() == 3
  require victim.low() <= product <= victim.high(), product >= 0

  claim if n == 0 {
    any hit in hits.two_signal { hit.on == victim.frequency and hit.mix() == product }
  } else {
    any hit in hits.three_signal { hit.on == victim.frequency and hit.mix() == product }
  }

  // It's a sum if the signs all agree. Otherwise, of three, the odd one out is subtracted.
  on = victim.frequency
  if n == 0 {
    (a, b) = if l.abs() == 2 { (x, y) } else { (y, x) }
    hit = TwoSignalHit { a, b, on, is_sum: l > 0 and m > 0 }
    prove hits.two_signal.has(hit)
  } else if l == m and m == n {
    (a, c) = (min(min(x, y), z), max(max(x, y), z))
    hit = ThreeSignalHit { a, b: x + y + z - a - c, c, on, is_sum: true }
    prove hit.mix() == product
    prove hits.three_signal.has(hit)
  } else {
    (a, b, c) = if l == m { (x, y, z) } else if l == n { (x, z, y) } else { (y, z, x) }
    hit = ThreeSignalHit { a: min(a, b), b: max(a, b), c, on }
    prove hit.mix() == product
    prove hits.three_signal.has(hit)
  }
}

// The two-signal hits that a new transmitter has with just x and y.
fn two_signal_among(new: Carrier, x: Carrier, y: Carrier) -> List<TwoSignalHit> {
  proved require new.frequency != x.frequency and new.frequency != y.frequency
  claim result.size == twos_among(new, x, y)
  claim result.all_distinct(hit => hit)
  claim every hit: TwoSignalHit { result.has(hit) == hit.is_from(new, x, y) }

  var hits = List<TwoSignalHit>()
  if x.frequency == y.frequency { return hits }

  for is_sum in [false, true] {
    doubled = TwoSignalHit { a: new.frequency, b: x.frequency, on: y.frequency, is_sum }
    single = TwoSignalHit { a: x.frequency, b: new.frequency, on: y.frequency, is_sum }
    received = TwoSignalHit { a: x.frequency, b: y.frequency, on: new.frequency, is_sum }
    if y.covers(doubled.mix()) { hits.push(doubled) }
    if y.covers(single.mix()) { hits.push(single) }
    if new.covers(received.mix()) { hits.push(received) }
  }

  hits
}

// The three-signal hits that a new transmitter has with just x, y and z.
fn three_signal_among(new: Carrier, x: Carrier, y: Carrier, z: Carrier) -> List<ThreeSignalHit> {
  proved require new.frequency != x.frequency
    and new.frequency != y.frequency
    and new.frequency != z.frequency
  claim result.size == threes_among(new, x, y, z)
  claim result.all_distinct(hit => hit)
  claim every hit: ThreeSignalHit { result.has(hit) == hit.is_from(new, x, y, z) }

  var hits = List<ThreeSignalHit>()
  (f, a, b, c) = (new.frequency, x.frequency, y.frequency, z.frequency)
  if a == b or a == c or b == c { return hits }

  added = ThreeSignalHit { a: min(f, a), b: max(f, a), c: b, on: c }
  if z.covers(added.mix()) { hits.push(added) }

  // The other mixes have x + y, which is the same as y + x.
  if a > b { return hits }

  subtracted = ThreeSignalHit { a, b, c: f, on: c }
  received = ThreeSignalHit { a, b, c, on: f }
  if z.covers(subtracted.mix()) { hits.push(subtracted) }
  if new.covers(received.mix()) { hits.push(received) }

  summed = ThreeSignalHit { a: min(f, a), b: f.clamp(a, b), c: max(f, b), on: c, is_sum: true }
  received_sum = ThreeSignalHit { a, b, c, on: f, is_sum: true }
  if z.covers(summed.mix()) { hits.push(summed) }
  if b < c and new.covers(received_sum.mix()) { hits.push(received_sum) }
  hits
}

fn two_signal_with(new: Carrier, others: [Carrier]) -> List<TwoSignalHit> {
  proved require are_apart(others + [new])
  claim result.size == twos_with(new, others)
  claim result.all_distinct(hit => hit)
  claim every hit: TwoSignalHit {
    result.has(hit) == (hit.is_real(others + [new]) and hit.involves(new.frequency))
  }

  var hits = List<TwoSignalHit>()
  for i, x in others {
    spec before_x = hits.size
    for j, y in others {
      // The hits so far are from earlier choices of x and y, so the next ones are new.
      invariant hits.size == before_x + others[..j].sum(q => twos_among(new, x, q))
      invariant hits.all_distinct(hit => hit)
      invariant every hit: TwoSignalHit { hits.has(hit) == hit.is_before(new, others, i, j) }

      hits.append(two_signal_among(new, x, y))
    }
  }

  hits
}

fn three_signal_with(new: Carrier, others: [Carrier]) -> List<ThreeSignalHit> {
  proved require are_apart(others + [new])
  claim result.size == threes_with(new, others)
  claim result.all_distinct(hit => hit)
  claim every hit: ThreeSignalHit {
    result.has(hit) == (hit.is_real(others + [new]) and hit.involves(new.frequency))
  } by {
    three_signal_source(hit, new, others)
  }

  var hits = List<ThreeSignalHit>()
  for i, x in others {
    invariant hits.size
      == others[..i].sum(p => others.sum(q => others.sum(r => threes_among(new, p, q, r))))

    // The hits so far are from earlier choices of x.
    invariant every hit: ThreeSignalHit { hits.has(hit) == hit.is_before(new, others, i, 0, 0) }

    spec before_x = hits.size
    for j, y in others {
      invariant hits.size
        == before_x + others[..j].sum(q => others.sum(r => threes_among(new, x, q, r)))

      spec before_y = hits.size
      for k, z in others {
        invariant hits.size == before_y + others[..k].sum(r => threes_among(new, x, y, r))
        invariant hits.all_distinct(hit => hit)
        invariant every hit: ThreeSignalHit { hits.has(hit) == hit.is_before(new, others, i, j, k) }

        hits.append(three_signal_among(new, x, y, z))
      }
    }
  }

  hits
}

// No two of these transmitters may share a frequency. The second joins the site, and then the
// first, so a hit that has them both is only found once.
pub fn list_hits(existing: [Carrier], first: Carrier, second: Carrier) -> Hits {
  proved require are_apart(existing + [second] + [first])
  claim result.are_exact(existing, first, second) and result.are_in_order()
  claim result.two_signal.size == pair_twos(existing, first, second)
  claim result.three_signal.size == pair_threes(existing, first, second)

  joined = existing + [second]
  var two_signal = two_signal_with(second, existing) + two_signal_with(first, joined)
  var three_signal = three_signal_with(second, existing) + three_signal_with(first, joined)
  two_signal.sort_by(hit => (hit.on, hit.a, hit.b, hit.is_sum))
  three_signal.sort_by(hit => (hit.on, hit.a, hit.b, hit.c, hit.is_sum))
  Hits { two_signal, three_signal }
}
