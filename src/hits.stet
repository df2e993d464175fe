// Lists the mixes that a pair of new transmitters brings to the site, and whom they land on.
import ./site { Carrier, Frequency }

// 2a − b is within the guard of the transmitter at `on`.
pub data TwoSignalHit { a: Frequency, b: Frequency, on: Frequency }

// The same for a + b − c, where a is the lower of the two that are added.
pub data ThreeSignalHit { a: Frequency, b: Frequency, c: Frequency, on: Frequency }

pub data Hits { two_signal: List<TwoSignalHit>, three_signal: List<ThreeSignalHit> }

// A mix is taken without its sign.
pub fn TwoSignalHit.mix(self) -> Int { (2 * @a - @b).abs() }
pub fn ThreeSignalHit.mix(self) -> Int { (@a + @b - @c).abs() }

// The two-signal hits that a new transmitter has with just x and y.
fn two_signal_among(new: Carrier, x: Carrier, y: Carrier) -> List<TwoSignalHit> {
  var hits = List<TwoSignalHit>()
  if x.frequency == y.frequency { return hits }

  doubled = TwoSignalHit { a: new.frequency, b: x.frequency, on: y.frequency }
  subtracted = TwoSignalHit { a: x.frequency, b: new.frequency, on: y.frequency }
  received = TwoSignalHit { a: x.frequency, b: y.frequency, on: new.frequency }
  if y.covers(doubled.mix()) { hits.push(doubled) }
  if y.covers(subtracted.mix()) { hits.push(subtracted) }
  if new.covers(received.mix()) { hits.push(received) }
  hits
}

// The three-signal hits that a new transmitter has with just x, y and z.
fn three_signal_among(new: Carrier, x: Carrier, y: Carrier, z: Carrier) -> List<ThreeSignalHit> {
  var hits = List<ThreeSignalHit>()
  (f, a, b, c) = (new.frequency, x.frequency, y.frequency, z.frequency)
  if a == b or a == c or b == c { return hits }

  added = ThreeSignalHit { a: min(f, a), b: max(f, a), c: b, on: c }
  if z.covers(added.mix()) { hits.push(added) }

  // The other two mixes have x + y, which is the same as y + x.
  if a > b { return hits }

  subtracted = ThreeSignalHit { a, b, c: f, on: c }
  received = ThreeSignalHit { a, b, c, on: f }
  if z.covers(subtracted.mix()) { hits.push(subtracted) }
  if new.covers(received.mix()) { hits.push(received) }
  hits
}

fn two_signal_with(new: Carrier, others: [Carrier]) -> List<TwoSignalHit> {
  others.flat_map(x => others.flat_map(y => two_signal_among(new, x, y)))
}

fn three_signal_with(new: Carrier, others: [Carrier]) -> List<ThreeSignalHit> {
  others.flat_map(x => others.flat_map(y => others.flat_map(z => three_signal_among(new, x, y, z))))
}

// No two of these transmitters may share a frequency. The second joins the site, and then the
// first, so a hit that has them both is only found once.
pub fn list_hits(existing: [Carrier], first: Carrier, second: Carrier) -> Hits {
  joined = existing + [second]
  var two_signal = two_signal_with(second, existing) + two_signal_with(first, joined)
  var three_signal = three_signal_with(second, existing) + three_signal_with(first, joined)
  two_signal.sort_by(hit => (hit.on, hit.a, hit.b))
  three_signal.sort_by(hit => (hit.on, hit.a, hit.b, hit.c))
  Hits { two_signal, three_signal }
}
