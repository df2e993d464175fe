// The carriers that are already on the site, and how far a frequency is from their guards.
// All frequencies are in whole kHz.

// A fifth-order product and its distance from a guard still fit in an Int at this size.
pub const max_khz = 1_000_000_000_000_000_000

pub type Frequency = Int where 1 <= it <= max_khz
pub type Guard = Int where 0 <= it <= max_khz
pub type Product = Int where 0 <= it <= 5 * max_khz

pub fn parse_frequency(word: Str) -> Frequency? { Frequency.of(try word.to_int()) }
pub fn parse_guard(word: Str) -> Guard? { Guard.of(try word.to_int()) }

// The guard reaches this far on each side of the frequency, and includes its edges.
pub data Carrier { frequency: Frequency, guard: Guard }

pub fn Carrier.low(self) -> Int { @frequency - @guard }
pub fn Carrier.high(self) -> Int { @frequency + @guard }
pub fn Carrier.covers(self, khz: Int) -> Bool { @low() <= khz <= @high() }

// How far a frequency is outside a carrier's guard. It's 0 on the edge, and negative inside.
pub spec fn gap(khz: Int, carrier: Carrier) -> Int {
  (khz - carrier.frequency).abs() - carrier.guard
}

// Whether a mix, taken without its sign, is within a carrier's guard.
pub spec fn lands_on(mix: Int, victim: Carrier) -> Bool { gap(mix.abs(), victim) <= 0 }

// The carriers are in order of their guards' low edges. A wide guard can end above those that come
// after it, so `reaches[i]` holds the highest edge among the carriers up to and including i.
pub type Site { pub readonly carriers: List<Carrier>, reaches: List<Int> }
  claim @carriers.size > 0 and @reaches.size == @carriers.size
  claim every i in 0..@carriers.size {
    every j in 0..=i {
      @carriers[j].low() <= @carriers[i].low() and @carriers[j].high() <= @reaches[i]
    }
  }
  claim every i in 0..@carriers.size {
    any j in 0..=i { @carriers[j].high() == @reaches[i] }
  }

pub fn Site.new(carriers: [Carrier]) -> Site {
  require carriers.size > 0
  claim is_permutation(result.carriers, carriers)

  ordered = carriers.sorted_by(carrier => carrier.low())
  var reaches = List<Int>(), reach = ordered[0].high()
  for carrier in ordered {
    reach = max(reach, carrier.high())
    reaches.push(reach)
  }

  Site { carriers: ordered, reaches }
}

// The distance to the nearest guard, which is 0 for a product that falls within one.
pub fn Site.clearance(self, product: Product) -> Int {
  claim result >= 0
  claim result == 0 or every carrier in @carriers { gap(product, carrier) >= result }
  claim any carrier in @carriers { gap(product, carrier) <= result }

  next = @carriers.partition_point(carrier => carrier.low() <= product)
  if next == 0 { return @carriers[0].low() - product }

  above_previous = max(product - @reaches[next - 1], 0)
  if next == @carriers.size { return above_previous }

  min(above_previous, @carriers[next].low() - product)
}

pub spec fn are_apart(transmitters: [Carrier]) -> Bool {
  transmitters.all_distinct(each => each.frequency)
}

// Carriers with the same frequency are one transmitter, with the widest of their guards.
pub spec fn are_merged(transmitters: [Carrier], carriers: [Carrier]) -> Bool {
  are_apart(transmitters)
    and (every each in transmitters { carriers.has(each) })
    and every carrier in carriers {
      any each in transmitters {
        each.frequency == carrier.frequency and each.guard >= carrier.guard
      }
    }
}

pub fn Site.transmitters(self) -> List<Carrier> {
  claim are_merged(result, @carriers)

  var transmitters = List<Carrier>()
  for carrier in @carriers {
    match transmitters.find_where(known => known.frequency == carrier.frequency) {
      some(at) => if carrier.guard > transmitters[at].guard { transmitters[at] = carrier }
      none => transmitters.push(carrier)
    }
  }

  transmitters
}
