// Counts the hits of every pair in the plane, without listing them.
//
// A pair's hits are those that one of its transmitters has with the existing carriers, and those
// that the other has once that one is on the site too. So we sweep a transmitter along its band,
// add the existing carriers to that sweep once, and add each of its partners to a copy.
import ./bands { Band }
import ./profiles { Profile }
import ./site { Carrier, Frequency, Guard, Site, are_merged }

pub data HitCount { two_signal: Int = 0, three_signal: Int = 0 }

// The hits that a new transmitter would have at each candidate of a band.
type Sweep { guard: Guard, two_signal: Profile, three_signal: Profile }

fn Sweep.new(band: Band, guard: Guard, existing: [Carrier]) -> Sweep {
  var sweep = Sweep { guard, two_signal: Profile(band), three_signal: Profile(band) }
  for index, carrier in existing { sweep.add_transmitter(carrier, existing[..index]) }
  sweep
}

// Adds the hits that come of putting one more transmitter beside the others.
fn Sweep.add_transmitter(edit self, added: Carrier, others: [Carrier]) {
  for x in others {
    add_two_signal(edit @two_signal, @guard, added, x)
    add_two_signal(edit @two_signal, @guard, x, added)
    for y in others {
      add_three_signal(edit @three_signal, @guard, added, x, y)
      add_three_signal(edit @three_signal, @guard, x, added, y)
      add_three_signal(edit @three_signal, @guard, x, y, added)
    }
  }
}

// For a new frequency f, these are 2f − x on y, 2x − f on y, and 2x − y on f.
fn add_two_signal(edit profile: Profile, guard: Guard, x: Carrier, y: Carrier) {
  if x.frequency == y.frequency { return }

  profile.add_doubled_mix(-x.frequency, y)
  profile.add_mix(-2 * x.frequency, y)
  profile.add_received(2 * x.frequency - y.frequency, guard)
}

// These are f + x − y on z, x + y − f on z, and x + y − z on f.
fn add_three_signal(edit profile: Profile, guard: Guard, x: Carrier, y: Carrier, z: Carrier) {
  (a, b, c) = (x.frequency, y.frequency, z.frequency)
  if a == b or a == c or b == c { return }

  profile.add_mix(a - b, z)
  if a < b {
    profile.add_mix(-(a + b), z)
    profile.add_received(a + b - c, guard)
  }
}

// The counts for each candidate of `across`, paired with each candidate of `along`.
fn count_lines(
  existing: [Carrier],
  guard: Guard,
  along: Band,
  across: Band,
) -> List<List<HitCount>> {
  base = Sweep(along, guard, existing)
  partners = Sweep(across, guard, existing)
  partner_twos = partners.two_signal.counts()
  partner_threes = partners.three_signal.counts()

  List.filled_by(across.count(), line => {
    var sweep = copy base
    sweep.add_transmitter(Carrier { frequency: across.at(line), guard }, existing)
    twos = sweep.two_signal.counts()
    threes = sweep.three_signal.counts()
    List.filled_by(along.count(), i => HitCount {
      two_signal: partner_twos[line] + twos[i],
      three_signal: partner_threes[line] + threes[i],
    })
  })
}

// Each line costs the square of the number of carriers, so the lines run along the longer band.
// They're the plane's rows if that's the first, and otherwise its columns.
pub type Mixes {
  pub readonly existing: List<Carrier>,
  pub readonly guard: Guard,
  is_by_row: Bool,
  lines: List<List<HitCount>>,
}

pub fn Mixes.new(site: Site, guard: Guard, first: Band, second: Band) -> Mixes {
  claim are_merged(result.existing, site.carriers) and result.guard == guard

  existing = site.transmitters()
  is_by_row = first.count() >= second.count()
  (along, across) = if is_by_row { (first, second) } else { (second, first) }
  lines = count_lines(existing, guard, along, across)
  Mixes { existing, guard, is_by_row, lines }
}

// This only means something for a pair that has two frequencies of its own.
pub fn Mixes.count_at(self, x: Int, y: Int) -> HitCount {
  if @is_by_row { @lines[y][x] } else { @lines[x][y] }
}

// A new transmitter at this frequency.
pub fn Mixes.transmitter(self, frequency: Frequency) -> Carrier {
  Carrier { frequency, guard: @guard }
}
