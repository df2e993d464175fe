// Counts the hits of every pair in the plane, without listing them.
//
// A pair's hits are those that one of its transmitters has with the existing carriers, and those
// that the other has once that one is on the site too. So we sweep a transmitter along its band,
// add the existing carriers to that sweep once, and add each of its partners to a copy.
import ./bands { Band }
import ./hit_sums {
  adding_a_transmitter, either_may_join_first, pair_threes, pair_twos, threes_added, threes_among,
  threes_placed, threes_with, twos_added, twos_among, twos_with,
}
import ./profiles { Profile }
import ./site { Carrier, Frequency, Guard, Site, are_apart, are_merged }

pub data HitCount { two_signal: Int = 0, three_signal: Int = 0 }

pub spec fn HitCount.is_for(self, existing: [Carrier], first: Carrier, second: Carrier) -> Bool {
  @two_signal == pair_twos(existing, first, second)
    and @three_signal == pair_threes(existing, first, second)
}

spec fn candidate(band: Band, index: Int, guard: Guard) -> Carrier {
  require 0 <= index < band.count()

  Carrier { frequency: band.at(index), guard }
}

// The hits that a new transmitter would have at each candidate of a band.
type Sweep { guard: Guard, two_signal: Profile, three_signal: Profile }

// Whether it counts the hits that each of the band's candidates has with these others.
spec fn Sweep.is_of(self, band: Band, guard: Guard, others: [Carrier]) -> Bool {
  @guard == guard
    and @two_signal.band == band
    and @three_signal.band == band
    and every i in 0..band.count() {
      @two_signal.at(i) == twos_with(candidate(band, i, guard), others)
        and @three_signal.at(i) == threes_with(candidate(band, i, guard), others)
    }
}

fn Sweep.new(band: Band, guard: Guard, existing: [Carrier]) -> Sweep {
  claim result.is_of(band, guard, existing)

  var sweep = Sweep { guard, two_signal: Profile(band), three_signal: Profile(band) }
  for index, carrier in existing {
    // It has the hits with the carriers so far.
    invariant sweep.is_of(band, guard, existing[..index])

    sweep.add_transmitter(carrier, existing[..index])
  }

  sweep
}

// Adds the hits that come of putting one more transmitter beside the others.
fn Sweep.add_transmitter(edit self, added: Carrier, others: [Carrier]) {
  spec band = (old @two_signal).band
  spec guard = old @guard
  proved require @is_of(band, guard, others)
  claim @is_of(band, guard, others + [added])

  spec start = self
  for i, x in others {
    // Each candidate has gained the hits that have `added`, and an x from before this one.
    invariant every at in 0..band.count() {
      @two_signal.at(at)
        == start.two_signal.at(at) + twos_added(candidate(band, at, guard), added, others[..i])
    }

    invariant every at in 0..band.count() {
      @three_signal.at(at)
        == start.three_signal.at(at) + others[..i].sum(
          p => others.sum(q => threes_placed(candidate(band, at, guard), added, p, q))
        )
    }

    add_two_signal(edit @two_signal, @guard, added, x)
    add_two_signal(edit @two_signal, @guard, x, added)
    spec before_x = @three_signal
    for j, y in others {
      invariant @three_signal.band == band
      invariant every at in 0..band.count() {
        @three_signal.at(at)
          == before_x.at(at)
            + others[..j].sum(q => threes_placed(candidate(band, at, guard), added, x, q))
      }

      add_three_signal(edit @three_signal, @guard, added, x, y)
      add_three_signal(edit @three_signal, @guard, x, added, y)
      add_three_signal(edit @three_signal, @guard, x, y, added)
    }
  }

  prove every at in 0..band.count() {
    @two_signal.at(at) == twos_with(candidate(band, at, guard), others + [added])
      and @three_signal.at(at) == threes_with(candidate(band, at, guard), others + [added])
  } by {
    adding_a_transmitter(candidate(band, at, guard), added, others)
  }
}

// For a new frequency f, these are 2f ± x on y, 2x ± f on y, and 2x ± y on f.
fn add_two_signal(edit profile: Profile, guard: Guard, x: Carrier, y: Carrier) {
  claim profile.band == old profile.band
  claim every i in 0..profile.band.count() {
    profile.at(i) == (old profile).at(i) + twos_among(candidate(profile.band, i, guard), x, y)
  }

  if x.frequency == y.frequency { return }

  profile.add_doubled_mix(-x.frequency, y)
  profile.add_mix(-2 * x.frequency, y)
  profile.add_received(2 * x.frequency - y.frequency, guard)

  profile.add_doubled_mix(x.frequency, y)
  profile.add_mix(2 * x.frequency, y)
  profile.add_received(2 * x.frequency + y.frequency, guard)
}

// These are f + x − y on z, x + y ± f on z, and x + y ± z on f.
fn add_three_signal(edit profile: Profile, guard: Guard, x: Carrier, y: Carrier, z: Carrier) {
  claim profile.band == old profile.band
  claim every i in 0..profile.band.count() {
    profile.at(i) == (old profile).at(i) + threes_among(candidate(profile.band, i, guard), x, y, z)
  }

  (a, b, c) = (x.frequency, y.frequency, z.frequency)
  if a == b or a == c or b == c { return }

  profile.add_mix(a - b, z)
  if a < b {
    profile.add_mix(-(a + b), z)
    profile.add_received(a + b - c, guard)
    profile.add_mix(a + b, z)
    if b < c { profile.add_received(a + b + c, guard) }
  }
}

spec fn are_lines(
  lines: [List<HitCount>],
  existing: [Carrier],
  guard: Guard,
  along: Band,
  across: Band,
) -> Bool {
  lines.size == across.count() and every j in 0..across.count() {
    lines[j].size == along.count() and every i in 0..along.count() {
      lines[j][i].is_for(existing, candidate(along, i, guard), candidate(across, j, guard))
    }
  }
}

// The counts for each candidate of `across`, paired with each candidate of `along`.
fn count_lines(
  existing: [Carrier],
  guard: Guard,
  along: Band,
  across: Band,
) -> List<List<HitCount>> {
  claim are_lines(result, existing, guard, along, across)

  base = Sweep(along, guard, existing)
  partners = Sweep(across, guard, existing)
  partner_twos = partners.two_signal.counts()
  partner_threes = partners.three_signal.counts()

  List.filled_by(across.count(), line => {
    var sweep = copy base
    sweep.add_transmitter(Carrier { frequency: across.at(line), guard }, existing)
    twos = sweep.two_signal.counts()
    threes = sweep.three_signal.counts()
    List.filled_by(along.count(), i => HitCount {
      two_signal: partner_twos[line] + twos[i],
      three_signal: partner_threes[line] + threes[i],
    })
  })
}

// Each line costs the square of the number of carriers, so the lines run along the longer band.
// They're the plane's rows if that's the first, and otherwise its columns.
pub type Mixes {
  pub readonly existing: List<Carrier>,
  pub readonly guard: Guard,
  pub readonly first: Band,
  pub readonly second: Band,
  is_by_row: Bool,
  lines: List<List<HitCount>>,
}
  claim if @is_by_row {
    are_lines(@lines, @existing, @guard, @first, @second)
  } else {
    are_lines(@lines, @existing, @guard, @second, @first)
  }

pub fn Mixes.new(site: Site, guard: Guard, first: Band, second: Band) -> Mixes {
  claim are_merged(result.existing, site.carriers) and result.guard == guard
  claim result.first == first and result.second == second

  existing = site.transmitters()
  is_by_row = first.count() >= second.count()
  (along, across) = if is_by_row { (first, second) } else { (second, first) }
  lines = count_lines(existing, guard, along, across)
  Mixes { existing, guard, first, second, is_by_row, lines }
}

// The numbers of hits at a place in the plane. They only mean something for a pair that has two
// frequencies of its own.
pub fn Mixes.count_at(self, x: Int, y: Int) -> HitCount {
  require 0 <= x < @first.count(), 0 <= y < @second.count()
  spec a = candidate(@first, x, @guard)
  spec b = candidate(@second, y, @guard)
  claim if are_apart(@existing + [b] + [a]) { result.is_for(@existing, a, b) } by {
    either_may_join_first(@existing, b, a)
  }

  if @is_by_row { @lines[y][x] } else { @lines[x][y] }
}

// The same numbers, by the pair's frequencies.
pub fn Mixes.count_of(self, f1: Frequency, f2: Frequency) -> HitCount {
  require @first.has(f1), @second.has(f2)
  claim never panics

  @count_at(@first.index_of(f1), @second.index_of(f2))
}

// A new transmitter at this frequency.
pub fn Mixes.transmitter(self, frequency: Frequency) -> Carrier {
  Carrier { frequency, guard: @guard }
}
