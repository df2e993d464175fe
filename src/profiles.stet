// Counts hits for all of a band's candidates at once. Each possible hit happens over a range of the
// new frequency, and adding a range takes the same time however many candidates it has.
import ./bands { Band }
import ./site { Carrier, Guard, lands_on, max_khz }

// `changes[i]` is how many more hits candidate i has than the one before it.
pub type Profile { pub readonly band: Band, changes: List<Int> }
  claim @changes.size == @band.count()

// The number of hits of the candidate at this index.
pub spec fn Profile.at(self, index: Int) -> Int {
  if 0 <= index < @changes.size { @changes[..index + 1].sum() } else { 0 }
}

// What the other transmitters add to a mix, and the edges of a range. Their sums fit in an Int.
pub type Offset = Int where -3 * max_khz <= it <= 3 * max_khz
type Edge = Int where -5 * max_khz <= it <= 5 * max_khz

pub fn Profile.new(band: Band) -> Profile {
  claim result.band == band
  claim every i in 0..band.count() { result.at(i) == 0 }

  Profile { band, changes: List.filled(band.count(), 0) }
}

// Adds a hit for each candidate from `low` to `high`.
fn Profile.add_range(edit self, low: Edge, high: Edge) {
  claim @band == old @band
  claim every i in 0..@band.count() { @at(i) == (old self).at(i) + Int(low <= @band.at(i) <= high) }

  if low > high or high < @band.low or low > @band.high { return }

  start = if low <= @band.low { 0 } else { (low - @band.low).ceil_div(@band.step) }
  end = (high - @band.low) / @band.step + 1
  if start < @changes.size { @changes[start] += 1 }
  if end < @changes.size { @changes[end] -= 1 }
}

// Adds a hit for each candidate f that puts f + offset, without its sign, in the victim's guard.
pub fn Profile.add_mix(edit self, offset: Offset, victim: Carrier) {
  claim @band == old @band
  claim every i in 0..@band.count() {
    @at(i) == (old self).at(i) + Int(lands_on(@band.at(i) + offset, victim))
  }

  // A guard that reaches 0 would overlap its mirror image, so only one of them gets that part.
  @add_range(max(victim.low(), 0) - offset, victim.high() - offset)
  @add_range(-victim.high() - offset, -max(victim.low(), 1) - offset)
}

// The same for 2f + offset.
pub fn Profile.add_doubled_mix(edit self, offset: Offset, victim: Carrier) {
  claim @band == old @band
  claim every i in 0..@band.count() {
    @at(i) == (old self).at(i) + Int(lands_on(2 * @band.at(i) + offset, victim))
  }

  @add_range((max(victim.low(), 0) - offset).ceil_div(2), (victim.high() - offset).floor_div(2))
  @add_range((-victim.high() - offset).ceil_div(2), (-max(victim.low(), 1) - offset).floor_div(2))
}

// Adds a hit for each candidate that has this mix, without its sign, within its own guard.
pub fn Profile.add_received(edit self, mix: Offset, guard: Guard) {
  claim @band == old @band
  claim every i in 0..@band.count() {
    @at(i) == (old self).at(i) + Int(lands_on(mix, Carrier { frequency: @band.at(i), guard }))
  }

  @add_range(mix.abs() - guard, mix.abs() + guard)
}

// Each candidate's number of hits.
pub fn Profile.counts(self) -> List<Int> {
  claim result.size == @band.count()
  claim every i in 0..result.size { result[i] == @at(i) }

  var counts = List<Int>(), count = 0
  for change in @changes {
    count += change
    counts.push(count)
  }

  counts
}
