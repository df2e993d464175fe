// What --mixes says about a pair. A function whose name ends in `_spec` is the claims' wording of
// the one without that ending. The two are kept apart, so that one mistake can't change both.
import ./hit_sums { either_may_join_first }
import ./hits { Hits, list_hits }
import ./mixes { HitCount }
import ./planes { Plane }
import ./site { Carrier, Frequency, are_apart }
import ./verdicts { interferes }

// Whether either frequency or one of its harmonics is within the other's guard.
pub spec fn clashes_spec(plane: Plane, f1: Int, f2: Int) -> Bool {
  plane.mixes is some(mixes) and any times in 1..=5 {
    (times * f1 - f2).abs() <= mixes.guard or (times * f2 - f1).abs() <= mixes.guard
  }
}

pub fn clashes(plane: Plane, f1: Frequency, f2: Frequency) -> Bool {
  claim result == clashes_spec(plane, f1, f2)
  claim never panics

  mixes = plane.mixes else return false

  // The higher frequency's harmonics only get farther from the lower one.
  (low, high) = (min(f1, f2), max(f1, f2))
  for times in 1..=5 {
    if (times * low - high).abs() <= mixes.guard { return true }
  }

  false
}

// A pair is skipped if it's dirty, or if there are no mixes. Two equal frequencies always clash.
pub type Study = skipped | clash | hits(HitCount)

pub fn study_at(plane: Plane, x: Int, y: Int) -> Study {
  require 0 <= x < plane.first.count(), 0 <= y < plane.second.count()
  spec f1 = plane.first.at(x)
  spec f2 = plane.second.at(y)
  claim (result is :hits(_)) == (is_studied(plane, f1, f2) and not clashes_spec(plane, f1, f2))
  claim if result is :hits(count) {
    plane.mixes is some(mixes) and count == mixes.count_of(f1, f2)
  }

  claim result.is_grey() == is_grey_spec(plane, x, y)
  claim result.has_no_hit() == has_no_hit_spec(plane, x, y)
  claim never panics

  mixes = plane.mixes else return :skipped
  if plane.rows[y][x] is :dirty(_) { return :skipped }
  if clashes(plane, plane.first.at(x), plane.second.at(y)) { return :clash }
  :hits(mixes.count_at(x, y))
}

pub spec fn is_grey_spec(plane: Plane, x: Int, y: Int) -> Bool {
  0 <= x < plane.first.count()
    and 0 <= y < plane.second.count()
    and plane.rows[y][x] is :clean(_)
    and plane.mixes is some(mixes)
    and (clashes_spec(plane, plane.first.at(x), plane.second.at(y))
      or mixes.count_of(plane.first.at(x), plane.second.at(y)).two_signal > 0)
}

pub fn Study.is_grey(self) -> Bool {
  match self {
    :skipped => false
    :clash => true
    :hits(count) => count.two_signal > 0
  }
}

pub spec fn has_no_hit_spec(plane: Plane, x: Int, y: Int) -> Bool {
  0 <= x < plane.first.count()
    and 0 <= y < plane.second.count()
    and plane.rows[y][x] is :clean(_)
    and plane.mixes is some(mixes)
    and not clashes_spec(plane, plane.first.at(x), plane.second.at(y))
    and mixes.count_of(plane.first.at(x), plane.second.at(y)) == HitCount {}
}

pub fn Study.has_no_hit(self) -> Bool {
  self is :hits(count) and count.two_signal == 0 and count.three_signal == 0
}

// Hits are only defined for a clean pair of two different candidates, with mixes.
pub spec fn is_studied(plane: Plane, f1: Frequency, f2: Frequency) -> Bool {
  plane.mixes is not none
    and plane.first.has(f1)
    and plane.second.has(f2)
    and f1 != f2
    and not interferes(plane.site.carriers, f1, f2)
}

// The hits themselves. This is far slower than `Mixes.count_of`, which just gives their numbers.
pub fn list_hits_of(plane: Plane, f1: Frequency, f2: Frequency) -> Hits {
  proved require is_studied(plane, f1, f2)
  claim if plane.mixes is some(mixes) {
    result.are_exact(
      plane.site.carriers,
      Carrier { frequency: f1, guard: mixes.guard },
      Carrier { frequency: f2, guard: mixes.guard },
    )
  }

  claim result.are_in_order()
  claim if plane.mixes is some(mixes) {
    result.two_signal.size == mixes.count_of(f1, f2).two_signal
      and result.three_signal.size == mixes.count_of(f1, f2).three_signal
  }

  mixes = plane.mixes else panic("there are no mixes")
  list_hits(mixes.existing, mixes.transmitter(f1), mixes.transmitter(f2))
}

// The two planes may be the same one, or have any other bands.
pub proof fn swapping_keeps_the_hits(plane: Plane, other: Plane, a: Frequency, b: Frequency) {
  require is_studied(plane, a, b), is_studied(other, b, a)
  require plane.mixes is some(ours)
    and other.mixes is some(theirs)
    and ours.existing == theirs.existing
    and ours.guard == theirs.guard
  claim plane.mixes is some(ours)
    and other.mixes is some(theirs)
    and ours.count_of(a, b) == theirs.count_of(b, a)

  if plane.mixes is some(mixes) {
    prove are_apart(mixes.existing + [mixes.transmitter(a)] + [mixes.transmitter(b)])
    prove are_apart(mixes.existing + [mixes.transmitter(b)] + [mixes.transmitter(a)])
    either_may_join_first(mixes.existing, mixes.transmitter(a), mixes.transmitter(b))
  }
}
