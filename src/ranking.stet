// Chooses the best clean pairs, which are those with the fewest hits and then the widest margins.
import ./planes { Plane }
import ./site { Frequency }
import ./studies { clashes, clashes_spec, swapping_keeps_the_hits }
import ./verdicts { Margin, interferes, is_right, one_verdict_is_right }

pub data Pair { f1: Frequency, f2: Frequency, margin: Margin }

// Two transmitters can't share a frequency, or clash. And where the bands overlap so that the plane
// has a pair both ways round, it's listed once, with its lower frequency first.
fn is_listable(plane: Plane, f1: Frequency, f2: Frequency) -> Bool {
  has_mirror = plane.first.has(f2) and plane.second.has(f1)
  (f1 < f2 or (f1 > f2 and not has_mirror)) and not clashes(plane, f1, f2)
}

// A clean pair of two different candidates that don't clash, with its true margin. The claims
// describe the list by this, and not by `is_listable`, so that they'd notice if that left out too
// much.
spec fn is_sound(plane: Plane, pair: Pair) -> Bool {
  plane.first.has(pair.f1)
    and plane.second.has(pair.f2)
    and pair.f1 != pair.f2
    and not clashes_spec(plane, pair.f1, pair.f2)
    and is_right(:clean(pair.margin), plane.site.carriers, pair.f1, pair.f2)
}

spec fn mirror(pair: Pair) -> Pair { Pair { f1: pair.f2, f2: pair.f1, margin: pair.margin } }

// With mixes, the fewest two-signal hits come first, and then the fewest three-signal hits.
spec fn ranks_above(plane: Plane, a: Pair, b: Pair) -> Bool {
  if plane.mixes is some(mixes) {
    (ours, theirs) = (mixes.count_of(a.f1, a.f2), mixes.count_of(b.f1, b.f2))
    if ours.two_signal != theirs.two_signal { return ours.two_signal < theirs.two_signal }
    if ours.three_signal != theirs.three_signal { return ours.three_signal < theirs.three_signal }
  }

  // Then the widest margin does. Ties go to the lower f1, and then to the lower f2.
  a.margin > b.margin or (a.margin == b.margin and (a.f1 < b.f1 or (a.f1 == b.f1 and a.f2 < b.f2)))
}

// Whether the pair is there, as it is or with its lower frequency first.
spec fn includes(pairs: [Pair], pair: Pair) -> Bool {
  pairs.has(pair) or (pair.f1 > pair.f2 and pairs.has(mirror(pair)))
}

// The pair at a place in the plane, if it's clean and may be listed.
fn contender_at(plane: Plane, x: Int, y: Int) -> Pair? {
  require 0 <= y < plane.rows.size, 0 <= x < plane.rows[y].size
  claim if result is some(pair) {
    is_sound(plane, pair) and pair.f1 == plane.first.at(x) and pair.f2 == plane.second.at(y)
  }

  claim (result is not none)
    == (plane.rows[y][x] is :clean(_) and is_listable(plane, plane.first.at(x), plane.second.at(y)))

  :clean(margin) = plane.rows[y][x] else return none
  pair = Pair { f1: plane.first.at(x), f2: plane.second.at(y), margin }
  if is_listable(plane, pair.f1, pair.f2) { pair } else { none }
}

// Each sound pair has a place in the plane, and is a contender there if it may be listed.
proof fn has_a_place(plane: Plane, pair: Pair) {
  require is_sound(plane, pair), is_listable(plane, pair.f1, pair.f2)
  claim any y in 0..plane.rows.size {
    any x in 0..plane.rows[y].size { contender_at(plane, x, y) == pair }
  }

  spec x = (pair.f1 - plane.first.low) / plane.first.step
  spec y = (pair.f2 - plane.second.low) / plane.second.step
  one_verdict_is_right(plane.rows[y][x], :clean(pair.margin), plane.site.carriers, pair.f1, pair.f2)
}

fn contenders(plane: Plane) -> List<Pair> {
  claim every pair in result {
    is_sound(plane, pair) and is_listable(plane, pair.f1, pair.f2)
  }

  claim result.all_distinct(pair => (pair.f1, pair.f2))
  claim every y in 0..plane.rows.size {
    every x in 0..plane.rows[y].size {
      if contender_at(plane, x, y) is some(pair) { result.has(pair) }
    }
  }

  var pairs = List<Pair>()
  for y in 0..plane.rows.size {
    for x in 0..plane.rows[y].size {
      // The pairs so far are from earlier places, so this one is new.
      invariant every pair in pairs {
        pair.f2 < plane.second.at(y)
          or (pair.f2 == plane.second.at(y) and pair.f1 < plane.first.low + x * plane.first.step)
      }

      if contender_at(plane, x, y) is some(pair) { pairs.push(pair) }
    }
  }

  pairs
}

pub fn best_pairs(plane: Plane, count: Int) -> List<Pair> {
  require count >= 0
  claim every pair in result { is_sound(plane, pair) }
  claim every pair in result { not interferes(plane.site.carriers, pair.f1, pair.f2) }
  claim result.size <= count
  claim every i in 1..result.size { ranks_above(plane, result[i - 1], result[i]) }

  // No two frequencies are listed twice, either way round.
  claim every j in 0..result.size {
    every i in 0..j {
      (result[i].f1, result[i].f2) != (result[j].f1, result[j].f2)
        and (result[i].f1, result[i].f2) != (result[j].f2, result[j].f1)
    }
  }

  // The higher frequency only comes first if the bands don't have the pair the other way round.
  claim every pair in result {
    pair.f1 < pair.f2 or not (plane.first.has(pair.f2) and plane.second.has(pair.f1))
  }

  // A sound pair is only left out if the list is full of pairs that rank above it.
  claim every pair: Pair {
    if is_sound(plane, pair) {
      includes(result, pair)
        or (result.size == count and every listed in result { ranks_above(plane, listed, pair) })
    }
  }

  var pairs = contenders(plane)

  // A sound pair that may not be listed has a mirror image that may.
  prove every pair: Pair {
    if is_sound(plane, pair) { includes(pairs, pair) }
  } by {
    has_a_place(plane, if is_listable(plane, pair.f1, pair.f2) { pair } else { mirror(pair) })
  }

  if plane.mixes is some(mixes) {
    pairs.sort_by(pair => {
      hits = mixes.count_of(pair.f1, pair.f2)
      (hits.two_signal, hits.three_signal, -pair.margin, pair.f1, pair.f2)
    })
  } else {
    pairs.sort_by(pair => (-pair.margin, pair.f1, pair.f2))
  }

  // Either sort gives the claims' order, and loses no pair.
  prove every j in 0..pairs.size {
    every i in 0..j { ranks_above(plane, pairs[i], pairs[j]) }
  }

  prove every pair: Pair {
    if is_sound(plane, pair) { includes(pairs, pair) }
  }

  // A pair that's listed as its mirror image has the same hits, so it would come later.
  prove every pair: Pair {
    if is_sound(plane, pair) and is_sound(plane, mirror(pair)) and plane.mixes is some(mixes) {
      mixes.count_of(pair.f1, pair.f2) == mixes.count_of(pair.f2, pair.f1)
    }
  } by {
    swapping_keeps_the_hits(plane, plane, pair.f1, pair.f2)
  }

  pairs.truncate(count)
  pairs
}
