// Chooses the best clean pairs, which are those with the widest margins.
import ./planes { Plane }
import ./site { Frequency }
import ./verdicts { Margin, interferes, is_right }

pub data Pair { f1: Frequency, f2: Frequency, margin: Margin }

// Two transmitters can't share a frequency. And where the bands overlap so that the plane has a
// pair both ways round, it's listed once, with its lower frequency first.
fn is_listable(plane: Plane, f1: Frequency, f2: Frequency) -> Bool {
  has_mirror = plane.first.has(f2) and plane.second.has(f1)
  f1 < f2 or (f1 > f2 and not has_mirror)
}

spec fn is_sound(plane: Plane, pair: Pair) -> Bool {
  plane.first.has(pair.f1)
    and plane.second.has(pair.f2)
    and pair.f1 != pair.f2
    and is_right(:clean(pair.margin), plane.site.carriers, pair.f1, pair.f2)
}

// The pair at a place in the plane, if it's clean and may be listed.
fn contender_at(plane: Plane, x: Int, y: Int) -> Pair? {
  require 0 <= y < plane.rows.size, 0 <= x < plane.rows[y].size
  claim if result is some(pair) {
    is_sound(plane, pair) and pair.f1 == plane.first.at(x) and pair.f2 == plane.second.at(y)
  }

  claim (result is not none)
    == (plane.rows[y][x] is :clean(_) and is_listable(plane, plane.first.at(x), plane.second.at(y)))

  :clean(margin) = plane.rows[y][x] else return none
  pair = Pair { f1: plane.first.at(x), f2: plane.second.at(y), margin }
  if is_listable(plane, pair.f1, pair.f2) { pair } else { none }
}

fn contenders(plane: Plane) -> List<Pair> {
  claim every pair in result { is_sound(plane, pair) }
  claim every y in 0..plane.rows.size {
    every x in 0..plane.rows[y].size {
      if contender_at(plane, x, y) is some(pair) { result.has(pair) }
    }
  }

  var pairs = List<Pair>()
  for y in 0..plane.rows.size {
    for x in 0..plane.rows[y].size {
      if contender_at(plane, x, y) is some(pair) { pairs.push(pair) }
    }
  }

  pairs
}

// The widest margin comes first. Ties go to the lower f1, and then to the lower f2.
pub fn best_pairs(plane: Plane, count: Int) -> List<Pair> {
  require count >= 0
  claim every pair in result { is_sound(plane, pair) }
  claim every pair in result { not interferes(plane.site.carriers, pair.f1, pair.f2) }
  claim result.size <= count
  claim every i in 1..result.size { result[i - 1].margin >= result[i].margin }

  // A contender is only left out if the list is full of pairs that are at least as good.
  claim every y in 0..plane.rows.size {
    every x in 0..plane.rows[y].size {
      if contender_at(plane, x, y) is some(pair) {
        result.has(pair)
          or (result.size == count and every listed in result { listed.margin >= pair.margin })
      }
    }
  }

  var pairs = contenders(plane)
  pairs.sort_by(pair => (-pair.margin, pair.f1, pair.f2))
  pairs.truncate(count)
  pairs
}
