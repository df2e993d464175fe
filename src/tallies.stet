// Counts the plane's pairs of each kind, for the report and the picture.
import ./planes { Plane }
import ./studies { has_no_hit_spec, is_grey_spec, study_at }
import ./verdicts { Verdict }

pub data Tally {
  clean: Int = 0,
  widest_margin: Int = 0,             // This is 0 if no pair is clean.
  dirty_by_order: [Int; 5] = [0; 5],  // The first is for order 1.
  hits: HitTally = HitTally {},       // These are 0 without mixes.
}

// How many clean pairs clash or have a two-signal hit, and how many others have no hit at all.
pub data HitTally { grey: Int = 0, no_hit: Int = 0 }

spec fn clean_in(row: [Verdict]) -> Int { row.count(verdict => verdict is :clean(_)) }

spec fn dirty_in(row: [Verdict], order: Int) -> Int {
  row.count(verdict => verdict is :dirty(lowest) and lowest == order)
}

pub spec fn clean_count(plane: Plane) -> Int { plane.rows.sum(row => clean_in(row)) }

pub spec fn dirty_count(plane: Plane, order: Int) -> Int {
  plane.rows.sum(row => dirty_in(row, order))
}

// How many pairs are grey, and how many have no hit, in the rows above `end`.
pub spec fn grey_count(plane: Plane, end: Int) -> Int {
  range_list(0, end)
    .sum(y => range_list(0, plane.first.count()).count(x => is_grey_spec(plane, x, y)))
}

pub spec fn no_hit_count(plane: Plane, end: Int) -> Int {
  range_list(0, end)
    .sum(y => range_list(0, plane.first.count()).count(x => has_no_hit_spec(plane, x, y)))
}

// Whether this is the widest margin of any clean pair, or 0 if there's none.
pub spec fn has_widest_margin(plane: Plane, widest: Int) -> Bool {
  is_limit = every row in plane.rows {
    every verdict in row {
      if verdict is :clean(margin) { margin <= widest }
    }
  }

  is_reached = any row in plane.rows {
    any verdict in row { verdict is :clean(margin) and margin == widest }
  }

  is_limit and (widest == 0 or is_reached)
}

spec fn counts_the_verdicts(plane: Plane, tally: Tally) -> Bool {
  tally.clean == clean_count(plane)
    and has_widest_margin(plane, tally.widest_margin)
    and every order in 1..=5 { tally.dirty_by_order[order - 1] == dirty_count(plane, order) }
}

spec fn counts_the_hits(plane: Plane, hits: HitTally) -> Bool {
  hits.grey == grey_count(plane, plane.rows.size)
    and hits.no_hit == no_hit_count(plane, plane.rows.size)
}

pub spec fn is_tally_of(plane: Plane, tally: Tally) -> Bool {
  counts_the_verdicts(plane, tally) and (plane.mixes is none or counts_the_hits(plane, tally.hits))
}

spec fn Tally.total(self) -> Int { @clean + @dirty_by_order.sum() }

pub fn tally_of(plane: Plane) -> Tally {
  claim is_tally_of(plane, result)
  claim result.total() == plane.first.count() * plane.second.count()  // Each pair is counted once.

  var tally = tally_verdicts(plane)
  if plane.mixes is not none { tally.hits = tally_hits(plane) }
  tally
}

fn tally_verdicts(plane: Plane) -> Tally {
  claim counts_the_verdicts(plane, result)
  claim result.total() == plane.first.count() * plane.second.count()

  var tally = Tally {}
  for y, row in plane.rows {
    // The tally is of the rows above.
    invariant tally.total() == y * plane.first.count()

    // So is the count of clean pairs.
    invariant tally.clean == plane.rows[..y].sum(done => clean_in(done))

    // So is each order's count.
    invariant every order in 1..=5 {
      tally.dirty_by_order[order - 1] == plane.rows[..y].sum(done => dirty_in(done, order))
    }

    for x, verdict in row {
      // It's of those, and of this row as far as x.
      invariant tally.total() == y * plane.first.count() + x

      // So is the count of clean pairs.
      invariant tally.clean == plane.rows[..y].sum(done => clean_in(done)) + clean_in(row[..x])

      // So is each order's count.
      invariant every order in 1..=5 {
        tally.dirty_by_order[order - 1]
          == plane.rows[..y].sum(done => dirty_in(done, order)) + dirty_in(row[..x], order)
      }

      match verdict {
        :clean(margin) => {
          tally.clean += 1
          tally.widest_margin = max(tally.widest_margin, margin)
        }
        :dirty(order) => tally.dirty_by_order[order - 1] += 1
      }
    }
  }

  tally
}

fn tally_hits(plane: Plane) -> HitTally {
  claim counts_the_hits(plane, result)

  var tally = HitTally {}
  for y, row in plane.rows {
    invariant tally.grey == grey_count(plane, y) and tally.no_hit == no_hit_count(plane, y)

    for x in 0..row.size {
      invariant tally.grey
        == grey_count(plane, y) + range_list(0, x).count(left => is_grey_spec(plane, left, y))
      invariant tally.no_hit
        == no_hit_count(plane, y) + range_list(0, x).count(left => has_no_hit_spec(plane, left, y))

      study = study_at(plane, x, y)
      if study.is_grey() { tally.grey += 1 }
      if study.has_no_hit() { tally.no_hit += 1 }
    }
  }

  tally
}
