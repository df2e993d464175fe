// The verdicts for all the candidate pairs.
import ./bands { Band }
import ./mixes { Mixes }
import ./site { Guard, Site, are_merged }
import ./studies { has_no_hit_spec, is_grey_spec, study_at }
import ./verdicts { Verdict, is_right, judge }

// The first frequency goes across, and the second goes down.
pub type Plane {
  pub readonly site: Site,
  pub readonly first: Band,
  pub readonly second: Band,
  pub readonly rows: List<List<Verdict>>,
  pub readonly mixes: Mixes?,  // These are only worked out if they're asked for.
}
  claim @rows.size == @second.count()
  claim every row in @rows { row.size == @first.count() }
  claim every y in 0..@rows.size {
    every x in 0..@rows[y].size {
      is_right(@rows[y][x], @site.carriers, @first.at(x), @second.at(y))
    }
  }
  claim if @mixes is some(mixes) {
    are_merged(mixes.existing, @site.carriers) and mixes.first == @first and mixes.second == @second
  }

pub fn Plane.new(site: Site, first: Band, second: Band, mix_guard: Guard? = none) -> Plane {
  claim result.site == site and result.first == first and result.second == second
  claim result.mixes.map(mixes => mixes.guard) == mix_guard

  rows = List.filled_by(second.count(), y => {
    List.filled_by(first.count(), x => judge(site, first.at(x), second.at(y)))
  })

  mixes = mix_guard.map(guard => Mixes(site, guard, first, second))
  Plane { site, first, second, rows, mixes }
}

// The number of pairs may not fit in an Int.
pub fn is_within_limit(first: Band, second: Band, max_pairs: Int) -> Bool {
  i128(first.count()) * second.count() <= max_pairs
}

pub data Tally {
  clean: Int = 0,
  widest_margin: Int = 0,             // This is 0 if no pair is clean.
  dirty_by_order: [Int; 5] = [0; 5],  // The first is for order 1.
}

spec fn clean_in(row: [Verdict]) -> Int { row.count(verdict => verdict is :clean(_)) }

spec fn dirty_in(row: [Verdict], order: Int) -> Int {
  row.count(verdict => verdict is :dirty(lowest) and lowest == order)
}

pub spec fn Plane.clean_count(self) -> Int { @rows.sum(row => clean_in(row)) }
pub spec fn Plane.dirty_count(self, order: Int) -> Int { @rows.sum(row => dirty_in(row, order)) }

// Whether this is the widest margin of any clean pair, or 0 if there's none.
pub spec fn Plane.has_widest_margin(self, widest: Int) -> Bool {
  is_limit = every row in @rows {
    every verdict in row {
      if verdict is :clean(margin) { margin <= widest }
    }
  }

  is_reached = any row in @rows {
    any verdict in row { verdict is :clean(margin) and margin == widest }
  }

  is_limit and (widest == 0 or is_reached)
}

pub spec fn Plane.has_tally(self, tally: Tally) -> Bool {
  tally.clean == @clean_count()
    and @has_widest_margin(tally.widest_margin)
    and every order in 1..=5 { tally.dirty_by_order[order - 1] == @dirty_count(order) }
}

spec fn Tally.total(self) -> Int { @clean + @dirty_by_order.sum() }

pub fn Plane.tally(self) -> Tally {
  claim @has_tally(result)
  claim result.total() == @first.count() * @second.count()  // Each pair is counted once.

  var tally = Tally {}
  for y, row in @rows {
    // The tally is of the rows above.
    invariant tally.total() == y * @first.count()
    invariant tally.clean == @rows[..y].sum(done => clean_in(done))

    // So is each order's count.
    invariant every order in 1..=5 {
      tally.dirty_by_order[order - 1] == @rows[..y].sum(done => dirty_in(done, order))
    }

    for x, verdict in row {
      // It's of those, and of this row as far as x.
      invariant tally.total() == y * @first.count() + x

      // So is the count of clean pairs.
      invariant tally.clean == @rows[..y].sum(done => clean_in(done)) + clean_in(row[..x])

      // So is each order's count.
      invariant every order in 1..=5 {
        tally.dirty_by_order[order - 1]
          == @rows[..y].sum(done => dirty_in(done, order)) + dirty_in(row[..x], order)
      }

      match verdict {
        :clean(margin) => {
          tally.clean += 1
          tally.widest_margin = max(tally.widest_margin, margin)
        }
        :dirty(order) => tally.dirty_by_order[order - 1] += 1
      }
    }
  }

  tally
}

// How many clean pairs clash or have a two-signal hit, and how many others have no hit at all.
pub data HitTally { grey: Int = 0, no_hit: Int = 0 }

// Those numbers, for the rows above this one.
pub spec fn Plane.grey_count(self, end: Int) -> Int {
  range_list(0, end).sum(y => range_list(0, @first.count()).count(x => is_grey_spec(self, x, y)))
}

pub spec fn Plane.no_hit_count(self, end: Int) -> Int {
  range_list(0, end).sum(y => range_list(0, @first.count()).count(x => has_no_hit_spec(self, x, y)))
}

pub fn Plane.hit_tally(self) -> HitTally {
  claim result.grey == @grey_count(@rows.size)
  claim result.no_hit == @no_hit_count(@rows.size)

  var tally = HitTally {}
  for y, row in @rows {
    invariant tally.grey == @grey_count(y) and tally.no_hit == @no_hit_count(y)

    for x in 0..row.size {
      invariant tally.grey
        == @grey_count(y) + range_list(0, x).count(left => is_grey_spec(self, left, y))
      invariant tally.no_hit
        == @no_hit_count(y) + range_list(0, x).count(left => has_no_hit_spec(self, left, y))

      study = study_at(self, x, y)
      if study.is_grey() { tally.grey += 1 }
      if study.has_no_hit() { tally.no_hit += 1 }
    }
  }

  tally
}
