// The verdicts for all the candidate pairs.
import ./bands { Band }
import ./hit_sums { either_may_join_first }
import ./hits { Hits, list_hits }
import ./mixes { HitCount, Mixes }
import ./site { Carrier, Frequency, Guard, Site, are_apart, are_merged }
import ./verdicts { Verdict, interferes, is_right, judge }

// The first frequency goes across, and the second goes down.
pub type Plane {
  pub readonly site: Site,
  pub readonly first: Band,
  pub readonly second: Band,
  pub readonly rows: List<List<Verdict>>,
  pub readonly mixes: Mixes?,  // These are only worked out if they're asked for.
}
  claim @rows.size == @second.count()
  claim every row in @rows { row.size == @first.count() }
  claim every y in 0..@rows.size {
    every x in 0..@rows[y].size {
      is_right(@rows[y][x], @site.carriers, @first.at(x), @second.at(y))
    }
  }
  claim if @mixes is some(mixes) {
    are_merged(mixes.existing, @site.carriers) and mixes.first == @first and mixes.second == @second
  }

pub fn Plane.new(site: Site, first: Band, second: Band, mix_guard: Guard? = none) -> Plane {
  claim result.site == site and result.first == first and result.second == second
  claim result.mixes.map(mixes => mixes.guard) == mix_guard

  rows = List.filled_by(second.count(), y => {
    List.filled_by(first.count(), x => judge(site, first.at(x), second.at(y)))
  })

  mixes = mix_guard.map(guard => Mixes(site, guard, first, second))
  Plane { site, first, second, rows, mixes }
}

// The numbers of hits of a clean pair of two different candidates. Without mixes, they're 0.
pub fn Plane.hit_count(self, f1: Frequency, f2: Frequency) -> HitCount {
  require @first.has(f1), @second.has(f2)
  claim if @mixes is none { result == HitCount {} }
  claim never panics

  mixes = @mixes else return HitCount {}
  mixes.count_at(@first.index_of(f1), @second.index_of(f2))
}

// With mixes, whether either frequency or one of its harmonics is within the other's guard.
pub spec fn Plane.has_clash(self, f1: Int, f2: Int) -> Bool {
  @mixes is some(mixes) and any times in 1..=5 {
    (times * f1 - f2).abs() <= mixes.guard or (times * f2 - f1).abs() <= mixes.guard
  }
}

pub fn Plane.clashes(self, f1: Frequency, f2: Frequency) -> Bool {
  claim result == @has_clash(f1, f2)
  claim never panics

  mixes = @mixes else return false

  // The higher frequency's harmonics only get farther from the lower one.
  (low, high) = (min(f1, f2), max(f1, f2))
  for times in 1..=5 {
    if (times * low - high).abs() <= mixes.guard { return true }
  }

  false
}

// Mixes are only studied for a clean pair of two different candidates.
pub spec fn Plane.studies(self, f1: Frequency, f2: Frequency) -> Bool {
  @mixes is not none
    and @first.has(f1)
    and @second.has(f2)
    and f1 != f2
    and not interferes(@site.carriers, f1, f2)
}

pub fn Plane.hits_of(self, f1: Frequency, f2: Frequency) -> Hits {
  proved require @studies(f1, f2)
  claim if @mixes is some(mixes) {
    result.are_exact(
      @site.carriers,
      Carrier { frequency: f1, guard: mixes.guard },
      Carrier { frequency: f2, guard: mixes.guard },
    )
  }

  claim result.are_in_order()
  claim result.two_signal.size == @hit_count(f1, f2).two_signal
  claim result.three_signal.size == @hit_count(f1, f2).three_signal

  mixes = @mixes else panic("there are no mixes")
  list_hits(mixes.existing, mixes.transmitter(f1), mixes.transmitter(f2))
}

// The two planes may be the same one, or have any other bands.
pub proof fn swapping_keeps_the_hits(plane: Plane, other: Plane, a: Frequency, b: Frequency) {
  require plane.studies(a, b), other.studies(b, a)
  require plane.mixes is some(ours)
    and other.mixes is some(theirs)
    and ours.existing == theirs.existing
    and ours.guard == theirs.guard
  claim plane.hit_count(a, b) == other.hit_count(b, a)

  if plane.mixes is some(mixes) {
    prove are_apart(mixes.existing + [mixes.transmitter(a)] + [mixes.transmitter(b)])
    prove are_apart(mixes.existing + [mixes.transmitter(b)] + [mixes.transmitter(a)])
    either_may_join_first(mixes.existing, mixes.transmitter(a), mixes.transmitter(b))
  }
}

// The hits at a place in the plane, if its pair is studied.
pub fn Plane.hits_at(self, x: Int, y: Int) -> HitCount? {
  require 0 <= x < @first.count(), 0 <= y < @second.count()
  spec f1 = @first.at(x)
  spec f2 = @second.at(y)
  claim (result is not none) == @studies(f1, f2)
  claim if result is some(hits) { hits == @hit_count(f1, f2) }
  claim never panics

  mixes = try @mixes
  if @rows[y][x] is :dirty(_) or @first.at(x) == @second.at(y) { return none }
  mixes.count_at(x, y)
}

// The number of pairs may not fit in an Int.
pub fn is_within_limit(first: Band, second: Band, max_pairs: Int) -> Bool {
  i128(first.count()) * second.count() <= max_pairs
}

pub data Tally {
  clean: Int = 0,
  widest_margin: Int = 0,             // This is 0 if no pair is clean.
  dirty_by_order: [Int; 5] = [0; 5],  // The first is for order 1.
}

spec fn clean_in(row: [Verdict]) -> Int { row.count(verdict => verdict is :clean(_)) }

spec fn dirty_in(row: [Verdict], order: Int) -> Int {
  row.count(verdict => verdict is :dirty(lowest) and lowest == order)
}

pub spec fn Plane.clean_count(self) -> Int { @rows.sum(row => clean_in(row)) }
pub spec fn Plane.dirty_count(self, order: Int) -> Int { @rows.sum(row => dirty_in(row, order)) }

// Whether this is the widest margin of any clean pair, or 0 if there's none.
pub spec fn Plane.has_widest_margin(self, widest: Int) -> Bool {
  is_limit = every row in @rows {
    every verdict in row {
      if verdict is :clean(margin) { margin <= widest }
    }
  }

  is_reached = any row in @rows {
    any verdict in row { verdict is :clean(margin) and margin == widest }
  }

  is_limit and (widest == 0 or is_reached)
}

pub spec fn Plane.has_tally(self, tally: Tally) -> Bool {
  tally.clean == @clean_count()
    and @has_widest_margin(tally.widest_margin)
    and every order in 1..=5 { tally.dirty_by_order[order - 1] == @dirty_count(order) }
}

spec fn Tally.total(self) -> Int { @clean + @dirty_by_order.sum() }

pub fn Plane.tally(self) -> Tally {
  claim @has_tally(result)
  claim result.total() == @first.count() * @second.count()  // Each pair is counted once.

  var tally = Tally {}
  for y, row in @rows {
    // The tally is of the rows above.
    invariant tally.total() == y * @first.count()
    invariant tally.clean == @rows[..y].sum(done => clean_in(done))

    // So is each order's count.
    invariant every order in 1..=5 {
      tally.dirty_by_order[order - 1] == @rows[..y].sum(done => dirty_in(done, order))
    }

    for x, verdict in row {
      // It's of those, and of this row as far as x.
      invariant tally.total() == y * @first.count() + x

      // So is the count of clean pairs.
      invariant tally.clean == @rows[..y].sum(done => clean_in(done)) + clean_in(row[..x])

      // So is each order's count.
      invariant every order in 1..=5 {
        tally.dirty_by_order[order - 1]
          == @rows[..y].sum(done => dirty_in(done, order)) + dirty_in(row[..x], order)
      }

      match verdict {
        :clean(margin) => {
          tally.clean += 1
          tally.widest_margin = max(tally.widest_margin, margin)
        }
        :dirty(order) => tally.dirty_by_order[order - 1] += 1
      }
    }
  }

  tally
}

// How many clean pairs clash or have a two-signal hit, and how many others have no hit at all.
pub data HitTally { grey: Int = 0, no_hit: Int = 0 }

pub spec fn Plane.should_be_grey(self, x: Int, y: Int) -> Bool {
  0 <= x < @first.count()
    and 0 <= y < @second.count()
    and @rows[y][x] is :clean(_)
    and (@has_clash(@first.at(x), @second.at(y))
      or (@hits_at(x, y) is some(hits) and hits.two_signal > 0))
}

pub fn Plane.is_grey(self, x: Int, y: Int) -> Bool {
  require 0 <= x < @first.count(), 0 <= y < @second.count()
  claim result == @should_be_grey(x, y)
  claim never panics

  if @mixes is none or @rows[y][x] is :dirty(_) { return false }
  if @clashes(@first.at(x), @second.at(y)) { return true }
  @hits_at(x, y) is some(hits) and hits.two_signal > 0
}

spec fn Plane.has_no_hit(self, x: Int, y: Int) -> Bool {
  0 <= x < @first.count()
    and 0 <= y < @second.count()
    and not @has_clash(@first.at(x), @second.at(y))
    and @hits_at(x, y) is some(hits)
    and hits.two_signal == 0
    and hits.three_signal == 0
}

// Those numbers, for the rows above this one.
pub spec fn Plane.grey_count(self, end: Int) -> Int {
  range_list(0, end).sum(y => range_list(0, @first.count()).count(x => @should_be_grey(x, y)))
}

pub spec fn Plane.no_hit_count(self, end: Int) -> Int {
  range_list(0, end).sum(y => range_list(0, @first.count()).count(x => @has_no_hit(x, y)))
}

pub fn Plane.hit_tally(self) -> HitTally {
  claim result.grey == @grey_count(@rows.size)
  claim result.no_hit == @no_hit_count(@rows.size)

  var tally = HitTally {}
  for y, row in @rows {
    invariant tally.grey == @grey_count(y) and tally.no_hit == @no_hit_count(y)

    for x in 0..row.size {
      invariant tally.grey
        == @grey_count(y) + range_list(0, x).count(left => @should_be_grey(left, y))
      invariant tally.no_hit
        == @no_hit_count(y) + range_list(0, x).count(left => @has_no_hit(left, y))

      if @is_grey(x, y) {
        tally.grey += 1
      } else if @hits_at(x, y) == HitCount {} {
        tally.no_hit += 1
      }
    }
  }

  tally
}
