// The verdicts for all the candidate pairs.
import ./bands { Band }
import ./site { Site }
import ./verdicts { Verdict, is_right, judge }

// The first frequency goes across, and the second goes down.
pub type Plane {
  pub readonly site: Site,
  pub readonly first: Band,
  pub readonly second: Band,
  pub readonly rows: List<List<Verdict>>,
}
  claim @rows.size == @second.count()
  claim every row in @rows { row.size == @first.count() }
  claim every y in 0..@rows.size {
    every x in 0..@rows[y].size {
      is_right(@rows[y][x], @site.carriers, @first.at(x), @second.at(y))
    }
  }

pub fn Plane.new(site: Site, first: Band, second: Band) -> Plane {
  claim result.site == site and result.first == first and result.second == second

  rows = List.filled_by(second.count(), y => {
    List.filled_by(first.count(), x => judge(site, first.at(x), second.at(y)))
  })

  Plane { site, first, second, rows }
}

pub data Tally {
  clean: Int = 0,
  widest_margin: Int = 0,             // This is 0 if no pair is clean.
  dirty_by_order: [Int; 5] = [0; 5],  // The first is for order 1.
}

pub fn Plane.tally(self) -> Tally {
  var tally = Tally {}
  for row in @rows {
    for verdict in row {
      match verdict {
        :clean(margin) => {
          tally.clean += 1
          tally.widest_margin = max(tally.widest_margin, margin)
        }
        :dirty(order) => tally.dirty_by_order[order - 1] += 1
      }
    }
  }

  tally
}
