// The verdicts for all the candidate pairs.
import ./bands { Band }
import ./mixes { Mixes }
import ./site { Guard, Site, are_merged }
import ./verdicts { Verdict, is_right, judge }

// The first frequency goes across, and the second goes down.
pub type Plane {
  pub readonly site: Site,
  pub readonly first: Band,
  pub readonly second: Band,
  pub readonly rows: List<List<Verdict>>,
  pub readonly mixes: Mixes?,  // These are only worked out if they're asked for.
}
  claim @rows.size == @second.count()
  claim every row in @rows { row.size == @first.count() }
  claim every y in 0..@rows.size {
    every x in 0..@rows[y].size {
      is_right(@rows[y][x], @site.carriers, @first.at(x), @second.at(y))
    }
  }
  claim if @mixes is some(mixes) {
    are_merged(mixes.existing, @site.carriers) and mixes.first == @first and mixes.second == @second
  }

pub fn Plane.new(site: Site, first: Band, second: Band, mix_guard: Guard? = none) -> Plane {
  claim result.site == site and result.first == first and result.second == second
  claim result.mixes.map(mixes => mixes.guard) == mix_guard

  rows = List.filled_by(second.count(), y => {
    List.filled_by(first.count(), x => judge(site, first.at(x), second.at(y)))
  })

  mixes = mix_guard.map(guard => Mixes(site, guard, first, second))
  Plane { site, first, second, rows, mixes }
}
