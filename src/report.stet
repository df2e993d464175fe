// The text that the command prints.
import unicode
import ./hits { Hits }
import ./names { Names }
import ./planes { Plane }
import ./ranking { Pair }
import ./tallies { Tally, clean_count, dirty_count, grey_count, is_tally_of, no_hit_count }

spec fn clean_line(plane: Plane) -> [u8] {
  "Clean pairs: {clean_count(plane)} of {plane.first.count() * plane.second.count()}\n"
}

// The lines for the orders up to this one.
spec fn dirty_lines(plane: Plane, last: Int) -> [u8] {
  if last <= 0 { return [] }
  dirty_lines(plane, last - 1) + "Dirty at order {last}: {dirty_count(plane, last)}\n"
}

pub fn summary(plane: Plane, tally: Tally) -> Text {
  proved require is_tally_of(plane, tally)
  claim result == clean_line(plane) + dirty_lines(plane, 5)

  pairs = plane.first.count() * plane.second.count()
  var text = "Clean pairs: {tally.clean} of {pairs}\n"
  for index, count in tally.dirty_by_order {
    invariant text == clean_line(plane) + dirty_lines(plane, index)

    text.add("Dirty at order {index + 1}: {count}\n")
  }

  text
}

// The lines that follow those counts, if there are mixes.
pub fn hit_summary(plane: Plane, tally: Tally) -> Text {
  proved require is_tally_of(plane, tally)
  claim if plane.mixes is none {
    result == ""
  } else {
    result
      == "Clean with a two-signal hit: {grey_count(plane, plane.rows.size)}\n"
        + "Clean with no hit: {no_hit_count(plane, plane.rows.size)}\n"
  }

  if plane.mixes is none { return "" }

  "Clean with a two-signal hit: {tally.hits.grey}\nClean with no hit: {tally.hits.no_hit}\n"
}

pub fn best_table(plane: Plane, tally: Tally, best: [Pair]) -> Text {
  if best.is_empty() {
    if plane.mixes is not none and tally.clean > 0 { return "Every clean pair clashes.\n" }
    return "No pair of two different frequencies is clean.\n"
  }

  var rows: List<List<Text>> = [["Best", "f1 kHz", "f2 kHz", "Margin kHz"]]
  if plane.mixes is not none { rows[0].append(["Two-signal", "Three-signal"]) }
  for index, pair in best {
    var row: List<Text> = ["{index + 1}", "{pair.f1}", "{pair.f2}", "{pair.margin}"]
    if plane.mixes is some(mixes) {
      hits = mixes.count_of(pair.f1, pair.f2)
      row.append(["{hits.two_signal}", "{hits.three_signal}"])
    }

    rows.push(row)
  }

  unicode.format_table(rows, [:right, :right, :right, :right, :right, :right])
}

fn sign(is_sum: Bool) -> Str {
  if is_sum { "+" } else { "-" }
}

// What a listed pair's hits are, after a blank line.
pub fn hit_list(pair: Pair, hits: Hits, names: Names) -> Text {
  // This is why `label` shows f1 and f2 without names.
  proved require names.at(pair.f1).is_empty() and names.at(pair.f2).is_empty()

  var text = "\nHits of {pair.f1} and {pair.f2}:\n"
  for hit in hits.two_signal {
    mix = "2*{names.label(hit.a)} {sign(hit.is_sum)} {names.label(hit.b)}"
    text.add("{mix} gives {hit.mix()}, on {names.label(hit.on)}\n")
  }

  for hit in hits.three_signal {
    mix = "{names.label(hit.a)} + {names.label(hit.b)} {sign(hit.is_sum)} {names.label(hit.c)}"
    text.add("{mix} gives {hit.mix()}, on {names.label(hit.on)}\n")
  }

  if hits.two_signal.is_empty() and hits.three_signal.is_empty() { text.add("none\n") }
  text
}
