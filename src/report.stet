// The text that the command prints.
import unicode
import ./planes { Plane, Tally }
import ./ranking { Pair }

spec fn clean_line(plane: Plane) -> [u8] {
  "Clean pairs: {plane.clean_count()} of {plane.first.count() * plane.second.count()}\n"
}

// The lines for the orders up to this one.
spec fn dirty_lines(plane: Plane, last: Int) -> [u8] {
  if last <= 0 { return [] }
  dirty_lines(plane, last - 1) + "Dirty at order {last}: {plane.dirty_count(last)}\n"
}

pub fn summary(plane: Plane, tally: Tally) -> Text {
  proved require plane.has_tally(tally)
  claim result == clean_line(plane) + dirty_lines(plane, 5)

  pairs = plane.first.count() * plane.second.count()
  var text = "Clean pairs: {tally.clean} of {pairs}\n"
  for index, count in tally.dirty_by_order {
    invariant text == clean_line(plane) + dirty_lines(plane, index)

    text.add("Dirty at order {index + 1}: {count}\n")
  }

  text
}

pub fn best_table(best: [Pair]) -> Text {
  if best.is_empty() { return "No pair of two different frequencies is clean.\n" }

  var rows: List<List<Text>> = [["Best", "f1 kHz", "f2 kHz", "Margin kHz"]]
  for index, pair in best {
    rows.push(["{index + 1}", "{pair.f1}", "{pair.f2}", "{pair.margin}"])
  }

  unicode.format_table(rows, [:right, :right, :right, :right])
}
