// The text that the command prints.
import unicode
import ./planes { Plane, Tally }
import ./ranking { Pair }

pub fn summary(plane: Plane, tally: Tally) -> Text {
  pairs = plane.first.count() * plane.second.count()
  var text = "Clean pairs: {tally.clean} of {pairs}\n"
  for index, count in tally.dirty_by_order { text.add("Dirty at order {index + 1}: {count}\n") }
  text
}

pub fn best_table(best: [Pair]) -> Text {
  if best.is_empty() { return "No pair of two different frequencies is clean.\n" }

  var rows: List<List<Text>> = [["Best", "f1 kHz", "f2 kHz", "Margin kHz"]]
  for index, pair in best {
    rows.push(["{index + 1}", "{pair.f1}", "{pair.f2}", "{pair.margin}"])
  }

  unicode.format_table(rows, [:right, :right, :right, :right])
}
