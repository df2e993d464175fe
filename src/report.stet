// The text that the command prints.
import ./planes { Plane, Tally }

pub fn summary(plane: Plane, tally: Tally) -> Text {
  pairs = plane.first.count() * plane.second.count()
  var text = "Clean pairs: {tally.clean} of {pairs}\n"
  for index, count in tally.dirty_by_order { text.add("Dirty at order {index + 1}: {count}\n") }
  text
}
