import codec
import ./bands { Band }
import ./ppm
import ./ranking { best_pairs }
import ./site { Carrier, Site }

fn plane_beside(frequency: Nearby, width: Side, height: Side) -> Plane {
  first = Band { low: 1000, high: 1000 + (width - 1) * 10, step: 10 }
  second = Band { low: 1020, high: 1020 + (height - 1) * 10, step: 10 }
  Plane(Site([Carrier { frequency, guard: 2 }]), first, second)
}

type Nearby = Int where 900 <= it <= 1200
type Side = Int where 1 <= it <= 12

fn chart_of(plane: Plane) -> Text { draw(plane, plane.tally(), best_pairs(plane, 10)) }

// Reads the cells back out of a chart, as the bytes of their colours, row by row.
fn painted_cells(chart: Str, width: Int, height: Int) -> List<u8> {
  var colors = List.filled(width * height, Text())
  for line in chart.lines() {
    ["<path fill=", color, " d=", outline, "/>"] = line.split_in(quotes).list() else continue
    for rectangle in outline.split('z').filter(part => not part.is_empty()) {
      numbers = rectangle.split_in(commands).filter_map(word => word.to_int())
      [x, y, length, 1, back] = numbers else panic("not a rectangle")
      expect back == x and x + length <= width
      for at in (y * width + x)..(y * width + x + length) {
        expect colors[at].is_empty()
        colors[at] = color.trim_prefix("#")
      }
    }
  }

  codec.from_hex(colors.join("")) else panic("not colours")
}

const quotes = ascii_set("'\"")
const commands = ascii_set("MhvH ")

test "the cells are the PPM's pixels" (frequency: Nearby, width: Side, height: Side) {
  plane = plane_beside(frequency, width, height)
  expect painted_cells(chart_of(plane), width, height)
    == ppm.draw(plane, plane.tally().widest_margin).last_items(3 * width * height)
}

test "the best pair is ringed, and named in the legend" {
  chart = chart_of(plane_beside(1000, 3, 2))
  expect chart.contains(`scale(240 360)`)
  expect chart.contains(`<circle cx="360" cy="540" r="9"`)
  expect chart.contains(each("f1 = 1010 kHz", "f2 = 1030 kHz", "Margin 8 kHz"))
  expect chart.contains(each("Clean: 2 pairs", ">18 kHz<", "Order 1: 2 pairs", "Order 5: 1 pair<"))
}

test "a plane with no clean pair has no scale and no rings" {
  chart = chart_of(plane_beside(1000, 1, 2))
  expect chart.contains("No pair is clean")
  expect not chart.contains(each("Margin", "<circle"))
}
