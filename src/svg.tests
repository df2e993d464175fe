import codec
import ./bands { Band }
import ./ppm
import ./ranking { best_pairs }
import ./site { Carrier, Frequency, Site, max_khz }
import ./svg_reader { Element, Point, read_elements }

fn plane_beside(frequency: Nearby, width: Side, height: Side) -> Plane {
  first = Band { low: 1000, high: 1000 + (width - 1) * 10, step: 10 }
  second = Band { low: 1020, high: 1020 + (height - 1) * 10, step: 10 }
  Plane(Site([Carrier { frequency, guard: 2 }]), first, second)
}

type Nearby = Int where 900 <= it <= 1200
type Side = Int where 1 <= it <= 12

fn chart_of(plane: Plane) -> Text { draw(plane, plane.tally(), best_pairs(plane, 10)) }

// Reads the cells back out of a chart, as the bytes of their colours, row by row.
fn painted_cells(chart: Str, width: Int, height: Int) -> List<u8> {
  var colors = List.filled(width * height, Text())
  for line in chart.lines() {
    ["<path fill=", color, " d=", outline, "/>"] = line.split_in(quotes).list() else continue
    for rectangle in outline.split('z').filter(part => not part.is_empty()) {
      numbers = rectangle.split_in(commands).filter_map(word => word.to_int())
      [x, y, length, 1, back] = numbers else panic("not a rectangle")
      expect back == x and x + length <= width
      for at in (y * width + x)..(y * width + x + length) {
        expect colors[at].is_empty()
        colors[at] = color.trim_prefix("#")
      }
    }
  }

  codec.from_hex(colors.join("")) else panic("not colours")
}

const quotes = ascii_set("'\"")
const commands = ascii_set("MhvH ")

test "the cells are the PPM's pixels" (frequency: Nearby, width: Side, height: Side) {
  plane = plane_beside(frequency, width, height)
  expect painted_cells(chart_of(plane), width, height)
    == ppm.draw(plane, plane.tally().widest_margin).last_items(3 * width * height)
}

test "the best pair is ringed, and named in the legend" {
  chart = chart_of(plane_beside(1000, 3, 2))
  expect chart.contains(`scale(240 360)`)
  expect chart.contains(`<circle cx="360" cy="540" r="9"`)
  expect chart.contains(each("f1 = 1010 kHz", "f2 = 1030 kHz", "Margin 8 kHz"))
  expect chart.contains(each("Clean: 2 pairs", ">18 kHz<", "Order 1: 2 pairs", "Order 5: 1 pair<"))
}

test "a plane with no clean pair has no scale and no rings" {
  chart = chart_of(plane_beside(1000, 1, 2))
  expect chart.contains("No pair is clean")
  expect not chart.contains(each("Margin", "<circle"))
}

// A chart as it lies on the page. Its cells fill the rectangle from `top_left` to `bottom_right`.
data Page { elements: List<Element>, top_left: Point, bottom_right: Point, cell: Point }

fn page_of(plane: Plane, best_count: Int = 10) -> Page {
  elements = read_elements(draw(plane, plane.tally(), best_pairs(plane, best_count)))
  path =
    elements.first_where(element => element.attribute("d").ends_with("z")) else panic("no cells")

  Page {
    elements: copy elements,
    top_left: path.origin,
    bottom_right: path.on_page(F64(plane.first.count()), F64(plane.second.count())),
    cell: path.scale,
  }
}

fn Page.middle_of(self, column: Int, row: Int) -> Point {
  Point {
    x: @top_left.x + (F64(column) + 0.5) * @cell.x,
    y: @top_left.y + (F64(row) + 0.5) * @cell.y,
  }
}

fn Page.all(self, tag: Str) -> List<Element> { @elements.filter(element => element.tag == tag) }

// The one text that begins with these words.
fn Page.text(self, start: Str) -> Element {
  texts = @all("text").filter(element => element.text.starts_with(start))
  expect texts.size == 1
  texts[0]
}

fn Page.ticks(self) -> List<Point> {
  @all("path").filter(path => not path.attribute("d").ends_with("z")).map(path => path.place())
}

// Which candidate a label names, counting from 0.
fn index_in(band: Band, label: Element) -> Int {
  khz = label.text.to_int() else panic("not a frequency")
  expect band.low <= khz <= band.high and (khz - band.low) % band.step == 0
  (khz - band.low) / band.step
}

const digit_width = 8.3  // This is the widest among the usual sans-serif fonts, at 13 px.

fn check_axes(first: Band, second: Band) {
  page = page_of(Plane(Site([Carrier { frequency: 1000, guard: 2 }]), first, second))
  numbers = page.all("text").filter(label => label.text.to_int() is not none)
  above = numbers.filter(label => label.place().y < page.top_left.y)
  beside = numbers.filter(label => label.place().x < page.top_left.x)
  ticks = page.ticks()

  expect above.size >= min(first.count(), 2) and beside.size >= min(second.count(), 2)
  expect ticks.size == above.size + beside.size

  for i, label in above {
    x = page.middle_of(index_in(first, label), 0).x
    expect label.place().x == x and label.attribute("text-anchor") == "middle"
    expect ticks.has(Point { x, y: page.top_left.y })
    expect i == 0 or x - above[i - 1].place().x > digit_width * F64(label.text.size)
  }

  for i, label in beside {
    y = page.middle_of(0, index_in(second, label)).y
    expect label.place().y == y + 4  // That's the baseline, so the digits' middle is at y.
    expect label.attribute("text-anchor") == "end"
    expect label.place().x >= digit_width * F64(label.text.size)
    expect ticks.has(Point { x: page.top_left.x, y })
    expect i == 0 or label.place().y - beside[i - 1].place().y > 13
  }

  expect page.text("First frequency, f1 (kHz)").place().y < page.top_left.y
  expect page.text("Second frequency, f2 (kHz)").place().x < page.top_left.x

  // Nothing is off the page.
  root = page.elements[0]
  expect root.attribute("viewBox") == "0 0 {root.attribute("width")} {root.attribute("height")}"
  for point in page.elements.map(element => element.place()) + [page.bottom_right] {
    expect 0 <= point.x < root.number("width") and 0 <= point.y < root.number("height")
  }
}

// Bands of any frequency and step, whose high end needn't be a candidate.
fn band_of(low: Frequency, step: Frequency, count: Int) -> Band {
  Band { low, high: Frequency.of(i128(low) + i128(count) * step - 1) else max_khz, step }
}

test "each label is beside its own frequency's cells" (
  lows: (Frequency, Frequency),
  steps: (Frequency, Frequency),
  width: Side,
  height: Side,
) {
  check_axes(band_of(lows.0, steps.0, width), band_of(lows.1, steps.1, height))
}

test "so is each label of a long band" {
  long = band_of(each(1, 150_000, max_khz - 1_000_000), 25, each(50, 480, 481, 1441, 3000))
  short = band_of(460_000, 10, 2)
  check_axes(long, short)
  check_axes(short, long)
}
