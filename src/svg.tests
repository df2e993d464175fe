import ./bands { Band }
import ./model {
  Run, model_best, model_grey, model_hits, model_margin, model_pairs, model_ranking, model_tints,
  model_verdict,
}
import ./palette { pixel_for }
import ./ppm
import ./ppm_reader { read_pixels }
import ./ranking { best_pairs }
import ./samples { Few, FewCarriers, MixingSite, SmallBand, numbers_of, site_of }
import ./site { Frequency, max_khz }
import ./svg_reader { Element, Point, read_cells, read_elements }
import ./tallies { tally_of }

fn plane_beside(frequency: Nearby, width: Side, height: Side) -> Plane {
  first = Band { low: 1000, high: 1000 + (width - 1) * 10, step: 10 }
  second = Band { low: 1020, high: 1020 + (height - 1) * 10, step: 10 }
  Plane(site_of([(frequency, 2)]), first, second)
}

type Nearby = Int where 900 <= it <= 1200
type Side = Int where 1 <= it <= 12

fn chart_of(plane: Plane) -> Text { draw(plane, tally_of(plane), best_pairs(plane, 10)) }

fn painted_cells(plane: Plane) -> List<Text> {
  read_cells(read_elements(chart_of(plane)), plane.first.count(), plane.second.count())
}

fn ppm_pixels(plane: Plane) -> List<Text> {
  image = ppm.draw(plane, tally_of(plane).widest_margin)
  read_pixels(image, plane.first.count(), plane.second.count())
}

test "the cells are the PPM's pixels" (frequency: Nearby, width: Side, height: Side) {
  plane = plane_beside(frequency, width, height)
  expect painted_cells(plane) == ppm_pixels(plane)
}

test "the best pair is ringed, and named in the legend" {
  chart = chart_of(plane_beside(1000, 3, 2))
  expect chart.contains(`scale(240 360)`)
  expect chart.contains(`<circle cx="360" cy="540" r="9"`)
  expect chart.contains(each("f1 = 1010 kHz", "f2 = 1030 kHz", "Margin 8 kHz"))
  expect chart.contains(each("Clean: 2 pairs", ">18 kHz<", "Order 1: 2 pairs", "Order 5: 1 pair<"))
}

test "a plane with no clean pair has no scale and no rings" {
  chart = chart_of(plane_beside(1000, 1, 2))
  expect chart.contains("No pair is clean")
  expect not chart.contains(each("Margin", "<circle"))
}

// A chart as it lies on the page. Its cells fill the rectangle from `top_left` to `bottom_right`.
data Page { elements: List<Element>, top_left: Point, bottom_right: Point, cell: Point }

fn page_of(plane: Plane, best_count: Int = 10) -> Page {
  elements = read_elements(draw(plane, tally_of(plane), best_pairs(plane, best_count)))
  path = elements.first_where(element => element.is_cells()) else panic("no cells")

  Page {
    elements: copy elements,
    top_left: path.origin,
    bottom_right: path.on_page(F64(plane.first.count()), F64(plane.second.count())),
    cell: path.scale,
  }
}

fn Page.middle_of(self, column: Int, row: Int) -> Point {
  Point {
    x: @top_left.x + (F64(column) + 0.5) * @cell.x,
    y: @top_left.y + (F64(row) + 0.5) * @cell.y,
  }
}

fn Page.all(self, tag: Str) -> List<Element> { @elements.filter(element => element.tag == tag) }

// The one text that begins with these words.
fn Page.text(self, start: Str) -> Element {
  texts = @all("text").filter(element => element.text.starts_with(start))
  expect texts.size == 1
  texts[0]
}

fn Page.ticks(self) -> List<Point> {
  @all("path").filter(path => not path.is_cells()).map(path => path.place())
}

// Which candidate a label names, counting from 0.
fn index_in(band: Band, label: Element) -> Int {
  khz = label.text.to_int() else panic("not a frequency")
  expect band.low <= khz <= band.high and (khz - band.low) % band.step == 0
  (khz - band.low) / band.step
}

const digit_width = 8.3  // This is the widest among the usual sans-serif fonts, at 13 px.

// Where a level text begins and ends on the page, if each character is as wide as a digit.
fn span_of(text: Element) -> (F64, F64) {
  width = digit_width * F64(text.text.size)
  start = match text.attribute("text-anchor") {
    "middle" => text.place().x - width / 2
    "end" => text.place().x - width
    else => text.place().x
  }

  (start, start + width)
}

fn has_number(text: Element) -> Bool { text.text.words().any(word => word[0].is_digit()) }

fn check_axes(first: Band, second: Band) {
  page = page_of(Plane(site_of([(1000, 2)]), first, second))
  numbers = page.all("text").filter(label => label.text.to_int() is not none)
  above = numbers.filter(label => label.place().y < page.top_left.y)
  beside = numbers.filter(label => label.place().x < page.top_left.x)
  ticks = page.ticks()

  expect above.size >= min(first.count(), 2) and beside.size >= min(second.count(), 2)
  expect ticks.size == above.size + beside.size

  for i, label in above {
    x = page.middle_of(index_in(first, label), 0).x
    expect label.place().x == x and label.attribute("text-anchor") == "middle"
    expect ticks.has(Point { x, y: page.top_left.y })
    expect i == 0 or x - above[i - 1].place().x > digit_width * F64(label.text.size)
  }

  for i, label in beside {
    y = page.middle_of(0, index_in(second, label)).y
    expect label.place().y == y + 4  // That's the baseline, so the digits' middle is at y.
    expect label.attribute("text-anchor") == "end"
    expect label.place().x >= digit_width * F64(label.text.size)
    expect ticks.has(Point { x: page.top_left.x, y })
    expect i == 0 or label.place().y - beside[i - 1].place().y > 13
  }

  expect page.text("First frequency, f1 (kHz)").place().y < page.top_left.y
  expect page.text("Second frequency, f2 (kHz)").place().x < page.top_left.x

  // Nothing is off the page.
  root = page.elements[0]
  expect root.attribute("viewBox") == "0 0 {root.attribute("width")} {root.attribute("height")}"
  for point in page.elements.map(element => element.place()) + [page.bottom_right] {
    expect 0 <= point.x < root.number("width") and 0 <= point.y < root.number("height")
  }

  // A number that's cut off would read as another number.
  for text in page.all("text").filter(has_number) {
    (start, end) = span_of(text)
    expect 0 <= start and end <= root.number("width")
  }
}

// Bands of any frequency and step, whose high end needn't be a candidate.
fn band_of(low: Frequency, step: Frequency, count: Int) -> Band {
  Band { low, high: Frequency.of(i128(low) + i128(count) * step - 1) else max_khz, step }
}

test "each label is beside its own frequency's cells" (
  lows: (Frequency, Frequency),
  steps: (Frequency, Frequency),
  width: Side,
  height: Side,
) {
  check_axes(band_of(lows.0, steps.0, width), band_of(lows.1, steps.1, height))
}

test "so is each label of a long band" {
  long = band_of(each(1, 150_000, max_khz - 1_000_000), 25, each(50, 480, 481, 1441, 3000))
  short = band_of(460_000, 10, 2)
  check_axes(long, short)
  check_axes(short, long)
}

test "every number fits on the page, however many digits each band has" {
  long = band_of(10.pow(each(3..=18)) - 500, 1, 501)
  single = band_of(10.pow(each(0..=18)), 1, 1)
  check_axes(long, single)
  check_axes(single, long)
}

test "the first label above isn't cut off when the labels beside are short" {
  first = band_of(999_999_999_999_999_000, 1, 1000)
  page = page_of(Plane(site_of([(1000, 2)]), first, band_of(1, 1, 9)))
  label = page.text("999999999999999000")
  expect label.place().x >= digit_width * F64(label.text.size) / 2
}

fn plane_of(
  carriers: [(Int, Int)],
  first: SmallBand,
  second: SmallBand,
  mix_guard: Few? = none,
) -> Plane {
  Plane(site_of(carriers), first.band(), second.band(), mix_guard)
}

// The centres of the circles of this radius, on the cells or else in the legend.
fn Page.circles(self, radius: F64, in_legend: Bool) -> List<Point> {
  circles = @all("circle").filter(circle => circle.number("r") == radius)
  circles.map(circle => circle.place()).filter(place => (place.x > @bottom_right.x) == in_legend)
}

// Whether something is just to the left of a text, and level with it.
fn is_key_for(point: Point, text: Element) -> Bool {
  0 < text.place().x - point.x <= 30 and 0 <= text.place().y - point.y <= 18
}

// The first ten listed pairs are marked, and only the best is ringed.
fn check_marks(
  carriers: [(Int, Int)],
  first: SmallBand,
  second: SmallBand,
  best_count: Int,
  mix_guard: Few? = none,
) {
  page = page_of(plane_of(carriers, first, second, mix_guard), best_count)
  run = Run { carriers, first: first.band(), second: second.band(), best_count, mix_guard }
  best = model_best(run).first_items(10)
  places = best.map(((f1, f2, _)) => {
    page.middle_of((f1 - first.low) / first.step, (f2 - second.low) / second.step)
  })

  // The better pairs are drawn later, so that they're on top, and all are on top of the cells.
  expect page.circles(2, in_legend: false) == places.reversed()
  tags = page.elements.map(element => element.tag)
  expect not tags[tags.find("circle") else tags.size..].has("path")

  (f1, f2, margin) = best.first() else {
    expect page.all("circle").is_empty()
    return
  }

  expect page.circles(9, in_legend: false) == [places[0], places[0]]  // White, and then black.
  expect page.circles(9, in_legend: true).any(ring => is_key_for(ring, page.text("Best pair")))
  expect page.text("f1 = ").text == "f1 = {f1} kHz"
  expect page.text("f2 = ").text == "f2 = {f2} kHz"
  expect page.all("text").any(label => label.text == "Margin {margin} kHz")

  if mix_guard is some(guard) {
    (twos, threes) = model_hits(carriers, guard, f1, f2)
    expect page.text("Two-signal hits:").text == "Two-signal hits: {twos.size}"
    expect page.text("Three-signal hits:").text == "Three-signal hits: {threes.size}"
  } else {
    expect not page.all("text").any(label => label.text.contains("signal"))
  }

  if best.size == 1 {
    expect not page.all("text").any(label => label.text.starts_with("The next"))
  } else {
    label = page.text("The next")
    expect label.text == "The next {best.size - 1}"
    expect page.circles(2, in_legend: true).any(mark => is_key_for(mark, label))
  }
}

type BestCount = Int where 1 <= it <= 20

test "the first ten listed pairs are marked, and only the best is ringed" (
  site: FewCarriers,
  first: SmallBand,
  second: SmallBand,
  best_count: BestCount,
) {
  check_marks(numbers_of(site), first, second, best_count)
}

test "the marks stop at ten, however long the list is" {
  first = SmallBand { low: 100, steps: 6, step: 1 }
  second = SmallBand { low: 110, steps: 6, step: 2 }
  expect model_ranking([(1000, 2)], first.band(), second.band()).size == 49
  check_marks([(1000, 2)], first, second, each(1, 2, 9, 10, 11, 49, 1000))
}

fn pairs_of(count: Int) -> Text {
  if count == 1 { "1 pair" } else { "{count} pairs" }
}

test "each order's swatch has the colour of its cells, and its label counts them" (
  site: FewCarriers,
  first: SmallBand,
  second: SmallBand,
) {
  carriers = numbers_of(site)
  plane = plane_of(carriers, first, second)
  page = page_of(plane)
  verdicts =
    model_pairs(first.band(), second.band()).map(((f1, f2)) => model_verdict(carriers, f1, f2))
  painted = painted_cells(plane)

  for order in 1..=5 {
    label = page.text("Order {order}:")
    count = verdicts.count(verdict => verdict == "dirty {order}")
    expect label.text == "Order {order}: {pairs_of(count)}"

    swatches = page.all("rect").filter(rect => is_key_for(rect.place(), label))
    expect swatches.map(swatch => swatch.attribute("fill")) == ["#{model_tints[order - 1]}"]
    expect swatches[0].place().x > page.bottom_right.x
    expect painted.map(cell => cell == model_tints[order - 1])
      == verdicts.map(verdict => verdict == "dirty {order}")
  }
}

test "the scale goes evenly from 0 to the widest margin" (
  site: FewCarriers,
  first: SmallBand,
  second: SmallBand,
) {
  carriers = numbers_of(site)
  page = page_of(plane_of(carriers, first, second))
  margins = model_pairs(first.band(), second.band())
    .filter_map(((f1, f2)) => model_margin(carriers, f1, f2))
  strips = page.all("rect").filter(rect => rect.number("width") == 3)
  widest = margins.max() else {
    expect strips.is_empty() and page.text("No pair").text == "No pair is clean"
    return
  }

  expect page.text("Clean:").text == "Clean: {pairs_of(margins.size)}"
  expect strips.size == 81
  left = strips[0].place().x
  for i, strip in strips {
    expect strip.place().x == left + F64(3 * i)
    expect strip.attribute("fill")
      == if i == 0 { "#0f3057" } else { pixel_for(:clean(i), 80).css() }
  }

  expect page.text("0").place().x == left
  end = page.text("{widest} kHz")
  expect end.place().x == left + 3 * 81 and end.attribute("text-anchor") == "end"
}

test "with mixes, the cells are the PPM's pixels too" (
  site: MixingSite,
  guard: Few,
  first: SmallBand,
  second: SmallBand,
) {
  plane = plane_of(numbers_of(site), first, second, guard)
  expect painted_cells(plane) == ppm_pixels(plane)
}

test "with mixes, the marks and the legend follow the new order" (
  site: MixingSite,
  guard: Few,
  first: SmallBand,
  second: SmallBand,
  best_count: BestCount,
) {
  check_marks(numbers_of(site), first, second, best_count, guard)
}

test "the legend gives the guard, and the grey with its number of cells" (
  site: MixingSite,
  guard: Few,
  first: SmallBand,
  second: SmallBand,
) {
  plane = plane_of(numbers_of(site), first, second, guard)
  page = page_of(plane)
  count = painted_cells(plane).count(cell => cell == model_grey)

  label = page.text("Two-signal hit:")
  expect label.text == "Two-signal hit: {pairs_of(count)}"
  swatches = page.all("rect").filter(rect => is_key_for(rect.place(), label))
  expect swatches.map(swatch => swatch.attribute("fill")) == ["#{model_grey}"]
  expect 0 < page.text("Grey includes clashes").place().y - label.place().y <= 18
  expect page.text("Mix guard:").text == "Mix guard: {guard} kHz"
}

test "with mixes, the legend fits on the shortest page, and its lines don't overlap" {
  site = site_of([(1000, 2), (1100, 2)])

  // With the widest guard of all, every pair clashes, so the legend has no best pair.
  guard = each(max_khz - 1000, max_khz)
  page = page_of(Plane(site, band_of(1, 1, 2), band_of(max_khz - 480, 1, 481), guard))
  root = page.elements[0]
  lines = page.all("text").filter(text => text.place().x > page.bottom_right.x)
  expect lines.any(line => line.text == "The next 9") == (guard < max_khz)

  for i, line in lines {
    expect line.place().y + 13 < root.number("height")
    expect not has_number(line) or span_of(line).1 <= root.number("width")

    // The two ends of the scale share a line.
    expect i == 0 or lines[i - 1].text == "0" or line.place().y - lines[i - 1].place().y > 13
  }
}
