// The chart's legend, which is a column of sections. Each section is given the baseline of its
// first line, and says where its last one is, so a line that's added moves the rest down by itself.
import markup
import ./marks { dot, ring }
import ./palette { Pixel, grey, shade, tint }
import ./planes { Plane }
import ./ranking { Pair }
import ./tallies { Tally }
import ./verdicts { max_order }

pub const width = 290

const first_baseline = 12

// These are the distances from one baseline to the next.
const line_step = 18
const heading_step = 22     // from a heading to its first line
const key_step = 26         // to a line that has a swatch
const runners_up_step = 32  // to the line that has the dot
const section_step = 48
const grey_step = 28  // to the grey's section, and from it to the next

// A key is a swatch or a mark, to the left of its text. The rises are from that text's baseline.
const key_size = 18
const indent = key_size + 10
const swatch_rise = 14  // to a swatch's top
const mark_rise = 4     // to a mark's centre

// The scale of margins is a row of strips, below its caption.
const strips = 81
const strip_width = 3
const scale_drop = 12  // from the caption's baseline to the scale's top

data Section { markup: Html, last_baseline: Int }

// `marked` has the pairs that are marked on the plane.
pub fn draw(plane: Plane, tally: Tally, marked: [Pair]) -> Html {
  clean = clean_section(tally, first_baseline)
  dirty_baseline = clean.last_baseline + section_step
  dirty = dirty_section(tally, dirty_baseline)
  best = best_section(plane, marked, dirty.last_baseline + section_step)
  rest: Html = "{dirty.markup}\n{best}"
  mixes = plane.mixes else return "{clean.markup}\n{rest}"

  // Grey pairs are clean, so their section goes under the scale, and moves the rest down.
  greys = grey_section(mixes.guard, tally.hits.grey, clean.last_baseline + grey_step)
  shift = greys.last_baseline + grey_step - dirty_baseline
  """
    {clean.markup}
    {greys.markup}
    <g transform="translate(0 {shift})">{rest}</g>
    """
}

// If no pair is clean, the room for the scale is left empty.
fn clean_section(tally: Tally, baseline: Int) -> Section {
  caption = baseline + heading_step
  scale_top = caption + scale_drop
  ends = scale_top + key_size + line_step

  markup: Html = if tally.clean == 0 {
    "<text y='{baseline}' font-weight='bold'>No pair is clean</text>"
  } else {
    """
      <text y="{baseline}" font-weight="bold">Clean: {pairs_text(tally.clean)}</text>
      <text y="{caption}">Margin from nearest product to a guard</text>
      <g shape-rendering="crispEdges">{scale(scale_top)}</g>
      <text y="{ends}">0</text><text x="{strips * strip_width}" y="{ends}" text-anchor="end">{tally.widest_margin} kHz</text>
      """
  }

  Section { markup, last_baseline: ends }
}

fn scale(top: Int) -> List<Html> {
  var drawn = List<Html>()
  for i in 0..strips {
    (x, fill) = (i * strip_width, shade(i, strips - 1).css())
    drawn.push("<rect x='{x}' y='{top}' width='{strip_width}' height='{key_size}' fill='{fill}'/>")
  }

  drawn
}

fn grey_section(mix_guard: Int, grey_count: Int, baseline: Int) -> Section {
  key = baseline + key_step
  note = key + line_step
  markup: Html = """
    <text y="{baseline}">Mix guard: {mix_guard} kHz</text>
    {swatch_line(grey, "Two-signal hit: {pairs_text(grey_count)}", key)}
    {indented_line("Grey includes clashes", note)}
    """
  Section { markup, last_baseline: note }
}

fn dirty_section(tally: Tally, baseline: Int) -> Section {
  var lines = List<Html>(), y = baseline
  for order in 1..=max_order {
    y += key_step
    label = "Order {order}: {pairs_text(tally.dirty_by_order[order - 1])}"
    lines.push("{swatch_line(tint(order), label, y)}\n")
  }

  Section {
    markup: "<text y='{baseline}' font-weight='bold'>Dirty, by the lowest order that hits</text>\n{lines}",
    last_baseline: y,
  }
}

// This is the last section, so nothing depends on where it ends.
fn best_section(plane: Plane, marked: [Pair], baseline: Int) -> Html {
  pair = marked.first() else return ""
  var lines = List<Html>(), y = baseline
  for index, fact in facts_about(plane, pair) {
    y += if index == 0 { heading_step } else { line_step }
    lines.push("{indented_line(fact, y)}\n")
  }

  mark_x = F64(key_size) / 2
  if marked.size > 1 {
    y += runners_up_step
    mark = dot(mark_x, F64(y - mark_rise))
    lines.push("{mark}<text x='{indent}' y='{y}'>The next {marked.size - 1}</text>")
  }

  """
    {ring(mark_x, F64(baseline - mark_rise))}<text x="{indent}" y="{baseline}" font-weight="bold">Best pair</text>
    {lines}
    """
}

fn facts_about(plane: Plane, pair: Pair) -> List<Text> {
  facts: List<Text> = ["f1 = {pair.f1} kHz", "f2 = {pair.f2} kHz", "Margin {pair.margin} kHz"]
  mixes = plane.mixes else return facts
  hits = mixes.count_of(pair.f1, pair.f2)
  facts + ["Two-signal hits: {hits.two_signal}", "Three-signal hits: {hits.three_signal}"]
}

fn swatch_line(color: Pixel, label: Str, baseline: Int) -> Html {
  """
    <rect y="{baseline - swatch_rise}" width="{key_size}" height="{key_size}" fill="{color.css()}"/>
    {indented_line(label, baseline)}
    """
}

fn indented_line(words: Str, baseline: Int) -> Html {
  "<text x=\"{indent}\" y=\"{baseline}\">{words}</text>"
}

fn pairs_text(count: Int) -> Text { count.with_noun("pair", "pairs") }
