// Draws the plane as an SVG chart, with axes, a legend and marks on the best pairs.
import markup
import ./axes { Axis }
import ./palette { Pixel, grey, pixel_at, shade, tint }
import ./planes { Plane }
import ./ranking { Pair }
import ./tallies { Tally, is_tally_of }
import ./verdicts { max_order }

const header_height = 124
const legend_width = 290
const ink = "#dfe6ee"
const max_marks = 10  // More would run together, and hide the cells beneath.

pub fn draw(plane: Plane, tally: Tally, best: [Pair]) -> Text {
  proved require is_tally_of(plane, tally)

  across = Axis(plane.first)
  down = Axis(plane.second)
  marked = best.first_items(max_marks)

  // The labels above can overhang each end of the plane by half their width.
  left = max(across.label_width() / 2, down.label_width() + 56)
  legend_left = across.length() + max(across.label_width() / 2, 36)
  width = left + legend_left + legend_width
  height = header_height + down.length() + 32

  chart: Html = """
    <svg xmlns="http://www.w3.org/2000/svg" width="{width}" height="{height}" viewBox="0 0 {width} {height}" font-family="sans-serif" font-size="13" fill="{ink}">
    <rect width="{width}" height="{height}" fill="#10141c"/>
    <text x="{left}" y="36" font-size="20" font-weight="bold">Two-carrier clearance map</text>
    <text x="{left}" y="58">Products up to fifth order, against {plane.site.carriers.size.with_noun("existing carrier", "existing carriers")}</text>
    <g transform="translate({left} {header_height})">
    <g transform="scale({across.cell} {down.cell})" shape-rendering="crispEdges">
    {cells(plane, tally.widest_margin)}</g>
    {top_axis(across)}
    {left_axis(down)}
    {marks(marked, across, down)}
    <g transform="translate({legend_left} 0)">
    {clean_legend(tally)}
    {lower_legend(plane, tally, marked)}
    </g>
    </g>
    </svg>

    """
  chart.xml()
}

// There's one path for each colour, and neighbours of that colour in a row share a rectangle.
fn cells(plane: Plane, widest_margin: Int) -> List<Html> {
  var outlines = Map<Pixel, Text>()
  for y, row in plane.rows {
    var x = 0
    pixels = List.filled_by(row.size, column => pixel_at(plane, column, y, widest_margin))
    for run in pixels.chunks_by(pixel => pixel) {
      outlines.get_or_insert(run[0], "").add("M{x} {y}h{run.size}v1H{x}z")
      x += run.size
    }
  }

  var paths = List<Html>()
  for pixel, outline in outlines { paths.push("<path fill='{pixel.css()}' d='{outline}'/>\n") }
  paths
}

fn top_axis(axis: Axis) -> Html {
  var ticks = List<Html>()
  for khz in axis.ticks(axis.label_width() + 24) {
    x = axis.position(khz)
    ticks.push("<path d='M{x} 0v-6' stroke='{ink}'/><text x='{x}' y='-12'>{khz}</text>\n")
  }

  "<g text-anchor='middle'>{ticks}<text x='{axis.length() / 2}' y='-36'>First frequency, f1 (kHz)</text></g>"
}

fn left_axis(axis: Axis) -> Html {
  var ticks = List<Html>()
  for khz in axis.ticks(48) {
    y = axis.position(khz)
    ticks.push("<path d='M0 {y}h-6' stroke='{ink}'/><text x='-10' y='{y + 4}'>{khz}</text>\n")
  }

  """
    <g text-anchor="end">{ticks}</g>
    <text transform="translate({-axis.label_width() - 24} {axis.length() / 2}) rotate(-90)" text-anchor="middle">Second frequency, f2 (kHz)</text>
    """
}

// The best pairs are often neighbours, so only the first has a ring, and the others are small dots.
fn marks(best: [Pair], across: Axis, down: Axis) -> List<Html> {
  var drawn = List<Html>()
  for index, pair in reverse best {
    x = across.position(pair.f1)
    y = down.position(pair.f2)
    drawn.push(if index == 0 { ring(x, y) } else { dot(x, y) })
  }

  drawn
}

// Marks are black with a white edge, to show on any shade.
fn ring(x: F64, y: F64) -> Html {
  """
    <circle cx="{x}" cy="{y}" r="9" fill="none" stroke="white" stroke-width="4"/>
    <circle cx="{x}" cy="{y}" r="9" fill="none" stroke="black" stroke-width="2"/>
    {dot(x, y)}
    """
}

fn dot(x: F64, y: F64) -> Html {
  "<circle cx='{x}' cy='{y}' r='2' fill='black' stroke='white'/>\n"
}

fn clean_legend(tally: Tally) -> Html {
  if tally.clean == 0 {
    return "<text y='12' font-weight='bold'>No pair is clean</text>"
  }

  var scale = List<Html>()
  for i in 0..=80 {
    scale.push("<rect x='{3 * i}' y='46' width='3' height='18' fill='{shade(i, 80).css()}'/>")
  }

  """
    <text y="12" font-weight="bold">Clean: {pairs_text(tally.clean)}</text>
    <text y="34">Margin from nearest product to a guard</text>
    <g shape-rendering="crispEdges">{scale}</g>
    <text y="82">0</text><text x="243" y="82" text-anchor="end">{tally.widest_margin} kHz</text>
    """
}

// Grey pairs are clean, so their key goes under the scale, and moves the rest down.
fn lower_legend(plane: Plane, tally: Tally, best: [Pair]) -> Html {
  rest: Html = "{dirty_legend(tally)}\n{best_legend(plane, best)}"
  mixes = plane.mixes else return rest

  """
    <text y="110">Mix guard: {mixes.guard} kHz</text>
    <rect y="122" width="18" height="18" fill="{grey.css()}"/>
    <text x="28" y="136">Two-signal hit: {pairs_text(tally.hits.grey)}</text>
    <text x="28" y="154">Grey includes clashes</text>
    <g transform="translate(0 52)">{rest}</g>
    """
}

fn dirty_legend(tally: Tally) -> Html {
  var entries = List<Html>()
  for order in 1..=max_order {
    y = 116 + 26 * order
    entries.push("""
      <rect y="{y}" width="18" height="18" fill="{tint(order).css()}"/>
      <text x="28" y="{y + 14}">Order {order}: {pairs_text(tally.dirty_by_order[order - 1])}</text>

      """)
  }

  "<text y='130' font-weight='bold'>Dirty, by the lowest order that hits</text>\n{entries}"
}

fn best_legend(plane: Plane, best: [Pair]) -> Html {
  pair = best.first() else return ""
  hit_lines: Html = if plane.mixes is some(mixes) {
    hits = mixes.count_of(pair.f1, pair.f2)
    """
      <text x="28" y="384">Two-signal hits: {hits.two_signal}</text>
      <text x="28" y="402">Three-signal hits: {hits.three_signal}</text>

      """
  } else {
    ""
  }

  y = if plane.mixes is none { 394 } else { 430 }
  runners_up: Html = if best.size > 1 {
    "{dot(9, F64(y))}<text x='28' y='{y + 4}'>The next {best.size - 1}</text>"
  } else {
    ""
  }

  """
    {ring(9, 304)}<text x="28" y="308" font-weight="bold">Best pair</text>
    <text x="28" y="330">f1 = {pair.f1} kHz</text>
    <text x="28" y="348">f2 = {pair.f2} kHz</text>
    <text x="28" y="366">Margin {pair.margin} kHz</text>
    {hit_lines}{runners_up}
    """
}

fn pairs_text(count: Int) -> Text { count.with_noun("pair", "pairs") }
