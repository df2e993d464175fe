// Draws the plane as an SVG chart, with axes, a legend and marks on the best pairs.
import markup
import ./axes { Axis }
import ./legend
import ./marks { dot, ring }
import ./palette { Pixel, pixel_at }
import ./planes { Plane }
import ./ranking { Pair }
import ./tallies { Tally, is_tally_of }

const header_height = 124
const ink = "#dfe6ee"
const max_marks = 10  // More would run together, and hide the cells beneath.

pub fn draw(plane: Plane, tally: Tally, best: [Pair]) -> Text {
  proved require is_tally_of(plane, tally)

  across = Axis(plane.first)
  down = Axis(plane.second)
  marked = best.first_items(max_marks)

  // The labels above can overhang each end of the plane by half their width.
  left = max(across.label_width() / 2, down.label_width() + 56)
  legend_left = across.length() + max(across.label_width() / 2, 36)
  width = left + legend_left + legend.width
  height = header_height + down.length() + 32

  chart: Html = """
    <svg xmlns="http://www.w3.org/2000/svg" width="{width}" height="{height}" viewBox="0 0 {width} {height}" font-family="sans-serif" font-size="13" fill="{ink}">
    <rect width="{width}" height="{height}" fill="#10141c"/>
    <text x="{left}" y="36" font-size="20" font-weight="bold">Two-carrier clearance map</text>
    <text x="{left}" y="58">Products up to fifth order, against {plane.site.carriers.size.with_noun("existing carrier", "existing carriers")}</text>
    <g transform="translate({left} {header_height})">
    <g transform="scale({across.cell} {down.cell})" shape-rendering="crispEdges">
    {cells(plane, tally.widest_margin)}</g>
    {top_axis(across)}
    {left_axis(down)}
    {plane_marks(marked, across, down)}
    <g transform="translate({legend_left} 0)">
    {legend.draw(plane, tally, marked)}
    </g>
    </g>
    </svg>

    """
  chart.xml()
}

// There's one path for each colour, and neighbours of that colour in a row share a rectangle.
fn cells(plane: Plane, widest_margin: Int) -> List<Html> {
  var outlines = Map<Pixel, Text>()
  for y, row in plane.rows {
    var x = 0
    pixels = List.filled_by(row.size, column => pixel_at(plane, column, y, widest_margin))
    for run in pixels.chunks_by(pixel => pixel) {
      outlines.get_or_insert(run[0], "").add("M{x} {y}h{run.size}v1H{x}z")
      x += run.size
    }
  }

  var paths = List<Html>()
  for pixel, outline in outlines { paths.push("<path fill='{pixel.css()}' d='{outline}'/>\n") }
  paths
}

fn top_axis(axis: Axis) -> Html {
  var ticks = List<Html>()
  for khz in axis.ticks(axis.label_width() + 24) {
    x = axis.position(khz)
    ticks.push("<path d='M{x} 0v-6' stroke='{ink}'/><text x='{x}' y='-12'>{khz}</text>\n")
  }

  "<g text-anchor='middle'>{ticks}<text x='{axis.length() / 2}' y='-36'>First frequency, f1 (kHz)</text></g>"
}

fn left_axis(axis: Axis) -> Html {
  var ticks = List<Html>()
  for khz in axis.ticks(48) {
    y = axis.position(khz)
    ticks.push("<path d='M0 {y}h-6' stroke='{ink}'/><text x='-10' y='{y + 4}'>{khz}</text>\n")
  }

  """
    <g text-anchor="end">{ticks}</g>
    <text transform="translate({-axis.label_width() - 24} {axis.length() / 2}) rotate(-90)" text-anchor="middle">Second frequency, f2 (kHz)</text>
    """
}

// The best pairs are often neighbours, so only the first has a ring, and the others are small dots.
fn plane_marks(best: [Pair], across: Axis, down: Axis) -> List<Html> {
  var drawn = List<Html>()
  for index, pair in reverse best {
    x = across.position(pair.f1)
    y = down.position(pair.f2)
    drawn.push(if index == 0 { ring(x, y) } else { dot(x, y) })
  }

  drawn
}
