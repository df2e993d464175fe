// Reads as much of SVG as the chart uses, so that tests can ask where things end up on the page.

pub data Point { x: F64, y: F64 }

// An element has the attributes of those around it too. Its own numbers are measured from `origin`,
// in units of `scale`.
pub data Element {
  tag: Text = "",
  attributes: Map<Text, Text> = Map(),
  own_attributes: List<Text> = [],  // These are the names in its own tag.
  text: Text = "",
  origin: Point = Point { x: 0, y: 0 },
  scale: Point = Point { x: 1, y: 1 },
}

pub fn Element.attribute(self, name: Str) -> Text { @attributes.get(name) else "" }

// A coordinate that's left out is 0.
pub fn Element.number(self, name: Str) -> F64 { number_of(@attributes.get(name) else "0") }

pub fn Element.on_page(self, x: F64, y: F64) -> Point {
  Point { x: @origin.x + x * @scale.x, y: @origin.y + y * @scale.y }
}

// A circle's centre, a path's start, a text's anchor or a rectangle's top left corner.
pub fn Element.place(self) -> Point {
  match @tag {
    "circle" => @on_page(@number("cx"), @number("cy"))
    "path" => {
      outline = @attribute("d")
      ["", x, y, ..] = outline.split_in(path_commands) else panic("not a path")
      @on_page(number_of(x), number_of(y))
    }
    else => @on_page(@number("x"), @number("y"))
  }
}

// The cells are the only paths that are closed.
pub fn Element.is_cells(self) -> Bool { @tag == "path" and @attribute("d").ends_with("z") }

// The cells' colours in hex, row by row. Each cell has to be painted just once.
pub fn read_cells(elements: [Element], width: Int, height: Int) -> List<Text> {
  var colors = List.filled(width * height, Text())
  for path in elements.filter(element => element.is_cells()) {
    expect path.own_attributes == ["fill", "d"]
    outline = path.attribute("d")
    for rectangle in outline.split('z').filter(part => not part.is_empty()) {
      numbers = rectangle.split_in(path_commands).filter_map(word => word.to_int())
      [x, y, length, 1, back] = numbers else panic("not a rectangle")
      expect back == x and x + length <= width
      for at in (y * width + x)..(y * width + x + length) {
        expect colors[at].is_empty()
        colors[at] = path.attribute("fill").trim_prefix("#")
      }
    }
  }

  expect colors.all(color => color.size == 6)
  colors
}

pub fn read_elements(svg: Str) -> List<Element> {
  var elements = List<Element>(), open = List<Element>()
  for piece in svg.split('<').list()[1..] {
    (inside, some(after)) = piece.cut('>') else panic("a tag has no end")
    if inside.strip_prefix("/") is some(tag) {
      closed = open.pop() else panic("nothing is open")
      expect closed.tag == tag
      continue
    }

    element = read_element(inside, after, open.last() else Element {})
    if not inside.ends_with("/") { open.push(element) }
    elements.push(element)
  }

  expect open.is_empty()
  elements
}

fn read_element(inside: Str, text: Str, parent: Element) -> Element {
  (tag, rest) = inside.cut(' ')
  var element = Element { ..parent, tag, text, own_attributes: [] }
  for pair in (rest else "").split_in(quotes).chunks(2) {
    [start, value] = pair else continue
    name = start.trim().trim_suffix("=")
    element.own_attributes.push(name)
    if name == "transform" { element.transform(value) } else { element.attributes[name] = value }
  }

  element
}

fn Element.transform(edit self, steps: Str) {
  match steps.split_in(separators) {
    // A rotation that comes last turns a text about its anchor.
    ["translate", x, y, ""] | ["translate", x, y, "", "rotate", _, ""] =>
      @origin = @on_page(number_of(x), number_of(y))
    ["scale", x, y, ""] => @scale = Point { x: @scale.x * number_of(x), y: @scale.y * number_of(y) }
    else => panic("an unknown transform")
  }
}

fn number_of(text: Str) -> F64 { text.to_float() else panic("not a number") }

const quotes = ascii_set("'\"")
const separators = ascii_set("() ")
const path_commands = ascii_set("MhvH ")
