// Reads a sheet as an installer does, by where things are on the page. It sees nothing but the SVG.

// A circle on the edge of a box, with its name beside it.
pub data Socket { name: Text, color: Text, is_filled: Bool, x: Int, y: Int }

// The in sockets are those on the left edge, and the out sockets those on the right.
pub data Frame { title: Text, place: Text, inputs: List<Socket>, outputs: List<Socket> }

// An end is `Box [socket]`, or just `Box` where the line meets the box at no socket.
pub data Line {
  tags: List<Text>,
  above: Text,
  below: Text,
  from: Text,
  to: Text,
  color: Text,
  is_dashed: Bool,
}

pub data Words { text: Text, color: Text }

pub data Sheet {
  heading: List<Text>,
  frames: List<Frame>,
  lines: List<Line>,
  notes: Map<Text, List<Words>>,
}

// `x` and `y` are on the page, whatever group the shape is in.
data Shape { tag: Text, attributes: Map<Text, Text>, text: Text, x: Int, y: Int }

fn Shape.get(self, name: Str) -> Str { @attributes.get(name) else "" }

fn number(text: Str) -> Int { text.to_int() else panic("a coordinate is a whole number") }

fn pair(text: Str, separator: Str) -> (Int, Int) {
  [x, y] = text.split_text(separator).list() else panic("a point has two coordinates")
  (number(x), number(y))
}

fn attributes_in(tag: Str) -> Map<Text, Text> {
  pieces = tag.split('"').list()
  var attributes = Map<Text, Text>()
  for index in 1..pieces.size by 2 {
    name = pieces[index - 1].words().last() else panic("an attribute has a name")
    attributes[name.trim_suffix("=")] = pieces[index]
  }

  attributes
}

fn unescaped(text: Str) -> Text {
  text.replace("&lt;", "<").replace("&gt;", ">").replace("&#39;", "'").replace("&amp;", "&")
}

// Returns the shapes above the diagram, those in it, and those below it.
fn shapes_in(svg: Str) -> [List<Shape>; 3] {
  var parts: [List<Shape>; 3] = [[], [], []], part = 0, origin = (0, 0)
  for element in svg.split('<') {
    (opening, some(content)) = element.cut('>') else continue
    tag = opening.words().first() else panic("a tag has a name")
    attributes = attributes_in(opening)
    if tag == "g" {
      (part, origin) = (1, pair(attributes["transform"].trim_chars(translation), " "))
    } else if tag == "/g" {
      (part, origin) = (2, (0, 0))
    } else if not tag.starts_with("/") {
      x = attributes.get("x") else attributes.get("cx") else "0"
      y = attributes.get("y") else attributes.get("cy") else "0"
      text = unescaped(content)
      shape = Shape { tag, attributes, text, x: origin.0 + number(x), y: origin.1 + number(y) }
      parts[part].push(shape)
    }
  }

  parts
}

const translation = ascii_set("translate()")

fn only<T: Copy>(items: [T]) -> T {
  expect items.size == 1
  items[0]
}

fn Shape.right(self) -> Int { @x + number(@get("width")) }

fn Shape.spans(self, y: Int) -> Bool { @y <= y <= @y + number(@get("height")) }

fn Shape.holds(self, other: Shape) -> Bool { @x <= other.x <= @right() and @spans(other.y) }

fn Shape.is_bold(self) -> Bool { @get("font-weight") == "bold" }

// A name runs from its socket toward the middle of the box.
fn sockets_on(edge: Int, anchor: Str, inside: [Shape]) -> List<Socket> {
  inside.filter(shape => shape.tag == "circle" and shape.x == edge).map(circle => {
    name = only(inside.filter(shape => {
      shape.get("text-anchor") == anchor
        and (shape.x - edge).abs() < 20
        and (shape.y - circle.y).abs() < 10
    }))

    color = circle.get("stroke")
    Socket { name: name.text, color, is_filled: circle.get("fill") == color, x: edge, y: circle.y }
  })
}

fn read_frame(outline: Shape, diagram: [Shape]) -> Frame {
  inside = diagram.filter(shape => outline.holds(shape))
  texts = inside.filter(shape => shape.tag == "text").sorted_by(shape => shape.y)
  inputs = sockets_on(outline.x, "start", inside)
  outputs = sockets_on(outline.right(), "end", inside)
  expect texts.size == 2 + inputs.size + outputs.size
  Frame { title: texts[0].text, place: texts[1].text, inputs, outputs }
}

// Says what a line touches, where it starts on a box's right edge or ends on its left.
fn touched(boxes: [(Shape, Frame)], point: (Int, Int), is_start: Bool) -> Text {
  (_, frame) = only(boxes.filter(((outline, _)) => {
    point.0 == (if is_start { outline.right() } else { outline.x }) and outline.spans(point.1)
  }))

  socket = (frame.inputs + frame.outputs).filter(each => (each.x, each.y) == point).first()
  if socket is some(found) { "{frame.title} [{found.name}]" } else { frame.title }
}

// Returns the texts whose baselines are within `rows` of a level stretch of a line.
fn texts_by(diagram: [Shape], from: (Int, Int), to: (Int, Int), rows: (Int, Int)) -> List<Shape> {
  diagram.filter(shape => {
    shape.tag == "text" and from.0 < shape.x < to.0 and rows.0 <= shape.y - from.1 <= rows.1
  })
}

fn read_line(line: Shape, diagram: [Shape], boxes: [(Shape, Frame)]) -> Line {
  points = line.get("points").words().map(point => {
    (x, y) = pair(point, ",")
    (line.x + x, line.y + y)
  })

  var tags = List<Text>()
  for index in 1..points.size by 2 {
    on_it = texts_by(diagram, points[index - 1], points[index], (0, 8))
    tags += on_it.filter(shape => shape.is_bold()).map(shape => shape.text)
  }

  Line {
    tags,
    above: only(texts_by(diagram, points[0], points[1], (-20, -10))).text,
    below: only(texts_by(diagram, points[0], points[1], (20, 26))).text,
    from: touched(boxes, points[0], true),
    to: touched(boxes, points[points.size - 1], false),
    color: line.get("stroke"),
    is_dashed: line.get("stroke-dasharray") != "none",
  }
}

// A note is a bold heading, and the rows that are lined up below it.
fn read_notes(texts: [Shape]) -> Map<Text, List<Words>> {
  Map.of(texts.filter(shape => shape.is_bold()), heading => {
    rows = texts.filter(shape => shape.x == heading.x and shape.y > heading.y)
    expect Set.of(rows.map(row => row.y)).size == rows.size
    words =
      rows.sorted_by(row => row.y).map(row => Words { text: row.text, color: row.get("fill") })
    (heading.text, words)
  })
}

pub fn read_sheet(svg: Str) -> Sheet {
  [above, diagram, below] = shapes_in(svg)
  page = above[0]
  expect page.tag == "svg" and page.get("viewBox") == "0 0 {page.right()} {page.get("height")}"
  expect (above + diagram + below).all(shape => page.holds(shape))

  outlines = diagram.filter(shape => shape.tag == "rect" and shape.get("fill") == "none")
  boxes = outlines.map(outline => (outline, read_frame(outline, diagram)))
  lines = diagram.filter(shape => shape.tag == "polyline" and shape.get("stroke") != "white")
  Sheet {
    heading: above.filter(shape => shape.tag == "text").map(shape => shape.text),
    frames: boxes.map(((_, frame)) => frame),
    lines: lines.map(line => read_line(line, diagram, boxes)),
    notes: read_notes(below.filter(shape => shape.tag == "text")),
  }
}

pub fn Sheet.note(self, heading: Str) -> List<Text> {
  (@notes.get(heading) else return []).map(row => row.text)
}
