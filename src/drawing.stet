// Draws a plan as an SVG sheet: a title, the diagram, and then lists.
import markup
import ./job { AdapterId, KindId }
import ./layout { Block, Layout, Pin, Point, Role, Wire, header_height, landing, padding }
import ./lettering { Style }
import ./plan { Plan }
import ./report
import ./site { length_text }

const margin = 36
const diagram_top = 108
const line_height = 22

const ink = "#1d2733"
const muted = "#566270"
const alarm = "#c62828"

// There's no red among these, which is kept for what isn't connected.
const cable_colors = [
  "#1565c0", "#7b3fb5", "#00838f", "#b35c00", "#2e7d32", "#6d4c41", "#b0308f", "#707a00",
]

fn color_of(kind: KindId) -> Str { cable_colors[Int(kind) % cable_colors.size] }

type Align = start | middle | end

// `y` is the baseline.
fn words(text: Str, x: Int, y: Int, style: Style, color: Str = ink, align: Align = :start) -> Html {
  weight = if style.is_bold { "bold" } else { "normal" }
  """
    <text x="{x}" y="{y}" font-size="{style.size}" font-weight="{weight}" fill="{color}"
      text-anchor="{align.name}">{text}</text>

    """
}

fn line(path: [Point], color: Str, width: Int, dashes: Str = "none") -> Html {
  points = path.map(point => "{point.x},{point.y}").join(" ")
  """
    <polyline points="{points}" fill="none" stroke="{color}" stroke-width="{width}"
      stroke-dasharray="{dashes}" stroke-linejoin="round"/>

    """
}

fn badge(text: Str, x: Int, y: Int, color: Str) -> Html {
  width = max(22, Style.heading.width(text) + 12)
  """
    <rect x="{x - width / 2}" y="{y - 10}" width="{width}" height="20" rx="10" fill="{color}"/>
    {words(text, x, y + 5, :heading, "white", :middle)}
    """
}

// A wire that's longer than this also has its number at the far end.
const long_wire = 320

fn draw_wire(layout: Layout, wire: Wire) -> Html {
  (tag, color, dashes) = match wire.subject {
    :cable(number, kind) => ("{number}", color_of(kind), "none")
    :shortfall => ("×", alarm, "3 5")
  }

  path = layout.path(wire)
  (start, end) = (path[0], path[path.size - 1])
  middle = (start.x + layout.column(wire.from.role).end) / 2
  var parts: List<Html> = [
    line(path, "white", 9),  // This shows that wires which cross aren't joined.
    line(path, color, 2, dashes),
    badge(tag, middle, start.y, color),
    words(wire.above, middle, start.y - 16, :small, color, :middle),
    words(wire.below, middle, start.y + 24, :small, ink, :middle),
  ]

  if start.y != end.y or end.x - start.x > long_wire {
    parts.push(badge(tag, end.x - landing / 2, end.y, color))
  }

  Html.join(parts)
}

// `edge` is the side of the block that the pin is on, and its name goes inside.
fn draw_pin(pin: Pin, edge: Int, align: Align) -> Html {
  color = color_of(pin.kind)
  x = if align == :start { edge + padding } else { edge - padding }
  (fill, lettering) = if pin.is_used { (color, ink) } else { ("white", muted) }
  """
    <circle cx="{edge}" cy="{pin.y}" r="4.5" fill="{fill}" stroke="{color}" stroke-width="1.5"/>
    {words(pin.name, x, pin.y + 4, :small, lettering, align)}
    """
}

table header_color(role: Role) -> Str {
  :source     => "#ffe2a1"
  :adapter(_) => "#e4e8ee"
  :output     => "#bfe6e0"
}

fn draw_block(layout: Layout, block: Block) -> Html {
  column = layout.column(block.role)
  (x, y) = (column.left, block.top)
  (width, height) = (column.right - x, block.bottom - y)
  """
    <rect x="{x}" y="{y}" width="{width}" height="{height}" fill="#fafbfc"/>
    <rect x="{x}" y="{y}" width="{width}" height="{header_height}" fill="{header_color(block.role)}"/>
    <rect x="{x}" y="{y}" width="{width}" height="{height}" rx="2" fill="none" stroke="{ink}"/>
    {words(block.title, x + padding, y + 18, :heading)}
    {words(block.place, x + padding, y + 33, :small, muted)}
    {block.inputs.map(pin => draw_pin(pin, column.left, :start))}
    {block.outputs.map(pin => draw_pin(pin, column.right, :end))}
    """
}

// A list below the diagram.
data Note { heading: Text, color: Text = ink, entries: List<Entry> = [] }
data Entry { text: Text, color: Text = ink }

const note_spacing = 48

fn Note.width(self) -> Int {
  max(
    Style.heading.width(@heading),
    @entries.map(entry => Style.body.width(entry.text)).max() else 0,
  )
}

fn shortfall_note(plan: Plan) -> Note {
  entries = report.shortfall_lines(plan).map(text => Entry { text })
  Note { heading: "Not connected", color: alarm, entries }
}

fn cable_note(plan: Plan) -> Note {
  var note = Note { heading: "Cables" }
  for id: KindId, kind in plan.hookup.job.kinds {
    count = plan.hookup.cables.count(cable => cable.kind == id)
    text = "{count} × {kind.label()}, limit {length_text(kind.limit)}"
    if count > 0 { note.entries.push(Entry { text, color: color_of(id) }) }
    for lot in plan.hookup.job.lots.filter(each => each.kind == id) {
      taken = plan.hookup.taken(lot)
      share = "of which {plan.hookup.job.count_cables(taken, lot)}"
      if taken > 0 {
        note.entries.push(Entry { text: share, color: color_of(id) })
      }
    }
  }

  slack = plan.hookup.job.slack
  if slack > 0 {
    note.entries.push(Entry { text: "Slack: {length_text(slack)} on every cable but a patch" })
  }

  note
}

fn crate_note(plan: Plan) -> Note {
  var note = Note { heading: "Taken from the crate" }
  for id: AdapterId, adapter in plan.hookup.job.adapters {
    used = plan.hookup.used(id)
    if used > 0 {
      note.entries.push(Entry { text: "{adapter.name}: {used} of {adapter.count}" })
    }
  }

  note
}

fn draw_note(note: Note, x: Int, top: Int) -> Html {
  rule = [Point { x, y: top + 8 }, Point { x: x + note.width(), y: top + 8 }]
  var parts: List<Html> = [
    words(note.heading, x, top, :heading, note.color),
    line(rule, note.color, 1),
  ]
  for index, entry in note.entries {
    parts.push(words(entry.text, x, top + 6 + (index + 1) * line_height, :body, entry.color))
  }

  Html.join(parts)
}

// Sets the notes side by side, and returns them with their bottom right corner.
fn draw_notes(plan: Plan, top: Int) -> (Html, Point) {
  var parts = List<Html>(), x = margin, corner = Point { x: margin, y: top }
  for note in [shortfall_note(plan), cable_note(plan), crate_note(plan)] {
    if note.entries.is_empty() { continue }
    parts.push(draw_note(note, x, top))
    corner = Point { x: x + note.width(), y: max(corner.y, top + note.entries.size * line_height) }
    x = corner.x + note_spacing
  }

  (Html.join(parts), corner)
}

pub fn svg(plan: Plan) -> Text {
  layout = Layout(plan)
  (title, summary) = (plan.hookup.job.title, report.summary(plan))
  (notes, corner) = draw_notes(plan, diagram_top + layout.height + margin)
  widest = max(layout.width, max(Style.title.width(title), Style.body.width(summary)))
  width = max(margin + widest, corner.x) + margin
  height = corner.y + margin
  sheet: Html = """
    <svg xmlns="http://www.w3.org/2000/svg" width="{width}" height="{height}"
      viewBox="0 0 {width} {height}" font-family="Helvetica, Arial, sans-serif">
    <title>{title}</title>
    <rect width="{width}" height="{height}" fill="white"/>
    {words(title, margin, margin + 20, :title)}
    {words(summary, margin, margin + 44, :body, muted)}
    <g transform="translate({margin} {diagram_top})">
    {layout.wires.map(wire => draw_wire(layout, wire))}
    {layout.blocks.map(block => draw_block(layout, block))}
    </g>
    {notes}
    </svg>

    """
  sheet.xml()
}
