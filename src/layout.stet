// Arranges a plan on the page: sources on the left, outputs on the right, and adapters between.
// Each cable runs straight, in a lane of its own, so a splitter is as tall as all that it feeds.
// Only a second cable to one output bends, in a gutter just left of the outputs.
import ./hookup { Hookup, Jack, NodeId, node_of }
import ./job { DeviceId, KindId, Wish }
import ./lettering { Style }
import ./plan { Plan }

pub const header_height = 42
pub const padding = 12
const row_height = 26
const block_spacing = 18
const track_spacing = 14

// From a block's top to its first row, and from its last row to its bottom.
const headroom = header_height + 17
const legroom = 17

// The room to repeat a cable's number, between the gutter and the outputs.
pub const landing = 52

pub type Role = source | adapter(depth: Size) | output

// A socket on a block's edge.
pub data Pin { name: Text, kind: KindId, y: Int, is_used: Bool }

pub data Block {
  role: Role,
  title: Text,
  place: Text,
  top: Int,
  bottom: Int,
  inputs: List<Pin> = [],
  outputs: List<Pin> = [],
}

pub type Subject = cable(number: Int, KindId) | shortfall

// A line from one block to another, with words above and below it.
pub data Wire { subject: Subject, above: Text, below: Text, from: Anchor, to: Anchor }
pub data Anchor { role: Role, y: Int }

// The first pass, which decides the height of everything.
type Rows {
  blocks: List<Block> = [],
  wires: List<Wire> = [],
  // These are known for the outputs that have been placed.
  arrival_rows: Map<(DeviceId, Arrival), Int> = Map(),
  // The lowest edge of all that's been placed.
  floor: Int = -block_spacing,
}

fn Rows.fresh_row(self) -> Int { @floor + block_spacing + headroom }

fn Rows.add_block(edit self, take block: Block) {
  @floor = max(@floor, block.bottom)
  @blocks.push(block)
}

fn Rows.add_wire(edit self, take wire: Wire) {
  @floor = max(@floor, wire.from.y)
  @wires.push(wire)
}

fn bare_block(hookup: Hookup, node: NodeId, role: Role, first_row: Int, last_row: Int) -> Block {
  place = hookup.job.site.describe(node.spot)
  Block {
    role,
    title: hookup.label(node),
    place,
    top: first_row - headroom,
    bottom: last_row + legroom,
  }
}

// A row of an output is for one of its sockets, or for a wish that didn't get one.
type Arrival = socket(Size) | shortfall(Wish)

// Places an output so that the first wire to reach it needn't bend.
fn Rows.add_output(edit self, plan: Plan, device: DeviceId, first: Arrival, first_row: Int) {
  hookup = plan.hookup
  node = node_of(device)
  sockets = hookup.nodes[node].inputs
  unmet = plan.shortfalls.filter(each => each.wish.output.device == device)
  arrivals = List.filled_by(sockets.size, socket => Arrival.socket(socket))
    + unmet.map(each => Arrival.shortfall(each.wish))

  var block =
    bare_block(hookup, node, :output, first_row, first_row + (arrivals.size - 1) * row_height)
  for index, arrival in arrivals.sorted_by(each => each != first) {
    y = first_row + index * row_height
    @arrival_rows[(device, arrival)] = y
    :socket(socket) = arrival else continue
    is_used = hookup.cables.any(cable => cable.to == Jack { node, socket })
    block.inputs.push(Pin { name: sockets[socket].name, kind: sockets[socket].kind, y, is_used })
  }

  @add_block(block)
}

fn Rows.arrive(edit self, plan: Plan, device: DeviceId, arrival: Arrival, lane: Int) -> Anchor {
  if not @arrival_rows.has((device, arrival)) { @add_output(plan, device, arrival, lane) }
  Anchor { role: :output, y: @arrival_rows[(device, arrival)] }
}

// Places a cable and all that it feeds.
fn Rows.add_cable(edit self, plan: Plan, index: Size, from: Anchor) {
  hookup = plan.hookup
  cable = hookup.cables[index]
  to = match hookup.nodes[cable.to.node].model {
    :device(device) => @arrive(plan, device, :socket(cable.to.socket), from.y)
    :adapter(_) => {
      depth = if from.role is :adapter(upstream) { upstream + 1 } else { 1 }
      next = Anchor { role: :adapter(depth), y: from.y }
      @add_sender(plan, cable.to.node, next)
      next
    }
  }

  @add_wire(Wire {
    subject: :cable(index + 1, cable.kind),
    above: hookup.job.kinds[cable.kind].label(),
    below: cable.length_label(),
    from,
    to,
  })
}

// Places a source or an adapter, and all that it feeds. Its rows have its cables, then its wishes
// that weren't granted, and then its empty sockets.
fn Rows.add_sender(edit self, plan: Plan, id: NodeId, first: Anchor) {
  hookup = plan.hookup
  node = hookup.nodes[id]
  var outputs = List<Pin>(), empty = List<Size>(), lane = first, last_row = first.y
  for socket, output in node.outputs {
    index = hookup.cables.find_where(cable => cable.from == Jack { node: id, socket }) else {
      empty.push(socket)
      continue
    }

    outputs.push(Pin { name: output.name, kind: output.kind, y: lane.y, is_used: true })
    @add_cable(plan, index, lane)
    last_row = replace(edit lane.y, @fresh_row())
  }

  for unmet in plan.shortfalls.filter(each => node_of(each.wish.source.device) == id) {
    wish = unmet.wish
    to = @arrive(plan, wish.output.device, :shortfall(wish), lane.y)
    @add_wire(Wire {
      subject: :shortfall,
      above: wish.content.label,
      below: "not connected",
      from: lane,
      to,
    })

    last_row = replace(edit lane.y, @fresh_row())
  }

  for socket in empty {
    last_row += row_height
    output = node.outputs[socket]
    outputs.push(Pin { name: output.name, kind: output.kind, y: last_row, is_used: false })
  }

  var block = Block { ..bare_block(hookup, id, first.role, first.y, last_row), outputs }
  if first.role is :adapter(_) {
    block.inputs = node.inputs.map(input => Pin {
      name: input.name,
      kind: input.kind,
      y: first.y,
      is_used: true,
    })
  }

  @add_block(block)
}

fn rows_of(plan: Plan) -> Rows {
  job = plan.hookup.job
  var rows = Rows {}
  for device: DeviceId, _ in job.devices {
    if job.wishes.any(wish => wish.source.device == device) {
      rows.add_sender(plan, node_of(device), Anchor { role: :source, y: rows.fresh_row() })
    }
  }

  rows
}

pub data Point { x: Int, y: Int }

// The words on the wires that leave a column go between `right` and `end`.
pub data Column { left: Int, right: Int, end: Int }

pub type Layout {
  pub readonly blocks: List<Block>,
  pub readonly wires: List<Wire>,
  pub readonly width: Int,
  pub readonly height: Int,
  columns: Map<Role, Column>,
  // Where each wire that bends goes up the gutter, by the row that it goes to.
  tracks: Map<Int, Int>,
}

fn widest(style: Style, texts: [Text]) -> Int { texts.map(text => style.width(text)).max() else 0 }

fn Block.width(self) -> Int {
  header = max(Style.heading.width(@title), Style.small.width(@place))
  pins =
    widest(:small, @inputs.map(pin => pin.name)) + widest(:small, @outputs.map(pin => pin.name))
  max(header, pins + padding) + 2 * padding
}

fn Rows.column(self, role: Role, left: Int) -> Column {
  right =
    left + (@blocks.filter(block => block.role == role).map(block => block.width()).max() else 0)
  leaving = @wires.filter(wire => wire.from.role == role)
  words = widest(:small, leaving.map(wire => wire.above) + leaving.map(wire => wire.below))
  Column { left, right, end: right + words + 2 * padding }
}

// Gathers the wires that bend into tracks, in each of which no two overlap. They all bend upward.
fn Rows.tracks(self) -> List<List<Wire>> {
  var tracks = List<List<Wire>>()
  for wire in @wires.filter(each => each.from.y != each.to.y) {
    free = tracks.find_where(track => {
      track.all(other => other.from.y < wire.to.y or wire.from.y < other.to.y)
    })

    if free is some(index) { tracks[index].push(wire) } else { tracks.push([wire]) }
  }

  tracks
}

pub fn Layout.new(plan: Plan) -> Layout {
  rows = rows_of(plan)
  var columns = Map<Role, Column>(), tracks = Map<Int, Int>()
  columns[:source] = rows.column(:source, 0)
  var x = columns[:source].end, depth: Size = 1
  while rows.blocks.any(block => block.role == :adapter(depth)) {
    columns[:adapter(depth)] = rows.column(:adapter(depth), x)
    x = columns[:adapter(depth)].end
    depth += 1
  }

  for track in rows.tracks() {
    x += track_spacing
    for wire in track { tracks[wire.to.y] = x }
  }

  outputs = rows.column(:output, if tracks.size > 0 { x + landing } else { x })
  columns[:output] = outputs
  Layout {
    blocks: rows.blocks,
    wires: rows.wires,
    width: outputs.right,
    height: rows.floor + block_spacing,
    columns,
    tracks,
  }
}

pub fn Layout.column(self, role: Role) -> Column { @columns[role] }

// Returns a wire's ends, and any corners between them.
pub fn Layout.path(self, wire: Wire) -> List<Point> {
  start = Point { x: @column(wire.from.role).right, y: wire.from.y }
  end = Point { x: @column(wire.to.role).left, y: wire.to.y }
  if start.y == end.y { return [start, end] }
  track = @tracks[end.y]
  [start, Point { x: track, y: start.y }, Point { x: track, y: end.y }, end]
}
