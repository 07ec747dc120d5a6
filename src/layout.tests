import ./budget { Budget }
import ./samples

fn random_plan(seed: u32) -> Plan {
  Plan(samples.random_job(seed), Budget { steps: 20_000, idle_rounds: 20 })
}

data Area { left: Int, right: Int, top: Int, bottom: Int }

fn Area.overlaps(self, other: Area) -> Bool {
  @left < other.right and other.left < @right and @top < other.bottom and other.top < @bottom
}

fn Layout.block_areas(self) -> List<Area> {
  @blocks.map(block => {
    column = @column(block.role)
    Area { left: column.left, right: column.right, top: block.top, bottom: block.bottom }
  })
}

// Returns the level stretches of all wires and then the upright ones, with some room at each side.
fn Layout.wire_areas(self) -> (List<Area>, List<Area>) {
  var level = List<Area>(), upright = List<Area>()
  for wire in @wires {
    path = @path(wire)
    for index in 1..path.size {
      (a, b) = (path[index - 1], path[index])
      if a.y == b.y {
        expect a.x < b.x
        level.push(Area { left: a.x, right: b.x, top: a.y - 5, bottom: a.y + 5 })
      } else {
        expect a.x == b.x and b.y < a.y
        upright.push(Area { left: a.x - 5, right: a.x + 5, top: b.y, bottom: a.y })
      }
    }
  }

  (level, upright)
}

fn are_apart(areas: [Area]) -> Bool {
  areas.all(area => areas.count(other => area.overlaps(other)) == 1)
}

test "nothing hides a block, no wire runs along another, and all is on the page" (seed: u32) {
  layout = Layout(random_plan(seed))
  blocks = layout.block_areas()
  (level, upright) = layout.wire_areas()
  expect are_apart(blocks + level) and are_apart(blocks + upright)
  for area in blocks + level + upright {
    expect 0 <= area.left and area.right <= layout.width
    expect 0 <= area.top and area.bottom <= layout.height
  }
}

// Where drawing.stet sets the words above and below each wire.
fn Layout.label_areas(self) -> List<Area> {
  @wires.flat_map(wire => {
    column = @column(wire.from.role)
    middle = (column.right + column.end) / 2
    [(wire.above, wire.from.y - 16), (wire.below, wire.from.y + 24)].map(((text, baseline)) => {
      half = Style.small.width(text).ceil_div(2)
      Area { left: middle - half, right: middle + half, top: baseline - 11, bottom: baseline + 3 }
    })
  })
}

test "no label hides another, or is hidden by a block or a wire" (seed: u32) {
  job = samples.random_job(seed, each("", samples.stock))
  layout = Layout(Plan(job, Budget { steps: 20_000, idle_rounds: 20 }))
  (labels, (level, upright)) = (layout.label_areas(), layout.wire_areas())
  expect are_apart(labels + layout.block_areas() + level) and are_apart(labels + upright)
}

// Names each block that has a socket in use at this anchor, with the socket.
fn Layout.sockets_at(self, anchor: Anchor, is_input: Bool) -> List<(Text, Text)> {
  @blocks.filter(block => block.role == anchor.role).flat_map(block => {
    pins = if is_input { block.inputs } else { block.outputs }
    pins.filter(pin => pin.y == anchor.y and pin.is_used).map(pin => (block.title, pin.name))
  })
}

test "each cable is drawn once, with its number, between its own sockets" (seed: u32) {
  plan = random_plan(seed)
  hookup = plan.hookup
  layout = Layout(plan)
  expect layout.wires.size == hookup.cables.size + plan.shortfalls.size
  for index, cable in hookup.cables {
    wires = layout.wires.filter(wire => wire.subject == :cable(index + 1, cable.kind))
    expect wires.size == 1
    output = hookup.nodes[cable.from.node].outputs[cable.from.socket]
    input = hookup.nodes[cable.to.node].inputs[cable.to.socket]
    expect layout.sockets_at(wires[0].from, false) == [(hookup.label(cable.from.node), output.name)]
    expect layout.sockets_at(wires[0].to, true) == [(hookup.label(cable.to.node), input.name)]
  }

  expect layout.blocks.count(block => block.role is :adapter(_))
    == hookup.nodes.count(node => node.model is :adapter(_))
}
