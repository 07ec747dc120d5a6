import ./budget { Budget }
import ./hookup { Jack, NodeId }
import ./job_file
import ./samples { hall_at, job_of, pavilion, player, repeaters, vga, wanted }
import ./sheet_reader { Sheet, read_sheet }
import ./small_job
import ./wording

fn svg_of(parts: [Text]) -> Text {
  svg(Plan(job_of(parts), Budget { steps: 100_000, idle_rounds: 10 }))
}

test "the sheet numbers the cables, and lists what isn't connected" {
  sheet =
    svg_of([hall_at(18), player(), wanted("TV", "Hall"), wanted("Old", "Hall", vga), repeaters(2)])
  shown = each("1", "2", "9 m", "9 m from Booth toward Hall", "Repeater: 1 of 2", "Not connected")
  expect sheet.contains(">{shown}</text>")
  expect sheet.contains(">Player -&gt; Old (picture): nothing in the crate")
  expect not sheet.contains(">3</text>")
}

test "a cable within one place is called a patch" {
  expect svg_of([player(), wanted("TV", "Booth")]).contains(">patch</text>")
}

test "the sheet says which cable to take, and its key counts them" {
  sheet = read_sheet(svg_of([
    "stock HDMI/digital: 3 × 10 m, 1 × 5 m, 2 × 2 m",
    "distance Booth -- Hall: 8.5 m",
    player(),
    wanted("Left", "Hall"),
    wanted("Right", "Hall"),
    samples.splitters(1),
  ]))

  expect sheet.lines.map(line => line.below).sorted()
    == ["8.5 m, take 10 m", "patch, take 2 m", "patch, take 2 m"]
  expect sheet.note("Cables") == [
    "3 × HDMI/digital, limit 10 m",
    "of which 2 × 2 m HDMI/digital cable",
    "of which 1 × 10 m HDMI/digital cable",
  ]
}

test "the sheet says what to cut, and gives the slack once" {
  parts: List<Text> = [hall_at(8), player(), wanted("Left", "Hall"), wanted("Right", "Hall")]
  drawn = svg_of(parts + ["slack: 0.50 m", samples.splitters(1)])
  sheet = read_sheet(drawn)
  expect sheet.lines.map(line => line.below).sorted() == ["8 m, cut 8.5 m", "patch", "patch"]
  expect sheet.note("Cables").last() == "Slack: 0.5 m on every cable but a patch"
  expect drawn.count("Slack") == 1
}

test "the sheet gives the slack even if it has no cables" {
  expect read_sheet(svg_of(["slack: 2 m"])).note("Cables")
    == ["Slack: 2 m on every cable but a patch"]
}

test "a slack of 0 m leaves the sheet as it is" {
  parts: List<Text> = [hall_at(18), player(), wanted("TV", "Hall"), repeaters(1)]
  expect svg_of(parts + ["slack: 0 m"]) == svg_of(parts)
}

test "names can't add markup" {
  sheet = svg_of(["title: <b>", player(), wanted("<script> & co", "Booth")])
  expect sheet.contains(">&lt;script&gt; &amp; co</text>")
  expect not sheet.contains("<script") and not sheet.contains("<b>")
}

test "an empty job has a sheet with just a title" {
  expect svg_of([]).contains(">0 of 0 wishes connected, with 0 cables and 0 adapters</text>")
}

fn expect_wires(plan: Plan, sheet: Sheet) {
  hookup = plan.hookup
  solid = sheet.lines.filter(line => not line.is_dashed)
  expect solid.size == hookup.cables.size
  for index, cable in hookup.cables {
    drawn = solid.filter(line => Set.of(line.tags) == Set.of(["{index + 1}"]))
    expect drawn.map(line => [line.above, line.below, line.from, line.to]) == [
      [
        wording.kind(hookup.job, Int(cable.kind)),
        wording.length(hookup.job, cable),
        wording.out_socket(hookup, cable.from),
        wording.in_socket(hookup, cable.to),
      ],
    ]
  }

  dashed = sheet.lines.filter(line => line.is_dashed)
  expect dashed.all(line => Set.of(line.tags) == Set.of(["×"]) and line.below == "not connected")
  unmet = plan.shortfalls.map(each => [
    hookup.job.devices[each.wish.source.device].name,
    hookup.job.devices[each.wish.output.device].name,
    wording.content(each.wish),
  ])

  expect dashed.map(line => [line.from, line.to, line.above]).sorted() == unmet.sorted()
}

// A box's title and place, and the name of each in and out socket with whether it has a plug.
type Outline = (Text, Text, List<(Text, Bool)>, List<(Text, Bool)>)

fn outlines_of(plan: Plan) -> List<Outline> {
  hookup = plan.hookup
  var outlines = List<Outline>()
  for id: NodeId, node in hookup.nodes {
    (title, place) = (wording.title(hookup, id), wording.place(hookup.job, node.spot))
    inputs = List
      .filled_by(node.inputs.size, socket => {
        (
          node.inputs[socket].name,
          hookup.cables.any(cable => cable.to == Jack { node: id, socket }),
        )
      })
      .sorted()
    outputs = List
      .filled_by(node.outputs.size, socket => {
        jack = Jack { node: id, socket }
        (node.outputs[socket].name, hookup.cables.any(cable => cable.from == jack))
      })
      .sorted()

    :device(device) = node.model else {
      outlines.push((title, place, inputs, outputs))
      continue
    }

    wishes = hookup.job.wishes
    if wishes.any(wish => wish.source.device == device) {
      outlines.push((title, place, [], outputs))
    }

    if wishes.any(wish => wish.output.device == device) {
      outlines.push((title, place, inputs, []))
    }
  }

  outlines
}

fn expect_boxes(plan: Plan, sheet: Sheet) {
  drawn = sheet.frames.map(
    frame => (
      frame.title,
      frame.place,
      frame.inputs.map(socket => (socket.name, socket.is_filled)).sorted(),
      frame.outputs.map(socket => (socket.name, socket.is_filled)).sorted(),
    )
  )

  expect drawn.sorted() == outlines_of(plan).sorted()
}

// The Cables note is also the key to the colors of the wires, and of the sockets at their ends.
fn expect_notes(plan: Plan, sheet: Sheet) {
  job = plan.hookup.job
  var cables = List<Text>(), adapters = List<Text>()
  for index, kind in job.kinds {
    name = wording.kind(job, index)
    wires = sheet.lines.filter(line => line.above == name)
    if wires.is_empty() { continue }
    expect wires.all(line => line.color == sheet.notes["Cables"][cables.size].color)
    cables.push("{wires.size} × {name}, limit {wording.metres(kind.limit)}")
    for at, lot in job.lots {
      taken = wires.count(line => line.below.ends_with(", take {wording.metres(lot.length)}"))
      if Int(lot.kind) == index and taken > 0 {
        cables.push("of which {wording.cables(job, taken, at)}")
      }
    }
  }

  if job.slack != 0 {
    cables.push("Slack: {wording.metres(job.slack)} on every cable but a patch")
  }

  for frame in sheet.frames {
    for socket in frame.inputs + frame.outputs {
      end = "{frame.title} [{socket.name}]"
      wires = sheet.lines.filter(
        line => end == if frame.inputs.has(socket) { line.to } else { line.from }
      )
      expect wires.all(line => line.color == socket.color)
    }
  }

  for index, adapter in job.adapters {
    taken = wording.taken(plan.hookup, index)
    if taken > 0 { adapters.push("{adapter.name}: {taken} of {adapter.count}") }
  }

  expect sheet.heading == [job.title, wording.summary(plan.hookup)]
  expect sheet.note("Cables") == cables
  expect sheet.note("Taken from the crate") == adapters
  expect sheet.note("Not connected") == wording.not_connected(plan)
}

fn expect_faithful_sheet(plan: Plan) {
  sheet = read_sheet(svg(plan))
  expect_wires(plan, sheet)
  expect_boxes(plan, sheet)
  expect_notes(plan, sheet)
}

test "what an installer reads off the sheet is the hookup" (seed: u32) {
  set_time_limit(120s)
  small = small_job.with_long_runs(seed, wishes: 5)
  job = each(
    samples.random_job(seed),
    small.job(),
    samples.random_job(seed, samples.stock),
    small.with_stock(seed).job(),
    samples.random_job(seed, "{samples.stock}\nslack: 0.75 m"),
  )
  expect_faithful_sheet(Plan(job, Budget { steps: 20_000, idle_rounds: 20 }))
}

test "what an installer reads off the example pavilion's sheet is its hookup" {
  expect_faithful_sheet(Plan(job_file.parse(pavilion), Budget { steps: 100_000, idle_rounds: 20 }))
}
