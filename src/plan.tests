import ./samples {
  converters, extenders, extractors, hall_at, job_of, player, repeaters, splitters, vga, wanted,
  xlr,
}

fn plan_of(parts: [Text]) -> Plan {
  Plan(job_of(parts), Budget { steps: 1_000_000, idle_rounds: 300 })
}

// Says where each cable leads and how long it is, in the order of their numbers.
fn Plan.outline(self) -> List<Text> {
  @hookup.cables.map(cable => {
    node = @hookup.nodes[cable.to.node]
    "{F64(cable.length)} m to {node.name}, {@hookup.job.site.describe(node.spot)}"
  })
}

fn Plan.granted(self) -> List<Bool> { @hookup.job.wishes.map(wish => @hookup.grants(wish)) }

test "a bare cable is used where it reaches" {
  expect plan_of([hall_at(10), player(), wanted("Screen", "Hall"), repeaters(1)]).outline()
    == ["10 m to Screen, Hall"]
}

test "an extender's halves stand at the two ends, and a converter by the output" {
  plan =
    plan_of([hall_at(60), player(), wanted("Screen", "Hall", vga), extenders(1), converters(1)])
  expect plan.outline() == [
    "0 m to Sender, Booth",
    "60 m to Receiver, Hall",
    "0 m to Converter, Hall",
    "0 m to Screen, Hall",
  ]
}

test "a repeater stands at a named place if its route passes one, and otherwise along the run" {
  parts: List<Text> = [player(), wanted("Screen", "Hall"), repeaters(1)]
  expect plan_of(parts + [hall_at(18)]).outline()
    == ["9 m to Repeater, 9 m from Booth toward Hall", "9 m to Screen, Hall"]
  expect plan_of(parts + ["distance Booth -- Door: 9 m", "distance Door -- Hall: 9 m"]).outline()
    == ["9 m to Repeater, Door", "9 m to Screen, Hall"]
}

test "one cable can grant a wish for picture and another for sound" {
  plan = plan_of([player(), wanted("TV", "Booth"), "wish Player -> TV: sound"])
  expect plan.granted() == [true, true] and plan.hookup.cables.size == 1
}

test "a wish that can't be granted gets no cable, and doesn't stop the next" {
  plan = plan_of([hall_at(11), player(), wanted("Far", "Hall"), wanted("Near", "Booth")])
  expect plan.granted() == [false, true] and plan.outline() == ["0 m to Near, Booth"]
}

fn screens(count: Size, place: Str) -> List<Text> {
  List.filled_by(count, index => wanted("{place} {index + 1}", place))
}

test "outputs share an extender, and a splitter at its far end" {
  plan = plan_of([hall_at(60), player(), extenders(1), splitters(1, ways: 4)] + screens(3, "Hall"))
  expect plan.outline() == [
    "0 m to Sender, Booth",
    "60 m to Receiver, Hall",
    "0 m to Splitter 1x4, Hall",
    "0 m to Hall 1, Hall",
    "0 m to Hall 2, Hall",
    "0 m to Hall 3, Hall",
  ]
}

test "splitters feed splitters, until the crate runs out" {
  plan = plan_of([player(), splitters(3)] + screens(5, "Booth"))
  expect plan.granted() == [true, true, true, true, false]
}

test "a splitter stands along a run if only that reaches" {
  expect plan_of([hall_at(20), player(), splitters(1)] + screens(2, "Hall")).outline() == [
    "10 m to Splitter 1x2, 10 m from Booth toward Hall",
    "10 m to Hall 1, Hall",
    "10 m to Hall 2, Hall",
  ]
}

test "an extractor parts the sound from the picture" {
  plan =
    plan_of([player(), wanted("Screen", "Booth"), wanted("Speaker", "Booth", xlr), extractors(1)])
  expect plan.granted() == [true, true]
}

test "an early wish gives up the extender that only a later one can't do without" {
  plan = plan_of([
    hall_at(35),
    "distance Booth -- Apse: 80 m",
    player("Film"),
    player("Loop"),
    wanted("Near", "Hall", source: "Film"),
    wanted("Far", "Apse", source: "Loop"),
    extenders(1),
    repeaters(3),
  ])

  expect plan.granted() == [true, true]
}

test "two later wishes outweigh one earlier one" {
  plan = plan_of(
    [hall_at(60), player("Film"), wanted("Solo", "Hall", source: "Film"), player()]
      + screens(2, "Hall")
      + [extenders(1), splitters(1)]
  )

  expect plan.granted() == [false, true, true]
}

test "each of two far rooms gets one extender and its own splitter" {
  plan = plan_of(
    [hall_at(85), "distance Booth -- Apse: 85 m", player()]
      + screens(4, "Hall")
      + screens(4, "Apse")
      + [extenders(2), splitters(2, ways: 4), splitters(1)]
  )

  expect plan.granted().all(is_granted => is_granted)
}

test "the fewest and smallest splitters are used" {
  crate: List<Text> = [splitters(1, ways: 8), splitters(2), splitters(1, ways: 4)]
  plan = plan_of(crate + [player()] + screens(3, "Booth"))
  expect plan.outline()[0] == "0 m to Splitter 1x4, Booth" and plan.hookup.cables.size == 4
}

test "a job with no wishes has no cables" { expect plan_of([player()]).outline() == [] }

test "a crate with nothing to spare serves four far rooms" {
  var parts: List<Text> = [
    player(),
    extenders(4),
    splitters(3, ways: 4),
    splitters(1),
    splitters(1, ways: 8),
  ]
  for (room, count) in [("North", 2), ("East", 4), ("South", 8), ("West", 4)] {
    parts += ["distance Booth -- {room}: 95 m"] + screens(count, room)
  }

  expect Plan(job_of(parts), Budget { steps: 20_000_000, idle_rounds: 2000 }).shortfalls == []
}

test "splitters form a balanced tree, and not a cascade" {
  outline = plan_of([player(), splitters(3)] + screens(4, "Booth")).outline()
  expect outline.map(cable => cable.contains("Splitter"))
    == [true, true, false, false, true, false, false]
}
