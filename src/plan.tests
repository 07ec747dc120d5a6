import random
import ./budget { Meter }
import ./hookup { Cable, Jack, NodeId }
import ./job_file
import ./samples {
  converters, extenders, extractors, hall_at, job_of, player, repeaters, splitters, vga, wanted,
  xlr,
}
import ./small_job
import ./site { Metres, PlaceId, Run, Site, Spot }

fn plan_of(parts: [Text]) -> Plan {
  Plan(job_of(parts), Budget { steps: 1_000_000, idle_rounds: 300 })
}

// Says where each cable leads and how long it is, in the order of their numbers.
fn Plan.outline(self) -> List<Text> {
  @hookup.cables.map(cable => {
    node = @hookup.nodes[cable.to.node]
    "{F64(cable.way)} m to {node.name}, {@hookup.job.site.describe(node.spot)}"
  })
}

fn Plan.granted(self) -> List<Bool> { @hookup.job.wishes.map(wish => @hookup.grants(wish)) }

test "a bare cable is used where it reaches" {
  expect plan_of([hall_at(10), player(), wanted("Screen", "Hall"), repeaters(1)]).outline()
    == ["10 m to Screen, Hall"]
}

test "an extender's halves stand at the two ends, and a converter by the output" {
  plan =
    plan_of([hall_at(60), player(), wanted("Screen", "Hall", vga), extenders(1), converters(1)])
  expect plan.outline() == [
    "0 m to Sender, Booth",
    "60 m to Receiver, Hall",
    "0 m to Converter, Hall",
    "0 m to Screen, Hall",
  ]
}

test "a repeater stands at a named place if its route passes one, and otherwise along the run" {
  parts: List<Text> = [player(), wanted("Screen", "Hall"), repeaters(1)]
  expect plan_of(parts + [hall_at(18)]).outline()
    == ["9 m to Repeater, 9 m from Booth toward Hall", "9 m to Screen, Hall"]
  expect plan_of(parts + ["distance Booth -- Door: 9 m", "distance Door -- Hall: 9 m"]).outline()
    == ["9 m to Repeater, Door", "9 m to Screen, Hall"]
}

test "one cable can grant a wish for picture and another for sound" {
  plan = plan_of([player(), wanted("TV", "Booth"), "wish Player -> TV: sound"])
  expect plan.granted() == [true, true] and plan.hookup.cables.size == 1
}

test "a wish that can't be granted gets no cable, and doesn't stop the next" {
  plan = plan_of([hall_at(11), player(), wanted("Far", "Hall"), wanted("Near", "Booth")])
  expect plan.granted() == [false, true] and plan.outline() == ["0 m to Near, Booth"]
}

fn screens(count: Size, place: Str) -> List<Text> {
  List.filled_by(count, index => wanted("{place} {index + 1}", place))
}

test "outputs share an extender, and a splitter at its far end" {
  plan = plan_of([hall_at(60), player(), extenders(1), splitters(1, ways: 4)] + screens(3, "Hall"))
  expect plan.outline() == [
    "0 m to Sender, Booth",
    "60 m to Receiver, Hall",
    "0 m to Splitter 1x4, Hall",
    "0 m to Hall 1, Hall",
    "0 m to Hall 2, Hall",
    "0 m to Hall 3, Hall",
  ]
}

test "splitters feed splitters, until the crate runs out" {
  plan = plan_of([player(), splitters(3)] + screens(5, "Booth"))
  expect plan.granted() == [true, true, true, true, false]
}

test "a splitter stands along a run if only that reaches" {
  expect plan_of([hall_at(20), player(), splitters(1)] + screens(2, "Hall")).outline() == [
    "10 m to Splitter 1x2, 10 m from Booth toward Hall",
    "10 m to Hall 1, Hall",
    "10 m to Hall 2, Hall",
  ]
}

test "an extractor parts the sound from the picture" {
  plan =
    plan_of([player(), wanted("Screen", "Booth"), wanted("Speaker", "Booth", xlr), extractors(1)])
  expect plan.granted() == [true, true]
}

test "an early wish gives up the extender that only a later one can't do without" {
  plan = plan_of([
    hall_at(35),
    "distance Booth -- Apse: 80 m",
    player("Film"),
    player("Loop"),
    wanted("Near", "Hall", source: "Film"),
    wanted("Far", "Apse", source: "Loop"),
    extenders(1),
    repeaters(3),
  ])

  expect plan.granted() == [true, true]
}

test "two later wishes outweigh one earlier one" {
  plan = plan_of(
    [hall_at(60), player("Film"), wanted("Solo", "Hall", source: "Film"), player()]
      + screens(2, "Hall")
      + [extenders(1), splitters(1)]
  )

  expect plan.granted() == [false, true, true]
}

test "each of two far rooms gets one extender and its own splitter" {
  plan = plan_of(
    [hall_at(85), "distance Booth -- Apse: 85 m", player()]
      + screens(4, "Hall")
      + screens(4, "Apse")
      + [extenders(2), splitters(2, ways: 4), splitters(1)]
  )

  expect plan.granted().all(is_granted => is_granted)
}

test "the fewest and smallest splitters are used" {
  crate: List<Text> = [splitters(1, ways: 8), splitters(2), splitters(1, ways: 4)]
  plan = plan_of(crate + [player()] + screens(3, "Booth"))
  expect plan.outline()[0] == "0 m to Splitter 1x4, Booth" and plan.hookup.cables.size == 4
}

test "a job with no wishes has no cables" { expect plan_of([player()]).outline() == [] }

test "a crate with nothing to spare serves four far rooms" {
  var parts: List<Text> = [
    player(),
    extenders(4),
    splitters(3, ways: 4),
    splitters(1),
    splitters(1, ways: 8),
  ]
  for (room, count) in [("North", 2), ("East", 4), ("South", 8), ("West", 4)] {
    parts += ["distance Booth -- {room}: 95 m"] + screens(count, room)
  }

  expect Plan(job_of(parts), Budget { steps: 20_000_000, idle_rounds: 2000 }).shortfalls == []
}

test "splitters form a balanced tree, and not a cascade" {
  outline = plan_of([player(), splitters(3)] + screens(4, "Booth")).outline()
  expect outline.map(cable => cable.contains("Splitter"))
    == [true, true, false, false, true, false, false]
}

// Joins a few places, often in loops, so that some runs are on nobody's shortest way.
fn draw_runs(edit rng: random.Rng, places: Int) -> List<Run> {
  var runs = List<Run>()
  for second in 1..places {
    for first in 0..second {
      if first < second - 1 and rng.chance(0.4) { continue }
      length = Metres.units(rng.between(2, 4000))
      runs.push(Run { first: PlaceId(first), second: PlaceId(second), length })
    }
  }

  runs
}

// The cables and adapters of a hookup that a job is then written for.
data Planted { limits: List<Metres>, lines: List<Text> = [] }

// Covers a distance with up to three cables, and returns the kinds of the first and the last.
fn Planted.add_row(edit self, edit rng: random.Rng, distance: Metres) -> (Int, Int) {
  kinds = List.filled_by(rng.between(1, 3), _ => rng.below(@limits.size))
  var left = distance
  for index, kind in kinds {
    length = if index == kinds.size - 1 { left } else { Metres.units(rng.between(0, left.units)) }
    left -= length
    @limits[kind] = max(@limits[kind], length)
    if index > 0 {
      @lines.push("adapter A{@lines.size}: 1\nin: K/{kinds[index - 1]}\nout: K/{kind}")
    }
  }

  (kinds[0], kinds[kinds.size - 1])
}

// Stands a fork at any centimetre of a run, and joins it to a source and two outputs. The job has
// just the adapters that this took, and limits that are just long enough.
fn job_with_a_solution(seed: u32) -> Job {
  var rng = random.new(seed)
  places = List.filled_by(rng.between(2, 4), place => "{place}")
  runs = draw_runs(edit rng, places.size)
  site = Site(places, runs)
  run = runs[rng.below(runs.size)]
  fork = Spot.on(run, Metres.units(rng.between(1, run.length.units - 1)))

  var planted = Planted { limits: List.filled(rng.between(3, 12), Metres(0)) }
  var text = "adapter Fork: 1\n"
  for device in ["Player", "Left", "Right"] {
    place = rng.below(places.size)
    distance = site.distance(:at(PlaceId(place)), fork) else panic("all places are joined")
    (first, last) = planted.add_row(edit rng, distance)
    is_source = device == "Player"
    text.add(if is_source { "in: K/{last}\n" } else { "out {device}: K/{first}\n" })
    socket = if is_source { "out: K/{first}" } else { "in: K/{last}" }
    planted.lines.push("device {device}: {place}\n{socket}")
  }

  for kind, limit in planted.limits { text.add("cable K/{kind}: picture, {limit} m\n") }
  for each in runs {
    text.add("distance {Int(each.first)} -- {Int(each.second)}: {each.length} m\n")
  }

  text.add("wish Player -> Left: picture\nwish Player -> Right: picture\n")
  job_file.parse(text + planted.lines.join("\n"))
}

test "two wishes are both connected if any arrangement connects them" (seed: u32) {
  plan = Plan(job_with_a_solution(seed), Budget { steps: 10_000_000, idle_rounds: 0 })
  expect plan.granted() == [true, true]
}

// A hookup with several forks. Each cable is a kind of its own, whose limit is just long enough.
data Grown { site: Site, runs: List<Run>, lines: List<Text> = [], wishes: List<Text> = [] }

// Lays a cable from a spot to an output, or to a fork that serves several, and returns its kind.
fn Grown.add_tree(edit self, edit rng: random.Rng, from: Spot, outputs: Int) -> Text {
  place = rng.below(@site.places.size)
  var to = Spot.at(PlaceId(place)), sockets = "", left = outputs
  if outputs > 1 {
    run = @runs[rng.below(@runs.size)]
    to = :on(run, Metres.units(rng.between(1, run.length.units - 1)))
    while left > 0 {
      share = rng.between(1, min(left, outputs - 1))
      sockets.add("\nout {left}: {@add_tree(edit rng, to, share)}")
      left -= share
    }
  }

  (name, kind) = ("Box {@lines.size}", "K/{@lines.size}")
  length = @site.distance(from, to) else panic("all places are joined")
  box = if outputs > 1 { "adapter {name}: 1" } else { "device {name}: {place}" }
  @lines.push("cable {kind}: picture, {length} m\n{box}\nin: {kind}{sockets}")
  if outputs == 1 { @wishes.push("wish Player -> {name}: picture") }
  kind
}

fn job_with_a_tree(seed: u32, wishes: Int) -> Job {
  var rng = random.new(seed)
  places = List.filled_by(rng.between(2, 5), place => "{place}")
  runs = draw_runs(edit rng, places.size)
  var grown = Grown { site: Site(places, runs), runs }
  kind = grown.add_tree(edit rng, :at(PlaceId(0)), wishes)
  rng.shuffle(edit grown.wishes)
  distances = runs.map(run => "distance {Int(run.first)} -- {Int(run.second)}: {run.length} m")
  job_file.parse(
    "device Player: 0\nout: {kind}\n" + (distances + grown.lines + grown.wishes).join("\n")
  )
}

test "more wishes are too, however their forks' spots depend on each other" (seed: u32) {
  job = job_with_a_tree(seed, wishes: each(3, 4, 6))
  expect Plan(job, Budget { steps: 10_000_000, idle_rounds: 0 }).shortfalls == []
}

test "a fork on a loop may be farther from the source than any place is" {
  plan = plan_of([
    hall_at(30),
    "distance Booth -- Apse: 30 m",
    "distance Hall -- Apse: 20 m",
    "device Player: Booth\nout: {vga}",
    wanted("Left", "Hall"),
    wanted("Right", "Apse"),
    "adapter Booster: 2\nin: {vga}\nout: {vga}",
    "adapter Scaler: 1\nin: {vga}\nout A, B: {samples.hdmi}",
  ])

  expect plan.granted() == [true, true]
  expect plan.outline()[2].ends_with("to Scaler, 10 m from Hall toward Apse")
}

// The first wish takes a long row of splitters, whose empty sockets may be near later outputs.
fn corridor(seed: u32) -> List<Text> {
  var rng = random.new(seed)
  var parts: List<Text> = [
    player(place: "0"),
    wanted("Last", "4"),
    converters(rng.below(2)),
    extractors(rng.below(2)),
  ]

  for ways in 2..rng.between(3, 8) { parts.push(splitters(rng.between(1, 2), ways)) }
  for place in 0..4 {
    parts.push("distance {place} -- {place + 1}: {rng.below(30)} m")
    kind = [samples.hdmi, samples.hdmi, vga, xlr][rng.below(4)]
    parts.push(wanted("Output {place}", "{rng.below(5)}", kind))
  }

  parts
}

// Really lays each cable that the finished hookup would take, and looks at what it grants then.
fn expect_no_cable_is_missing(job: Job, budget: Budget) {
  plan = Plan(job, budget)
  var outs = List<Jack>(), ins = List<Jack>()
  for id: NodeId, node in plan.hookup.nodes {
    outs += List.filled_by(node.outputs.size, socket => Jack { node: id, socket })
    ins += List.filled_by(node.inputs.size, socket => Jack { node: id, socket })
  }

  lots = job.lots.map(lot => some(lot)) + [none]
  var extended = copy plan.hookup, overlooked = List<Shortfall>()
  for from in outs {
    for to in ins {
      for lot in lots {
        extended.connect(from, to, lot) catch _ { continue }
        overlooked += plan.shortfalls.filter(each => extended.grants(each.wish))
        extended = copy plan.hookup
      }
    }
  }

  expect overlooked == []
}

// This leaves a small job as far from a full search as the usual budget leaves a large one.
const starved = Budget { steps: 0, idle_rounds: 0, catalog_room: 0 }

test "no wish that's listed as not connected lacks only a cable" (seed: u32) {
  expect_no_cable_is_missing(each(job_of(corridor(seed)), samples.random_job(seed)), starved)
}

test "nor does one lack only a stocked cable that's left" (seed: u32) {
  stocked = job_of(corridor(seed) + [Text(samples.stock)])
  expect_no_cable_is_missing(each(stocked, samples.random_job(seed, samples.stock)), starved)
}

test "nor does one lack only a cable that has its slack" (seed: u32) {
  more = each("slack: 0.75 m", "slack: 0.75 m\n{samples.stock}")
  expect_no_cable_is_missing(job_of(corridor(seed) + [Text(more)]), starved)
}

test "an empty socket that the search overlooked is used" {
  expect_no_cable_is_missing(job_of(corridor(746)), starved)
}

test "an output that such a cable feeds is reported as taken" {
  parts = corridor(746) + [player("Loop", "0"), "wish Loop -> Output 1: sound"]
  expect Plan(job_of(parts), starved).shortfalls.last()?.reason
    == "every suitable in socket of Output 1 is taken"
}

fn with_slack(way: Metres, slack: Metres) -> Metres {
  if way > 0 { way + slack } else { way }
}

// Goes through the cables as an installer would at the crate, trusting none of the hookup's sums.
fn expect_cables_can_be_laid(plan: Plan) {
  (hookup, job) = (plan.hookup, plan.hookup.job)
  left = job.lots.map(lot => {
    lot.count
      - hookup.cables.count(cable => cable.kind == lot.kind and cable.lot?.length == lot.length)
  })

  expect left.all(count => count >= 0)
  for cable in hookup.cables {
    needed = with_slack(cable.way, job.slack)
    whole = cable.lot?.length else needed
    expect job.site.distance(hookup.nodes[cable.from.node].spot, hookup.nodes[cable.to.node].spot)
        is some(way)
      and way == cable.way
      and needed <= whole
    expect job.lots.any(lot => lot.kind == cable.kind and lot.length == cable.lot?.length)
      or job.lots.all(lot => lot.kind != cable.kind)
    for index, lot in job.lots {
      if lot.kind == cable.kind and needed <= lot.length < whole { expect left[index] == 0 }
    }

    var row: List<Cable> = [cable]
    while hookup.nodes[row[0].from.node].model is :adapter(id) and job.adapters[id].is_passive {
      feed = hookup.cables.first_where(each => each.to.node == row[0].from.node)
      row.insert(0, feed else panic("every adapter is fed"))
    }

    total = row.sum(each => Metres(each.lot?.length else with_slack(each.way, job.slack)))
    expect row.all(each => total <= job.kinds[each.kind].limit)
  }
}

test "the cables are in the crate, reach, are within their limits, and are the shortest left" (
  seed: u32,
  rounds: u8,
) {
  set_time_limit(120s)
  job = each(
    small_job.crowded(seed).with_stock(seed).job(),
    small_job.with_long_runs(seed, wishes: 5).with_stock(seed).job(),
    samples.random_job(seed, samples.stock),
  )

  budget = Budget { steps: 50_000, idle_rounds: rounds % 8, catalog_room: each(0, 20) }
  expect_cables_can_be_laid(Plan(job, budget))
}

test "so they are with slack" (seed: u32, rounds: u8) {
  set_time_limit(120s)
  job = each(
    small_job.crowded(seed).with_slack(seed).with_stock(seed).job(),
    samples.random_job(seed, "{samples.stock}\nslack: 0.75 m"),
  )

  budget = Budget { steps: 50_000, idle_rounds: rounds % 8, catalog_room: each(0, 20) }
  expect_cables_can_be_laid(Plan(job, budget))
}

// One row of cables, each of its own kind, along a route that passes several named places. Most of
// its adapters are passive, and its limits leave little or nothing to spare.
fn job_with_a_row(seed: u32) -> Job {
  var rng = random.new(seed)
  (slack, count) = (Metres.units(50 * rng.between(1, 4)), rng.between(2, 6))
  var lines: List<Text> = ["slack: {slack} m"], left = 0, first = 0, total: Metres = 0
  for kind in 0..count {
    way = if rng.chance(0.4) { 0 } else { rng.between(1, 6) }
    var whole = with_slack(Metres(way), slack)
    if rng.chance(0.35) {
      whole += Metres.units(50 * rng.below(3))
      lines.push("stock K/{kind}: 1 × {whole} m, 1 × {whole + Metres(rng.between(1, 4))} m")
    }

    (left, total) = (left + way, total + whole)
    is_passive = kind + 1 < count and rng.chance(0.7)
    if kind + 1 < count {
      remark = if is_passive { ", passive" } else { "" }
      lines.push("adapter A{kind}: 1{remark}\nin: K/{kind}\nout: K/{kind + 1}")
    }

    if is_passive { continue }
    for joined in first..=kind {
      lines.push("cable K/{joined}: picture, {total + Metres(rng.below(3))} m")
    }

    (first, total) = (kind + 1, 0)
  }

  var place = 0
  while left > 0 {
    run = rng.between(0, min(left, 5))
    lines.push("distance {place} -- {place + 1}: {run} m")
    (place, left) = (place + 1, left - run)
  }

  lines.push("device Player: 0\nout: K/0\n" + wanted("Screen", "{place}", "K/{count - 1}"))
  job_file.parse(lines.join("\n"))
}

test "joined cables share their limit so that each has its slack" (seed: u32) {
  plan = Plan(job_with_a_row(seed), Budget { steps: 1_000_000, idle_rounds: 0 })
  expect plan.granted() == [true]
  expect_cables_can_be_laid(plan)
}

// The cables and the adapters between them, in a hookup that a job is then written for.
data Laid {
  slack: Metres,
  lengths: Map<Metres, Int> = Map(),
  limit: Metres = 0,
  couplers: Int = 0,
  repeaters: Int = 0,
}

// Covers a distance with one cable, or with two and a coupler or a repeater.
fn Laid.add_leg(edit self, edit rng: random.Rng, distance: Metres) {
  first = if rng.chance(0.5) { distance } else { Metres.units(rng.between(0, distance.units)) }
  (one, other) = (with_slack(first, @slack), with_slack(distance - first, @slack))
  @lengths.increment(one)
  @limit = max(@limit, one)
  if first == distance { return }
  @lengths.increment(other)
  is_coupled = rng.chance(0.5)
  @limit = max(@limit, if is_coupled { one + other } else { other })
  if is_coupled { @couplers += 1 } else { @repeaters += 1 }
}

// Stands a splitter at any centimetre of a run. The crate has just the cables that this took.
fn job_with_just_enough_cables(seed: u32, slack: Metres) -> Job {
  var rng = random.new(seed), laid = Laid { slack }
  places = List.filled_by(rng.between(2, 4), place => "{place}")
  runs = draw_runs(edit rng, places.size)
  site = Site(places, runs)
  run = runs[rng.below(runs.size)]
  fork = Spot.on(run, Metres.units(rng.between(1, run.length.units - 1)))
  var lines = runs.map(each => "distance {Int(each.first)} -- {Int(each.second)}: {each.length} m")
  for device in ["Player", "Left", "Right"] {
    place = rng.below(places.size)
    laid.add_leg(edit rng, site.distance(:at(PlaceId(place)), fork) else panic("all are joined"))
    lines.push(
      if device == "Player" { player(place: "{place}") } else { wanted(device, "{place}") }
    )
  }

  lots = laid.lengths.map((length, count) => "{count} × {length} m").join(", ")
  lines += [
    "cable {samples.hdmi}: picture, {laid.limit} m\nstock {samples.hdmi}: {lots}",
    "slack: {slack} m",
    splitters(1),
    repeaters(laid.repeaters),
    samples.couplers(laid.couplers),
  ]

  job_file.parse(lines.join("\n"))
}

test "a crate with not a centimetre of cable to spare connects both wishes" (seed: u32) {
  set_time_limit(120s)
  plan = Plan(job_with_just_enough_cables(seed, slack: each(0, 0.75)), Budget {
    ..Budget.usual_times(1),
    idle_rounds: 0,
  })

  expect plan.granted() == [true, true]
  expect_cables_can_be_laid(plan)
}

// The first pass runs out of steps at once, or partway.
fn hurried(pass_steps: Int) -> Budget {
  Budget { steps: 50_000, idle_rounds: 5, catalog_steps: 10 * pass_steps, pass_steps }
}

test "the cables of a hookup that was found in a hurry can be laid too" (seed: u32) {
  set_time_limit(120s)
  job = each(
    small_job.crowded(seed).with_slack(seed).with_stock(seed).job(),
    samples.random_job(seed, samples.stock),
  )

  budget = hurried(each(0, 3000, 30_000))
  expect_cables_can_be_laid(Plan(job, budget))
  expect_no_cable_is_missing(job, budget)
}

test "in a hurry, each output still branches off from the nearest leg" {
  var parts: List<Text> = [
    "stock HDMI/digital: 99 × 1 m, 99 × 2 m, 99 × 5 m, 99 × 10 m",
    player(place: "0"),
    splitters(99),
    repeaters(99),
  ]

  for place in 1..=20 {
    parts += ["distance {place - 1} -- {place}: 10 m", wanted("Screen {place}", "{place}")]
  }

  job = job_of(parts)
  problem = Problem { job, catalog: Catalog(job, 20) }
  var passes = Effort { meter: Meter(0), is_hurried: true, hurried_steps: 20_000 }
  draft = search.improve(problem, Draft(job), Budget { steps: 0, idle_rounds: 0 }, edit passes)
  expect draft.missing() == [] and draft.legs.sum(leg => leg.way) == 200
  expect passes.meter.used < 20 * 25_000
}
