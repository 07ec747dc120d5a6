import random
import ./budget { Meter }
import ./hookup { Cable, Jack, NodeId }
import ./samples {
  converters, extenders, extractors, hall_at, job_of, player, repeaters, splitters, vga, wanted,
  xlr,
}
import ./small_job
import ./site { Metres }

fn plan_of(parts: [Text]) -> Plan {
  Plan(job_of(parts), Budget { steps: 1_000_000, idle_rounds: 300 })
}

// Says where each cable leads and how long it is, in the order of their numbers.
fn Plan.outline(self) -> List<Text> {
  @hookup.cables.map(cable => {
    node = @hookup.nodes[cable.to.node]
    "{F64(cable.way)} m to {node.name}, {@hookup.job.site.describe(node.spot)}"
  })
}

pub fn granted(plan: Plan) -> List<Bool> {
  plan.hookup.job.wishes.map(wish => plan.hookup.grants(wish))
}

test "a job with no wishes has no cables" { expect plan_of([player()]).outline() == [] }

test "a bare cable is used where it reaches" {
  expect plan_of([hall_at(10), player(), wanted("Screen", "Hall"), repeaters(1)]).outline()
    == ["10 m to Screen, Hall"]
}

test "an extender's halves stand at the two ends, and a converter by the output" {
  plan =
    plan_of([hall_at(60), player(), wanted("Screen", "Hall", vga), extenders(1), converters(1)])
  expect plan.outline() == [
    "0 m to Sender, Booth",
    "60 m to Receiver, Hall",
    "0 m to Converter, Hall",
    "0 m to Screen, Hall",
  ]
}

test "a repeater stands at a named place if its route passes one, and otherwise along the run" {
  parts: List<Text> = [player(), wanted("Screen", "Hall"), repeaters(1)]
  expect plan_of(parts + [hall_at(18)]).outline()
    == ["9 m to Repeater, 9 m from Booth toward Hall", "9 m to Screen, Hall"]
  expect plan_of(parts + ["distance Booth -- Door: 9 m", "distance Door -- Hall: 9 m"]).outline()
    == ["9 m to Repeater, Door", "9 m to Screen, Hall"]
}

test "one cable can grant a wish for picture and another for sound" {
  plan = plan_of([player(), wanted("TV", "Booth"), "wish Player -> TV: sound"])
  expect granted(plan) == [true, true] and plan.hookup.cables.size == 1
}

test "a wish that can't be granted gets no cable, and doesn't stop the next" {
  plan = plan_of([hall_at(11), player(), wanted("Far", "Hall"), wanted("Near", "Booth")])
  expect granted(plan) == [false, true] and plan.outline() == ["0 m to Near, Booth"]
}

fn screens(count: Size, place: Str) -> List<Text> {
  List.filled_by(count, index => wanted("{place} {index + 1}", place))
}

test "outputs share an extender, and a splitter at its far end" {
  plan = plan_of([hall_at(60), player(), extenders(1), splitters(1, ways: 4)] + screens(3, "Hall"))
  expect plan.outline() == [
    "0 m to Sender, Booth",
    "60 m to Receiver, Hall",
    "0 m to Splitter 1x4, Hall",
    "0 m to Hall 1, Hall",
    "0 m to Hall 2, Hall",
    "0 m to Hall 3, Hall",
  ]
}

test "a splitter stands along a run if only that reaches" {
  expect plan_of([hall_at(20), player(), splitters(1)] + screens(2, "Hall")).outline() == [
    "10 m to Splitter 1x2, 10 m from Booth toward Hall",
    "10 m to Hall 1, Hall",
    "10 m to Hall 2, Hall",
  ]
}

test "splitters feed splitters, until the crate runs out" {
  plan = plan_of([player(), splitters(3)] + screens(5, "Booth"))
  expect granted(plan) == [true, true, true, true, false]
}

test "the fewest and smallest splitters are used" {
  crate: List<Text> = [splitters(1, ways: 8), splitters(2), splitters(1, ways: 4)]
  plan = plan_of(crate + [player()] + screens(3, "Booth"))
  expect plan.outline()[0] == "0 m to Splitter 1x4, Booth" and plan.hookup.cables.size == 4
}

test "splitters form a balanced tree, and not a cascade" {
  outline = plan_of([player(), splitters(3)] + screens(4, "Booth")).outline()
  expect outline.map(cable => cable.contains("Splitter"))
    == [true, true, false, false, true, false, false]
}

test "a fork on a loop may be farther from the source than any place is" {
  plan = plan_of([
    hall_at(30),
    "distance Booth -- Apse: 30 m",
    "distance Hall -- Apse: 20 m",
    "device Player: Booth\nout: {vga}",
    wanted("Left", "Hall"),
    wanted("Right", "Apse"),
    "adapter Booster: 2\nin: {vga}\nout: {vga}",
    "adapter Scaler: 1\nin: {vga}\nout A, B: {samples.hdmi}",
  ])

  expect granted(plan) == [true, true]
  expect plan.outline()[2].ends_with("to Scaler, 10 m from Hall toward Apse")
}

test "an extractor parts the sound from the picture" {
  plan =
    plan_of([player(), wanted("Screen", "Booth"), wanted("Speaker", "Booth", xlr), extractors(1)])
  expect granted(plan) == [true, true]
}

test "an early wish gives up the extender that only a later one can't do without" {
  plan = plan_of([
    hall_at(35),
    "distance Booth -- Apse: 80 m",
    player("Film"),
    player("Loop"),
    wanted("Near", "Hall", source: "Film"),
    wanted("Far", "Apse", source: "Loop"),
    extenders(1),
    repeaters(3),
  ])

  expect granted(plan) == [true, true]
}

test "two later wishes outweigh one earlier one" {
  plan = plan_of(
    [hall_at(60), player("Film"), wanted("Solo", "Hall", source: "Film"), player()]
      + screens(2, "Hall")
      + [extenders(1), splitters(1)]
  )

  expect granted(plan) == [false, true, true]
}

test "each of two far rooms gets one extender and its own splitter" {
  plan = plan_of(
    [hall_at(85), "distance Booth -- Apse: 85 m", player()]
      + screens(4, "Hall")
      + screens(4, "Apse")
      + [extenders(2), splitters(2, ways: 4), splitters(1)]
  )

  expect granted(plan).all(is_granted => is_granted)
}

test "a crate with nothing to spare serves four far rooms" {
  var parts: List<Text> = [
    player(),
    extenders(4),
    splitters(3, ways: 4),
    splitters(1),
    splitters(1, ways: 8),
  ]
  for (room, count) in [("North", 2), ("East", 4), ("South", 8), ("West", 4)] {
    parts += ["distance Booth -- {room}: 95 m"] + screens(count, room)
  }

  expect Plan(job_of(parts), Budget { steps: 20_000_000, idle_rounds: 2000 }).shortfalls == []
}

// The first wish takes a long row of splitters, whose empty sockets may be near later outputs.
fn corridor(seed: u32) -> List<Text> {
  var rng = random.new(seed)
  var parts: List<Text> = [
    player(place: "0"),
    wanted("Last", "4"),
    converters(rng.below(2)),
    extractors(rng.below(2)),
  ]

  for ways in 2..rng.between(3, 8) { parts.push(splitters(rng.between(1, 2), ways)) }
  for place in 0..4 {
    parts.push("distance {place} -- {place + 1}: {rng.below(30)} m")
    kind = [samples.hdmi, samples.hdmi, vga, xlr][rng.below(4)]
    parts.push(wanted("Output {place}", "{rng.below(5)}", kind))
  }

  parts
}

// Really lays each cable that the finished hookup would take, and looks at what it grants then.
fn expect_no_cable_is_missing(job: Job, budget: Budget) {
  plan = Plan(job, budget)
  var outs = List<Jack>(), ins = List<Jack>()
  for id: NodeId, node in plan.hookup.nodes {
    outs += List.filled_by(node.outputs.size, socket => Jack { node: id, socket })
    ins += List.filled_by(node.inputs.size, socket => Jack { node: id, socket })
  }

  lots = job.lots.map(lot => some(lot)) + [none]
  var extended = copy plan.hookup, overlooked = List<Shortfall>()
  for from in outs {
    for to in ins {
      for lot in lots {
        extended.connect(from, to, lot) catch _ { continue }
        overlooked += plan.shortfalls.filter(each => extended.grants(each.wish))
        extended = copy plan.hookup
      }
    }
  }

  expect overlooked == []
}

// This leaves a small job as far from a full search as the usual budget leaves a large one.
const starved = Budget { steps: 0, idle_rounds: 0, catalog_room: 0 }

test "no wish that's listed as not connected lacks only a cable" (seed: u32) {
  expect_no_cable_is_missing(each(job_of(corridor(seed)), samples.random_job(seed)), starved)
}

test "no wish that's listed as not connected lacks only a stocked cable that's left" (seed: u32) {
  stocked = job_of(corridor(seed) + [Text(samples.stock)])
  expect_no_cable_is_missing(each(stocked, samples.random_job(seed, samples.stock)), starved)
}

test "no wish that's listed as not connected lacks only a cable that has its slack" (seed: u32) {
  more = each("slack: 0.75 m", "slack: 0.75 m\n{samples.stock}")
  expect_no_cable_is_missing(job_of(corridor(seed) + [Text(more)]), starved)
}

test "an empty socket that the search overlooked is used" {
  expect_no_cable_is_missing(job_of(corridor(746)), starved)
}

test "an output that's fed from an overlooked socket is reported as taken" {
  parts = corridor(746) + [player("Loop", "0"), "wish Loop -> Output 1: sound"]
  expect Plan(job_of(parts), starved).shortfalls.last()?.reason
    == "every suitable in socket of Output 1 is taken"
}

pub fn with_slack(way: Metres, slack: Metres) -> Metres {
  if way > 0 { way + slack } else { way }
}

// Goes through the cables as an installer would at the crate, trusting none of the hookup's sums.
pub fn expect_cables_can_be_laid(plan: Plan) {
  (hookup, job) = (plan.hookup, plan.hookup.job)
  left = job.lots.map(lot => {
    lot.count
      - hookup.cables.count(cable => cable.kind == lot.kind and cable.lot?.length == lot.length)
  })

  expect left.all(count => count >= 0)
  for cable in hookup.cables {
    needed = with_slack(cable.way, job.slack)
    whole = cable.lot?.length else needed
    expect job.site.distance(hookup.nodes[cable.from.node].spot, hookup.nodes[cable.to.node].spot)
        is some(way)
      and way == cable.way
      and needed <= whole
    expect job.lots.any(lot => lot.kind == cable.kind and lot.length == cable.lot?.length)
      or job.lots.all(lot => lot.kind != cable.kind)
    for index, lot in job.lots {
      if lot.kind == cable.kind and needed <= lot.length < whole { expect left[index] == 0 }
    }

    var row: List<Cable> = [cable]
    while hookup.nodes[row[0].from.node].model is :adapter(id) and job.adapters[id].is_passive {
      feed = hookup.cables.first_where(each => each.to.node == row[0].from.node)
      row.insert(0, feed else panic("every adapter is fed"))
    }

    total = row.sum(each => Metres(each.lot?.length else with_slack(each.way, job.slack)))
    expect row.all(each => total <= job.kinds[each.kind].limit)
  }
}

test "the cables are in the crate, reach, are within their limits, and are the shortest left" (
  seed: u32,
  rounds: u8,
) {
  set_time_limit(120s)
  job = each(
    small_job.crowded(seed).with_stock(seed).job(),
    small_job.with_long_runs(seed, wishes: 5).with_stock(seed).job(),
    samples.random_job(seed, samples.stock),
  )

  budget = Budget { steps: 50_000, idle_rounds: rounds % 8, catalog_room: each(0, 20) }
  expect_cables_can_be_laid(Plan(job, budget))
}

test "with slack, the cables are in the crate, reach, keep their limits and are the shortest left" (
  seed: u32,
  rounds: u8,
) {
  set_time_limit(120s)
  job = each(
    small_job.crowded(seed).with_slack(seed).with_stock(seed).job(),
    samples.random_job(seed, "{samples.stock}\nslack: 0.75 m"),
  )

  budget = Budget { steps: 50_000, idle_rounds: rounds % 8, catalog_room: each(0, 20) }
  expect_cables_can_be_laid(Plan(job, budget))
}

// The first pass runs out of steps at once, or partway.
fn hurried(pass_steps: Int) -> Budget {
  Budget { steps: 50_000, idle_rounds: 5, catalog_steps: 10 * pass_steps, pass_steps }
}

test "the cables of a hookup that was found in a hurry can be laid, and none is missing" (
  seed: u32,
) {
  set_time_limit(120s)
  job = each(
    small_job.crowded(seed).with_slack(seed).with_stock(seed).job(),
    samples.random_job(seed, samples.stock),
  )

  budget = hurried(each(0, 3000, 30_000))
  expect_cables_can_be_laid(Plan(job, budget))
  expect_no_cable_is_missing(job, budget)
}

test "in a hurry, each output still branches off from the nearest leg" {
  var parts: List<Text> = [
    "stock HDMI/digital: 99 × 1 m, 99 × 2 m, 99 × 5 m, 99 × 10 m",
    player(place: "0"),
    splitters(99),
    repeaters(99),
  ]

  for place in 1..=20 {
    parts += ["distance {place - 1} -- {place}: 10 m", wanted("Screen {place}", "{place}")]
  }

  job = job_of(parts)
  problem = Problem { job, catalog: Catalog(job, 20) }
  var passes = Effort { meter: Meter(0), is_hurried: true, hurried_steps: 20_000 }
  draft = search.improve(problem, Draft(job), Budget { steps: 0, idle_rounds: 0 }, edit passes)
  expect draft.missing() == [] and draft.legs.sum(leg => leg.way) == 200
  expect passes.meter.used < 20 * 25_000
}
