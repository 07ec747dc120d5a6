// Writes jobs around a known solution, with nothing to spare, and expects the search to find one.
import random
import ./budget { Budget }
import ./job { Job }
import ./job_file
import ./plan { Plan, expect_cables_can_be_laid, granted, with_slack }
import ./samples { player, repeaters, splitters, wanted }
import ./site { Metres, PlaceId, Run, Site, Spot }

// A random site, whose places are called 0, 1 and so on.
data Grounds { site: Site, runs: List<Run> }

// Joins a few places, often in loops, so that some runs are on nobody's shortest way.
fn draw_grounds(edit rng: random.Rng, most_places: Int) -> Grounds {
  places = List.filled_by(rng.between(2, most_places), place => "{place}")
  var runs = List<Run>()
  for second in 1..places.size {
    for first in 0..second {
      if first < second - 1 and rng.chance(0.4) { continue }
      length = Metres.units(rng.between(2, 4000))
      runs.push(Run { first: PlaceId(first), second: PlaceId(second), length })
    }
  }

  Grounds { site: Site(places, runs), runs }
}

fn Grounds.draw_place(self, edit rng: random.Rng) -> Int { rng.below(@site.places.size) }

// Draws any centimetre of a run, but not its ends.
fn Grounds.draw_spot(self, edit rng: random.Rng) -> Spot {
  run = @runs[rng.below(@runs.size)]
  :on(run, Metres.units(rng.between(1, run.length.units - 1)))
}

fn Grounds.way(self, from: Spot, to: Spot) -> Metres {
  @site.distance(from, to) else panic("all places are joined")
}

// Returns the job with these distances, and these lines for the rest.
fn Grounds.job(self, lines: [Text]) -> Job {
  distances = @runs.map(run => "distance {Int(run.first)} -- {Int(run.second)}: {run.length} m")
  job_file.parse((distances + lines).join("\n"))
}

// The cables and adapters of a hookup that a job is then written for.
data Planted { limits: List<Metres>, lines: List<Text> = [] }

// Covers a distance with up to three cables, and returns the kinds of the first and the last.
fn Planted.add_row(edit self, edit rng: random.Rng, distance: Metres) -> (Int, Int) {
  kinds = List.filled_by(rng.between(1, 3), _ => rng.below(@limits.size))
  var left = distance
  for index, kind in kinds {
    length = if index == kinds.size - 1 { left } else { Metres.units(rng.between(0, left.units)) }
    left -= length
    @limits[kind] = max(@limits[kind], length)
    if index > 0 {
      @lines.push("adapter A{@lines.size}: 1\nin: K/{kinds[index - 1]}\nout: K/{kind}")
    }
  }

  (kinds[0], kinds[kinds.size - 1])
}

// Stands a fork at any centimetre of a run, and joins it to a source and two outputs. The job has
// just the adapters that this took, and limits that are just long enough.
fn job_with_a_solution(seed: u32) -> Job {
  var rng = random.new(seed)
  grounds = draw_grounds(edit rng, 4)
  fork = grounds.draw_spot(edit rng)

  var planted = Planted { limits: List.filled(rng.between(3, 12), Metres(0)) }
  var text = "adapter Fork: 1\n"
  for device in ["Player", "Left", "Right"] {
    place = grounds.draw_place(edit rng)
    (first, last) = planted.add_row(edit rng, grounds.way(:at(PlaceId(place)), fork))
    is_source = device == "Player"
    text.add(if is_source { "in: K/{last}\n" } else { "out {device}: K/{first}\n" })
    socket = if is_source { "out: K/{first}" } else { "in: K/{last}" }
    planted.lines.push("device {device}: {place}\n{socket}")
  }

  for kind, limit in planted.limits { text.add("cable K/{kind}: picture, {limit} m\n") }
  text.add("wish Player -> Left: picture\nwish Player -> Right: picture\n")
  grounds.job([text] + planted.lines)
}

test "two wishes are both connected if any arrangement connects them" (seed: u32) {
  plan = Plan(job_with_a_solution(seed), Budget { steps: 10_000_000, idle_rounds: 0 })
  expect granted(plan) == [true, true]
}

// A hookup with several forks. Each cable is a kind of its own, whose limit is just long enough.
data Grown { grounds: Grounds, lines: List<Text> = [], wishes: List<Text> = [] }

// Lays a cable from a spot to an output, or to a fork that serves several, and returns its kind.
fn Grown.add_tree(edit self, edit rng: random.Rng, from: Spot, outputs: Int) -> Text {
  place = @grounds.draw_place(edit rng)
  var to = Spot.at(PlaceId(place)), sockets = "", left = outputs
  if outputs > 1 {
    to = @grounds.draw_spot(edit rng)
    while left > 0 {
      share = rng.between(1, min(left, outputs - 1))
      sockets.add("\nout {left}: {@add_tree(edit rng, to, share)}")
      left -= share
    }
  }

  (name, kind) = ("Box {@lines.size}", "K/{@lines.size}")
  length = @grounds.way(from, to)
  box = if outputs > 1 { "adapter {name}: 1" } else { "device {name}: {place}" }
  @lines.push("cable {kind}: picture, {length} m\n{box}\nin: {kind}{sockets}")
  if outputs == 1 { @wishes.push("wish Player -> {name}: picture") }
  kind
}

fn job_with_a_tree(seed: u32, wishes: Int) -> Job {
  var rng = random.new(seed)
  var grown = Grown { grounds: draw_grounds(edit rng, 5) }
  kind = grown.add_tree(edit rng, :at(PlaceId(0)), wishes)
  rng.shuffle(edit grown.wishes)
  grown.grounds.job(["device Player: 0\nout: {kind}"] + grown.lines + grown.wishes)
}

test "up to six wishes are all connected, however their forks' spots depend on each other" (
  seed: u32,
) {
  job = job_with_a_tree(seed, wishes: each(3, 4, 6))
  expect Plan(job, Budget { steps: 10_000_000, idle_rounds: 0 }).shortfalls == []
}

// One row of cables, each of its own kind, along a route that passes several named places. Most of
// its adapters are passive, and its limits leave little or nothing to spare.
fn job_with_a_row(seed: u32) -> Job {
  var rng = random.new(seed)
  (slack, count) = (Metres.units(50 * rng.between(1, 4)), rng.between(2, 6))
  var lines: List<Text> = ["slack: {slack} m"], left = 0, first = 0, total: Metres = 0
  for kind in 0..count {
    way = if rng.chance(0.4) { 0 } else { rng.between(1, 6) }
    var whole = with_slack(Metres(way), slack)
    if rng.chance(0.35) {
      whole += Metres.units(50 * rng.below(3))
      lines.push("stock K/{kind}: 1 × {whole} m, 1 × {whole + Metres(rng.between(1, 4))} m")
    }

    (left, total) = (left + way, total + whole)
    is_passive = kind + 1 < count and rng.chance(0.7)
    if kind + 1 < count {
      remark = if is_passive { ", passive" } else { "" }
      lines.push("adapter A{kind}: 1{remark}\nin: K/{kind}\nout: K/{kind + 1}")
    }

    if is_passive { continue }
    for joined in first..=kind {
      lines.push("cable K/{joined}: picture, {total + Metres(rng.below(3))} m")
    }

    (first, total) = (kind + 1, 0)
  }

  var place = 0
  while left > 0 {
    run = rng.between(0, min(left, 5))
    lines.push("distance {place} -- {place + 1}: {run} m")
    (place, left) = (place + 1, left - run)
  }

  lines.push("device Player: 0\nout: K/0\n" + wanted("Screen", "{place}", "K/{count - 1}"))
  job_file.parse(lines.join("\n"))
}

test "joined cables share their limit so that each has its slack" (seed: u32) {
  plan = Plan(job_with_a_row(seed), Budget { steps: 1_000_000, idle_rounds: 0 })
  expect granted(plan) == [true]
  expect_cables_can_be_laid(plan)
}

// The cables and the adapters between them, in a hookup that a job is then written for.
data Laid {
  slack: Metres,
  lengths: Map<Metres, Int> = Map(),
  limit: Metres = 0,
  couplers: Int = 0,
  repeaters: Int = 0,
}

// Covers a distance with one cable, or with two and a coupler or a repeater.
fn Laid.add_leg(edit self, edit rng: random.Rng, distance: Metres) {
  first = if rng.chance(0.5) { distance } else { Metres.units(rng.between(0, distance.units)) }
  (one, other) = (with_slack(first, @slack), with_slack(distance - first, @slack))
  @lengths.increment(one)
  @limit = max(@limit, one)
  if first == distance { return }
  @lengths.increment(other)
  is_coupled = rng.chance(0.5)
  @limit = max(@limit, if is_coupled { one + other } else { other })
  if is_coupled { @couplers += 1 } else { @repeaters += 1 }
}

// Stands a splitter at any centimetre of a run. The crate has just the cables that this took.
fn job_with_just_enough_cables(seed: u32, slack: Metres) -> Job {
  var rng = random.new(seed), laid = Laid { slack }
  grounds = draw_grounds(edit rng, 4)
  fork = grounds.draw_spot(edit rng)
  var lines = List<Text>()
  for device in ["Player", "Left", "Right"] {
    place = grounds.draw_place(edit rng)
    laid.add_leg(edit rng, grounds.way(:at(PlaceId(place)), fork))
    lines.push(
      if device == "Player" { player(place: "{place}") } else { wanted(device, "{place}") }
    )
  }

  lots = laid.lengths.map((length, count) => "{count} × {length} m").join(", ")
  lines += [
    "cable {samples.hdmi}: picture, {laid.limit} m\nstock {samples.hdmi}: {lots}",
    "slack: {slack} m",
    splitters(1),
    repeaters(laid.repeaters),
    samples.couplers(laid.couplers),
  ]

  grounds.job(lines)
}

test "a crate with not a centimetre of cable to spare connects both wishes" (seed: u32) {
  set_time_limit(120s)
  plan = Plan(job_with_just_enough_cables(seed, slack: each(0, 0.75)), Budget {
    ..Budget.usual_times(1),
    idle_rounds: 0,
  })

  expect granted(plan) == [true, true]
  expect_cables_can_be_laid(plan)
}
