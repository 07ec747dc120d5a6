import random
import ./budget { Budget }
import ./hookup { Cable, Hookup, Node }
import ./job { Job }
import ./job_file
import ./plan { Plan }
import ./samples { converters, couplers, hall_at, job_of, player, repeaters, vga, wanted }
import ./wording

// Gives each cable's length and where it ends.
fn outline(parts: [Text]) -> List<Text> {
  hookup = Plan(job_of(parts + [player()]), Budget { steps: 1_000_000, idle_rounds: 10 }).hookup
  hookup.cables.map(cable => {
    "{wording.length(hookup.job, cable)}: {wording.place(hookup.job, hookup.nodes[cable.to.node].spot)}"
  })
}

fn door_at(first: Int, second: Int) -> Text {
  "distance Booth -- Door: {first} m\ndistance Door -- Hall: {second} m"
}

test "a longer cable is taken if that brings an adapter to a named place" {
  parts: List<Text> = [door_at(6, 6), wanted("TV", "Hall"), repeaters(1)]
  expect outline(parts + ["stock HDMI/digital: 5 × 2 m, 2 × 10 m"])
    == ["6 m, take 10 m: Door", "6 m, take 10 m: Hall"]
  expect outline(parts + ["stock HDMI/digital: 5 × 2 m, 1 × 10 m"])
    == ["10 m, take 10 m: 4 m from Door toward Hall", "2 m, take 2 m: Hall"]
}

test "a longer cable brings an adapter to a named place even with no steps left for trading" {
  job = job_of([
    door_at(6, 6),
    player(),
    wanted("TV", "Hall"),
    repeaters(1),
    "stock HDMI/digital: 5 × 2 m, 2 × 10 m",
  ])
  hookup = Plan(job, Budget { steps: 1_000_000, idle_rounds: 10, pass_steps: 0 }).hookup
  expect hookup.cables.map(cable => wording.length(job, cable))
    == ["6 m, take 10 m", "6 m, take 10 m"]
}

test "an adapter that has to stand along the way takes the least cable" {
  expect outline([
    hall_at(12),
    wanted("TV", "Hall"),
    repeaters(1),
    "stock HDMI/digital: 9 × 2 m, 9 × 8 m, 9 × 10 m",
  ]) == ["10 m, take 10 m: 10 m from Booth toward Hall", "2 m, take 2 m: Hall"]
}

test "the cable with the highest limit still gets the long stretch" {
  stock = "stock HDMI/digital: 1 × 1 m, 1 × 10 m\nstock VGA/analog: 1 × 1 m, 1 × 10 m"
  expect outline([hall_at(8), wanted("Old", "Hall", vga), converters(1), stock])
    == ["patch, take 1 m: Booth", "8 m, take 10 m: Hall"]
}

test "a coupler and a repeater go in the order that puts both at named places" {
  lengths = each([5, 5, 10], [10, 5, 5])
  route = "distance Booth -- Door: {lengths[0]} m\ndistance Door -- Nave: {lengths[1]} m"
  expect outline([
    "{route}\ndistance Nave -- Hall: {lengths[2]} m",
    wanted("TV", "Hall"),
    repeaters(1),
    couplers(1),
    "stock HDMI/digital: 2 × 5 m, 1 × 10 m",
  ])
      .map(line => Text(line.cut_text(": ").1 else ""))
      .join(" ")
    == "Door Nave Hall"
}

test "an adapter along the way is pushed on if that brings the next to a named place" {
  stock = "stock HDMI/digital: 3 × 10 m"
  expect outline([door_at(19, 6), wanted("TV", "Hall"), repeaters(2), stock])[1]
    == "9 m, take 10 m: Door"
}

test "one repeater stands at a named place whenever two of the cables let it" (seed: u32) {
  var rng = random.new(seed)
  (first, second) = (rng.between(1, 11), rng.between(1, 11))
  lengths = rng.sample([1, 2, 3, 5, 7, 8, 10], 3)
  stock = "stock HDMI/digital: {lengths.map(length => "1 × {length} m").join(", ")}"
  cables = outline([door_at(first, second), wanted("TV", "Hall"), repeaters(1), stock])
  can_stand_there = lengths.any(one => {
    lengths.any(other => one != other and one >= first and other >= second)
  })

  if cables.size == 2 { expect cables[0].ends_with(": Door") == can_stand_there }
}

test "two legs trade cables if that brings an adapter to a named place" {
  wishes = [wanted("TV", "Hall"), wanted("Sign", "Yard", source: "Loop")]
  first = each(0, 1)
  cables = outline([
    "stock HDMI/digital: 1 × 2 m, 2 × 7 m, 1 × 10 m",
    "{door_at(6, 6)}\ndistance Booth -- Yard: 12 m",
    player("Loop"),
    wishes[first],
    wishes[1 - first],
    repeaters(2),
  ])

  expect cables.size == 4 and cables.has("6 m, take 7 m: Door")
}

// Two passive plugs, which join three cables that are made to length and share a limit of 10 m.
const plugs = """
  cable DVI/digital: picture, 10 m
  adapter Plug: 1, passive
  in: HDMI/digital
  out: DVI/digital
  adapter Plug back: 1, passive
  in: DVI/digital
  out: VGA/analog
  """

// Gives the way of each cable.
fn ways(parts: [Text]) -> List<Metres> {
  plan = Plan(job_of(parts + [player()]), Budget { steps: 1_000_000, idle_rounds: 10 })
  plan.hookup.cables.map(cable => cable.way)
}

test "joined cables that have room for just one slack are all patches but one" {
  parts: List<Text> = [door_at(4, 5), wanted("Old", "Hall", vga), plugs, "slack: 1 m"]
  expect ways(parts).sorted() == [0, 0, 9]
}

test "an adapter doesn't stand at a named place that would leave a cable no slack" {
  parts: List<Text> = [door_at(10, 6), wanted("TV", "Hall"), repeaters(1)]
  expect ways(parts) == [10, 6] and ways(parts + ["slack: 0.5 m"]) == [8, 8]
}

// A corridor of places, some with a way round that's just as long. Lengths are whole metres, so if
// the adapters fit anywhere, they fit at whole metres.
fn corridor(seed: u32) -> Job {
  var rng = random.new(seed), lines: List<Text> = ["slack: {rng.below(3)} m"]
  places = rng.between(3, 9)
  for place in 0..places {
    length = rng.below(12)
    lines.push("distance {place} -- {place + 1}: {length} m")
    if rng.chance(0.8) { continue }
    part = rng.between(0, length)
    lines.push("distance {place} -- by {place}: {part} m")
    lines.push("distance by {place} -- {place + 1}: {length - part} m")
  }

  kinds = rng.between(1, 5)
  for kind in 0..kinds {
    lines.push("cable K/{kind}: picture, {rng.between(6, 20)} m")
    lines.push("adapter Repeater {kind}: {rng.below(4)}\nin: K/{kind}\nout: K/{kind}")
    if kind == 0 { continue }
    remark = if rng.chance(0.4) { ", passive" } else { "" }
    lines.push("adapter Converter {kind}: 2{remark}\nin: K/{kind - 1}\nout: K/{kind}")
  }

  lines += [
    "adapter Splitter: {rng.below(3)}\nin: K/0\nout A, B: K/0",
    "device Player: 0\nout: K/0",
    wanted("Far", "{places}", "K/{kinds - 1}"),
    wanted("Near", "{rng.below(places)}", "K/{rng.below(kinds)}"),
  ]

  job_file.parse(lines.join("\n"))
}

fn is_in_a_leg(node: Node) -> Bool { node.model is :adapter(_) and node.outputs.size == 1 }

// The cables between two devices or splitters, and how many metres along them each named place is.
data LaidLeg { cables: List<Cable> = [], way: Int = 0, places: List<Int> = [] }

fn leg_from(hookup: Hookup, first: Cable) -> LaidLeg {
  var leg = LaidLeg {}, cable = first
  loop {
    (from, to) = (hookup.nodes[cable.from.node], hookup.nodes[cable.to.node])
    for stop in hookup.job.site.route(from.spot, to.spot) {
      if stop.spot is :at(_) { leg.places.push(leg.way + stop.along.units / 100) }
    }

    leg.cables.push(cable)
    leg.way += cable.way.units / 100
    if not is_in_a_leg(to) { return leg }
    cable = hookup.cables.first_where(each => each.from.node == cable.to.node)
      else panic("every adapter feeds something")
  }
}

// Where a cable ends, with the whole lengths and the least limit of those that the next one joins.
data Mark { at: Int, joined: (Metres, Metres)? = none }

// Tries each adapter at every metre.
fn LaidLeg.fewest_along_the_way(self, hookup: Hookup) -> Int? {
  var counts = Map.of_pairs([(Mark { at: 0 }, 0)])
  for cable in @cables {
    to = hookup.nodes[cable.to.node]
    own_limit = Metres(hookup.job.kinds[cable.kind].limit)
    for mark, count in replace(edit counts, Map()) {
      (before, least) = mark.joined else (Metres(0), own_limit)
      for at in mark.at..=@way {
        whole = if at == mark.at {
          before
        } else {
          before + Metres(at - mark.at) + hookup.job.slack
        }

        limit = min(least, own_limit)
        if whole > limit { continue }
        next = Mark { at, joined: if to.is_passive { some((whole, limit)) } else { none } }
        total = count + if is_in_a_leg(to) and not @places.has(at) { 1 } else { 0 }
        counts[next] = min(total, counts.get(next) else total)
      }
    }
  }

  counts.get(Mark { at: @way })
}

fn expect_tidy_legs(job: Job) {
  hookup = Plan(job, Budget { steps: 200_000, idle_rounds: 0 }).hookup
  for first in hookup.cables.filter(cable => not is_in_a_leg(hookup.nodes[cable.from.node])) {
    leg = leg_from(hookup, first)
    ends = leg.cables.map(cable => hookup.nodes[cable.to.node])
    expect ends.count(node => is_in_a_leg(node) and node.spot is :on(_, _))
      == leg.fewest_along_the_way(hookup)
  }
}

test "with cables made to length, no leg has more adapters along the way than it needs" (
  seed: u32,
) {
  expect_tidy_legs(corridor(seed))
}
