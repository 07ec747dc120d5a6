// Compares the search with a model that plugs in one cable at a time, in every possible way.
import random
import ./brute_force
import ./budget { Budget }
import ./chains { Catalog }
import ./job_file
import ./lists_reader { is_warned_of }
import ./plan { Plan }
import ./samples
import ./small_job { SmallJob }

// Places are 10 m apart along a corridor, and limits are multiples of that, so the model needn't
// try any spot between places.
table Plug | text: Str    | hops: Int | has_picture: Bool | has_sound: Bool {
  hdmi     | "HDMI/video" | 1         | true              | true
  digital  | "BNC/sdi"    | 2         | true              | false
  analog   | "BNC/line"   | 1         | false             | true
}

type Place = Int where 0 <= it <= 3

data Gear { place: Place, sockets: List<Plug> }
data Part { input: Plug, outputs: List<Plug> }
data Want { player: Size, screen: Size, is_sound: Bool }
data World { players: List<Gear>, screens: List<Gear>, crate: List<Part>, wants: List<Want> }

fn draw_plugs(edit rng: random.Rng, most: Int) -> List<Plug> {
  List.filled_by(1 + rng.below(most), _ => if rng.chance(0.6) {
    :hdmi
  } else {
    Plug.all[rng.below(3)]
  })
}

fn draw_gear(edit rng: random.Rng, count: Size) -> List<Gear> {
  List.filled_by(count, _ => Gear { place: rng.below(4), sockets: draw_plugs(edit rng, 2) })
}

fn draw_world(seed: u32) -> World {
  var rng = random.new(seed), wants = List<Want>()
  for _ in 0..5 {
    wants.push_unique(Want {
      player: rng.below(4) / 3,
      screen: rng.below(4),
      is_sound: rng.chance(0.3),
    })
  }

  World {
    players: draw_gear(edit rng, 2),
    screens: draw_gear(edit rng, 4),
    crate: List.filled_by(3, _ => Part {
      input: draw_plugs(edit rng, 1)[0],
      outputs: draw_plugs(edit rng, 3),
    }),
    wants,
  }
}

fn socket_lines(direction: Str, plugs: [Plug]) -> Text {
  List.filled_by(plugs.size, index => "{direction} {index}: {plugs[index].text}\n").join("")
}

fn World.job(self) -> Job {
  var text = """
    cable HDMI/video: picture+sound, 10 m
    cable BNC/sdi: picture, 20 m
    cable BNC/line: sound, 10 m

    """

  for place in 0..3 { text.add("distance {place} -- {place + 1}: 10 m\n") }
  for i, gear in @players {
    text.add("device P{i}: {gear.place}\n{socket_lines("out", gear.sockets)}")
  }

  for i, gear in @screens {
    text.add("device S{i}: {gear.place}\n{socket_lines("in", gear.sockets)}")
  }

  for i, part in @crate {
    text.add("adapter A{i}: 1\nin: {part.input.text}\n{socket_lines("out", part.outputs)}")
  }

  for want in @wants {
    text.add(
      "wish P{want.player} -> S{want.screen}: {if want.is_sound { "sound" } else { "picture" }}\n"
    )
  }

  job_file.parse(text)
}

// An out socket with nothing in it yet, and what comes out of it.
data Live { player: Size, place: Place, plug: Plug, has_picture: Bool, has_sound: Bool }

data Bench { live: List<Live>, crate: List<Part>, taken: List<(Int, Int)>, is_missing: List<Bool> }

// Leaves the last live socket empty, or plugs it into a screen, or into an adapter at any place.
fn best_from(world: World, take bench: Bench) -> (Int, List<Bool>) {
  from = bench.live.pop() else return (bench.is_missing.count(each => each), bench.is_missing)
  has_picture = from.has_picture and from.plug.has_picture
  has_sound = from.has_sound and from.plug.has_sound
  var best = best_from(world, bench)
  for screen, gear in world.screens {
    for socket, plug in gear.sockets {
      if plug != from.plug or (gear.place - from.place).abs() > plug.hops { continue }
      if bench.taken.has((screen, socket)) { continue }
      var next = Bench { ..bench, taken: bench.taken + [(screen, socket)] }
      for index, want in world.wants {
        arrives = if want.is_sound { has_sound } else { has_picture }
        if (want.player, want.screen) == (from.player, screen) and arrives {
          next.is_missing[index] = false
        }
      }

      if next.is_missing != bench.is_missing { best = min(best, best_from(world, next)) }
    }
  }

  for index, part in bench.crate {
    for place in 0..=3 {
      if part.input != from.plug or (place - from.place).abs() > from.plug.hops { continue }
      fed = part.outputs.map(plug => Live {
        player: from.player,
        place,
        plug,
        has_picture,
        has_sound,
      })

      var next = Bench { ..bench, live: bench.live + fed }
      _ = next.crate.remove(index)
      best = min(best, best_from(world, next))
    }
  }

  best
}

fn World.fewest_missing(self) -> List<Bool> {
  var live = List<Live>()
  for player, gear in @players {
    for plug in gear.sockets {
      live.push(Live { player, place: gear.place, plug, has_picture: true, has_sound: true })
    }
  }

  best_from(self, Bench { live, crate: @crate, taken: [], is_missing: @wants.map(_ => true) }).1
}

fn expect_sweep_matches_model(seed: u32) {
  world = draw_world(seed)
  job = world.job()
  verdict = challenge(Problem { job, catalog: Catalog(job, 100) }, Draft(job), 10_000_000)
  draft = verdict.better else Draft(job)
  expect verdict.is_final
  expect job.wish_ids().map(wish => not draft.grants(wish)) == world.fewest_missing()
}

test "the sweep alone grants the same wishes as the model" (seed: u32) {
  expect_sweep_matches_model(seed)
}

test "a leg that ends with only sound is split for the picture" {
  expect_sweep_matches_model(2606182283)
}

test "the finished hookup grants the same wishes as the model" (seed: u32) {
  world = draw_world(seed)
  job = world.job()
  plan = Plan(job, Budget { steps: 10_000_000, idle_rounds: 10 })
  expect plan.is_settled
  expect job.wishes.map(wish => not plan.hookup.grants(wish)) == world.fewest_missing()
}

fn expect_plan_matches_brute_force(small: SmallJob) {
  job = small.job()
  plan = Plan(job, Budget { ..Budget.usual_times(1), idle_rounds: 0 })
  expect plan.is_settled
  expect job.wishes.map(wish => not plan.hookup.grants(wish)) == brute_force.fewest_missing(small)
}

test "two wishes fare as well as with every adapter tried at every spot" (seed: u32) {
  expect_plan_matches_brute_force(small_job.with_long_runs(seed, wishes: 2))
}

test "four wishes fare as well as the brute force, if no adapter needs to stand between places" (
  seed: u32,
) {
  expect_plan_matches_brute_force(small_job.with_short_runs(seed, wishes: 4))
}

test "three to five wishes fare as well as the brute force, wherever the adapters stand" (
  seed: u32,
) {
  expect_plan_matches_brute_force(small_job.with_long_runs(seed, wishes: each(3, 4, 5)))
}

test "five wishes that take over ten million steps to settle match the brute force" {
  expect_plan_matches_brute_force(small_job.with_long_runs(10521, wishes: 5))
}

test "with stocked cables and passive adapters, the sweep matches the brute force" (seed: u32) {
  set_time_limit(120s)
  small = small_job.with_long_runs(seed, wishes: each(2, 3, 4)).with_stock(seed)
  job = small.job()
  verdict = challenge(Problem { job, catalog: Catalog(job, 200) }, Draft(job), 250_000_000)
  draft = verdict.better else Draft(job)
  expect verdict.is_final
  expect job.wish_ids().map(wish => not draft.grants(wish)) == brute_force.fewest_missing(small)
}

test "with stocked cables and passive adapters, the finished hookup matches the brute force" (
  seed: u32,
) {
  set_time_limit(120s)
  expect_plan_matches_brute_force(small_job.with_long_runs(seed, wishes: 3).with_stock(seed))
}

test "with slack, the hookup still matches the brute force" (seed: u32) {
  set_time_limit(120s)
  small = small_job.with_long_runs(seed, wishes: each(2, 3)).with_slack(seed)
  expect_plan_matches_brute_force(each(small, small.with_stock(seed)))
}

// The rest are about the warning that the search didn't try everything.

test "a sweep that runs out of steps doesn't call its answer final" {
  screens = List.filled_by(9, index => samples.wanted("Screen {index}", "Booth"))
  job = samples.job_of(screens + [samples.player(), samples.splitters(7)])
  expect not Plan(job, Budget { steps: 10_000, idle_rounds: 10 }).is_settled
}

// Each model of repeater makes one more chain that reaches the hall.
fn hall_with_repeaters(models: Size) -> List<Text> {
  [samples.hall_at(20)]
    + List.filled_by(models, model => samples.repeaters(1).replace("Repeater", "Model {model}"))
}

test "the lists warn if a leg has more chains than the sweep tries, and not otherwise" {
  (models, is_too_many) = each((32, false), (33, true))
  screens: List<Text> = [samples.player(), samples.wanted("A", "Hall"), samples.wanted("B", "Hall")]
  job = samples.job_of(hall_with_repeaters(models) + screens)
  budget = Budget { steps: 10_000_000, idle_rounds: 0 }
  expect Catalog(job, budget.catalog_room).is_complete
  expect is_warned_of(Plan(job, budget)) == is_too_many
}

test "the lists warn if a wish is missed because the catalog left out its chain" {
  pairs = List.filled_by(9, index => {
    "{samples.player("P{index}")}\n{samples.wanted("S{index}", "Hall", source: "P{index}")}"
  })

  job = samples.job_of(hall_with_repeaters(9) + pairs)
  cramped = Plan(job, Budget { steps: 10_000_000, idle_rounds: 0, catalog_room: 0 })
  expect cramped.shortfalls.size == 1 and is_warned_of(cramped)
  roomy = Plan(job, Budget { steps: 10_000_000, idle_rounds: 0 })
  expect roomy.shortfalls.size == 0 and not is_warned_of(roomy)
}

test "however little the search may try, it matches the model or the lists warn" (
  seed: u32,
  steps: u8,
) {
  world = draw_world(seed)
  job = world.job()
  plan = Plan(job, Budget { steps, idle_rounds: 0, catalog_room: 0 })
  expect is_warned_of(plan)
    or job.wishes.map(wish => not plan.hookup.grants(wish)) == world.fewest_missing()
}

test "however little the search may try with stock, it matches or the lists warn" (seed: u32) {
  small = small_job.with_long_runs(seed, wishes: 3).with_stock(seed)
  job = small.job()
  (steps, catalog_room) = each((300, 200), (3000, 200), (100_000, 1))
  plan = Plan(job, Budget { steps, idle_rounds: 0, catalog_room })
  expect is_warned_of(plan)
    or job.wishes.map(wish => not plan.hookup.grants(wish)) == brute_force.fewest_missing(small)
}

test "however soon the catalog and the search have to hurry, it matches or the lists warn" (
  seed: u32,
) {
  set_time_limit(120s)
  small = small_job.with_long_runs(seed, wishes: 3).with_stock(seed)
  job = small.job()
  (catalog_steps, pass_steps) = each((0, 100_000), (2000, 100_000), (100_000, 0), (100_000, 3000))
  plan = Plan(job, Budget { steps: 1_000_000, idle_rounds: 0, catalog_steps, pass_steps })
  expect is_warned_of(plan)
    or job.wishes.map(wish => not plan.hookup.grants(wish)) == brute_force.fewest_missing(small)
}
