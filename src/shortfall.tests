import ./brute_force
import ./budget { Budget }
import ./lists_reader { is_warned_of }
import ./plan { Plan }
import ./samples { extenders, hall_at, job_of, player, repeaters, splitters, vga, wanted }
import ./small_job { Bundle, Lead, Signals, SmallJob, Want, lead_name }

fn reasons(parts: [Text]) -> List<Text> {
  plan = Plan(job_of(parts), Budget { steps: 1_000_000, idle_rounds: 10 })
  plan.shortfalls.map(shortfall => shortfall.reason)
}

test "a socket that can't carry the content" {
  expect reasons([player(), "device Old: Booth\nin: {vga}", "wish Player -> Old: sound"])
    == ["Old has no suitable in socket for sound"]
  expect reasons(["device Radio: Booth\nout: XLR/line", wanted("TV", "Booth", source: "Radio")])
    == ["Radio has no suitable out socket for picture"]
}

test "a missing distance" {
  expect reasons([player(), wanted("TV", "Hal")]) == ["no listed distances lead from Booth to Hal"]
}

test "a missing converter" {
  expect reasons([player(), wanted("Old", "Booth", vga)])
    == ["nothing in the crate takes picture from HDMI/digital to VGA/analog"]
}

test "an output that's too far" {
  expect reasons([hall_at(31), player(), wanted("TV", "Hall"), repeaters(2)])
    == ["it's 31 m away, and the longest chain reaches 30 m"]
}

test "two sources for one socket" {
  expect reasons([player(), player("Loop"), wanted("TV", "Booth"), "wish Loop -> TV: picture"])
    == ["every suitable in socket of TV is taken"]
}

test "a crate with no splitter" {
  expect reasons([player(), wanted("A", "Booth"), wanted("B", "Booth")])[0]
    .starts_with("other wishes")
}

test "a shortage names only what has run out" {
  expect reasons([
    hall_at(80),
    "distance Booth -- Apse: 80 m",
    player(),
    wanted("A", "Hall"),
    wanted("B", "Apse"),
    extenders(1),
    splitters(1),
  ]) == ["the crate is short of 1 × Sender and 1 × Receiver"]
}

test "a shortage names cables after adapters, in the order of the stock lines and shortest first" {
  expect reasons([
    "stock VGA/analog: 1 × 1 m\nstock HDMI/digital: 1 × 10 m, 1 × 1 m",
    hall_at(12),
    player("Film") + "\n" + wanted("A", "Hall", vga, source: "Film"),
    player("Loop") + "\n" + wanted("B", "Hall", vga, source: "Loop"),
    repeaters(2),
    samples.converters(1),
  ])
    == [
      "the crate is short of 1 × Converter and 1 × 1 m VGA/analog cable"
        + " and 1 × 1 m HDMI/digital cable and 1 × 10 m HDMI/digital cable",
    ]
}

test "an output isn't called taken if one more cable would free its socket" {
  expect reasons([
    "stock VGA/analog: 0 × 2 m",
    "{player()}\nout: {vga}",
    player("Loop"),
    "device TV: Booth\nin: {samples.hdmi}\nin: {vga}",
    "wish Player -> TV: picture\nwish Loop -> TV: picture",
  ]) == ["the crate is short of 1 × 2 m VGA/analog cable"]
}

test "nothing takes a picture if the crate has no cable for it, and no listed one would do" {
  (stock, place) = each(("3 × 11 m", "Booth"), ("0 × 2 m, 3 × 11 m", "Hall"))
  expect reasons(["stock HDMI/digital: {stock}", hall_at(3), player(), wanted("TV", place)])
    == ["nothing in the crate takes picture from HDMI/digital to HDMI/digital"]
}

test "a listed cable that would do is named, even if the crate has none of its kind to use" {
  expect reasons(["stock HDMI/digital: 0 × 2 m, 3 × 11 m", player(), wanted("TV", "Booth")])
    == ["the crate is short of 1 × 2 m HDMI/digital cable"]
}

fn names_of(leads: [Size]) -> Text { Set.of(leads).map(lead => lead_name(lead)).join(" or ") }

// Returns the reason that's due if the wish couldn't be connected even with the crate to itself.
fn reason_alone(small: SmallJob, want: Want, is_settled: Bool) -> Text? {
  signals = want.signals.words()
  (firsts, lasts) = (small.first_leads(want), small.last_leads(want))
  (from, to) = (small.gear[want.from.gear].place, small.gear[want.to.gear].place)
  if firsts.is_empty() {
    return "D{want.from.gear} has no suitable out socket for {signals}"
  }

  if lasts.is_empty() {
    return "D{want.to.gear} has no suitable in socket for {signals}"
  }

  gap = small.gap(want) else return "no listed distances lead from P{from} to P{to}"
  reach = small.longest_row(want)
    else return "nothing in the crate takes {signals} from {names_of(firsts)} to {names_of(lasts)}"
  if reach >= gap { return none }
  hedge = if is_settled { "" } else { " that was found" }
  "it's {small.metres(gap)} away, and the longest chain{hedge} reaches {small.metres(reach)}"
}

// Returns the job with a fresh crate, and only the sockets that the hookup left empty.
fn with_empty_sockets(small: SmallJob, hookup: Hookup) -> SmallJob {
  var rest = copy small
  rest.leads.push(Lead { carries: Signals { picture: false, sound: false }, limit: 0 })
  blocked = rest.leads.size - 1
  for cable in hookup.cables {
    if edit rest.gear.get(Int(cable.from.node)) is some(gear) {
      gear.outputs[cable.from.socket] = blocked
    }

    if edit rest.gear.get(Int(cable.to.node)) is some(gear) {
      gear.inputs[cable.to.socket] = blocked
    }
  }

  rest
}

// Adds what a reason says that the crate is short of.
fn topped_up(small: SmallJob, lacking: Str) -> SmallJob {
  var more = copy small
  for item in lacking.split_text(" and ") {
    (digits, some(name)) = item.cut_text(" × ") else panic("a shortage is a count and a name")
    count = digits.to_int() else panic("a count is a number")
    expect count > 0
    if name.strip_prefix("A")?.to_int() is some(index) {
      more.crate[index].count += count
      continue
    }

    var matches = 0
    for index, edit lead in more.leads {
      for edit bundle in lead.bundles {
        if name != "{small.metres(bundle.length)} {lead_name(index)} cable" { continue }
        bundle.count += count
        matches += 1
      }
    }

    expect matches == 1
  }

  more
}

fn with_ample_cables(small: SmallJob) -> SmallJob {
  var more = copy small
  for edit lead in more.leads {
    lead.bundles = lead.bundles.map(bundle => Bundle { ..bundle, count: brute_force.ample })
  }

  more
}

// How two of the reasons are worded without the warning, and with it.
const facts: (Text, Text) = ("the crate is short of ", "no splitter in the crate gets around that")

const hedges: (Text, Text) =
  ("the hookup that was found is short of ", "no way around that was found")

// `granted` is the wishes that the plan connects.
fn expect_true_reason(small: SmallJob, plan: Plan, granted: [Want], want: Want, reason: Str) {
  all_of_them = SmallJob { ..with_ample_cables(small), wants: granted + [want] }
  lacks_only_cables = small.leads.any(lead => not lead.bundles.is_empty())
    and not brute_force.fewest_missing(all_of_them).has(true)
  if not lacks_only_cables and reason_alone(small, want, plan.is_settled) is some(due) {
    expect reason == due
    return
  }

  rest = with_empty_sockets(with_ample_cables(small), plan.hookup)
  (short_of, no_way_around) = if plan.is_settled { facts } else { hedges }
  if lacks_only_cables {
    expect reason.starts_with(short_of)
    expect reason.split_text(" and ").all(item => item.ends_with(" cable"))
  }

  if rest.last_leads(want).is_empty() and not lacks_only_cables {
    expect reason == "every suitable in socket of D{want.to.gear} is taken"
  } else if reason.strip_prefix(short_of) is some(lacking) {
    more = SmallJob { ..topped_up(small, lacking), wants: granted + [want] }
    expect not brute_force.fewest_missing(more).has(true)
  } else {
    expect reason == "other wishes take the sockets that it needs, and {no_way_around}"
    expect reason_alone(rest, want, plan.is_settled) is not none
  }
}

fn expect_true_reasons(small: SmallJob) {
  job = small.job()
  plan = Plan(job, Budget { steps: 10_000_000, idle_rounds: 0 })
  want_of = Map.of_pairs(List.filled_by(job.wishes.size, at => (job.wishes[at], small.wants[at])))
  granted = job.wishes.filter(wish => plan.hookup.grants(wish)).map(wish => want_of[wish])
  for shortfall in plan.shortfalls {
    expect_true_reason(small, plan, granted, want_of[shortfall.wish], shortfall.reason)
  }
}

test "each reason is true, and what the crate is short of would connect the wish" (seed: u32) {
  set_time_limit(120s)
  expect_true_reasons(
    each(small_job.with_long_runs(seed, wishes: 3), small_job.with_short_runs(seed, wishes: 4))
  )
}

test "with stocked cables, each reason is true, and a lack of those is never blamed on sockets" (
  seed: u32,
) {
  set_time_limit(120s)
  expect_true_reasons(small_job.with_long_runs(seed, wishes: each(2, 3)).with_stock(seed))
}

test "with slack, each reason is true, and what the crate is short of would connect the wish" (
  seed: u32,
) {
  set_time_limit(120s)
  small = small_job.with_long_runs(seed, wishes: 3).with_slack(seed)
  expect_true_reasons(each(small, small.with_stock(seed)))
}

// Returns the job with just the connected wishes and one more.
fn with_only(small: SmallJob, plan: Plan, added: Wish) -> SmallJob {
  job = plan.hookup.job
  kept = job.wish_ids().filter(id => job.wishes[id] == added or plan.hookup.grants(job.wishes[id]))
  SmallJob { ..small, wants: kept.map(id => small.wants[Int(id)]) }
}

test "however little the search may try, the crate is only blamed if it's at fault" (seed: u32) {
  set_time_limit(120s)
  plain = small_job.with_long_runs(seed, wishes: 3)
  small = each(plain, plain.with_stock(seed))
  job = small.job()
  plan = Plan(job, Budget { steps: each(0, 3000, 1_000_000), idle_rounds: 0 })
  for shortfall in plan.shortfalls {
    is_fact = shortfall.reason.contains(facts.0) or shortfall.reason.contains(facts.1)
    expect not (is_fact and is_warned_of(plan))
    expect is_warned_of(plan) or not shortfall.reason.contains("was found")
    if is_fact {
      expect brute_force.fewest_missing(with_only(small, plan, shortfall.wish)).has(true)
    }
  }
}

test "a shortage that was worked out in a hurry would connect the wish too" (seed: u32) {
  set_time_limit(120s)
  small = small_job.with_long_runs(seed, wishes: 3).with_stock(seed)
  job = small.job()
  plan = Plan(job, Budget { steps: 1_000_000, idle_rounds: 0, pass_steps: each(300, 3000) })
  for shortfall in plan.shortfalls {
    lacking = shortfall.reason.cut_text(" is short of ").1 else continue
    more = topped_up(with_only(small, plan, shortfall.wish), lacking)
    expect not brute_force.fewest_missing(more).has(true)
  }
}

fn expect_honest_reaches(small: SmallJob, budget: Budget) {
  job = small.job()
  plan = Plan(job, budget)
  for shortfall in plan.shortfalls {
    want = small.wants[job.wishes.find(shortfall.wish) else panic("it's one of the job's wishes")]
    if not shortfall.reason.contains("longest chain") { continue }
    (some(gap), some(reach)) = (small.gap(want), small.longest_row(want))
      else panic("a reach is only given if there's a way and a chain")
    opening = "it's {small.metres(gap)} away, and the longest chain"
    if shortfall.reason.contains("the longest chain reaches") {
      expect shortfall.reason == "{opening} reaches {small.metres(reach)}"
      expect not is_warned_of(plan)
    } else {
      found = List.filled_by(min(reach + 1, gap), steps => small.metres(steps))
      expect found.any(length => shortfall.reason == "{opening} that was found reaches {length}")
      expect is_warned_of(plan)
    }
  }
}

test "a reach is the farthest that any chain gets, or is hedged under the warning" (seed: u32) {
  (steps, catalog_room) = each((100_000, 0), (100_000, 1000), (0, 1000))
  expect_honest_reaches(small_job.with_many_chains(seed), Budget {
    steps,
    idle_rounds: 0,
    catalog_room,
  })
}

test "with stocked cables and passive adapters, a reach is the farthest there is, or is hedged" (
  seed: u32,
) {
  set_time_limit(120s)
  many = small_job.with_many_chains(seed)
  small = SmallJob { ..many, crate: many.crate[..5] }.with_stock(seed)
  expect_honest_reaches(small, Budget {
    steps: 100_000,
    idle_rounds: 0,
    catalog_room: each(0, 1000),
  })
}

test "with slack, a reach is the farthest that any chain gets, or is hedged" (seed: u32) {
  set_time_limit(120s)
  many = small_job.with_many_chains(seed).with_slack(seed)
  small = each(many, SmallJob { ..many, crate: many.crate[..5] }.with_stock(seed))
  expect_honest_reaches(small, Budget { steps: 100_000, idle_rounds: 0, catalog_room: 1000 })
}

test "a reach is hedged where a cramped catalog leaves out the longest chain" {
  budget = Budget { steps: 100_000, idle_rounds: 0, catalog_room: 0 }
  expect_honest_reaches(small_job.with_many_chains(each(24, 106, 216)), budget)
}

// Writes a row of adapters, one of each, from each kind of cable to the next.
fn row(kinds: Str, model: Int = 0) -> List<Text> {
  names = kinds.words().list()
  List.filled_by(names.size - 1, at => {
    "adapter {names[at]} to {names[at + 1]} {model}: 1\nin: K/{names[at]}\nout: K/{names[at + 1]}"
  })
}

// The fork fits from 8 m to 12 m along the run. At either end of that, the first four chains that
// reach all take the one `p to q`, which the last wish needs. Only a chain that the first wish has
// used up is taut in between, so that spot isn't tried until the shortage is worked out.
fn job_with_a_hidden_spot() -> List<Text> {
  var parts: List<Text> = [
    hall_at(20),
    "device Loop: Booth\nout: K/source\ndevice Monitor: Booth\nin: K/fork",
    "device Film: Booth\nout: K/source",
    "device Left: Hall\nin: K/left\ndevice Right: Hall\nin: K/right",
    "adapter Fork: 1\nin: K/fork\nout on: K/on\nout off: K/off",
    "wish Loop -> Monitor: picture\nwish Film -> Left: picture\nwish Film -> Right: picture",
  ]

  for kind in "source fork on off left right p q a1 a2 a3 b1 b2 b3".words() {
    parts.push("cable K/{kind}: picture, 0 m")
  }

  for kind in ["a12", "b12", "u8", "v8", "t10", "w20", "z20"] {
    parts.push("cable K/{kind}: picture, {kind[1..]} m")
  }

  parts += row("source a12 a1 a2 a3 fork") + row("on b12 b1 b2 b3 left") + row("off w20 p q right")
  parts += row("source t10 fork") + row("source u8 p") + row("on v8 p") + row("q z20 left")
  for model in 0..4 { parts += row("q fork", model) + row("q left", model) }
  parts
}

test "a wish that turns out to lack nothing is connected" {
  expect Plan(job_of(job_with_a_hidden_spot()), Budget { steps: 0, idle_rounds: 0 }).shortfalls
    == []
}
