// Compares the hunts with a model that tries every cable of the crate in every place of a row.
import random
import ./job_file

// `is_joined` says whether a passive adapter joins a cable to the one before it.
data Row { job: Job, kinds: List<KindId>, is_joined: List<Bool> }

// The last kind is made to length.
fn draw_row(edit rng: random.Rng, slack: Metres) -> Row {
  var text = "slack: {slack} m\n"
  for kind in 0..3 {
    text.add("cable K/{kind}: picture, {rng.between(3, 12)} m\n")
    lots = rng.sample([0, 1, 2, 3, 5, 7, 10], 3).map(length => "{rng.below(4)} × {length} m")
    if kind < 2 { text.add("stock K/{kind}: {lots.join(", ")}\n") }
  }

  size = rng.between(1, 5)
  Row {
    job: job_file.parse(text),
    kinds: List.filled_by(size, _ => KindId([0, 0, 0, 1, 2][rng.below(5)])),
    is_joined: List.filled_by(size, index => index > 0 and rng.chance(0.4)),
  }
}

fn Row.cabling(self) -> Cabling? {
  var cabling = try bare_cable(@job, @kinds[0])
  for index in 1..@kinds.size {
    cabling = try cabling.extended(@job, @is_joined[index], @kinds[index])
  }

  cabling
}

// Returns how far the row reaches with these cables, if it's within its limits.
fn Row.reach_with(self, lots: [LotId?]) -> Metres? {
  var reach: Metres = 0, start = 0
  for end in 1..=@kinds.size {
    if @is_joined.get(end) == true { continue }
    limit = try @kinds[start..end].map(kind => Metres(@job.kinds[kind].limit)).min()
    total =
      lots[start..end].sum(lot => if lot is some(id) { Metres(@job.lots[id].length) } else { 0 })
    if total > limit { return none }
    var wholes = lots[start..end].filter_map(lot => lot.map(id => Metres(@job.lots[id].length)))
    if lots[start..end].has(none) { wholes.push(limit - total) }
    reach += wholes.sum(whole => if whole > @job.slack { whole - @job.slack } else { 0 })
    start = end
  }

  reach
}

// Returns every way to cable the rest of the row.
fn Row.ways(self, chosen: List<LotId?>) -> List<Fit> {
  kind = @kinds.get(chosen.size) else {
    reach = @reach_with(chosen) else return []
    var picks = List<Pick>()
    for index, lot in chosen {
      is_joined = @is_joined[index] or @is_joined.get(index + 1) == true
      if lot is some(id) { picks.push(Pick { lot: id, is_joined }) }
    }

    return [Fit { picks, reach }]
  }

  if Int(kind) == 2 { return @ways(chosen + [none]) }
  var ways = List<Fit>()
  for id: LotId, lot in @job.lots {
    if lot.kind == kind and chosen.count(other => other == id) < lot.count {
      ways += @ways(chosen + [some(id)])
    }
  }

  ways
}

fn Row.fits(self, goal: Goal, distance: Metres) -> List<Fit> {
  hunt = (@cabling() else return []).hunt(@job, Shelf(@job), goal, distance)
  expect not hunt.is_cut_short
  for fit in hunt.fits {
    var rest = Shelf(@job)
    for pick in fit.picks { rest.reserve(pick) }
    expect fit.reach >= distance and rest.lack_count(@job) == 0
  }

  hunt.fits
}

fn expect_hunts_match_model(seed: u32, slack: Metres = 0) {
  var rng = random.new(seed)
  row = draw_row(edit rng, slack)
  distance = Metres(rng.below(4 * row.kinds.size + 1))
  ways = row.ways([]).filter(way => way.reach >= distance)
  expect row.fits(:farthest, distance).last()?.reach == ways.map(way => way.reach).max()

  (orders, mixes) = (row.fits(:every_order, distance), row.fits(:every_mix, distance))
  thriftiest = row.fits(:thriftiest([]), distance)
  expect thriftiest.is_empty() == ways.is_empty()
  for way in ways {
    expect orders.has(way) and mixes.any(fit => fit.reach == way.reach)
    expect thriftiest.any(fit => needs_no_more(row.job, fit.picks, way.picks))
  }
}

test "each hunt finds what the model does" (seed: u32) { expect_hunts_match_model(seed) }

test "with slack, each hunt finds what the model does" (seed: u32) {
  expect_hunts_match_model(seed, each(0.5, 1, 2.5, 4))
}

test "however a row is picked, its reach is between the least and the most" (seed: u32) {
  var rng = random.new(seed)
  row = draw_row(edit rng, each(0, 0.5, 2.5))
  cabling = row.cabling() else return
  expect row.ways([]).all(way => cabling.least_reach <= way.reach <= cabling.reach)
}

test "a hunt that stops early says so" {
  job = job_file.parse("cable K/a: picture, 9 m\nstock K/a: 1 × 1 m, 1 × 2 m, 1 × 3 m")
  cable = bare_cable(job, KindId(0)) else panic("some lengths are within the limit")
  (most, is_cut_short) = each((2, true), (3, false))
  expect cable.hunt(job, Shelf(job), :every_mix, 0, most).is_cut_short == is_cut_short
}

test "a short cable's place isn't filled with the long one that another place needs" {
  expect_hunts_match_model(137640354)
}
