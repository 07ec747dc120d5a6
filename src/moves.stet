// Finds the ways to add one wish to a draft.
import ./budget {
  Budget, Meter, spots_in_a_hurry, steps_per_hunt, steps_per_sorted_spot, steps_per_stocked_length,
  tries_in_a_hurry,
}
import ./cabling { Fit, Goal }
import ./chains { Chain, Crate }
import ./draft { Draft, Leg, LegId, Move, Origin, Problem, Split, Target }
import ./job { Adapter, AdapterId, Content, Job, KindId, Wish }
import ./shelf { Pick, lengths_of }
import ./site { Metres, PlaceId, Site, Spot }

// Where a new fork is tried. `taut` adds several times as many spots as there are likely ones.
// `all` adds the detours, which are no use to the fork's own legs, but might be to a later wish.
pub type Spots = likely | taut | all

// How widely to look, and what the looking has come to so far.
pub data Effort {
  // The most chains to try for each leg.
  breadth: Int = 4,
  spots: Spots = :taut,
  // Whether to try all the ways to pick stocked cables that could matter, and not just a few.
  tries_all_picks: Bool = false,
  // No more moves are looked for once this is spent.
  meter: Meter,
  // In a hurry, only the likeliest moves are tried, and the likeliest of those first.
  is_hurried: Bool = false,
  // How many steps each wish gets in a hurry.
  hurried_steps: Int = 0,
  // This is true once a move may have been passed over, for lack of breadth or of steps.
  has_skipped_moves: Bool = false,
}

pub fn Effort.for_passes(budget: Budget, job: Job) -> Effort {
  Effort { meter: budget.for_passes(job), hurried_steps: budget.per_hurried_wish(job) }
}

pub fn Effort.must_hurry(self) -> Bool { @is_hurried or @meter.is_spent() }

pub fn Effort.in_a_hurry(self) -> Effort {
  Effort { breadth: 1, spots: :likely, meter: Meter(@hurried_steps), is_hurried: true }
}

// An out socket where a leg may start.
data Outlet { origin: Origin, kind: KindId, spot: Spot }

// An in socket where a leg may end, and what the leg has to bring it.
data Inlet { target: Target, kind: KindId, spot: Spot, content: Content }

fn legs_between(
  problem: Problem,
  outlet: Outlet,
  inlet: Inlet,
  crate: Crate,
  edit effort: Effort,
) -> List<Leg> {
  effort.meter.charge(1)
  way = problem.job.site.distance(outlet.spot, inlet.spot) else return []
  var legs = List<Leg>(), tried = 0
  for id in problem.catalog.between(outlet.kind, inlet.kind) {
    effort.meter.charge(1)
    chain = problem.chain(id)
    if not (chain.suits(way, inlet.content) and chain.is_in(crate)) { continue }
    var pickings = List<List<Pick>>()
    if chain.is_stocked() {
      pickings = ways_to_pick(problem, chain, way, legs, crate, edit effort)
      if pickings.is_empty() { continue }
    }

    if tried == effort.breadth {
      effort.has_skipped_moves = true
      break
    }

    tried += 1
    leg = Leg { origin: outlet.origin, chain: id, target: inlet.target, way }
    if pickings.is_empty() { legs.push(leg) }
    for picks in take pickings { legs.push(Leg { ..leg, picks }) }

    // Where a bare cable will do, every adapter is a waste, unless it spares a scarce cable.
    if chain.uses.is_empty() and not (chain.is_stocked() and effort.tries_all_picks) { break }
    if effort.is_hurried { break }
  }

  legs
}

// How many ways to pick one chain's cables are tried, unless all of them are.
const few_picks = 2

// Returns the ways to pick a chain's cables that none of the `found` legs makes a waste.
fn ways_to_pick(
  problem: Problem,
  chain: Chain,
  way: Metres,
  found: [Leg],
  crate: Crate,
  edit effort: Effort,
) -> List<List<Pick>> {
  shelf = crate.cables
  if not (shelf.can_order or (chain.reach is some(reach) and way <= reach)) { return [] }
  effort.meter.charge(found.size)
  rivals = found.filter_map(leg => {
    other = problem.chain(leg.chain)
    is_rival = other.uses_no_more_than(chain) and other.carries.includes(chain.carries)
    if is_rival { some(leg.picks) } else { none }
  })

  if not (effort.tries_all_picks or rivals.is_empty()) { return [] }
  var most = effort.breadth
  if not (effort.tries_all_picks or shelf.can_order) { most = min(most, few_picks) }
  fits = fits_of(problem, chain, crate, :thriftiest(rivals), way, most, edit effort)
  pickings = fits.map(fit => fit.picks)
  if not shelf.can_order { return pickings }

  // Any of them would serve, since no other leg is left without.
  pickings.sorted_by(picks => shelf.lack_count_with(problem.job, picks)).first_items(1)
}

fn fits_of(
  problem: Problem,
  chain: Chain,
  crate: Crate,
  take goal: Goal,
  way: Metres,
  most: Int,
  edit effort: Effort,
) -> List<Fit> {
  if effort.meter.is_spent() {
    effort.has_skipped_moves = true
    return []
  }

  var most_steps = effort.meter.left()
  if effort.is_hurried {
    most_steps = min(most_steps, chain.cabling.steps_for(tries_in_a_hurry))
  }

  hunt = chain.cabling.hunt(problem.job, crate.cables, goal, way, most, most_steps)
  effort.meter.charge(steps_per_hunt + hunt.meter.used)
  if hunt.is_cut_short { effort.has_skipped_moves = true }
  hunt.fits
}

// `carriers` are the legs that bring what the wish asks for.
fn free_outlets(job: Job, draft: Draft, wish: Wish, carriers: [LegId]) -> List<Outlet> {
  taken = Set.of(draft.legs.map(leg => leg.origin))
  source = wish.source.device
  var outlets = List<Outlet>()
  for socket, output in source.outputs {
    origin = Origin.source(source, socket)
    if wish.source.allows(source, socket) and not taken.has(origin) {
      outlets.push(Outlet { origin, kind: output.kind, spot: job.spot_of(source) })
    }
  }

  for feed in carriers {
    :fork(id, spot) = feed.target else continue
    adapter = job.adapters[id]
    for socket in adapter.distinct_outputs(each => not taken.has(:fork(feed, each))) {
      outlets.push(Outlet { origin: :fork(feed, socket), kind: adapter.outputs[socket].kind, spot })
    }
  }

  outlets
}

fn free_inlets(job: Job, draft: Draft, wish: Wish) -> List<Inlet> {
  output = wish.output.device
  spot = job.spot_of(output)
  var inlets = List<Inlet>()
  for socket, input in output.inputs {
    target = Target.output(output, socket)
    if wish.output.allows(output, socket) and not draft.has_leg_to(target) {
      inlets.push(Inlet { target, kind: input.kind, spot, content: wish.content })
    }
  }

  inlets
}

// Visits each move that grants the wish, and takes no other wish away. The visitor is lent the
// effort, for any looking of its own.
pub fn each_move<E>(
  problem: Problem,
  draft: Draft,
  wish: Wish,
  edit effort: Effort,
  visit: fn(Move, edit Effort) fails E,
) {
  var carriers = List<LegId>()
  for id: LegId, leg in draft.legs {
    effort.meter.charge(1 + draft.depth(id))
    if not draft.brings(problem, id, wish) { continue }
    carriers.push(id)
    if leg.target is :output(device, socket) and wish.output.allows(device, socket) {
      visit(:share(id), edit effort)
    }
  }

  job = problem.job
  outlets = free_outlets(job, draft, wish, carriers)
  loads = draft.loads(job)
  for inlet in free_inlets(job, draft, wish) {
    for outlet in outlets {
      for leg in legs_between(problem, outlet, inlet, draft.crate, edit effort) {
        visit(:extend(leg), edit effort)
      }
    }

    // A leg that loses the picture or the sound on its way can still be split before it does.
    var cuts = List.filled_by(draft.legs.size, index => LegId(index))
    cuts.retain(id => draft.offers(problem, draft.legs[id].origin, wish))
    if effort.is_hurried {
      cuts.sort_by_int(id => branch_length(job, draft, id, inlet.spot))
    }

    for id in cuts {
      if effort.meter.is_spent() {
        effort.has_skipped_moves = true
        return
      }

      load = loads[id] else panic("every leg serves a wish")
      each_split(problem, cut_out(problem, draft, id, load), inlet, edit effort, visit)
    }
  }
}

// Returns the centimetres from one spot to each of some others, added up.
fn total_length(site: Site, from: Spot, others: [Spot]) -> Int {
  others.sum(other => site.distance(from, other)?.units else 0)
}

// Returns twice the length of a branch from the nearest point of a leg, if the site has no loops.
fn branch_length(job: Job, draft: Draft, leg: LegId, to: Spot) -> Int {
  ends = [draft.spot_of(job, leg.origin), leg.target.spot(job)]
  total_length(job.site, to, ends) - leg.way.units
}

// A leg that's been taken out to make room for a fork, and the crate with its adapters put back.
data Cut { leg: LegId, outlet: Outlet, inlet: Inlet, crate: Crate, new_feed: LegId }

fn cut_out(problem: Problem, draft: Draft, leg: LegId, load: Content) -> Cut {
  job = problem.job
  chain = problem.chain(leg.chain)
  var crate = draft.crate
  draft.legs[leg].return_chain(problem, edit crate)
  Cut {
    leg,
    outlet: Outlet { origin: leg.origin, kind: chain.start, spot: draft.spot_of(job, leg.origin) },
    inlet: Inlet { target: leg.target, kind: chain.end, spot: leg.target.spot(job), content: load },
    crate,
    new_feed: draft.next_leg(),
  }
}

// Most forks can stand at a named place, or where one cable at full length ends, on the way between
// two of the three spots that they join.
fn likely_spots(job: Job, cut: Cut, inlet: Inlet, edit effort: Effort) -> List<Spot> {
  var spots = List.filled_by(job.site.places.size, place => Spot.at(PlaceId(place)))
  ends = [
    (cut.outlet.spot, cut.outlet.kind),
    (cut.inlet.spot, cut.inlet.kind),
    (inlet.spot, inlet.kind),
  ]

  anchors = [cut.outlet.spot, cut.inlet.spot, inlet.spot]
  for (from, kind) in ends {
    for reach in full_reaches(job, kind, edit effort) {
      for to in anchors {
        if to != from and job.site.distance(from, to) is some(way) and way > reach {
          spots.push_unique(job.site.spot_along(from, to, reach))
        }
      }
    }
  }

  if effort.is_hurried {
    effort.meter.charge(steps_per_sorted_spot * spots.size)
    spots.retain(spot => job.site.distance(spot, cut.outlet.spot) is not none)
    spots.sort_by_int(spot => total_length(job.site, spot, anchors))
    spots.truncate(spots_in_a_hurry)
  }

  spots
}

fn full_reaches(job: Job, kind: KindId, edit effort: Effort) -> List<Metres> {
  lengths = lengths_of(job, kind) else return [job.reach_of(kind.limit)]
  effort.meter.charge(steps_per_stocked_length * (lengths.last + 1 - lengths.first))
  job.lots[lengths.first..lengths.last + 1].map(lot => job.reach_of(lot.length))
}

// One of the three spots that a fork joins, and how far each chain between them could reach.
data Tether { anchor: Spot, reaches: List<Metres> }

fn Tether.way_to(self, site: Site, spot: Spot) -> Metres {
  site.distance(@anchor, spot) else panic("a spot within reach is joined to the anchor")
}

// A fork that fits anywhere on a run can slide along it, until it comes to a named place or one of
// its chains is taut. So for one fork, these spots and the places stand for every centimetre.
fn taut_spots(site: Site, tethers: [Tether], wanted: Spots) -> List<Spot> {
  if tethers.any(tether => tether.reaches.is_empty()) { return [] }
  var spots = tethers.flat_map(tether => site.spots_at(tether.anchor, tether.reaches))
  spots.retain(spot => is_within_reach(site, tethers, spot))
  if wanted != :all { spots.retain(spot => not is_detour(site, tethers, spot)) }
  spots
}

fn is_within_reach(site: Site, tethers: [Tether], spot: Spot) -> Bool {
  tethers.all(tether => {
    site.distance(tether.anchor, spot) is some(way) and tether.reaches.any(reach => way <= reach)
  })
}

// Whether a step to one side would shorten all of the fork's legs.
fn is_detour(site: Site, tethers: [Tether], spot: Spot) -> Bool {
  :on(run, offset) = spot else return false
  [run.spot_at(offset - 0.01), run.spot_at(offset + 0.01)].any(beside => {
    tethers.all(tether => tether.way_to(site, beside) < tether.way_to(site, spot))
  })
}

fn reaches_between(
  problem: Problem,
  start: KindId,
  end: KindId,
  crate: Crate,
  edit effort: Effort,
) -> List<Metres> {
  var reaches = Set<Metres>()
  for id in problem.catalog.between(start, end) {
    effort.meter.charge(1)
    chain = problem.chain(id)
    if not chain.is_in(crate) { continue }
    if not chain.is_stocked() {
      _ = reaches.add(chain.cabling.reach)
      continue
    }

    goal: Goal = if effort.tries_all_picks { :every_mix } else { :farthest }
    fits = fits_of(problem, chain, crate, goal, 0, Int.max_value(), edit effort)
    for fit in if effort.tries_all_picks { fits[..] } else { fits.last_items(1) } {
      _ = reaches.add(fit.reach)
    }
  }

  reaches.keys()
}

// Returns the taut spots for each way to join a fork to both ends of the cut and to the inlet.
fn Cut.taut_spots(
  self,
  problem: Problem,
  inlet: Inlet,
  id: AdapterId,
  crate: Crate,
  edit effort: Effort,
) -> List<Spot> {
  fork = problem.job.adapters[id]
  problem.catalog.output_pairs[id].flat_map(((onward, aside)) => {
    sides = [
      (@outlet.spot, @outlet.kind, fork.input.kind),
      (@inlet.spot, fork.outputs[onward].kind, @inlet.kind),
      (inlet.spot, fork.outputs[aside].kind, inlet.kind),
    ]

    tethers = sides.map(((anchor, start, end)) => {
      Tether { anchor, reaches: reaches_between(problem, start, end, crate, edit effort) }
    })

    taut_spots(problem.job.site, tethers, effort.spots)
  })
}

fn each_split<E>(
  problem: Problem,
  cut: Cut,
  inlet: Inlet,
  edit effort: Effort,
  visit: fn(Move, edit Effort) fails E,
) {
  var likely = List<Spot>()
  content = cut.inlet.content.plus(inlet.content)
  var crate = copy cut.crate
  for id: AdapterId, adapter in problem.job.adapters {
    if adapter.outputs.size < 2 or crate.adapters[id] == 0 { continue }
    if likely.is_empty() { likely = likely_spots(problem.job, cut, inlet, edit effort) }
    pairs = problem.catalog.output_pairs[id]
    crate.adapters[id] -= 1
    var spots = copy likely
    if effort.spots != :likely {
      spots = Set.of(spots + cut.taut_spots(problem, inlet, id, crate, edit effort)).keys()
    }

    for spot in spots {
      if effort.meter.is_spent() {
        effort.has_skipped_moves = true
        break
      }

      fork = Inlet { target: :fork(id, spot), kind: adapter.input.kind, spot, content }
      for (onward, aside) in pairs {
        gaps = [
          (cut.outlet, fork),
          (cut.fork_outlet(adapter, spot, onward), cut.inlet),
          (cut.fork_outlet(adapter, spot, aside), inlet),
        ]

        each_trio(problem, gaps, edit crate, edit effort, (feed, rest, branch, edit lent) => {
          visit(:split(Split { cut: cut.leg, feed, rest, branch }), edit lent)
        })
      }
    }

    crate.adapters[id] += 1
  }
}

fn Cut.fork_outlet(self, adapter: Adapter, spot: Spot, socket: Size) -> Outlet {
  Outlet { origin: :fork(@new_feed, socket), kind: adapter.outputs[socket].kind, spot }
}

// Visits each way to bridge three gaps out of one crate, which it leaves as it was.
fn each_trio<E>(
  problem: Problem,
  gaps: [(Outlet, Inlet); 3],
  edit crate: Crate,
  edit effort: Effort,
  visit: fn(Leg, Leg, Leg, edit Effort) fails E,
) {
  for first in legs_between(problem, gaps[0].0, gaps[0].1, crate, edit effort) {
    first.take_chain(problem, edit crate)
    for second in legs_between(problem, gaps[1].0, gaps[1].1, crate, edit effort) {
      second.take_chain(problem, edit crate)
      for third in legs_between(problem, gaps[2].0, gaps[2].1, crate, edit effort) {
        visit(first, second, third, edit effort)
      }

      second.return_chain(problem, edit crate)
    }

    first.return_chain(problem, edit crate)
  }
}
