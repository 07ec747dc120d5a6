// Finds a spot for each of a draft's adapters, and a cable from the crate for each stocked one.
import ./budget { Meter, fits_in_a_hurry, steps_per_laid_cable, tries_in_a_hurry }
import ./chains { Link }
import ./draft { Draft, Leg, LegId, Problem }
import ./job { Job, KindId, LotId }
import ./shelf { Pick, Shelf }
import ./site { Metres, Spot, Stop }

// Returns one cable's part of a distance, in whole metres, if it and the later ones are to be
// equally far from their limits.
fn fair_share(distance: Metres, limit: Metres, later: Metres) -> Metres {
  share =
    distance.mul_div_decimal(limit, limit + later, :half_up) else panic("a part is under the whole")
  Metres(share.to_int(:half_up))
}

// How far one of a leg's cables may go. Those that are made to length share one allowance if
// passive adapters join them, so each hands what it leaves to its `heir`.
data Allowance { limit: Metres, reach: Metres = 0, pick: Pick? = none, heir: Size? = none }

fn allowances(job: Job, start: KindId, links: [Link], picks: [Pick]) -> List<Allowance> {
  kinds = [start] + links.map(link => link.adapter.outputs[link.socket].kind)
  var cables = kinds.map(kind => Allowance { limit: kind.limit }), first = 0, picked = 0
  for end in 1..=kinds.size {
    if links.get(end - 1) is some(link) and link.adapter.is_passive { continue }
    var room = cables[first..end].map(cable => cable.limit).min() else panic("there's a cable")
    var next_made: Size? = none
    for index in reverse first..end {
      if job.is_stocked(kinds[index]) { continue }
      cables[index].heir = next_made
      next_made = index
    }

    for index in first..end {
      if not job.is_stocked(kinds[index]) { continue }
      cables[index].reach = job.reach_of(picks[picked].lot.length)
      cables[index].pick = picks[picked]
      room -= picks[picked].lot.length
      picked += 1
    }

    if next_made is some(index) { cables[index].reach = job.reach_of(room) }
    first = end
  }

  cables
}

// Spreading adapters evenly suits most legs, but pushing each one on may bring a later one to a
// named place.
type Spacing = even | far

// Returns how far along a route each cable ends. Each adapter in turn goes at a named place if it
// can, and the cable with the highest limit gets the long stretch.
fn cable_ends(
  stops: [Stop],
  take cables: List<Allowance>,
  slack: Metres,
  spacing: Spacing,
) -> List<Metres> {
  length = stops[stops.size - 1].along
  var ends = List<Metres>(), gone: Metres = 0
  for index in 1..cables.size {
    (cable, later) = (cables[index - 1], cables[index..])
    onward = later.sum(each => each.reach)
    (start, full) = (gone, gone + cable.reach)

    // A patch leaves its heir the whole allowance, but any other cable takes its slack out of that.
    can_share = cable.heir is not none and full - slack + onward >= length
    nearest = if can_share { start } else { max(start, length - onward) }
    farthest = min(length, full)
    within = stops
      .map(stop => stop.along)
      .filter(along => nearest <= along <= farthest or (along == start and cable.heir is not none))
    named = if later.any(each => each.limit > cable.limit) { within.first() } else { within.last() }
    gone = match spacing {
      :even =>
        named else (gone + fair_share(length - gone, cable.reach, onward)).clamp(nearest, farthest)
      :far => within.last() else farthest
    }

    if cable.heir is some(heir) {
      heirs_end = min(length, if gone == start { full } else { full - slack })
      cables[heir].reach = max(heirs_end - gone, 0)
    }

    ends.push(gone)
  }

  ends + [length]
}

fn is_named(stops: [Stop], along: Metres) -> Bool {
  stops.any(stop => stop.along == along and stop.spot is :at(_))
}

// Where a cable ends, and the reach that's been handed on to an heir that's still to come.
data Landing { along: Metres, handed: Metres = 0 }

// The tidiest way to get to a landing.
data Approach { midway_adapters: Int = 0, strain: i128 = 0, ends: List<Metres> = [] }

// An adapter that isn't at a named place can slide on until its cable is taut, so no other spot
// between places is needed. The exception is a patch, which saves an heir its slack.
fn Landing.next(self, stops: [Stop], cable: Allowance, slack: Metres) -> List<Landing> {
  reach = if cable.pick is none { cable.reach + @handed } else { cable.reach }
  farthest = min(@along + reach, stops[stops.size - 1].along)
  var ends = stops.map(stop => stop.along).filter(along => @along <= along < farthest) + [farthest]
  if cable.heir is not none { ends.push(@along) }
  ends.map(along => {
    if cable.pick is not none { return Landing { along, handed: @handed } }
    if cable.heir is none { return Landing { along } }
    used: Metres = if along == @along { 0 } else { along - @along + slack }
    Landing { along, handed: max(reach - used, 0) }
  })
}

// Looks at the whole route at once, to stand as many adapters at named places as there can be.
fn best_approach(stops: [Stop], cables: [Allowance], slack: Metres) -> Approach {
  var approaches = Map.of_pairs([(Landing { along: 0 }, Approach {})])
  for index, cable in cables {
    ends_at_adapter = index < cables.size - 1
    for landing, before in replace(edit approaches, Map()) {
      for next in landing.next(stops, cable, slack) {
        is_midway = ends_at_adapter and not is_named(stops, next.along)
        midway_adapters = before.midway_adapters + if is_midway { 1 } else { 0 }
        strain = before.strain - (next.along - landing.along).units * cable.limit.units
        if approaches.get(next) is some(rival)
            and (rival.midway_adapters, rival.strain) <= (midway_adapters, strain) {
          continue
        }

        approaches[next] = Approach { midway_adapters, strain, ends: before.ends + [next.along] }
      }
    }
  }

  approaches.get(Landing { along: stops[stops.size - 1].along }) else panic("the cables reach")
}

// Lower is better, and an earlier field outweighs all the rest.
data Untidiness {
  midway_adapters: Int,
  stocked_centimetres: Int,
  is_uneven: Bool,
  // This gives the long stretch to the cable with the highest limit.
  strain: i128,
}

Untidiness is Ordered

// One way to lay a leg.
data Laying {
  leg: Leg,
  stops: List<Stop>,
  cables: List<Allowance>,
  ends: List<Metres>,
  untidiness: Untidiness,
}

fn Laying.midway(self) -> Int { @untidiness.midway_adapters }

fn laying_of(problem: Problem, take leg: Leg, stops: [Stop], spacing: Spacing) -> Laying {
  job = problem.job
  cables =
    allowances(job, problem.chain(leg.chain).start, problem.catalog.links(leg.chain), leg.picks)
  ends = cable_ends(stops, cables, job.slack, spacing)
  var strain: i128 = 0, gone: Metres = 0
  for index, end in ends {
    strain -= (end - gone).units * cables[index].limit.units
    gone = end
  }

  untidiness = Untidiness {
    midway_adapters: ends[..ends.size - 1].count(end => not is_named(stops, end)),
    stocked_centimetres: leg.picks.sum(pick => job.lots[pick.lot].length.units),
    is_uneven: spacing != :even,
    strain,
  }

  Laying { leg, stops, cables, ends, untidiness }
}

// This is every way to pick six cables from four lengths.
const most_fits = 4096

// Tries the cables on this shelf, and the leg's adapters in any order that the catalog has.
fn Laying.tidiest(self, problem: Problem, shelf: Shelf, edit meter: Meter) -> Laying? {
  own = problem.chain(@leg.chain)
  has_passive = own.uses.any(use => problem.job.adapters[use.adapter].is_passive)
  if not (own.is_stocked() or has_passive) { return self }

  var best: Laying? = none
  for id in problem.catalog.between(own.start, own.end) {
    meter.charge(1)
    if meter.is_spent() and id != @leg.chain { continue }
    chain = problem.chain(id)
    is_alike = chain.uses_no_more_than(own) and own.uses_no_more_than(chain)
    if not (is_alike and chain.carries.includes(own.carries)) { continue }
    steps_per_fit = @cables.size * (steps_per_laid_cable + @cables.size + @stops.size)
    most = (meter.left() / steps_per_fit).clamp(fits_in_a_hurry, most_fits)
    most_steps = max(meter.left(), chain.cabling.steps_for(tries_in_a_hurry))
    hunt = chain.cabling.hunt(problem.job, shelf, :every_order, @leg.way, most, most_steps)
    meter.charge(hunt.meter.used + steps_per_fit * (1 + hunt.fits.size))
    for fit in hunt.fits {
      for spacing in Spacing.all {
        laying = laying_of(problem, Leg { ..@leg, chain: id, picks: fit.picks }, @stops, spacing)
        if best is some(rival) and rival.untidiness <= laying.untidiness { continue }
        best = laying
      }
    }
  }

  best
}

// Each leg's laying, and the cables that they leave.
type Floor { layings: List<Laying>, shelf: Shelf, meter: Meter }

fn Floor.shelf_without(self, legs: [Int]) -> Shelf {
  var shelf = copy @shelf
  for index in legs {
    for pick in @layings[index].leg.picks { shelf.release(pick) }
  }

  shelf
}

fn Floor.replace(edit self, index: Int, take laying: Laying) {
  @shelf = @shelf_without([index])
  for pick in laying.leg.picks { @shelf.reserve(pick) }
  @layings[index] = laying
}

// The search picks the shortest cables that reach, but others may bring an adapter to a named
// place. Those may be spare, or be had from another leg that can do without. Returns whether any
// helped.
fn Floor.tidy(edit self, problem: Problem, index: Int) -> Bool {
  current = copy @layings[index]
  if current.tidiest(problem, @shelf_without([index]), edit @meter) is some(better)
      and better.untidiness < current.untidiness {
    @replace(index, better)
    return true
  }

  if current.midway() == 0 or @meter.is_spent() { return false }
  ideal = current.tidiest(problem, Shelf(problem.job), edit @meter) else return false
  if ideal.midway() >= current.midway() { return false }
  for other in 0..@layings.size {
    if @meter.is_spent() { break }
    if other == index or @layings[other].cables.size == 1 { continue }
    var shelf = @shelf_without([index, other])
    mine = current.tidiest(problem, shelf, edit @meter) else continue
    if mine.midway() >= current.midway() { continue }
    for pick in mine.leg.picks { shelf.reserve(pick) }
    theirs = @layings[other].tidiest(problem, shelf, edit @meter) else continue
    if mine.midway() + theirs.midway() < current.midway() + @layings[other].midway() {
      @replace(index, mine)
      @replace(other, theirs)
      return true
    }
  }

  false
}

fn tidy_layings(problem: Problem, draft: Draft, steps: Int) -> List<Laying> {
  job = problem.job
  layings = draft.legs.map(leg => {
    stops = job.site.route(draft.spot_of(job, leg.origin), leg.target.spot(job))
    laying_of(problem, leg, stops, :even)
  })

  var floor = Floor { layings, shelf: draft.crate.cables, meter: Meter(steps) }
  loop {
    var has_changed = false
    for index in 0..draft.legs.size {
      if floor.tidy(problem, index) { has_changed = true }
    }

    if not has_changed or floor.meter.is_spent() { return floor.layings }
  }
}

// A leg as it's to be laid. It has one more cable than it has adapters.
pub data Placed { links: List<Link>, spots: List<Spot>, cables: List<Need> }

// A cable's way, and the lot that it's from unless it's made to length.
pub data Need { way: Metres, lot: LotId? = none, is_joined: Bool = false }

// The spacings are quick and spread the adapters out, so theirs stands unless it can be bettered.
fn Laying.final_ends(self, slack: Metres) -> List<Metres> {
  if @midway() == 0 { return @ends }
  best = best_approach(@stops, @cables, slack)
  if best.midway_adapters < @midway() { best.ends } else { @ends }
}

fn Laying.placed(self, problem: Problem, draft: Draft) -> Placed {
  job = problem.job
  (from, to) = (draft.spot_of(job, @leg.origin), @leg.target.spot(job))
  ends = @final_ends(job.slack)
  var cables = List<Need>(), gone: Metres = 0
  for index, end in ends {
    pick = @cables[index].pick
    cables.push(Need { way: end - gone, lot: pick?.lot, is_joined: pick?.is_joined == true })
    gone = end
  }

  Placed {
    links: problem.catalog.links(@leg.chain),
    spots: ends[..cables.size - 1].map(along => job.site.spot_along(from, to, along)),
    cables,
  }
}

// How many cables of each lot are still in the crate.
type Spares = SideTable<LotId, Int>

fn shortest_spare(job: Job, spares: Spares, kind: KindId, way: Metres) -> LotId? {
  for id: LotId, lot in job.lots {
    if lot.kind == kind and job.reach_of(lot.length) >= way and spares[id] > 0 { return id }
  }

  none
}

// Hands out the cables. Joined ones get just what was picked, since a longer one could break their
// limit. The others take the shortest that reaches, which leaves enough for the rest in any order.
fn hand_out(job: Job, edit legs: [Placed]) -> Spares {
  var spares = Spares.filled_by(job.lots, lot => lot.count)
  for is_joined in [true, false] {
    for edit leg in legs {
      for edit cable in leg.cables {
        picked = cable.lot else continue
        if cable.is_joined != is_joined { continue }
        lot = if is_joined {
          picked
        } else {
          shortest_spare(job, spares, picked.kind, cable.way) else panic("the picks can be had")
        }

        spares[lot] -= 1
        cable.lot = lot
      }
    }
  }

  spares
}

// Swaps cables for shorter ones that are left and would do, and says whether there were any.
fn shorten(job: Job, edit legs: [Placed], edit spares: Spares) -> Bool {
  var has_swapped = false
  for edit leg in legs {
    for edit cable in leg.cables {
      held = cable.lot else continue
      if shortest_spare(job, spares, held.kind, cable.way) is some(lot) and lot < held {
        spares[held] += 1
        spares[lot] -= 1
        cable.lot = lot
        has_swapped = true
      }
    }
  }

  has_swapped
}

// `steps` is for trying other cables than the search picked.
pub fn place(problem: Problem, draft: Draft, steps: Int) -> SideTable<LegId, Placed> {
  layings = tidy_layings(problem, draft, steps)
  var legs = SideTable<LegId, Placed>.filled_by(layings, laying => laying.placed(problem, draft))
  var spares = hand_out(problem.job, edit legs.items)
  while shorten(problem.job, edit legs.items, edit spares) {}
  legs
}
