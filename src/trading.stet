// Trades a draft's stocked cables, with the crate and between legs, so that more of its adapters
// stand at named places.
import ./budget { Meter, fits_in_a_hurry, steps_per_laid_cable, tries_in_a_hurry }
import ./draft { Draft, Leg, Problem }
import ./shelf { Shelf }
import ./site { Stop }
import ./standing { Course, Spacing, Stance, allowances }

// Lower is better, and an earlier field outweighs all the rest. The first and last are a stance's.
pub data Untidiness {
  midway_adapters: Int,
  stocked_centimetres: Int,
  is_uneven: Bool,
  strain: i128,
}

pub Untidiness is Ordered

// One way to lay a leg.
pub data Laying { leg: Leg, course: Course, stance: Stance, untidiness: Untidiness }

fn Laying.midway(self) -> Int { @stance.cost.midway_adapters }

fn laying_of(problem: Problem, take leg: Leg, stops: [Stop], spacing: Spacing) -> Laying {
  job = problem.job
  cables =
    allowances(job, problem.chain(leg.chain).start, problem.catalog.links(leg.chain), leg.picks)
  course = Course { stops, cables, slack: job.slack }
  stance = course.spaced(spacing)
  untidiness = Untidiness {
    midway_adapters: stance.cost.midway_adapters,
    stocked_centimetres: leg.picks.sum(pick => job.lots[pick.lot].length.units),
    is_uneven: spacing != :even,
    strain: stance.cost.strain,
  }

  Laying { leg, course, stance, untidiness }
}

// This is every way to pick six cables from four lengths.
const most_fits = 4096

// Returns the tidiest laying with the cables on this shelf, and with the leg's adapters in any
// order that the catalog has.
fn Laying.refitted(self, problem: Problem, shelf: Shelf, edit meter: Meter) -> Laying? {
  own = problem.chain(@leg.chain)
  has_passive = own.uses.any(use => problem.job.adapters[use.adapter].is_passive)
  if not (own.is_stocked() or has_passive) { return self }

  (stops, cables) = (@course.stops, @course.cables)
  steps_per_fit = cables.size * (steps_per_laid_cable + cables.size + stops.size)
  var best: Laying? = none
  for id in problem.catalog.between(own.start, own.end) {
    meter.charge(1)
    if meter.is_spent() and id != @leg.chain { continue }
    chain = problem.chain(id)
    is_alike = chain.uses_no_more_than(own) and own.uses_no_more_than(chain)
    if not (is_alike and chain.carries.includes(own.carries)) { continue }
    most = (meter.left() / steps_per_fit).clamp(fits_in_a_hurry, most_fits)
    most_steps = max(meter.left(), chain.cabling.steps_for(tries_in_a_hurry))
    hunt = chain.cabling.hunt(problem.job, shelf, :every_order, @leg.way, most, most_steps)
    meter.charge(hunt.meter.used + steps_per_fit * (1 + hunt.fits.size))
    for fit in hunt.fits {
      for spacing in Spacing.all {
        laying = laying_of(problem, Leg { ..@leg, chain: id, picks: fit.picks }, stops, spacing)
        if best is some(rival) and rival.untidiness <= laying.untidiness { continue }
        best = laying
      }
    }
  }

  best
}

// Each leg's laying, and the cables that they leave.
type Floor { layings: List<Laying>, shelf: Shelf, meter: Meter }

fn Floor.shelf_without(self, legs: [Int]) -> Shelf {
  var shelf = copy @shelf
  for index in legs {
    for pick in @layings[index].leg.picks { shelf.release(pick) }
  }

  shelf
}

fn Floor.replace(edit self, index: Int, take laying: Laying) {
  @shelf = @shelf_without([index])
  for pick in laying.leg.picks { @shelf.reserve(pick) }
  @layings[index] = laying
}

// The search picks the shortest cables that reach, but others may bring an adapter to a named
// place. Those may be spare, or be had from another leg that can do without. Returns whether any
// helped.
fn Floor.tidy(edit self, problem: Problem, index: Int) -> Bool {
  current = copy @layings[index]
  if current.refitted(problem, @shelf_without([index]), edit @meter) is some(better)
      and better.untidiness < current.untidiness {
    @replace(index, better)
    return true
  }

  if current.midway() == 0 or @meter.is_spent() { return false }
  ideal = current.refitted(problem, Shelf(problem.job), edit @meter) else return false
  if ideal.midway() >= current.midway() { return false }
  for other in 0..@layings.size {
    if @meter.is_spent() { break }
    if other == index or @layings[other].course.cables.size == 1 { continue }
    var shelf = @shelf_without([index, other])
    mine = current.refitted(problem, shelf, edit @meter) else continue
    if mine.midway() >= current.midway() { continue }
    for pick in mine.leg.picks { shelf.reserve(pick) }
    theirs = @layings[other].refitted(problem, shelf, edit @meter) else continue
    if mine.midway() + theirs.midway() < current.midway() + @layings[other].midway() {
      @replace(index, mine)
      @replace(other, theirs)
      return true
    }
  }

  false
}

// Returns a laying for each of the draft's legs.
pub fn tidy_layings(problem: Problem, draft: Draft, steps: Int) -> List<Laying> {
  job = problem.job
  layings = draft.legs.map(leg => {
    stops = job.site.route(draft.spot_of(job, leg.origin), leg.target.spot(job))
    laying_of(problem, leg, stops, :even)
  })

  var floor = Floor { layings, shelf: draft.crate.cables, meter: Meter(steps) }
  loop {
    var has_changed = false
    for index in 0..draft.legs.size {
      if floor.tidy(problem, index) { has_changed = true }
    }

    if not has_changed or floor.meter.is_spent() { return floor.layings }
  }
}
