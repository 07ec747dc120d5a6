// Chooses among the moves for one wish, by what each costs in metres of cable.
import random
import ./chains { Crate }
import ./draft { Draft, Leg, LegId, Move, Problem }
import ./job { AdapterId, Job, LotId, Wish }
import ./moves { Effort }
import ./site { PlaceId }

pub type Prices {
  adapters: SideTable<AdapterId, F64>,
  fork_at: SideTable<PlaceId, F64>,
  fork_midway: F64,
  cables: SideTable<LotId, F64>,
}

const adapter_price = 1000.0
const midway_price = 100.0
const lacking_cable_price = 10.0 * adapter_price

// A stocked cable's whole length only breaks ties.
const stocked_metre_price = 0.0001

pub fn Prices.usual(job: Job) -> Prices {
  Prices {
    adapters: SideTable.filled(job.adapters, adapter_price),
    fork_at: SideTable.filled(job.site.places, 0.0),
    fork_midway: midway_price,
    cables: SideTable.filled_by(job.lots, lot => stocked_metre_price * F64(lot.length)),
  }
}

// Makes the adapters that have run out far dearer than those that are left.
pub fn Prices.favouring(job: Job, crate: Crate) -> Prices {
  adapters = SideTable<AdapterId, F64>.filled_by(crate.adapters.items, left => {
    if left > 0 { adapter_price } else { 100.0 * adapter_price }
  })

  Prices { ..Prices.usual(job), adapters }
}

// The move that's cheapest now may shut out a later wish, so the search also tries other tastes.
pub fn Prices.drawn(job: Job, edit rng: random.Rng) -> Prices {
  place_price = if rng.chance(0.5) { 0.0 } else { 3.0 * adapter_price * rng.float().powi(3) }
  cable_price = if job.has_stock() and not rng.chance(0.5) {
    adapter_price * rng.float()
  } else {
    0.0
  }

  Prices {
    adapters: SideTable.filled_by(job.adapters, _ => adapter_price * (0.1 + rng.float().powi(2))),
    fork_at: SideTable.filled_by(job.site.places, _ => place_price * rng.float()),
    fork_midway: midway_price + place_price * rng.float(),
    cables: SideTable.filled_by(job.lots, _ => cable_price * rng.float().powi(2)),
  }
}

fn Prices.of_leg(self, problem: Problem, leg: Leg) -> F64 {
  links = problem.chain(leg.chain).uses.sum(use => F64(use.count) * @adapters[use.adapter])
  fork = match leg.target {
    :output(_, _) => 0.0
    :fork(adapter, :at(place)) => @adapters[adapter] + @fork_at[place]
    :fork(adapter, :on(_, _)) => @adapters[adapter] + @fork_midway
  }

  F64(leg.way) + links + fork + leg.picks.sum(pick => @cables[pick.lot])
}

// Breaks ties against a long cascade of splitters. A new fork goes as near the source as it can,
// but not above another, which would make all the outputs below that one deeper.
fn cascade_price(draft: Draft, cut: LegId) -> F64 {
  0.001 * F64(if cut.target is :fork(_, _) { draft.legs.size } else { draft.depth(cut) })
}

fn Prices.of_move(self, problem: Problem, draft: Draft, move: Move) -> F64 {
  match move {
    :share(_) => 0.0
    :extend(leg) => @of_leg(problem, leg)
    :split(split) => {
      added = [split.feed, split.rest, split.branch].sum(leg => @of_leg(problem, leg))
      added - @of_leg(problem, draft.legs[split.cut]) + cascade_price(draft, split.cut)
    }
  }
}

// If the steps run out, it has one more look in a hurry.
pub fn Prices.cheapest_move(
  self,
  problem: Problem,
  draft: Draft,
  wish: Wish,
  edit effort: Effort,
) -> Move? {
  var cheapest = Bargain {}
  if not effort.must_hurry() { @shop(problem, draft, wish, edit effort, edit cheapest) }
  if effort.must_hurry() {
    var hurried = effort.in_a_hurry()
    @shop(problem, draft, wish, edit hurried, edit cheapest)
    effort.meter.charge(hurried.meter.used)
  }

  cheapest.move
}

data Bargain { move: Move? = none, cost: F64 = F64.infinity() }

fn Prices.shop(
  self,
  problem: Problem,
  draft: Draft,
  wish: Wish,
  edit effort: Effort,
  edit cheapest: Bargain,
) {
  moves.each_move(problem, draft, wish, edit effort, (move, edit _) => {
    var cost = @of_move(problem, draft, move)
    if draft.crate.cables.can_order {
      lacking = draft.crate_after(problem, move).cables.lack_count(problem.job)
      cost += lacking_cable_price * F64(lacking)
    }

    if cost < cheapest.cost { cheapest = Bargain { move, cost } }
  })
}
