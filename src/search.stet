// Looks for the draft that grants the most wishes.
import ./draft { Draft, Leg, Move, Problem }
import ./job { AdapterId, WishId }
import ./moves { Effort }

// What it's worth to save each adapter, in metres of cable.
type Prices = SideTable<AdapterId, F64>

const usual_price = 1000.0

// What it's worth to have a fork at a named place, and not somewhere along a run.
const midway_price = 100.0

// How many chains a quick look tries for each leg.
pub const quick_breadth = 4

fn leg_cost(problem: Problem, prices: Prices, leg: Leg) -> F64 {
  fork = if leg.target is :fork(adapter, _) { prices[adapter] } else { 0.0 }
  links = problem.chain(leg.chain).uses.sum(use => F64(use.count) * prices[use.adapter])
  awkwardness = if leg.target is :fork(_, :on(_, _)) { midway_price } else { 0.0 }
  F64(leg.length) + fork + links + awkwardness
}

fn move_cost(problem: Problem, draft: Draft, prices: Prices, move: Move) -> F64 {
  match move {
    :share(_) => 0.0
    :extend(leg) => leg_cost(problem, prices, leg)
    :split(split) => {
      added = [split.feed, split.rest, split.branch].sum(leg => leg_cost(problem, prices, leg))
      added - leg_cost(problem, prices, draft.legs[split.cut])
    }
  }
}

// Grants the wish in the cheapest way, if there's any.
fn grant(problem: Problem, edit draft: Draft, wish: WishId, prices: Prices, edit effort: Effort) {
  var cheapest: Move? = none, lowest = F64.infinity()
  moves.each_move(problem, draft, problem.job.wishes[wish], edit effort, move => {
    cost = move_cost(problem, draft, prices, move)
    if cost < lowest {
      cheapest = move
      lowest = cost
    }
  })

  if cheapest is some(move) { draft.apply(problem, wish, move) }
}

pub fn best_draft(problem: Problem) -> Draft {
  var draft = Draft(problem.job), effort = Effort { breadth: quick_breadth }
  prices = Prices.filled(problem.job.adapters, usual_price)
  for wish in draft.missing() { grant(problem, edit draft, wish, prices, edit effort) }
  draft
}
