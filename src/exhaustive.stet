// Tries every move for every wish, to find a draft that grants more or to show that there's none.
// It can only finish on a small job, or where the shortage is confined to a few wishes.
import ./draft { Draft, Problem, Target }
import ./job { Job, WishId }
import ./moves { Effort }
import ./score { Outcome, Score }

pub data Verdict { better: Draft?, is_final: Bool }

type OutOfSteps {}

// How many chains are tried for each leg.
const breadth = 32

// All that one source's trees leave behind to affect the next source's.
data Situation { done: Int, stock: List<Int>, taken: List<(Int, Int)>, is_missing: List<Bool> }

type Sweep {
  order: List<WishId>,
  to_beat: Outcome,
  steps_left: Int,
  has_skipped_chains: Bool,
  better: Draft? = none,
  seen: Set<Situation> = Set(),
}

fn is_possible_alone(problem: Problem, wish: WishId) -> Bool {
  var effort = Effort {}, has_move = false
  moves.each_move(problem, Draft(problem.job), problem.job.wishes[wish], edit effort, _ => {
    has_move = true
  })

  has_move
}

// Groups wishes by source. The sources that fall short come first, so that dead ends show early.
fn sweep_order(job: Job, wishes: [WishId], rival: Draft) -> List<WishId> {
  short = wishes.filter(wish => not rival.grants(wish)).map(wish => wish.source.device)
  wishes.sorted_by(wish => (not short.has(wish.source.device), Int(wish.source.device)))
}

fn Sweep.is_between_sources(self, job: Job, done: Int) -> Bool {
  done > 0 and @order[done - 1].source.device != @order[done].source.device
}

fn situation(draft: Draft, done: Int, is_missing: [Bool]) -> Situation {
  taken = draft.legs.filter_map(leg => {
    if leg.target is :output(device, socket) { some((Int(device), Int(socket))) } else { none }
  })

  Situation { done, stock: draft.stock.items, taken: taken.sorted(), is_missing }
}

// The first `done` wishes of the order are either granted by the draft or marked as missing.
fn Sweep.explore(edit self, problem: Problem, draft: Draft, done: Int, is_missing: [Bool])
    fails OutOfSteps {
  @steps_left -= is_missing.size
  if @steps_left < 0 { fail OutOfSteps {} }
  at_best = Outcome(copy is_missing)
  if at_best >= @to_beat { return }
  if done == @order.size {
    @to_beat = at_best
    @better = copy draft
    return
  }

  if @is_between_sources(problem.job, done) {
    now = situation(draft, done, is_missing)
    if @seen.has(now) { return }
    @seen.add(now)
  }

  wish = @order[done]
  var effort = Effort { breadth }
  moves.each_move(problem, draft, problem.job.wishes[wish], edit effort, move => {
    var next = copy draft
    next.apply(problem, wish, move)
    @explore(problem, next, done + 1, is_missing)
  })

  @steps_left -= effort.steps
  if effort.has_skipped_chains { @has_skipped_chains = true }

  var without_it = copy is_missing
  without_it[Int(wish)] = true
  @explore(problem, draft, done + 1, without_it)
}

// Looks for a draft with a better outcome than the rival's.
pub fn challenge(problem: Problem, rival: Draft, steps: Int) -> Verdict {
  job = problem.job
  is_hopeless = job.wish_ids().map(wish => not is_possible_alone(problem, wish))
  var sweep = Sweep {
    order: sweep_order(job, job.wish_ids().filter(wish => not is_hopeless[Int(wish)]), rival),
    to_beat: Score(job, rival).outcome,
    steps_left: steps,
    has_skipped_chains: not problem.catalog.is_complete,
  }

  sweep.explore(problem, Draft(job), 0, is_hopeless) catch OutOfSteps(_) {
    return Verdict { better: sweep.better, is_final: false }
  }

  Verdict { better: sweep.better, is_final: not sweep.has_skipped_chains }
}
