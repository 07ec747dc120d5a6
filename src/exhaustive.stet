// Tries every move for every wish, to find a draft that grants more or to show that there's none.
// It can only finish on a small job, or where the shortage is confined to a few wishes.
import ./budget { Meter }
import ./chains { Crate }
import ./draft { Draft, Problem, Trees }
import ./job { Job, WishId }
import ./moves { Effort, Spots }
import ./score { Outcome, outcome_of }

pub data Verdict { better: Draft?, is_final: Bool }

type OutOfSteps {}

// How many chains are tried for each leg.
const breadth = 32

// A fork's spot is chosen for the three things that it joins when it goes in, so the order of a
// source's wishes matters. Granting them in turn is quick, and finds most drafts.
//
// Some order finds any draft. Its forks can slide until each is at a named place, or is held by a
// taut leg to a device or to a fork that's already held. Then there's an order in which each fork
// goes in after the one that holds it.
table Pass  | spots: Spots {
  in_turn   | :taut
  any_order | :all
}

// All that affects the rest of a pass. Of an earlier source's trees, that's only what they took.
data Situation {
  due: List<WishId>,
  trees: Trees,
  crate: Crate,
  taken: List<(Int, Int)>,
  is_missing: List<Bool>,
}

// Remembering situations only saves time, so they're forgotten before they fill the memory.
const most_situations = 100_000

type Sweep {
  order: List<WishId>,
  to_beat: Outcome,
  pass: Pass = :in_turn,
  better: Draft? = none,
  seen: Set<Situation> = Set(),
}

type FoundOne {}

fn has_move(problem: Problem, draft: Draft, wish: WishId, edit effort: Effort) -> Bool {
  moves.each_move(problem, draft, problem.job.wishes[wish], edit effort, (_, edit _) => {
    fail FoundOne {}
  }) catch FoundOne(_) {
    return true
  }

  false
}

// Groups wishes by source. The sources that fall short come first, so that dead ends show early.
fn sweep_order(job: Job, wishes: [WishId], rival: Draft) -> List<WishId> {
  short = wishes.filter(wish => not rival.grants(wish)).map(wish => wish.source.device)
  wishes.sorted_by(wish => (not short.has(wish.source.device), Int(wish.source.device)))
}

// With two wishes, a source has at most one fork, whose spot can't depend on their order.
fn passes_for(job: Job, wishes: [WishId]) -> List<Pass> {
  does_order_matter = wishes.any(wish => {
    wishes.count(other => other.source.device == wish.source.device) > 2
  })

  if does_order_matter { [:in_turn, :any_order] } else { [:in_turn] }
}

// Returns the wishes that may be granted next, which all have one source.
fn Sweep.due(self, job: Job, draft: Draft, is_missing: [Bool]) -> List<WishId> {
  waiting = @order.filter(wish => not draft.grants(wish) and not is_missing[Int(wish)])
  first = waiting.first() else return []
  match @pass {
    :in_turn => [first]
    :any_order => waiting.filter(wish => wish.source.device == first.source.device)
  }
}

// Whether the pass has come to this situation before, by another way. It remembers that it has now.
fn Sweep.has_been_at(edit self, job: Job, draft: Draft, due: [WishId], is_missing: [Bool]) -> Bool {
  source = job.wishes[due[0]].source.device

  // With the wishes in turn, only one way leads to each of a source's trees.
  if @pass == :in_turn and draft.has_leg_from(source) { return false }

  taken = draft.legs.filter_map(leg => {
    if leg.target is :output(device, socket) { some((Int(device), Int(socket))) } else { none }
  })

  now = Situation {
    due,
    trees: draft.trees_of(job, source),
    crate: draft.crate,
    taken: taken.sorted(),
    is_missing,
  }

  if @seen.size == most_situations { @seen = Set() }
  not @seen.add(now)
}

// Tries all that can be done with the wishes that are neither granted nor marked as missing.
fn Sweep.explore(edit self, problem: Problem, draft: Draft, is_missing: [Bool], edit effort: Effort)
    fails OutOfSteps {
  effort.meter.charge(is_missing.size)
  if effort.meter.is_spent() { fail OutOfSteps {} }
  at_best = Outcome(copy is_missing)
  if at_best >= @to_beat { return }
  due = @due(problem.job, draft, is_missing)
  if due.is_empty() {
    @to_beat = at_best
    @better = copy draft
    return
  }

  if @has_been_at(problem.job, draft, due, is_missing) { return }

  // Any draft that grants a wish can be reached without ever leaving that wish with no move. So one
  // that has none here is given up before the others are tried.
  var stuck = List<WishId>()
  if due.size > 1 {
    stuck = due.filter(wish => not has_move(problem, draft, wish, edit effort))
  }

  if stuck.is_empty() {
    for wish in due {
      moves.each_move(problem, draft, problem.job.wishes[wish], edit effort, (move, edit lent) => {
        var next = copy draft
        next.apply(problem, wish, move)
        @explore(problem, next, is_missing, edit lent)
      })
    }
  }

  var without_them = copy is_missing
  for wish in if stuck.is_empty() { due } else { stuck } { without_them[Int(wish)] = true }
  @explore(problem, draft, without_them, edit effort)
}

fn Sweep.run(edit self, problem: Problem, start: Draft, is_missing: [Bool], steps: Int) -> Verdict {
  tries_all_picks = not start.crate.cables.can_order
  var effort = Effort { breadth, tries_all_picks, meter: Meter(steps) }
  for pass in passes_for(problem.job, @order) {
    (@pass, @seen, effort.spots) = (pass, Set(), pass.spots)
    @explore(problem, start, is_missing, edit effort) catch OutOfSteps(_) {
      return Verdict { better: @better, is_final: false }
    }
  }

  Verdict {
    better: @better,
    is_final: problem.catalog.is_complete and not effort.has_skipped_moves,
  }
}

// Looks for a draft with a better outcome than the rival's.
pub fn challenge(problem: Problem, rival: Draft, steps: Int) -> Verdict {
  job = problem.job
  is_hopeless = job.wish_ids().map(wish => {
    var effort = Effort { meter: Meter(steps / job.wishes.size) }
    not (has_move(problem, Draft(job), wish, edit effort) or effort.has_skipped_moves)
  })

  var sweep = Sweep {
    order: sweep_order(job, job.wish_ids().filter(wish => not is_hopeless[Int(wish)]), rival),
    to_beat: outcome_of(rival),
  }

  sweep.run(problem, Draft(job), is_hopeless, steps)
}

// Looks for a way to add all of these wishes to a draft.
pub fn complete(problem: Problem, start: Draft, wishes: [WishId], steps: Int) -> Draft? {
  is_missing = problem.job.wish_ids().map(wish => not start.grants(wish) and not wishes.has(wish))
  var sweep = Sweep {
    order: sweep_order(problem.job, wishes, start),
    // Any draft that misses just those others beats this, and none that misses one more does.
    to_beat: Outcome { missing_count: is_missing.count(each => each) + 1, is_missing: [] },
  }

  sweep.run(problem, start, is_missing, steps).better
}
