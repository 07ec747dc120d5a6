// Solves a job.
import ./budget { Budget }
import ./chains { Catalog }
import ./draft { Draft, Problem }
import ./exhaustive { Verdict }
import ./hookup { Hookup, Jack, feeds_every_adapter, would_grant }
import ./install { install }
import ./job { Job, Wish }
import ./moves { Effort }
import ./search
import ./shortfall { Shortages }

pub data Shortfall { wish: Wish, reason: Text }

pub type Plan {
  pub readonly hookup: Hookup,
  pub readonly shortfalls: List<Shortfall>,
  // This is false if the search ran out of steps or skipped chains, so more wishes may fit.
  pub readonly is_settled: Bool,
}

// The best draft that was found, and what the crate lacks for the wishes that it leaves out.
data Found { draft: Draft, shortages: Shortages, is_final: Bool }

// Stocked cables can do nothing that cables made to length can't, and those are far quicker to
// sweep. The reasons rely on the real catalog, so that has to be complete too.
fn is_best_with_any_cables(problem: Problem, draft: Draft, budget: Budget) -> Bool {
  if not (problem.job.has_stock() and problem.catalog.is_complete) { return false }
  job = problem.job.without_stock()
  unstocked = Problem { job, catalog: Catalog(job, budget.catalog_room, budget.catalog_steps) }
  verdict = exhaustive.challenge(unstocked, draft, budget.unstocked_sweep_steps())
  verdict.is_final and verdict.better is none
}

fn find(problem: Problem, budget: Budget) -> Found {
  var passes = Effort.for_passes(budget, problem.job)
  var draft = search.improve(problem, Draft(problem.job), budget, edit passes)
  is_best = is_best_with_any_cables(problem, draft, budget)
  verdict = if is_best {
    Verdict { better: none, is_final: true }
  } else {
    exhaustive.challenge(problem, draft, budget.steps)
  }

  if verdict.better is some(better) { draft = search.improve(problem, better, budget, edit passes) }

  var shortage_passes = Effort.for_passes(budget, problem.job), rest = budget
  loop {
    rewiring_steps = if is_best { 0 } else { rest.rewiring_steps() }
    match shortfall.find_shortages(problem, draft, rewiring_steps, edit shortage_passes) {
      :short(shortages) => return Found { draft, shortages, is_final: verdict.is_final }
      :overlooked(larger) => draft = search.improve(problem, larger, rest, edit passes)
    }

    rest = rest.after_overlooked_wish()
  }
}

pub fn Plan.new(job: Job, budget: Budget) -> Plan {
  claim identical(result.hookup.job, job)

  // The wishes that are listed as not connected are exactly those that the cables don't grant.
  claim result.shortfalls.map(each => each.wish)
    == job.wishes.filter(wish => not result.hookup.grants(wish))

  // None of them could be connected by one more cable. It would have to go to the wish's output,
  // since no adapter's in socket is empty.
  claim feeds_every_adapter(result.hookup)
  claim every each in result.shortfalls {
    every from: Jack, to: Jack { not would_grant(result.hookup, each.wish, from, to) }
  }

  problem = Problem { job, catalog: Catalog(job, budget.catalog_room, budget.catalog_steps) }
  found = find(problem, budget)

  // The search doesn't try every chain, so it can overlook an empty socket partway along one.
  var hookup = install(problem, found.draft, budget.pass_steps)
  hookup.lay_missing_cables()

  // The cables themselves say which wishes are granted. The draft only helps to explain the rest.
  missing = job.wishes.filter(wish => not hookup.grants(wish))
  is_settled = found.is_final or missing.is_empty()
  Plan {
    hookup,
    shortfalls: missing.map(wish => Shortfall {
      wish,
      reason: shortfall.explain(problem, found.shortages, hookup, wish, is_settled),
    }),
    is_settled,
  }
}
