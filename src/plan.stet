// Solves a job.
import ./chains { Catalog }
import ./draft { Draft, Problem }
import ./exhaustive
import ./hookup { Hookup, Jack, would_grant }
import ./install { install }
import ./job { Job, Wish }
import ./search { Budget }
import ./shortfall

pub data Shortfall { wish: Wish, reason: Text }

pub type Plan {
  pub readonly hookup: Hookup,
  pub readonly shortfalls: List<Shortfall>,
  // This is false if the search ran out of steps before it could rule out granting more wishes.
  pub readonly is_settled: Bool,
}

pub fn Plan.new(job: Job, budget: Budget) -> Plan {
  claim identical(result.hookup.job, job)

  // The wishes that are listed as not connected are exactly those that the cables don't grant.
  claim result.shortfalls.map(each => each.wish)
    == job.wishes.filter(wish => not result.hookup.grants(wish))

  // None of them could be connected by one more cable.
  claim every each in result.shortfalls {
    every from: Jack, to: Jack { not would_grant(result.hookup, each.wish, from, to) }
  }

  problem = Problem { job, catalog: Catalog(job, budget.catalog_room) }
  var draft = search.improve(problem, Draft(job), budget)
  verdict = exhaustive.challenge(problem, draft, budget.steps)
  if verdict.better is some(better) { draft = search.improve(problem, better, budget) }

  // The search doesn't try every chain, so it can overlook an empty socket partway along one.
  var hookup = install(problem, draft)
  hookup.lay_missing_cables()

  // The cables themselves say which wishes are granted. The draft only helps to explain the rest.
  missing = job.wishes.filter(wish => not hookup.grants(wish))
  Plan {
    hookup,
    shortfalls: missing.map(wish => Shortfall {
      wish,
      reason: shortfall.explain(problem, draft, hookup, wish),
    }),
    is_settled: verdict.is_final or missing.is_empty(),
  }
}
