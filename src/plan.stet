// Solves a job.
import ./chains { Catalog }
import ./draft { Draft, Problem }
import ./exhaustive
import ./hookup { Hookup }
import ./install { install }
import ./job { Job }
import ./search { Budget }

pub type Plan {
  pub readonly hookup: Hookup,
  // This is false if the search ran out of steps before it could rule out granting more wishes.
  pub readonly is_settled: Bool,
}

// How many chains the catalog keeps between two kinds of cable.
const catalog_room = 200

pub fn Plan.new(job: Job, budget: Budget) -> Plan {
  problem = Problem { job, catalog: Catalog(job, catalog_room) }
  var draft = search.improve(problem, Draft(job), budget)
  verdict = exhaustive.challenge(problem, draft, budget.steps)
  if verdict.better is some(better) { draft = search.improve(problem, better, budget) }
  Plan {
    hookup: install(problem, draft),
    is_settled: verdict.is_final or draft.missing().is_empty(),
  }
}
