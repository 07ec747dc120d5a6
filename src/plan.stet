// Solves a job.
import ./chains { Catalog }
import ./draft { Draft, Problem }
import ./hookup { Hookup }
import ./install { install }
import ./job { Job }
import ./search { Budget }

pub type Plan { pub readonly hookup: Hookup }

// How many chains the catalog keeps between two kinds of cable.
const catalog_room = 200

pub fn Plan.new(job: Job, budget: Budget) -> Plan {
  problem = Problem { job, catalog: Catalog(job, catalog_room) }
  Plan { hookup: install(problem, search.improve(problem, Draft(job), budget)) }
}
