// Settles which of the crate's cables each leg gets, once the ways are known.
import ./job { Job, KindId, LotId }
import ./placing { Placed }
import ./site { Metres }

// How many cables of each lot are still in the crate.
pub type Spares = SideTable<LotId, Int>

fn shortest_spare(job: Job, spares: Spares, kind: KindId, way: Metres) -> LotId? {
  for id: LotId, lot in job.lots {
    if lot.kind == kind and job.reach_of(lot.length) >= way and spares[id] > 0 { return id }
  }

  none
}

// Joined cables get just what was picked, since a longer one could break their limit. The others
// take the shortest that reaches, which leaves enough for the rest in any order.
fn deal(job: Job, edit legs: [Placed]) -> Spares {
  var spares = Spares.filled_by(job.lots, lot => lot.count)
  for is_joined in [true, false] {
    for edit leg in legs {
      for edit cable in leg.cables {
        picked = cable.lot else continue
        if cable.is_joined != is_joined { continue }
        lot = if is_joined {
          picked
        } else {
          shortest_spare(job, spares, picked.kind, cable.way) else panic("the picks can be had")
        }

        spares[lot] -= 1
        cable.lot = lot
      }
    }
  }

  spares
}

// Swaps cables for shorter ones that are left and would do, and says whether there were any.
fn shorten(job: Job, edit legs: [Placed], edit spares: Spares) -> Bool {
  var has_swapped = false
  for edit leg in legs {
    for edit cable in leg.cables {
      held = cable.lot else continue
      if shortest_spare(job, spares, held.kind, cable.way) is some(lot) and lot < held {
        spares[held] += 1
        spares[lot] -= 1
        cable.lot = lot
        has_swapped = true
      }
    }
  }

  has_swapped
}

// Leaves no cable where a shorter one that's left would do, and returns what's left.
pub fn hand_out(job: Job, edit legs: [Placed]) -> Spares {
  var spares = deal(job, edit legs)
  while shorten(job, edit legs, edit spares) {}
  spares
}
