// Says which of two drafts is better. Lower is better, and an earlier field outweighs all the rest.
import ./draft { Draft }
import ./job { AdapterId, Job }

// A draft should miss as few wishes as it can, and those should be the last that were listed.
pub data Outcome { missing_count: Int, is_missing: List<Bool> }

pub Outcome is Ordered

pub fn Outcome.new(take is_missing: List<Bool>) -> Outcome {
  Outcome { missing_count: is_missing.count(each => each), is_missing }
}

pub fn outcome_of(draft: Draft) -> Outcome {
  Outcome(draft.last_legs.items.map(leg => leg is none))
}

pub data Score {
  outcome: Outcome,
  adapters: Int,
  midway_forks: Int,
  centimetres: Int,
  // This leaves a large splitter in the crate if a small one will do.
  adapter_sockets: Int,
  // This prefers a balanced tree of splitters to a cascade.
  total_depth: Int,
  // The whole lengths of the stocked cables.
  stocked_centimetres: Int,
}

pub Score is Ordered

pub fn Score.new(job: Job, draft: Draft) -> Score {
  var adapters = 0, adapter_sockets = 0
  for id: AdapterId, adapter in job.adapters {
    used = adapter.count - draft.crate.adapters[id]
    adapters += used
    adapter_sockets += used * adapter.outputs.size
  }

  Score {
    outcome: outcome_of(draft),
    adapters,
    midway_forks: draft.legs.count(leg => leg.target is :fork(_, :on(_, _))),
    centimetres: draft.legs.sum(leg => leg.way.units),
    adapter_sockets,
    total_depth: job.wish_ids().sum(wish => draft.trail(wish).size),
    stocked_centimetres: draft.legs.sum(leg => leg.picks.sum(pick => pick.lot.length.units)),
  }
}
