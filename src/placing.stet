// Finds a spot for each of a draft's adapters, and a cable from the crate for each stocked one.
import ./chains { Link }
import ./draft { Draft, LegId, Problem }
import ./handout { hand_out }
import ./job { LotId }
import ./site { Metres, Spot }
import ./trading { Laying, tidy_layings }

// A leg as it's to be laid. It has one more cable than it has adapters.
pub data Placed { links: List<Link>, spots: List<Spot>, cables: List<Need> }

// A cable's way, and the lot that it's from unless it's made to length.
pub data Need { way: Metres, lot: LotId? = none, is_joined: Bool = false }

fn placed(problem: Problem, draft: Draft, laying: Laying) -> Placed {
  (job, leg) = (problem.job, laying.leg)
  (from, to) = (draft.spot_of(job, leg.origin), leg.target.spot(job))
  ends = laying.course.tidiest(laying.stance).ends
  var cables = List<Need>(), gone: Metres = 0
  for index, end in ends {
    pick = laying.course.cables[index].pick
    cables.push(Need { way: end - gone, lot: pick?.lot, is_joined: pick?.is_joined == true })
    gone = end
  }

  Placed {
    links: problem.catalog.links(leg.chain),
    spots: ends[..cables.size - 1].map(along => job.site.spot_along(from, to, along)),
    cables,
  }
}

// `steps` is for trying other cables than the search picked.
pub fn place(problem: Problem, draft: Draft, steps: Int) -> SideTable<LegId, Placed> {
  layings = tidy_layings(problem, draft, steps)
  var legs = SideTable<LegId, Placed>.filled_by(layings, laying => placed(problem, draft, laying))
  _ = hand_out(problem.job, edit legs.items)
  legs
}
