// Finds a spot for each of a draft's adapters, and a cable from the crate for each stocked one.
import ./chains { Link }
import ./draft { Draft, LegId, Problem }
import ./job { Job, KindId, LotId }
import ./shelf { Pick }
import ./site { Metres, Site, Spot }

// Returns one cable's part of a distance, in whole metres, if it and the later ones are to be
// equally far from their limits.
fn fair_share(distance: Metres, limit: Metres, later: Metres) -> Metres {
  share =
    distance.mul_div_decimal(limit, limit + later, :half_up) else panic("a part is under the whole")
  Metres(share.to_int(:half_up))
}

// How far one of a leg's cables may go. Those that are made to length share one allowance if
// passive adapters join them, so each hands what it leaves to its `heir`.
data Allowance { limit: Metres, reach: Metres = 0, pick: Pick? = none, heir: Size? = none }

fn allowances(job: Job, start: KindId, links: [Link], picks: [Pick]) -> List<Allowance> {
  kinds = [start] + links.map(link => link.adapter.outputs[link.socket].kind)
  var cables = kinds.map(kind => Allowance { limit: kind.limit }), first = 0, picked = 0
  for end in 1..=kinds.size {
    if links.get(end - 1) is some(link) and link.adapter.is_passive { continue }
    var room = cables[first..end].map(cable => cable.limit).min() else panic("there's a cable")
    var next_made: Size? = none
    for index in reverse first..end {
      if job.is_stocked(kinds[index]) { continue }
      cables[index].heir = next_made
      next_made = index
    }

    for index in first..end {
      if not job.is_stocked(kinds[index]) { continue }
      cables[index].reach = picks[picked].lot.length
      cables[index].pick = picks[picked]
      room -= cables[index].reach
      picked += 1
    }

    if next_made is some(index) { cables[index].reach = room }
    first = end
  }

  cables
}

// Returns where the adapters stand between these cables. They go at named places if they can, and
// the cable with the highest limit gets the long stretch.
fn adapter_spots(site: Site, from: Spot, to: Spot, take cables: List<Allowance>) -> List<Spot> {
  stops = site.route(from, to)
  length = stops[stops.size - 1].along
  var spots = List<Spot>(), gone: Metres = 0
  for index in 1..cables.size {
    (cable, later) = (cables[index - 1], cables[index..])
    onward = later.sum(each => each.reach)
    nearest = if cable.heir is none { max(gone, length - onward) } else { gone }
    farthest = min(length, gone + cable.reach)
    within = stops.map(stop => stop.along).filter(along => nearest <= along <= farthest)
    named = if later.any(each => each.limit > cable.limit) { within.first() } else { within.last() }
    gone =
      named else (gone + fair_share(length - gone, cable.reach, onward)).clamp(nearest, farthest)
    if cable.heir is some(heir) { cables[heir].reach = farthest - gone }
    spots.push(site.spot_along(from, to, gone))
  }

  spots
}

// A leg as it's to be laid. It has one more cable than it has adapters.
pub data Placed { links: List<Link>, spots: List<Spot>, cables: List<Need> }

// A cable's way, and the lot that it's from unless it's made to length.
pub data Need { way: Metres, lot: LotId? = none, is_joined: Bool = false }

fn place_leg(problem: Problem, draft: Draft, id: LegId) -> Placed {
  job = problem.job
  leg = draft.legs[id]
  (from, to) = (draft.spot_of(job, leg.origin), leg.target.spot(job))
  links = problem.catalog.links(leg.chain)
  cables = allowances(job, problem.chain(leg.chain).start, links, leg.picks)
  spots = adapter_spots(job.site, from, to, cables)
  ends = [from] + spots + [to]
  needs = List.filled_by(cables.size, index => Need {
    way: job.site.distance(ends[index], ends[index + 1]) else panic("a leg's spots are joined"),
    lot: cables[index].pick?.lot,
    is_joined: cables[index].pick?.is_joined == true,
  })

  Placed { links, spots, cables: needs }
}

// How many cables of each lot are still in the crate.
type Spares = SideTable<LotId, Int>

fn shortest_spare(job: Job, spares: Spares, kind: KindId, way: Metres) -> LotId? {
  for id: LotId, lot in job.lots {
    if lot.kind == kind and lot.length >= way and spares[id] > 0 { return id }
  }

  none
}

// Hands out the cables. Joined ones get just what was picked, since a longer one could break their
// limit. The others take the shortest that reaches, which leaves enough for the rest in any order.
fn hand_out(job: Job, edit legs: [Placed]) -> Spares {
  var spares = Spares.filled_by(job.lots, lot => lot.count)
  for is_joined in [true, false] {
    for edit leg in legs {
      for edit cable in leg.cables {
        picked = cable.lot else continue
        if cable.is_joined != is_joined { continue }
        lot = if is_joined {
          picked
        } else {
          shortest_spare(job, spares, picked.kind, cable.way) else panic("the picks can be had")
        }

        spares[lot] -= 1
        cable.lot = lot
      }
    }
  }

  spares
}

// Swaps cables for shorter ones that are left and would do, and says whether there were any.
fn shorten(job: Job, edit legs: [Placed], edit spares: Spares) -> Bool {
  var has_swapped = false
  for edit leg in legs {
    for edit cable in leg.cables {
      held = cable.lot else continue
      if shortest_spare(job, spares, held.kind, cable.way) is some(lot) and lot < held {
        spares[held] += 1
        spares[lot] -= 1
        cable.lot = lot
        has_swapped = true
      }
    }
  }

  has_swapped
}

pub fn place(problem: Problem, draft: Draft) -> SideTable<LegId, Placed> {
  var legs = SideTable<LegId, Placed>()
  for id: LegId, _ in draft.legs { legs.push(place_leg(problem, draft, id)) }
  var spares = hand_out(problem.job, edit legs.items)
  while shorten(problem.job, edit legs.items, edit spares) {}
  legs
}
