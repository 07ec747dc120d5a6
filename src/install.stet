// Turns a draft into a hookup, by finding a spot for each adapter and laying the cables in order.
import ./chains { Link }
import ./draft { Draft, LegId, Problem }
import ./hookup { Hookup, Jack, NodeId, feeds_every_adapter, node_of }
import ./job { AdapterId, DeviceId, Job, KindId }
import ./shelf { Pick }
import ./site { Metres, Site, Spot }

// Returns one cable's part of a distance, in whole metres, if it and the later ones are to be
// equally far from their limits.
fn fair_share(distance: Metres, limit: Metres, later: Metres) -> Metres {
  share =
    distance.mul_div_decimal(limit, limit + later, :half_up) else panic("a part is under the whole")
  Metres(share.to_int(:half_up))
}

// How far one of a leg's cables may go. Those that are made to length share one allowance if
// passive adapters join them, so each hands what it leaves to its `heir`.
data Allowance { limit: Metres, reach: Metres = 0, heir: Size? = none }

fn allowances(job: Job, start: KindId, links: [Link], picks: [Pick]) -> List<Allowance> {
  kinds = [start] + links.map(link => link.adapter.outputs[link.socket].kind)
  var cables = kinds.map(kind => Allowance { limit: kind.limit }), first = 0, picked = 0
  for end in 1..=kinds.size {
    if links.get(end - 1) is some(link) and link.adapter.is_passive { continue }
    var room = cables[first..end].map(cable => cable.limit).min() else panic("there's a cable")
    var next_made: Size? = none
    for index in reverse first..end {
      if job.is_stocked(kinds[index]) { continue }
      cables[index].heir = next_made
      next_made = index
    }

    for index in first..end {
      if not job.is_stocked(kinds[index]) { continue }
      cables[index].reach = picks[picked].lot.length
      room -= cables[index].reach
      picked += 1
    }

    if next_made is some(index) { cables[index].reach = room }
    first = end
  }

  cables
}

// Returns where the adapters stand between these cables. They go at named places if they can, and
// the cable with the highest limit gets the long stretch.
fn adapter_spots(site: Site, from: Spot, to: Spot, take cables: List<Allowance>) -> List<Spot> {
  stops = site.route(from, to)
  length = stops[stops.size - 1].along
  var spots = List<Spot>(), gone: Metres = 0
  for index in 1..cables.size {
    (cable, later) = (cables[index - 1], cables[index..])
    onward = later.sum(each => each.reach)
    nearest = if cable.heir is none { max(gone, length - onward) } else { gone }
    farthest = min(length, gone + cable.reach)
    within = stops.map(stop => stop.along).filter(along => nearest <= along <= farthest)
    named = if later.any(each => each.limit > cable.limit) { within.first() } else { within.last() }
    gone =
      named else (gone + fair_share(length - gone, cable.reach, onward)).clamp(nearest, farthest)
    if cable.heir is some(heir) { cables[heir].reach = farthest - gone }
    spots.push(site.spot_along(from, to, gone))
  }

  spots
}

// Takes an adapter out of the crate, and lays a cable to it.
fn plug_in(edit hookup: Hookup, from: Jack, adapter: AdapterId, spot: Spot) -> NodeId {
  claim identical(hookup.job, old hookup.job)
  claim if succeeds and feeds_every_adapter(old hookup) { feeds_every_adapter(hookup) }

  node = hookup.unpack(adapter, spot)
  hookup.connect(from, Jack { node, socket: 0 })
  node
}

// Lays a leg and then all that it feeds, so that the cables' numbers follow the signal.
fn lay(edit hookup: Hookup, problem: Problem, draft: Draft, id: LegId, start: Jack) {
  claim identical(hookup.job, old hookup.job)
  claim if succeeds and feeds_every_adapter(old hookup) { feeds_every_adapter(hookup) }

  job = problem.job
  leg = draft.legs[id]
  links = problem.catalog.links(leg.chain)
  cables = allowances(job, problem.chain(leg.chain).start, links, leg.picks)
  spots = adapter_spots(job.site, start.node.spot, leg.target.spot(job), cables)

  var from = start
  for index, link in links {
    node = plug_in(edit hookup, from, link.adapter, spots[index])
    from = Jack { node, socket: link.socket }
  }

  match leg.target {
    :output(device, socket) => hookup.connect(from, Jack { node: node_of(device), socket })
    :fork(adapter, spot) => {
      node = plug_in(edit hookup, from, adapter, spot)

      // The search hands out sockets of one kind in any order, so they're handed out again here.
      var branches = draft.branches(id)
      for socket, output in job.adapters[adapter].outputs {
        index =
          branches.find_where(each => problem.chain(each.chain).start == output.kind) else continue
        next = branches.remove(index)
        lay(edit hookup, problem, draft, next, Jack { node, socket })
      }
    }
  }
}

pub fn install(problem: Problem, draft: Draft) -> Hookup {
  claim identical(result.job, problem.job)
  claim feeds_every_adapter(result)

  var hookup = Hookup(problem.job)
  for id: DeviceId, device in problem.job.devices {
    for socket in 0..device.outputs.size {
      first = draft.leg_from(:source(id, socket)) else continue
      lay(edit hookup, problem, draft, first, Jack { node: node_of(id), socket }) catch refusal {
        panic("the search proposed a hookup that breaks a rule: {refusal}")
      }
    }
  }

  hookup
}
