// Turns a draft into a hookup, by finding a spot for each adapter and laying the cables in order.
import ./draft { Draft, LegId, Problem }
import ./hookup { Hookup, Jack, NodeId, feeds_every_adapter, node_of }
import ./job { AdapterId, DeviceId }
import ./site { Metres, Site, Spot }

// Returns one cable's part of a distance, in whole metres, if it and the later ones are to be
// equally far from their limits.
fn fair_share(distance: Metres, limit: Metres, later: [Metres]) -> Metres {
  reach = limit + later.sum(each => each)
  share = distance.mul_div_decimal(limit, reach, :half_up) else panic("a part is under the whole")
  Metres(share.to_int(:half_up))
}

// Returns where the adapters stand between cables that have these limits. They go at named places
// if they can, and the cable with the highest limit gets the long stretch.
fn adapter_spots(site: Site, from: Spot, to: Spot, limits: [Metres]) -> List<Spot> {
  stops = site.route(from, to)
  length = stops[stops.size - 1].along
  var spots = List<Spot>(), gone: Metres = 0
  for index in 1..limits.size {
    (limit, later) = (limits[index - 1], limits[index..])
    nearest = max(gone, length - later.sum(each => each))
    farthest = min(length, gone + limit)
    within = stops.map(stop => stop.along).filter(along => nearest <= along <= farthest)
    named = if later.any(each => each > limit) { within.first() } else { within.last() }
    gone = named else (gone + fair_share(length - gone, limit, later)).clamp(nearest, farthest)
    spots.push(site.spot_along(from, to, gone))
  }

  spots
}

// Takes an adapter out of the crate, and lays a cable to it.
fn plug_in(edit hookup: Hookup, from: Jack, adapter: AdapterId, spot: Spot) -> NodeId {
  claim identical(hookup.job, old hookup.job)
  claim if succeeds and feeds_every_adapter(old hookup) { feeds_every_adapter(hookup) }

  node = hookup.unpack(adapter, spot)
  hookup.connect(from, Jack { node, socket: 0 })
  node
}

// Lays a leg and then all that it feeds, so that the cables' numbers follow the signal.
fn lay(edit hookup: Hookup, problem: Problem, draft: Draft, id: LegId, start: Jack) {
  claim identical(hookup.job, old hookup.job)
  claim if succeeds and feeds_every_adapter(old hookup) { feeds_every_adapter(hookup) }

  job = problem.job
  leg = draft.legs[id]
  links = problem.catalog.links(leg.chain)
  kinds = [start.node.outputs[start.socket].kind]
    + links.map(link => job.adapters[link.adapter].outputs[link.socket].kind)
  limits = kinds.map(kind => Metres(job.kinds[kind].limit))
  spots = adapter_spots(job.site, start.node.spot, leg.target.spot(job), limits)

  var from = start
  for index, link in links {
    node = plug_in(edit hookup, from, link.adapter, spots[index])
    from = Jack { node, socket: link.socket }
  }

  match leg.target {
    :output(device, socket) => hookup.connect(from, Jack { node: node_of(device), socket })
    :fork(adapter, spot) => {
      node = plug_in(edit hookup, from, adapter, spot)

      // The search hands out sockets of one kind in any order, so they're handed out again here.
      var branches = draft.branches(id)
      for socket, output in job.adapters[adapter].outputs {
        index =
          branches.find_where(each => problem.chain(each.chain).start == output.kind) else continue
        next = branches.remove(index)
        lay(edit hookup, problem, draft, next, Jack { node, socket })
      }
    }
  }
}

pub fn install(problem: Problem, draft: Draft) -> Hookup {
  claim identical(result.job, problem.job)
  claim feeds_every_adapter(result)

  var hookup = Hookup(problem.job)
  for id: DeviceId, device in problem.job.devices {
    for socket in 0..device.outputs.size {
      first = draft.leg_from(:source(id, socket)) else continue
      lay(edit hookup, problem, draft, first, Jack { node: node_of(id), socket }) catch refusal {
        panic("the search proposed a hookup that breaks a rule: {refusal}")
      }
    }
  }

  hookup
}
