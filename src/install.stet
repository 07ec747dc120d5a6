// Turns a draft into a hookup, by laying its cables in order.
import ./draft { Draft, LegId, Problem }
import ./hookup { Hookup, Jack, NodeId, feeds_every_adapter, node_of }
import ./job { AdapterId, DeviceId, Lot }
import ./placing { Placed }
import ./site { Spot }

// Takes an adapter out of the crate, and lays a cable to it.
fn plug_in(edit hookup: Hookup, from: Jack, lot: Lot?, adapter: AdapterId, spot: Spot) -> NodeId {
  claim identical(hookup.job, old hookup.job)
  claim if succeeds and feeds_every_adapter(old hookup) { feeds_every_adapter(hookup) }

  node = hookup.unpack(adapter, spot)
  hookup.connect(from, Jack { node, socket: 0 }, lot)
  node
}

// Lays a leg and then all that it feeds, so that the cables' numbers follow the signal.
fn lay(
  edit hookup: Hookup,
  problem: Problem,
  draft: Draft,
  placed: SideTable<LegId, Placed>,
  id: LegId,
  start: Jack,
) {
  claim identical(hookup.job, old hookup.job)
  claim if succeeds and feeds_every_adapter(old hookup) { feeds_every_adapter(hookup) }

  job = problem.job
  leg = draft.legs[id]
  lots = placed[id].cables.map(cable => cable.lot.map(lot => job.lots[lot]))
  last = lots[lots.size - 1]

  var from = start
  for index, link in placed[id].links {
    node = plug_in(edit hookup, from, lots[index], link.adapter, placed[id].spots[index])
    from = Jack { node, socket: link.socket }
  }

  match leg.target {
    :output(device, socket) => hookup.connect(from, Jack { node: node_of(device), socket }, last)
    :fork(adapter, spot) => {
      node = plug_in(edit hookup, from, last, adapter, spot)

      // The search hands out sockets of one kind in any order, so they're handed out again here.
      var branches = draft.branches(id)
      for socket, output in job.adapters[adapter].outputs {
        index =
          branches.find_where(each => problem.chain(each.chain).start == output.kind) else continue
        next = branches.remove(index)
        lay(edit hookup, problem, draft, placed, next, Jack { node, socket })
      }
    }
  }
}

pub fn install(problem: Problem, draft: Draft, steps: Int) -> Hookup {
  claim identical(result.job, problem.job)
  claim feeds_every_adapter(result)

  placed = placing.place(problem, draft, steps)
  var hookup = Hookup(problem.job)
  for id: DeviceId, device in problem.job.devices {
    for socket in 0..device.outputs.size {
      first = draft.leg_from(:source(id, socket)) else continue
      lay(edit hookup, problem, draft, placed, first, Jack {
        node: node_of(id),
        socket,
      }) catch refusal {
        panic("the search proposed a hookup that breaks a rule: {refusal}")
      }
    }
  }

  hookup
}
