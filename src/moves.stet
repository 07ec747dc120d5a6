// Finds the ways to add one wish to a draft.
import ./chains { ChainId, Stock }
import ./draft { Draft, Leg, LegId, Move, Origin, Problem, Target }
import ./job { Content, Job, KindId, Wish }
import ./site { Metres }

// How widely to look, and what the looking has come to so far.
pub data Effort {
  // The most chains to try for each leg.
  breadth: Int,
  steps: Int = 0,
  has_skipped_chains: Bool = false,
}

// What a leg has to do.
data Gap { start: KindId, end: KindId, length: Metres, content: Content }

fn chains_for(problem: Problem, gap: Gap, stock: Stock, edit effort: Effort) -> List<ChainId> {
  var found = List<ChainId>()
  effort.steps += 1
  for id in problem.catalog.between(gap.start, gap.end) {
    effort.steps += 1
    chain = problem.chain(id)
    if not (chain.suits(gap.length, gap.content) and chain.is_in(stock)) { continue }
    if found.size == effort.breadth {
      effort.has_skipped_chains = true
      break
    }

    found.push(id)
    if chain.uses.is_empty() { break }  // Where a bare cable will do, every adapter is a waste.
  }

  found
}

// A free out socket that has what the wish asks for, and a free in socket at its output.
data Outlet { origin: Origin, kind: KindId }
data Inlet { target: Target, kind: KindId }

// `carriers` are the legs that bring what the wish asks for.
fn free_outlets(job: Job, draft: Draft, wish: Wish, carriers: [LegId]) -> List<Outlet> {
  taken = Set.of(draft.legs.map(leg => leg.origin))
  source = wish.source.device
  var outlets = List<Outlet>()
  for socket, output in source.outputs {
    origin = Origin.source(source, socket)
    if wish.source.allows(source, socket) and not taken.has(origin) {
      outlets.push(Outlet { origin, kind: output.kind })
    }
  }

  for feed in carriers {
    :fork(id, _) = feed.target else continue
    adapter = job.adapters[id]
    for socket in adapter.distinct_outputs(each => not taken.has(:fork(feed, each))) {
      outlets.push(Outlet { origin: :fork(feed, socket), kind: adapter.outputs[socket].kind })
    }
  }

  outlets
}

fn free_inlets(job: Job, draft: Draft, wish: Wish) -> List<Inlet> {
  output = wish.output.device
  var inlets = List<Inlet>()
  for socket, input in output.inputs {
    target = Target.output(output, socket)
    if wish.output.allows(output, socket) and draft.legs.all(leg => leg.target != target) {
      inlets.push(Inlet { target, kind: input.kind })
    }
  }

  inlets
}

// Visits each move that grants the wish, and takes no other wish away.
pub fn each_move(problem: Problem, draft: Draft, wish: Wish, edit effort: Effort, visit: fn(Move)) {
  effort.steps += 1 + draft.legs.size
  var carriers = List<LegId>()
  for id: LegId, leg in draft.legs {
    if not draft.brings(problem, id, wish) { continue }
    carriers.push(id)
    if leg.target is :output(device, socket) and wish.output.allows(device, socket) {
      visit(:share(id))
    }
  }

  job = problem.job
  outlets = free_outlets(job, draft, wish, carriers)
  for inlet in free_inlets(job, draft, wish) {
    for outlet in outlets {
      length =
        job.site.distance(draft.spot_of(job, outlet.origin), inlet.target.spot(job)) else continue
      gap = Gap { start: outlet.kind, end: inlet.kind, length, content: wish.content }
      for chain in chains_for(problem, gap, draft.stock, edit effort) {
        visit(:extend(Leg { origin: outlet.origin, chain, target: inlet.target, length }))
      }
    }
  }
}
