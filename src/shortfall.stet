// Explains why a wish wasn't granted, in a way that tells the installers what to change.
import ./draft { Draft, Move, Problem }
import ./hookup { Hookup, Jack, node_of }
import ./job { AdapterId, End, Job, KindId, Socket, Wish, WishId }
import ./moves { Effort }
import ./prices { Prices }
import ./site { Metres, length_text }

// Returns the sockets that this end of the wish allows, and whose cable carries its content.
fn usable_sockets(job: Job, wish: Wish, end: End, sockets: [Socket]) -> List<(Size, KindId)> {
  var usable = List<(Size, KindId)>()
  for index, socket in sockets {
    if end.allows(end.device, index) and socket.kind.carries.includes(wish.content) {
      usable.push((index, socket.kind))
    }
  }

  usable
}

// A reason that doesn't depend on any other wish. `reach` is that of the catalog's longest chain.
type Obstacle = too_far(distance: Metres, reach: Metres) | no_way(Text)

// Only a settled search is sure to have had every chain in its catalog.
fn Obstacle.reason(self, is_settled: Bool) -> Text {
  match self {
    :too_far(distance, reach) => {
      chain = if is_settled { "the longest chain" } else { "the longest chain that was found" }
      "it's {length_text(distance)} away, and {chain} reaches {length_text(reach)}"
    }
    :no_way(reason) => reason
  }
}

fn obstacle(problem: Problem, wish: Wish) -> Obstacle? {
  job = problem.job
  (source, output) = (job.devices[wish.source.device], job.devices[wish.output.device])
  content = wish.content.label
  starts = usable_sockets(job, wish, wish.source, source.outputs)
  ends = usable_sockets(job, wish, wish.output, output.inputs)
  if starts.is_empty() {
    return :no_way("{source.name} has no suitable out socket for {content}")
  }

  if ends.is_empty() {
    return :no_way("{output.name} has no suitable in socket for {content}")
  }

  distance = job.site.distance(:at(source.place), :at(output.place)) else {
    (from, to) = (job.site.places[source.place], job.site.places[output.place])
    return :no_way("no listed distances lead from {from} to {to}")
  }

  (start_kinds, end_kinds) = (starts.map(each => each.1), ends.map(each => each.1))
  reach = longest_reach(problem, wish, start_kinds, end_kinds) else {
    (from, to) = (any_of(job, start_kinds), any_of(job, end_kinds))
    return :no_way("nothing in the crate takes {content} from {from} to {to}")
  }

  if reach < distance { :too_far(distance, reach) } else { none }
}

fn full_output(hookup: Hookup, wish: Wish) -> Text? {
  output = hookup.job.devices[wish.output.device]
  ends = usable_sockets(hookup.job, wish, wish.output, output.inputs)
  node = node_of(wish.output.device)
  if ends.any(((socket, _)) => not hookup.has_cable_to(Jack { node, socket })) { return none }
  "every suitable in socket of {output.name} is taken"
}

fn longest_reach(problem: Problem, wish: Wish, starts: [KindId], ends: [KindId]) -> Metres? {
  var reaches = List<Metres>()
  for start in starts {
    for end in ends {
      for id in problem.catalog.between(start, end) {
        chain = problem.chain(id)
        if chain.carries.includes(wish.content) and chain.reach is some(reach) {
          reaches.push(reach)
        }
      }
    }
  }

  reaches.max()
}

fn any_of(job: Job, kinds: [KindId]) -> Text {
  Set.of(kinds).map(kind => job.kinds[kind].label()).join(" or ")
}

// For each wish that more adapters would add to a draft, a reason that names them.
pub type Shortages = Map<Wish, Text>

// A second crate has more chains, and so more spots to try. A move at one of those may turn out to
// need nothing that the first crate lacks.
pub type Stocktake = short(Shortages) | overlooked(WishId, Move)

pub fn take_stock(problem: Problem, draft: Draft) -> Stocktake {
  job = problem.job
  (prices, restocked) = (Prices.favouring(job, draft.stock), draft.with_second_crate(job))
  var shortages = Shortages(), effort = Effort {}
  for missing in draft.missing() {
    wish = job.wishes[missing]
    if obstacle(problem, wish) is not none { continue }
    move = prices.cheapest_move(problem, restocked, wish, edit effort) else continue
    stock = draft.stock_after(problem, move)
    var lacking = List<Text>()
    for id: AdapterId, adapter in job.adapters {
      if stock.adapters[id] < 0 { lacking.push("{-stock.adapters[id]} × {adapter.name}") }
    }

    if lacking.is_empty() { return :overlooked(missing, move) }
    shortages[wish] = "the crate is short of {lacking.join(" and ")}"
  }

  :short(shortages)
}

pub fn explain(
  problem: Problem,
  shortages: Shortages,
  hookup: Hookup,
  wish: Wish,
  is_settled: Bool,
) -> Text {
  obstacle(problem, wish)?.reason(is_settled)
    else full_output(hookup, wish)
    else shortages.get(wish)
    else "other wishes take the sockets that it needs, and no splitter in the crate gets around that"
}
