// Explains why a wish wasn't granted, in a way that tells the installers what to change.
import ./draft { Draft, Problem }
import ./hookup { Hookup, Jack, node_of }
import ./job { AdapterId, End, Job, KindId, Socket, Wish }
import ./moves { Effort }
import ./prices { Prices }
import ./site { Metres, length_text }

// Returns the sockets that this end of the wish allows, and whose cable carries its content.
fn usable_sockets(job: Job, wish: Wish, end: End, sockets: [Socket]) -> List<(Size, KindId)> {
  var usable = List<(Size, KindId)>()
  for index, socket in sockets {
    if end.allows(end.device, index) and socket.kind.carries.includes(wish.content) {
      usable.push((index, socket.kind))
    }
  }

  usable
}

// Returns a reason that doesn't depend on the adapters that other wishes use.
fn obstacle(problem: Problem, hookup: Hookup, wish: Wish) -> Text? {
  job = problem.job
  (source, output) = (job.devices[wish.source.device], job.devices[wish.output.device])
  content = wish.content.label
  starts = usable_sockets(job, wish, wish.source, source.outputs)
  ends = usable_sockets(job, wish, wish.output, output.inputs)
  if starts.is_empty() {
    return "{source.name} has no suitable out socket for {content}"
  }

  if ends.is_empty() {
    return "{output.name} has no suitable in socket for {content}"
  }

  distance = job.site.distance(:at(source.place), :at(output.place)) else {
    (from, to) = (job.site.places[source.place], job.site.places[output.place])
    return "no listed distances lead from {from} to {to}"
  }

  (start_kinds, end_kinds) = (starts.map(each => each.1), ends.map(each => each.1))
  reach = longest_reach(problem, wish, start_kinds, end_kinds) else {
    (from, to) = (any_of(job, start_kinds), any_of(job, end_kinds))
    return "nothing in the crate takes {content} from {from} to {to}"
  }

  if reach < distance {
    return "it's {length_text(distance)} away, and the longest chain reaches {length_text(reach)}"
  }

  node = node_of(wish.output.device)
  if ends.all(((socket, _)) => hookup.has_cable_to(Jack { node, socket })) {
    return "every suitable in socket of {output.name} is taken"
  }

  none
}

fn longest_reach(problem: Problem, wish: Wish, starts: [KindId], ends: [KindId]) -> Metres? {
  var reaches = List<Metres>()
  for start in starts {
    for end in ends {
      for id in problem.catalog.between(start, end) {
        chain = problem.chain(id)
        if chain.carries.includes(wish.content) { reaches.push(chain.reach) }
      }
    }
  }

  reaches.max()
}

fn any_of(job: Job, kinds: [KindId]) -> Text {
  Set.of(kinds).map(kind => job.kinds[kind].label()).join(" or ")
}

// Returns the adapters that would add this wish to the draft, if the crate had more of them.
fn shortage(problem: Problem, draft: Draft, wish: Wish) -> Text? {
  job = problem.job
  var effort = Effort {}
  prices = Prices.favouring(job, draft.stock)
  move = try prices.cheapest_move(problem, draft.with_second_crate(job), wish, edit effort)
  stock = draft.stock_after(problem, move)
  var lacking = List<Text>()
  for id: AdapterId, adapter in job.adapters {
    if stock[id] < 0 { lacking.push("{-stock[id]} × {adapter.name}") }
  }

  if lacking.is_empty() { panic("the search leaves out no wish that fits") }
  "the crate is short of {lacking.join(" and ")}"
}

pub fn explain(problem: Problem, draft: Draft, hookup: Hookup, wish: Wish) -> Text {
  obstacle(problem, hookup, wish)
    else shortage(problem, draft, wish)
    else "other wishes take the sockets that it needs, and no splitter in the crate gets around that"
}
