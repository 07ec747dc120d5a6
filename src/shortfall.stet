// Explains why a wish wasn't granted, in a way that tells the installers what to change.
import ./chains { Crate }
import ./draft { Draft, Problem }
import ./exhaustive
import ./hookup { Hookup, Jack, node_of }
import ./job { AdapterId, End, Job, KindId, Socket, Wish, WishId }
import ./moves { Effort }
import ./prices { Prices }
import ./site { Metres, length_text }

// Returns the sockets that this end of the wish allows, and whose cable carries its content.
fn usable_sockets(job: Job, wish: Wish, end: End, sockets: [Socket]) -> List<(Size, KindId)> {
  var usable = List<(Size, KindId)>()
  for index, socket in sockets {
    if end.allows(end.device, index) and socket.kind.carries.includes(wish.content) {
      usable.push((index, socket.kind))
    }
  }

  usable
}

// A reason that doesn't depend on any other wish. `reach` is that of the catalog's longest chain.
type Obstacle = too_far(distance: Metres, reach: Metres) | no_way(Text)

// Only a settled search is sure to have had every chain in its catalog.
fn Obstacle.reason(self, is_settled: Bool) -> Text {
  match self {
    :too_far(distance, reach) => {
      chain = if is_settled { "the longest chain" } else { "the longest chain that was found" }
      "it's {length_text(distance)} away, and {chain} reaches {length_text(reach)}"
    }
    :no_way(reason) => reason
  }
}

fn obstacle(problem: Problem, wish: Wish) -> Obstacle? {
  job = problem.job
  (source, output) = (job.devices[wish.source.device], job.devices[wish.output.device])
  content = wish.content.label
  starts = usable_sockets(job, wish, wish.source, source.outputs)
  ends = usable_sockets(job, wish, wish.output, output.inputs)
  if starts.is_empty() {
    return :no_way("{source.name} has no suitable out socket for {content}")
  }

  if ends.is_empty() {
    return :no_way("{output.name} has no suitable in socket for {content}")
  }

  distance = job.site.distance(:at(source.place), :at(output.place)) else {
    (from, to) = (job.site.places[source.place], job.site.places[output.place])
    return :no_way("no listed distances lead from {from} to {to}")
  }

  (start_kinds, end_kinds) = (starts.map(each => each.1), ends.map(each => each.1))
  reach = longest_reach(problem, wish, start_kinds, end_kinds) else {
    (from, to) = (any_of(job, start_kinds), any_of(job, end_kinds))
    return :no_way("nothing in the crate takes {content} from {from} to {to}")
  }

  if reach < distance { :too_far(distance, reach) } else { none }
}

fn full_output(hookup: Hookup, wish: Wish) -> Text? {
  output = hookup.job.devices[wish.output.device]
  ends = usable_sockets(hookup.job, wish, wish.output, output.inputs)
  node = node_of(wish.output.device)
  if ends.any(((socket, _)) => not hookup.has_cable_to(Jack { node, socket })) { return none }
  "every suitable in socket of {output.name} is taken"
}

fn longest_reach(problem: Problem, wish: Wish, starts: [KindId], ends: [KindId]) -> Metres? {
  var reaches = List<Metres>()
  for start in starts {
    for end in ends {
      for id in problem.catalog.between(start, end) {
        chain = problem.chain(id)
        if chain.carries.includes(wish.content) and chain.reach is some(reach) {
          reaches.push(reach)
        }
      }
    }
  }

  reaches.max()
}

fn any_of(job: Job, kinds: [KindId]) -> Text {
  Set.of(kinds).map(kind => job.kinds[kind].label()).join(" or ")
}

// What it would take to add a wish, in the order that they're tried.
pub type Remedy =
  | cables    // More cables, with the other wishes hooked up as they are.
  | rewiring  // More cables, with other wishes hooked up differently.
  | adapters  // More adapters, and any cables that those need.

// The adapters and cables that would add a wish.
pub data Shortage { lacking: List<Text>, remedy: Remedy }

// Unless the search is settled, another hookup may need no more than the crate holds.
fn Shortage.reason(self, is_settled: Bool) -> Text {
  subject = if is_settled { "the crate" } else { "the hookup that was found" }
  "{subject} is short of {@lacking.join(" and ")}"
}

fn crowded_out(is_settled: Bool) -> Text {
  ending = if is_settled {
    "no splitter in the crate gets around that"
  } else {
    "no way around that was found"
  }

  "other wishes take the sockets that it needs, and {ending}"
}

pub type Shortages = Map<Wish, Shortage>

// A second crate has more chains, and so more spots to try. A move at one of those may turn out to
// need nothing that the first crate lacks.
pub type Finding = short(Shortages) | overlooked(Draft)

// Returns the draft with one more wish, by the move that's cheapest with the `supplied` crate.
fn with_wish(
  problem: Problem,
  draft: Draft,
  supplied: Draft,
  wish: WishId,
  edit effort: Effort,
) -> Draft? {
  prices = Prices.favouring(problem.job, draft.crate)
  move = try prices.cheapest_move(problem, supplied, problem.job.wishes[wish], edit effort)
  var added = copy draft
  added.apply(problem, wish, move)
  added
}

// A lack of cables may have driven other wishes to the sockets or adapters that this one needs. So
// this hooks them up again with it: first those that share a device with it, and then all.
fn rewired(
  problem: Problem,
  draft: Draft,
  wish: WishId,
  steps: Int,
  edit effort: Effort,
) -> Draft? {
  added = problem.job.wishes[wish]
  granted = problem.job.wish_ids().filter(other => draft.grants(other))
  neighbours = granted.filter(other => {
    theirs = problem.job.wishes[other]
    theirs.source.device == added.source.device or theirs.output.device == added.output.device
  })

  for moved in [neighbours, granted] {
    start = draft.without(problem, moved)
    var best = exhaustive.complete(problem, start, moved + [wish], steps / 2) else continue

    // The sweep took the first way that it found, however many cables that lacks.
    for other in moved + [wish] {
      if effort.must_hurry() { break }
      rest = best.without(problem, [other])
      again = with_wish(problem, rest, rest, other, edit effort) else continue
      if again.crate.cables.lack_count(problem.job) < best.crate.cables.lack_count(problem.job) {
        best = again
      }
    }

    return best
  }

  none
}

fn lacking_parts(job: Job, crate: Crate) -> List<Text> {
  var adapters = List<Text>(), cables = List<Text>()
  for id: AdapterId, adapter in job.adapters {
    if crate.adapters[id] < 0 { adapters.push("{-crate.adapters[id]} × {adapter.name}") }
  }

  crate.cables.each_lack(job, (lot, count) => cables.push(job.count_cables(count, job.lots[lot])))
  adapters + cables.reversed()
}

// Whether the wish could be connected if it had the crate to itself, and more cables of the listed
// lengths.
fn is_worth_a_remedy(problem: Problem, wish: WishId, edit effort: Effort) -> Bool {
  if obstacle(problem, problem.job.wishes[wish]) is none { return true }
  if not problem.job.has_stock() { return false }
  empty = Draft(problem.job).ordering_cables(true)
  with_wish(problem, empty, empty, wish, edit effort) is not none
}

// Returns the first remedy that adds the wish, and the draft that it leads to.
fn first_remedy(
  problem: Problem,
  draft: Draft,
  wish: WishId,
  rewiring_steps: Int,
  edit effort: Effort,
) -> (Remedy, Draft)? {
  job = problem.job
  if job.has_stock() {
    if with_wish(problem, draft, draft, wish, edit effort) is some(larger) {
      return (:cables, larger)
    }

    if rewired(problem, draft, wish, rewiring_steps, edit effort) is some(larger) {
      return (:rewiring, larger)
    }
  }

  // An obstacle is named rather than the adapters that might overcome it.
  if obstacle(problem, job.wishes[wish]) is not none { return none }
  (:adapters, try with_wish(problem, draft, draft.with_second_crate(job), wish, edit effort))
}

// Works out what the crate lacks for each missing wish. `rewiring_steps` is for hooking other
// wishes up differently, and `effort` is for the rest.
pub fn find_shortages(
  problem: Problem,
  found: Draft,
  rewiring_steps: Int,
  edit effort: Effort,
) -> Finding {
  job = problem.job
  draft = found.ordering_cables(job.has_stock())
  wishes = draft.missing().filter(wish => is_worth_a_remedy(problem, wish, edit effort))
  var shortages = Shortages()
  for wish in wishes {
    share = rewiring_steps / wishes.size
    (remedy, larger) = first_remedy(problem, draft, wish, share, edit effort) else continue
    lacking = lacking_parts(job, larger.crate)
    if lacking.is_empty() { return :overlooked(larger.ordering_cables(false)) }
    shortages[job.wishes[wish]] = Shortage { lacking, remedy }
  }

  :short(shortages)
}

// Gives the first of five reasons that holds.
pub fn explain(
  problem: Problem,
  shortages: Shortages,
  hookup: Hookup,
  wish: Wish,
  is_settled: Bool,
) -> Text {
  shortage = shortages.get(wish)

  // 1. It lacks cables that would let other wishes move, whichever sockets those have now.
  if shortage is some(found) and found.remedy == :rewiring { return found.reason(is_settled) }

  // 2. It couldn't be connected even by itself, and no more cables were found to mend that.
  if shortage is none and obstacle(problem, wish) is some(found) { return found.reason(is_settled) }

  // 3. Its output has no socket left, so no more parts would help.
  if full_output(hookup, wish) is some(reason) { return reason }

  // 4. It lacks cables, or else adapters.
  if shortage is some(found) { return found.reason(is_settled) }

  // 5. Other wishes are in its way.
  crowded_out(is_settled)
}
