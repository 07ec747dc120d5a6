// Finds where one leg's adapters stand along its route. A stance is built a cable at a time:
// `Landing.next` says what the cable leaves for the rest, and `Course.cost_after` what it costs.
// `spaced` takes one end for each cable, and `tidiest` tries all that could matter.
import ./chains { Link }
import ./job { Job, KindId }
import ./shelf { Pick }
import ./site { Metres, Stop }

// How far one of a leg's cables may go. Those that are made to length share one allowance if
// passive adapters join them. The first has it all, and each hands what it leaves to the next of
// them, which is its heir.
pub data Allowance { limit: Metres, reach: Metres = 0, pick: Pick? = none, has_heir: Bool = false }

pub fn allowances(job: Job, start: KindId, links: [Link], picks: [Pick]) -> List<Allowance> {
  kinds = [start] + links.map(link => link.adapter.outputs[link.socket].kind)
  var cables = kinds.map(kind => Allowance { limit: kind.limit }), first = 0, picked = 0
  for end in 1..=kinds.size {
    if links.get(end - 1) is some(link) and link.adapter.is_passive { continue }
    var room = cables[first..end].map(cable => cable.limit).min() else panic("there's a cable")
    var next_made: Size? = none
    for index in reverse first..end {
      if job.is_stocked(kinds[index]) { continue }
      cables[index].has_heir = next_made is not none
      next_made = index
    }

    for index in first..end {
      if not job.is_stocked(kinds[index]) { continue }
      cables[index].reach = job.reach_of(picks[picked].lot.length)
      cables[index].pick = picks[picked]
      room -= picks[picked].lot.length
      picked += 1
    }

    if next_made is some(index) { cables[index].reach = job.reach_of(room) }
    first = end
  }

  cables
}

// A leg's route, and the cables that have to cover it.
pub data Course { stops: List<Stop>, cables: List<Allowance>, slack: Metres }

fn Course.way(self) -> Metres { @stops[@stops.size - 1].along }

fn Course.is_named(self, along: Metres) -> Bool {
  @stops.any(stop => stop.along == along and stop.spot is :at(_))
}

// Where a cable ends, and the reach that's been handed on to an heir that's still to come.
data Landing { along: Metres = 0, handed: Metres = 0 }

// A stocked cable inherits nothing, and what's handed on goes past it.
fn Landing.reach_of(self, cable: Allowance) -> Metres {
  if cable.pick is none { cable.reach + @handed } else { cable.reach }
}

// A patch leaves its heir the whole allowance, but any other cable takes its slack out of that.
fn Landing.next(self, cable: Allowance, along: Metres, slack: Metres) -> Landing {
  if cable.pick is not none { return Landing { along, handed: @handed } }
  if not cable.has_heir { return Landing { along } }
  used: Metres = if along == @along { 0 } else { along - @along + slack }
  Landing { along, handed: max(@reach_of(cable) - used, 0) }
}

// Lower is better, and the first field outweighs the second.
pub data Cost {
  // The adapters that stand along the way, and not at a named place.
  midway_adapters: Int = 0,
  // How much of the route falls to cables with low limits. Each cable takes its way times its limit
  // off this, so it's least when the cable with the highest limit gets the long stretch.
  strain: i128 = 0,
}

pub Cost is Ordered

// Adds the cost of laying the cable at this index between two points of the route.
fn Course.cost_after(self, before: Cost, index: Size, from: Metres, to: Metres) -> Cost {
  is_midway = index < @cables.size - 1 and not @is_named(to)
  Cost {
    midway_adapters: before.midway_adapters + if is_midway { 1 } else { 0 },
    strain: before.strain - (to - from).units * @cables[index].limit.units,
  }
}

// How far along the route each cable ends. An adapter stands at every end but the last.
pub data Stance { ends: List<Metres> = [], cost: Cost = Cost {} }

// Spreading adapters evenly suits most legs, but pushing each one on may bring a later one to a
// named place.
pub type Spacing = even | far

// Returns one cable's part of a distance, in whole metres, if it and the later ones are to be
// equally far from their limits.
fn fair_share(distance: Metres, limit: Metres, later: Metres) -> Metres {
  share =
    distance.mul_div_decimal(limit, limit + later, :half_up) else panic("a part is under the whole")
  Metres(share.to_int(:half_up))
}

// Chooses where one cable ends. That's at a named place if it can be, and the cable with the
// highest limit gets the long stretch.
fn Course.spaced_end(self, index: Size, from: Landing, spacing: Spacing) -> Metres {
  (cable, later, way) = (@cables[index], @cables[index + 1..], @way())
  if later.is_empty() { return way }
  (start, reach) = (from.along, from.reach_of(cable))
  var onward = later.sum(each => each.reach)
  if cable.pick is not none { onward += from.handed }

  // If the later cables still reach after an heir's slack, this one may end as soon as it likes.
  can_share = cable.has_heir and start + reach - @slack + onward >= way
  nearest = if can_share { start } else { max(start, way - onward) }
  farthest = min(way, start + reach)
  within = @stops
    .map(stop => stop.along)
    .filter(along => nearest <= along <= farthest or (along == start and cable.has_heir))
  named = if later.any(each => each.limit > cable.limit) { within.first() } else { within.last() }
  match spacing {
    :even => named else (start + fair_share(way - start, reach, onward)).clamp(nearest, farthest)
    :far => within.last() else farthest
  }
}

// Stands each adapter in turn, and never goes back. That's quick enough to try for every fit.
pub fn Course.spaced(self, spacing: Spacing) -> Stance {
  var stance = Stance {}, landing = Landing {}
  for index, cable in @cables {
    along = @spaced_end(index, landing, spacing)
    stance.ends.push(along)
    stance.cost = @cost_after(stance.cost, index, landing.along, along)
    landing = landing.next(cable, along, @slack)

    // Reach beyond the end of the route mustn't count toward an heir's fair share.
    if cable.has_heir { landing.handed = min(landing.handed, @way() - along) }
  }

  stance
}

// An adapter that isn't at a named place can slide on until its cable is taut, so no other spot
// between places is needed. The exception is a patch, which saves an heir its slack.
fn Course.possible_ends(self, cable: Allowance, from: Landing) -> List<Metres> {
  farthest = min(from.along + from.reach_of(cable), @way())
  var ends = @stops.map(stop => stop.along).filter(along => from.along <= along < farthest)
  ends.push(farthest)
  if cable.has_heir { ends.push(from.along) }
  ends
}

// Returns a stance with as few adapters along the way as there can be. A spaced one spreads them
// out better, so it's kept if it has no more than that.
pub fn Course.tidiest(self, spaced: Stance) -> Stance {
  if spaced.cost.midway_adapters == 0 { return spaced }
  var cheapest = Map.of_pairs([(Landing {}, Stance {})])
  for index, cable in @cables {
    for landing, before in replace(edit cheapest, Map()) {
      for along in @possible_ends(cable, landing) {
        next = landing.next(cable, along, @slack)
        cost = @cost_after(before.cost, index, landing.along, along)
        if cheapest.get(next) is some(rival) and rival.cost <= cost { continue }
        cheapest[next] = Stance { ends: before.ends + [along], cost }
      }
    }
  }

  best = cheapest.get(Landing { along: @way() }) else panic("the cables reach")
  if best.cost.midway_adapters < spaced.cost.midway_adapters { best } else { spaced }
}
