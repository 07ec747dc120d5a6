// The cables of one chain, and the ways to pick them from the stock.
import ./budget { Meter, steps_per_look }
import ./job { Job, KindId, LotId }
import ./shelf { Lengths, Pick, Shelf, lengths_of, needs_no_more }
import ./site { Metres }

// Cables that passive adapters join, or one cable by itself. If one of them is made to length, it
// takes all the room that the others leave, and any more that are made to length are patches. So
// they reach their limit, less the slack, and less what the stocked ones don't turn into reach.
data Section { limit: Metres, stocked: List<KindId> = [], has_made: Bool = false }

fn Section.with_cable(self, job: Job, kind: KindId) -> Section {
  limit = min(@limit, kind.limit)
  if job.is_stocked(kind) {
    Section { ..self, limit, stocked: @stocked + [kind] }
  } else {
    Section { ..self, limit, has_made: true }
  }
}

// One stocked cable of a chain.
data Slot {
  lengths: Lengths,
  is_joined: Bool,
  // Its section's limit, and whether it's that section's first stocked cable.
  limit: Metres,
  is_first: Bool,
  // The least of that limit that the section's later slots need.
  later_length: Metres = 0,
  // Whether a cable that's made to length takes the rest of that limit.
  has_made: Bool,
  // No picks for the later sections add more reach than this.
  later_reach: Metres = 0,
  // An earlier slot that this one could swap with, and so needn't be longer than.
  twin: Size?,
}

pub type Cabling {
  // The sections before the last that have stocked cables, and how far the others reach.
  earlier: List<Section>,
  made_reach: Metres,
  last: Section,
  // The rest is worked out from those.
  tally: Map<Section, Int> = Map(),
  slots: List<Slot> = [],
  // The most that the sections with a cable that's made to length can reach.
  base_reach: Metres,
  // However it's picked from the listed lengths, its reach is between these.
  least_reach: Metres,
  pub readonly reach: Metres,
}

// Returns none if the listed lengths are too long for one of the sections.
fn cabling_of(job: Job, take earlier: List<Section>, made: Metres, last: Section) -> Cabling? {
  var cabling = Cabling {
    earlier,
    made_reach: made,
    last,
    base_reach: made,
    least_reach: made,
    reach: made,
  }

  var starts = Map<Section, Size>()
  for section in earlier + [last] {
    start = cabling.slots.size
    if not cabling.add(job, section, starts.get(section)) { return none }
    starts[section] = start
  }

  cabling
}

// `twin` is the first slot of the last section that was just like this one.
fn Cabling.add(edit self, job: Job, section: Section, twin: Size?) -> Bool {
  var slots = List<Slot>(), shortest: Metres = 0, least: Metres = 0, most: Metres = 0
  for index, kind in section.stocked {
    lengths = lengths_of(job, kind) else return false
    shortest += job.lots[lengths.first].length
    for edit slot in slots { slot.later_length += job.lots[lengths.first].length }
    least += job.reach_of(job.lots[lengths.first].length)
    most += job.reach_of(job.lots[lengths.last].length)
    alike = section.stocked[..index].find_last_where(other => other == kind)
    slots.push(Slot {
      lengths,
      is_joined: section.has_made or section.stocked.size > 1,
      limit: section.limit,
      is_first: index == 0,
      has_made: section.has_made,
      twin: if index == 0 { twin } else { alike.map(at => @slots.size + at) },
    })
  }

  if shortest > section.limit { return false }
  if section.has_made {
    most = job.reach_of(section.limit)
    least = max(most - job.slack * slots.size, 0)
    @base_reach += most
  } else {
    most = min(most, job.reach_of(section.limit))
    for edit slot in @slots { slot.later_reach += most }
  }

  @least_reach += least
  @reach += most
  if not slots.is_empty() { @tally.increment(section) }
  @slots += slots
  true
}

pub fn bare_cable(job: Job, kind: KindId) -> Cabling? {
  cabling_of(job, [], 0, Section { limit: kind.limit }.with_cable(job, kind))
}

// Adds an adapter, and a cable of this kind beyond it.
pub fn Cabling.extended(self, job: Job, is_passive: Bool, kind: KindId) -> Cabling? {
  if is_passive {
    return cabling_of(job, @earlier, @made_reach, @last.with_cable(job, kind))
  }

  next = Section { limit: kind.limit }.with_cable(job, kind)
  if @last.stocked.is_empty() {
    cabling_of(job, @earlier, @made_reach + job.reach_of(@last.limit), next)
  } else {
    cabling_of(job, @earlier + [@last], @made_reach, next)
  }
}

pub fn Cabling.stocked_count(self) -> Size { @slots.size }

// Returns the distance up to which this does the other's job, with only cables that it would take.
pub fn Cabling.replaces_up_to(self, other: Cabling) -> Metres? {
  if @tally.any((section, count) => count > (other.tally.get(section) else 0)) { return none }

  // The sections that they share reach equally far in both, whichever cables they get.
  if @reach >= other.reach { @reach } else { @least_reach }
}

// Whether it would do so up to `span`, even if passive adapters were added to both.
pub fn Cabling.goes_on_as_well_as(self, other: Cabling, span: Metres) -> Bool {
  @last == other.last
    and @replaces_up_to(other) is not none
    and (@reach >= other.reach or @least_reach - @last.limit >= span)
}

// A pick for each stocked cable, in the chain's order, and how far the chain then reaches.
pub data Fit { picks: List<Pick>, reach: Metres }

pub type Goal =
  // Shortest first, and none that needs all the cables of an earlier one, or of a rival.
  | thriftiest(rivals: List<List<Pick>>)
  // Each reaches farther than the one before.
  | farthest
  | every_mix
  // Longest first. This alone tells apart fits that only swap cables.
  | every_order

pub type Hunt {
  goal: Goal,
  distance: Metres,
  most: Int,
  tries_left: Int,
  shelf: Shelf,
  // The slots that haven't been come to have the least that they could need.
  picks: List<Pick>,
  pub readonly fits: List<Fit> = [],
  pub readonly meter: Meter,
  // This is true if there may be more fits.
  pub readonly is_cut_short: Bool = false,
}

// How many picks a hunt tries for each of a chain's cables, before it gives up.
const tries_per_slot = 1000

// Looks for up to `most` fits that cover the distance.
pub fn Cabling.hunt(
  self,
  job: Job,
  shelf: Shelf,
  take goal: Goal,
  distance: Metres,
  most: Int = Int.max_value(),
  most_steps: Int = Int.max_value(),
) -> Hunt {
  picks = @slots.map(slot => slot.least_pick())
  tries_left = tries_per_slot * @slots.size
  var hunt = Hunt { goal, distance, most, tries_left, shelf, picks, meter: Meter(most_steps) }
  hunt.go_on(job, @slots, Progress { slot: 0, reach: @base_reach, used: 0 })
  hunt
}

// Returns the most steps that a hunt takes to try so many picks for each cable.
pub fn Cabling.steps_for(self, tries: Int) -> Int {
  steps_per_look * tries * (@slots.size + 1).pow(2)
}

fn Slot.least_pick(self) -> Pick { Pick { lot: LotId(@lengths.first), is_joined: false } }

// The next slot, and what the picks before it add to the chain's reach and to their last section.
data Progress { slot: Size, reach: Metres, used: Metres }

fn Hunt.go_on(edit self, job: Job, slots: [Slot], at: Progress) {
  @meter.charge(steps_per_look * (1 + 2 * (slots.size - at.slot)))
  if @is_outdone(job) { return }
  slot = slots.get(at.slot) else return @record(at.reach)
  used: Metres = if slot.is_first { 0 } else { at.used }
  room = slot.limit - used
  if at.reach + job.reach_of(room) + slot.later_reach < @distance { return }
  choices = @choices_from(slots, at.slot)
  most = longest_total(job, choices, edit @shelf) else return
  if at.reach + most < @distance { return }

  bottom = slot.lengths.first
  top = min(choices[0].cap, @shelf.longest_free(slot.lengths) else panic("there's a total"))
  for offset in 0..=top - bottom {
    lot = LotId(if @goal is :thriftiest(_) { bottom + offset } else { top - offset })
    if lot.length > room - slot.later_length { continue }
    if slot.is_joined and not @shelf.can_join(lot) { continue }
    if @tries_left == 0 or @meter.is_spent() or @fits.size == @most {
      @is_cut_short = true
      break
    }

    @tries_left -= 1
    pick = Pick { lot, is_joined: slot.is_joined }
    var reach = at.reach + job.reach_of(lot.length)
    if slot.has_made {
      reach -= job.reach_of(room) - job.reach_of(room - lot.length)
    }

    @picks[at.slot] = pick
    @shelf.reserve(pick)
    @go_on(job, slots, Progress { slot: at.slot + 1, reach, used: used + lot.length })
    @shelf.release(pick)
  }

  @picks[at.slot] = slot.least_pick()
}

// Two fits are compared by counting through both for each pick, at about so many to a look.
const picks_per_look = 8

fn Hunt.is_outdone(edit self, job: Job) -> Bool {
  :thriftiest(rivals) = @goal else return false
  is_outdone = rivals.any(rival => needs_no_more(job, rival, @picks))
    or @fits.any(fit => needs_no_more(job, fit.picks, @picks))
  looks = (rivals.size + @fits.size) * @picks.size * (1 + @picks.size / picks_per_look)
  @meter.charge(steps_per_look * looks)
  is_outdone
}

fn Hunt.record(edit self, reach: Metres) {
  if reach < @distance { return }
  @fits.push(Fit { picks: @picks, reach })
  if @goal is :farthest { @distance = reach + 0.01 }
}

// A slot's lengths, and the longest of them that its twin allows.
data Choice { lengths: Lengths, cap: Int }

fn Hunt.choices_from(self, slots: [Slot], next: Size) -> List<Choice> {
  var choices = List<Choice>()
  for slot in slots[next..] {
    var cap = slot.lengths.last
    if slot.twin is some(twin) and @goal is not :every_order {
      cap = if twin < next { Int(@picks[twin].lot) } else { choices[twin - next].cap }
    }

    choices.push(Choice { lengths: slot.lengths, cap })
  }

  choices
}

// Returns the most that picks from these choices reach together, or none if the cables run out.
fn longest_total(job: Job, choices: [Choice], edit shelf: Shelf) -> Metres? {
  var picks = List<Pick>()
  for choice in choices.sorted_by(each => -each.cap) {
    longest = shelf.longest_free(choice.lengths) else break
    picks.push(Pick { lot: LotId(min(longest, choice.cap)), is_joined: false })
    shelf.reserve(picks[picks.size - 1])
  }

  for pick in picks { shelf.release(pick) }
  if picks.size == choices.size { picks.sum(pick => job.reach_of(pick.lot.length)) } else { none }
}
