// A hookup as the search sees it: a tree of legs for each source socket in use. A leg is a whole
// chain of adapters, and legs meet at forks, which are adapters with several out sockets.
import ./chains { Catalog, Chain, ChainId, Crate }
import ./job { AdapterId, Content, DeviceId, Job, Wish, WishId }
import ./shelf { Pick }
import ./site { Metres, Spot }

pub data Problem { job: Job, catalog: Catalog }

pub fn Problem.chain(self, id: ChainId) -> read Chain { @catalog.chains[id] }

pub type LegId = index of Draft.legs

// A fork goes by the leg that feeds it.
pub type Origin = source(DeviceId, socket: Size) | fork(feed: LegId, socket: Size)
pub type Target = output(DeviceId, socket: Size) | fork(AdapterId, Spot)

pub data Leg {
  origin: Origin,
  chain: ChainId,
  target: Target,
  // The ground that its cables cover together.
  way: Metres,
  // One for each of the chain's stocked cables.
  picks: List<Pick> = [],
}

pub type Draft {
  pub readonly legs: List<Leg> = [],
  // For each wish that's granted, the leg that ends at its output.
  pub readonly last_legs: SideTable<WishId, LegId?>,
  pub readonly crate: Crate,
}

pub fn Draft.new(job: Job) -> Draft {
  Draft { last_legs: SideTable.filled(job.wishes, none), crate: chains.full_crate(job) }
}

pub fn Draft.grants(self, wish: WishId) -> Bool { @last_legs[wish] is not none }

pub fn Draft.missing(self) -> List<WishId> {
  List.filled_by(@last_legs.items.size, index => WishId(index)).filter(wish => not @grants(wish))
}

pub fn Draft.leg_from(self, origin: Origin) -> LegId? {
  LegId(try @legs.find_where(leg => leg.origin == origin))
}

pub fn Draft.has_leg_from(self, source: DeviceId) -> Bool {
  @legs.any(leg => leg.origin is :source(device, _) and device == source)
}

pub fn Draft.has_leg_to(self, target: Target) -> Bool { @legs.any(leg => leg.target == target) }

// Returns the legs that bring a wish from its source, last first. A missing wish has none.
pub fn Draft.trail(self, wish: WishId) -> List<LegId> {
  var trail = List<LegId>(), upstream = @last_legs[wish]
  while upstream is some(leg) {
    trail.push(leg)
    upstream = if leg.origin is :fork(feed, _) { feed } else { none }
  }

  trail
}

// Returns how many forks there are between a leg and its source.
pub fn Draft.depth(self, leg: LegId) -> Int {
  if leg.origin is :fork(feed, _) { @depth(feed) + 1 } else { 0 }
}

// Returns the legs that leave a fork, in the order of the wishes that they serve.
pub fn Draft.branches(self, fork: LegId) -> List<LegId> {
  var branches = List<LegId>()
  for wish in 0..@last_legs.items.size {
    for leg in @trail(WishId(wish)) {
      if leg.origin is :fork(feed, _) and feed == fork { branches.push_unique(leg) }
    }
  }

  branches
}

// One source's legs, and the last leg of each of its wishes, counted among those legs alone.
pub data Trees { legs: List<Leg> = [], last_legs: List<Size?> = [] }

// Returns the same trees whatever order the wishes were granted in. So the legs are numbered
// afresh, and a fork's sockets are told apart only by their kinds, which its legs' chains give.
pub fn Draft.trees_of(self, job: Job, source: DeviceId) -> Trees {
  var trees = Trees {}, ids = List<LegId>()
  for id: WishId, wish in job.wishes {
    if wish.source.device != source { continue }
    var above: Size? = none
    for leg in @trail(id).reversed() {
      if not ids.has(leg) {
        origin = if above is some(feed) { :fork(LegId(feed), 0) } else { leg.origin }
        trees.legs.push(Leg { ..@legs[leg], origin })
        ids.push(leg)
      }

      above = ids.find(leg)
    }

    trees.last_legs.push(above)
  }

  trees
}

pub fn Target.spot(self, job: Job) -> Spot {
  match self {
    :output(device, _) => job.spot_of(device)
    :fork(_, spot) => spot
  }
}

pub fn Draft.spot_of(self, job: Job, origin: Origin) -> Spot {
  match origin {
    :source(device, _) => job.spot_of(device)
    :fork(feed, _) => feed.target.spot(job)
  }
}

// Whether what the wish asks for comes out of this socket.
pub fn Draft.offers(self, problem: Problem, origin: Origin, wish: Wish) -> Bool {
  match origin {
    :source(device, socket) => wish.source.allows(device, socket)
    :fork(feed, _) => @brings(problem, feed, wish)
  }
}

// Whether what the wish asks for gets to the end of this leg.
pub fn Draft.brings(self, problem: Problem, leg: LegId, wish: Wish) -> Bool {
  problem.chain(leg.chain).carries.includes(wish.content) and @offers(problem, leg.origin, wish)
}

// Returns what each leg has to carry for the wishes that depend on it.
pub fn Draft.loads(self, job: Job) -> SideTable<LegId, Content?> {
  var loads = SideTable<LegId, Content?>.filled(@legs, none)
  for id: WishId, wish in job.wishes {
    for leg in @trail(id) {
      loads[leg] = (loads[leg] else wish.content).plus(wish.content)
    }
  }

  loads
}

// A way to grant one more wish.
pub type Move =
  | share(LegId)  // A leg already brings it, as when one cable carries both picture and sound.
  | extend(Leg)   // A new leg starts at a free socket.
  | split(Split)

// Puts a new fork into the leg `cut`. `feed` leads to the fork, `rest` goes on from there to where
// the leg went, and `branch` goes to the wish's output.
pub data Split { cut: LegId, feed: Leg, rest: Leg, branch: Leg }

// A split's feed is added first, so this is what its other legs call their fork.
pub fn Draft.next_leg(self) -> LegId { LegId(@legs.size) }

// Takes the leg's cables and the adapters between them, but not a fork at its end.
pub fn Leg.take_chain(self, problem: Problem, edit crate: Crate) {
  problem.chain(@chain).take_from(edit crate)
  for pick in @picks { crate.cables.reserve(pick) }
}

pub fn Leg.return_chain(self, problem: Problem, edit crate: Crate) {
  problem.chain(@chain).return_to(edit crate)
  for pick in @picks { crate.cables.release(pick) }
}

fn Leg.take_from(self, problem: Problem, edit crate: Crate) {
  @take_chain(problem, edit crate)
  if @target is :fork(adapter, _) { crate.adapters[adapter] -= 1 }
}

pub fn Draft.crate_after(self, problem: Problem, move: Move) -> Crate {
  var crate = @crate
  match move {
    :share(_) => {}
    :extend(leg) => leg.take_from(problem, edit crate)
    :split(split) => {
      @legs[split.cut].return_chain(problem, edit crate)
      split.rest.take_chain(problem, edit crate)
      split.feed.take_from(problem, edit crate)
      split.branch.take_from(problem, edit crate)
    }
  }

  crate
}

pub fn Draft.apply(edit self, problem: Problem, wish: WishId, move: Move) {
  @crate = @crate_after(problem, move)
  last = match move {
    :share(leg) => leg
    :extend(leg) => @add(leg)
    :split(split) => {
      // The rest keeps the leg's id, by which wishes and later legs know its target.
      @legs[split.cut] = split.rest
      _ = @add(split.feed)
      @add(split.branch)
    }
  }

  @last_legs[wish] = last
}

fn Draft.add(edit self, leg: Leg) -> LegId {
  @legs.push(leg)
  LegId(@legs.size - 1)
}

// Returns this draft as if a second crate had arrived, with at least one of each adapter.
pub fn Draft.with_second_crate(self, job: Job) -> Draft {
  var crate = @crate
  for id: AdapterId, adapter in job.adapters { crate.adapters[id] += max(adapter.count, 1) }
  Draft { ..self, crate }
}

// Returns this draft with or without leave to take more cables than the crate holds.
pub fn Draft.ordering_cables(self, can_order: Bool) -> Draft {
  var crate = @crate
  crate.cables.can_order = can_order
  Draft { ..self, crate }
}

// Returns this draft without some of its wishes, and without the legs that only they needed.
pub fn Draft.without(self, problem: Problem, dropped: [WishId]) -> Draft {
  var thinned = copy self
  for wish in dropped { thinned.last_legs[wish] = none }
  loads = thinned.loads(problem.job)

  var kept = Draft(problem.job), new_ids = Map<LegId, LegId>()
  kept.crate.cables.can_order = @crate.cables.can_order
  for id: LegId, leg in @legs {
    if loads[id] is none { continue }
    leg.take_from(problem, edit kept.crate)
    new_ids[id] = kept.add(leg)
  }

  for edit leg in kept.legs {
    if leg.origin is :fork(feed, socket) { leg.origin = :fork(new_ids[feed], socket) }
  }

  for wish: WishId, _ in problem.job.wishes {
    kept.last_legs[wish] = thinned.last_legs[wish].map(leg => new_ids[leg])
  }

  kept
}
