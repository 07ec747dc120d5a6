// Works out the useful ways to put the crate's adapters in a row, from each kind of cable to each
// other. A chain isn't tied to any place: it covers any distance up to the sum of its cables'
// limits less their slack, where cables that passive adapters join share one limit.
import ./budget {
  Meter, catalog_tries_in_a_hurry, chains_in_a_hurry, steps_per_measured_cable, steps_per_rival,
  usual_catalog_steps,
}
import ./cabling { Cabling, bare_cable }
import ./job { AdapterId, Content, Job, KindId }
import ./shelf { Shelf }
import ./site { Metres }

// What's left in the crate.
pub data Crate { adapters: SideTable<AdapterId, Int>, cables: Shelf }

pub fn full_crate(job: Job) -> Crate {
  Crate {
    adapters: SideTable.filled_by(job.adapters, adapter => adapter.count),
    cables: Shelf(job),
  }
}

pub type ChainId = index of Catalog.chains

// An adapter in a chain, and the out socket that the chain leaves it by.
pub data Link { adapter: AdapterId, socket: Size }

pub data Use { adapter: AdapterId, count: Int }

// A cable, and then a link and another cable any number of times.
pub data Chain {
  start: KindId,
  end: KindId,
  carries: Content,
  cabling: Cabling,
  // How far it reaches with the whole crate's cables. If there aren't enough, this is none, and the
  // chain is only kept to say what the crate is short of.
  reach: Metres? = none,
  uses: List<Use> = [],
  // This chain without its last link, and that link. A bare cable has none.
  last: (ChainId, Link)? = none,
  // Up to this distance, another chain does the same job with only some of this one's parts.
  wasteful_up_to: Metres? = none,
}

// These three are about its adapters. Its cables are picked for each leg.
pub fn Chain.is_in(self, crate: Crate) -> Bool {
  @uses.all(use => use.count <= crate.adapters[use.adapter])
}

pub fn Chain.take_from(self, edit crate: Crate) {
  for use in @uses { crate.adapters[use.adapter] -= use.count }
}

pub fn Chain.return_to(self, edit crate: Crate) {
  for use in @uses { crate.adapters[use.adapter] += use.count }
}

pub fn Chain.is_stocked(self) -> Bool { @cabling.stocked_count() > 0 }

pub fn Chain.suits(self, distance: Metres, content: Content) -> Bool {
  distance <= @cabling.reach and @carries.includes(content) and not @is_wasteful_at(distance)
}

fn Chain.is_wasteful_at(self, distance: Metres) -> Bool {
  @wasteful_up_to is some(covered) and distance <= covered
}

fn Chain.is_always_wasteful(self, span: Metres) -> Bool {
  @is_wasteful_at(min(@cabling.reach, span))
}

pub fn Chain.uses_no_more_than(self, other: Chain) -> Bool {
  @uses.all(mine => {
    other.uses.any(theirs => theirs.adapter == mine.adapter and theirs.count >= mine.count)
  })
}

// A chain that the crate has the cables for is only measured by what it reaches with those. One
// with stocked cables is also matched by any that reaches `enough`, even if it goes farther.
fn Chain.reaches_as_far_as(self, other: Chain, enough: Metres) -> Bool {
  theirs = other.reach else return @cabling.reach >= min(other.cabling.reach, enough)
  @reach is some(mine) and (mine >= theirs or (other.is_stocked() and mine >= enough))
}

// What a chain is kept for. Each purpose has room of its own in the catalog.
type Purpose = legs | prolonging | shortage

fn Chain.purpose(self, span: Metres) -> Purpose {
  if @reach is none { return :shortage }
  if @is_always_wasteful(span) { :prolonging } else { :legs }
}

pub type Catalog {
  pub readonly chains: List<Chain> = [],
  // This is false if the crate allows so many chains that some were left out.
  pub readonly is_complete: Bool = true,
  // Once this is spent, the catalog is in a hurry.
  meter: Meter,
  // How many chains between two kinds are kept before the catalog starts to choose.
  room: Int,
  // No way on the site is longer than this.
  span: Metres,
  by_ends: SideTable<KindId, SideTable<KindId, List<ChainId>>>,
  // The ways that two legs can leave each adapter, which the search asks for at every cut.
  pub readonly output_pairs: SideTable<AdapterId, List<(Size, Size)>>,
}

// Returns the chains that begin and end with these kinds of cable, with the fewest adapters first.
pub fn Catalog.between(self, start: KindId, end: KindId) -> [ChainId] { @by_ends[start][end] }

pub fn Catalog.links(self, chain: ChainId) -> List<Link> {
  var links = List<Link>(), rest = chain
  while rest.last is some((shorter, link)) {
    links.push(link)
    rest = shorter
  }

  links.reversed()
}

// After so many steps it hurries, and after twice as many it stops.
pub fn Catalog.new(job: Job, room: Int, steps: Int = usual_catalog_steps) -> Catalog {
  no_chains = SideTable<KindId, List<ChainId>>.filled(job.kinds, [])
  var catalog = Catalog {
    meter: Meter(steps),
    room,
    span: job.site.span(),
    by_ends: SideTable.filled(job.kinds, no_chains),
    output_pairs: SideTable.filled_by(job.adapters, adapter => adapter.distinct_output_pairs()),
  }

  var waiting = Deque<List<Chain>>()
  for start: KindId, kind in job.kinds {
    cabling = bare_cable(job, start) else continue
    if job.can_start_leg(start) {
      waiting.push_back([Chain { start, end: start, carries: kind.carries, cabling }])
    }
  }

  // The starts take turns, so that each has its short chains before the steps run out.
  while waiting.pop_front() is some(candidates) {
    added = catalog.add_useful(job, candidates)
    if catalog.meter.is_spent_twice_over() { break }
    longer = added.flat_map(chain => catalog.extensions(job, chain))
    if not longer.is_empty() { waiting.push_back(longer) }
  }

  if catalog.meter.is_spent() { catalog.is_complete = false }
  catalog
}

// Returns the chains that add one adapter to this one.
fn Catalog.extensions(self, job: Job, chain: ChainId) -> List<Chain> {
  var longer = List<Chain>()
  for id: AdapterId, adapter in job.adapters {
    if adapter.input.kind != chain.end { continue }
    count = (chain.uses.first_where(use => use.adapter == id)?.count else 0) + 1
    if count > adapter.count { continue }

    uses = chain.uses.filter(use => use.adapter != id) + [Use { adapter: id, count }]
    for socket in adapter.distinct_outputs(_ => true) {
      end = adapter.outputs[socket].kind
      carries = chain.carries.overlap(end.carries) else continue
      cabling = chain.cabling.extended(job, adapter.is_passive, end) else continue
      last = (chain, Link { adapter: id, socket })
      longer.push(Chain { start: chain.start, end, carries, cabling, uses, last })
    }
  }

  longer
}

// Adds the candidates, which are all of one size, unless they're a waste or are crowded out.
fn Catalog.add_useful(edit self, job: Job, take candidates: List<Chain>) -> List<ChainId> {
  for edit chain in candidates { chain.reach = @measure(job, chain.cabling) }
  candidates.sort_by(chain => chain.rank(job))

  var added = List<ChainId>()
  for candidate in take candidates {
    rivals = @between(candidate.start, candidate.end)
      .filter(rival => rival.carries.includes(candidate.carries))
    @meter.charge(steps_per_rival * rivals.size + added.size)
    chain = @unless_wasteful(job, candidate, rivals) else continue
    if @is_crowded_out(job, chain, rivals, added) {
      if chain.purpose(@span) != :shortage { @is_complete = false }
    } else {
      added.push(@add(chain))
    }
  }

  added
}

fn Catalog.add(edit self, take chain: Chain) -> ChainId {
  id = ChainId(@chains.size)
  @by_ends[chain.start][chain.end].push(id)
  @chains.push(chain)
  id
}

// Returns how far the whole crate's cables reach, or none if there aren't enough.
fn Catalog.measure(edit self, job: Job, cabling: Cabling) -> Metres? {
  // The catalog may run to twice its steps, so a hunt gets twice those that are left.
  most_steps = max(2 * @meter.left(), cabling.steps_for(catalog_tries_in_a_hurry))
  hunt = cabling.hunt(job, Shelf(job), :farthest, 0, most_steps: most_steps)
  @meter.charge(hunt.meter.used + steps_per_measured_cable * (1 + cabling.stocked_count()))
  if hunt.is_cut_short { @is_complete = false }
  hunt.fits.last()?.reach
}

// Which chains of one size get the room. Lower is better, and an earlier field outweighs all the
// rest.
data Rank {
  adapter_models: Int,
  negated_reach: Int,
  // A chain only grows at its end, so passive adapters that weren't used early can't be made up
  // for.
  active_adapters: Int,
  // This is with as many cables of the listed lengths as it could use.
  negated_best_reach: Int,
  loses_content: Bool,
}

Rank is Ordered

fn Chain.rank(self, job: Job) -> Rank {
  Rank {
    adapter_models: @uses.size,
    negated_reach: -(@reach else 0).units,
    active_adapters: @uses.sum(use => if use.adapter.is_passive { 0 } else { use.count }),
    negated_best_reach: -@cabling.reach.units,
    loses_content: @carries != :both,
  }
}

// Notes how far a rival does the chain's job with only some of its parts. Returns none if that's
// every distance on the site, and no passive adapter could yet make the chain worth having.
fn Catalog.unless_wasteful(self, job: Job, take candidate: Chain, rivals: [ChainId]) -> Chain? {
  thriftier = rivals.filter(rival => @chains[rival].uses_no_more_than(candidate))
  covered = thriftier.filter_map(rival => rival.cabling.replaces_up_to(candidate.cabling)).max()
  chain = Chain { ..candidate, wasteful_up_to: covered }
  is_waste = chain.is_always_wasteful(@span)
    and (not job.can_prolong(chain.end)
      or thriftier.any(rival => rival.cabling.goes_on_as_well_as(chain.cabling, @span)))
  if is_waste { none } else { chain }
}

// Even with no room left, this many of the simplest chains of each size are kept.
const kept_of_each_size = 8

// Whether there's no room for the chain, and a rival reaches as far as it does, or far enough.
// `added` is the chains of its size that have been kept so far.
fn Catalog.is_crowded_out(
  self,
  job: Job,
  chain: Chain,
  rivals: [ChainId],
  added: [ChainId],
) -> Bool {
  purpose = chain.purpose(@span)
  new_peers =
    added.count(other => other.end == chain.end and @chains[other].purpose(@span) == purpose)
  if @meter.is_spent() { return @is_hurried_past(job, chain, rivals, new_peers) }

  peers = rivals.count(rival => @chains[rival].purpose(@span) == purpose)
  is_crowded =
    (peers >= @room and new_peers >= kept_of_each_size) or chain.cabling.stocked_count() > @room
  is_crowded and rivals.any(rival => @chains[rival].reaches_as_far_as(chain, @span))
}

// In a hurry there's only room for a few chains of each size, and none that's longer than the site.
fn Catalog.is_hurried_past(
  self,
  job: Job,
  chain: Chain,
  rivals: [ChainId],
  new_peers: Int,
) -> Bool {
  // A passive adapter may yet cost a chain the reach of its last cable.
  enough = @span + chain.end.limit
  is_crowded = new_peers >= chains_in_a_hurry or (chain.reach else chain.cabling.reach) >= enough
  is_crowded and rivals.any(rival => @chains[rival].reaches_as_far_as(chain, enough))
}
