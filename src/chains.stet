// Works out the useful ways to put the crate's adapters in a row, from each kind of cable to each
// other. A chain isn't tied to any place: it covers any distance up to the sum of its cables'
// limits, where cables that passive adapters join count as one.
import ./job { AdapterId, Content, Job, KindId }
import ./site { Metres }

// How many of each adapter are left in the crate.
pub type Stock = SideTable<AdapterId, Int>

pub fn full_crate(job: Job) -> Stock { Stock.filled_by(job.adapters, adapter => adapter.count) }

pub type ChainId = index of Catalog.chains

// An adapter in a chain, and the out socket that the chain leaves it by.
pub data Link { adapter: AdapterId, socket: Size }

pub data Use { adapter: AdapterId, count: Int }

// A cable, and then a link and another cable any number of times.
pub data Chain {
  start: KindId,
  end: KindId,
  carries: Content,
  reach: Metres,
  // The limit of its last cable, together with any that are joined to that one.
  last_limit: Metres,
  uses: List<Use> = [],
  // This chain without its last link, and that link. A bare cable has none.
  last: (ChainId, Link)? = none,
  // Up to this distance, another chain does the same job with only some of this one's adapters.
  wasteful_up_to: Metres? = none,
}

pub fn Chain.is_in(self, stock: Stock) -> Bool { @uses.all(use => use.count <= stock[use.adapter]) }

pub fn Chain.take_from(self, edit stock: Stock) {
  for use in @uses { stock[use.adapter] -= use.count }
}

pub fn Chain.return_to(self, edit stock: Stock) {
  for use in @uses { stock[use.adapter] += use.count }
}

pub fn Chain.suits(self, distance: Metres, content: Content) -> Bool {
  distance <= @reach and @carries.includes(content) and not @is_wasteful_at(distance)
}

fn Chain.is_wasteful_at(self, distance: Metres) -> Bool {
  @wasteful_up_to is some(covered) and distance <= covered
}

fn Chain.uses_no_more_than(self, other: Chain) -> Bool {
  @uses.all(mine => {
    other.uses.any(theirs => theirs.adapter == mine.adapter and theirs.count >= mine.count)
  })
}

// Whether this would still reach as far as the other, if passive adapters were added to both.
fn Chain.goes_on_as_well_as(self, other: Chain, span: Metres) -> Bool {
  @last_limit == other.last_limit and (@reach >= other.reach or @reach - @last_limit >= span)
}

pub type Catalog {
  pub readonly chains: List<Chain> = [],
  // This is false if the crate allows so many chains that some were left out.
  pub readonly is_complete: Bool = true,
  by_ends: SideTable<KindId, SideTable<KindId, List<ChainId>>>,
}

// Returns the chains that begin and end with these kinds of cable, with the fewest adapters first.
pub fn Catalog.between(self, start: KindId, end: KindId) -> [ChainId] { @by_ends[start][end] }

pub fn Catalog.links(self, chain: ChainId) -> List<Link> {
  var links = List<Link>(), rest = chain
  while rest.last is some((shorter, link)) {
    links.push(link)
    rest = shorter
  }

  links.reversed()
}

// `room` is how many chains between two kinds are kept before the catalog starts to choose.
pub fn Catalog.new(job: Job, room: Int) -> Catalog {
  no_chains = SideTable<KindId, List<ChainId>>.filled(job.kinds, [])
  var catalog = Catalog { by_ends: SideTable.filled(job.kinds, no_chains) }
  span = job.site.span()
  for start: KindId, kind in job.kinds {
    var candidates: List<Chain> = [
      Chain { start, end: start, carries: kind.carries, reach: kind.limit, last_limit: kind.limit },
    ]
    while not candidates.is_empty() {
      added = catalog.add_useful(job, candidates, span, room)
      candidates = added.flat_map(chain => catalog.extensions(job, chain))
    }
  }

  catalog
}

// Returns the chains that add one adapter to this one.
fn Catalog.extensions(self, job: Job, chain: ChainId) -> List<Chain> {
  var longer = List<Chain>()
  for id: AdapterId, adapter in job.adapters {
    if adapter.input.kind != chain.end { continue }
    count = (chain.uses.first_where(use => use.adapter == id)?.count else 0) + 1
    if count > adapter.count { continue }

    uses = chain.uses.filter(use => use.adapter != id) + [Use { adapter: id, count }]
    for socket in adapter.distinct_outputs(_ => true) {
      end = adapter.outputs[socket].kind
      carries = chain.carries.overlap(end.carries) else continue
      last = (chain, Link { adapter: id, socket })
      prolonged: Metres = if adapter.is_passive { chain.last_limit } else { 0 }
      last_limit: Metres = if adapter.is_passive {
        min(chain.last_limit, end.limit)
      } else {
        end.limit
      }

      longer.push(Chain {
        start: chain.start,
        end,
        carries,
        reach: chain.reach - prolonged + last_limit,
        last_limit,
        uses,
        last,
      })
    }
  }

  longer
}

// Even with no room left, this many of the simplest chains of each size are kept.
const kept_of_each_size = 8

// Adds the candidates, which are all of one size, that aren't wasteful at every distance on the
// site. One that reaches farther than any before it is always added.
fn Catalog.add_useful(
  edit self,
  job: Job,
  take candidates: List<Chain>,
  span: Metres,
  room: Int,
) -> List<ChainId> {
  candidates.sort_by(chain => (chain.uses.size, -chain.reach.units, chain.carries != :both))
  var added = List<ChainId>()
  for candidate in take candidates {
    rivals = @between(candidate.start, candidate.end)
      .filter(rival => rival.carries.includes(candidate.carries))
    thriftier = rivals.filter(rival => @chains[rival].uses_no_more_than(candidate))
    chain = Chain { ..candidate, wasteful_up_to: thriftier.map(rival => rival.reach).max() }
    if chain.is_wasteful_at(min(chain.reach, span))
        and (not job.can_prolong(chain.end)
          or thriftier.any(rival => @chains[rival].goes_on_as_well_as(chain, span))) {
      continue
    }

    if rivals.size >= room
        and added.count(other => other.end == chain.end) >= kept_of_each_size
        and rivals.any(rival => rival.reach >= chain.reach) {
      @is_complete = false
      continue
    }

    id = ChainId(@chains.size)
    @by_ends[chain.start][chain.end].push(id)
    @chains.push(chain)
    added.push(id)
  }

  added
}
