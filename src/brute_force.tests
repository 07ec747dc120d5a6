// Tries every way to cable a small job, with each adapter at any mark of the tape. Lengths are
// whole steps, so an arrangement that fits between the marks also fits on them.
import ./small_job { Signals, SmallJob, both }

// No small job could use up this many cables, so they needn't be counted.
pub const ample = 20

// What's been used and granted so far. `spare` counts what's left of each lead's bundles.
data Bench {
  left: List<Int>,
  spare: List<List<Int>>,
  taken: List<(Int, Int)>,
  is_missing: List<Bool>,
}

// An out socket, and the source's socket that feeds it. On a passive adapter, `joined` has the
// total length and the least limit of the cables that lead up to it.
data Feed { gear: Size, socket: Size, lead: Size, signals: Signals, joined: (Int, Int)? = none }

// One way to cable all that's beyond a socket, and each mark where that socket could then be.
data Way { bench: Bench, marks: Set<Int> }

type Known = Map<(Feed, Bench), List<Way>>

fn SmallJob.anywhere(self) -> Set<Int> { Set.of(List.filled_by(@tape.marks.size, mark => mark)) }

fn SmallJob.in_reach(self, length: Int, ends: Set<Int>) -> Set<Int> {
  @anywhere().filter(
    mark => ends.any(end => @tape.gaps[mark][end] is some(gap) and @is_long_enough(length, gap))
  )
}

// Returns the ways to plug a cable of any length into this socket that grant something new.
fn SmallJob.ways_from(self, feed: Feed, bench: Bench, edit known: Known) -> List<Way> {
  if known.get((feed, bench)) is some(ways) { return ways }
  lead = @leads[feed.lead]
  var cables = List<(Int, Bench)>()
  if lead.bundles.is_empty() {
    may_join = @crate.any(part => part.is_passive and (part.outputs + [part.input]).has(feed.lead))
    shortest = if may_join { 0 } else { lead.limit }
    for length in shortest..=lead.limit { cables.push((length, bench)) }
  }

  for index, bundle in lead.bundles {
    if bench.spare[feed.lead][index] == 0 { continue }
    var next = copy bench
    if bundle.count < ample { next.spare[feed.lead][index] -= 1 }
    cables.push((bundle.length, next))
  }

  var marks_by_bench = Map<Bench, Set<Int>>()
  for (length, next) in cables {
    for way in @ways_with(feed, length, next, edit known) {
      marks_by_bench.get_or_insert(way.bench, Set()).add_all(way.marks)
    }
  }

  known[(feed, bench)] = marks_by_bench.map((after, marks) => Way { bench: after, marks })
  known[(feed, bench)]
}

fn SmallJob.ways_with(self, feed: Feed, length: Int, bench: Bench, edit known: Known) -> List<Way> {
  (before, least) = feed.joined else (0, Int.max_value())
  row = (before + length, min(least, @leads[feed.lead].limit))
  if row.0 > row.1 { return [] }
  signals = feed.signals.shared_with(@leads[feed.lead].carries)
  served = List.filled_by(@wants.size, wish => wish).filter(wish => {
    want = @wants[wish]
    bench.is_missing[wish]
      and want.from.accepts(feed.gear, feed.socket)
      and signals.covers(want.signals)
  })

  if served.is_empty() { return [] }
  var ways = List<Way>()
  for index, gear in @gear {
    for socket, lead in gear.inputs {
      if lead != feed.lead or bench.taken.has((index, socket)) { continue }
      var next = Bench { ..bench, taken: (bench.taken + [(index, socket)]).sorted() }
      for wish in served {
        if @wants[wish].to.accepts(index, socket) { next.is_missing[wish] = false }
      }

      ways.push(Way { bench: next, marks: Set.of([Int(gear.place)]) })
    }
  }

  for index, part in @crate {
    if part.input != feed.lead or bench.left[index] == 0 { continue }
    var next = copy bench
    next.left[index] -= 1
    joined = if part.is_passive { some(row) } else { none }
    feeds = part.outputs.map(lead => Feed { ..feed, lead, signals, joined })
    ways += @ways_from_all(feeds, Way { bench: next, marks: @anywhere() }, edit known)
  }

  ways.retain(way => way.bench.is_missing != bench.is_missing)
  ways.map(way => Way { ..way, marks: @in_reach(length, way.marks) })
}

// These sockets are on one box, and each is either left empty or cabled.
fn SmallJob.ways_from_all(self, feeds: [Feed], start: Way, edit known: Known) -> List<Way> {
  var marks_by_bench = Map.of_pairs([(start.bench, start.marks)])
  for feed in feeds {
    for bench, marks in copy marks_by_bench {
      for way in @ways_from(feed, bench, edit known) {
        shared = marks.intersection(way.marks)
        if not shared.is_empty() {
          marks_by_bench.get_or_insert(way.bench, Set()).add_all(shared)
        }
      }
    }
  }

  marks_by_bench.map((bench, marks) => Way { bench, marks })
}

// Says which wishes the best arrangement misses: as few as it can, and the last in a tie.
pub fn fewest_missing(job: SmallJob) -> List<Bool> {
  var benches: List<Bench> = [
    Bench {
      left: job.crate.map(part => part.count),
      spare: job.leads.map(lead => lead.bundles.map(bundle => Int(bundle.count))),
      taken: [],
      is_missing: job.wants.map(_ => true),
    },
  ]

  var known = Known()
  for index, gear in job.gear {
    feeds = List.filled_by(gear.outputs.size, socket => {
      Feed { gear: index, socket, lead: gear.outputs[socket], signals: both }
    })

    benches = benches
      .flat_map(
        bench => job.ways_from_all(
          feeds,
          Way { bench, marks: Set.of([Int(gear.place)]) },
          edit known,
        )
      )
      .map(way => way.bench)
    benches = Set.of(benches).keys()
  }

  outcomes = benches.map(bench => (bench.is_missing.count(each => each), bench.is_missing))
  (outcomes.min() else panic("leaving every socket empty is a way")).1
}
