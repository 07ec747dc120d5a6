// The pavilion as a cable sees it: named places, and the measured runs between them.
import graph

part proofs/distance

pub type Metres = Decimal(2)

// A length that the installers wrote down. The bound keeps sums of lengths from overflowing.
pub type Measured = Metres where 0 <= it <= 1_000_000

pub fn length_text(length: Metres) -> Text { "{length.text().without_trailing_zeros()} m" }

pub type PlaceId = index of Site.places

// A listed distance between two places.
pub data Run { first: PlaceId, second: PlaceId, length: Measured } where first != second

// Where something stands. On a run, it's strictly between the ends, and measured from the first.
pub type Spot = at(PlaceId) | on(run: Run, offset: Metres)

// A spot on a route, and how far that is from the route's start.
pub data Stop { spot: Spot, along: Metres }

pub type Site {
  pub readonly places: List<Text>,
  runs: List<Run>,
  paths_from: List<graph.ShortestPaths>,
}
  claim @paths_from.size == @places.size
  claim every run in @runs {
    Int(run.first) < @places.size and Int(run.second) < @places.size
  }
  claim every start: PlaceId {
    if Int(start) < @places.size {
      are_shortest(@runs, @places.size, start, @paths_from[Int(start)])
    }
  }

// How many centimetres a spot is from a run's first end, if it's on that run.
spec fn Run.position(self, spot: Spot) -> Int? {
  match spot {
    :at(place) => if place == @first { 0 } else if place == @second { @length.units } else { none }
    :on(run, offset) => if run == self and 0 < offset < @length { offset.units } else { none }
  }
}

spec fn apart(one: Int, other: Int) -> Int { max(one - other, other - one) }

// The length of the stretch between two spots on a run.
spec fn stretch(run: Run, from: Spot, to: Spot) -> Int? {
  apart(try run.position(to), try run.position(from))
}

// Whether exactly this many centimetres of cable can be laid from one spot to another, in at most
// `hops` stretches that each follow one run.
spec fn leads(runs: [Run], from: Spot, to: Spot, centimetres: Int, hops: Int) -> Bool {
  decreases max(hops, 0)

  (from == to and centimetres == 0)
    or hops > 0 and any run in runs {
      any via: Spot {
        stretch(run, via, to) is some(step) and leads(runs, from, via, centimetres - step, hops - 1)
      }
    }
}

// Whether the paths get to one end of the run no later than they would by way of the other.
fn Run.is_no_shortcut(self, paths: graph.ShortestPaths) -> Bool {
  match (paths.cost(Int(@first)), paths.cost(Int(@second))) {
    (some(one), some(other)) => (one - other).abs() <= @length.units
    (one, other) => one == other
  }
}

// Follows the path to a place run by run, and says whether it's as long as it's said to be.
fn is_real_path(runs: [Run], start: PlaceId, end: PlaceId, path: graph.ShortestPath) -> Bool {
  claim if result {
    leads(runs, :at(start), :at(end), path.cost, path.edges.size)
  }

  var place = start, gone = 0
  for hop, edge in path.edges {
    invariant leads(runs, :at(start), :at(place), gone, hop)

    run = runs[Int(edge)]
    if place != run.first and place != run.second { return false }
    next = if place == run.first { run.second } else { run.first }
    place = next
    gone += run.length.units
  }

  place == end and gone == path.cost
}

fn check_paths(runs: [Run], places: Size, start: PlaceId, paths: graph.ShortestPaths) -> Bool {
  claim if result { are_shortest(runs, places, start, paths) }

  for index in 0..places {
    invariant every place: PlaceId {
      if Int(place) < index { is_reached(runs, places, start, paths, place) }
    }

    path = paths.path(index) else continue
    if path.edges.size > places or not is_real_path(runs, start, PlaceId(index), path) {
      return false
    }

    proof more_hops(runs, :at(start), :at(PlaceId(index)), path.cost, path.edges.size, places)
  }

  paths.cost(Int(start)) == 0 and runs.all(run => run.is_no_shortcut(paths))
}

pub fn Site.new(take places: List<Text>, take runs: List<Run>) -> Site {
  claim result.places == places and result.runs == runs

  edges = runs.map(run => (Int(run.first), Int(run.second)))
  network = graph.Network.undirected(places.size, edges) else panic("runs join listed places")
  centimetres = runs.map(run => u32(run.length.units))
  paths_from = List.filled_by(places.size, place => network.shortest_paths([place], centimetres))
  for start, paths in paths_from {
    if not check_paths(runs, places.size, PlaceId(start), paths) {
      panic("a path isn't the shortest")
    }
  }

  Site { places, runs, paths_from }
}

// Whether the spot is a listed place, or strictly between the ends of a listed run.
pub fn Site.has(self, spot: Spot) -> Bool {
  match spot {
    :at(place) => Int(place) < @places.size
    :on(run, offset) => @runs.has(run) and 0 < offset < run.length
  }
}

// A way from a spot to a named place.
data Exit { place: PlaceId, length: Metres }

fn Spot.exits(self) -> [Exit; 2] {
  match self {
    :at(place) => [Exit { place, length: 0 }; 2]
    :on(run, offset) => [
      Exit { place: run.first, length: offset },
      Exit { place: run.second, length: run.length - offset },
    ]
  }
}

fn Site.between_places(self, from: PlaceId, to: PlaceId) -> Metres? {
  Metres.units(try @paths_from[Int(from)].cost(Int(to)))
}

// `exits` is none if the way stays inside one run.
data Way { length: Metres, exits: (Exit, Exit)? }

fn Site.shortest_way(self, from: Spot, to: Spot) -> Way? {
  claim if @has(from) and @has(to) { result?.length.units == least(self, from, to) }

  var best: Way? = none
  if from is :on(run, start) and to is :on(other_run, end) and run == other_run {
    best = Way { length: (end - start).abs(), exits: none }
  }

  for leaving in from.exits() {
    for arriving in to.exits() {
      middle = try @between_places(leaving.place, arriving.place)
      length = leaving.length + middle + arriving.length
      if best is some(way) and way.length <= length { continue }
      best = Way { length, exits: (leaving, arriving) }
    }
  }

  best
}

// Returns how much cable it takes to join two spots, or none if no runs lead from one to the other.
pub fn Site.distance(self, from: Spot, to: Spot) -> Metres? {
  // That much cable reaches.
  claim if @has(from) and @has(to) and result is some(length) {
    leads(@runs, from, to, length.units, @places.size + 2)
  }

  claim if @has(from) and @has(to) and result is some(length) { length >= 0 } by {
    no_way_is_negative(@runs, from, to, (result else 0).units, @places.size + 2)
  }

  // No less would, however it was laid.
  claim every centimetres: Int, hops: Int {
    if @has(from) and @has(to) and leads(@runs, from, to, centimetres, hops) {
      result is some(length) and length.units <= centimetres
    }
  } by {
    least_is_shortest(self, from, to, centimetres, hops)
  }

  proof least_is_real(self, from, to)
  if from is :at(start) and to is :at(end) { return @between_places(start, end) }
  @shortest_way(from, to)?.length
}

// Returns a distance that no two joined spots exceed. On a loop, those between places can be
// farther apart than any places are.
pub fn Site.span(self) -> Metres {
  var longest: Metres = 0
  for one in @runs {
    for other in @runs {
      forward = @by_way_of(one, other.first, other.second) else continue
      backward = @by_way_of(one, other.second, other.first) else continue
      longest = max(longest, min(forward, backward) + other.length)
    }
  }

  // Two spots on a round trip are at most half of it apart.
  Metres.units(longest.units / 2)
}

// Returns the length of the way from one place to another that takes in a whole run.
fn Site.by_way_of(self, run: Run, from: PlaceId, to: PlaceId) -> Metres? {
  (try @between_places(from, run.first)) + run.length + (try @between_places(run.second, to))
}

// Returns both ends of the shortest way between two joined spots, with the places that it passes.
pub fn Site.route(self, from: Spot, to: Spot) -> List<Stop> {
  way = @shortest_way(from, to) else panic("a route is only asked for between joined spots")
  var stops = List<Stop>()
  if from is :on(_, _) { stops.push(Stop { spot: from, along: 0 }) }
  if way.exits is some((leaving, arriving)) {
    paths = @paths_from[Int(leaving.place)]
    path = paths.path(Int(arriving.place)) else panic("a way has a path")
    for node in path.nodes {
      gone = Metres.units(paths.cost(node) else panic("a place on a path has a cost"))
      stops.push(Stop { spot: :at(PlaceId(node)), along: leaving.length + gone })
    }
  }

  if to is :on(_, _) { stops.push(Stop { spot: to, along: way.length }) }
  stops
}

pub fn Run.joins(self, one: PlaceId, other: PlaceId) -> Bool {
  (@first, @second) == (one, other) or (@first, @second) == (other, one)
}

fn Run.offset_of(self, spot: Spot) -> Metres {
  match spot {
    :at(place) => if place == @first { 0 } else { @length }
    :on(_, offset) => offset
  }
}

pub fn Run.spot_at(self, offset: Metres) -> Spot {
  require 0 <= offset <= @length

  if offset == 0 {
    :at(@first)
  } else if offset == @length {
    :at(@second)
  } else {
    :on(self, offset)
  }
}

// Returns the run between two neighbouring stops of a route.
fn Site.run_under(self, one: Spot, other: Spot) -> Run {
  match (one, other) {
    (:on(run, _), _) | (_, :on(run, _)) => run
    (:at(a), :at(b)) => @runs.first_where(run => run.joins(a, b)) else panic("routes follow runs")
  }
}

// Returns the spot that's `along` the route between two spots, which must be at least that long.
pub fn Site.spot_along(self, from: Spot, to: Spot, along: Metres) -> Spot {
  stops = @route(from, to)
  next = stops.find_where(stop => stop.along >= along) else panic("the route is long enough")
  if stops[next].along == along { return stops[next].spot }

  (behind, ahead) = (stops[next - 1], stops[next])
  run = @run_under(behind.spot, ahead.spot)
  start = run.offset_of(behind.spot)
  step = along - behind.along
  :on(run, if start < run.offset_of(ahead.spot) { start + step } else { start - step })
}

// Returns every spot between places whose distance from `from` is one of these.
pub fn Site.spots_at(self, from: Spot, distances: [Metres]) -> List<Spot> {
  var spots = List<Spot>()
  for run in @runs {
    to_first = @distance(from, :at(run.first)) else continue
    to_second = @distance(from, :at(run.second)) else continue

    // Each offset at which a cable can enter the run, and how far it has come by then.
    var entries: List<(Metres, Metres)> = [(0, to_first), (run.length, to_second)]
    if from is :on(own, start) and own == run { entries.push((start, 0)) }
    for distance in distances {
      for (entry, gone) in entries {
        if distance < gone { continue }
        for offset in [entry - (distance - gone), entry + (distance - gone)] {
          if 0 < offset < run.length and @distance(from, :on(run, offset)) == distance {
            spots.push(:on(run, offset))
          }
        }
      }
    }
  }

  spots
}

pub fn Site.describe(self, spot: Spot) -> Text {
  match spot {
    :at(place) => @places[place]
    :on(run, offset) =>
      "{length_text(offset)} from {@places[run.first]} toward {@places[run.second]}"
  }
}
