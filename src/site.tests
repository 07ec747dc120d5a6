import random
import ./tape { Tape, draw_tape }

fn place(index: Int) -> Spot { :at(PlaceId(index)) }

fn run(first: Int, second: Int, length: Measured) -> Run {
  Run { first: PlaceId(first), second: PlaceId(second), length }
}

// The run from Booth to Apse is longer than the way through Hall, and nothing leads to Shed.
fn pavilion() -> Site {
  Site(["Booth", "Hall", "Apse", "Shed"], [run(0, 1, 10), run(2, 1, 5.5), run(0, 2, 40)])
}

test "a cable takes the shortest way, in either direction" {
  site = pavilion()
  expect site.distance(place(0), place(2)) == 15.5
  expect site.distance(place(2), place(0)) == 15.5
  expect site.distance(place(3), place(3)) == 0
  expect site.distance(place(0), place(3)) is none
  expect site.route(place(0), place(2)).map(stop => stop.spot) == [place(0), place(1), place(2)]
}

test "two spots on one run are joined along it, unless it's shorter to go around" {
  long = run(0, 2, 40)
  expect pavilion().distance(:on(long, 1), :on(long, 9)) == 8
  expect pavilion().distance(:on(long, 1), :on(long, 39)) == 17.5
}

test "a spot along a route is a place, or is measured from one" {
  site = pavilion()
  expect site.describe(site.spot_along(place(0), place(2), 10)) == "Hall"
  expect site.describe(site.spot_along(place(0), place(2), 12)) == "3.5 m from Apse toward Hall"
}

type Side = Int where 2 <= it <= 30
type Corner = Int where 0 <= it < 3

test "a spot along a route divides its length" (
  sides: [Side; 3],
  ends: [(Corner, u8); 2],
  share: u8,
) {
  runs = List.filled_by(3, i => run(i, (i + 1) % 3, Metres(sides[i])))
  site = Site(["A", "B", "C"], runs)
  spots = ends.map(((corner, metres)) => {
    offset = Int(metres) % sides[corner]
    if offset == 0 { place(corner) } else { Spot.on(runs[corner], Metres(offset)) }
  })

  whole = site.distance(spots[0], spots[1]) else panic("a triangle is joined up")
  along = Metres.units(whole.units * share / 255)
  middle = site.spot_along(spots[0], spots[1], along)
  expect site.distance(spots[0], middle) == along
  expect site.distance(middle, spots[1]) == whole - along
}

// Returns a triangle whose sides are so many centimetres long, and every spot on it.
fn small_triangle(sides: [Side; 3]) -> (Site, List<Spot>) {
  runs = List.filled_by(3, i => run(i, (i + 1) % 3, Metres.units(sides[i])))
  spots = runs.flat_map(side => {
    List.filled_by(side.length.units, offset => side.spot_at(Metres.units(offset)))
  })

  (Site(["A", "B", "C"], runs), spots)
}

test "the spots at a distance are those found by measuring to every centimetre" (
  sides: [Side; 3],
  start: u8,
  centimetres: Side,
) {
  (site, spots) = small_triangle(sides)
  (from, distance) = (spots[Int(start) % spots.size], Metres.units(centimetres))
  expect Set.of(site.spots_at(from, [distance]))
    == Set.of(spots.filter(spot => spot is :on(_, _) and site.distance(from, spot) == distance))
}

test "no two spots are farther apart than the span" (sides: [Side; 3]) {
  (site, spots) = small_triangle(sides)
  distances = spots.flat_map(from => spots.filter_map(to => site.distance(from, to)))
  expect distances.max() is some(longest) and longest <= site.span()
}

test "a site with no loops spans no more than its places do" {
  expect Site(["A", "B", "C", "D"], [run(0, 1, 10), run(2, 1, 5.5), run(1, 3, 7)]).span() == 17
}

// Returns a random site with a mark at every centimetre, and the spot that each mark stands for.
fn marked_site(seed: u32) -> (Tape, Site, List<Spot>) {
  var rng = random.new(seed)
  tape = draw_tape(edit rng, 8)
  runs = tape.stretches.map(each => run(each.first, each.second, Metres.units(each.steps)))
  spots = tape.marks.map(mark => match mark {
    :place(index) => place(index)
    :between(stretch, steps) => Spot.on(runs[stretch], Metres.units(steps))
  })

  (tape, Site(List.filled_by(tape.places, index => "{index}"), runs), spots)
}

test "every distance is what counting centimetres gives, and is within the span" (seed: u32) {
  (tape, site, spots) = marked_site(seed)
  for start, from in spots {
    expect spots.map(to => site.distance(from, to)?.units) == tape.gaps[start]
    expect tape.gaps[start].all(gap => (gap else 0) <= site.span().units)
  }
}

test "a route follows the runs, and each spot along it is on a shortest way" (
  seed: u32,
  start: u8,
) {
  (tape, site, spots) = marked_site(seed)
  from = Int(start) % spots.size
  for to, gap in tape.gaps[from] {
    whole = gap else continue
    stops = site.route(spots[from], spots[to])
    expect stops[0].spot == spots[from] and stops.last()?.spot == spots[to]
    expect stops[0].along == 0 and stops.last()?.along.units == whole
    for index in 1..stops.size {
      (behind, ahead) = (stops[index - 1], stops[index])
      expect site.runs.any(each => {
        each.passes(behind.spot)
          and each.passes(ahead.spot)
          and (each.offset_of(ahead.spot) - each.offset_of(behind.spot)).abs()
            == ahead.along - behind.along
      })
    }

    for along in 0..=whole {
      spot = site.spot_along(spots[from], spots[to], Metres.units(along))
      middle = spots.find(spot) else panic("the spot is on the site")
      expect tape.gaps[from][middle] == along and tape.gaps[middle][to] == whole - along
    }
  }
}

fn Run.passes(self, spot: Spot) -> Bool {
  match spot {
    :at(end) => end == @first or end == @second
    :on(under, _) => under == self
  }
}

test "paths that were found on other runs don't get past the check" {
  site = pavilion()
  start = PlaceId(0)
  expect check_paths(site.runs, 4, start, site.paths_from[0])
  expect not check_paths(site.runs, 4, start, site.paths_from[1])

  // The way through Hall isn't as it was, or it's no longer the shortest, or Shed can be reached.
  runs: List<Run> = each(
    [run(0, 1, 10.01), run(2, 1, 5.5), run(0, 2, 40)],
    [run(0, 1, 10), run(2, 3, 5.5), run(0, 2, 40)],
    [run(0, 1, 10), run(2, 1, 5.5), run(0, 2, 15.49)],
    [run(0, 1, 10), run(2, 1, 5.5), run(0, 2, 40), run(0, 3, 1)],
  )

  expect not check_paths(runs, 4, start, site.paths_from[0])
}
