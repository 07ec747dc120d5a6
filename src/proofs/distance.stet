// Why Site.distance is the length of the shortest way between two spots.
part of site

spec fn is_reached(
  runs: [Run],
  places: Int,
  start: PlaceId,
  paths: graph.ShortestPaths,
  place: PlaceId,
) -> Bool {
  cost = paths.cost(Int(place)) else return true
  leads(runs, :at(start), :at(place), cost, places)
}

spec fn is_relaxed(run: Run, paths: graph.ShortestPaths) -> Bool {
  match (paths.cost(Int(run.first)), paths.cost(Int(run.second))) {
    (some(one), some(other)) => -run.length.units <= one - other <= run.length.units
    (one, other) => one == other
  }
}

// Each path is a real one, and no run would shorten any.
spec fn are_shortest(runs: [Run], places: Int, start: PlaceId, paths: graph.ShortestPaths) -> Bool {
  opaque

  paths.cost(Int(start)) == 0
    and (every run in runs { is_relaxed(run, paths) })
    and every place: PlaceId {
      if Int(place) < places { is_reached(runs, places, start, paths, place) }
    }
}

spec fn gap(site: Site, from: PlaceId, to: PlaceId) -> Int? {
  (try site.paths_from.get(Int(from))).cost(Int(to))
}

spec fn to_place(site: Site, from: Spot, to: PlaceId) -> Int? {
  match from {
    :at(place) => gap(site, place, to)
    :on(run, offset) => min(
      offset.units + (try gap(site, run.first, to)),
      run.length.units - offset.units + (try gap(site, run.second, to)),
    )
  }
}

// What Site.distance works out, in centimetres.
spec fn least(site: Site, from: Spot, to: Spot) -> Int? {
  match to {
    :at(place) => to_place(site, from, place)
    :on(run, offset) => {
      around = min(
        (try to_place(site, from, run.first)) + offset.units,
        (try to_place(site, from, run.second)) + run.length.units - offset.units,
      )

      if from is :on(own, start) and own == run {
        min(around, apart(start.units, offset.units))
      } else {
        around
      }
    }
  }
}

proof fn more_hops(runs: [Run], from: Spot, to: Spot, length: Int, hops: Int, more: Int) {
  require hops <= more
  claim if leads(runs, from, to, length, hops) { leads(runs, from, to, length, more) }
  decreases max(hops, 0)

  if hops > 0 {
    prove every run in runs {
      every via: Spot {
        if stretch(run, via, to) is some(step) and leads(runs, from, via, length - step, hops - 1) {
          leads(runs, from, via, length - step, more - 1)
        }
      }
    } by {
      more_hops(runs, from, via, length - (stretch(run, via, to) else 0), hops - 1, more - 1)
    }
  }
}

// A stretch may also be added at the start.
proof fn one_before(
  runs: [Run],
  run: Run,
  start: Spot,
  from: Spot,
  to: Spot,
  length: Int,
  hops: Int,
) {
  require hops >= 0, runs.has(run)
  claim if stretch(run, start, from) is some(first) and leads(runs, from, to, length, hops) {
    leads(runs, start, to, first + length, hops + 1)
  }

  decreases hops

  first = stretch(run, start, from) else return
  if hops > 0 {
    prove every last in runs {
      every via: Spot {
        if stretch(last, via, to) is some(step)
            and leads(runs, from, via, length - step, hops - 1) {
          leads(runs, start, to, first + length, hops + 1)
        }
      }
    } by {
      step = stretch(last, via, to) else 0
      one_before(runs, run, start, from, via, length - step, hops - 1)
    }
  }
}

proof fn gap_is_real(site: Site, from: PlaceId, to: PlaceId) {
  require Int(from) < site.places.size, Int(to) < site.places.size
  claim if gap(site, from, to) is some(length) {
    leads(site.runs, :at(from), :at(to), length, site.places.size)
  }
}

proof fn to_place_is_real(site: Site, from: Spot, to: PlaceId) {
  require site.has(from), Int(to) < site.places.size
  claim if to_place(site, from, to) is some(length) {
    leads(site.runs, from, :at(to), length, site.places.size + 1)
  }

  hops = site.places.size
  match from {
    :at(place) => gap_is_real(site, place, to)
    :on(run, _) => {
      // The way starts with a stretch to one end of the run.
      one_before(
        site.runs,
        run,
        from,
        :at(run.first),
        :at(to),
        gap(site, run.first, to) else 0,
        hops,
      )
      one_before(
        site.runs,
        run,
        from,
        :at(run.second),
        :at(to),
        gap(site, run.second, to) else 0,
        hops,
      )
    }
  }
}

proof fn least_is_real(site: Site, from: Spot, to: Spot) {
  claim if site.has(from) and site.has(to) and least(site, from, to) is some(length) {
    leads(site.runs, from, to, length, site.places.size + 2)
  }

  if not (site.has(from) and site.has(to)) { return }
  match to {
    :at(place) => to_place_is_real(site, from, place)
    :on(run, _) => {
      // Unless it stays inside the run, the way comes in at one of its ends.
      to_place_is_real(site, from, run.first)
      to_place_is_real(site, from, run.second)
    }
  }
}

spec fn are_near(one: Int?, other: Int?, most: Int) -> Bool {
  match (one, other) {
    (some(a), some(b)) => apart(a, b) <= most
    else => one is none and other is none
  }
}

proof fn gaps_to_ends(site: Site, from: PlaceId, run: Run) {
  require Int(from) < site.places.size, site.runs.has(run)
  claim gap(site, from, from) == 0
  claim are_near(gap(site, from, run.first), gap(site, from, run.second), run.length.units)
}

// Along a run, the least distance from a spot changes by no more than the cable that's laid.
proof fn least_changes_slowly(site: Site, from: Spot, run: Run, via: Spot, to: Spot) {
  require site.has(from), site.runs.has(run)
  claim if stretch(run, via, to) is some(step) and least(site, from, via) is some(gone) {
    least(site, from, to) is some(length) and length <= gone + step
  }

  match from {
    :at(place) => gaps_to_ends(site, place, run)
    :on(own, _) => {
      // It holds from each end of the spot's own run, and so for the nearer.
      gaps_to_ends(site, own.first, run)
      gaps_to_ends(site, own.second, run)
    }
  }
}

proof fn least_to_itself(site: Site, spot: Spot) {
  require site.has(spot)
  claim least(site, spot, spot) is some(length) and length <= 0

  match spot {
    :at(place) => prove are_shortest(site.runs, site.places.size, place, site.paths_from[Int(place)])
    :on(run, _) => {
      // The way around exists, since the run joins its own ends.
      gaps_to_ends(site, run.first, run)
      gaps_to_ends(site, run.second, run)
    }
  }
}

proof fn least_is_shortest(site: Site, from: Spot, to: Spot, length: Int, hops: Int) {
  claim if site.has(from) and leads(site.runs, from, to, length, hops) {
    least(site, from, to) is some(best) and best <= length
  }

  decreases max(hops, 0)

  if not site.has(from) { return }
  least_to_itself(site, from)
  if hops > 0 {
    prove every run in site.runs {
      every via: Spot {
        if stretch(run, via, to) is some(step)
            and leads(site.runs, from, via, length - step, hops - 1) {
          least(site, from, to) is some(best) and best <= length
        }
      }
    } by {
      step = stretch(run, via, to) else 0
      least_is_shortest(site, from, via, length - step, hops - 1)
      least_changes_slowly(site, from, run, via, to)
    }
  }
}

proof fn no_way_is_negative(runs: [Run], from: Spot, to: Spot, length: Int, hops: Int) {
  claim if leads(runs, from, to, length, hops) { length >= 0 }
  decreases max(hops, 0)

  if hops > 0 {
    prove every run in runs {
      every via: Spot {
        if stretch(run, via, to) is some(step) and leads(runs, from, via, length - step, hops - 1) {
          length >= 0
        }
      }
    } by {
      no_way_is_negative(runs, from, via, length - (stretch(run, via, to) else 0), hops - 1)
    }
  }
}
