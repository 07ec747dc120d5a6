// A model of a small site, which has a mark at every step along every run, and measures by counting
// steps. It shares no code with Site.
import random

pub data Stretch { first: Size, second: Size, steps: Size }

// The first marks are the places, in order.
pub type Mark = place(Size) | between(stretch: Size, steps: Size)

pub data Tape {
  places: Size,
  stretches: List<Stretch>,
  marks: List<Mark>,
  // The fewest steps from each mark to each other, if any lead there.
  gaps: List<List<Int?>>,
}

pub fn Tape.new(places: Size, take stretches: List<Stretch>) -> Tape {
  var marks = List.filled_by(places, place => Mark.place(place)), links = List<(Int, Int, Int)>()
  for index, stretch in stretches {
    var behind = stretch.first
    for steps in 1..stretch.steps {
      marks.push(:between(index, steps))
      links.push((behind, marks.size - 1, 1))
      behind = marks.size - 1
    }

    links.push((behind, stretch.second, min(stretch.steps, 1)))
  }

  links += links.map(((from, to, steps)) => (to, from, steps))
  gaps = List.filled_by(marks.size, start => gaps_from(start, marks.size, links))
  Tape { places, stretches, marks, gaps }
}

fn gaps_from(start: Size, marks: Size, links: [(Int, Int, Int)]) -> List<Int?> {
  var gaps = List<Int?>.filled(marks, none)
  gaps[start] = 0
  loop {
    before = copy gaps
    for (from, to, steps) in links {
      gone = gaps[from] else continue
      gaps[to] = min(gone + steps, gaps[to] else Int.max_value())
    }

    if gaps == before { return gaps }
  }
}

// Draws up to four places. There may be loops, ties, runs of no length and places that none reach.
pub fn draw_tape(edit rng: random.Rng, longest: Size) -> Tape {
  places = rng.between(2, 4)
  var stretches = List<Stretch>()
  for one in 1..places {
    for other in 0..one {
      if rng.chance(if other == one - 1 { 0.05 } else { 0.6 }) { continue }
      (first, second) = if rng.chance(0.5) { (one, other) } else { (other, one) }
      steps = if rng.chance(0.1) { 0 } else { rng.between(1, longest) }
      stretches.push(Stretch { first, second, steps })
    }
  }

  Tape(places, stretches)
}
