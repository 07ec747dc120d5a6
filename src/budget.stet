// What a step is, who gets how many, and what a hurry gives up.
//
// Work is counted in steps and not in seconds, so a job has the same answer on any machine. A step
// is the work of looking at one chain or one leg. Each stage counts its steps on a Meter, and once
// that's spent, it either stops or hurries. Changing any number here may change a job's drawing.
import ./job { Job }

// Other work is weighed by how long it takes, so that a step lasts about as long in every stage.
// A hunt picks the stocked cables of one chain, and each look at a cable or a pick takes two steps.
pub const steps_per_look = 2
pub const steps_per_hunt = 10

// The search finds a fork's spots from the stocked lengths, and sorts them in a hurry.
pub const steps_per_stocked_length = 20
pub const steps_per_sorted_spot = 50

// The catalog measures each cable of a new chain, and compares the chain with its rivals.
pub const steps_per_measured_cable = 100
pub const steps_per_rival = 4

// The trading lays out each cable of each fit that it tries.
pub const steps_per_laid_cable = 50

pub type Meter { limit: Int, pub readonly used: Int = 0 }

pub fn Meter.new(limit: Int) -> Meter { Meter { limit } }

pub fn Meter.unlimited() -> Meter { Meter(Int.max_value()) }

pub fn Meter.charge(edit self, steps: Int) { @used += steps }

// Work is charged after it's done, so this may be below 0.
pub fn Meter.left(self) -> Int { @limit - @used }

pub fn Meter.is_spent(self) -> Bool { @used > @limit }

pub fn Meter.is_spent_twice_over(self) -> Bool { @used - @limit > @limit }

// Who gets how many.
pub data Budget {
  // For each search in rounds, and for the sweep that tries every arrangement. Those then stop.
  // Before a sweep, the wishes share as many again, to find any that have no move at all.
  steps: Int,
  // A search also stops after so many rounds in a row that find nothing better.
  idle_rounds: Int,
  // How many chains the catalog keeps between two kinds of cable. Its cost is the square of this.
  catalog_room: Int = usual_catalog_room,
  // The catalog hurries after so many steps, and stops after twice as many.
  catalog_steps: Int = usual_catalog_steps,
  // With stock, just going through the wishes can take long, whether to grant them, to say what
  // they lack or to trade their cables. Each of those three hurries after so many steps.
  pass_steps: Int = usual_pass_steps,
}

const usual_steps = 250_000_000
const usual_idle_rounds = 10_000
const usual_catalog_room = 200
pub const usual_catalog_steps = 100_000_000
const usual_pass_steps = 150_000_000

pub fn Budget.usual_times(multiple: Int) -> Budget {
  Budget {
    steps: usual_steps * multiple,
    idle_rounds: usual_idle_rounds * multiple,
    catalog_room: usual_catalog_room * multiple.isqrt(),
    catalog_steps: usual_catalog_steps * multiple,
    pass_steps: usual_pass_steps * multiple,
  }
}

// `pass_steps` is for a job of up to this many wishes. A larger one gets more.
const usual_wishes = 100

// For granting the wishes, or for saying what they lack. A job with no stock never hurries those.
pub fn Budget.for_passes(self, job: Job) -> Meter {
  if not job.has_stock() { return Meter.unlimited() }
  Meter(@pass_steps * job.wishes.size.ceil_div(usual_wishes))
}

// The wishes of a hurried pass share a third as many steps again.
pub fn Budget.per_hurried_wish(self, job: Job) -> Int {
  @pass_steps / 3 / job.wishes.size.clamp(1, usual_wishes)
}

// No round begins once `steps` are used. With stock, the one that's under way then hurries.
pub fn Budget.for_rounds(self, job: Job) -> Meter {
  if job.has_stock() { Meter(@steps) } else { Meter.unlimited() }
}

// Rounds that try taut spots are slow and seldom needed, so they get one part in this many.
const finishing_share = 20

pub fn Budget.for_finishing(self) -> Budget {
  Budget { ..self, steps: @steps / finishing_share, idle_rounds: @idle_rounds / finishing_share }
}

// For the sweep that pretends that every cable is made to length.
pub fn Budget.unstocked_sweep_steps(self) -> Int { @steps / 2 }

// For the sweeps that hook other wishes up differently, to see which cables a wish lacks. The
// missing wishes share these evenly, and each splits its share between two sweeps.
pub fn Budget.rewiring_steps(self) -> Int { @steps / 4 }

// Each wish that turns out to lack nothing starts another search, and many of those mustn't add up
// to minutes.
pub fn Budget.after_overlooked_wish(self) -> Budget { Budget { ..self, steps: @steps / 2 } }

// What a hurry gives up. It never breaks a rule of the hookup, but it may miss a wish, take more
// adapters, name a larger shortage or leave an adapter along the way.

// The catalog takes a chain's reach to be the best that so many picks for each cable find. Of each
// size it keeps so many chains between two kinds of cable, and any others only for their reach.
pub const catalog_tries_in_a_hurry = 2
pub const chains_in_a_hurry = 2

// In the later stages, a hunt tries so many picks for each cable.
pub const tries_in_a_hurry = 30

// The search and the shortages take the first chain that suits each leg. They split the nearest
// legs first, until the wish's steps are spent, and try a fork at so many of its likely spots.
pub const spots_in_a_hurry = 12

// Legs no longer trade cables with each other. Each keeps its adapters in their order, and tries so
// many fits of the cables that are spare, longest first.
pub const fits_in_a_hurry = 16
