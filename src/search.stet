// Improves a draft by unplugging some of its wishes and granting them again, in another order and
// at other prices. Work is counted in steps and the seed is fixed, so a job has just one answer.
import random
import ./draft { Draft, LegId, Problem }
import ./job { Job, WishId }
import ./moves { Effort }
import ./prices { Prices }
import ./score { Score }

// Grants each wish that it can, in the cheapest way.
fn grant(
  problem: Problem,
  edit draft: Draft,
  wishes: [WishId],
  prices: Prices,
  edit effort: Effort,
) {
  for wish in wishes {
    if prices.cheapest_move(problem, draft, problem.job.wishes[wish], edit effort) is some(move) {
      draft.apply(problem, wish, move)
    }
  }
}

// Grants missing wishes in the order that they were listed, until no more fit.
fn fill(problem: Problem, take draft: Draft, edit effort: Effort) -> Draft {
  loop {
    missing = draft.missing()
    grant(problem, edit draft, missing, Prices.usual(problem.job), edit effort)
    if draft.missing() == missing { return draft }
  }
}

// Picks all or some of the wishes of up to three sources.
fn pick_by_source(job: Job, edit rng: random.Rng) -> List<WishId> {
  sources =
    rng.sample(job.wishes, min(1 + rng.below(3), job.wishes.size)).map(wish => wish.source.device)
  share = if rng.chance(0.3) { 1.0 } else { rng.float() }
  job.wish_ids().filter(wish => sources.has(wish.source.device) and rng.chance(share))
}

// Picks the wishes that depend on any of a few legs, which frees all the adapters below those.
fn pick_by_branch(job: Job, draft: Draft, edit rng: random.Rng) -> List<WishId> {
  legs = List.filled_by(1 + rng.below(6), _ => LegId(rng.below(draft.legs.size)))
  job.wish_ids().filter(wish => draft.trail(wish).any(leg => legs.has(leg)))
}

// How many of the wishes that were already missing get another try in each round.
const retries_per_round = 6

fn rework(problem: Problem, draft: Draft, edit rng: random.Rng, edit effort: Effort) -> Draft {
  var wishes = if draft.legs.is_empty() or rng.chance(0.2) {
    pick_by_source(problem.job, edit rng)
  } else {
    pick_by_branch(problem.job, draft, edit rng)
  }

  var reworked = draft.without(problem, wishes)
  missing = draft.missing()
  for wish in rng.sample(missing, min(retries_per_round, missing.size)) { wishes.push_unique(wish) }
  rng.shuffle(edit wishes)

  // A tree may need one kind of splitter at its root and another below, so prices change midway.
  for batch in wishes.chunks(1 + rng.below(wishes.size + 1)) {
    grant(problem, edit reworked, batch, Prices.drawn(problem.job, edit rng), edit effort)
  }

  reworked
}

pub data Budget {
  // A search stops after so many steps, or so many rounds in a row that find nothing better.
  steps: Int,
  idle_rounds: Int,
  // How many chains the catalog keeps between two kinds of cable. Its cost is the square of this.
  catalog_room: Int = usual_catalog_room,
  catalog_steps: Int = usual_catalog_steps,
  // With stock, just going through the wishes can take long, whether to grant them, to say what
  // they lack or to tidy their legs. Each of those hurries after so many steps.
  pass_steps: Int = usual_pass_steps,
}

const usual_catalog_room = 200
const usual_catalog_steps = 100_000_000
const usual_pass_steps = 150_000_000

pub fn Budget.usual_times(multiple: Int) -> Budget {
  Budget {
    steps: 250_000_000 * multiple,
    catalog_room: usual_catalog_room * multiple.isqrt(),
    catalog_steps: usual_catalog_steps * multiple,
    pass_steps: usual_pass_steps * multiple,
    idle_rounds: 10_000 * multiple,
  }
}

// The budget is for a job of up to this many wishes. A larger one gets more.
const usual_wishes = 100

// A hurried pass through all the wishes gets one part in this many.
const hurried_share = 3

pub fn Budget.for_passes(self, job: Job) -> Effort {
  if not job.has_stock() { return Effort {} }
  Effort {
    most_steps: @pass_steps * job.wishes.size.ceil_div(usual_wishes),
    hurried_steps: @pass_steps / hurried_share / job.wishes.size.clamp(1, usual_wishes),
  }
}

// The search may wander through untidier drafts, but goes back to the best this often.
const rounds_per_walk = 250

fn wander(problem: Problem, take start: Draft, budget: Budget, edit passes: Effort) -> Draft {
  var best = fill(problem, start, edit passes), best_score = Score(problem.job, best)
  var current = best, current_score = best_score
  var rng = random.new(1), effort = Effort { ..passes, steps: 0 }, idle_rounds = 0
  if problem.job.has_stock() {
    // If one pass had to hurry, so does every round.
    effort.most_steps = if passes.is_spent() { -1 } else { budget.steps }
  }

  while idle_rounds < budget.idle_rounds and effort.steps < budget.steps {
    draft = rework(problem, current, edit rng, edit effort)
    score = Score(problem.job, draft)
    idle_rounds += 1
    if score < best_score { idle_rounds = 0 }
    if score <= best_score { (best, best_score) = (draft, score) }

    if idle_rounds % rounds_per_walk == 0 {
      (current, current_score) = (best, best_score)
    } else if score.outcome.missing_count <= current_score.outcome.missing_count {
      (current, current_score) = (draft, score)
    }
  }

  fill(problem, best, edit passes)
}

// Rounds that try taut spots are slow and seldom needed, so they get one part in this many.
const finishing_share = 20

pub fn improve(problem: Problem, take start: Draft, budget: Budget, edit passes: Effort) -> Draft {
  passes.spots = :likely
  rough = wander(problem, start, budget, edit passes)
  if passes.is_spent() { return rough }

  passes.spots = :taut
  finishing = Budget {
    ..budget,
    steps: budget.steps / finishing_share,
    idle_rounds: budget.idle_rounds / finishing_share,
  }

  finished = wander(problem, rough, finishing, edit passes)

  // In a tie no spot fitted another wish, so either draft is full.
  if Score(problem.job, finished) < Score(problem.job, rough) { finished } else { rough }
}
