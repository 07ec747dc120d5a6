// Improves a draft by unplugging some of its wishes and granting them again, in another order and
// at other prices. Work is counted in steps and the seed is fixed, so a job has just one answer.
import random
import ./budget { Budget }
import ./draft { Draft, LegId, Problem }
import ./job { Job, WishId }
import ./moves { Effort }
import ./prices { Prices }
import ./score { Score }

// Grants each wish that it can, in the cheapest way.
fn grant(
  problem: Problem,
  edit draft: Draft,
  wishes: [WishId],
  prices: Prices,
  edit effort: Effort,
) {
  for wish in wishes {
    if prices.cheapest_move(problem, draft, problem.job.wishes[wish], edit effort) is some(move) {
      draft.apply(problem, wish, move)
    }
  }
}

// Grants missing wishes in the order that they were listed, until no more fit.
fn fill(problem: Problem, take draft: Draft, edit effort: Effort) -> Draft {
  loop {
    missing = draft.missing()
    grant(problem, edit draft, missing, Prices.usual(problem.job), edit effort)
    if draft.missing() == missing { return draft }
  }
}

// Picks all or some of the wishes of up to three sources.
fn pick_by_source(job: Job, edit rng: random.Rng) -> List<WishId> {
  sources =
    rng.sample(job.wishes, min(1 + rng.below(3), job.wishes.size)).map(wish => wish.source.device)
  share = if rng.chance(0.3) { 1.0 } else { rng.float() }
  job.wish_ids().filter(wish => sources.has(wish.source.device) and rng.chance(share))
}

// Picks the wishes that depend on any of a few legs, which frees all the adapters below those.
fn pick_by_branch(job: Job, draft: Draft, edit rng: random.Rng) -> List<WishId> {
  legs = List.filled_by(1 + rng.below(6), _ => LegId(rng.below(draft.legs.size)))
  job.wish_ids().filter(wish => draft.trail(wish).any(leg => legs.has(leg)))
}

// How many of the wishes that were already missing get another try in each round.
const retries_per_round = 6

fn rework(problem: Problem, draft: Draft, edit rng: random.Rng, edit effort: Effort) -> Draft {
  var wishes = if draft.legs.is_empty() or rng.chance(0.2) {
    pick_by_source(problem.job, edit rng)
  } else {
    pick_by_branch(problem.job, draft, edit rng)
  }

  var reworked = draft.without(problem, wishes)
  missing = draft.missing()
  for wish in rng.sample(missing, min(retries_per_round, missing.size)) { wishes.push_unique(wish) }
  rng.shuffle(edit wishes)

  // A tree may need one kind of splitter at its root and another below, so prices change midway.
  for batch in wishes.chunks(1 + rng.below(wishes.size + 1)) {
    grant(problem, edit reworked, batch, Prices.drawn(problem.job, edit rng), edit effort)
  }

  reworked
}

// The search may wander through untidier drafts, but goes back to the best this often.
const rounds_per_walk = 250

fn wander(problem: Problem, take start: Draft, budget: Budget, edit passes: Effort) -> Draft {
  var best = fill(problem, start, edit passes), best_score = Score(problem.job, best)
  var current = best, current_score = best_score
  var rng = random.new(1), idle_rounds = 0

  // If one pass had to hurry, so does every round.
  var effort = Effort {
    ..passes,
    meter: budget.for_rounds(problem.job),
    is_hurried: passes.must_hurry(),
  }

  while idle_rounds < budget.idle_rounds and effort.meter.used < budget.steps {
    draft = rework(problem, current, edit rng, edit effort)
    score = Score(problem.job, draft)
    idle_rounds += 1
    if score < best_score { idle_rounds = 0 }
    if score <= best_score { (best, best_score) = (draft, score) }

    if idle_rounds % rounds_per_walk == 0 {
      (current, current_score) = (best, best_score)
    } else if score.outcome.missing_count <= current_score.outcome.missing_count {
      (current, current_score) = (draft, score)
    }
  }

  fill(problem, best, edit passes)
}

pub fn improve(problem: Problem, take start: Draft, budget: Budget, edit passes: Effort) -> Draft {
  passes.spots = :likely
  rough = wander(problem, start, budget, edit passes)
  if passes.must_hurry() { return rough }

  passes.spots = :taut
  finished = wander(problem, rough, budget.for_finishing(), edit passes)

  // In a tie no spot fitted another wish, so either draft is full.
  if Score(problem.job, finished) < Score(problem.job, rough) { finished } else { rough }
}
