// Looks for good routes by simulated annealing: it tries random moves, and keeps those that help
// and, less and less often, some that don't. What it finds is only a proposal (see `Plan.check`).
import parallel
import random { Rng }
import ./drafts { Draft, Score }
import ./moves
import ./pairs { Pair }
import ./plans { Course, Route }

// How long to search. The time is in proportion to this, and to the number of pairs.
pub type Effort = Int where 1 <= it <= 1_000_000

// This is fixed, and isn't the number of cores, so that every computer finds the same plan.
const attempt_count = 4

const rounds_per_effort = 25
const moves_per_pair = 4  // This is in each round.

// The stages run in order, each from the best seating so far. The first looks only at the rules,
// since no weight on a fault is sure to outweigh all the repeats that mending it may take.
table Stage  | first_temperature: F64 | last_temperature: F64 {
  keep_rules | 0.5                    | 0.1
  mix_people | 4.0                    | 0.25
}

// `progress` runs from 0 to 1.
fn Stage.temperature(self, progress: F64) -> F64 {
  @first_temperature * (@last_temperature / @first_temperature).pow(progress)
}

fn Stage.penalty(self, score: Score) -> Int {
  match self {
    :keep_rules => score.faults
    :mix_people => 20 * score.faults + 8 * score.repeats + 2 * score.unevenness + score.reunions
  }
}

data Best { routes: List<Route>, score: Score }

// Returns the pairs whose seats add to this stage's penalty.
fn troubled_pairs(draft: Draft, stage: Stage) -> List<Size> {
  var troubled = List<Size>()
  for pair in 0..draft.routes.size {
    if Course.all.any(course => stage.penalty(draft.flaws(pair, course)) > 0) {
      troubled.push(pair)
    }
  }

  troubled
}

// Half of the picks are from `troubled`, or a large club's last few flaws would seldom be tried.
fn pick_pair(pair_count: Size, troubled: [Size], edit rng: Rng) -> Size {
  if rng.chance(0.5) and rng.choice(troubled) is some(pair) { pair } else { rng.below(pair_count) }
}

fn anneal(pairs: [Pair], stage: Stage, effort: Effort, edit best: Best, edit rng: Rng) {
  var draft = Draft.new(pairs, best.routes)
  rounds = rounds_per_effort * effort
  for round in 0..rounds {
    if stage.penalty(best.score) == 0 { return }
    temperature = stage.temperature(F64(round) / F64(rounds))
    troubled = troubled_pairs(draft, stage)
    for _ in 0..moves_per_pair * pairs.size {
      before = draft.score
      pair = pick_pair(pairs.size, troubled, edit rng)
      other = pick_pair(pairs.size, troubled, edit rng)
      moves.make_random_move(edit draft, pair, other, edit rng)
      if draft.score < best.score { best = Best { routes: draft.routes, score: draft.score } }

      harm = F64(stage.penalty(draft.score) - stage.penalty(before)) / temperature
      if harm <= 0.0 or rng.chance((-harm).exp()) { draft.keep() } else { draft.undo() }
    }
  }
}

fn attempt(pairs: [Pair], effort: Effort, seed: Int, index: Int) -> Best {
  var rng = random.stream(seed, index)
  routes = moves.deal(pairs.size, edit rng)
  var best = Best { score: Draft.new(pairs, routes).score, routes }
  for stage in Stage.all { anneal(pairs, stage, effort, edit best, edit rng) }
  best
}

// Returns the best routes that it finds, which may still break a rule. The same arguments always
// give the same routes.
pub fn best_routes(pairs: [Pair], seed: Int, effort: Effort) -> List<Route> {
  require pairs.size >= moves.min_pairs

  attempts = parallel.filled_by(attempt_count, index => attempt(pairs, effort, seed, index))
  (attempts.min_by(best => best.score) else panic("there's at least one attempt")).routes
}
