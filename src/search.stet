// Looks for the routes of a fresh plan, by annealing from a random seating, one move at a time.
// What it finds is only a proposal (see `Plan.check`).
import parallel
import random { Rng }
import ./annealing { Cooling, Effort, Judge, Weighing }
import ./drafts { Draft, Proposal, Score }
import ./moves
import ./pairs { Pair }
import ./plans { Course }

// This is fixed, so that the plan doesn't depend on the number of cores.
const attempt_count = 4

// The stages run in order, each from the best seating so far.
// - The first looks only at the rules, since no weight on a fault is sure to outweigh all the
//   repeats that mending it may take.
// - The third may wander into worse seatings on its way to shorter journeys, and may not come back.
//   So the last is too cold to give up anything for them.
table Stage  | cooling: Cooling | travel_cooling: Cooling? {
  keep_rules | (0.5, 0.1)       | none
  mix_people | (4.0, 0.25)      | none
  shorten    | (2.0, 0.15)      | (0.6, 0.05)
  polish     | (0.01, 0.01)     | (0.15, 0.01)
}

Stage is Weighing {
  fn penalty(self, score: Score) -> Int {
    if self == :keep_rules { return score.faults }
    20 * score.faults + 8 * score.repeats + 2 * score.unevenness + score.reunions
  }
}

// What every attempt shares. `neighbors` has the pairs who live nearest to each pair.
type Search { pairs: [Pair], neighbors: List<List<Size>>, seed: Int, effort: Effort }

// Returns the pairs whose seats add to this stage's penalty.
fn troubled_pairs(draft: Draft, stage: Stage) -> List<Size> {
  var troubled = List<Size>()
  for pair in 0..draft.routes.size {
    if Course.all.any(course => stage.penalty(draft.flaws(pair, course)) > 0) {
      troubled.push(pair)
    }
  }

  troubled
}

// Half of the picks are from `favored`, if it has any. In a large club, a move between any two
// pairs would seldom mend a flaw or shorten a journey.
fn Search.pick_pair(self, favored: [Size], edit rng: Rng) -> Size {
  if rng.chance(0.5) and rng.choice(favored) is some(pair) { pair } else { rng.below(@pairs.size) }
}

fn Search.anneal(self, stage: Stage, edit best: Proposal, edit rng: Rng) {
  var draft = Draft.new(@pairs, best.routes)
  counts_travel = stage.travel_cooling is not none
  rounds = annealing.rounds_per_effort * @effort
  for round in 0..rounds {
    if not counts_travel and stage.penalty(best.score) == 0 { return }
    judge = Judge(stage, stage.cooling, stage.travel_cooling, F64(round) / F64(rounds), draft)
    troubled = if counts_travel { [] } else { troubled_pairs(draft, stage) }

    for _ in 0..annealing.moves_per_pair * @pairs.size {
      before = draft.score
      pair = @pick_pair(troubled, edit rng)
      other = @pick_pair(if troubled.is_empty() { @neighbors[pair] } else { troubled }, edit rng)
      moves.make_random_move(edit draft, pair, other, edit rng)
      judge.settle(before, edit draft, edit best, edit rng)
    }
  }
}

fn Search.attempt(self, index: Int) -> Proposal {
  var rng = random.stream(@seed, index)
  routes = moves.deal(@pairs.size, edit rng)
  var best = Draft.new(@pairs, routes).proposal()
  for stage in Stage.all { @anneal(stage, edit best, edit rng) }
  best
}

// Returns the best seating that it finds. The same arguments always give the same one.
pub fn propose_afresh(pairs: [Pair], seed: Int, effort: Effort) -> Proposal {
  require pairs.size >= moves.min_pairs

  search = Search { pairs, neighbors: annealing.nearest_neighbors(pairs), seed, effort }
  attempts = parallel.filled_by(attempt_count, index => search.attempt(index))
  attempts.min_by(best => best.score) else panic("there's at least one attempt")
}
