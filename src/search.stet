// Looks for good routes by simulated annealing: it tries random moves, and keeps those that help
// and, less and less often, some that don't. What it finds is only a proposal (see `Plan.check`).
import parallel
import random { Rng }
import ./drafts { Draft, Score }
import ./moves
import ./pairs { Pair }
import ./plans { Course, Route }

// How long to search. The time is in proportion to this, and to the number of pairs.
pub type Effort = Int where 1 <= it <= 1_000_000

// This is fixed, so that the plan doesn't depend on the number of cores.
const attempt_count = 4

pub const rounds_per_effort = 25
pub const moves_per_pair = 4  // This is in each round.
const neighbor_count = 16

// The most that a change in travel counts for in one move, in temperatures. Without a limit, a home
// far from the others would be worth breaking any rule for.
pub const max_travel_harm = 8.0

// A temperature at the start of a stage, and at its end.
pub type Cooling = (F64, F64)

// `progress` runs from 0 to 1.
pub fn temperature_at(cooling: Cooling, progress: F64) -> F64 {
  cooling.0 * (cooling.1 / cooling.0).pow(progress)
}

// The stages run in order, each from the best seating so far.
// - The first looks only at the rules, since no weight on a fault is sure to outweigh all the
//   repeats that mending it may take.
// - The third may wander into worse seatings on its way to shorter journeys, and may not come back.
//   So the last is too cold to give up anything for them.
//
// Travel has a temperature of its own, in units of the median pair's travel.
table Stage  | cooling: Cooling | travel_cooling: Cooling? {
  keep_rules | (0.5, 0.1)       | none
  mix_people | (4.0, 0.25)      | none
  shorten    | (2.0, 0.15)      | (0.6, 0.05)
  polish     | (0.01, 0.01)     | (0.15, 0.01)
}

fn Stage.penalty(self, score: Score) -> Int {
  if self == :keep_rules { return score.faults }
  20 * score.faults + 8 * score.repeats + 2 * score.unevenness + score.reunions
}

pub data Best { routes: List<Route>, score: Score }

// What every attempt shares. `neighbors` has the pairs who live nearest to each pair.
type Search { pairs: [Pair], neighbors: List<List<Size>>, seed: Int, effort: Effort }

pub fn nearest_neighbors(pairs: [Pair]) -> List<List<Size>> {
  homes = pairs.map(pair => pair.home.point())
  parallel.map(homes, home => {
    var others = List.filled_by(homes.size, other => Size(other))
    others.sort_by_int(other => home.squared_distance(homes[other]))
    copy others.first_items(neighbor_count)
  })
}

// Returns the pairs whose seats add to this stage's penalty.
fn troubled_pairs(draft: Draft, stage: Stage) -> List<Size> {
  var troubled = List<Size>()
  for pair in 0..draft.routes.size {
    if Course.all.any(course => stage.penalty(draft.flaws(pair, course)) > 0) {
      troubled.push(pair)
    }
  }

  troubled
}

// This is never 0, even if everyone lives in one building.
pub fn median_travel(draft: Draft) -> F64 {
  var travels = List.filled_by(draft.routes.size, pair => draft.travel(pair))
  travels.sort()
  F64(travels[travels.size / 2] + 1)
}

// Half of the picks are from `favored`, if it has any. In a large club, a move between any two
// pairs would seldom mend a flaw or shorten a journey.
fn Search.pick_pair(self, favored: [Size], edit rng: Rng) -> Size {
  if rng.chance(0.5) and rng.choice(favored) is some(pair) { pair } else { rng.below(@pairs.size) }
}

fn Search.anneal(self, stage: Stage, edit best: Best, edit rng: Rng) {
  var draft = Draft.new(@pairs, best.routes)
  rounds = rounds_per_effort * @effort
  for round in 0..rounds {
    if stage.travel_cooling is none and stage.penalty(best.score) == 0 { return }
    progress = F64(round) / F64(rounds)
    temperature = temperature_at(stage.cooling, progress)
    travel_temperature =
      stage.travel_cooling.map(cooling => temperature_at(cooling, progress) * median_travel(draft))
    troubled = if travel_temperature is none { troubled_pairs(draft, stage) } else { [] }

    for _ in 0..moves_per_pair * @pairs.size {
      before = draft.score
      pair = @pick_pair(troubled, edit rng)
      other = @pick_pair(if troubled.is_empty() { @neighbors[pair] } else { troubled }, edit rng)
      moves.make_random_move(edit draft, pair, other, edit rng)
      if draft.score < best.score { best = Best { routes: draft.routes, score: draft.score } }

      var harm = F64(stage.penalty(draft.score) - stage.penalty(before)) / temperature
      if travel_temperature is some(scale) {
        harm += max(F64(draft.score.travel - before.travel) / scale, -max_travel_harm)
      }

      if harm <= 0.0 or rng.chance((-harm).exp()) { draft.keep() } else { draft.undo() }
    }
  }
}

fn Search.attempt(self, index: Int) -> Best {
  var rng = random.stream(@seed, index)
  routes = moves.deal(@pairs.size, edit rng)
  var best = Best { score: Draft.new(@pairs, routes).score, routes }
  for stage in Stage.all { @anneal(stage, edit best, edit rng) }
  best
}

// Returns the best routes that it finds, which may still break a rule. The same arguments always
// give the same routes.
pub fn best_routes(pairs: [Pair], seed: Int, effort: Effort) -> List<Route> {
  require pairs.size >= moves.min_pairs

  search = Search { pairs, neighbors: nearest_neighbors(pairs), seed, effort }
  attempts = parallel.filled_by(attempt_count, index => search.attempt(index))
  (attempts.min_by(best => best.score) else panic("there's at least one attempt")).routes
}
