// What the searches for a fresh plan (search.stet) and for a revision (revising.stet) have in
// common. Both anneal: they try random changes, and keep those that help and, less and less often,
// some that don't. Each has its own stages, and its own changes to try.
import parallel
import random { Rng }
import ./drafts { Draft, Proposal, Score }
import ./pairs { Pair }
import ./plans

// How long to search. The time is in proportion to this, and to the number of pairs.
pub type Effort = Int where 1 <= it <= 1_000_000

// A stage is a series of rounds, and the temperatures fall from one round to the next.
pub const rounds_per_effort = 25
pub const moves_per_pair = 4  // This is in each round.

// Each stage weighs a score in its own way. It leaves out travel, which has its own temperature.
pub trait Weighing { penalty(self, score: Score) -> Int }

// A temperature at the start of a stage, and at its end.
pub type Cooling = (F64, F64)

fn temperature_at(cooling: Cooling, progress: F64) -> F64 {
  cooling.0 * (cooling.1 / cooling.0).pow(progress)
}

// This is never 0, even if everyone lives in one building.
fn median_travel(draft: Draft) -> F64 {
  var travels = List.filled_by(draft.routes.size, pair => draft.travel(pair))
  travels.sort()
  F64(travels[travels.size / 2] + 1)
}

// Decides which changes to keep, throughout one round.
pub type Judge<Stage: Weighing> { stage: Stage, temperature: F64, travel_temperature: F64? }

// `progress` runs from 0 to 1 over the stage. `travel_cooling` is in units of the median pair's
// travel, and without it travel doesn't count.
pub fn Judge.new(
  take stage: Stage,
  cooling: Cooling,
  travel_cooling: Cooling?,
  progress: F64,
  draft: Draft,
) -> Judge<Stage> {
  Judge {
    stage,
    temperature: temperature_at(cooling, progress),
    travel_temperature: travel_cooling.map(
      travel => temperature_at(travel, progress) * median_travel(draft)
    ),
  }
}

// The most that shorter journeys count for in one change, in temperatures. Without a limit, a home
// far from the others would be worth breaking any rule for.
const max_travel_gain = 8.0

// Returns how much worse `after` is, in temperatures.
pub fn Judge.harm(self, before: Score, after: Score) -> F64 {
  harm = F64(@stage.penalty(after) - @stage.penalty(before)) / @temperature
  scale = @travel_temperature else return harm
  harm + max(F64(after.travel - before.travel) / scale, -max_travel_gain)
}

// Keeps or undoes the change that took the draft's score from `before`. The best seating so far is
// remembered either way. This is inline because it runs for every change.
pub inline fn Judge.settle(
  self,
  before: Score,
  edit draft: Draft,
  edit best: Proposal,
  edit rng: Rng,
) {
  if draft.score < best.score { best = draft.proposal() }
  harm = @harm(before, draft.score)
  if harm <= 0.0 or rng.chance((-harm).exp()) { draft.keep() } else { draft.undo() }
}

const neighbor_count = 16

// Returns the pairs who live nearest to each pair.
pub fn nearest_neighbors(pairs: [Pair]) -> List<List<Size>> {
  homes = pairs.map(pair => pair.home.point())
  parallel.map(homes, home => {
    var others = plans.everyone(homes.size)
    others.sort_by_int(other => home.squared_distance(homes[other]))
    copy others.first_items(neighbor_count)
  })
}
