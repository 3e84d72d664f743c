// Looks for good routes that are close to an old seating, by annealing. What it finds is only a
// proposal. Giving a pair another course seldom helps until several guests have found seats, so
// each step is a disturbance followed by repairs, which are kept or undone together.
import parallel
import random { Rng }
import ./annealing { Cooling, Effort, Judge, Weighing }
import ./drafts { Draft, Proposal, Score }
import ./history { OldRoute }
import ./moves
import ./pairs { Pair }
import ./plans { Course, Route }
import ./repairs

// An attempt seldom recovers from a poor choice of cooks, so more effort buys more attempts, and
// not longer ones. Until travel counts, those in a batch start at different temperatures.
const effort_per_batch = 20
const warmths = [1.0, 2.0, 4.0, 8.0]

// A smaller club gets as many tries as one of this size, since its seating has the least slack.
const min_club_size = 40

// The stages run in order, each from the best seating so far, and weigh the score in their own
// ways. The first two look for any plan, and the next three take the priorities in turn. The last
// two count travel, table sizes and reunions as well.
table Stage | fault: Int | new_cook: Int | repeat: Int | move: Int | cooling: Cooling
    | travel_cooling: Cooling? {
  keep_courses  | 20   | 1000 | 0   | 1  | (8.0, 2.0)   | none
  keep_rules    | 20   | 5    | 0   | 1  | (8.0, 2.0)   | none
  restore_cooks | 30   | 25   | 0   | 1  | (8.0, 2.0)   | none
  mix_people    | 60   | 50   | 10  | 1  | (4.0, 0.5)   | none
  restore_seats | 200  | 150  | 30  | 6  | (6.0, 1.0)   | none
  shorten       | 4000 | 2000 | 200 | 20 | (2.0, 0.15)  | (0.6, 0.05)
  polish        | 4000 | 2000 | 200 | 20 | (0.01, 0.01) | (0.15, 0.01)
}

Stage is Weighing {
  fn penalty(self, score: Score) -> Int {
    details = if @travel_cooling is none { 0 } else { 2 * score.unevenness + score.reunions }
    @fault * score.faults
      + @new_cook * score.new_cooks
      + @repeat * score.repeats
      + @move * score.moves
      + details
  }
}

fn Stage.is_done(self, best: Score) -> Bool {
  match self {
    :keep_courses | :keep_rules => best.faults == 0
    :restore_cooks => best.new_cooks == 0
    :mix_people => best.repeats == 0
    :restore_seats | :shorten | :polish => false
  }
}

// What holds throughout a round of steps.
data Round {
  judge: Judge<Stage>,
  unsettled: List<Size> = [],  // These pairs have joined or moved, or are at an odd or a bad table.
  troubled: List<Size> = [],   // These break a rule, or meet somebody twice.
  new_cooks: List<Size> = [],
}

// `progress` runs from 0 to 1.
fn Round.new(draft: Draft, stage: Stage, warmth: F64, progress: F64) -> Round {
  cooling = (warmth * stage.cooling.0, stage.cooling.1)
  judge = Judge(stage, cooling, stage.travel_cooling, progress, draft)
  var round = Round { judge }
  for pair, before in draft.old_routes {
    var flaws = Score {}
    for course in Course.all { flaws.add(draft.flaws(pair, course), 1) }
    is_troubled = flaws.faults + flaws.repeats > 0
    if is_troubled or before is none or flaws.moves + flaws.unevenness > 0 {
      round.unsettled.push(pair)
    }

    if is_troubled { round.troubled.push(pair) }
    if flaws.new_cooks > 0 { round.new_cooks.push(pair) }
  }

  round
}

// What every attempt shares.
type Reviser { pairs: [Pair], old_routes: [OldRoute?], neighbors: List<List<Size>>, seed: Int }

// Most picks are of pairs who need a change, since the rest should stay where they are.
fn Reviser.pick_pair(self, round: Round, edit rng: Rng) -> Size {
  favored = match rng.below(8) {
    0 => none
    1..=3 if not round.troubled.is_empty() => rng.choice(round.troubled)
    else => rng.choice(round.unsettled)
  }

  favored else rng.below(@pairs.size)
}

// Half of the picks are from the whole club, since a free seat may be anywhere.
fn Reviser.pick_partner(self, pair: Size, round: Round, edit rng: Rng) -> Size {
  favored = match rng.below(4) {
    0 => rng.choice(@neighbors[pair])
    1 => rng.choice(round.unsettled)
    else => none
  }

  favored else rng.below(@pairs.size)
}

type Disturbance = change_course | swap_evenings | restore_course | reseat

// The odds and counts from here to `repair` are rough, but changing one changes every seed's plan.
// A revision wants few new cooks above all, so most of the draws only change who is a guest where.
const disturbance_draws = 32

table disturbance_for(draw: Int) -> Disturbance {
  0      => :change_course
  1      => :swap_evenings
  2 or 3 => :restore_course
  else   => :reseat
}

// A step gets fewer repairs than this. A change of cooks upsets several tables, and a guest two.
const repair_limit_for_cooks = 100
const repair_limit_for_guests = 8

// Either pair may be the one to change course, since a troubled pair may need another to cook.
const odds_of_first_cooking = 0.5

// The pair that steps in usually takes the course that was given up, so that it loses no table.
const odds_of_filling_the_gap = 0.7

// Makes a random change, and returns how many repairs to try after it.
fn Reviser.disturb(self, edit draft: Draft, round: Round, edit rng: Rng) -> Int {
  pair = @pick_pair(round, edit rng)
  other = @pick_partner(pair, round, edit rng)
  course = Course.all[rng.below(3)]
  match disturbance_for(rng.below(disturbance_draws)) {
    :change_course => {
      cook = if rng.chance(odds_of_first_cooking) { pair } else { other }
      repairs.recook(edit draft, course, cook, round.unsettled, edit rng)
    }
    :swap_evenings => moves.swap_evenings(edit draft, pair, other)
    // A pair gets its old course back, and another pair steps in.
    :restore_course
        if rng.choice(round.new_cooks) is some(cook) and @old_routes[cook] is some(before) => {
      given_up = draft.routes[cook].course_cooked(cook)
      wanted = if rng.chance(odds_of_filling_the_gap) { given_up } else { course }
      repairs.recook(edit draft, before.course_cooked(cook), cook, round.unsettled, edit rng)
      repairs.recook(edit draft, wanted, other, round.unsettled, edit rng)
    }
    :restore_course | :reseat => {
      repairs.reseat(edit draft, course, pair, other, edit rng)
      return rng.below(repair_limit_for_guests)
    }
  }

  rng.below(repair_limit_for_cooks)
}

// The table that a pair left may be short of guests. But the one that it joined has more ways to go
// wrong, such as its seats, a pet or a repeat, so that gets most of the repairs.
const odds_of_table_left = 0.3

// Most flaws are mended at the course that changed, but a repeat can be mended at either meeting.
const odds_of_same_course = 0.8

// Tries a change at a table that the step has disturbed, and undoes it if it does harm.
fn Reviser.repair(self, edit draft: Draft, round: Round, edit rng: Rng) {
  seat = rng.choice(draft.vacated) else panic("the step has changed something")
  joined = draft.routes[seat.pair].host(seat.course)
  host = if rng.chance(odds_of_table_left) { seat.host } else { joined }
  pair = rng.choice(draft.seated(seat.course, host)) else seat.pair
  course = if rng.chance(odds_of_same_course) { seat.course } else { Course.all[rng.below(3)] }
  mark = draft.mark()
  repairs.reseat(edit draft, course, pair, @pick_partner(pair, round, edit rng), edit rng)
  if round.judge.harm(mark.score, draft.score) > 0.0 { draft.undo_to(mark) }
}

fn Reviser.anneal(
  self,
  stage: Stage,
  warmth: F64,
  rounds: Int,
  edit best: Proposal,
  edit rng: Rng,
) {
  var draft = Draft.new(@pairs, best.routes, @old_routes)
  for index in 0..rounds {
    if stage.is_done(best.score) { return }
    round = Round(draft, stage, warmth, F64(index) / F64(rounds))
    var tries_left = annealing.moves_per_pair * max(@pairs.size, min_club_size)
    while tries_left > 0 {
      before = draft.score
      repair_count = @disturb(edit draft, round, edit rng)
      tries_left -= 1
      if draft.vacated.is_empty() { continue }
      for _ in 0..repair_count { @repair(edit draft, round, edit rng) }
      tries_left -= repair_count
      round.judge.settle(before, edit draft, edit best, edit rng)
    }
  }
}

// Returns the best of several attempts, which all run these stages from `start`.
fn Reviser.run_batch(self, batch: Int, start: Proposal, stages: [Stage], rounds: Int) -> Proposal {
  attempts = parallel.filled_by(warmths.size, index => {
    var rng = random.stream(@seed, batch * warmths.size + index), best = copy start
    for stage in stages {
      warmth = if stage.travel_cooling is none { warmths[index] } else { 1.0 }
      @anneal(stage, warmth, rounds, edit best, edit rng)
    }

    best
  })

  attempts.min_by(best => best.score) else panic("there's at least one attempt")
}

// Returns the best seating that it finds, which never scores worse than `start`. The same arguments
// always give the same one.
pub fn propose_revision(
  pairs: [Pair],
  old_routes: [OldRoute?],
  start: [Route],
  seed: Int,
  effort: Effort,
) -> Proposal {
  reviser = Reviser { pairs, old_routes, neighbors: annealing.nearest_neighbors(pairs), seed }
  rounds = annealing.rounds_per_effort * effort
  batches = effort.ceil_div(effort_per_batch)
  first = Draft.new(pairs, start, old_routes).proposal()
  var best = copy first
  for batch in 0..batches {
    found = reviser.run_batch(
      batch,
      first,
      Stage.all.filter(stage => stage != :shorten),
      rounds / batches,
    )
    if found.score < best.score { best = found }
  }

  // Journeys do gain from one long attempt, when many pairs are unsettled.
  reviser.run_batch(batches, best, [:shorten, :polish], rounds)
}
