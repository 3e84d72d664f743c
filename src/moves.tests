import ./plans { Plan }
import ./samples { plain_club }

// No move may break these two rules: every pair cooks once, and eats only at homes that are
// serving.
pub fn expect_cooks_and_hosts(routes: [Route]) {
  for pair, route in routes {
    expect Course.all.count(course => route.host(course) == pair) == 1
    for course in Course.all {
      expect routes[route.host(course)].host(course) == route.host(course)
    }
  }
}

type ClubSize = Int where min_pairs <= it <= 12

test "moves keep every pair cooking once, and score no faults just when the plan passes its check" (
  size: ClubSize,
  seed: u32,
) {
  club = plain_club(size)
  var rng = random.new(seed)
  var draft = Draft.new(club, deal(size, edit rng))
  for _ in 0..40 {
    expect_cooks_and_hosts(draft.routes)
    passes = {
      _ = Plan.check(club, draft.routes)
      true
    } catch _ {
      false
    }

    expect passes == (draft.score.faults == 0)
    make_random_move(edit draft, rng.below(size), rng.below(size), edit rng)
  }
}

test "swapping two evenings changes no table's size and adds no repeat" (
  size: ClubSize,
  seed: u32,
) {
  club = plain_club(size)
  var rng = random.new(seed)
  var draft = Draft.new(club, deal(size, edit rng))
  before = draft.score
  swap_evenings(edit draft, rng.below(size), rng.below(size))
  expect draft.score.repeats == before.repeats and draft.score.unevenness == before.unevenness
}
