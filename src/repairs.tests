import ./pairs { Pair }
import ./samples { history_of, nine_routes, plain_club }

test "a patch keeps every seat whose host is still coming" {
  var club = plain_club(9)
  club[8].name = "Q8"
  expect patch(history_of(plain_club(9), nine_routes(), club).routes) == nine_routes()
}

test "whoever leaves and joins, every pair cooks once and eats at homes that are serving" (
  is_coming: [Bool; 13],
  seed: u32,
) {
  var club = List<Pair>()
  for position, pair in plain_club(13) {
    if is_coming[position] { club.push(pair) }
  }

  if club.size < moves.min_pairs { return }
  old_routes = history_of(plain_club(9), nine_routes(), club).routes
  everyone = plans.everyone(club.size)
  var rng = random.new(seed), draft = Draft.new(club, patch(old_routes), old_routes)
  for _ in 0..40 {
    moves.expect_cooks_and_hosts(draft.routes)
    (course, pair) = (Course.all[rng.below(3)], Size(rng.below(club.size)))
    if rng.chance(0.3) {
      recook(edit draft, course, pair, everyone, edit rng)
    } else {
      reseat(edit draft, course, pair, rng.below(club.size), edit rng)
    }
  }
}
