import ./pairs { Pair }
import ./samples { history_of, nine_routes, plain_club }

test "a patch keeps every seat whose host is still coming" {
  var club = plain_club(9)
  club[8].name = "Q8"
  expect patch(history_of(plain_club(9), nine_routes(), club).routes) == nine_routes()
}

test "whoever leaves and joins, every pair cooks once and eats at homes that are serving" (
  is_coming: [Bool; 13],
  seed: u32,
) {
  var club = List<Pair>()
  for position, pair in plain_club(13) {
    if is_coming[position] { club.push(pair) }
  }

  if club.size < moves.min_pairs { return }
  old_routes = history_of(plain_club(9), nine_routes(), club).routes
  everyone = plans.everyone(club.size)
  var rng = random.new(seed), draft = Draft.new(club, patch(old_routes), old_routes)
  for _ in 0..40 {
    for pair, route in draft.routes {
      expect Course.all.count(course => route.host(course) == pair) == 1
      for course in Course.all {
        expect draft.routes[route.host(course)].host(course) == route.host(course)
      }
    }

    (course, pair) = (Course.all[rng.below(3)], Size(rng.below(club.size)))
    if rng.chance(0.3) {
      recook(edit draft, course, pair, everyone, edit rng)
    } else {
      reseat(edit draft, course, pair, rng.below(club.size), edit rng)
    }
  }
}
