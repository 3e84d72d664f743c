import ./samples { nine_routes, plain_club }

test "a plan that keeps the rules is accepted" {
  expect Plan.check(plain_club(9), nine_routes()).routes == nine_routes()
}

test "cooking twice, or never, is refused" {
  var routes = nine_routes()
  routes[0] =
    each(Route { starter: 0, main: 0, dessert: 4 }, Route { starter: 3, main: 6, dessert: 4 })
  expect Plan.check(plain_club(9), routes) fails :not_cooking_once(0)
}

test "going to a home whose pair is out, or that doesn't exist, is refused" {
  var routes = nine_routes()
  routes[0].main = each(3, 9)
  expect Plan.check(plain_club(9), routes) fails :nobody_serving(0, :main)
}

test "a guest can't visit an animal that it avoids, but a host may live with one" {
  var club = plain_club(9)
  club[0].pets = [:fish, :cat]
  club[0].avoids = [:cat]
  club[1].avoids = [:dog]
  _ = Plan.check(club, nine_routes())

  club[1].avoids.push(each(:cat, :any_kind))
  expect Plan.check(club, nine_routes()) fails :unsafe_home(1, 0)
}

test "a pair that avoids dogs can't eat with an assistance dog, whichever of them cooks" {
  // P0 cooks the starter for P1 and P2.
  (avoider, owner) = each((1, 0), (1, 2), (0, 1))
  var club = plain_club(9)
  club[owner].has_assistance_dog = true
  club[avoider].avoids = [:cat]
  _ = Plan.check(club, nine_routes())

  club[avoider].avoids.push(each(:dog, :any_kind))
  expect Plan.check(club, nine_routes()) fails :dog_at_table(avoider, owner)
}

test "a pair isn't kept from its own assistance dog, or from one that it never meets" {
  var club = plain_club(9)
  for pair in [0, 5] {
    (club[pair].has_assistance_dog, club[pair].avoids) = (true, [:dog])
  }

  expect Plan.check(club, nine_routes()).routes == nine_routes()
}

test "a table needs a guest" {
  var routes = nine_routes()
  routes[1].starter = 3
  routes[2].starter = 7
  expect Plan.check(plain_club(9), routes) fails :no_guests(0)
}

test "an odd seat doesn't fit a pair" {
  var club = plain_club(9)
  club[3].seats = 6
  _ = Plan.check(club, nine_routes())

  club[3].seats = 5
  expect Plan.check(club, nine_routes()) fails :too_few_seats(3)
}

test "a table needs one language for everybody, and not just one for each two pairs" {
  var club = plain_club(9)
  for edit pair in club { pair.languages = ["English", "Dutch", "Thai"] }
  club[0].languages = ["English", "Dutch"]
  club[1].languages = ["Dutch", "Thai"]
  club[2].languages = ["Thai", "English"]
  expect Plan.check(club, nine_routes()) fails :no_shared_language(0)
}
