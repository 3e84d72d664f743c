import ./samples { nine_routes, plain_club, routes_of }

test "nine pairs can all be new to each other" {
  plan = Plan.check(plain_club(9), nine_routes())
  expect repeats(plan).is_empty() and reunions(plan).is_empty()
}

test "three pairs meet at every course" {
  plan = Plan.check(plain_club(3), routes_of([(0, 1, 2), (0, 1, 2), (0, 1, 2)]))
  expect repeats(plan).map(meeting => (meeting.first, meeting.second)) == [(0, 1), (0, 2), (1, 2)]
  expect courses_together(plan.routes[0], plan.routes[1]) == [:starter, :main, :dessert]
}

test "a reunion is found whichever pair mentions it, and only if they share a table" {
  var club = plain_club(9)
  club[0].met_last_time = [1, 5]
  club[8].met_last_time = [0]
  expect reunions(Plan.check(club, nine_routes()))
    == [Meeting { first: 0, second: 1 }, Meeting { first: 0, second: 8 }]
}
