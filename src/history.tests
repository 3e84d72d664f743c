import ./samples { history_of, nine_routes, plain_club }

test "pairs are matched by name, in any case and any order" {
  var club = plain_club(9)
  club[0].name = "Zoë"
  var now = club.reversed()
  now[8].name = "ZOE\u{308}"
  expect history_of(club, nine_routes(), now).same_routes()
    == nine_routes().reversed().map(route => Route {
      starter: 8 - route.starter,
      main: 8 - route.main,
      dessert: 8 - route.dessert,
    })
}

test "a renamed pair has left and joined, and its guests have no host" {
  var now = plain_club(9)
  now[6].name = "Q6"
  history = history_of(plain_club(9), nine_routes(), now)
  expect history.left == ["P6"] and history.routes[6] is none and history.same_routes() is none
  expect history.routes[0] == OldRoute { hosts: [0, none, 4] }
}

test "those who left are in the order of the old page's hosts" {
  history = history_of(plain_club(9), nine_routes(), plain_club(4))
  expect history.left == ["P7", "P6", "P8", "P4", "P5"] and history.same_routes() is none
}

expect history_of(plain_club(9), nine_routes(), plain_club(10)).same_routes() is none
