import ./samples { nine_routes, plain_club }

test "an itinerary says where to go, with whom, and how far it is" {
  var club = plain_club(9)
  club[5].address = "5 Elm Street"
  expect itinerary(Plan.check(club, nine_routes()), 1) == """
    Starter: at the home of P0
      Where: 0.00000, 0.00000
      Other guests: P2
      Language: English
      Journey: 1.1 km from home

    Main course: you cook at home, for 6 people including you
      Guests: P4; P7
      Language: English
      Journey: 1.1 km from the starter

    Dessert: at the home of P5
      Where: 5 Elm Street (0.05000, 0.00000)
      Other guests: P6
      Language: English
      Journey: 4.4 km from the main course

    The way home is 4.4 km. Distances are as the crow flies.

    """
}

test "a pair that starts or ends at home isn't sent there" {
  plan = Plan.check(plain_club(9), nine_routes())
  expect not letter(plan, 0).contains("from home") and letter(plan, 0).contains("The way home")
  expect letter(plan, 2).contains("from home") and not letter(plan, 2).contains("The way home")
}

test "a letter ends with the note about that pair's own guests" {
  expect letter(Plan.check(plain_club(9), nine_routes()), 1)
    .ends_with("\n\nWhat your guests can eat\n  P4: anything\n  P7: anything\n")
}

test "any name makes a plain file name" {
  var club = plain_club(9)
  for pair, name in ["Zoë & Al", "../../etc", "???", "é".repeat(200)] { club[pair].name = name }
  plan = Plan.check(club, nine_routes())
  expect List.filled_by(4, pair => file_name(plan, pair))
    == ["1-zoë-al.txt", "2-etc.txt", "3.txt", "4-{"é".repeat(30)}.txt"]
}
