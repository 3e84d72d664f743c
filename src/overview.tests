import ./samples { nine_routes, plain_club, routes_of }

test "the page has every table and every compromise" {
  var club = plain_club(4)
  for edit pair in club[1..] { pair.languages.push("Dutch") }
  club[0].met_last_time = [3]
  plan = Plan.check(club, routes_of([(0, 1, 2), (0, 1, 3), (0, 1, 2), (0, 1, 3)]))
  expect page(plan) == """
    Progressive dinner for 4 pairs

    Starter
      Hosts  Guests      People  Language
      P0     P1; P2; P3  8       English

    Main course
      Hosts  Guests      People  Language
      P1     P0; P2; P3  8       English

    Dessert
      Hosts  Guests  People  Language
      P2     P0      4       English
      P3     P1      4       English or Dutch

    Pairs who share a table more than once:
      P0 with P1 (starter, main)
      P0 with P2 (starter, main, dessert)
      P0 with P3 (starter, main)
      P1 with P2 (starter, main)
      P1 with P3 (starter, main, dessert)
      P2 with P3 (starter, main)

    Pairs who also met last time:
      P0 with P3 (starter, main)

    Journeys, as the crow flies
      A pair's evening, from home to home: 5.6 km on average
      The longest single journey: 3.3 km, by P3

    """
}

test "a plan with no compromises says so" {
  text = page(Plan.check(plain_club(9), nine_routes()))
  expect text.contains("more than once: none\n") and text.contains("last time: none\n")
}
