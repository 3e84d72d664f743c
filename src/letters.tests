import ./overview
import ./samples { nine_routes, plain_club }

test "an itinerary says where to go, with whom, and how far it is" {
  var club = plain_club(9)
  club[5].address = "5 Elm Street"
  expect itinerary(Plan.check(club, nine_routes()), 1) == """
    Starter: at the home of P0
      Where: 0.00000, 0.00000
      Other guests: P2
      Language: English
      Journey: 1.1 km from home

    Main course: you cook at home, for 6 people including you
      Guests: P4; P7
      Language: English
      Journey: 1.1 km from the starter

    Dessert: at the home of P5
      Where: 5 Elm Street (0.05000, 0.00000)
      Other guests: P6
      Language: English
      Journey: 4.4 km from the main course

    The way home is 4.4 km. Distances are as the crow flies.

    """
}

test "an itinerary gives the languages that the whole table speaks, and no others" {
  var club = plain_club(9)
  for edit pair in club { pair.languages = ["English", "Dutch", "Thai"] }
  club[2].languages = ["Thai", "French"]  // P1 meets them over the starter, at P0's home.
  club[7].languages = ["Thai", "Dutch"]   // They're P1's guests.
  club[1].languages = ["French", "Dutch", "Thai", "English"]
  club[5].languages = ["English", "French", "Thai"]  // They cook P1's dessert.
  lines = letter(Plan.check(club, nine_routes()), 1).lines().map(line => "{line}")
  expect lines.filter(line => line.contains("Language"))
    == ["  Language: Thai", "  Language: Dutch or Thai", "  Language: English or Thai"]
}

test "a cook is told which guests have an assistance dog, and nothing else changes" (
  has_dog: [Bool; 9],
) {
  var club = plain_club(9)
  without_dogs = Plan.check(club, nine_routes())
  for position, edit pair in club { pair.has_assistance_dog = has_dog[position] }
  plan = Plan.check(club, nine_routes())
  expect overview.page(plan) == overview.page(without_dogs)

  for cook, guests in [[1, 2], [4, 7], [3, 7], [4, 5], [0, 8], [1, 6], [0, 3], [6, 8], [2, 5]] {
    guests_line = "  Guests: P{guests[0]}; P{guests[1]}\n"
    names = guests.filter(guest => has_dog[guest]).map(guest => "P{guest}").join("; ")
    added = if names.is_empty() { "" } else { "  Coming with an assistance dog: {names}\n" }
    expect letter(without_dogs, cook).count(guests_line) == 1
    expect letter(plan, cook)
      == letter(without_dogs, cook).replace(guests_line, guests_line + added)
  }
}

test "a pair that starts or ends at home isn't sent there" {
  plan = Plan.check(plain_club(9), nine_routes())
  expect not letter(plan, 0).contains("from home") and letter(plan, 0).contains("The way home")
  expect letter(plan, 2).contains("from home") and not letter(plan, 2).contains("The way home")
}

test "a letter ends with the note about that pair's own guests" {
  expect letter(Plan.check(plain_club(9), nine_routes()), 1)
    .ends_with("\n\nWhat your guests can eat\n  P4: anything\n  P7: anything\n")
}

test "any name makes a plain file name" {
  var club = plain_club(9)
  for pair, name in ["Zoë & Al", "../../etc", "???", "é".repeat(200)] { club[pair].name = name }
  plan = Plan.check(club, nine_routes())
  expect List.filled_by(4, pair => file_name(plan, pair))
    == ["1-zoë-al.txt", "2-etc.txt", "3.txt", "4-{"é".repeat(30)}.txt"]
}

test "a file name keeps the vowel signs of a name" {
  var club = plain_club(9)
  club[0].name = "प्रिया & देव"
  expect file_name(Plan.check(club, nine_routes()), 0) == "1-प्रिया-देव.txt"
}

test "a file name keeps each word whole in any script, however it's encoded, and nothing else" {
  written = each("zoë", "nguyễn", "ọlá", "андрій", "สมศักดิ์", "தமிழ்", "রিয়া", "مُنى", "민준", "ゆうじ")
  word = each(unicode.nfc(written), unicode.nfd(written))
  var club = plain_club(9)
  club[0].name = "{word} \u{2764}\u{fe0f} {word}"
  expect file_name(Plan.check(club, nine_routes()), 0) == "1-{word}-{word}.txt"
}
