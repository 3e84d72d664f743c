import ./diets { Diet }
import ./page_names { PageNames }
import ./pairs { Pair }
import ./plans { Route }
import ./samples { history_of, nine_routes, plain_club }

// Returns the revision that leads from the plain club of nine to these pairs and routes.
fn revision_to(club: [Pair], routes: [Route]) -> Revision {
  before = Plan.check(plain_club(9), nine_routes())
  Revision {
    plan: Plan.check(club, routes),
    history: history_of(before.pairs, before.routes, club),
    old_letters: OldLetters {
      names: PageNames(before.pairs.map(pair => pair.name)),
      texts: List.filled_by(9, pair => some(letters.letter(before, pair))),
    },
  }
}

test "all six lines appear, though nothing has changed" {
  expect revision_to(plain_club(9), nine_routes()).section() == """
    Changes
      Left: none
      Joined: none
      Cooking another course: none
      Moved: none
      New guests or diets: none
      Send a letter to: none

    """
}

test "every kind of change is listed, in the spreadsheet's order" {
  // Q8 takes the place of P8, and then P2 and Q8 trade the courses that they cook.
  var club = plain_club(9), routes = nine_routes()
  club[8].name = "Q8"
  for pair in [2, 5, 8] { routes[pair].main = 2 }
  for pair in [3, 7, 8] { routes[pair].dessert = 8 }
  routes[2].dessert = 4
  expect revision_to(club, routes).section() == """
    Changes
      Left: P8
      Joined: Q8
      Cooking another course: P2 (main, was dessert)
      Moved: P2 (main, dessert); P3 (dessert); P5 (main); P7 (dessert)
      New guests or diets: P2; P4; P7
      Send a letter to: P0; P2; P3; P4; P5; P6; P7; Q8

    """
}

test "a new diet goes to both cooks, and a new address to both guests" {
  var club = plain_club(9)
  club[0].diets = [Diet.read("vegan")]
  club[0].address = "1 New Street"
  expect revision_to(club, nine_routes())
    .section()
    .ends_with("  Moved: none\n  New guests or diets: P4; P6\n  Send a letter to: P1; P2; P4; P6\n")
}

test "a diet that's dropped from the end of a note is a change too" {
  var revision = revision_to(plain_club(9), nine_routes())
  revision.old_letters.texts[3] = letters.letter(revision.plan, 3) + "  Leave out: soy.\n"
  expect revision.section().ends_with("  New guests or diets: P3\n  Send a letter to: P3\n")
}

test "a pair with no old letter is in both lists" {
  var revision = revision_to(plain_club(9), nine_routes())
  revision.old_letters.texts[3] = none
  expect revision.section().ends_with("  New guests or diets: P3\n  Send a letter to: P3\n")
}
