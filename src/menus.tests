import ./samples { nine_routes, plain_club, routes_of }

// Returns P0's note, whose guests are P1 and P2. P0's own diet, and P3's, mustn't show in it.
fn note_for(first_guest: [Str], second_guest: [Str]) -> Text {
  var club = plain_club(9)
  club[0].diets = [Diet.read("no soy")]
  club[1].diets = first_guest.map(written => Diet.read(written))
  club[2].diets = second_guest.map(written => Diet.read(written))
  club[3].diets = [Diet.read("no eggs")]
  note(Plan.check(club, nine_routes()), 0)
}

test "guests with no diets eat anything" {
  expect note_for([], []) == "What your guests can eat\n  P1: anything\n  P2: anything\n"
}

test "the guests' diets are combined" {
  expect note_for(["Vegetarian", "no nuts"], ["gluten-free"]) == """
    What your guests can eat
      P1: Vegetarian; no nuts
      P2: gluten-free
      Leave out: beef and lamb, pork, poultry, gelatin, fish, shellfish, gluten, tree nuts, peanuts.
      Fine for all of them: dairy, eggs, honey, soy, sesame, alcohol.
      Check the labels, since a sauce, a drink or any other product may have a food to leave out.

    """
}

test "if a diet isn't understood, it's passed on and no food is called fine" {
  expect note_for(["no fish"], ["halal", "low FODMAP"]) == """
    What your guests can eat
      P1: no fish
      P2: halal; low FODMAP
      Leave out: pork, gelatin, fish, alcohol.
      Before you choose a dish, ask P2 what "halal" means for them.
      Before you choose a dish, ask P2 what "low FODMAP" means for them.

    """
}

test "at a larger table, the last guest's last diet counts too" {
  var club = plain_club(4)
  club[3].diets =
    ["no soy", "no honey", "no eggs", "sesame allergy"].map(written => Diet.read(written))
  plan = Plan.check(club, routes_of([(0, 1, 2), (0, 1, 3), (0, 1, 2), (0, 1, 3)]))
  expect note(plan, 0) == """
    What your guests can eat
      P1: anything
      P2: anything
      P3: no soy; no honey; no eggs; sesame allergy
      Leave out: eggs, honey, soy, sesame.
      Fine for all of them: beef and lamb, pork, poultry, gelatin, fish, shellfish, dairy, gluten, tree nuts, peanuts, alcohol.
      Check the labels, since a sauce, a drink or any other product may have a food to leave out.

    """
}

test "a guest whose only diet isn't understood isn't said to eat anything" {
  expect note_for(["no kiwi"], []) == """
    What your guests can eat
      P1: no kiwi
      P2: anything
      Before you choose a dish, ask P1 what "no kiwi" means for them.

    """
}

test "a celiac's cook isn't told that soy and alcohol are fine without a warning" {
  expect note_for(["celiac"], []).contains("Check the labels")
}
