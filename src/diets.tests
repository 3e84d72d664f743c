// No proof can say what a diet means, so these tests say it again, in the words that a cook reads.
// Don't make their answers from the module's tables, or a slip there would be in both.
import ./menus
import ./plans { Plan }
import ./roster
import ./samples { headings, routes_of }

fn left_out(diet: Diet) -> Text {
  Food.all.filter(food => diet.excludes.has(food)).map(food => food.title).join(", ")
}

// Each word for a food, and what to leave out for a guest who can't eat it.
const food_words: List<(Text, Text)> = [
  ("alcohol", "alcohol"),
  ("beef", "beef and lamb, gelatin"),
  ("chicken", "poultry"),
  ("dairy", "dairy"),
  ("egg", "eggs"),
  ("eggs", "eggs"),
  ("fish", "fish"),
  ("gelatin", "gelatin"),
  ("gelatine", "gelatin"),
  ("gluten", "gluten"),
  ("honey", "honey"),
  ("lactose", "dairy"),
  ("lamb", "beef and lamb, gelatin"),
  ("meat", "beef and lamb, pork, poultry, gelatin"),
  ("milk", "dairy"),
  ("nut", "tree nuts, peanuts"),
  ("nuts", "tree nuts, peanuts"),
  ("peanut", "peanuts"),
  ("peanuts", "peanuts"),
  ("pork", "pork, gelatin"),
  ("poultry", "poultry"),
  ("red meat", "beef and lamb, pork, gelatin"),
  ("seafood", "fish, shellfish"),
  ("sesame", "sesame"),
  ("shellfish", "shellfish"),
  ("soy", "soy"),
  ("soya", "soy"),
  ("tree nut", "tree nuts"),
  ("tree nuts", "tree nuts"),
]

test "each word for a food rules out that food, however it's phrased" {
  phrasing =
    each("no _", "allergic to _", "_ free", "_-free", "_ allergy", "_ intolerant", "_ intolerance")
  for (word, foods) in food_words {
    written = phrasing.replace("_", word)
    for diet in [Diet.read(written), Diet.read(written.upper_ascii())] {
      expect (diet.written, diet.is_understood, left_out(diet)) == (diet.written, true, foods)
    }
  }
}

table Gap      | written: Str {
  space        | " "
  and_word     | " and "
  slash        | "/"
  hyphen       | "-"
  bracket      | " ("
  digit        | "2"
  dash         | "—"
  longer_words | " eggplant, coconut or soyé "
  other_script | "。不要、"
}

data Mention { word: u8, is_in_capitals: Bool, gap: Gap }

test "a diet that isn't understood leaves out just the foods that it names" (
  mentions: List<Mention>,
) {
  single_words = food_words.filter(((word, _)) => not word.contains(" "))
  var written = "please: ", named = Set<Text>()
  for mention in mentions {
    (word, foods) = single_words[Int(mention.word) % single_words.size]
    written.add(if mention.is_in_capitals { word.upper_ascii() } else { word })
    written.add(mention.gap.written)
    for food in foods.split_text(", ") { named.add(food) }
  }

  diet = Diet.read(written)
  expect diet.written == written and not diet.is_understood
  expect Set.of(diet.excludes.map(food => "{food.title}")) == named
}

test "under either heading, an allergy to a food is left out by both cooks, and never called fine" {
  phrasing = each("_", "no _", "Allergic to _", "_-free", "_ allergy", "_ (badly)")
  (diets, allergies) = each(("no honey; _", ""), ("no honey", "_"), ("", "cats; _"), ("_", "_"))
  for (word, foods) in food_words {
    written = phrasing.replace("_", word)
    club = roster.read("""
      {headings}
      A,0,0,6,English,{diets.replace("_", written)},,{allergies.replace("_", written)},
      B,0,0,6,English,no soy,,,
      C,0,0,6,English,no soy,,,
      """)
    plan = Plan.check(club.pairs, routes_of([(0, 1, 2), (0, 1, 2), (0, 1, 2)]))
    for cook in 1..=2 {
      lines = menus.note(plan, cook).lines()
      expect lines[1].starts_with("  A: ") and lines[1].ends_with(" {written}")
      to_leave_out = lines.first_where(line => line.starts_with("  Leave out: ")) else ""
      listed = to_leave_out.trim_prefix("  Leave out: ").trim_suffix(".").split_text(", ").list()
      expect (written, foods.split_text(", ").all(food => listed.has(food))) == (written, true)
      for line in lines {
        fine = line.strip_prefix("  Fine for all of them: ") else continue
        called_fine = fine.trim_suffix(".").split_text(", ").list()
        expect not foods.split_text(", ").any(food => called_fine.has(food))
      }
    }
  }
}

// Returns whether a diet is understood, and what it leaves out.
fn meaning(written: Str) -> (Bool, Text) {
  diet = Diet.read(written)
  (diet.is_understood, left_out(diet))
}

test meaning {
  "vegan"               => (true, "beef and lamb, pork, poultry, gelatin, fish, shellfish, dairy, eggs, honey")
  "vegetarian"          => (true, "beef and lamb, pork, poultry, gelatin, fish, shellfish")
  "pescatarian"         => (true, "beef and lamb, pork, poultry, gelatin")
  "pescetarian"         => (true, "beef and lamb, pork, poultry, gelatin")
  "celiac"              => (true, "gluten")
  "coeliac"             => (true, "gluten")
  "halal"               => (false, "pork, gelatin, alcohol")
  "kosher"              => (false, "pork, gelatin, shellfish")
  "no kiwi"             => (false, "")
  "Sesame or SHELLFISH" => (false, "shellfish, sesame")
  "no beef/pork"        => (false, "beef and lamb, pork, gelatin")
  "coconut milk"        => (false, "dairy")
  "tree nuts"           => (false, "tree nuts, peanuts")
}

test "a guest who refuses a food by the name in the note is never allowed it" {
  food = each(Food.all)
  expect not Diet.read("no {food.title}").allows(food)
}

test "a diet that names two foods isn't taken to mean just one of them" {
  phrasing = each(
    "no _ or sesame",
    "no sesame and _",
    "_ and sesame free",
    "no _ no sesame",
    "vegan no _",
    "_ free vegan",
  )
  for (word, _) in food_words {
    written = phrasing.replace("_", word)
    expect (written, Diet.read(written).is_understood) == (written, false)
  }
}

test "a food can be ruled out in several ways" {
  diet = Diet.read(each("no nuts", "Nut-free", "nut free", "NUT ALLERGY", "allergic to nuts"))
  expect diet.is_understood and diet.excludes == [:tree_nuts, :peanuts]
}

test "a vegan eats nothing that a vegetarian doesn't, and a vegetarian nothing that a pescatarian doesn't" {
  expect Diet.read("vegetarian").excludes.all(food => Diet.read("vegan").excludes.has(food))
  expect Diet.read("pescatarian").excludes.all(food => Diet.read("vegetarian").excludes.has(food))
  expect Diet.read("vegan").excludes.has(:honey)
    and not Diet.read("pescatarian").excludes.has(:fish)
}

test "a phrase that says more than we know isn't understood" {
  written = each("no nuts or sesame", "nuts", "mostly vegan", "no kiwi", "halal", "kosher", "no ")
  expect not Diet.read(written).is_understood
}

expect Diet.read("Halal").excludes.has(:pork)
