// The note that tells a pair what its guests can eat.
import ./diets { Diet, Food }
import ./plans { Course, Plan }

// Returns the foods that all of this pair's guests are known to eat.
fn safe_foods(plan: Plan, host: Size) -> List<Food> {
  // Nobody who is sent to this home has a diet that rules out one of these foods, or that might.
  claim every pair in 0..plan.pairs.size {
    if pair != host and any course: Course { plan.routes[pair].host(course) == host } {
      every diet in plan.pairs[pair].diets {
        every food in result { diet.is_understood and not diet.excludes.has(food) }
      }
    }
  }

  guests = plan.guests(host)
  Food.all.filter(
    food => guests.all(guest => plan.pairs[guest].diets.all(diet => diet.allows(food)))
  )
}

pub fn note(plan: Plan, host: Size) -> Text {
  var text = "What your guests can eat\n", diets = List<Diet>(), questions = ""
  for guest in plan.guests(host) {
    pair = plan.pairs[guest]
    written = pair.diets.map(diet => diet.written).join("; ")
    text.add("  {pair.name}: {if pair.diets.is_empty() { "anything" } else { written }}\n")
    for diet in pair.diets {
      diets.push(diet)
      if not diet.is_understood {
        questions.add(
          "  Before you choose a dish, ask {pair.name} what \"{diet.written}\" means for them.\n"
        )
      }
    }
  }

  if diets.is_empty() { return text }
  excluded = Food.all.filter(food => diets.any(diet => diet.excludes.has(food)))
  text
    + foods_line("Leave out", excluded)
    + foods_line("Fine for all of them", safe_foods(plan, host))
    + questions
}

fn foods_line(label: Str, foods: [Food]) -> Text {
  if foods.is_empty() { "" } else { "  {label}: {foods.map(food => food.title).join(", ")}.\n" }
}
