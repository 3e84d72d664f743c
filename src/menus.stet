// The note that tells a pair what its guests can eat.
import ./diets { Diet, Food }
import ./pairs { Pair }
import ./plans { Course, Plan }

// Returns the foods that all of this pair's guests are known to eat.
fn safe_foods(plan: Plan, host: Size) -> List<Food> {
  // Nobody who is sent to this home has a diet that rules out one of these foods, or that might.
  claim every pair in 0..plan.pairs.size {
    if pair != host and any course: Course { plan.routes[pair].host(course) == host } {
      every diet in plan.pairs[pair].diets {
        every food in result { diet.is_understood and not diet.excludes.has(food) }
      }
    }
  }

  // And it has every food that all of them can eat.
  claim every food: Food {
    result.has(food) == can_all_eat(plan.pairs, plan.guests(host), food)
  }

  guests = plan.guests(host)
  Food.all.filter(food => can_all_eat(plan.pairs, guests, food))
}

fn can_all_eat(pairs: [Pair], guests: [Size], food: Food) -> Bool {
  require every guest in guests { guest < pairs.size }
  claim result == every guest in guests {
    every diet in pairs[guest].diets { diet.is_understood and not diet.excludes.has(food) }
  }

  guests.all(guest => pairs[guest].diets.all(diet => diet.allows(food)))
}

// Returns the foods that one of this pair's guests is known not to eat.
fn excluded_foods(plan: Plan, host: Size) -> List<Food> {
  claim every food: Food {
    result.has(food) == is_excluded(plan.pairs, plan.guests(host), food)
  }

  guests = plan.guests(host)
  Food.all.filter(food => is_excluded(plan.pairs, guests, food))
}

fn is_excluded(pairs: [Pair], guests: [Size], food: Food) -> Bool {
  require every guest in guests { guest < pairs.size }
  claim result == any guest in guests {
    any diet in pairs[guest].diets { diet.excludes.has(food) }
  }

  guests.any(guest => pairs[guest].diets.any(diet => diet.excludes.has(food)))
}

const label_warning =
  "  Check the labels, since a sauce, a drink or any other product may have a food to leave out.\n"

pub fn note(plan: Plan, host: Size) -> Text {
  claim every guest in plan.guests(host) { result.contains(diets_line(plan.pairs[guest])) }
  claim if any guest in plan.guests(host) { not plan.pairs[guest].diets.is_empty() } {
    result.contains(foods_line("Leave out", excluded_foods(plan, host)))
      and result.contains(foods_line("Fine for all of them", safe_foods(plan, host)))
  }

  // A food that's fine by itself may be made with one that isn't, so the cook is always warned.
  claim if any guest in plan.guests(host) { not plan.pairs[guest].diets.is_empty() } {
    safe_foods(plan, host).is_empty() or result.contains(label_warning)
  }

  var text = "What your guests can eat\n", questions = ""
  guests = plan.guests(host)
  for guest in guests {
    pair = plan.pairs[guest]
    text.add(diets_line(pair))
    for diet in pair.diets {
      if not diet.is_understood {
        questions.add(
          "  Before you choose a dish, ask {pair.name} what \"{diet.written}\" means for them.\n"
        )
      }
    }
  }

  if guests.all(guest => plan.pairs[guest].diets.is_empty()) { return text }
  fine = safe_foods(plan, host)
  text.add(foods_line("Leave out", excluded_foods(plan, host)))
  text.add(foods_line("Fine for all of them", fine))
  if not fine.is_empty() { text.add(label_warning) }
  text + questions
}

fn diets_line(guest: Pair) -> Text {
  claim result.starts_with("  {guest.name}: ")
  claim every diet in guest.diets { result.contains(diet.written) }

  written = guest.diets.map(diet => diet.written).join("; ")
  "  {guest.name}: {if guest.diets.is_empty() { "anything" } else { written }}\n"
}

fn foods_line(label: Str, foods: [Food]) -> Text {
  if foods.is_empty() { "" } else { "  {label}: {foods.map(food => food.title).join(", ")}.\n" }
}
