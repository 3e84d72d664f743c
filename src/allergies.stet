// Decides what the items under diets, pets and pet_allergies mean. An allergy under the wrong
// heading counts under both, and gets a warning that says so.
import ./animals { Animal }
import ./diets { Diet }
import ./sheets { Column, Row }
import ./texts

// What one item means, under the heading where it was written.
data Meaning {
  written: Text,
  animals: List<Animal>,
  is_misplaced_diet: Bool = false,
  warning: Text? = none,  // This follows the item and its heading, as the rest of a sentence.
}

fn under_diets(written: Str) -> Meaning {
  claim result.written == written and result.animals == animals_in(written)

  named = animals_in(written)
  if named.is_empty() { return Meaning { written, animals: [] } }
  Meaning {
    written,
    animals: named,
    warning: "names an animal, so it counts under both diets and pet_allergies",
  }
}

// Returns the animals that a diet names, as "cat allergy" does, apart from foods that we know.
fn animals_in(diet: Str) -> List<Animal> {
  words = texts.words_of(diet).map(word => word.lower_ascii())
  var phrases = words.filter(word => word != "any" and word != "all" and not diets.is_food(word))
  for at in 1..words.size { phrases.push("{words[at - 1]} {words[at]}") }  // As in "guinea pig".
  phrases.filter_map(phrase => animals.recognize(phrase))
}

// An animal that we don't know could be anything, as "labrador" or "fur" could, so it counts as
// every kind. That may rule out a home that was safe, but never allows one that isn't.
const unknown_animal = "isn't a known animal, so it counts as every animal"

fn under_pets(written: Str) -> Meaning {
  match animals.recognize(written) {
    some(animal) => Meaning { written, animals: [animal] }
    none => Meaning {
      written,
      animals: [:any_kind],
      warning: "{unknown_animal}. If it's a food, move it to diets, or no cook will hear of it",
    }
  }
}

fn under_pet_allergies(written: Str) -> Meaning {
  claim result.written == written and result.animals == [animals.recognize(written) else :any_kind]
  claim result.is_misplaced_diet == (animals.recognize(written) is none or diets.is_food(written))

  match animals.recognize(written) {
    some(animal) if diets.is_food(written) => Meaning {
      written,
      animals: [animal],
      is_misplaced_diet: true,
      warning: "is also a food, so it counts under both pet_allergies and diets",
    }
    some(animal) => Meaning { written, animals: [animal] }
    none => Meaning {
      written,
      animals: [:any_kind],
      is_misplaced_diet: true,
      warning: "{unknown_animal}, and under both pet_allergies and diets",
    }
  }
}

// What a row says about food and animals.
pub data Household { diets: List<Diet>, pets: List<Animal>, avoids: List<Animal> }

// `found` has the animal that each item names, and no other. An unknown one is every kind.
pub spec fn are_animals_of(found: [Animal], items: [Text]) -> Bool {
  every item in items { found.has(animals.recognize(item) else :any_kind) }
    and every animal in found {
      any item in items { animal == (animals.recognize(item) else :any_kind) }
    }
}

// `found` has the animals that the row names under pet_allergies or diets, and no other.
pub spec fn are_avoided_by(found: [Animal], row: Row) -> Bool {
  every animal: Animal {
    found.has(animal)
      == (any item in row.items(:pet_allergies) {
        animal == (animals.recognize(item) else :any_kind)
      } or any diet in row.items(:diets) { animals_in(diet).has(animal) })
  }
}

// Under either heading, all that may be about food is among the diets that the cooks are given.
pub spec fn has_every_food(found: [Diet], row: Row) -> Bool {
  every item in row.items(:diets) { found.has(Diet.read(item)) }
    and every item in row.items(:pet_allergies) {
      found.has(Diet.read(item))
        or (animals.recognize(item) is not none and not diets.is_food(item))
    }
}

// The items under pet_allergies that may be about food, and aren't among the pair's `own` diets.
spec fn misplaced_diets(items: [Text], own: [Text]) -> List<Text> {
  items.filter(
    item => not own.has(item) and (animals.recognize(item) is none or diets.is_food(item))
  )
}

pub spec fn diets_of(row: Row) -> List<Diet> {
  own = row.items(:diets)
  (own + misplaced_diets(row.items(:pet_allergies), own)).map(written => Diet.read(written))
}

pub fn read(row: Row, edit warnings: List<Text>) -> Household {
  claim result.diets == diets_of(row)
  claim has_every_food(result.diets, row)
  claim are_animals_of(result.pets, row.items(:pets))
  claim are_avoided_by(result.avoids, row)

  own = row.items(:diets)
  eaten = own.map(item => under_diets(item))
  kept = row.items(:pets).map(item => under_pets(item))
  avoided = row.items(:pet_allergies).map(item => under_pet_allergies(item))
  warnings += warnings_for(eaten, row, :diets)
  warnings += warnings_for(kept, row, :pets)
  warnings += warnings_for(avoided, row, :pet_allergies)

  var for_cooks = copy own
  for at, meaning in avoided {
    invariant for_cooks == own + misplaced_diets(row.items(:pet_allergies)[..at], own)

    if meaning.is_misplaced_diet and not own.has(meaning.written) {
      for_cooks.push(meaning.written)
    }
  }

  // The meanings have just the animals that the items name.
  prove every animal: Animal {
    (any meaning in eaten { meaning.animals.has(animal) })
      == any diet in own { animals_in(diet).has(animal) }
  }

  prove every animal: Animal {
    (any meaning in avoided { meaning.animals.has(animal) })
      == any item in row.items(:pet_allergies) {
        animal == (animals.recognize(item) else :any_kind)
      }
  }

  Household {
    diets: for_cooks.map(written => Diet.read(written)),
    pets: animals_of(kept),
    avoids: animals_of(avoided + eaten),
  }
}

fn warnings_for(meanings: [Meaning], row: Row, column: Column) -> List<Text> {
  meanings.filter_map(
    meaning => "line {row.line}: \"{meaning.written}\" under {column.name} {try meaning.warning}"
  )
}

// Returns each animal once.
fn animals_of(meanings: [Meaning]) -> List<Animal> {
  claim every animal: Animal {
    result.has(animal) == any meaning in meanings { meaning.animals.has(animal) }
  }

  var found = List<Animal>()
  for meaning in meanings {
    for animal in meaning.animals { found.push_unique(animal) }
  }

  found
}
