import ./roster { read_under_headings }

test "pets and allergies match however they're spelled" {
  club = read_under_headings(
    "A,0,0,6,English,,2 Kittens; fish\nB,0,0,6,Norwegian,,None,cats\nC,0,0,6,English,,-,dog"
  )
  [cat_owner, avoids_cats, avoids_dogs] = club.pairs else panic("expected three pairs")
  expect cat_owner.is_unsafe_for(avoids_cats) and not cat_owner.is_unsafe_for(avoids_dogs)
  expect avoids_cats.pets.is_empty() and club.warnings.is_empty()
}

test "an unknown animal counts as every animal, with a warning" {
  club = read_under_headings(
    "A,0,0,6,English,,labrador\nB,0,0,6,English,,cat,dog\nC,0,0,6,English,,,fur"
  )
  [labrador_owner, cat_owner, avoids_fur] = club.pairs else panic("expected three pairs")
  expect labrador_owner.is_unsafe_for(cat_owner) and cat_owner.is_unsafe_for(avoids_fur)
  expect not avoids_fur.is_unsafe_for(cat_owner)
  expect club.warnings == [
    `line 2: "labrador" under pets isn't a known animal, so it counts as every animal. If it's a food, move it to diets, or no cook will hear of it`,
    `line 4: "fur" under pet_allergies isn't a known animal, so it counts as every animal, and under both pet_allergies and diets`,
  ]
}

test "an allergy to a pet that's also a food counts under both headings, with a warning" {
  food = each("Fish", "chicken")
  club = read_under_headings("A,0,0,6,English,,{food}\nB,0,0,6,English,,,{food}")
  expect club.pairs[0].is_unsafe_for(club.pairs[1])
  expect club.pairs[0].diets.is_empty() and club.pairs[1].diets == [Diet.read(food)]
  expect club.warnings == [
    "line 3: \"{food}\" under pet_allergies is also a food, so it counts under both pet_allergies and diets",
  ]
}

test "a food under pet_allergies follows the pair's own diets, unless the same text is there" {
  pair = read_under_headings("A,0,0,6,English,no soy; vegan,,kiwi; cats; no soy; Vegan").pairs[0]
  expect pair.diets.map(diet => diet.written) == ["no soy", "vegan", "kiwi", "Vegan"]
  expect pair.avoids == [:any_kind, :cat]
}

test "an allergy to cats under diets gets a warning that it counts under both headings" {
  expect read_under_headings("A,0,0,6,English,allergic to cats").warnings == [
    `line 2: "allergic to cats" under diets names an animal, so it counts under both diets and pet_allergies`,
  ]
}

test "under either heading, an allergy to an animal keeps the pair from it" {
  phrasing = each("_", "_s", "no _s", "Allergic to _s!", "_-free", "nuts and _ hair (badly)")
  row = each("A,0,0,6,English,,,_", "A,0,0,6,English,vegan; _")
  for animal in Animal.all {
    for listed in "{animal.name}, {animal.words}".split(',') {
      word = listed.trim()

      // Under diets, these are foods or no animal at all.
      if word is "" | "fish" | "chicken" | "any" | "all" | "any_kind" { continue }
      written = phrasing.replace("_", word)
      pairs = read_under_headings("{row.replace("_", written)}\nB,0,0,6,English,,{word}").pairs
      expect (written, pairs[1].is_unsafe_for(pairs[0])) == (written, true)
    }
  }
}

table Allergen | written: Str  | animal: Animal {
  cats         | "Cats"        | :cat
  puppy        | "puppy"       | :dog
  hens         | "hens"        | :bird
  guinea_pigs  | "guinea pigs" | :rodent
  goldfish     | "goldfish"    | :fish
  pets         | "pets"        | :any_kind
}

test "a pair avoids all the animals that it names, and no others" (
  under_diets: List<Allergen>,
  under_allergies: List<Allergen>,
) {
  between = each(" and ", "/", "; no fish; no ", " or chicken or ")
  diets = under_diets.map(allergen => allergen.written).join(between)
  allergies = under_allergies.map(allergen => allergen.written).join("; ")
  pair = read_under_headings("A,0,0,6,English,allergic to {diets},,{allergies}").pairs[0]
  expect Set.of(pair.avoids)
    == Set.of((under_diets + under_allergies).map(allergen => allergen.animal))
}

test "a diet that's only about food gets no warning" {
  diet = each("no fish", "chicken or fish only", "any nuts", "all dairy", "no catfish", "halal")
  expect read_under_headings("A,0,0,6,English,{diet}").warnings.is_empty()
}

test "every animal of a cell counts, and not just the first" {
  club = read_under_headings(
    "A,0,0,6,English,,fish; dog\nB,0,0,6,English,,,cats; dogs\nC,0,0,6,English,,,cats; birds"
  )
  [dog_owner, avoids_dogs, avoids_others] = club.pairs else panic("expected three pairs")
  expect dog_owner.is_unsafe_for(avoids_dogs) and not dog_owner.is_unsafe_for(avoids_others)
}

test "every diet is kept as it was written" {
  pairs = read_under_headings("A,0,0,6,English,Vegan; no kiwi\nB,0,0,6,English,none").pairs
  expect pairs[0].diets.map(diet => diet.written) == ["Vegan", "no kiwi"]
  expect pairs[1].diets.is_empty()
}
