// The animals that homes have, and that guests must avoid.

// `words` has the other ways to write each animal, apart from adding an s to one of them.
pub table Animal | words: Str {
  cat            | "kitten, kitty"
  dog            | "puppy, puppies"
  bird           | "parrot, budgie, canary, canaries, cockatiel, chicken, hen"
  rabbit         | "bunny, bunnies"
  rodent         | "hamster, guinea pig, gerbil, rat, mouse, mice, chinchilla"
  ferret         | ""
  horse          | "pony, ponies"
  reptile        | "snake, lizard, gecko, turtle, tortoise"
  fish           | "goldfish"
  any_kind       | "any, all, any animal, all animal, animal, pet"
}

// Returns the animal that a word such as "Cats" or "2 kittens" names, if it's one that we know.
pub fn recognize(written: Str) -> Animal? {
  lower = written.lower_ascii()
  (first, rest) = lower.cut(' ')
  word = if first.to_u64() is not none and rest is some(counted) { counted } else { lower[..] }
  for animal in Animal.all {
    for known in "{animal.name}, {animal.words}".split(',') {
      if not known.is_blank() and (word == known.trim() or word == "{known.trim()}s") {
        return animal
      }
    }
  }

  none
}

// Returns whether a home's pet may be an animal that a guest avoids.
pub fn may_be(pet: Animal, avoided: Animal) -> Bool {
  claim if pet == avoided { result }
  claim if pet == :any_kind or avoided == :any_kind { result }

  // A home isn't ruled out for an animal that's known to be of another kind.
  claim if pet != avoided and pet != :any_kind and avoided != :any_kind { not result }

  pet == avoided or pet == :any_kind or avoided == :any_kind
}
