// No proof can say that a parrot is a bird, so this says it again, a word at a time. Don't make it
// from `Animal.words`, or a slip there would be in both.
const kinds: List<(Text, Animal)> = [
  ("all", :any_kind),
  ("all animal", :any_kind),
  ("animal", :any_kind),
  ("any", :any_kind),
  ("any animal", :any_kind),
  ("bird", :bird),
  ("budgie", :bird),
  ("bunnies", :rabbit),
  ("bunny", :rabbit),
  ("canaries", :bird),
  ("canary", :bird),
  ("cat", :cat),
  ("chicken", :bird),
  ("chinchilla", :rodent),
  ("cockatiel", :bird),
  ("dog", :dog),
  ("ferret", :ferret),
  ("fish", :fish),
  ("gecko", :reptile),
  ("gerbil", :rodent),
  ("goldfish", :fish),
  ("guinea pig", :rodent),
  ("hamster", :rodent),
  ("hen", :bird),
  ("horse", :horse),
  ("kitten", :cat),
  ("kitty", :cat),
  ("lizard", :reptile),
  ("mice", :rodent),
  ("mouse", :rodent),
  ("parrot", :bird),
  ("pet", :any_kind),
  ("ponies", :horse),
  ("pony", :horse),
  ("puppies", :dog),
  ("puppy", :dog),
  ("rabbit", :rabbit),
  ("rat", :rodent),
  ("reptile", :reptile),
  ("rodent", :rodent),
  ("snake", :reptile),
  ("tortoise", :reptile),
  ("turtle", :reptile),
]

test "each word names its own kind of animal" {
  for (word, kind) in kinds {
    for written in ["{word}", "{word}s", "3 {word}s", word.upper_ascii()] {
      expect (written, recognize(written)) == (written, some(kind))
    }
  }
}

test "a word that's added to the animals has to be added to these tests too" {
  for animal in Animal.all {
    expect animal == :any_kind or kinds.has((animal.name, animal))
    for word in animal.words.split(',') {
      expect word.is_blank() or kinds.has((word.trim(), animal))
    }
  }
}

test "an animal is known by its other names, its plural and in any case" {
  expect recognize(each("cat", "Cats", "KITTEN", "2 kittens")) == :cat
  expect recognize(each("puppies", "1 dog")) == :dog
  expect recognize(each("guinea pigs", "Mice", "rodents")) == :rodent
  expect recognize(each("any", "all animals")) == :any_kind
}

test "a phrase that only contains an animal isn't guessed at" {
  expect recognize(each("cat and dog", "catfish", "labrador", "2", "s", "")) is none
}

test "only a number is dropped from before an animal" {
  expect recognize(each("cat dog", "prairie dog", "2 cats 1 dog", "2 or 3 cats")) is none
}

expect not may_be(:cat, :dog)
