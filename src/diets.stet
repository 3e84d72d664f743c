// Works out which foods a diet rules out, from the way that it's written.
import ./texts { words_of }

pub table Food | title: Str {
  red_meat     | "beef and lamb"
  pork         | "pork"
  poultry      | "poultry"
  gelatin      | "gelatin"
  fish         | "fish"
  shellfish    | "shellfish"
  dairy        | "dairy"
  eggs         | "eggs"
  honey        | "honey"
  gluten       | "gluten"
  tree_nuts    | "tree nuts"
  peanuts      | "peanuts"
  soy          | "soy"
  sesame       | "sesame"
  alcohol      | "alcohol"
}

// Unless a diet is understood, it may rule out any food besides those in `excludes`.
pub data Diet { written: Text, excludes: List<Food>, is_understood: Bool }

const meats: List<Food> = [:red_meat, :pork, :poultry, :gelatin]
const seafood: List<Food> = [:fish, :shellfish]

// Where a word could mean more or less, it means more.
table foods_called(word: Str) -> List<Food>? {
  "meat"                         => meats
  "red meat"                     => [:red_meat, :pork, :gelatin]
  "beef" or "lamb"               => [:red_meat, :gelatin]
  "pork"                         => [:pork, :gelatin]
  "poultry" or "chicken"         => [:poultry]
  "gelatin" or "gelatine"        => [:gelatin]
  "seafood"                      => seafood
  "fish"                         => [:fish]
  "shellfish"                    => [:shellfish]
  "dairy" or "milk" or "lactose" => [:dairy]
  "egg" or "eggs"                => [:eggs]
  "honey"                        => [:honey]
  "gluten"                       => [:gluten]
  "nut" or "nuts"                => [:tree_nuts, :peanuts]
  "tree nut" or "tree nuts"      => [:tree_nuts]
  "peanut" or "peanuts"          => [:peanuts]
  "soy" or "soya"                => [:soy]
  "sesame"                       => [:sesame]
  "alcohol"                      => [:alcohol]
  else                           => none
}

pub fn is_food(word: Str) -> Bool { foods_called(word.lower_ascii()) is not none }

table excluded_by_name(name: Str) -> List<Food>? {
  "vegan"                        => meats + seafood + [:dairy, :eggs, :honey]
  "vegetarian"                   => meats + seafood
  "pescatarian" or "pescetarian" => meats
  "celiac" or "coeliac"          => [:gluten]
  else                           => none
}

// These diets are also about how food is bought and prepared, so no list of foods covers them.
table partly_excluded_by_name(name: Str) -> List<Food> {
  "halal"  => [:pork, :gelatin, :alcohol]
  "kosher" => [:pork, :gelatin, :shellfish]
  else     => []
}

// The words that go before and after a food to rule it out.
const phrasings: List<(Text, Text)> = [
  ("no ", ""),
  ("allergic to ", ""),
  ("", " free"),
  ("", " allergy"),
  ("", " intolerant"),
  ("", " intolerance"),
]

fn excluded_by_phrase(phrase: Str) -> List<Food>? {
  for (before, after) in phrasings {
    if phrase.strip_prefix(before) is some(rest) and rest.strip_suffix(after) is some(word) {
      return foods_called(word)
    }
  }

  none
}

// One of the words would rule out this food if it came after "no".
spec fn names_food(written: Str, food: Food) -> Bool {
  any word in words_of(written) {
    foods_called(word.lower_ascii()) is some(foods) and foods.has(food)
  }
}

pub fn Diet.read(written: Str) -> Diet {
  claim result.written == written

  // Whatever else a guest writes around a food, it's left out.
  claim result.is_understood or every food: Food {
    if names_food(written, food) { result.excludes.has(food) }
  }

  phrase = written.lower_ascii().replace("-", " ")
  if (excluded_by_name(phrase) else excluded_by_phrase(phrase)) is some(excludes) {
    Diet { written, excludes, is_understood: true }
  } else {
    named = words_of(written).flat_map(word => foods_called(word.lower_ascii()) else [])
    Diet { written, excludes: partly_excluded_by_name(phrase) + named, is_understood: false }
  }
}

pub fn Diet.allows(self, food: Food) -> Bool { @is_understood and not @excludes.has(food) }
