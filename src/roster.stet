// Reads the organizer's spreadsheet, which has a row for each pair.
import ./animals { Animal }
import ./diets { Diet }
import ./languages
import ./names
import ./pairs { Pair, Seats }
import ./places { Latitude, Longitude, Place }
import ./sheets { Column, Mistake, Row }
import ./spoken_languages { Spellings }
import ./texts { words_of }

pub data Roster { pairs: List<Pair>, warnings: List<Text> }

// Some spreadsheets write a decimal comma.
fn degrees_in(row: Row, column: Column) -> F64? { row.cell(column).replace(",", ".").to_float() }

fn latitude_in(row: Row) -> Latitude? { Latitude.of(try degrees_in(row, :latitude)) }
fn longitude_in(row: Row) -> Longitude? { Longitude.of(try degrees_in(row, :longitude)) }
fn seats_in(row: Row) -> Seats? { Seats.of(try row.cell(:seats).to_int()) }

fn dog_answer_in(row: Row) -> Bool? {
  spec written = row.cell(:assistance_dog).lower_ascii()
  claim (result == some(true)) == (written == "yes")
  claim (result == some(false)) == (written is "" | "no" | "none" | "-" | "n/a")

  if row.cell(:assistance_dog).lower_ascii() == "yes" { return true }
  if row.says_nothing(:assistance_dog) { false } else { none }
}

// `found` has the animal that each item names, and no other. An unknown one is every kind.
spec fn are_animals_of(found: [Animal], items: [Text]) -> Bool {
  every item in items { found.has(animals.recognize(item) else :any_kind) }
    and every animal in found {
      any item in items { animal == (animals.recognize(item) else :any_kind) }
    }
}

// `found` has the animals that the row names under pet_allergies or diets, and no other.
spec fn are_avoided_by(found: [Animal], row: Row) -> Bool {
  every animal: Animal {
    found.has(animal)
      == (any item in row.items(:pet_allergies) {
        animal == (animals.recognize(item) else :any_kind)
      } or any diet in row.items(:diets) { animals_in(diet).has(animal) })
  }
}

// Under either heading, all that may be about food is among the diets that the cooks are given.
spec fn has_every_food(found: [Diet], row: Row) -> Bool {
  every item in row.items(:diets) { found.has(Diet.read(item)) }
    and every item in row.items(:pet_allergies) {
      found.has(Diet.read(item))
        or (animals.recognize(item) is not none and not diets.is_food(item))
    }
}

// The pair has all that its row says about its home, languages, diets and animals, and no more.
spec fn is_read_from(pair: Pair, row: Row) -> Bool {
  pair.name == row.cell(:name)
    and pair.address == row.cell(:address)
    and degrees_in(row, :latitude) == some(F64(pair.home.latitude))
    and degrees_in(row, :longitude) == some(F64(pair.home.longitude))
    and row.cell(:seats).to_int() == pair.seats
    and spoken_languages.are_languages_of(pair.languages, spoken_languages.items_in(row))
    and pair.diets == (row.items(:diets) + misplaced_diets(row)).map(written => Diet.read(written))
    and has_every_food(pair.diets, row)
    and are_animals_of(pair.pets, row.items(:pets))
    and are_avoided_by(pair.avoids, row)
    and dog_answer_in(row) == some(pair.has_assistance_dog)
}

spec fn has_every_row(pairs: [Pair], rows: [Row]) -> Bool {
  pairs.size == rows.size and every position, row in rows { is_read_from(pairs[position], row) }
}

// An animal that we don't know could be anything, as "labrador" or "fur" could, so it counts as
// every kind. That may rule out a home that was safe, but never allows one that isn't.
fn read_animals(row: Row, column: Column, edit warnings: List<Text>) -> List<Animal> {
  claim are_animals_of(result, row.items(column))

  var found = List<Animal>()
  for item in row.items(column) {
    known = animals.recognize(item)
    if known is none {
      for_cooks = if column == :pet_allergies {
        ", and under both pet_allergies and diets"
      } else {
        ". If it's a food, move it to diets, or no cook will hear of it"
      }

      warnings.push(
        "line {row.line}: \"{item}\" under {column.name} isn't a known animal, so it counts as "
          + "every animal{for_cooks}"
      )
    } else if column == :pet_allergies and diets.is_food(item) {
      warnings.push(
        "line {row.line}: \"{item}\" under pet_allergies is also a food, so it counts under both "
          + "pet_allergies and diets"
      )
    }

    found.push_unique(known else :any_kind)
  }

  found
}

// Returns the animals that a diet names, as "cat allergy" does, apart from foods that we know.
fn animals_in(diet: Str) -> List<Animal> {
  words = words_of(diet).map(word => word.lower_ascii())
  var phrases = words.filter(word => word != "any" and word != "all" and not diets.is_food(word))
  for at in 1..words.size { phrases.push("{words[at - 1]} {words[at]}") }  // As in "guinea pig".
  phrases.filter_map(phrase => animals.recognize(phrase))
}

fn read_avoided(row: Row, edit warnings: List<Text>) -> List<Animal> {
  claim are_avoided_by(result, row)

  var avoided = read_animals(row, :pet_allergies, edit warnings)
  for diet in row.items(:diets) {
    for animal in animals_in(diet) { avoided.push_unique(animal) }
  }

  avoided
}

// Returns the items under pet_allergies that may be about food, and aren't under diets already.
fn misplaced_diets(row: Row) -> List<Text> {
  claim every item in result {
    row.items(:pet_allergies).has(item)
      and not row.items(:diets).has(item)
      and (animals.recognize(item) is none or diets.is_food(item))
  }

  own = row.items(:diets)
  row.items(:pet_allergies)
    .filter(item => not own.has(item) and (animals.recognize(item) is none or diets.is_food(item)))
}

fn read_diets(row: Row, edit warnings: List<Text>) -> List<Diet> {
  claim result == (row.items(:diets) + misplaced_diets(row)).map(written => Diet.read(written))
  claim has_every_food(result, row)

  items = row.items(:diets)
  for item in items {
    if not animals_in(item).is_empty() {
      warnings.push(
        "line {row.line}: \"{item}\" under diets names an animal, so it counts under both diets "
          + "and pet_allergies"
      )
    }
  }

  (items + misplaced_diets(row)).map(written => Diet.read(written))
}

fn read_pair(row: Row, edit spellings: Spellings, edit warnings: List<Text>) -> Pair {
  claim if succeeds { is_read_from(result, row) }

  if row.cell(:name).is_empty() { fail row.mistake(:name, "filled in") }
  if row.cell(:name).has(';') { fail row.mistake(:name, "written without a semicolon") }
  latitude = latitude_in(row) else fail row.mistake(:latitude, "a number from -90 to 90")
  longitude = longitude_in(row) else fail row.mistake(:longitude, "a number from -180 to 180")
  seats = seats_in(row) else fail row.mistake(:seats, "4 or more people, counting the hosts")
  has_assistance_dog = dog_answer_in(row) else fail row.mistake(:assistance_dog, "yes, no or blank")

  languages = spoken_languages.read(row, edit spellings)
  if languages.is_empty() {
    fail row.mistake(:languages, "a list of at least one language")
  }

  Pair {
    name: row.cell(:name),
    address: row.cell(:address),
    home: Place { latitude, longitude },
    seats,
    languages,
    diets: read_diets(row, edit warnings),
    pets: read_animals(row, :pets, edit warnings),
    avoids: read_avoided(row, edit warnings),
    has_assistance_dog,
  }
}

fn roster_of(rows: [Row], take warnings: List<Text>) -> Roster {
  claim if succeeds { has_every_row(result.pairs, rows) }

  var pairs = List<Pair>(), positions = Map<Text, Size>(), spellings = Spellings.new()
  for position, row in rows {
    invariant has_every_row(pairs, rows[..position])

    pair = read_pair(row, edit spellings, edit warnings)
    first = positions.get_or_insert(names.key(pair.name), position)
    if first != position {
      fail Mistake {
        line: row.line,
        message: "\"{pair.name}\" is also the name on line {rows[first].line}",
      }
    }

    pairs.push(pair)
  }

  for position, row in rows {
    invariant has_every_row(pairs, rows)

    var met = List<Size>()
    for name in row.items(:met_last_time) {
      // This isn't a mistake, since a pair from last time needn't come again.
      other = positions.get(names.key(name)) else {
        warnings.push("line {row.line}: \"{name}\" under met_last_time isn't in this dinner")
        continue
      }

      if other != position { met.push_unique(other) }
    }

    pairs[position].met_last_time = met
  }

  Roster { pairs, warnings }
}

// `added` has the languages that are accepted besides those on the list.
pub fn read(text: Str, added: [Text] = []) -> Roster {
  claim if succeeds {
    if sheets.read(text) returns sheet { has_every_row(result.pairs, sheet.rows) }
  }

  // Whatever a table shares is on the list, or was added by the organizer.
  claim if succeeds {
    every pair in result.pairs {
      every language in pair.languages { languages.is_language(language, added) }
    }
  }

  sheet = sheets.read(text)
  spoken_languages.check(sheet.rows, added)
  roster_of(sheet.rows, sheet.warnings)
}
