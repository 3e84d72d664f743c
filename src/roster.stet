// Reads the organizer's spreadsheet, which has a row for each pair.
import ./allergies
import ./languages
import ./names
import ./pairs { Pair, Seats }
import ./places { Latitude, Longitude, Place }
import ./sheets { Column, Mistake, Row }
import ./spoken_languages { Spellings }

pub data Roster { pairs: List<Pair>, warnings: List<Text> }

// Some spreadsheets write a decimal comma.
fn degrees_in(row: Row, column: Column) -> F64? { row.cell(column).replace(",", ".").to_float() }

fn latitude_in(row: Row) -> Latitude? { Latitude.of(try degrees_in(row, :latitude)) }
fn longitude_in(row: Row) -> Longitude? { Longitude.of(try degrees_in(row, :longitude)) }
fn seats_in(row: Row) -> Seats? { Seats.of(try row.cell(:seats).to_int()) }

fn dog_answer_in(row: Row) -> Bool? {
  spec written = row.cell(:assistance_dog).lower_ascii()
  claim (result == some(true)) == (written == "yes")
  claim (result == some(false)) == (written is "" | "no" | "none" | "-" | "n/a")

  if row.cell(:assistance_dog).lower_ascii() == "yes" { return true }
  if row.says_nothing(:assistance_dog) { false } else { none }
}

// The pair has all that its row says about its home, languages, diets and animals, and no more.
spec fn is_read_from(pair: Pair, row: Row) -> Bool {
  pair.name == row.cell(:name)
    and pair.address == row.cell(:address)
    and degrees_in(row, :latitude) == some(F64(pair.home.latitude))
    and degrees_in(row, :longitude) == some(F64(pair.home.longitude))
    and row.cell(:seats).to_int() == pair.seats
    and spoken_languages.are_languages_of(pair.languages, spoken_languages.items_in(row))
    and pair.diets == allergies.diets_of(row)
    and allergies.has_every_food(pair.diets, row)
    and allergies.are_animals_of(pair.pets, row.items(:pets))
    and allergies.are_avoided_by(pair.avoids, row)
    and dog_answer_in(row) == some(pair.has_assistance_dog)
}

spec fn has_every_row(pairs: [Pair], rows: [Row]) -> Bool {
  pairs.size == rows.size and every position, row in rows { is_read_from(pairs[position], row) }
}

fn read_pair(row: Row, edit spellings: Spellings, edit warnings: List<Text>) -> Pair {
  claim if succeeds { is_read_from(result, row) }

  if row.cell(:name).is_empty() { fail row.mistake(:name, "filled in") }
  if row.cell(:name).has(';') { fail row.mistake(:name, "written without a semicolon") }
  latitude = latitude_in(row) else fail row.mistake(:latitude, "a number from -90 to 90")
  longitude = longitude_in(row) else fail row.mistake(:longitude, "a number from -180 to 180")
  seats = seats_in(row) else fail row.mistake(:seats, "4 or more people, counting the hosts")
  has_assistance_dog = dog_answer_in(row) else fail row.mistake(:assistance_dog, "yes, no or blank")

  languages = spoken_languages.read(row, edit spellings)
  if languages.is_empty() {
    fail row.mistake(:languages, "a list of at least one language")
  }

  household = allergies.read(row, edit warnings)
  Pair {
    name: row.cell(:name),
    address: row.cell(:address),
    home: Place { latitude, longitude },
    seats,
    languages,
    diets: household.diets,
    pets: household.pets,
    avoids: household.avoids,
    has_assistance_dog,
  }
}

fn roster_of(rows: [Row], take warnings: List<Text>) -> Roster {
  claim if succeeds { has_every_row(result.pairs, rows) }

  var pairs = List<Pair>(), positions = Map<Text, Size>(), spellings = Spellings.new()
  for position, row in rows {
    invariant has_every_row(pairs, rows[..position])

    pair = read_pair(row, edit spellings, edit warnings)
    first = positions.get_or_insert(names.key(pair.name), position)
    if first != position {
      fail Mistake {
        line: row.line,
        message: "\"{pair.name}\" is also the name on line {rows[first].line}",
      }
    }

    pairs.push(pair)
  }

  for position, row in rows {
    invariant has_every_row(pairs, rows)

    var met = List<Size>()
    for name in row.items(:met_last_time) {
      // This isn't a mistake, since a pair from last time needn't come again.
      other = positions.get(names.key(name)) else {
        warnings.push("line {row.line}: \"{name}\" under met_last_time isn't in this dinner")
        continue
      }

      if other != position { met.push_unique(other) }
    }

    pairs[position].met_last_time = met
  }

  Roster { pairs, warnings }
}

// `added` has the languages that are accepted besides those on the list.
pub fn read(text: Str, added: [Text] = []) -> Roster {
  claim if succeeds {
    if sheets.read(text) returns sheet { has_every_row(result.pairs, sheet.rows) }
  }

  // Whatever a table shares is on the list, or was added by the organizer.
  claim if succeeds {
    every pair in result.pairs {
      every language in pair.languages { languages.is_language(language, added) }
    }
  }

  sheet = sheets.read(text)
  spoken_languages.check(sheet.rows, added)
  roster_of(sheet.rows, sheet.warnings)
}
