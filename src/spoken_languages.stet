// Reads which languages each pair speaks, and refuses any that the planner doesn't know.
import unicode
import ./languages
import ./sheets { Row }
import ./texts

// Every item under languages that isn't a known one, each with its line.
pub data UnknownLanguages { items: List<(Int, Text)> }

// The letters of what people write in place of a language. "no" isn't here, since it may mean
// Norwegian, which mustn't be dropped without a word.
const fillers: List<Text> = ["none", "na", "nil", "other", "others", "unknown", "etc", "tbd"]

// Two pairs who both wrote "?" or "n/a" don't have a language in common.
fn may_be_language(item: Str) -> Bool {
  letters = texts.words_of(item).join("").lower_ascii()
  not letters.is_empty() and not fillers.has(letters)
}

// Returns the items under languages, apart from fillers.
pub fn items_in(row: Row) -> List<Text> {
  row.items_as_written(:languages).filter(item => may_be_language(item))
}

// Returns the names in a list such as "Platt; Twi", tidied as a cell would be.
pub fn names_in(list: Str) -> List<Text> { list.split(';').map(name => texts.tidy(name)) }

spec fn has_only_languages(rows: [Row], added: [Text]) -> Bool {
  every row in rows {
    every item in items_in(row) { languages.is_language(item, added) }
  }
}

// Finds all the unknown ones at once, so that one round of edits mends the file.
pub fn check(rows: [Row], added: [Text]) {
  claim succeeds == has_only_languages(rows, added)

  var items = List<(Int, Text)>()
  for position, row in rows {
    // The prover can find this by itself, but only by a long search.
    invariant items.is_empty() == has_only_languages(rows[..position], added)

    unknown = items_in(row).filter(item => not languages.is_known(item, added))
    items += unknown.map(item => (row.line, item))
  }

  if not items.is_empty() { fail UnknownLanguages { items } }
}

// The first spelling of each language that has been seen.
pub type Spellings { by_key: Map<Text, Text> }
  claim every key, spelling in @by_key { unicode.name_key(spelling) == key }

pub fn Spellings.new() -> Spellings { Spellings { by_key: Map() } }

fn Spellings.first(edit self, language: Str) -> Text {
  claim unicode.name_key(result) == unicode.name_key(language)

  @by_key.get_or_insert(unicode.name_key(language), language)
}

// `found` has each item's language, in some spelling, and no other.
pub spec fn are_languages_of(found: [Text], items: [Text]) -> Bool {
  every item in items {
    any language in found { unicode.name_key(language) == unicode.name_key(item) }
  }
    and every language in found {
      any item in items { unicode.name_key(language) == unicode.name_key(item) }
    }
}

pub fn read(row: Row, edit spellings: Spellings) -> List<Text> {
  claim are_languages_of(result, items_in(row))

  items = items_in(row)
  var spoken = List<Text>()
  for position, language in items {
    // The prover can find this by itself, but only by a long search.
    invariant are_languages_of(spoken, items[..position])

    spoken.push_unique(spellings.first(language))
  }

  spoken
}
