// Finds each pair's letter among the files in a folder that an earlier run saved. The page doesn't
// say which number a pair had, and two pairs' file names may differ in nothing else.
import ./letters
import ./names
import ./page_names { PageNames }
import ./seatings { Seating }

pub data File { name: Text, text: Text }

// For each pair on the old page, the letter that was found.
pub data OldLetters { names: PageNames, texts: List<Text?> }

pub fn OldLetters.of_pair(self, name: Str) -> Text? { @texts[try @names.find(name)] }

// Returns the number in a file's name, or none if no letter of this plan could have that name.
pub fn number_of(file_name: Str, seating: Seating) -> Int? {
  number = try (try file_name.strip_suffix(".txt")).cut('-').0.to_int()
  if 1 <= number <= seating.club_size { number } else { none }
}

// `pair` is a position on the old page.
data Letter { pair: Size, number: Int, text: Text }

fn as_letter(file: File, seating: Seating) -> Letter? {
  number = try number_of(file.name, seating)
  title = try file.text.lines().first_where(line => line.starts_with("Itinerary for "))
  name = title.trim_prefix("Itinerary for ")
  expected = letters.numbered_file_name(number, seating.club_size, name)
  if not is_same_file_name(file.name, expected) { return none }
  Letter { pair: try seating.names.find(name), number, text: file.text }
}

// Some disks change the case of a file's name, or how its accents are encoded. This only says that
// a file is named as a letter would be. Whose letter it is goes by the title inside.
fn is_same_file_name(one: Str, other: Str) -> Bool { names.key(one) == names.key(other) }

// Where it's in doubt which letter a pair was sent, the pair has none, and so is sent a new one.
pub fn find(files: [File], seating: Seating) -> OldLetters {
  var candidates = seating.names.all.map(_ => List<Letter>())
  for file in files {
    letter = as_letter(file, seating) else continue
    candidates[letter.pair].push(letter)
  }

  var settled_numbers = Set<Int>()
  for found in candidates {
    if found is [only] { settled_numbers.add(only.number) }
  }

  OldLetters { names: seating.names, texts: candidates.map(found => sent(found, settled_numbers)) }
}

// Returns the text that one pair was sent, if the files that may be its letter leave no doubt.
fn sent(found: [Letter], settled_numbers: Set<Int>) -> Text? {
  likely = found.filter(letter => found.size == 1 or not settled_numbers.has(letter.number))
  first = try likely.first()
  if likely.all(letter => letter.text == first.text) { first.text } else { none }
}
