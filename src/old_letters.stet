// Finds each pair's letter among the files in a folder that an earlier run saved. The page doesn't
// say which number a pair had, and two pairs' file names may differ in nothing else.
import ./letters
import ./names { PageKeys }
import ./seatings { Seating }

pub data File { name: Text, text: Text }

// Each letter that was found, by the key of its pair's name.
pub data OldLetters { keys: PageKeys, by_key: Map<Text, Text> }

pub fn OldLetters.of_pair(self, name: Str) -> Text? { @by_key.get(@keys.of(name)) }

// Returns the number in a file's name, or none if no letter of this plan could have that name.
pub fn number_of(file_name: Str, seating: Seating) -> Int? {
  number = try (try file_name.strip_suffix(".txt")).cut('-').0.to_int()
  if 1 <= number <= seating.club_size { number } else { none }
}

data Letter { key: Text, number: Int, text: Text }

fn as_letter(file: File, seating: Seating) -> Letter? {
  number = try number_of(file.name, seating)
  title = try file.text.lines().first_where(line => line.starts_with("Itinerary for "))
  name = title.trim_prefix("Itinerary for ")

  // Some disks change the case of a file's name, or how its accents are encoded.
  expected = letters.numbered_file_name(number, seating.club_size, name)
  if names.key(file.name) != names.key(expected) { return none }
  Letter { key: seating.keys.of(name), number, text: file.text }
}

// Where it's in doubt which letter a pair was sent, the pair has none, and so is sent a new one.
pub fn find(files: [File], seating: Seating) -> OldLetters {
  var candidates = Map.of(seating.names, name => (seating.keys.of(name), List<Letter>()))
  for file in files {
    letter = as_letter(file, seating) else continue
    if edit candidates.get(letter.key) is some(found) { found.push(letter) }
  }

  var settled_numbers = Set<Int>()
  for _, found in candidates {
    if found is [only] { settled_numbers.add(only.number) }
  }

  var by_key = Map<Text, Text>()
  for key, found in candidates {
    likely = found.filter(letter => found.size == 1 or not settled_numbers.has(letter.number))
    if likely.first() is some(first) and likely.all(letter => letter.text == first.text) {
      by_key[key] = first.text
    }
  }

  OldLetters { keys: seating.keys, by_key }
}
