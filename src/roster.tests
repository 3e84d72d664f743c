import csv
import random
import ./animals { Animal }
import ./plans
import ./samples { headings }

// Reads rows that are under the usual headings, and may leave off their last cells.
pub fn read_under_headings(rows: Str, added: [Text] = []) -> Roster {
  whole_rows = rows.lines().map(row => "{row}{",".repeat(headings.count(",") - row.count(","))}")
  read("{headings}\n{whole_rows.join("\n")}", added)
}

pub fn mistake_in(rows: Str) -> Text {
  _ = read_under_headings(rows) catch Mistake(e) { return "{e.line}: {e.message}" }
  "no mistake"
}

test "a row becomes a pair" {
  pair = read_under_headings("Ann & Bo,52.37,-4.9,8,English; Dutch").pairs[0]
  expect pair.name == "Ann & Bo" and pair.address == "" and pair.seats == 8
  expect pair.home == Place { latitude: 52.37, longitude: -4.9 }
  expect pair.languages == ["English", "Dutch"]
}

test "yes under assistance_dog means that the pair has one, in any case" {
  heading = each("assistance_dog", "Assistance_Dog", "ASSISTANCE DOG")
  answer = each("yes", "YES", " Yes ", "\"yes\n\"")
  pairs = read("{heading},{headings}\n{answer},A,0,0,6,English,,,,\n,B,0,0,6,English,,,,").pairs
  expect pairs.map(pair => pair.has_assistance_dog) == [true, false]
}

test "a word for nothing under assistance_dog is the same as having no such column" {
  answer = each("", " ", "no", "No", "none", "NONE", "-", "n/a", "N/A")
  row = "A,0,0,6,English,,dog,,"
  roster = read("{headings},assistance_dog\n{row},{answer}")
  expect not roster.pairs[0].has_assistance_dog and roster == read("{headings}\n{row}")
}

test "anything else under assistance_dog is a mistake" {
  answer = each("guide dog", "maybe", "y", "true", "1", "?", "yes!", "yes; no", "no;", "na")
  expect read(
    "{headings},assistance_dog\nA,0,0,6,English,,,,,yes\nB,0,0,6,English,,,,,{answer}"
  ) fails Mistake {
    line: 3,
    message: "assistance_dog must be yes, no or blank, but is \"{answer}\"",
  }
}

test "pairs from last time are found by name, and a stranger gets a warning" {
  roster = read("{headings}\nA,0,0,6,English,,,,\"lee, b; A; Zed\"\n\"Lee, B\",0,0,6,English,,,,")
  expect roster.pairs[0].met_last_time == [1]
  expect roster.warnings == [`line 2: "Zed" under met_last_time isn't in this dinner`]
}

test "a name with a semicolon is a mistake, since a list would make two pairs of it" {
  expect mistake_in("Ann; Bo,0,0,6,English")
    == `2: name must be written without a semicolon, but is "Ann; Bo"`
}

test "each mistake is reported with its line" {
  expect mistake_in(",0,0,6,English") == "2: name must be filled in, but is blank"
  expect mistake_in("A,0,0,6,English\n\n a ,0,0,6,English") == `4: "a" is also the name on line 2`
  expect mistake_in("A,0,181,6,English")
    == `2: longitude must be a number from -180 to 180, but is "181"`
  expect mistake_in("A,0,0,3,English")
    == `2: seats must be 4 or more people, counting the hosts, but is "3"`
  expect mistake_in("A,0,0,6,;")
    == `2: languages must be a list of at least one language, but is ";"`
  expect mistake_in("\"A,0,0,6,English") == "2: a quote isn't closed"

  latitude = each("90.1", "-91", "nan", "inf", "1e999", "52N")
  expect mistake_in("A,{latitude},0,6,English")
    == "2: latitude must be a number from -90 to 90, but is \"{latitude}\""
}

table Tongue | written: Str {
  english    | "English"
  norwegian  | "no"
  sign       | "Sign language"
  greek      | "Ελληνικά"
  remark     | "Thai (native; fluent)"
  wide       | "中文（简体, 繁體）"
}

table Eating | written: Str {
  vegan      | "Vegan"
  no_nuts    | "no nuts"
  no_gluten  | "gluten-free"
  unknown    | "only \"raw\" food"
  nested     | "no fruit [citrus (lime, lemon), kiwi; figs]"
  unopened   | "1) no salt"
}

table Beast | written: Str             | animal: Animal {
  cats      | "Cats"                   | :cat
  dogs      | "2 dogs"                 | :dog
  parrot    | "parrot"                 | :bird
  rodent    | "guinea pig"             | :rodent
  unknown   | "llama"                  | :any_kind
  remark    | "fur (cats, dogs, mice)" | :any_kind
}

// What a pair tells the organizer.
data Entry {
  seats: Seats,
  language: Tongue,
  more_languages: List<Tongue>,
  diets: List<Eating>,
  pets: List<Beast>,
  avoids: List<Beast>,
}

type Entries = List<Entry> where it.size <= 6

fn Entry.languages(self) -> List<Text> {
  ([@language] + @more_languages).map(tongue => "{tongue.written}")
}

// Writes the columns in a random order, with `between` between the items of a list.
fn spreadsheet(entries: [Entry], separator: csv.Separator, between: Str, seed: Int) -> Text {
  var rows: List<List<Text>> = [headings.split(',').map(heading => "{heading}")]
  for number, entry in entries {
    rows.push([
      "P{number}",
      "1.5",
      "2,5",
      "{entry.seats}",
      entry.languages().join(between),
      entry.diets.map(eating => eating.written).join(between),
      entry.pets.map(beast => beast.written).join(between),
      entry.avoids.map(beast => beast.written).join(between),
      "",
    ])
  }

  var order = List.filled_by(rows[0].size, column => column), rng = random.new(seed)
  rng.shuffle(edit order)
  var writer = csv.Writer.for_programs(separator)
  for row in rows { writer.write_row(order.map(column => row[column])) }
  writer.take_text()
}

test "all that the pairs tell the organizer is read back" (entries: Entries, seed: Int) {
  text = spreadsheet(entries, each(',', ';', '\t'), each(";", ", ", " ;\n; ", "\n"), seed)
  pairs = read(text, Tongue.all.map(tongue => "{tongue.written}")).pairs
  expect pairs.size == entries.size
  for number, entry in entries {
    pair = pairs[number]
    expect pair.name == "P{number}" and pair.seats == entry.seats
    expect Set.of(pair.languages) == Set.of(entry.languages())
    maybe_foods = entry.avoids.filter(beast => beast is :unknown | :remark)
    expect pair.diets.map(diet => diet.written)
      == entry.diets.map(eating => "{eating.written}") + maybe_foods.map(beast => "{beast.written}")
    expect Set.of(pair.pets) == Set.of(entry.pets.map(beast => beast.animal))
    expect Set.of(pair.avoids) == Set.of(entry.avoids.map(beast => beast.animal))
  }
}

test "every name that's accepted can be listed under met_last_time" (endings: List<[u8; 2]>) {
  marks = ` ,;&()"'/|.é`.char_list()
  var text = "{headings}\n", names = List<Text>()
  for number, ending in endings {
    name =
      "P{number}{marks[Int(ending[0]) % marks.size]}{marks[Int(ending[1]) % marks.size]}x".replace(
        `"`,
        `""`,
      )
    row = "\"{name}\",0,0,6,English,,,,\n"
    _ = read("{headings}\n{row}") catch _ {
      expect name.contains(";")
      continue
    }

    text.add(row)
    names.push(name)
  }

  roster = read("{text}Z,0,0,6,English,,,,\"{names.join("; ")}\"")
  expect roster.pairs[names.size].met_last_time == plans.everyone(names.size)
  expect roster.warnings.is_empty()
}

test "damaged input is read or refused, and never panics" (position: u16, new_byte: u8?) {
  var input = copy "{headings}\n\"A, B\",1.5,-2,6,English; Dutch,vegan,2 cats,,C\nC,0,0,8,English,,,fur,\n".bytes
  index = Int(position) % input.size
  if new_byte is some(byte) { input[index] = byte } else { input.truncate(index) }
  _ = read(input.utf8_lossy()) catch _ { return }
}
