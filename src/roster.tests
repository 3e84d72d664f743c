import random

const headings = "name,latitude,longitude,seats,languages,pets,pet_allergies,met_last_time,diets"

// Reads rows that are under the usual headings, and may leave off their last cells.
fn read_under_headings(rows: Str, added: [Text] = []) -> Roster {
  whole_rows = rows.lines().map(row => "{row}{",".repeat(headings.count(",") - row.count(","))}")
  read("{headings}\n{whole_rows.join("\n")}", added)
}

fn mistake_in(rows: Str) -> Text {
  _ = read_under_headings(rows) catch Mistake(e) { return "{e.line}: {e.message}" }
  "no mistake"
}

test "a row becomes a pair" {
  pair = read_under_headings("Ann & Bo,52.37,-4.9,8,English; Dutch").pairs[0]
  expect pair.name == "Ann & Bo" and pair.address == "" and pair.seats == 8
  expect pair.home == Place { latitude: 52.37, longitude: -4.9 }
  expect pair.languages == ["English", "Dutch"]
}

test "a spreadsheet's own habits are accepted" {
  text = "\u{feff}Phone; Address ;{headings.replace(",", ";").upper_ascii()}\r\n"
    + "555;\"1 Elm St\nFlat 2\"; Zoë \u{1b} & Al ;52,5;4,25;6;Dutch, Thai;;;;\r\n"
    + ";;;;;;;;;;\r\n"
  [pair] = read(text).pairs else panic("expected one pair")
  expect pair.name == "Zoë & Al" and pair.address == "1 Elm St Flat 2"
  expect pair.home == Place { latitude: 52.5, longitude: 4.25 }
  expect pair.languages == ["Dutch", "Thai"]
}

test "a list may be written over several lines of its cell" {
  pairs = read("{headings}\nA,0,0,6,English,,\"cats ;\n; dogs ;\n; birds ;\n; mice\",,").pairs
  expect pairs[0].avoids == [:cat, :dog, :bird, :rodent]
}

test "the headings say what separates the cells, even if they're quoted" {
  separator = each(",", ";", "\t", "|")
  quoted = headings.split(',').map(heading => "\"{heading}\"").join(separator)
  text = "\u{feff}\n{quoted}\n{"A,0,0,6,English,cat,,,".replace(",", separator)}"
  expect read(text).pairs[0].pets == [:cat]
}

test "a language keeps its first spelling" {
  pairs = read_under_headings("A,0,0,6,Français\nB,0,0,6,FRANÇAIS; français", ["français"]).pairs
  expect pairs[1].languages == ["Français"]
}

test "a language that was pasted with a zero-width space is the same language" {
  pairs = read_under_headings("A,0,0,6,English\nB,0,0,6,English\u{200b}").pairs
  expect pairs[1].languages == pairs[0].languages
}

test "a word for nothing isn't a language that a table could share" {
  nothing = each("-", "None", "N/A")
  expect read_under_headings("A,0,0,6,Thai; {nothing}; no", ["no"]).pairs[0].languages
    == ["Thai", "no"]
  expect mistake_in("A,0,0,6,{nothing}")
    == "2: languages must be a list of at least one language, but is \"{nothing}\""
}

test "pairs who put a question mark after their language don't share one" {
  pairs = read_under_headings("A,0,0,6,Thai; ?\nB,0,0,6,Dutch; ?").pairs
  expect pairs[0].languages == ["Thai"] and pairs[1].languages == ["Dutch"]
}

// Returns punctuation, digits and symbols, with none that separates items or groups them.
fn marks_from(picks: [u8]) -> Text {
  marks = "-–—?？.…*/_!+0✓ ".char_list()
  picks.map(pick => "{marks[Int(pick) % marks.size]}").join("")
}

test "a filler is never a language, however it's punctuated" (before: List<u8>, after: List<u8>) {
  word = each("", "None", "NA", "n.a", "N / A", "nil", "other", "Others", "unknown", "etc", "TBD")
  filler = "{marks_from(before)}{word}{marks_from(after)}"
  expect read_under_headings("A,0,0,6,Thai; {filler}").pairs[0].languages == ["Thai"]
  expect mistake_in("A,0,0,6,{filler}").starts_with("2: languages must be")
}

test "a language that was added may be written in any script, and with any marks" {
  language = each("no", "中文", "हिन्दी", "!Xóõ", "N'Ko", "pt-BR", "Nahuatl", "other: Thai")
  expect read_under_headings("A,0,0,6,{language}", [language]).pairs[0].languages == [language]
}

table Answer | written: Str          | is_refused: Bool {
  listed     | "dutch"               | false
  added      | "PLATT"               | false
  filler     | "other"               | false
  mark       | "?"                   | false
  code       | "en"                  | true
  no         | "no"                  | true
  native     | "Deutsch"             | true
  two        | "Spanish and English" | true
  remark     | "English (basic)"     | true
}

test "every item that isn't a language is reported, with its line" (cells: List<List<Answer>>) {
  var rows = "", refused = List<(Int, Text)>()
  for number, answers in cells {
    rows.add("P{number},0,0,6,Thai; {answers.map(answer => answer.written).join("; ")}\n")
    for answer in answers {
      if answer.is_refused { refused.push((number + 2, "{answer.written}")) }
    }
  }

  if refused.is_empty() {
    expect read_under_headings(rows, ["Platt"]).pairs.size == cells.size
  } else {
    expect read_under_headings(rows, ["Platt"]) fails UnknownLanguages { items: refused }
  }
}

test "another mistake hides no item that isn't a language" {
  expect read_under_headings("A,0,0,3,no\nB,0,0,6,?\nA,0,0,6,en") fails UnknownLanguages {
    items: [(2, "no"), (4, "en")],
  }
}

test "an added name matches as a language in the file does" {
  added = names_in(each("Võro keel", ";Twi;  VÕRO\u{a0} keel\u{200b} ;", "Thai;vo\u{303}ro keel"))
  expect read_under_headings("A,0,0,6,võro Keel; thai", added).pairs[0].languages
    == ["võro Keel", "thai"]
}

test "a filler is dropped even if it's added" {
  expect read_under_headings("A,0,0,6,Thai; other", ["other"]).pairs[0].languages == ["Thai"]
}

test "pets and allergies match however they're spelled" {
  roster = read_under_headings(
    "A,0,0,6,English,2 Kittens; fish\nB,0,0,6,Norwegian,None,cats\nC,0,0,6,English,-,dog"
  )
  [cat_owner, avoids_cats, avoids_dogs] = roster.pairs else panic("expected three pairs")
  expect cat_owner.is_unsafe_for(avoids_cats) and not cat_owner.is_unsafe_for(avoids_dogs)
  expect avoids_cats.pets.is_empty() and roster.warnings.is_empty()
}

test "an unknown animal counts as every animal, with a warning" {
  roster =
    read_under_headings("A,0,0,6,English,labrador\nB,0,0,6,English,cat,dog\nC,0,0,6,English,,fur")
  [labrador_owner, cat_owner, avoids_fur] = roster.pairs else panic("expected three pairs")
  expect labrador_owner.is_unsafe_for(cat_owner) and cat_owner.is_unsafe_for(avoids_fur)
  expect not avoids_fur.is_unsafe_for(cat_owner)
  expect roster.warnings == [
    `line 2: "labrador" under pets isn't a known animal, so it counts as every animal. If it's a food, move it to diets, or no cook will hear of it`,
    `line 4: "fur" under pet_allergies isn't a known animal, so it counts as every animal, and under both pet_allergies and diets`,
  ]
}

test "an allergy to a pet that's also a food counts under both headings, with a warning" {
  food = each("Fish", "chicken")
  roster = read_under_headings("A,0,0,6,English,{food}\nB,0,0,6,English,,{food}")
  expect roster.pairs[0].is_unsafe_for(roster.pairs[1])
  expect roster.pairs[0].diets.is_empty() and roster.pairs[1].diets == [Diet.read(food)]
  expect roster.warnings == [
    "line 3: \"{food}\" under pet_allergies is also a food, so it counts under both pet_allergies and diets",
  ]
}

test "a food under pet_allergies follows the pair's own diets, unless the same text is there" {
  pair = read_under_headings("A,0,0,6,English,,kiwi; cats; no soy; Vegan,,no soy; vegan").pairs[0]
  expect pair.diets.map(diet => diet.written) == ["no soy", "vegan", "kiwi", "Vegan"]
  expect pair.avoids == [:any_kind, :cat]
}

test "an allergy to cats under diets gets a warning that it counts under both headings" {
  expect read_under_headings("A,0,0,6,English,,,,allergic to cats").warnings == [
    `line 2: "allergic to cats" under diets names an animal, so it counts under both diets and pet_allergies`,
  ]
}

test "under either heading, an allergy to an animal keeps the pair from it" {
  phrasing = each("_", "_s", "no _s", "Allergic to _s!", "_-free", "nuts and _ hair (badly)")
  row = each("A,0,0,6,English,,_,,", "A,0,0,6,English,,,,vegan; _")
  for animal in Animal.all {
    for listed in "{animal.name}, {animal.words}".split(',') {
      word = listed.trim()

      // Under diets, these are foods or no animal at all.
      if word is "" | "fish" | "chicken" | "any" | "all" | "any_kind" { continue }
      written = phrasing.replace("_", word)
      pairs = read_under_headings("{row.replace("_", written)}\nB,0,0,6,English,{word}").pairs
      expect (written, pairs[1].is_unsafe_for(pairs[0])) == (written, true)
    }
  }
}

table Allergen | written: Str  | animal: Animal {
  cats         | "Cats"        | :cat
  puppy        | "puppy"       | :dog
  hens         | "hens"        | :bird
  guinea_pigs  | "guinea pigs" | :rodent
  goldfish     | "goldfish"    | :fish
  pets         | "pets"        | :any_kind
}

test "a pair avoids all the animals that it names, and no others" (
  under_diets: List<Allergen>,
  under_allergies: List<Allergen>,
) {
  between = each(" and ", "/", "; no fish; no ", " or chicken or ")
  diets = under_diets.map(allergen => allergen.written).join(between)
  allergies = under_allergies.map(allergen => allergen.written).join("; ")
  pair = read_under_headings("A,0,0,6,English,,{allergies},,allergic to {diets}").pairs[0]
  expect Set.of(pair.avoids)
    == Set.of((under_diets + under_allergies).map(allergen => allergen.animal))
}

test "a diet that's only about food gets no warning" {
  diet = each("no fish", "chicken or fish only", "any nuts", "all dairy", "no catfish", "halal")
  expect read_under_headings("A,0,0,6,English,,,,{diet}").warnings.is_empty()
}

test "every animal of a cell counts, and not just the first" {
  roster = read_under_headings(
    "A,0,0,6,English,fish; dog\nB,0,0,6,English,,cats; dogs\nC,0,0,6,English,,cats; birds"
  )
  [dog_owner, avoids_dogs, avoids_others] = roster.pairs else panic("expected three pairs")
  expect dog_owner.is_unsafe_for(avoids_dogs) and not dog_owner.is_unsafe_for(avoids_others)
}

test "yes under assistance_dog means that the pair has one, in any case" {
  heading = each("assistance_dog", "Assistance_Dog", "ASSISTANCE DOG")
  answer = each("yes", "YES", " Yes ", "\"yes\n\"")
  pairs = read("{heading},{headings}\n{answer},A,0,0,6,English,,,,\n,B,0,0,6,English,,,,").pairs
  expect pairs.map(pair => pair.has_assistance_dog) == [true, false]
}

test "a word for nothing under assistance_dog is the same as having no such column" {
  answer = each("", " ", "no", "No", "none", "NONE", "-", "n/a", "N/A")
  row = "A,0,0,6,English,dog,,,"
  roster = read("{headings},assistance_dog\n{row},{answer}")
  expect not roster.pairs[0].has_assistance_dog and roster == read("{headings}\n{row}")
}

test "anything else under assistance_dog is a mistake" {
  answer = each("guide dog", "maybe", "y", "true", "1", "?", "yes!", "yes; no", "no;", "na")
  expect read(
    "{headings},assistance_dog\nA,0,0,6,English,,,,,yes\nB,0,0,6,English,,,,,{answer}"
  ) fails Mistake {
    line: 3,
    message: "assistance_dog must be yes, no or blank, but is \"{answer}\"",
  }
}

test "pairs from last time are found by name, and a stranger gets a warning" {
  roster = read("{headings}\nA,0,0,6,English,,,\"lee, b; A; Zed\",\n\"Lee, B\",0,0,6,English,,,,")
  expect roster.pairs[0].met_last_time == [1]
  expect roster.warnings == [`line 2: "Zed" under met_last_time isn't in this dinner`]
}

test "a name with a semicolon is a mistake, since a list would make two pairs of it" {
  expect mistake_in("Ann; Bo,0,0,6,English")
    == `2: name must be written without a semicolon, but is "Ann; Bo"`
}

test "every diet is kept as it was written" {
  pairs = read_under_headings("A,0,0,6,English,,,,Vegan; no kiwi\nB,0,0,6,English,,,,none").pairs
  expect pairs[0].diets.map(diet => diet.written) == ["Vegan", "no kiwi"]
  expect pairs[1].diets.is_empty()
}

test "a remark in brackets isn't cut into languages or diets" {
  row = `A,0,0,6,"Thai (native, fluent)",,,,"no nuts (almonds, cashews)"`
  pair = read("{headings}\n{row}", ["Thai (native, fluent)"]).pairs[0]
  expect pair.languages == ["Thai (native, fluent)"]
  expect pair.diets.map(diet => diet.written) == ["no nuts (almonds, cashews)"]
}

test "a bracket that isn't closed hides no animal and no diet" {
  pair = read_under_headings("A,0,0,6,English,,cats (badly; dogs,,no nuts (badly; vegan").pairs[0]
  expect pair.avoids == [:any_kind]
  expect pair.diets == [
    Diet {
      written: "no nuts (badly; vegan",
      excludes: [:tree_nuts, :peanuts],
      is_understood: false,
    },
    Diet { written: "cats (badly; dogs", excludes: [], is_understood: false },
  ]
}

test "a list goes on after any kind of quotes or brackets" {
  first = each("„Platt“", "‚Platt‘", "⹂Platt\u{201f}", "“Platt”", "«Platt»", "「Platt」", "[Platt]")
  expect read_under_headings("A,0,0,6,{first}; English", [first]).pairs[0].languages
    == [first, "English"]
}

test "a long list is kept whole" {
  diets = List.filled_by(300, number => "no additive E{number}")
  pair = read_under_headings("A,0,0,6,English,,,,{diets.join("; ")}").pairs[0]
  expect pair.diets.map(diet => diet.written) == diets
}

test "a word for nothing doesn't empty a cell that says more" {
  pair = read_under_headings("A,0,0,6,English,none; cat,no cats,,no; no nuts").pairs[0]
  expect pair.pets == [:any_kind, :cat] and pair.avoids == [:any_kind]
  expect pair.diets.map(diet => diet.written) == ["no", "no nuts", "no cats"]
}

test "each mistake is reported with its line" {
  expect mistake_in(",0,0,6,English") == "2: name must be filled in, but is blank"
  expect mistake_in("A,0,0,6,English\n\n a ,0,0,6,English") == `4: "a" is also the name on line 2`
  expect mistake_in("A,0,181,6,English")
    == `2: longitude must be a number from -180 to 180, but is "181"`
  expect mistake_in("A,0,0,3,English")
    == `2: seats must be 4 or more people, counting the hosts, but is "3"`
  expect mistake_in("A,0,0,6,;")
    == `2: languages must be a list of at least one language, but is ";"`
  expect mistake_in("\"A,0,0,6,English") == "2: a quote isn't closed"

  latitude = each("90.1", "-91", "nan", "inf", "1e999", "52N")
  expect mistake_in("A,{latitude},0,6,English")
    == "2: latitude must be a number from -90 to 90, but is \"{latitude}\""
}

test "a file with only blank rows is a mistake" {
  expect read(each("", "\n", ",,\n ")) fails Mistake { line: 1, message: "the file is empty" }
}

test "a missing heading is a mistake" {
  heading = each(headings.split(',').list())
  expect read(headings.replace(heading, "other")) fails Mistake {
    line: 1,
    message: "the headings lack {heading}",
  }
}

test "a second column under the same heading is a mistake, since one of them would be lost" {
  expect read("{headings},{each("pets", "Diets", "pet allergies")}") fails Mistake {
    line: 1,
    message: "two columns have the same name",
  }
}

test "other columns are ignored, even if they have the same heading" {
  expect read("{headings},Phone,Phone\nA,0,0,6,English,,,,,555,556").pairs.size == 1
}

test "blank rows are ignored, even above the headings" {
  expect read(",,,,,,,,\n{headings}\nA,0,0,6,English,,,,\n \n").pairs.size == 1
  expect read("\n\n{headings.replace("seats", "chairs")}") fails Mistake { line: 3, .. }
}

test "a row with too many or too few cells is a mistake, since they may be under the wrong headings" {
  row = each("A,0,0,6,English,cat,dog,birds,,vegan", "A,0,0,6,English,birds,,vegan")
  expect read("{headings}\n{row}") fails Mistake { line: 2, .. }
}

table Tongue | written: Str {
  english    | "English"
  norwegian  | "no"
  sign       | "Sign language"
  greek      | "Ελληνικά"
  remark     | "Thai (native; fluent)"
  wide       | "中文（简体, 繁體）"
}

table Eating | written: Str {
  vegan      | "Vegan"
  no_nuts    | "no nuts"
  no_gluten  | "gluten-free"
  unknown    | "only \"raw\" food"
  nested     | "no fruit [citrus (lime, lemon), kiwi; figs]"
  unopened   | "1) no salt"
}

table Beast | written: Str             | animal: Animal {
  cats      | "Cats"                   | :cat
  dogs      | "2 dogs"                 | :dog
  parrot    | "parrot"                 | :bird
  rodent    | "guinea pig"             | :rodent
  unknown   | "llama"                  | :any_kind
  remark    | "fur (cats, dogs, mice)" | :any_kind
}

// What a pair tells the organizer.
data Entry {
  seats: Seats,
  language: Tongue,
  more_languages: List<Tongue>,
  diets: List<Eating>,
  pets: List<Beast>,
  avoids: List<Beast>,
}

type Entries = List<Entry> where it.size <= 6

fn Entry.languages(self) -> List<Text> {
  ([@language] + @more_languages).map(tongue => "{tongue.written}")
}

// Writes the columns in a random order, with `between` between the items of a list.
fn spreadsheet(entries: [Entry], separator: csv.Separator, between: Str, seed: Int) -> Text {
  var rows: List<List<Text>> = [headings.split(',').map(heading => "{heading}")]
  for number, entry in entries {
    rows.push([
      "P{number}",
      "1.5",
      "2,5",
      "{entry.seats}",
      entry.languages().join(between),
      entry.pets.map(beast => beast.written).join(between),
      entry.avoids.map(beast => beast.written).join(between),
      "",
      entry.diets.map(eating => eating.written).join(between),
    ])
  }

  var order = List.filled_by(rows[0].size, column => column), rng = random.new(seed)
  rng.shuffle(edit order)
  var writer = csv.Writer.for_programs(separator)
  for row in rows { writer.write_row(order.map(column => row[column])) }
  writer.take_text()
}

test "all that the pairs tell the organizer is read back" (entries: Entries, seed: Int) {
  text = spreadsheet(entries, each(',', ';', '\t'), each(";", ", ", " ;\n; ", "\n"), seed)
  pairs = read(text, Tongue.all.map(tongue => "{tongue.written}")).pairs
  expect pairs.size == entries.size
  for number, entry in entries {
    pair = pairs[number]
    expect pair.name == "P{number}" and pair.seats == entry.seats
    expect Set.of(pair.languages) == Set.of(entry.languages())
    maybe_foods = entry.avoids.filter(beast => beast is :unknown | :remark)
    expect pair.diets.map(diet => diet.written)
      == entry.diets.map(eating => "{eating.written}") + maybe_foods.map(beast => "{beast.written}")
    expect Set.of(pair.pets) == Set.of(entry.pets.map(beast => beast.animal))
    expect Set.of(pair.avoids) == Set.of(entry.avoids.map(beast => beast.animal))
  }
}

test "any line break is a ; between a list's items, and a space anywhere else" {
  line_break =
    each("\n", "\r\n", "\r", " \n\n ", "\u{b}", "\u{c}", "\u{85}", "\u{2028}", "\u{2029}")

  // Each ^ is between items, and each ~ isn't.
  file = """
    name,address,latitude,longitude,seats,languages,diets,pets,"pet~allergies",met_last_time
    "A~(x","1~Elm St","~1",2,"6~","Thai^Dutch^?","vegan^no nuts",,"~none~","B^C"
    B,,0,0,6,"^Thai^ ^Dutch^",,"cat^2 dogs","hens^kiwi (raw~or~cooked)^mice","A (x^C"
    C,,0,0,6,Thai,"no soy^no fruit (figs~limes",,,
    """
  expect read(file.replace("^", line_break).replace("~", line_break)).pairs
    == read(file.replace("^", ";").replace("~", " ")).pairs
}

test "a mistake in a cell of several lines is reported on one" {
  expect read("{headings}\nA,0,0,6,\"?\nother\",,,,") fails Mistake {
    line: 2,
    message: `languages must be a list of at least one language, but is "? other"`,
  }
}

type Clutter = column(at: u8, heading: u8) | blank_row(at: u8, width: u8)

test "spare columns and blank rows change no pair, wherever they are" (clutter: List<Clutter>) {
  plain = "{headings}\nA,1,2,6,English,cat,dog,B,vegan\nB,3,4,8,Dutch,,,,"
  var rows = csv.rows(plain, ',')
  for piece in clutter {
    :column(at, heading) = piece else continue
    written = ["", " ", "Phone", "phone"][Int(heading) % 4]
    for number, edit row in rows {
      row.insert(Int(at) % (row.size + 1), if number == 0 { written } else { "pets" })
    }
  }

  for piece in clutter {
    :blank_row(at, width) = piece else continue
    rows.insert(Int(at) % (rows.size + 1), List.filled_by(width, cell => " ".repeat(cell % 2)))
  }

  separator = each(",", ";", "\t", "|")
  roster = read(rows.map(row => row.join(separator)).join("\n"))
  expect roster.pairs == read(plain).pairs
  expect roster.warnings.size == clutter.count(piece => piece is :column(_, _))
}

// `shown` is empty if the organizer can't see the heading.
table Heading | written: Str       | shown: Str {
  other       | "Food allergies"   | "Food allergies"
  plural      | "assistance_dogs"  | "assistance_dogs"
  asked       | " Assistance dog?" | "Assistance dog?"
  two_lines   | "Özel\nnot"        | "Özel not"
  escape      | "\u{1b}Notes"      | "Notes"
  empty       | ""                 | ""
  invisible   | " \u{200b}"        | ""
}

table Cell  | written: Str      | is_blank: Bool {
  empty     | ""                | true
  invisible | "\u{a0}\n\u{ad} " | true
  food      | "peanuts"         | false
  no        | "no"              | false
  dash      | "-"               | false
}

// A column that the planner doesn't know, with a cell for each of three pairs.
data Spare { at: u8, heading: Heading, cells: [Cell; 3] }

test "each ignored column that has anything in it gets one warning" (spares: List<Spare>) {
  var rows = csv.rows("{headings}\nA,0,0,6,Thai,,,,\nB,0,0,6,Thai,,,,\nC,0,0,6,Thai,,,,", ',')
  var columns: List<Spare?> = List.filled(rows[0].size, none)
  for spare in spares {
    at = Int(spare.at) % (columns.size + 1)
    columns.insert(at, spare)
    rows[0].insert(at, spare.heading.written)
    for pair, cell in spare.cells { rows[pair + 1].insert(at, cell.written) }
  }

  var expected = List<Text>()
  for at, column in columns {
    spare = column else continue
    if spare.cells.all(cell => cell.is_blank) { continue }
    expected.push(
      if spare.heading.shown.is_empty() {
        "column {at + 1} wasn't read, since it has no heading"
      } else {
        "the column \"{spare.heading.shown}\" wasn't read, since that isn't a known heading"
      }
    )
  }

  var writer = csv.Writer.for_programs(',')
  for row in rows { writer.write_row(row) }
  expect read(writer.take_text()).warnings == expected
}

test "an invisible character changes nothing, wherever it is" {
  invisible = each("\u{200b}", "\u{ad}", "\u{feff}", "\u{2060}", "\u{200c}", "\u{200d}", "\u{fe0f}")
  plain = "{headings}\nA,1.5,2,6,English; Dutch,cat,-,B,no nuts\n\nB,3,4,8,English,,dog,,"
  for at in 0..=plain.size {
    expect read("{plain[..at]}{invisible}{plain[at..]}") == read(plain)
  }
}

test "a name keeps the invisible characters that shape its letters" {
  name = each("علی\u{200c}رضا", "ශ්\u{200d}රී", "葛\u{e0100}城")
  expect read_under_headings("{name}\u{200b},0,0,6,English").pairs[0].name == name
}

test "every name that's accepted can be listed under met_last_time" (endings: List<[u8; 2]>) {
  marks = ` ,;&()"'/|.é`.char_list()
  var text = "{headings}\n", names = List<Text>()
  for number, ending in endings {
    name =
      "P{number}{marks[Int(ending[0]) % marks.size]}{marks[Int(ending[1]) % marks.size]}x".replace(
        `"`,
        `""`,
      )
    row = "\"{name}\",0,0,6,English,,,,\n"
    _ = read("{headings}\n{row}") catch _ {
      expect name.contains(";")
      continue
    }

    text.add(row)
    names.push(name)
  }

  roster = read("{text}Z,0,0,6,English,,,\"{names.join("; ")}\",")
  expect roster.pairs[names.size].met_last_time == List.filled_by(names.size, other => Size(other))
  expect roster.warnings.is_empty()
}

test "damaged input is read or refused, and never panics" (position: u16, new_byte: u8?) {
  var input = copy "{headings}\n\"A, B\",1.5,-2,6,English; Dutch,2 cats,,C,vegan\nC,0,0,8,English,,fur,,\n".bytes
  index = Int(position) % input.size
  if new_byte is some(byte) { input[index] = byte } else { input.truncate(index) }
  _ = read(input.utf8_lossy()) catch _ { return }
}
