// These tests read a whole roster, since that shows what became of each cell. They cover
// texts.stet too.
import ./diets { Diet }
import ./places { Place }
import ./roster { read_under_headings }
import ./samples { headings, headings_with_address }

test "a spreadsheet's own habits are accepted" {
  text = "\u{feff}Phone; Address ;{headings.replace(",", ";").upper_ascii()}\r\n"
    + "555;\"1 Elm St\nFlat 2\"; Zoë \u{1b} & Al ;52,5;4,25;6;Dutch, Thai;;;;\r\n"
    + ";;;;;;;;;;\r\n"
  [pair] = roster.read(text).pairs else panic("expected one pair")
  expect pair.name == "Zoë & Al" and pair.address == "1 Elm St Flat 2"
  expect pair.home == Place { latitude: 52.5, longitude: 4.25 }
  expect pair.languages == ["Dutch", "Thai"]
}

test "a list may be written over several lines of its cell" {
  pairs =
    roster.read("{headings}\nA,0,0,6,English,,,\"cats ;\n; dogs ;\n; birds ;\n; mice\",").pairs
  expect pairs[0].avoids == [:cat, :dog, :bird, :rodent]
}

test "the headings say what separates the cells, even if they're quoted" {
  separator = each(",", ";", "\t", "|")
  quoted = headings.split(',').map(heading => "\"{heading}\"").join(separator)
  text = "\u{feff}\n{quoted}\n{"A,0,0,6,English,,cat,,".replace(",", separator)}"
  expect roster.read(text).pairs[0].pets == [:cat]
}

test "a file with only blank rows is a mistake" {
  expect roster.read(each("", "\n", ",,\n ")) fails Mistake {
    line: 1,
    message: "the file is empty",
  }
}

test "a missing heading is a mistake" {
  heading = each(headings.split(',').list())
  expect roster.read(headings.replace(heading, "other")) fails Mistake {
    line: 1,
    message: "the headings lack {heading}",
  }
}

test "a second column under the same heading is a mistake, since one of them would be lost" {
  expect roster.read("{headings},{each("pets", "Diets", "pet allergies")}") fails Mistake {
    line: 1,
    message: "two columns have the same name",
  }
}

test "other columns are ignored, even if they have the same heading" {
  expect roster.read("{headings},Phone,Phone\nA,0,0,6,English,,,,,555,556").pairs.size == 1
}

test "blank rows are ignored, even above the headings" {
  expect roster.read(",,,,,,,,\n{headings}\nA,0,0,6,English,,,,\n \n").pairs.size == 1
  expect roster.read("\n\n{headings.replace("seats", "chairs")}") fails Mistake { line: 3, .. }
}

test "a row with too many or too few cells is a mistake, since they may be under the wrong headings" {
  row = each("A,0,0,6,English,vegan,cat,dog,birds,", "A,0,0,6,English,vegan,birds,")
  expect roster.read("{headings}\n{row}") fails Mistake { line: 2, .. }
}

test "any line break is a ; between a list's items, and a space anywhere else" {
  line_break =
    each("\n", "\r\n", "\r", " \n\n ", "\u{b}", "\u{c}", "\u{85}", "\u{2028}", "\u{2029}")

  // Each ^ is between items, and each ~ isn't.
  file = """
    {headings_with_address.replace("pet_allergies", `"pet~allergies"`)}
    "A~(x","1~Elm St","~1",2,"6~","Thai^Dutch^?","vegan^no nuts",,"~none~","B^C"
    B,,0,0,6,"^Thai^ ^Dutch^",,"cat^2 dogs","hens^kiwi (raw~or~cooked)^mice","A (x^C"
    C,,0,0,6,Thai,"no soy^no fruit (figs~limes",,,
    """
  expect roster.read(file.replace("^", line_break).replace("~", line_break)).pairs
    == roster.read(file.replace("^", ";").replace("~", " ")).pairs
}

test "a mistake in a cell of several lines is reported on one" {
  expect roster.read("{headings}\nA,0,0,6,\"?\nother\",,,,") fails Mistake {
    line: 2,
    message: `languages must be a list of at least one language, but is "? other"`,
  }
}

type Clutter = column(at: u8, heading: u8) | blank_row(at: u8, width: u8)

test "spare columns and blank rows change no pair, wherever they are" (clutter: List<Clutter>) {
  plain = "{headings}\nA,1,2,6,English,vegan,cat,dog,B\nB,3,4,8,Dutch,,,,"
  var rows = csv.rows(plain, ',')
  for piece in clutter {
    :column(at, heading) = piece else continue
    written = ["", " ", "Phone", "phone"][Int(heading) % 4]
    for number, edit row in rows {
      row.insert(Int(at) % (row.size + 1), if number == 0 { written } else { "pets" })
    }
  }

  for piece in clutter {
    :blank_row(at, width) = piece else continue
    rows.insert(Int(at) % (rows.size + 1), List.filled_by(width, cell => " ".repeat(cell % 2)))
  }

  separator = each(",", ";", "\t", "|")
  club = roster.read(rows.map(row => row.join(separator)).join("\n"))
  expect club.pairs == roster.read(plain).pairs
  expect club.warnings.size == clutter.count(piece => piece is :column(_, _))
}

// `shown` is empty if the organizer can't see the heading.
table Heading | written: Str       | shown: Str {
  other       | "Food allergies"   | "Food allergies"
  plural      | "assistance_dogs"  | "assistance_dogs"
  asked       | " Assistance dog?" | "Assistance dog?"
  two_lines   | "Özel\nnot"        | "Özel not"
  escape      | "\u{1b}Notes"      | "Notes"
  empty       | ""                 | ""
  invisible   | " \u{200b}"        | ""
}

table Cell  | written: Str      | is_blank: Bool {
  empty     | ""                | true
  invisible | "\u{a0}\n\u{ad} " | true
  food      | "peanuts"         | false
  no        | "no"              | false
  dash      | "-"               | false
}

// A column that the planner doesn't know, with a cell for each of three pairs.
data Spare { at: u8, heading: Heading, cells: [Cell; 3] }

test "each ignored column that has anything in it gets one warning" (spares: List<Spare>) {
  var rows = csv.rows("{headings}\nA,0,0,6,Thai,,,,\nB,0,0,6,Thai,,,,\nC,0,0,6,Thai,,,,", ',')
  var columns: List<Spare?> = List.filled(rows[0].size, none)
  for spare in spares {
    at = Int(spare.at) % (columns.size + 1)
    columns.insert(at, spare)
    rows[0].insert(at, spare.heading.written)
    for pair, cell in spare.cells { rows[pair + 1].insert(at, cell.written) }
  }

  var expected = List<Text>()
  for at, column in columns {
    spare = column else continue
    if spare.cells.all(cell => cell.is_blank) { continue }
    expected.push(
      if spare.heading.shown.is_empty() {
        "column {at + 1} wasn't read, since it has no heading"
      } else {
        "the column \"{spare.heading.shown}\" wasn't read, since that isn't a known heading"
      }
    )
  }

  var writer = csv.Writer.for_programs(',')
  for row in rows { writer.write_row(row) }
  expect roster.read(writer.take_text()).warnings == expected
}

test "an invisible character changes nothing, wherever it is" {
  invisible = each("\u{200b}", "\u{ad}", "\u{feff}", "\u{2060}", "\u{200c}", "\u{200d}", "\u{fe0f}")
  plain = "{headings}\nA,1.5,2,6,English; Dutch,no nuts,cat,-,B\n\nB,3,4,8,English,,,dog,"
  for at in 0..=plain.size {
    expect roster.read("{plain[..at]}{invisible}{plain[at..]}") == roster.read(plain)
  }
}

test "a name keeps the invisible characters that shape its letters" {
  name = each("علی\u{200c}رضا", "ශ්\u{200d}රී", "葛\u{e0100}城")
  expect read_under_headings("{name}\u{200b},0,0,6,English").pairs[0].name == name
}

test "a remark in brackets isn't cut into languages or diets" {
  row = `A,0,0,6,"Thai (native, fluent)","no nuts (almonds, cashews)",,,`
  pair = roster.read("{headings}\n{row}", ["Thai (native, fluent)"]).pairs[0]
  expect pair.languages == ["Thai (native, fluent)"]
  expect pair.diets.map(diet => diet.written) == ["no nuts (almonds, cashews)"]
}

test "a bracket that isn't closed hides no animal and no diet" {
  pair = read_under_headings("A,0,0,6,English,no nuts (badly; vegan,,cats (badly; dogs").pairs[0]
  expect pair.avoids == [:any_kind]
  expect pair.diets == [
    Diet {
      written: "no nuts (badly; vegan",
      excludes: [:tree_nuts, :peanuts],
      is_understood: false,
    },
    Diet { written: "cats (badly; dogs", excludes: [], is_understood: false },
  ]
}

test "a list goes on after any kind of quotes or brackets" {
  first = each("„Platt“", "‚Platt‘", "⹂Platt\u{201f}", "“Platt”", "«Platt»", "「Platt」", "[Platt]")
  expect read_under_headings("A,0,0,6,{first}; English", [first]).pairs[0].languages
    == [first, "English"]
}

test "a long list is kept whole" {
  diets = List.filled_by(300, number => "no additive E{number}")
  pair = read_under_headings("A,0,0,6,English,{diets.join("; ")}").pairs[0]
  expect pair.diets.map(diet => diet.written) == diets
}

test "a word for nothing doesn't empty a cell that says more" {
  pair = read_under_headings("A,0,0,6,English,no; no nuts,none; cat,no cats").pairs[0]
  expect pair.pets == [:any_kind, :cat] and pair.avoids == [:any_kind]
  expect pair.diets.map(diet => diet.written) == ["no", "no nuts", "no cats"]
}
