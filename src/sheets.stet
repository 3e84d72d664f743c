// Reads the spreadsheet's CSV into rows of tidy cells. What a cell says is left to roster.stet.
import csv
import ./texts { tidy }

// A mistake in the spreadsheet, on a line that's counted from 1.
pub data Mistake { line: Int, message: Text }

// Most columns that may be blank are required, so that a misspelled heading can't hide its cells.
pub table Column | is_required: Bool | is_list: Bool {
  name           | true              | false
  address        | false             | false
  latitude       | true              | false
  longitude      | true              | false
  seats          | true              | false
  languages      | true              | true
  diets          | true              | true
  pets           | true              | true
  pet_allergies  | true              | true
  met_last_time  | true              | true
  assistance_dog | false             | false
}

// A row's cells, in the order of `Column.all`. Only a list may have several lines.
pub type Row { pub readonly line: Int, cells: List<Text> }

pub fn Row.cell(self, column: Column) -> Str { @cells[Int(column)] }

pub fn Row.mistake(self, column: Column, rule: Str) -> Mistake {
  found = if @cell(column).is_empty() { "blank" } else { "\"{tidy(@cell(column))}\"" }
  Mistake { line: @line, message: "{column.name} must be {rule}, but is {found}" }
}

// What people write in place of leaving a cell blank.
const words_for_nothing: List<Text> = ["-", "no", "none", "n/a"]

pub fn Row.says_nothing(self, column: Column) -> Bool {
  @cell(column).is_empty() or words_for_nothing.has(@cell(column).lower_ascii())
}

// Returns the items of a cell that lists several things.
pub fn Row.items(self, column: Column) -> List<Text> {
  if @says_nothing(column) { [] } else { @items_as_written(column) }
}

// Unlike `items`, this takes a word such as "none" for an item.
pub fn Row.items_as_written(self, column: Column) -> List<Text> {
  // A name may have a comma, or a bracket that it doesn't close.
  parts = if column == :met_last_time {
    @cell(column).split_in(ascii_set(";\n")).map(name => "{name}")
  } else {
    texts.split_outside_brackets(@cell(column))
  }

  parts.filter(part => not part.is_blank()).map(part => "{part.trim()}")
}

// There's a warning for each column that has something in it, but isn't in the rows.
pub data Sheet { rows: List<Row>, warnings: List<Text> }

pub fn read(text: Str) -> Sheet {
  read_csv(text) catch csv.ParseError(e) {
    fail Mistake { line: e.line, message: "{e.kind.message()}" }
  }
}

// This can't use `csv.named_reader`, which refuses a repeated heading even on a column we ignore.
fn read_csv(text: Str) -> Sheet {
  var reader = csv.reader(text, separator_of(text))
  if not next_filled_row(edit reader) { fail Mistake { line: 1, message: "the file is empty" } }
  written = reader.row
  headings = written.map(heading => column_of(heading))
  check_headings(headings, reader.line)

  var rows = List<Row>(), is_unread = List.filled(headings.size, false)
  while next_filled_row(edit reader) {
    if reader.row.size != headings.size {
      fail csv.ParseError { line: reader.line, kind: :wrong_cell_count }
    }

    cells =
      Column.all.map(column => headings.find(column).map(at => column.tidy(reader.row[at])) else "")
    rows.push(Row { line: reader.line, cells: copy cells })
    for at, cell in reader.row {
      if headings[at] is none and not tidy(cell).is_empty() { is_unread[at] = true }
    }
  }

  var warnings = List<Text>()
  for at, heading in written {
    if is_unread[at] { warnings.push(unread_warning(heading, at)) }
  }

  Sheet { rows, warnings }
}

fn Column.tidy(self, cell: Str) -> Text {
  if @is_list { texts.tidy_lines(cell) } else { tidy(cell) }
}

fn column_of(heading: Str) -> Column? {
  Column.from_name(tidy(heading).lower_ascii().replace(" ", "_"))
}

const separators: List<csv.Separator> = [',', ';', '\t', '|']

// Only the headings decide. `csv.guess_separator` looks at the cells too, and a list that's written
// over several lines can outvote the headings there.
fn separator_of(text: Str) -> csv.Separator {
  separators.max_by(separator => count_known_headings(text, separator)) else panic("there are four")
}

fn count_known_headings(text: Str, separator: csv.Separator) -> Int {
  var reader = csv.reader(text, separator)

  // Quoted headings don't parse with the wrong separator.
  _ = next_filled_row(edit reader) catch _ { return 0 }
  reader.row.count(heading => column_of(heading) is not none)
}

// Reads the next row that isn't blank, and returns false if there's none.
fn next_filled_row(edit reader: csv.Reader) -> Bool {
  while reader.next() {
    if reader.row.any(cell => not tidy(cell).is_empty()) { return true }
  }

  false
}

fn check_headings(headings: [Column?], line: Int) {
  if Column.all.any(column => headings.count(heading => heading == column) > 1) {
    fail Mistake { line, message: "two columns have the same name" }
  }

  missing = Column.all.filter(column => column.is_required and not headings.has(column))
  if not missing.is_empty() {
    fail Mistake {
      line,
      message: "the headings lack {missing.map(column => column.name).join(", ")}",
    }
  }
}

// `position` counts from 0.
fn unread_warning(heading: Str, position: Size) -> Text {
  shown = tidy(heading)
  if shown.is_empty() {
    return "column {position + 1} wasn't read, since it has no heading"
  }

  "the column \"{shown}\" wasn't read, since that isn't a known heading"
}
