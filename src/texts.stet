// Cleans and splits the text that people type. Nothing here knows what the words mean.
import unicode

// Puts a cell on one line, with single spaces, nothing that a terminal would act on, and nothing
// that the organizer can't see.
pub fn tidy(cell: Str) -> Text {
  var plain = "", previous: Char = ' '
  for written in cell.chars {
    char: Char = if written.is_space() { ' ' } else { written }
    if char.is_unsafe_to_print() or is_invisible(char, previous) { continue }
    plain.push_char(char)
    previous = char
  }

  plain.words().list().join(" ")
}

// Joiners and variation selectors shape the letter before them in scripts such as Persian.
fn is_invisible(char: Char, previous: Char) -> Bool {
  may_shape = char is '\u{200c}' | '\u{200d}' or unicode.category(char) == :nonspacing_mark
  unicode.is_default_ignorable(char) and not (may_shape and previous > '\u{7f}')
}

// Tidies each line, drops the blank ones, and puts a line feed between the rest.
pub fn tidy_lines(cell: Str) -> Text {
  lines = unicode.split_where(cell, char => is_line_break(char)).map(line => tidy(line))
  lines.filter(line => not line.is_empty()).join("\n")
}

fn is_line_break(char: Char) -> Bool {
  char is '\n' | '\r' | '\u{b}' | '\u{c}' | '\u{85}' | '\u{2028}' | '\u{2029}'
}

// Splits at commas, semicolons and line breaks. A bracket that isn't closed runs to the end.
pub fn split_outside_brackets(list: Str) -> List<Text> {
  var parts = List<Text>(), part = "", depth = 0
  for char in list.chars {
    match unicode.category(char) {
      // Low quotes are in this category, but the quotes that close them aren't in the next.
      :open_punctuation if char is not '„' | '‚' | '⹂' => depth += 1
      :close_punctuation if depth > 0 => depth -= 1
      else => {}
    }

    if depth == 0 and char is ',' | ';' | '\n' {
      parts.push(replace(edit part, ""))
    } else {
      part.push_char(if char == '\n' { ' ' } else { char })
    }
  }

  parts + [part]
}

// Returns each run of letters.
pub fn words_of(item: Str) -> List<Str> {
  unicode.split_where(item, char => not unicode.is_letter(char)).filter(word => not word.is_empty())
}
