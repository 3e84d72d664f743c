import ./roster { mistake_in, read_under_headings }

test "a language keeps its first spelling" {
  pairs = read_under_headings("A,0,0,6,Français\nB,0,0,6,FRANÇAIS; français", ["français"]).pairs
  expect pairs[1].languages == ["Français"]
}

test "a language that was pasted with a zero-width space is the same language" {
  pairs = read_under_headings("A,0,0,6,English\nB,0,0,6,English\u{200b}").pairs
  expect pairs[1].languages == pairs[0].languages
}

test "a word for nothing isn't a language that a table could share" {
  nothing = each("-", "None", "N/A")
  expect read_under_headings("A,0,0,6,Thai; {nothing}; no", ["no"]).pairs[0].languages
    == ["Thai", "no"]
  expect mistake_in("A,0,0,6,{nothing}")
    == "2: languages must be a list of at least one language, but is \"{nothing}\""
}

test "pairs who put a question mark after their language don't share one" {
  pairs = read_under_headings("A,0,0,6,Thai; ?\nB,0,0,6,Dutch; ?").pairs
  expect pairs[0].languages == ["Thai"] and pairs[1].languages == ["Dutch"]
}

// Returns punctuation, digits and symbols, with none that separates items or groups them.
fn marks_from(picks: [u8]) -> Text {
  marks = "-–—?？.…*/_!+0✓ ".char_list()
  picks.map(pick => "{marks[Int(pick) % marks.size]}").join("")
}

test "a filler is never a language, however it's punctuated" (before: List<u8>, after: List<u8>) {
  word = each("", "None", "NA", "n.a", "N / A", "nil", "other", "Others", "unknown", "etc", "TBD")
  filler = "{marks_from(before)}{word}{marks_from(after)}"
  expect read_under_headings("A,0,0,6,Thai; {filler}").pairs[0].languages == ["Thai"]
  expect mistake_in("A,0,0,6,{filler}").starts_with("2: languages must be")
}

test "a language that was added may be written in any script, and with any marks" {
  language = each("no", "中文", "हिन्दी", "!Xóõ", "N'Ko", "pt-BR", "Nahuatl", "other: Thai")
  expect read_under_headings("A,0,0,6,{language}", [language]).pairs[0].languages == [language]
}

table Answer | written: Str          | is_refused: Bool {
  listed     | "dutch"               | false
  added      | "PLATT"               | false
  filler     | "other"               | false
  mark       | "?"                   | false
  code       | "en"                  | true
  no         | "no"                  | true
  native     | "Deutsch"             | true
  two        | "Spanish and English" | true
  remark     | "English (basic)"     | true
}

test "every item that isn't a language is reported, with its line" (cells: List<List<Answer>>) {
  var rows = "", refused = List<(Int, Text)>()
  for number, answers in cells {
    rows.add("P{number},0,0,6,Thai; {answers.map(answer => answer.written).join("; ")}\n")
    for answer in answers {
      if answer.is_refused { refused.push((number + 2, "{answer.written}")) }
    }
  }

  if refused.is_empty() {
    expect read_under_headings(rows, ["Platt"]).pairs.size == cells.size
  } else {
    expect read_under_headings(rows, ["Platt"]) fails UnknownLanguages { items: refused }
  }
}

test "another mistake hides no item that isn't a language" {
  expect read_under_headings("A,0,0,3,no\nB,0,0,6,?\nA,0,0,6,en") fails UnknownLanguages {
    items: [(2, "no"), (4, "en")],
  }
}

test "an added name matches as a language in the file does" {
  added = names_in(each("Võro keel", ";Twi;  VÕRO\u{a0} keel\u{200b} ;", "Thai;vo\u{303}ro keel"))
  expect read_under_headings("A,0,0,6,võro Keel; thai", added).pairs[0].languages
    == ["võro Keel", "thai"]
}

test "a filler is dropped even if it's added" {
  expect read_under_headings("A,0,0,6,Thai; other", ["other"]).pairs[0].languages == ["Thai"]
}
