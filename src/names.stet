// Says which spellings are the same pair's name.
import unicode

// Returns the same key for names that differ only in case, or in how their accents are encoded.
// Turkish pairs I with ı and İ with i, where other languages pair I with i, so all four count as
// one letter.
pub fn key(name: Str) -> Text {
  var folded = "", letter: Char = ' '
  for char in unicode.nfd(unicode.name_key(name)).chars {
    plain: Char = if char == 'ı' { 'i' } else { char }
    if unicode.category(plain) != :nonspacing_mark { letter = plain }

    // İ has become an i and a dot above, with any accents below in between.
    if letter != 'i' or plain != '\u{307}' { folded.push_char(plain) }
  }

  folded
}
