// The spreadsheets and seatings that the scenes start from.
import ../samples { headings, headings_with_address }

pub const three_pairs = """
  {headings}
  Ann & Bo,52.00,4,6,English,vegan,,,
  Cy & Di,52.01,4,6,Dutch; English,,cat,,
  Ed & Flo,52.02,4,6,English,no nuts,,dogs,
  """

// These are too few for a plan.
pub fn two_pairs() -> Text { three_pairs.lines()[..3].join("\n") }

pub const nine_pairs = """
  {headings_with_address}
  Ana & Luis,,52.0921,5.1187,6,English,,,,
  Mei & Jun,,52.0874,5.1242,6,English,,,,
  Priya & Dev,,52.1012,5.1301,6,English,no nuts; gluten-free,,,
  Tom & Sam,7 Station Square,52.0893,5.1098,6,English,,,,
  Zoe & Luc,,52.0812,5.1335,6,English,,,,
  Olga & Ivan,,52.0958,5.1419,6,English,,,,
  Kofi & Abena,,52.0779,5.1156,6,English,,,,
  Hana & Kenji,,52.1034,5.0987,6,English,,,,
  Noor & Jo,,52.0905,5.1221,6,English,,,,

  """

// A seating for the nine pairs, on which nobody meets twice.
pub const nine_tables = """
  Progressive dinner for 9 pairs

  Starter
    Hosts         Guests                   People  Language
    Ana & Luis    Mei & Jun; Priya & Dev   6       English
    Tom & Sam     Zoe & Luc; Olga & Ivan   6       English
    Kofi & Abena  Hana & Kenji; Noor & Jo  6       English

  Main course
    Hosts         Guests                     People  Language
    Mei & Jun     Tom & Sam; Noor & Jo       6       English
    Zoe & Luc     Priya & Dev; Kofi & Abena  6       English
    Hana & Kenji  Ana & Luis; Olga & Ivan    6       English

  Dessert
    Hosts        Guests                   People  Language
    Priya & Dev  Tom & Sam; Hana & Kenji  6       English
    Olga & Ivan  Mei & Jun; Kofi & Abena  6       English
    Noor & Jo    Ana & Luis; Zoe & Luc    6       English

  """

pub const example_club: [u8] = embed "../../examples/club.csv"

pub fn fifteen_pairs() -> Text {
  example_club.utf8_lossy()
    + "Sara & Omid,14 Tannery Lane,52.0998,5.1076,8,Persian; English,,,,\n"
    + "Ewa & Piotr,8 Ferry Road,52.0852,5.1391,6,Polish; English; French,,,,\n"
}

pub fn fifteen_without(name: Str) -> Text {
  fifteen_pairs().lines().filter(row => not row.starts_with(name)).join("\n") + "\n"
}

// A seating for the fifteen pairs, on which nobody meets twice.
pub const fifteen_tables = """
  Progressive dinner for 15 pairs

  Starter
    Hosts          Guests                     People  Language
    Ana & Luis     Olga & Ivan; Sara & Omid   6       English
    Amira & Karim  Priya & Dev; Hana & Kenji  6       English
    Noor & Jo      Inés & Marta; Paulo & Bia  6       Spanish
    Lars & Ebba    Tom & Sam; Kofi & Abena    6       English
    Ewa & Piotr    Mei & Jun; Zoë & Luc       6       English

  Main course
    Hosts         Guests                      People  Language
    Mei & Jun     Olga & Ivan; Paulo & Bia    6       English
    Priya & Dev   Sara & Omid; Ewa & Piotr    6       English
    Tom & Sam     Amira & Karim; Noor & Jo    6       English
    Zoë & Luc     Kofi & Abena; Inés & Marta  6       French
    Hana & Kenji  Ana & Luis; Lars & Ebba     6       English

  Dessert
    Hosts         Guests                      People  Language
    Olga & Ivan   Priya & Dev; Zoë & Luc      6       English
    Kofi & Abena  Mei & Jun; Noor & Jo        6       English
    Inés & Marta  Amira & Karim; Lars & Ebba  6       French
    Paulo & Bia   Ana & Luis; Ewa & Piotr     6       English
    Sara & Omid   Tom & Sam; Hana & Kenji     6       English

  """

// Returns the club with another column, which has these pairs' answers and is else blank.
pub fn with_column(club: Str, heading: Str, answers: [(Str, Str)]) -> Text {
  var file = "{club.lines()[0]},{heading}\n"
  for row in club.lines()[1..] {
    answer = answers.first_where(((name, _)) => row.starts_with("{name},"))
    file.add("{row},{answer.map(found => found.1) else ""}\n")
  }

  file
}

pub fn with_dog_column(club: Str, answers: [(Str, Str)]) -> Text {
  with_column(club, "assistance_dog", answers)
}
