// These tests go through every place where pairs' names are compared.
import ./history { History }
import ./letters
import ./old_letters { File }
import ./overview
import ./plans { Plan }
import ./roster
import ./samples { headings, nine_routes, plain_club }
import ./seatings

// Each letter has all of its spellings, and no two letters count as one.
table Letter | spellings: Str {
  i          | "i I ı İ I\u{307} i\u{307}"
  i_acute    | "í Í ı\u{301} İ\u{301}"
  i_ogonek   | "į Į ı\u{328} İ\u{328}"
  l          | "l L"
  s          | "s S"
  s_cedilla  | "ş Ş S\u{327}"
  z          | "z Z"
  z_dot      | "ż Ż z\u{307}"
}

// A letter of a name, and which spelling it has each of the two times that the name is written.
data Spelled { letter: Letter, choices: [u8; 2] }

type Name = List<Spelled> where 1 <= it.size <= 8

fn written(name: Name, time: Size) -> Text {
  name
    .map(spelled => {
      spellings = spelled.letter.spellings.split(' ').list()
      "{spellings[Int(spelled.choices[time]) % spellings.size]}"
    })
    .join("")
}

// Returns whether each place takes these for one pair's name.
fn matches(one: Str, other: Str) -> List<Bool> {
  file = "{headings}\n{one},0,0,6,Thai,,,,\n"
  is_second_refused = roster.read("{file}{other},0,0,6,Thai,,,,").pairs.is_empty() catch _ { true }
  has_met = roster.read("{file}P1,0,0,6,Thai,,,,{other}").pairs[1].met_last_time == [0]

  var club = plain_club(9), now = plain_club(9)
  (club[1].name, now[1].name) = (one, other)
  plan = Plan.check(club, nine_routes())
  page = overview.page(plan)
  seating = seatings.read(page)
  respelled = page.replace("{one}; P2", "{other}; P2")
  is_guest_found = (seatings.read(respelled).routes == seating.routes) catch _ { false }
  has_stayed = History.of(seating, now).same_routes() == nine_routes()

  text = letters.letter(plan, 1)
  saved = old_letters.find([File { name: letters.file_name(plan, 1), text }], seating)
  refiled =
    old_letters.find([File { name: letters.numbered_file_name(2, 9, other), text }], seating)
  [
    is_second_refused,
    has_met,
    is_guest_found,
    has_stayed,
    saved.of_pair(other) == text,
    refiled.of_pair(one) == text,
  ]
}

test "a name matches everywhere, however its letters are spelled" (name: Name) {
  expect matches(written(name, 0), written(name, 1)) == List.filled(6, true)
}

test "a name with another letter matches nowhere" (name: Name, at: u8, letter: Letter) {
  var other = copy name
  edit changed = other[Int(at) % name.size]
  if changed.letter == letter { return }
  changed.letter = letter
  expect matches(written(name, 0), written(other, 1)) == List.filled(6, false)
}

test "a folder from when Sıla and Sila were two pairs is revised once either is renamed" {
  var club = plain_club(9)
  (club[0].name, club[4].name, club[8].name) = ("Sıla", "Sila", "Işık")
  plan = Plan.check(club, nine_routes())
  seating = seatings.read(overview.page(plan))
  files = List.filled_by(9, pair => File {
    name: letters.file_name(plan, pair),
    text: letters.letter(plan, pair),
  })

  (renamed, kept) = each((0, 4), (4, 0))
  var now = copy club
  (now[renamed].name, now[8].name) = ("Sıla B", "IŞIK")
  history = History.of(seating, now)
  expect history.left == [club[renamed].name] and history.routes[renamed] is none
  expect history.routes[kept]?.course_cooked(kept) == nine_routes()[kept].course_cooked(kept)
  expect old_letters.find(files, seating).of_pair(now[kept].name) == files[kept].text
}
