import ./overview
import ./plans { Plan }
import ./samples { nine_routes, plain_club }

// Several of these pairs have the same file name, apart from its number.
fn saved_plan() -> Plan {
  var club = plain_club(9)
  for pair, name in ["A & B", "A + B", "???", "!!!", "Zoë", "7", "plan"] { club[pair].name = name }
  Plan.check(club, nine_routes())
}

fn saved_files() -> List<File> {
  plan = saved_plan()
  List.filled_by(9, pair => File {
    name: letters.file_name(plan, pair),
    text: letters.letter(plan, pair),
  })
}

// Returns each pair's letter, in the spreadsheet's order.
fn found_in(files: [File]) -> List<Text?> {
  found = find(files, seatings.read(overview.page(saved_plan())))
  saved_plan().pairs.map(pair => found.of_pair(pair.name))
}

fn all_letters() -> List<Text?> { saved_files().map(file => some(file.text)) }

test "every pair's letter is found, however the disk encodes its name" {
  var files = saved_files()
  files[4].name = each("5-zoë.txt", "5-zoe\u{308}.txt")
  expect found_in(files) == all_letters()
}

test "a letter that's missing, or isn't one, is never made up for by another pair's" {
  pair = each(0..9)
  var files = saved_files(), expected = all_letters()
  if each(true, false) { _ = files.remove(pair) } else { files[pair].text = "" }
  expected[pair] = none
  expect found_in(files) == expected
}

test "a copy of a letter is a stray, whether or not the letter is there" {
  name = each("5-zoë copy.txt", "5-zoë.txt.bak", "zoë.txt", "05-zoë.txt", "0-zoë.txt", "10-zoë.txt")
  var files = saved_files() + [File { name, text: saved_files()[4].text + "P.S." }]
  expect found_in(files) == all_letters()

  _ = files.remove(4)
  expect found_in(files)[4] is none
}

test "a letter from another plan is told by its number, or else neither is trusted" {
  var files = [File { name: "2-zoë.txt", text: "Itinerary for Zoë\n" }] + saved_files()
  expect found_in(files) == all_letters()

  files.retain(file => file.name != "2-a-b.txt")
  expect found_in(files)[4] is none
}
