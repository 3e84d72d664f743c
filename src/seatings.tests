import ./overview
import ./pairs { Pair }
import ./plans { Plan }
import ./roster
import ./samples { headings, nine_routes, plain_club }

fn page_of(club: [Pair]) -> Text { overview.page(Plan.check(club, nine_routes())) }

fn expect_to_read_back(club: [Pair]) {
  seating = read(page_of(club))
  hosts: List<Size> = [0, 3, 7, 1, 6, 8, 2, 4, 5]
  expect seating.names.all == hosts.map(host => club[host].name) and seating.club_size == 9
  for position, route in seating.routes {
    for course in Course.all {
      expect hosts[route.host(course)] == nine_routes()[hosts[position]].host(course)
    }
  }
}

test "a pair may be called after any part of the page" {
  var club = plain_club(9)
  club[each(0..9)].name = each(
    "Hosts",
    "Guests",
    "Hosts Guests People Language",
    "Main course",
    "Dessert",
    "Changes",
    "none",
    "6",
    "P1 with P2 (main)",
    "Left: A, B",
    "李 & 王",
    "\u{301}",
    "👩\u{200d}🍳",
    "é".repeat(200),
  )
  expect_to_read_back(club)
}

test "every name that a spreadsheet can give is read back" (written: Text) {
  file = "{headings}\n\"{written.replace("\"", "\"\"")}\",0,0,6,English,,,,"
  name = roster.read(file).pairs[0].name catch _ { return }
  var club = plain_club(9)
  for position, edit pair in club {
    pair.name = if position == 0 { name } else { "{name} {position}" }
  }

  expect_to_read_back(club)
}

test "line endings, a byte order mark and what follows the tables don't matter" {
  page = page_of(plain_club(9))
  expect read("\u{feff}{page.replace("\n", " \r\n")}") == read(page)
  expect read("{page}\nChanges\n  Left: none\n") == read(page)
}

fn reason_against(page: Str) -> Text? {
  _ = read(page) catch e { return e.reason }
  none
}

test "a page has to give each pair one course to cook, and one seat at every course" {
  page = page_of(plain_club(9))
  expect reason_against(page.replace("P1; P2", "P1")) == "\"P2\" has 0 seats for the starter"
  expect reason_against(page.replace("P1; P2", "P1; P2; p4"))
    == "\"P4\" has 2 seats for the starter"
  expect reason_against(page.replace("P1; P2", "P0; P1; P2"))
    == "\"P0\" has 2 seats for the starter"
  expect reason_against(page.replace("P1; P2", "P1; P2; P9")) == "\"P9\" has no course to cook"
  expect reason_against(page.replace("\n  P5 ", "\n  P0 ")) == "\"P0\" cooks more than once"
  expect reason_against(page + page) == "\"P0\" cooks more than once"
}

test "other text isn't a page" {
  expect reason_against(each("", "Book the hall")) == "it doesn't begin as an organizer's page does"
  expect reason_against("Progressive dinner for 9 pairs\n") == "it has no tables"
  expect reason_against(page_of(plain_club(9)).replace("P1; P2", ""))
    == "line 5 isn't a table's hosts, guests, people and language"
}

test "a page that's cut short anywhere is refused, or has the whole seating" {
  page = page_of(plain_club(9))
  for size in 0..page.size {
    if reason_against(page[..size]) is none { expect read(page[..size]) == read(page) }
  }
}
