// Reads who sat where from an organizer's page that an earlier run saved.
import ./page_names { PageNames }
import ./plans { Course, Route }

// A pair is identified by its position in `names`, which has the page's hosts from the top.
pub type Seating {
  pub readonly names: PageNames,
  pub readonly routes: List<Route>,
  pub readonly club_size: Int,  // This is from the page's title. The letters are numbered up to it.
}
  claim @routes.size == @names.all.size
  claim every route in @routes {
    every course: Course { route.host(course) < @names.all.size }
  }

pub data BadPage { reason: Text }

data Table { course: Course, host: Text, guests: List<Text> }

// The columns are at least two spaces apart, and no name has two spaces in a row, or a semicolon.
fn cells_of(line: Str) -> List<Str> {
  line.split_text("  ").map(cell => cell.trim()).filter(cell => not cell.is_empty())
}

// A pair may be called anything, but its name never starts a line, and a table's row is indented.
fn read_tables(lines: [Str]) -> List<Table> {
  var tables = List<Table>(), section: Course? = none
  for index, line in lines {
    if line.is_blank() or not line.starts_with(" ") {
      section = Course.all.first_where(course => course.title == line.trim())
      continue
    }

    course = section else continue
    cells = cells_of(line)
    if cells == ["Hosts", "Guests", "People", "Language"] { continue }
    if cells.size != 4 or cells[2].to_u64() is none {
      fail BadPage { reason: "line {index + 1} isn't a table's hosts, guests, people and language" }
    }

    guests = cells[1].split(';').map(guest => "{guest.trim()}")
    tables.push(Table { course, host: cells[0], guests })
  }

  tables
}

fn read_club_size(lines: [Str]) -> Int? {
  rest = try (try lines.first()).trim().strip_prefix("Progressive dinner for ")
  (try rest.strip_suffix(" pairs")).to_int()
}

spec fn are_below(seats: [[List<Size>; 3]], limit: Int) -> Bool {
  every of_pair in seats {
    every hosts in of_pair {
      every host in hosts { host < limit }
    }
  }
}

// Returns the hosts at whose tables each pair sits, for each course.
fn seats_at(tables: [Table], hosts: PageNames) -> List<[List<Size>; 3]> {
  claim if succeeds {
    result.size == tables.size and are_below(result, tables.size)
  }

  var seats = tables.map(_ => [List<Size>(), List<Size>(), List<Size>()])
  for host, table in tables {
    for name in [table.host] + table.guests {
      pair = hosts.find(name) else fail BadPage { reason: "\"{name}\" has no course to cook" }
      seats[pair][Int(table.course)].push(host)
    }
  }

  seats
}

fn only_seat(hosts: [Size], name: Str, course: Course) -> Size {
  [host] = hosts
    else fail BadPage { reason: "\"{name}\" has {hosts.size} seats for the {course.name}" }
  host
}

pub fn read(page: Str) -> Seating {
  lines = page.lines()
  club_size = read_club_size(lines)
    else fail BadPage { reason: "it doesn't begin as an organizer's page does" }
  tables = read_tables(lines)
  if tables.is_empty() { fail BadPage { reason: "it has no tables" } }

  hosts = PageNames(tables.map(table => table.host)) catch repeated {
    fail BadPage { reason: "\"{repeated.name}\" cooks more than once" }
  }

  var routes = List<Route>()
  for pair, seats in seats_at(tables, hosts) {
    routes.push(Route {
      starter: only_seat(seats[0], tables[pair].host, :starter),
      main: only_seat(seats[1], tables[pair].host, :main),
      dessert: only_seat(seats[2], tables[pair].host, :dessert),
    })
  }

  Seating { names: hosts, routes, club_size }
}
