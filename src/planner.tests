import random
import ./drafts { Draft, Score }
import ./samples { Cats, Member, Spare, Speaks, club_of, history_of, plain_club }

// A slow model of the spec, which tries every way to choose the hosts and seat the guests. The
// courses don't depend on each other once the hosts are chosen, since meeting twice is allowed.

fn is_good_table(members: [Member], host: Size, guests: [Size]) -> Bool {
  seated = guests + [host]
  not guests.is_empty()
    and 2 * seated.size <= 8 + members[host].spare_seats
    and not (members[host].cats == :has_one
      and guests.any(guest => members[guest].cats == :allergic))
    and not (seated.any(pair => members[pair].speaks == :english)
      and seated.any(pair => members[pair].speaks == :dutch))
}

// `host_bits` has a bit for each pair that cooks this course.
fn can_serve_course(members: [Member], host_bits: Int) -> Bool {
  everyone = List.filled_by(members.size, pair => Size(pair))
  hosts = everyone.filter(pair => ((host_bits >> pair) & 1) == 1)
  guests = everyone.filter(pair => not hosts.has(pair))
  if hosts.is_empty() or guests.size < hosts.size { return false }
  for seating in 0..hosts.size.pow(guests.size) {
    var tables = hosts.map(_ => List<Size>())
    for place, guest in guests {
      tables[seating / hosts.size.pow(place) % hosts.size].push(guest)
    }

    if every at in 0..hosts.size { is_good_table(members, hosts[at], tables[at]) } { return true }
  }

  false
}

fn has_a_plan(members: [Member]) -> Bool {
  all_bits = (1 << members.size) - 1
  servable = List.filled_by(all_bits + 1, bits => can_serve_course(members, bits))
  for starter in 0..=all_bits {
    if not servable[starter] { continue }
    for main in 0..=all_bits {
      if (starter & main) == 0 and servable[main] and servable[all_bits - starter - main] {
        return true
      }
    }
  }

  false
}

fn finds_a_plan(members: [Member]) -> Bool {
  _ = make_plan(club_of(members), 1, 10) catch _ { return false }
  true
}

test "a small club gets a plan exactly when one exists" {
  set_time_limit(120s)
  var rng = random.new(1), possible = 0
  for round in 0..210 {
    members = List.filled_by(2 + round % 7, _ => Member {
      speaks: Speaks.all[rng.below(3)],
      cats: Cats.all[rng.below(3)],
      spare_seats: Spare(rng.between(-4, 4)),
      met: u8(rng.below(8)),
    })

    expected = has_a_plan(members)
    expect finds_a_plan(members) == expected
    possible += Int(expected)
  }

  expect 40 < possible < 170  // Both answers have to be common for this to be much of a test.
}

test "one hall can serve a whole course, so that the other courses have enough hosts" {
  var club = plain_club(9)
  for edit pair in club { pair.seats = 4 }
  club[0].seats = 18
  club[1].seats = 6
  club[2].seats = 6
  expect make_plan(club, 1, 10).guests(0).size == 8
}

test "a failed search says what was in the way, and doesn't say that no plan is possible" {
  // The Thai speakers need a table of four at two of their courses.
  var club = plain_club(12)
  for edit pair in club[..4] { (pair.languages, pair.seats) = (["Thai"], 6) }
  _ = make_plan(club, 1, 2) catch e {
    expect e.reason.starts_with("no plan was found. In the closest try, ")
    return
  }

  panic("there's no plan for this club")
}

test "a fault names the pair to ask about it" {
  club = plain_club(3)
  expect describe(:unsafe_home(1, 2), club) == "P1 had to visit an animal at the home of P2"
  expect describe(:no_guests(1), club) == "P1 had no guests"
  expect describe(:too_few_seats(2), club) == "P2 had too few seats"
  expect describe(:no_shared_language(1), club) == "the table of P1 had no shared language"
}

test "in a large club with two places to spare, a cancellation moves just its guests" {
  // Nobody meets twice when the three courses' cooks are shifted against each other like this.
  var routes = List<Route>()
  for pair in 0..300 {
    (at, turn) = (pair / 3, pair % 3)
    routes.push(Route {
      starter: 3 * at,
      main: 3 * ((at + turn + 99) % 100) + 1,
      dessert: 3 * ((at + 2 * turn + 96) % 100) + 2,
    })
  }

  var club = plain_club(299)
  for position, edit pair in club {
    pair.seats = if position is 50 | 152 { 8 } else { 6 }
  }

  history = history_of(plain_club(300), routes, club)
  plan = revise(club, history, each(1, 2), 1)
  expect Draft.new(club, plan.routes, history.routes).score
    is Score { new_cooks: 0, repeats: 0, moves: 2, .. }
}
