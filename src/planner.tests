import random
import ./drafts { Draft, Score }
import ./plans { Course }
import ./samples { Member, Mix, after_a_hall, club_of, draw_members, history_of, plain_club }

// A slow model of the spec, which tries every way to choose the hosts and seat the guests. The
// courses don't depend on each other once the hosts are chosen, since meeting twice is allowed.

fn is_good_table(members: [Member], host: Size, guests: [Size]) -> Bool {
  seated = guests + [host]
  not guests.is_empty()
    and 2 * seated.size <= 8 + members[host].spare_seats
    and not (members[host].cats == :has_one
      and guests.any(guest => members[guest].cats == :allergic))
    and not (seated.any(pair => members[pair].speaks == :english)
      and seated.any(pair => members[pair].speaks == :dutch))
    and not seated.any(
      owner => members[owner].dogs is :has_one | :has_one_but_allergic
        and seated.any(
          pair => pair != owner and members[pair].dogs is :allergic | :has_one_but_allergic
        )
    )
}

// `host_bits` has a bit for each pair that cooks this course.
fn can_serve_course(members: [Member], host_bits: Int) -> Bool {
  everyone = List.filled_by(members.size, pair => Size(pair))
  hosts = everyone.filter(pair => ((host_bits >> pair) & 1) == 1)
  guests = everyone.filter(pair => not hosts.has(pair))
  if hosts.is_empty() or guests.size < hosts.size { return false }
  for seating in 0..hosts.size.pow(guests.size) {
    var tables = hosts.map(_ => List<Size>())
    for place, guest in guests {
      tables[seating / hosts.size.pow(place) % hosts.size].push(guest)
    }

    if every at in 0..hosts.size { is_good_table(members, hosts[at], tables[at]) } { return true }
  }

  false
}

fn has_a_plan(members: [Member]) -> Bool {
  all_bits = (1 << members.size) - 1
  servable = List.filled_by(all_bits + 1, bits => can_serve_course(members, bits))
  for starter in 0..=all_bits {
    if not servable[starter] { continue }
    for main in 0..=all_bits {
      if (starter & main) == 0 and servable[main] and servable[all_bits - starter - main] {
        return true
      }
    }
  }

  false
}

fn finds_a_plan(members: [Member]) -> Bool {
  _ = make_plan(club_of(members), 1, 10) catch _ { return false }
  true
}

test "a small club gets a plan exactly when one exists" {
  set_time_limit(120s)
  var rng = random.new(1), possible = 0
  mix = Mix { spare_seats: (-4, 4), has_met_anyone: true }
  for round in 0..210 {
    members = draw_members(2 + round % 7, mix, edit rng)
    expected = has_a_plan(members)
    expect finds_a_plan(members) == expected
    possible += Int(expected)
  }

  expect 40 < possible < 170  // Both answers have to be common for this to be much of a test.
}

test "a small club with assistance dogs gets a plan exactly when one exists" {
  set_time_limit(120s)
  var rng = random.new(1), possible = 0
  mix = Mix { both_languages: 1.0, dogs: 0.45, spare_seats: (-2, 4) }
  for round in 0..90 {
    members = draw_members(3 + round % 6, mix, edit rng)
    expected = has_a_plan(members)
    expect finds_a_plan(members) == expected
    possible += Int(expected)
  }

  expect 20 < possible < 70  // Both answers have to be common for this to be much of a test.
}

test "one hall can serve a whole course, so that the other courses have enough hosts" {
  var club = plain_club(9)
  for edit pair in club { pair.seats = 4 }
  club[0].seats = 18
  club[1].seats = 6
  club[2].seats = 6
  expect make_plan(club, 1, 10).guests(0).size == 8
}

test "a failed search says what was in the way, and doesn't say that no plan is possible" {
  // The Thai speakers need a table of four at two of their courses.
  var club = plain_club(12)
  for edit pair in club[..4] { (pair.languages, pair.seats) = (["Thai"], 6) }
  _ = make_plan(club, 1, 2) catch e {
    expect e.reason.starts_with("no plan was found. In the closest try, ")
    return
  }

  panic("there's no plan for this club")
}

test "a fault names the pair to ask about it" {
  club = plain_club(3)
  expect describe(:unsafe_home(1, 2), club) == "P1 had to visit an animal at the home of P2"
  expect describe(:dog_at_table(1, 2), club)
    == "P1 had to share a table with the assistance dog of P2"
  expect describe(:no_guests(1), club) == "P1 had no guests"
  expect describe(:too_few_seats(2), club) == "P2 had too few seats"
  expect describe(:no_shared_language(1), club) == "the table of P1 had no shared language"
}

test "in a large club with two places to spare, a cancellation moves just its guests" {
  // Nobody meets twice when the three courses' cooks are shifted against each other like this.
  var routes = List<Route>()
  for pair in 0..300 {
    (at, turn) = (pair / 3, pair % 3)
    routes.push(Route {
      starter: 3 * at,
      main: 3 * ((at + turn + 99) % 100) + 1,
      dessert: 3 * ((at + 2 * turn + 96) % 100) + 2,
    })
  }

  var club = plain_club(299)
  for position, edit pair in club {
    pair.seats = if position is 50 | 152 { 8 } else { 6 }
  }

  history = history_of(plain_club(300), routes, club)
  plan = revise(club, history, each(1, 2), 1)
  expect Draft.new(club, plan.routes, history.routes).score
    is Score { new_cooks: 0, repeats: 0, moves: 2, .. }
}

// A slow model of the order that a revision chooses by, as far as the table sizes.
fn rank(routes: [Route], history: History) -> (Int, Int, Int, Int) {
  var new_cooks = 0, repeats = 0, moved = 0, unevenness = 0
  for pair, route in routes {
    cooked = route.course_cooked(pair)
    unevenness += (routes.count(other => other.host(cooked) == pair) - 3).pow(2)
    for other in routes[..pair] {
      repeats += max(Course.all.count(course => other.host(course) == route.host(course)) - 1, 0)
    }

    before = history.routes[pair] else continue
    new_cooks += Int(before.host(cooked) != pair)
    moved += Course.all.count(course => before.host(course) != route.host(course))
  }

  (new_cooks, repeats, moved, unevenness)
}

// Returns the rank of the best plan that begins with these routes, by trying every one.
fn best_rank(
  club: [Pair],
  history: History,
  cooks: [List<Size>; 3],
  edit routes: List<Route>,
) -> (Int, Int, Int, Int)? {
  pair = routes.size
  if pair == club.size {
    return checked(club, routes).map(plan => rank(plan.routes, history))
  }

  options = cooks.map(hosts => if hosts.has(pair) { [pair] } else { hosts })
  var ranks = List<(Int, Int, Int, Int)>()
  for starter in options[0] {
    for main in options[1] {
      for dessert in options[2] {
        routes.push(Route { starter, main, dessert })
        if best_rank(club, history, cooks, edit routes) is some(found) { ranks.push(found) }
        routes.truncate(pair)
      }
    }
  }

  ranks.min()
}

fn best_possible_rank(club: [Pair], history: History) -> (Int, Int, Int, Int)? {
  var ranks = List<(Int, Int, Int, Int)>()
  for sharing in 0..3.pow(club.size) {
    var cooks = [List<Size>(), List<Size>(), List<Size>()], routes = List<Route>()
    for pair in 0..club.size { cooks[sharing / 3.pow(pair) % 3].push(pair) }
    if best_rank(club, history, cooks, edit routes) is some(found) { ranks.push(found) }
  }

  ranks.min()
}

test "a small club gets the best revision there is, or keeps a seating that still holds" {
  set_time_limit(120s)
  var rng = random.new(1), searched = 0
  mix = Mix { both_languages: 0.7, no_cats: 0.6, spare_seats: (-3, 4) }
  for round in 0..40 {
    var old_club = plain_club(4 + round % 3)
    for edit pair in old_club { pair.seats = 10 }
    var club = club_of(draw_members(7, mix, edit rng))
    club.truncate(if round % 2 == 0 { 7 } else { old_club.size })
    rng.shuffle(edit club)
    club.truncate(if round % 10 == 8 { 6 } else { 5 })

    history = history_of(old_club, make_plan(old_club, round, 1).routes, club)
    found = some(revise(club, history, 1, 3)) catch _ { none }
    if history.same_routes() is some(routes) and checked(club, routes) is not none {
      expect found?.routes == routes
    } else {
      expect found.map(plan => rank(plan.routes, history)) == best_possible_rank(club, history)
      searched += Int(found is not none)
    }
  }

  expect searched > 20
}

test "a seating that still holds is kept, though a move would spare a repeat" {
  var routes = samples.nine_routes()
  (routes[1].starter, routes[4].starter) = (3, 0)
  club = plain_club(9)
  history = history_of(club, routes, club)
  expect rank(routes, history).1 > 0 and revise(club, history, each(1, 2), 1).routes == routes
}

test "a revision finds a plan whenever a fresh run does, even with the least effort" {
  set_time_limit(120s)
  var rng = random.new(2), possible = 0
  old_routes = make_plan(plain_club(12), 1, 1).routes
  for seed in 0..40 {
    club = club_of(draw_members(8 + seed % 8, Mix { spare_seats: (-3, 0) }, edit rng))
    _ = make_plan(club, seed, 1) catch _ { continue }
    _ = revise(club, history_of(plain_club(12), old_routes, club), seed, 1)
    possible += 1
  }

  expect possible > 10
}

test "pairs who join get the tables and the short journeys that a fresh plan would give them" {
  var club = plain_club(24)
  for position, edit pair in club {
    (pair.name, pair.home.longitude) = ("Q{position}", F64(position % 2))
  }

  history = history_of(plain_club(9), samples.nine_routes(), club)
  plan = revise(club, history, 1, 20)
  expect rank(plan.routes, history) == (0, 0, 0, 0)

  // The two towns are over 100 km apart, and each can fill a dinner.
  for pair in 0..24 { expect plan.journeys(pair).all(km => km < 30.0) }
}

// There's no time limit of its own here, so stet fails a run that takes far more steps than usual.
test "whatever keeps a hall's guests apart, the least effort gives a revision soon" {
  var rng = random.new(each(0..12))
  per_table = rng.between(2, 3)
  count = per_table * rng.between(6, 9)
  var club = plain_club(3 * count)
  for edit pair in club { pair.languages = ["English", "French", "Thai"] }

  // The other starters have just enough places between them.
  for at, edit host in club[count..2 * count] {
    host.seats = if at < count / per_table { 4 + 2 * per_table } else { 4 }
  }

  has_dogs = rng.chance(0.5)
  kinds = rng.between(2, 3)
  for edit guest in club[..count] {
    kind = rng.below(kinds)
    if has_dogs {
      guest.has_assistance_dog = kind == 0
      if kind == 1 { guest.avoids = [:dog] }
    } else {
      guest.languages = [guest.languages[kind]]
    }
  }

  expect revise(club, after_a_hall(count), 1, 1).pairs == club
}
