import random
import ./history { OldRoute }
import ./meetings
import ./plans { Plan }
import ./samples { Mix, after_a_hall, club_of, draw_members, history_of, plain_club }
import ./search

fn is_plan_without_repeats(club: [Pair], routes: [Route]) -> Bool {
  meetings.repeats(Plan.check(club, routes)).is_empty() catch _ { false }
}

// A slow model, which tries every home for each seat that has lost its host.
fn can_be_reseated(club: [Pair], old_routes: [OldRoute?], take routes: List<Route>) -> Bool {
  if routes.size == club.size { return is_plan_without_repeats(club, routes) }
  before = old_routes[routes.size] else panic("nobody has joined")
  for home in 0..if before.hosts.has(none) { club.size } else { 1 } {
    [starter, main, dessert] =
      before.hosts.map(host => host else Size(home)) else panic("there are three courses")
    if can_be_reseated(club, old_routes, routes + [Route { starter, main, dessert }]) {
      return true
    }
  }

  false
}

test "a cancellation's guests are reseated exactly when trying every way finds one" {
  dogs = each(0.0, 0.15)
  mix = Mix {
    both_languages: 0.85,
    english: 0.7,
    no_cats: 0.8,
    dogs,
    six_seats: 0.15,
    spare_seats: (0, 2),
  }

  var rng = random.new(1), possible = 0
  for size in [12, 14, 15, 18] {
    routes = search.propose_afresh(plain_club(size), 1, 2).routes
    for _ in 0..60 {
      var club = club_of(draw_members(size, mix, edit rng))
      _ = club.remove(rng.below(size))
      history = history_of(plain_club(size), routes, club)
      found = reseat_guests(club, history, 1)
      expect (found is not none) == can_be_reseated(club, history.routes, [])
      reseated = found else continue
      possible += 1
      expect is_plan_without_repeats(club, reseated)
      for pair, route in reseated {
        for course in Course.all {
          if history.routes[pair]?.host(course) is some(host) { expect route.host(course) == host }
        }
      }
    }
  }

  expect 40 < possible < 200  // Both answers have to be common for this to be much of a test.
}

test "a hall's guests fill the last places, and one place too few is seen at once" {
  var club = plain_club(90)
  for edit pair in club { pair.seats = 6 }
  routes = reseat_guests(club, after_a_hall(30), 200) else panic("there's a place for each")
  expect is_plan_without_repeats(club, routes)

  club[30].seats = 4
  expect reseat_guests(club, after_a_hall(30), 200) is none
}

test "guests who meet at another course get a table each, or it's seen at once that they can't" {
  var club = plain_club(90), history = after_a_hall(30)
  for edit pair in club { pair.seats = 100 }

  // These 28 meet P59 and P60 at the main course, which leaves them 28 of the starters. Those two
  // have dessert at P1 and P5.
  for guest in 0..30 {
    if guest is not 1 | 5 {
      history.routes[guest] = OldRoute { hosts: [none, 60, guest] }
    }
  }

  expect reseat_guests(club, history, 200) is not none

  club[40].seats = 4
  expect reseat_guests(club, history, 200) is none
}

test "four guests are settled with the least effort, just as with the most" {
  var rng = random.new(1), history = after_a_hall(12), possible = 0
  for guest in 4..12 {
    history.routes[guest] = OldRoute { hosts: [12 + (guest + 3) % 12, 24 + guest, guest] }
  }

  for _ in 0..200 {
    var club = plain_club(36)
    for edit pair in club { pair.languages = ["English", "French", "Thai"] }
    for edit guest in club[..4] {
      guest.languages = rng.sample(guest.languages, rng.between(1, 2))
    }

    for at, edit host in club[12..24] {
      host.seats = (if 3 <= at < 7 { 4 } else { 6 }) + if rng.chance(0.2) { 4 } else { 0 }
    }

    found = reseat_guests(club, history, 1)
    expect found == reseat_guests(club, history, 1_000_000)
    possible += Int(found is not none)
  }

  expect 40 < possible < 160  // Both answers have to be common for this to be much of a test.
}
