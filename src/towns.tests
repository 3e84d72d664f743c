import random
import ./meetings
import ./places { Place }
import ./planner { make_plan }
import ./plans { Plan }
import ./samples { longest_journey, plain_club }

// Each entry is a number of pairs in one building, and how many km north it is.
fn sizes_found(buildings: [(Size, F64)]) -> List<Int> {
  var club = List<Pair>()
  for (size, km) in buildings {
    for pair in plain_club(size) {
      club.push(Pair { ..pair, home: Place { latitude: km / 111.2, longitude: 0.0 } })
    }
  }

  find(club, 5.0).map(town => town.size)
}

test sizes_found {
  [(3, 0.0)]                                  => [3]
  [(3, 0.0), (3, 100.0)]                      => [6]
  [(12, 0.0), (9, 4.0), (9, 8.0)]             => [30]
  [(12, 0.0), (9, 6.0), (15, 5000.0)]         => [9, 12, 15]
  [(1, 0.0), (11, 7.0), (7, 30.0), (2, 40.0)] => [9, 12]
  [(4, 0.0), (4, 6.0), (4, 12.0), (9, 30.0)]  => [9, 12]
  [(13, 0.0), (12, 50.0)]                     => [12, 13]
  [(13, 0.0), (15, 50.0), (14, 100.0)]        => [15, 27]
}

test "even the search over the whole club keeps two towns of 12 pairs apart" {
  var club = plain_club(24)
  for position, edit pair in club { pair.home.longitude = F64(position % 2) }
  plan = Plan.check(club, search.propose_afresh(club, 1, 20).routes)
  expect meetings.repeats(plan).is_empty() and longest_journey(plan) < 30.0
}

// Returns a plain club in towns of these sizes, which are 55 km apart and about 1 km across.
fn club_in_towns(sizes: [Size]) -> List<Pair> {
  var club = List<Pair>()
  for town, size in sizes {
    for at, pair in plain_club(size) {
      home = Place {
        latitude: 52.5 - 0.5 * F64(town) + 0.002 * F64(at % 6),
        longitude: 5.0 + 0.003 * F64(at / 6),
      }

      club.push(Pair { ..pair, name: "P{club.size}", home })
    }
  }

  club
}

test "two towns of 15 pairs with seats to spare don't travel to each other" {
  expect longest_journey(make_plan(club_in_towns([15, 15]), each(1, 2, 3), 10)) < 1.0
}

test "towns of 13 and 14 pairs mix, so that every table has three" {
  plan = make_plan(club_in_towns([13, 14]), 1, 10)
  expect longest_journey(plan) > 50.0
  expect Draft.new(plan.pairs, plan.routes).score is Score { repeats: 0, unevenness: 0, .. }
}

test "a pair that needs the other town's language is still sent there" {
  var club = club_in_towns([12, 12])
  club[0].languages = ["Thai"]
  for edit pair in club[12..] { pair.languages.push("Thai") }
  expect make_plan(club, 1, 5).guests(0).all(guest => guest >= 12)
}

test "a town stays together though it has two parts, and apart from one that it nearly touches" {
  var spread = club_in_towns([21, 21]), close = club_in_towns([15, 15])
  for position, edit pair in spread {
    pair.home.longitude += if position % 21 < 10 { 0.1 } else { 0.0 }
  }

  for edit pair in close[15..] { pair.home.latitude += 0.4 }
  seed = each(1, 2, 3)
  expect longest_journey(make_plan(spread, seed, 2)) < 9.0
  expect longest_journey(make_plan(close, seed, 2)) < 2.0
}

// Returns these pairs as the spreadsheet for their own dinner would have them. This doesn't use
// `club_of`, or a slip there would be on both sides of the comparison.
fn club_of_just(members: [Size], club: [Pair]) -> List<Pair> {
  members.map(member => Pair {
    ..club[member],
    met_last_time: club[member].met_last_time.filter_map(other => members.find(other)),
  })
}

fn score_of(plan: Plan) -> Score { Draft.new(plan.pairs, plan.routes).score }

test "nobody leaves their town if each town does as well alone, and no plan gets worse" {
  set_time_limit(120s)
  var rng = random.new(1), stayed = 0
  for seed in 0..30 {
    // The towns are in a row, at least 15 km apart, and the spreadsheet has them in any order.
    var town_of = List<Size>(), latitudes: List<F64> = [52.0]
    town_count = rng.between(2, 3)
    for town in 0..town_count {
      town_of += List.filled(3 * rng.between(3, 7), Size(town))
      latitudes.push(latitudes[town] + 0.14 + rng.float().powi(4))
    }

    rng.shuffle(edit town_of)
    everyone = List.filled_by(town_of.size, pair => Size(pair))
    towns = List.filled_by(town_count, town => everyone.filter(pair => town_of[pair] == town))
    var club = plain_club(town_of.size)
    for position, edit pair in club {
      pair.home.latitude = latitudes[town_of[position]] + 0.03 * rng.float()
      pair.home.longitude = 0.05 * rng.float()
      pair.seats = rng.between(6, 10)
      pair.met_last_time =
        rng.sample(towns[town_of[position]], seed % 3).filter(other => other != position)
    }

    var alone = Score {}
    for town in towns {
      alone.add(score_of(make_plan(club_of_just(town, club), seed, 2)), 1)
    }

    plan = make_plan(club, seed, 2)
    expect score_of(plan) <= Draft.new(club, search.propose_afresh(club, seed, 2).routes).score
    if Score { ..score_of(plan), travel: 0 } < Score { ..alone, travel: 0 } { continue }

    stayed += 1
    leavers = everyone.filter(
      pair => Course.all.any(course => town_of[plan.routes[pair].host(course)] != town_of[pair])
    )
    expect (seed, leavers) == (seed, [])
  }

  expect 10 < stayed < 28  // Both answers have to be common for this to be much of a test.
}
