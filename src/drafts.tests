import ./samples { Member, club_of, nine_routes, plain_club }

const size = 6

type Position = Int where 0 <= it < size

type Step =
  | seat(pair: Position, course: Course, host: Position)
  | keep
  | undo
  | try_seat(pair: Position, course: Course, host: Position)

// Works out the score from nothing, a table and a meeting at a time.
fn slow_score(pairs: [Pair], routes: [Route], old_routes: [OldRoute?]) -> Score {
  var score = Score {}
  everyone = List.filled_by(pairs.size, pair => pair)
  for host, home in pairs {
    for course in Course.all {
      seated = everyone.filter(pair => routes[pair].host(course) == host)
      if seated.is_empty() { continue }
      score.unevenness += (seated.size - 3).pow(2)
      score.faults += Int(seated.size == 1) + max(seated.size - home.seats / 2, 0)
      score.faults += seated.count(pair => pair != host and home.is_unsafe_for(pairs[pair]))
      left_out = home.languages.map(
        language => seated.count(pair => not pairs[pair].languages.has(language))
      )
      score.faults += left_out.min() else panic("a pair has a language")
    }
  }

  for pair, route in routes {
    stops =
      [pair, route.starter, route.main, route.dessert, pair].map(stop => pairs[stop].home.point())
    for leg in 0..4 { score.travel += stops[leg].squared_distance(stops[leg + 1]) }
  }

  for pair, known in old_routes {
    before = known else continue
    for course in Course.all {
      score.moves += Int(before.host(course) != routes[pair].host(course))
      score.new_cooks += Int(before.host(course) == pair and routes[pair].host(course) != pair)
    }
  }

  for first in everyone {
    for second in 0..first {
      times = Course.all.count(course => routes[first].host(course) == routes[second].host(course))
      if times == 0 { continue }
      score.repeats += times - 1
      if [(first, second), (second, first)].any(
        ((owner, other)) => pairs[owner].has_assistance_dog and pairs[other].avoids.has(:dog)
      ) {
        score.faults += times
      }

      score.reunions += Int(
        pairs[first].met_last_time.has(second) or pairs[second].met_last_time.has(first)
      )
    }
  }

  score
}

test "a perfect seating scores only its travel" {
  score = Draft.new(plain_club(9), nine_routes()).score
  expect score == Score { travel: score.travel }
}

test "the running score is the one worked out from nothing" (
  members: [Member; size],
  steps: List<Step>,
  old_hosts: [[Position?; 3]?; size]?,
) {
  club = club_of(members)
  var kept = List.filled(size, Route { starter: 0, main: 1, dessert: 2 })
  var old_routes = List<OldRoute?>()
  if old_hosts is some(all) {
    for known in all {
      old_routes.push(known.map(hosts => OldRoute { hosts: [hosts[0], hosts[1], hosts[2]] }))
    }
  }

  var draft = Draft.new(club, kept, old_routes)
  for step in steps {
    match step {
      :seat(pair, course, host) => {
        draft.seat(pair, course, host)
        expect draft.routes[pair].host(course) == host and draft.seated(course, host).has(pair)
      }
      :try_seat(pair, course, host) => {
        before = copy draft.routes
        mark = draft.mark()
        draft.seat(pair, course, host)
        draft.undo_to(mark)
        expect draft.routes == before
      }
      :keep => {
        draft.keep()
        kept = draft.routes
      }
      :undo => {
        draft.undo()
        expect draft.routes == kept
      }
    }

    expect draft.score == slow_score(club, draft.routes, old_routes)
  }
}

test "a revision puts cooks before repeats, and repeats before moves, and moves before the rest" {
  worst_first = [
    Score { faults: 1 },
    Score { new_cooks: 9 },
    Score { repeats: 99 },
    Score { moves: 999 },
    Score { unevenness: 9999, reunions: 9999, travel: 9999 },
  ]
  expect worst_first.reversed().is_sorted()
}
