import ./meetings
import ./plans { Plan }
import ./samples { plain_club }

fn plan_for(club: [Pair], effort: Effort = 5) -> Plan {
  Plan.check(club, best_routes(club, 1, effort))
}

// Returns how many tables have each number of pairs, from none to five.
fn table_counts(plan: Plan) -> [Int; 6] {
  var counts = [0; 6]
  for host, route in plan.routes {
    course = route.course_cooked(host)
    counts[plan.routes.count(other => other.host(course) == host)] += 1
  }

  counts
}

test "from nine pairs up, nobody meets twice and few tables are odd" {
  size = each(9, 12, 13, 14, 15, 16, 17, 31)
  plan = plan_for(plain_club(size))
  expect meetings.repeats(plan).is_empty()
  expect table_counts(plan)
    == if size % 3 == 0 { [0, 0, 0, size, 0, 0] } else { [0, 0, 2, size - 4, 2, 0] }
}

test "the larger tables go to the only homes that can seat them" {
  var club = plain_club(each(19, 20))
  for edit pair in club[2..] { pair.seats = 6 }
  expect table_counts(plan_for(club))[4] == 2
}

test "a language that only three pairs speak keeps them together, at the cost of repeats" {
  var club = plain_club(12)
  for edit pair in club[..3] { pair.languages = ["Thai"] }
  expect meetings.repeats(plan_for(club)).size == 3
}

test "a second dinner brings nobody together again" {
  var club = plain_club(21)
  first = plan_for(club)
  for pair, route in first.routes {
    for other in 0..pair {
      if meetings.times_together(route, first.routes[other]) > 0 {
        club[pair].met_last_time.push(other)
      }
    }
  }

  second = plan_for(club)
  expect meetings.repeats(second).is_empty() and meetings.reunions(second).is_empty()
}

test "the seed alone decides the plan" {
  club = plain_club(12)
  expect best_routes(club, 7, 1) == best_routes(club, 7, 1)
  expect best_routes(club, 7, 1) != best_routes(club, 8, 1)
}
