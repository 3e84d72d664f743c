import ./meetings
import ./plans { Plan }
import ./samples { longest_journey, plain_club }

fn plan_for(club: [Pair], effort: Effort = 5) -> Plan {
  Plan.check(club, propose_afresh(club, 1, effort).routes)
}

// Returns how many tables have each number of pairs, from none to five.
fn table_counts(plan: Plan) -> [Int; 6] {
  var counts = [0; 6]
  for host, route in plan.routes {
    course = route.course_cooked(host)
    counts[plan.routes.count(other => other.host(course) == host)] += 1
  }

  counts
}

test "from nine pairs up, nobody meets twice and few tables are odd" {
  size = each(9, 12, 13, 14, 15, 16, 17, 31)
  plan = plan_for(plain_club(size))
  expect meetings.repeats(plan).is_empty()
  expect table_counts(plan)
    == if size % 3 == 0 { [0, 0, 0, size, 0, 0] } else { [0, 0, 2, size - 4, 2, 0] }
}

test "the larger tables go to the only homes that can seat them" {
  var club = plain_club(each(19, 20))
  for edit pair in club[2..] { pair.seats = 6 }
  expect table_counts(plan_for(club))[4] == 2
}

test "a language that only three pairs speak keeps them together, at the cost of repeats" {
  var club = plain_club(12)
  for edit pair in club[..3] { pair.languages = ["Thai"] }
  expect meetings.repeats(plan_for(club)).size == 3
}

test "a second dinner brings nobody together again" {
  var club = plain_club(21)
  first = plan_for(club)
  for pair, route in first.routes {
    for other in 0..pair {
      if meetings.times_together(route, first.routes[other]) > 0 {
        club[pair].met_last_time.push(other)
      }
    }
  }

  second = plan_for(club)
  expect meetings.repeats(second).is_empty() and meetings.reunions(second).is_empty()
}

test "the seed alone decides the plan" {
  club = plain_club(12)
  expect propose_afresh(club, 7, 1).routes == propose_afresh(club, 7, 1).routes
  expect propose_afresh(club, 7, 1).routes != propose_afresh(club, 8, 1).routes
}

test "along a road of 45 homes, nobody travels more than a quarter of it" {
  expect longest_journey(plan_for(plain_club(45), effort: 20)) < 12.3
}

test "a home on the other side of the earth isn't worth a repeat" {
  var club = plain_club(15)
  club[0].home.longitude = 180.0
  expect meetings.repeats(plan_for(club)).is_empty()
}

test "everyone may live in one building" {
  var club = plain_club(12)
  for edit pair in club { pair.home.latitude = 0.0 }
  expect meetings.repeats(plan_for(club)).is_empty()
}
