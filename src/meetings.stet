// Finds the meetings in a plan that aren't new, so that the plan can report them.
import ./plans { Course, Plan, Route }

// Two pairs who share a table. The first comes earlier in the list of pairs.
pub data Meeting { first: Size, second: Size }

pub fn courses_together(one: Route, other: Route) -> List<Course> {
  claim every course: Course {
    result.has(course) == (one.host(course) == other.host(course))
  }

  Course.all.filter(course => one.host(course) == other.host(course))
}

pub fn times_together(one: Route, other: Route) -> Int {
  // The claims below count meetings by this function, so a slip in it mustn't change them.
  claim result == Course.all.count(course => one.host(course) == other.host(course))

  Int(one.starter == other.starter)
    + Int(one.main == other.main)
    + Int(one.dessert == other.dessert)
}

spec fn happens(meeting: Meeting, routes: [Route], min_times: Int) -> Bool {
  meeting.first < meeting.second < routes.size
    and times_together(routes[meeting.first], routes[meeting.second]) >= min_times
}

// Returns the pairs who share a table at least `min_times` in the evening.
fn meetings(routes: [Route], min_times: Int) -> List<Meeting> {
  claim every meeting: Meeting { result.has(meeting) == happens(meeting, routes, min_times) }

  var found = List<Meeting>()
  for first in 0..routes.size {
    for second in first + 1..routes.size {
      invariant every meeting: Meeting {
        found.has(meeting)
          == (happens(meeting, routes, min_times)
            and (meeting.first < first or (meeting.first == first and meeting.second < second)))
      }

      if times_together(routes[first], routes[second]) >= min_times {
        found.push(Meeting { first, second })
      }
    }
  }

  found
}

// Returns the pairs who share a table more than once in the evening.
pub fn repeats(plan: Plan) -> List<Meeting> {
  claim every meeting: Meeting { result.has(meeting) == happens(meeting, plan.routes, 2) }

  // Two pairs that aren't listed never sit together at two different courses.
  claim every meeting: Meeting {
    if meeting.first < meeting.second < plan.routes.size and not result.has(meeting) {
      every course: Course {
        every other: Course {
          course == other
            or plan.routes[meeting.first].host(course) != plan.routes[meeting.second].host(course)
            or plan.routes[meeting.first].host(other) != plan.routes[meeting.second].host(other)
        }
      }
    }
  }

  meetings(plan.routes, 2)
}

// Returns the pairs who share a table, though one of them says that they met last time.
pub fn reunions(plan: Plan) -> List<Meeting> {
  claim every meeting: Meeting {
    result.has(meeting)
      == (happens(meeting, plan.routes, 1)
        and (plan.pairs[meeting.first].met_last_time.has(meeting.second)
          or plan.pairs[meeting.second].met_last_time.has(meeting.first)))
  }

  meetings(plan.routes, 1).filter(
    meeting => plan.pairs[meeting.first].met_last_time.has(meeting.second)
      or plan.pairs[meeting.second].met_last_time.has(meeting.first)
  )
}
