// An earlier plan's seating, as it bears on the pairs who are coming now.
import ./pairs { Pair }
import ./plans { Course, Route }
import ./seatings { Seating }

// At whose home a pair was to eat each course, or none if those hosts have left.
pub data OldRoute { hosts: [Size?; 3] }

pub fn OldRoute.host(self, course: Course) -> Size? { @hosts[Int(course)] }

// Returns the course that `pair`, whose route this is, was to cook.
pub fn OldRoute.course_cooked(self, pair: Size) -> Course {
  Course.all.first_where(course => @host(course) == pair) else panic("every pair cooked a course")
}

pub data History {
  // There's one for each pair in the spreadsheet, or none if it has joined.
  routes: List<OldRoute?>,
  left: List<Text>,  // These are in the order of the old page's hosts.
}

// `found` is the position of the pair that's `at` this place on the old page, and is only none if
// there's no such pair.
spec fn is_position_of(found: Size?, at: Int, pairs: [Pair], seating: Seating) -> Bool {
  match found {
    some(position) => position < pairs.size and seating.names.find(pairs[position].name) == at
    none => every pair in pairs { seating.names.find(pair.name) != at }
  }
}

// Matches the pairs by name, in any case.
pub fn History.of(seating: Seating, pairs: [Pair]) -> History {
  claim result.routes.size == pairs.size
  claim every name: Text {
    result.left.has(name) == any at, listed in seating.names.all {
      listed == name and is_position_of(none, at, pairs, seating)
    }
  }

  claim every position, pair in pairs {
    match result.routes[position] {
      none => seating.names.find(pair.name) is none
      some(route) => seating.names.find(pair.name) is some(at) and every course: Course {
        is_position_of(route.host(course), seating.routes[at].host(course), pairs, seating)
      }
    }
  }

  on_page = pairs.map(pair => seating.names.find(pair.name))
  var left = List<Text>()
  for at, name in seating.names.all {
    if not on_page.has(at) { left.push(name) }
  }

  History {
    routes: on_page.map(found => found.map(at => old_route(seating.routes[at], on_page))),
    left,
  }
}

// `on_page` has each pair's position on the old page, which is how `route` gives its hosts.
fn old_route(route: Route, on_page: [Size?]) -> OldRoute {
  OldRoute {
    hosts: [on_page.find(route.starter), on_page.find(route.main), on_page.find(route.dessert)],
  }
}

// Returns the old seating, if the same pairs are coming.
pub fn History.same_routes(self) -> List<Route>? {
  claim (result is not none)
    == (@left.is_empty() and every known in @routes {
      known is some(route) and every course: Course { route.host(course) is not none }
    })

  claim if result is some(routes) {
    routes.size == @routes.size and every pair, route in routes {
      every course: Course { @routes[pair]?.host(course) == route.host(course) }
    }
  }

  if not @left.is_empty() { return none }
  var routes = List<Route>()
  for known in @routes {
    route = try known
    routes.push(Route {
      starter: try route.host(:starter),
      main: try route.host(:main),
      dessert: try route.host(:dessert),
    })
  }

  routes
}
