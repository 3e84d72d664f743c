// An earlier plan's seating, as it bears on the pairs who are coming now.
import unicode
import ./pairs { Pair }
import ./plans { Course, Route }
import ./seatings { Seating }

// At whose home a pair was to eat each course, or none if those hosts have left.
pub data OldRoute { hosts: [Size?; 3] }

pub fn OldRoute.host(self, course: Course) -> Size? { @hosts[Int(course)] }

// Returns the course that `pair`, whose route this is, was to cook.
pub fn OldRoute.course_cooked(self, pair: Size) -> Course {
  Course.all.first_where(course => @host(course) == pair) else panic("every pair cooked a course")
}

pub data History {
  // There's one for each pair in the spreadsheet, or none if it has joined.
  routes: List<OldRoute?>,
  left: List<Text>,  // These are in the order of the old page's hosts.
}

// Matches the pairs by name, in any case.
pub fn History.of(seating: Seating, pairs: [Pair]) -> History {
  old_keys = seating.names.map(name => unicode.name_key(name))
  keys = pairs.map(pair => unicode.name_key(pair.name))
  History {
    routes: keys.map(key => old_route(seating.routes[try old_keys.find(key)], old_keys, keys)),
    left: seating.names.filter(name => not keys.has(unicode.name_key(name))),
  }
}

fn old_route(route: Route, old_keys: [Text], keys: [Text]) -> OldRoute? {
  OldRoute {
    hosts: [
      keys.find(old_keys[route.starter]),
      keys.find(old_keys[route.main]),
      keys.find(old_keys[route.dessert]),
    ],
  }
}

// Returns the old seating, if the same pairs are coming.
pub fn History.same_routes(self) -> List<Route>? {
  if not @left.is_empty() { return none }
  var routes = List<Route>()
  for known in @routes {
    route = try known
    routes.push(Route {
      starter: try route.host(:starter),
      main: try route.host(:main),
      dessert: try route.host(:dessert),
    })
  }

  routes
}
