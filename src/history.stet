// An earlier plan's seating, as it bears on the pairs who are coming now.
import ./names { PageKeys }
import ./pairs { Pair }
import ./plans { Course, Route }
import ./seatings { Seating }

// At whose home a pair was to eat each course, or none if those hosts have left.
pub data OldRoute { hosts: [Size?; 3] }

pub fn OldRoute.host(self, course: Course) -> Size? { @hosts[Int(course)] }

// Returns the course that `pair`, whose route this is, was to cook.
pub fn OldRoute.course_cooked(self, pair: Size) -> Course {
  Course.all.first_where(course => @host(course) == pair) else panic("every pair cooked a course")
}

pub data History {
  // There's one for each pair in the spreadsheet, or none if it has joined.
  routes: List<OldRoute?>,
  left: List<Text>,  // These are in the order of the old page's hosts.
}

spec fn is_same_name(one: Str, other: Str, keys: PageKeys) -> Bool {
  keys.of(one) == keys.of(other)
}

// `found` is the position of a pair with this name, and is only none if there's no such pair.
spec fn is_position_of(found: Size?, name: Str, pairs: [Pair], keys: PageKeys) -> Bool {
  match found {
    some(position) => position < pairs.size and is_same_name(pairs[position].name, name, keys)
    none => every pair in pairs { not is_same_name(pair.name, name, keys) }
  }
}

// Matches the pairs by name, in any case.
pub fn History.of(seating: Seating, pairs: [Pair]) -> History {
  claim result.routes.size == pairs.size
  claim every name: Text {
    result.left.has(name)
      == (seating.names.has(name) and is_position_of(none, name, pairs, seating.keys))
  }

  claim every position, pair in pairs {
    match result.routes[position] {
      none => every name in seating.names { not is_same_name(pair.name, name, seating.keys) }
      some(route) => any at in 0..seating.names.size {
        is_same_name(pair.name, seating.names[at], seating.keys) and every course: Course {
          is_position_of(
            route.host(course),
            seating.names[seating.routes[at].host(course)],
            pairs,
            seating.keys,
          )
        }
      }
    }
  }

  old_keys = seating.names.map(name => seating.keys.of(name))
  keys = pairs.map(pair => seating.keys.of(pair.name))
  History {
    routes: keys.map(key => old_route(seating.routes[try old_keys.find(key)], old_keys, keys)),
    left: seating.names.filter(name => not keys.has(seating.keys.of(name))),
  }
}

fn old_route(route: Route, old_keys: [Text], keys: [Text]) -> OldRoute? {
  OldRoute {
    hosts: [
      keys.find(old_keys[route.starter]),
      keys.find(old_keys[route.main]),
      keys.find(old_keys[route.dessert]),
    ],
  }
}

// Returns the old seating, if the same pairs are coming.
pub fn History.same_routes(self) -> List<Route>? {
  claim (result is not none)
    == (@left.is_empty() and every known in @routes {
      known is some(route) and every course: Course { route.host(course) is not none }
    })

  claim if result is some(routes) {
    routes.size == @routes.size and every pair, route in routes {
      every course: Course { @routes[pair]?.host(course) == route.host(course) }
    }
  }

  if not @left.is_empty() { return none }
  var routes = List<Route>()
  for known in @routes {
    route = try known
    routes.push(Route {
      starter: try route.host(:starter),
      main: try route.host(:main),
      dessert: try route.host(:dessert),
    })
  }

  routes
}
