// A plan for the evening, and the rules that every plan keeps. The search only proposes routes, and
// nothing is printed unless `Plan.check` accepts them.
//
// A pair is identified by its position in the list of pairs.
import ./pairs { Pair }

// Returns the position of each pair in a club of this size.
pub fn everyone(club_size: Size) -> List<Size> { List.filled_by(club_size, pair => Size(pair)) }

pub table Course | title: Str {
  starter        | "Starter"
  main           | "Main course"
  dessert        | "Dessert"
}

// At whose home a pair eats each course. It has one place for each, so no pair can miss a course or
// eat one twice. A pair cooks the course that it eats at home.
pub data Route { starter: Size, main: Size, dessert: Size }

// Returns the route of a pair that stays at home all evening. No plan has one, but a seating is
// built up from them.
pub fn Route.at_home(pair: Size) -> Route { Route { starter: pair, main: pair, dessert: pair } }

pub fn Route.host(self, course: Course) -> Size {
  // The rules below are stated by this function, so a slip in it mustn't change them.
  claim result == [@starter, @main, @dessert][Int(course)]

  match course {
    :starter => @starter
    :main => @main
    :dessert => @dessert
  }
}

pub fn Route.set_host(edit self, course: Course, host: Size) {
  match course {
    :starter => @starter = host
    :main => @main = host
    :dessert => @dessert = host
  }
}

// Returns the course that `pair`, whose route this is, eats at home.
pub fn Route.course_cooked(self, pair: Size) -> Course {
  require @starter == pair or @main == pair or @dessert == pair
  claim @host(result) == pair

  if @starter == pair { :starter } else if @main == pair { :main } else { :dessert }
}

pub type Plan { pub readonly pairs: List<Pair>, pub readonly routes: List<Route> }
  claim keeps_the_rules(@pairs, @routes)

// A broken rule.
pub type Fault =
  | not_cooking_once(pair: Size)
  | nobody_serving(pair: Size, course: Course)
  | unsafe_home(guest: Size, host: Size)
  | dog_at_table(pair: Size, owner: Size)
  | no_guests(host: Size)
  | too_few_seats(host: Size)
  | no_shared_language(host: Size)

pub spec fn keeps_the_rules(pairs: [Pair], routes: [Route]) -> Bool {
  routes.size == pairs.size and every pair in 0..pairs.size {
    cooks_once(routes[pair], pair)
      and every course: Course { eats_well(pairs, routes, pair, course) }
  }
}

spec fn cooks_once(route: Route, pair: Int) -> Bool {
  Int(route.starter == pair) + Int(route.main == pair) + Int(route.dessert == pair) == 1
}

// The pair's host is at home for this course. A guest is safe there, and a host has a good table.
spec fn eats_well(pairs: [Pair], routes: [Route], pair: Int, course: Course) -> Bool {
  if routes.size != pairs.size or not (0 <= pair < pairs.size) { return false }
  host = routes[pair].host(course)
  host < pairs.size
    and routes[host].host(course) == host
    and is_safe_from_dogs(pairs, routes, pair, course)
    and if host == pair {
      4 <= 2 * routes.count(route => route.host(course) == host) <= pairs[host].seats
        and any language in pairs[host].languages {
          all_speak(pairs, routes, host, course, language)
        }
    } else {
      every pet in pairs[host].pets {
        every avoided in pairs[pair].avoids {
          pet != avoided and pet != :any_kind and avoided != :any_kind
        }
      }
    }
}

// A pair that avoids dogs, as a guest or as the cook, eats with no other pair's assistance dog.
spec fn is_safe_from_dogs(pairs: [Pair], routes: [Route], pair: Int, course: Course) -> Bool {
  if routes.size != pairs.size or not (0 <= pair < pairs.size) { return false }
  every owner in 0..pairs.size {
    if owner != pair
        and pairs[owner].has_assistance_dog
        and routes[owner].host(course) == routes[pair].host(course) {
      not pairs[pair].avoids.has(:dog) and not pairs[pair].avoids.has(:any_kind)
    }
  }
}

spec fn all_speak(
  pairs: [Pair],
  routes: [Route],
  host: Int,
  course: Course,
  language: Text,
) -> Bool {
  routes.size == pairs.size and every pair in 0..pairs.size {
    if routes[pair].host(course) == host { pairs[pair].languages.has(language) }
  }
}

fn is_spoken_at(
  pairs: [Pair],
  routes: [Route],
  host: Size,
  course: Course,
  language: Text,
) -> Bool {
  require routes.size == pairs.size
  claim result == all_speak(pairs, routes, host, course, language)

  for pair, route in routes {
    if route.host(course) == host and not pairs[pair].languages.has(language) { return false }
  }

  true
}

// Returns another pair at this pair's table whose assistance dog it must avoid.
fn owner_to_avoid(pairs: [Pair], routes: [Route], pair: Size, course: Course) -> Size? {
  require routes.size == pairs.size, pair < pairs.size
  claim (result is none) == is_safe_from_dogs(pairs, routes, pair, course)

  if not pairs[pair].avoids_dogs() { return none }
  host = routes[pair].host(course)
  for owner, route in routes {
    if owner != pair and pairs[owner].has_assistance_dog and route.host(course) == host {
      return owner
    }
  }

  none
}

fn fault_at(pairs: [Pair], routes: [Route], pair: Size, course: Course) -> Fault? {
  require routes.size == pairs.size, pair < pairs.size
  claim (result is none) == eats_well(pairs, routes, pair, course)

  host = routes[pair].host(course)
  if host >= pairs.size or routes[host].host(course) != host {
    return :nobody_serving(pair, course)
  }

  if owner_to_avoid(pairs, routes, pair, course) is some(owner) {
    return :dog_at_table(pair, owner)
  }

  if host != pair {
    return if pairs[host].is_unsafe_for(pairs[pair]) { :unsafe_home(pair, host) } else { none }
  }

  seated = routes.count(route => route.host(course) == host)
  if seated < 2 { return :no_guests(host) }
  if 2 * seated > pairs[host].seats { return :too_few_seats(host) }
  for language in pairs[host].languages {
    if is_spoken_at(pairs, routes, host, course, language) { return none }
  }

  :no_shared_language(host)
}

// Returns the plan in which each pair follows its route, or fails with a rule that it would break.
pub fn Plan.check(pairs: [Pair], routes: [Route]) -> Plan {
  require routes.size == pairs.size
  claim succeeds == keeps_the_rules(pairs, routes)
  claim if succeeds {
    identical(result.pairs[..], pairs) and result.routes == routes
  }

  for pair, route in routes {
    if Int(route.starter == pair) + Int(route.main == pair) + Int(route.dessert == pair) != 1 {
      fail Fault.not_cooking_once(pair)
    }

    if fault_at(pairs, routes, pair, :starter) is some(fault) { fail fault }
    if fault_at(pairs, routes, pair, :main) is some(fault) { fail fault }
    if fault_at(pairs, routes, pair, :dessert) is some(fault) { fail fault }
  }

  Plan { pairs, routes }
}

// Returns the pairs who come to this pair's home.
pub fn Plan.guests(self, host: Size) -> List<Size> {
  claim every pair: Size {
    result.has(pair)
      == (pair < @routes.size
        and pair != host
        and any course: Course { @routes[pair].host(course) == host })
  }

  var guests = List<Size>()
  for pair, route in @routes {
    if pair != host and (route.starter == host or route.main == host or route.dessert == host) {
      guests.push(pair)
    }
  }

  guests
}

// Returns the lengths in km of a pair's four journeys: to each course, and back home.
pub fn Plan.journeys(self, pair: Size) -> List<F64> {
  route = @routes[pair]
  stops = [pair, route.starter, route.main, route.dessert, pair].map(stop => @pairs[stop].home)
  List.filled_by(4, leg => stops[leg].km_to(stops[leg + 1]))
}

// Returns the languages that everyone speaks at this pair's table.
pub fn Plan.shared_languages(self, host: Size) -> List<Text> {
  require host < @pairs.size
  claim not result.is_empty()
  claim every language: Text {
    result.has(language) == every pair in 0..@pairs.size {
      if @routes[pair].starter == host
          or @routes[pair].main == host
          or @routes[pair].dessert == host {
        @pairs[pair].languages.has(language)
      }
    }
  }

  course = @routes[host].course_cooked(host)
  @pairs[host].languages.filter(language => is_spoken_at(@pairs, @routes, host, course, language))
}
