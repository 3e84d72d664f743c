// Finds new seats for the guests of one pair that has cancelled, and leaves everyone else where
// they were. Unlike the annealing, it never misses a way to do that, unless it runs out of tries.
import graph
import ./annealing { Effort }
import ./drafts { Draft }
import ./history { History }
import ./pairs { Pair }
import ./plans { Course, Route }

// A hall's guests may have more ways than could ever be tried. This many tries, for each pair and
// each unit of effort, take about as long as a fresh plan. They're counted and not timed, so that
// every machine gives the same plan.
//
// Four guests never need more than 80 for each pair. If each has as many tables open as there are
// guests, the first way works, so `seat_all` has guests to seat at most 1 + 3 + 6 + 6 times.
const tries_per_pair = 800

// Returns routes that keep the rules, on which nobody meets twice and just those guests move.
pub fn reseat_guests(pairs: [Pair], history: History, effort: Effort) -> List<Route>? {
  if history.left.size != 1 { return none }

  // Until it has a seat, a guest waits alone at home, which counts as one fault.
  var routes = List<Route>(), waiting = List<Size>(), lost: Course? = none
  for pair, known in history.routes {
    before = try known
    var route = Route.at_home(pair)
    for course in Course.all {
      if before.host(course) is some(host) {
        route.set_host(course, host)
      } else {
        waiting.push(pair)
        lost = course
      }
    }

    routes.push(route)
  }

  var draft = Draft.new(pairs, routes)
  course = lost else panic("every table on a page has a guest")
  hosts = plans.everyone(pairs.size)
    .filter(pair => routes[pair].host(course) == pair and not waiting.has(pair))
  if not is_sound(draft, waiting.size) { return none }
  tries_left = tries_per_pair * pairs.size * effort
  var reseating = Reseating { pairs, course, hosts, tries_left }
  if reseating.seat_all(edit draft, waiting) { draft.routes } else { none }
}

// Returns whether all that's wrong is that some guests have no seat.
fn is_sound(draft: Draft, waiting_count: Int) -> Bool {
  draft.score.faults == waiting_count and draft.score.repeats == 0
}

// `hosts` are the other cooks of the course that has lost a table.
type Reseating { pairs: [Pair], course: Course, hosts: List<Size>, tries_left: Int }

// The hosts at whose tables a guest could sit down now.
data Choice { guest: Size, hosts: List<Size> }

// Tries every way while it has tries left, beginning with the guest who has the fewest. Another
// guest never makes a table fit that didn't, so a dead end is final.
fn Reseating.seat_all(edit self, edit draft: Draft, waiting: [Size]) -> Bool {
  if waiting.is_empty() { return true }

  // Each guest tries each table, and `has_room` has a node for each pair.
  @tries_left -= waiting.size * @hosts.size + @pairs.size
  if @tries_left < 0 { return false }

  start = draft.mark()
  var choices = List<Choice>()
  for guest in waiting {
    var open = List<Size>()
    for host in @hosts {
      draft.seat(guest, @course, host)
      if is_sound(draft, waiting.size - 1) { open.push(host) }
      draft.undo_to(start)
    }

    choices.push(Choice { guest, hosts: open })
  }

  next = choices.min_by(choice => choice.hosts.size) else panic("a guest is waiting")
  if Course.all.any(other => other != @course and not @has_room(draft, choices, other)) {
    return false
  }

  for host in next.hosts {
    draft.seat(next.guest, @course, host)
    if @seat_all(edit draft, waiting.filter(guest => guest != next.guest)) { return true }
    draft.undo_to(start)
  }

  false
}

// Returns false if the open tables can't hold all of these guests, however they're shared out,
// given that each can take only one of the guests who sit together at the `other` course. Without
// this, a hall's twenty guests would be tried in every order at nineteen empty places.
fn Reseating.has_room(self, draft: Draft, choices: [Choice], other: Course) -> Bool {
  // The guests flow from the source, through a door, to a host and the sink. A table has a door for
  // each table at the other course. A pair's node is its position, and the doors come last.
  source = @pairs.size
  sink = source + 1
  var edges = List<(Int, Int)>(), doors = Map<(Size, Size), Int>()
  for choice in choices {
    edges.push((source, choice.guest))
    for host in choice.hosts {
      met_at = draft.routes[choice.guest].host(other)
      next_door = sink + 1 + doors.size
      edges.push((choice.guest, doors.get_or_insert((host, met_at), next_door)))
    }
  }

  for (host, _), door in doors { edges.push((door, host)) }
  var capacities = List.filled(edges.size, u32(1))
  for host in @hosts {
    edges.push((host, sink))
    capacities.push(
      u32(min(@pairs[host].seats / 2 - draft.seated(@course, host).size, choices.size))
    )
  }

  network =
    graph.Network.from_edges(sink + 1 + doors.size, edges) else panic("each edge joins two nodes")
  network.max_flow(source, sink, capacities).total == choices.size
}
