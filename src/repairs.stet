// The changes that a revision tries. Like those in moves.stet, they leave every pair cooking
// exactly one course, and eating only at homes that are serving.
import random { Rng }
import ./drafts { Draft }
import ./history { OldRoute }
import ./moves
import ./plans { Course, Route }

// Returns routes that keep all that can be kept of the old ones, and fill the gaps with no regard
// to the other rules.
pub fn patch(old_routes: [OldRoute?]) -> List<Route> {
  require old_routes.size >= moves.min_pairs

  var routes = List.filled_by(old_routes.size, pair => Route.at_home(pair))
  for turn, hosts in share_courses(old_routes) {
    course = Course.all[turn]
    var sizes = List.filled(old_routes.size, 0), unseated = List<Size>()
    for host in hosts { sizes[host] = 1 }
    for pair, before in old_routes {
      if sizes[pair] > 0 { continue }
      if before?.host(course) is some(host) and sizes[host] > 0 {
        routes[pair].set_host(course, host)
        sizes[host] += 1
      } else {
        unseated.push(pair)
      }
    }

    for pair in unseated {
      host = hosts.min_by(candidate => sizes[candidate]) else panic("each course has a host")
      routes[pair].set_host(course, host)
      sizes[host] += 1
    }
  }

  routes
}

// Returns the hosts of each course. A pair gets another course only if that has no host at all.
fn share_courses(old_routes: [OldRoute?]) -> [List<Size>; 3] {
  var hosts = [List<Size>(), List<Size>(), List<Size>()], joined = List<Size>()
  for pair, known in old_routes {
    match known {
      some(before) => hosts[Int(before.course_cooked(pair))].push(pair)
      none => joined.push(pair)
    }
  }

  for pair in joined {
    fewest = hosts.find_min_by(cooks => cooks.size) else panic("there are three courses")
    hosts[fewest].push(pair)
  }

  for turn in 0..3 {
    if not hosts[turn].is_empty() { continue }
    most = hosts.find_max_by(cooks => cooks.size) else panic("there are three courses")
    pair = hosts[most].pop() else panic("there are three pairs")
    hosts[turn].push(pair)
  }

  hosts
}

// Changes where one of these pairs, or both, are guests. It may turn out to change nothing.
pub fn reseat(edit draft: Draft, course: Course, pair: Size, other: Size, edit rng: Rng) {
  match rng.below(8) {
    0 | 1 => moves.swap_guests(edit draft, course, pair, other)
    2 | 3 => moves.move_guest(edit draft, course, pair, other)
    4 => moves.move_guest(edit draft, course, other, pair)
    5 => if draft.old_table(course, pair) is some(host) {
      moves.move_guest(edit draft, course, pair, host)
    }
    else => if draft.old_table(course, pair) is some(host) {
      strangers =
        draft.seated(course, host).filter(guest => draft.old_routes[guest]?.host(course) != host)
      moves.swap_guests(edit draft, course, pair, rng.choice(strangers) else return)
    }
  }
}

// The pair cooks this course in place of its own. It invites its own old guests among `unsettled`,
// or else some who have moved already.
pub fn recook(edit draft: Draft, course: Course, pair: Size, unsettled: [Size], edit rng: Rng) {
  if not moves.switch_course(edit draft, course, pair, edit rng) { return }

  var invited = unsettled.filter(guest => draft.old_routes[guest]?.host(course) == pair)
  if invited.is_empty() {
    moved = unsettled.filter(
      guest => draft.old_routes[guest]?.host(course) != draft.routes[guest].host(course)
    )
    invited = rng.sample(moved, min(moved.size, rng.between(1, 2)))
  }

  for guest in invited { moves.move_guest(edit draft, course, guest, pair) }
}
