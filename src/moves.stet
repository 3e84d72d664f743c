// The changes that the search tries. After each one, every pair still cooks exactly one course and
// eats only at homes that are serving, so the score has no need to count those two rules.
import random { Rng }
import ./drafts { Draft }
import ./plans { Course, Route }

pub const min_pairs = 3  // Each course needs a cook.

// Shares out the courses evenly, and deals the guests around the tables.
pub fn deal(pair_count: Size, edit rng: Rng) -> List<Route> {
  require pair_count >= min_pairs

  var order = plans.everyone(pair_count), courses = Course.all
  rng.shuffle(edit order)
  rng.shuffle(edit courses)
  var routes = List.filled_by(pair_count, pair => Route.at_home(pair))
  for turn, course in courses {
    var hosts = List<Size>(), guests = List<Size>()
    for position, pair in order {
      if position % 3 == turn { hosts.push(pair) } else { guests.push(pair) }
    }

    rng.shuffle(edit guests)
    for position, guest in guests { routes[guest].set_host(course, hosts[position % hosts.size]) }
  }

  routes
}

// Makes a random change that involves these two pairs. It may turn out to change nothing.
pub fn make_random_move(edit draft: Draft, pair: Size, other: Size, edit rng: Rng) {
  course = Course.all[rng.below(3)]
  match rng.below(16) {
    0..=9 => swap_guests(edit draft, course, pair, other)
    10..=13 => swap_evenings(edit draft, pair, other)
    14 => move_guest(edit draft, course, pair, other)
    else => cook_for_anyone(edit draft, course, pair, edit rng)
  }
}

pub fn swap_guests(edit draft: Draft, course: Course, pair: Size, other: Size) {
  pair_host = draft.routes[pair].host(course)
  other_host = draft.routes[other].host(course)
  if pair_host == pair or other_host == other { return }
  draft.seat(pair, course, other_host)
  draft.seat(other, course, pair_host)
}

// Moves a guest to the other pair's table, which is how tables grow and shrink.
pub fn move_guest(edit draft: Draft, course: Course, pair: Size, other: Size) {
  if draft.routes[pair].host(course) == pair { return }
  draft.seat(pair, course, draft.routes[other].host(course))
}

// Each pair takes over the other's course, guests and invitations. This changes who cooks what
// without making any two pairs meet twice.
pub fn swap_evenings(edit draft: Draft, pair: Size, other: Size) {
  if pair == other { return }
  for course in Course.all {
    pair_host = draft.routes[pair].host(course)
    other_host = draft.routes[other].host(course)
    pair_guests = draft.seated(course, pair).filter(guest => guest != pair and guest != other)
    other_guests = draft.seated(course, other).filter(guest => guest != pair and guest != other)
    for guest in pair_guests { draft.seat(guest, course, other) }
    for guest in other_guests { draft.seat(guest, course, pair) }
    draft.seat(pair, course, swapped(other_host, pair, other))
    draft.seat(other, course, swapped(pair_host, pair, other))
  }
}

fn swapped(host: Size, pair: Size, other: Size) -> Size {
  if host == pair { other } else if host == other { pair } else { host }
}

// The pair cooks this course in place of its own, which is how a course gains or loses a table. It
// has no guests yet. Those it had go back to their old tables in a revision, or else to any table.
// Returns false, and changes nothing, if it cooks this course already or is the only cook of its
// own.
pub fn switch_course(edit draft: Draft, course: Course, pair: Size, edit rng: Rng) -> Bool {
  dropped = draft.routes[pair].course_cooked(pair)
  if course == dropped or draft.seated(dropped, pair).size == draft.routes.size { return false }

  while draft.seated(dropped, pair).last() is some(leaver) {
    host = match draft.old_table(dropped, leaver) {
      some(old_host) if old_host != pair => old_host
      else => draft.routes[rng.below(draft.routes.size)].host(dropped)
    }

    draft.seat(leaver, dropped, host)
  }

  draft.seat(pair, course, pair)
  true
}

// The pair cooks this course in place of its own, for a few guests who are picked at random.
fn cook_for_anyone(edit draft: Draft, course: Course, pair: Size, edit rng: Rng) {
  if not switch_course(edit draft, course, pair, edit rng) { return }
  for _ in 0..rng.between(1, 3) {
    move_guest(edit draft, course, rng.below(draft.routes.size), pair)
  }
}
