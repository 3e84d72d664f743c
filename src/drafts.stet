// A seating that the search is working on. Unlike a Plan it may break rules, and it keeps a running
// score of how bad it is.
import ./history { OldRoute }
import ./meetings
import ./pairs { Pair }
import ./places { Point }
import ./plans { Course, Route }

const usual_table = 3  // This counts pairs, including the hosts.

// Lower is better. Scores are compared a field at a time, so the order of the fields is the order
// of the priorities.
pub data Score {
  faults: Int = 0,     // These are broken rules, and a plan has none.
  new_cooks: Int = 0,  // These are pairs who cook another course than in the plan that's revised.
  repeats: Int = 0,
  moves: Int = 0,       // These are courses that a pair eats at another home than in that plan.
  unevenness: Int = 0,  // This adds up the square of each table's difference from the usual size.
  reunions: Int = 0,
  // This adds up the square of each journey, so one long one is worse than two short.
  travel: Int = 0,
}

pub Score is Ordered

pub fn Score.add(edit self, other: Score, sign: Int) {
  @faults += sign * other.faults
  @new_cooks += sign * other.new_cooks
  @repeats += sign * other.repeats
  @moves += sign * other.moves
  @unevenness += sign * other.unevenness
  @reunions += sign * other.reunions
  @travel += sign * other.travel
}

pub data Seat { pair: Size, course: Course, host: Size }

pub type Draft {
  pairs: [Pair],
  pub readonly old_routes: [OldRoute?],  // This is empty unless a plan is being revised.
  homes: List<Point>,
  pub readonly routes: List<Route>,
  pub readonly score: Score = Score {},
  tables: List<List<Size>>,  // These are the pairs at each table, by `table_index`.
  kept_score: Score = Score {},
  // These are the seats that pairs have left since the last `keep`.
  pub readonly vacated: List<Seat> = [],
}

fn table_index(course: Course, host: Size) -> Size { 3 * host + Int(course) }

pub fn Draft.new(pairs: [Pair], routes: [Route], old_routes: [OldRoute?] = []) -> Draft {
  from pairs, old_routes
  require routes.size == pairs.size, old_routes.is_empty() or old_routes.size == pairs.size

  // The pairs start alone at home, where their shares don't overlap and so add up to the score.
  var draft = Draft {
    pairs,
    old_routes,
    homes: pairs.map(pair => pair.home.point()),
    routes: List.filled_by(pairs.size, pair => Route.at_home(pair)),
    tables: List.filled_by(3 * pairs.size, index => [Size(index / 3)]),
  }

  for pair in 0..pairs.size {
    for course in Course.all { draft.score.add(draft.share(pair, course), 1) }
  }

  for pair, route in routes {
    for course in Course.all { draft.seat(pair, course, route.host(course)) }
  }

  draft.keep()
  draft
}

// A seating that a search has found, with its score. It may still break a rule.
pub type Proposal { pub readonly routes: List<Route>, pub readonly score: Score }

pub fn Draft.proposal(self) -> Proposal { Proposal { routes: @routes, score: @score } }

// Returns the pairs at a host's table, including the host.
pub fn Draft.seated(self, course: Course, host: Size) -> [Size] {
  @tables[table_index(course, host)]
}

// Returns the pair's host in the plan that's being revised, if they still serve this course.
pub fn Draft.old_table(self, course: Course, pair: Size) -> Size? {
  if @old_routes.is_empty() { return none }
  host = try @old_routes[pair]?.host(course)
  if @routes[host].host(course) == host { host } else { none }
}

// Moves a pair to another table for one course.
pub fn Draft.seat(edit self, pair: Size, course: Course, host: Size) {
  old_host = @routes[pair].host(course)
  if host == old_host { return }

  @vacated.push(Seat { pair, course, host: old_host })
  @score.add(@share(pair, course), -1)
  @seat_unscored(Seat { pair, course, host })
  @score.add(@share(pair, course), 1)
}

// Makes the moves so far permanent.
pub fn Draft.keep(edit self) {
  @vacated.clear()
  @kept_score = @score
}

// Takes back every move since the last `keep`.
pub fn Draft.undo(edit self) { @undo_to(Mark { vacated: 0, score: @kept_score }) }

// A point to go back to, until the next `keep`.
pub type Mark { vacated: Size, pub readonly score: Score }

pub fn Draft.mark(self) -> Mark { Mark { vacated: @vacated.size, score: @score } }

pub fn Draft.undo_to(edit self, mark: Mark) {
  while @vacated.size > mark.vacated and @vacated.pop() is some(seat) { @seat_unscored(seat) }
  @score = mark.score
}

fn Draft.seat_unscored(edit self, seat: Seat) {
  edit old_table = @tables[table_index(seat.course, @routes[seat.pair].host(seat.course))]
  _ = old_table.swap_remove(old_table.find(seat.pair) else panic("a pair is at its host's table"))
  @tables[table_index(seat.course, seat.host)].push(seat.pair)
  @routes[seat.pair].set_host(seat.course, seat.host)
}

// Returns this pair's part of the score's `travel`.
pub fn Draft.travel(self, pair: Size) -> Int {
  route = @routes[pair]
  @homes[pair].squared_distance(@homes[route.starter])
    + @homes[route.starter].squared_distance(@homes[route.main])
    + @homes[route.main].squared_distance(@homes[route.dessert])
    + @homes[route.dessert].squared_distance(@homes[pair])
}

// Returns the part of the score that depends on where this pair eats this course.
fn Draft.share(self, pair: Size, course: Course) -> Score {
  host = @routes[pair].host(course)
  var share = @flaws(pair, course)
  share.add(size_score(@seated(course, host).size - 1, @pairs[host].seats), -1)
  share.travel = @travel(pair)
  share
}

// Returns what's wrong with the size of this pair's table, and with the pair's being there.
pub fn Draft.flaws(self, pair: Size, course: Course) -> Score {
  host = @routes[pair].host(course)
  seated = @seated(course, host)
  var flaws = size_score(seated.size, @pairs[host].seats)
  flaws.faults += @language_share(pair, host, seated)
  if pair != host and @pairs[host].is_unsafe_for(@pairs[pair]) { flaws.faults += 1 }

  if not @old_routes.is_empty()
      and @old_routes[pair] is some(before)
      and before.host(course) != host {
    flaws.moves = 1
    flaws.new_cooks = Int(before.host(course) == pair)
  }

  for other in seated {
    if other == pair { continue }
    if @pairs[pair].has_dog_clash(@pairs[other]) { flaws.faults += 1 }
    if meetings.times_together(@routes[pair], @routes[other]) > 1 {
      flaws.repeats += 1
    } else if @pairs[pair].met_last_time.has(other) or @pairs[other].met_last_time.has(pair) {
      flaws.reunions += 1
    }
  }

  flaws
}

fn size_score(seated: Int, seats: Int) -> Score {
  if seated == 0 { return Score {} }
  Score {
    faults: if seated == 1 { 1 } else { max(seated - seats / 2, 0) },
    unevenness: (seated - usual_table) * (seated - usual_table),
  }
}

// A table has a fault for each pair that doesn't speak the best of its host's languages. Counting
// them, and not just the table, lets the search mend a table one pair at a time.
fn Draft.language_share(self, pair: Size, host: Size, seated: [Size]) -> Int {
  var with_pair = seated.size, without_pair = seated.size - 1
  for language in @pairs[host].languages {
    others = seated.count(other => other != pair and not @pairs[other].languages.has(language))
    without_pair = min(without_pair, others)
    with_pair = min(with_pair, others + Int(not @pairs[pair].languages.has(language)))
    if with_pair == 0 { break }
  }

  with_pair - without_pair
}
