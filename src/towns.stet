// Plans each town of a club alone, where that's better. The search over the whole club seldom finds
// such a plan: once a town has too many cooks of one course, no single move brings a guest home.
import graph
import ./annealing { Effort }
import ./drafts { Draft, Proposal, Score }
import ./moves
import ./obstacles
import ./pairs { Pair }
import ./places { Point }
import ./plans { Course, Route }
import ./search

// Homes that are closer than a gap are in the same town. A town may have outlying parts, and two
// may nearly touch, so both of these are tried.
const gaps_km = [15.0, 5.0]

const min_town_size = 9  // Fewer pairs can't dine alone without meeting twice.

// A town is first planned with the effort divided by this, which gives nearly as short journeys.
const haste = 8

// Returns the groups of pairs that might each hold a dinner alone, from the smallest.
fn find(pairs: [Pair], gap_km: F64) -> List<List<Size>> {
  everyone = plans.everyone(pairs.size)
  var links = graph.UnionFind.new()
  for pair in everyone {
    for other in 0..pair {
      if pairs[pair].home.km_to(pairs[other].home) < gap_km { _ = links.union(pair, other) }
    }
  }

  // A farm or a hamlet belongs to the nearest town.
  homes = pairs.map(pair => pair.home.point())
  loop {
    hamlet = groups_by(links.labels(pairs.size)).first_where(group => group.size < min_town_size)
      else break
    others = everyone.filter(other => not hamlet.has(other))
    nearest = others.min_by(other => squared_distance(homes[other], hamlet, homes)) else break
    _ = links.union(hamlet[0], nearest)
  }

  // Towns that can't fill tables of three alone stay together, since those outrank journeys.
  uneven = groups_by(links.labels(pairs.size)).filter(town => town.size % 3 != 0)
  for town in uneven { _ = links.union(town[0], uneven[0][0]) }
  groups_by(links.labels(pairs.size)).sorted_by(town => town.size)
}

fn squared_distance(home: Point, group: [Size], homes: [Point]) -> Int {
  group.map(pair => homes[pair].squared_distance(home)).min() else panic("a group has a pair")
}

// Returns the positions that have each label.
fn groups_by(labels: [Size]) -> List<List<Size>> {
  plans.everyone(labels.size).group_by(pair => labels[pair]).values()
}

fn has_leaver(town: [Size], routes: [Route]) -> Bool {
  town.any(pair => Course.all.any(course => not town.has(routes[pair].host(course))))
}

// Returns the town's pairs as a club of their own.
fn club_of(town: [Size], pairs: [Pair]) -> List<Pair> {
  town.map(pair => Pair {
    ..pairs[pair],
    met_last_time: pairs[pair].met_last_time.filter_map(other => town.find(other)),
  })
}

// Returns all that outranks the journeys.
fn flaws(score: Score) -> Score { Score { ..score, travel: 0 } }

fn total_flaws(parts: [Proposal]) -> Score {
  var total = Score {}
  for part in parts { total.add(part.score, 1) }
  flaws(total)
}

// Returns a seating for each club. They have no more flaws than `goal`, if a search of each with
// the whole effort can do that.
fn search_each(clubs: [List<Pair>], goal: Score, seed: Int, effort: Effort) -> List<Proposal> {
  var parts = clubs.map(club => search.propose_afresh(club, seed, effort.ceil_div(haste)))
  for at, club in clubs {
    if total_flaws(parts) <= goal or total_flaws(parts[..at]) > goal { break }
    if flaws(parts[at].score) == Score {} { continue }
    again = search.propose_afresh(club, seed, effort)
    if again.score < parts[at].score { parts[at] = again }
  }

  parts
}

// Returns a seating that keeps the rules, in which nobody leaves their town.
fn search_apart(
  pairs: [Pair],
  towns: [List<Size>],
  goal: Score,
  seed: Int,
  effort: Effort,
) -> Proposal? {
  clubs = towns.map(town => club_of(town, pairs))
  if clubs.any(club => not obstacles.find(club).is_empty()) { return none }

  var routes = List.filled(pairs.size, Route { starter: 0, main: 0, dessert: 0 })
  for at, part in search_each(clubs, goal, seed, effort) {
    town = towns[at]
    for member, route in part.routes {
      for course in Course.all {
        routes[town[member]].set_host(course, town[route.host(course)])
      }
    }
  }

  joined = Draft.new(pairs, routes).proposal()
  if joined.score.faults == 0 { joined } else { none }
}

// Returns what `search.propose_afresh` does, unless it's better to plan each town alone.
pub fn propose_by_town(pairs: [Pair], seed: Int, effort: Effort) -> Proposal {
  require pairs.size >= moves.min_pairs

  var best = search.propose_afresh(pairs, seed, effort)
  var divisions = gaps_km.map(gap => find(pairs, gap))
  divisions.dedup()
  for towns in divisions {
    if not towns.any(town => has_leaver(town, best.routes)) { continue }
    apart = search_apart(pairs, towns, flaws(best.score), seed, effort) else continue
    if apart.score < best.score { best = apart }
  }

  best
}
