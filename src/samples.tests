// Clubs and plans that several modules' tests use.
import random { Rng }
import ./history { History, OldRoute }
import ./overview
import ./pairs { Pair }
import ./places { Place }
import ./plans { Plan, Route }
import ./seatings

// The required headings, in the order of every row that the tests write out.
pub const headings =
  "name,latitude,longitude,seats,languages,diets,pets,pet_allergies,met_last_time"

pub const headings_with_address = headings.replace("name,", "name,address,")

// Returns a spreadsheet with these rows, which have no address.
pub fn club_file(rows: [Str]) -> Text { "{headings}\n{rows.join("\n")}" }

// Returns pairs named P0, P1 and so on, who live about 1.1 km apart on a road that runs north. They
// all speak English, seat eight and have no pets.
pub fn plain_club(size: Size) -> List<Pair> {
  List.filled_by(size, pair => Pair {
    name: "P{pair}",
    address: "",
    home: Place { latitude: F64(pair) / 100.0, longitude: 0.0 },
    seats: 8,
    languages: ["English"],
  })
}

pub type Speaks = english | both | dutch
pub type Cats = indifferent | has_one | allergic

// `has_one` means an assistance dog.
pub type Dogs = indifferent | has_one | allergic | has_one_but_allergic
pub type Spare = Int where -4 <= it <= 4
pub type Acquaintance = Int where 0 <= it < 8

// A pair for tests to generate. It has few choices, so that pairs often clash.
pub data Member {
  speaks: Speaks,
  cats: Cats,
  dogs: Dogs = :indifferent,
  spare_seats: Spare,
  met: Acquaintance? = none,  // This is ignored if it's the pair itself, or past the club's end.
}

// How to draw members. A trait that these odds don't decide is as likely to be one choice as
// another.
pub data Mix {
  both_languages: F64 = 0.0,
  english: F64? = none,  // This is among those who don't get both. The others then speak Dutch.
  no_cats: F64 = 0.0,
  dogs: F64 = 0.0,  // These have a dog, an allergy or both, and the others are indifferent.
  six_seats: F64 = 0.0,
  spare_seats: (Spare, Spare),  // These are the fewest and the most.
  has_met_anyone: Bool = false,
}

// This draws nothing if the answer is certain.
fn happens(odds: F64, edit rng: Rng) -> Bool { odds >= 1.0 or (odds > 0.0 and rng.chance(odds)) }

fn draw_speaks(mix: Mix, edit rng: Rng) -> Speaks {
  if happens(mix.both_languages, edit rng) { return :both }
  english = mix.english else return Speaks.all[rng.below(3)]
  if rng.chance(english) { :english } else { :dutch }
}

pub fn draw_members(count: Size, mix: Mix, edit rng: Rng) -> List<Member> {
  (fewest, most) = mix.spare_seats
  List.filled_by(count, _ => Member {
    speaks: draw_speaks(mix, edit rng),
    cats: if happens(mix.no_cats, edit rng) { :indifferent } else { Cats.all[rng.below(3)] },
    dogs: if happens(mix.dogs, edit rng) { Dogs.all[rng.between(1, 3)] } else { :indifferent },
    spare_seats: Spare(
      if happens(mix.six_seats, edit rng) { -2 } else { rng.between(fewest, most) }
    ),
    met: if mix.has_met_anyone { Acquaintance(rng.below(8)) } else { none },
  })
}

pub fn club_of(members: [Member]) -> List<Pair> {
  var club = plain_club(members.size)
  for position, member in members {
    edit pair = club[position]
    pair.seats = 8 + member.spare_seats
    if member.speaks != :english { pair.languages = ["Dutch"] }
    if member.speaks == :both { pair.languages.push("English") }
    if member.cats == :has_one { pair.pets = [:cat] }
    if member.cats == :allergic { pair.avoids = [:cat] }
    pair.has_assistance_dog = member.dogs is :has_one | :has_one_but_allergic
    if member.dogs is :allergic | :has_one_but_allergic { pair.avoids.push(:dog) }
    if member.met is some(other) and other < members.size and other != position {
      pair.met_last_time = [other]
    }
  }

  club
}

pub fn routes_of(hosts: [(Size, Size, Size)]) -> List<Route> {
  hosts.map(((starter, main, dessert)) => Route { starter, main, dessert })
}

// Routes for nine pairs, on which nobody meets twice. The tables, with their hosts first, are:
//   starter  0 1 2    3 4 5    7 6 8
//   main     6 0 3    1 4 7    8 2 5
//   dessert  4 0 8    5 1 6    2 3 7
pub fn nine_routes() -> List<Route> {
  routes_of([
    (0, 6, 4),
    (0, 1, 5),
    (0, 8, 2),
    (3, 6, 2),
    (3, 1, 4),
    (3, 8, 5),
    (7, 6, 5),
    (7, 1, 2),
    (7, 8, 4),
  ])
}

// Returns what the page for `club` and its `routes` says about the pairs who are coming `now`.
pub fn history_of(club: [Pair], routes: [Route], now: [Pair]) -> History {
  History.of(seatings.read(overview.page(Plan.check(club, routes))), now)
}

// Returns the history of a club whose starter in a hall is cancelled. Its guests were the first
// `count` pairs, who cook desserts. The next `count` cook starters, and the rest main courses.
pub fn after_a_hall(count: Size) -> History {
  var routes = List<OldRoute?>()
  for at in 0..count { routes.push(OldRoute { hosts: [none, 2 * count + at, at] }) }
  for at in 0..count {
    routes.push(OldRoute { hosts: [count + at, 2 * count + (at + 1) % count, (at + 2) % count] })
  }

  for at in 0..count {
    routes.push(OldRoute { hosts: [count + at, 2 * count + at, (at + 5) % count] })
  }

  History { routes, left: ["The hall"] }
}

pub fn longest_journey(plan: Plan) -> F64 {
  var longest = 0.0
  for pair in 0..plan.pairs.size {
    for km in plan.journeys(pair) { longest = max(longest, km) }
  }

  longest
}
