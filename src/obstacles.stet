// Finds the simple reasons why a club can have no plan, so that the organizer knows whom to ask for
// what. A club that has none of them may still have no plan.
import ./moves
import ./pairs { Pair }

// Returns each reason as a sentence.
pub fn find(pairs: [Pair]) -> List<Text> {
  if pairs.size < moves.min_pairs { return ["Three courses need at least three pairs."] }

  var reasons = List<Text>()
  missing = missing_places(pairs)
  if missing > 0 {
    reasons.push(
      "The tables are too small. Between them, they need room for at least {missing.with_noun("more pair", "more pairs")}."
    )
  }

  for position, pair in pairs {
    var homes = 0, guests = 0, dog_clashes = 0
    for other_position, other in pairs {
      if other_position == position or not share_a_language(pair, other) { continue }
      if pair.has_dog_clash(other) {
        dog_clashes += 1
        continue
      }

      homes += Int(not other.is_unsafe_for(pair))
      guests += Int(not pair.is_unsafe_for(other))
    }

    caveat = describe_dog_clashes(dog_clashes)
    if homes < 2 {
      reasons.push(
        "{pair.name} must visit two homes that share a language with them and have no animal that they avoid, but the club has {homes}.{caveat}"
      )
    }

    if guests == 0 {
      reasons.push(
        "{pair.name} can have no guests, since every pair avoids their pets or shares no language with them.{caveat}"
      )
    }
  }

  reasons
}

// Returns a sentence to follow a reason, or nothing if there are no clashes.
fn describe_dog_clashes(count: Int) -> Text {
  if count == 0 { return "" }
  " That leaves out {count.with_noun("pair", "pairs")} that they can't eat with, since an assistance dog would meet somebody who avoids dogs."
}

fn share_a_language(one: Pair, other: Pair) -> Bool {
  one.languages.any(language => other.languages.has(language))
}

// Returns a lower bound on the places for pairs that have to be added. The course with the fewest
// hosts has at most a third of them, and the two with the fewest have at most two thirds. Those
// hosts have to seat everyone, so the largest tables have to be able to.
fn missing_places(pairs: [Pair]) -> Int {
  places = pairs.map(pair => min(pair.seats / 2, pairs.size)).sorted()
  var missing = 0
  for courses in 1..=3 {
    missing = max(missing, courses * pairs.size - places.last_items(courses * pairs.size / 3).sum())
  }

  missing
}
