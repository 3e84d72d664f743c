import ./samples { plain_club }

test "an awkward number of pairs needs two larger tables" {
  var club = plain_club(each(10, 11))
  for edit pair in club { pair.seats = 7 }
  expect find(club)
    == ["The tables are too small. Between them, they need room for at least 2 more pairs."]
  club[0].seats = 8
  expect missing_places(club) == 1
  club[1].seats = Int.max_value()
  expect find(club).is_empty()
}

test "a pair with nowhere to go is named" {
  var club = plain_club(6)
  club[0].avoids = [:dog]
  for edit pair in club[2..] { pair.pets = [:dog] }
  expect find(club) == [
    "P0 must visit two homes that share a language with them and have no animal that they avoid, but the club has 1.",
  ]
}

test "a home that nobody can visit is named" {
  var club = plain_club(6)
  club[0].pets = [:cat]
  for edit pair in club { pair.avoids = [:cat] }
  expect find(club) == [
    "P0 can have no guests, since every pair avoids their pets or shares no language with them.",
  ]
}

test "a pair that's kept from too many others by assistance dogs is named, with that cause" {
  has_the_dog = each(true, false)
  var club = plain_club(6)
  for position, edit pair in club[..5] {
    if (position == 0) == has_the_dog {
      pair.has_assistance_dog = true
    } else {
      pair.avoids = [:dog]
    }
  }

  caveat = "That leaves out 4 pairs that they can't eat with, since an assistance dog would meet somebody who avoids dogs."
  no_homes = "P0 must visit two homes that share a language with them and have no animal that they avoid, but the club has"
  expect find(club) == ["{no_homes} 1. {caveat}"]

  club[5].languages = ["Thai"]
  expect find(club)[..2] == [
    "{no_homes} 0. {caveat}",
    "P0 can have no guests, since every pair avoids their pets or shares no language with them. {caveat}",
  ]
}
