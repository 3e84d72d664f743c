// The letter that each pair receives, which has its itinerary and a note on its guests' diets.
import unicode
import ./menus
import ./plans { Course, Plan }

pub fn letter(plan: Plan, pair: Size) -> Text {
  claim result.starts_with("Itinerary for {plan.pairs[pair].name}\n")
  claim result.contains(itinerary(plan, pair))
  claim result.ends_with(menus.note(plan, pair))

  // Whoever is sent to this home with an assistance dog, at whichever course, is announced.
  claim every guest, route in plan.routes {
    if guest != pair
        and plan.pairs[guest].has_assistance_dog
        and any course: Course { route.host(course) == pair } {
      guests_with_dogs(plan, pair).has(guest) and result.contains(dogs_line(plan, pair))
    }
  }

  "Itinerary for {plan.pairs[pair].name}\n\n{itinerary(plan, pair)}\n{menus.note(plan, pair)}"
}

const max_file_title_bytes = 60  // This is well within any disk's limit on a name.

// Returns a name such as "07-ann-bo.txt". The number keeps it apart from every other pair's.
pub fn file_name(plan: Plan, pair: Size) -> Text {
  numbered_file_name(pair + 1, plan.pairs.size, plan.pairs[pair].name)
}

pub fn numbered_file_name(number: Int, club_size: Int, name: Str) -> Text {
  var spaced = "{number.zero_pad("{club_size}".size)} "
  for char in unicode.lower(name).first_bytes(max_file_title_bytes).chars {
    spaced.push_char(if is_part_of_word(char) { char } else { ' ' })
  }

  "{spaced.words().list().join("-")}.txt"
}

// Many scripts write their vowels and accents as marks.
fn is_part_of_word(char: Char) -> Bool {
  is_mark = unicode.category(char) is :nonspacing_mark | :spacing_mark
  unicode.is_letter(char) or char.is_digit() or (is_mark and not unicode.is_default_ignorable(char))
}

pub fn itinerary(plan: Plan, pair: Size) -> Text {
  claim every course: Course { result.contains(paragraph(plan, pair, course)) }

  var text = ""
  for course in Course.all { text.add(paragraph(plan, pair, course)) }
  if plan.routes[pair].dessert != pair {
    text.add("The way home is {plan.journeys(pair)[3].to_fixed(1)} km. ")
  }

  text + "Distances are as the crow flies.\n"
}

// Returns the part of an itinerary that is about one course.
fn paragraph(plan: Plan, pair: Size, course: Course) -> Text {
  spec sent_to = plan.routes[pair].host(course)
  claim if sent_to == pair {
    result.starts_with("{course.title}: you cook at home")
      and result.contains(dogs_line(plan, pair))
  } else {
    result.starts_with("{course.title}: at the home of {plan.pairs[sent_to].name}\n")
      and result.contains("  Where: {whereabouts(plan, sent_to)}\n")
  }

  claim result.contains("  Language: {plan.shared_languages(sent_to).join(" or ")}\n")

  host = plan.routes[pair].host(course)
  guests = plan.guests(host)
  other_guests =
    guests.filter(guest => guest != pair).map(guest => plan.pairs[guest].name).join("; ")
  var text = ""
  if host == pair {
    text.add("{course.title}: you cook at home, for {2 * (guests.size + 1)} people including you\n")
    text.add("  Guests: {other_guests}\n")
    text.add(dogs_line(plan, host))
  } else {
    text.add("{course.title}: at the home of {plan.pairs[host].name}\n")
    text.add("  Where: {whereabouts(plan, host)}\n")
    if not other_guests.is_empty() { text.add("  Other guests: {other_guests}\n") }
  }

  text.add("  Language: {plan.shared_languages(host).join(" or ")}\n")
  if host != pair or course != :starter {
    leg = Int(course)
    origin = if course == :starter {
      "home"
    } else {
      "the {Course.all[leg - 1].title.lower_ascii()}"
    }

    text.add("  Journey: {plan.journeys(pair)[leg].to_fixed(1)} km from {origin}\n")
  }

  text + "\n"
}

fn guests_with_dogs(plan: Plan, host: Size) -> List<Size> {
  claim every pair: Size {
    result.has(pair) == (plan.guests(host).has(pair) and plan.pairs[pair].has_assistance_dog)
  }

  plan.guests(host).filter(guest => plan.pairs[guest].has_assistance_dog)
}

// This is empty if no guest has an assistance dog.
fn dogs_line(plan: Plan, host: Size) -> Text {
  claim result.is_empty() == guests_with_dogs(plan, host).is_empty()
  claim result.is_empty() or result.starts_with("  Coming with an assistance dog: ")
  claim every guest in guests_with_dogs(plan, host) { result.contains(plan.pairs[guest].name) }

  owners = guests_with_dogs(plan, host)
  names = owners.map(guest => plan.pairs[guest].name)
  prove every name in names { names.join("; ").contains(name) }
  if names.is_empty() { "" } else { "  Coming with an assistance dog: {names.join("; ")}\n" }
}

fn whereabouts(plan: Plan, host: Size) -> Text {
  claim result.starts_with(plan.pairs[host].address)
  claim result.contains(plan.pairs[host].home.coordinates())

  pair = plan.pairs[host]
  if pair.address.is_empty() {
    pair.home.coordinates()
  } else {
    "{pair.address} ({pair.home.coordinates()})"
  }
}
