// The organizer's page, which has every table and each compromise that the plan makes.
import unicode
import ./meetings { Meeting }
import ./plans { Course, Plan }

pub fn page(plan: Plan) -> Text {
  claim result.contains(
    meetings_section(plan, "Pairs who share a table more than once", meetings.repeats(plan))
  )
  claim result.contains(
    meetings_section(plan, "Pairs who also met last time", meetings.reunions(plan))
  )

  var sections: List<Text> = ["Progressive dinner for {plan.pairs.size} pairs\n"]
  for course in Course.all { sections.push(tables_section(plan, course)) }
  sections.push(
    meetings_section(plan, "Pairs who share a table more than once", meetings.repeats(plan))
  )
  sections.push(meetings_section(plan, "Pairs who also met last time", meetings.reunions(plan)))
  sections.push(journeys_section(plan))
  sections.join("\n")
}

fn tables_section(plan: Plan, course: Course) -> Text {
  var rows: List<List<Text>> = [["  Hosts", "Guests", "People", "Language"]]
  for host, route in plan.routes {
    if route.host(course) != host { continue }
    guests = plan.guests(host)
    rows.push([
      "  {plan.pairs[host].name}",
      guests.map(guest => plan.pairs[guest].name).join("; "),
      "{2 * (guests.size + 1)}",
      plan.shared_languages(host).join(" or "),
    ])
  }

  "{course.title}\n{unicode.format_table(rows, [])}"
}

fn meetings_section(plan: Plan, title: Str, listed: [Meeting]) -> Text {
  claim every meeting in listed { result.contains(meeting_line(plan, meeting)) }

  if listed.is_empty() { return "{title}: none\n" }
  var section = "{title}:\n"
  for meeting in listed { section.add(meeting_line(plan, meeting)) }
  section
}

fn meeting_line(plan: Plan, meeting: Meeting) -> Text {
  claim result.starts_with(
    "  {plan.pairs[meeting.first].name} with {plan.pairs[meeting.second].name} ("
  )

  courses = meetings.courses_together(plan.routes[meeting.first], plan.routes[meeting.second])
  names = "{plan.pairs[meeting.first].name} with {plan.pairs[meeting.second].name}"
  "  {names} ({courses.map(course => course.name).join(", ")})\n"
}

fn journeys_section(plan: Plan) -> Text {
  var total = 0.0, longest = 0.0, traveler = 0
  for pair in 0..plan.pairs.size {
    for km in plan.journeys(pair) {
      total += km
      if km > longest { (longest, traveler) = (km, pair) }
    }
  }

  """
    Journeys, as the crow flies
      A pair's evening, from home to home: {(total / F64(plan.pairs.size)).to_fixed(1)} km on average
      The longest single journey: {longest.to_fixed(1)} km, by {plan.pairs[traveler].name}

    """
}
