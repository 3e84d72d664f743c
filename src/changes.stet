// What a revision changes, and who has to be told.
import ./history { History }
import ./letters
import ./menus
import ./old_letters { OldLetters }
import ./plans { Course, Plan }

pub data Revision { plan: Plan, history: History, old_letters: OldLetters }

fn Revision.everyone(self) -> List<Size> { plans.everyone(@plan.pairs.size) }
fn Revision.name(self, pair: Size) -> Str { @plan.pairs[pair].name }
fn Revision.has_joined(self, pair: Size) -> Bool { @history.routes[pair] is none }

// Returns the pairs who need a new letter.
pub fn Revision.recipients(self) -> List<Size> {
  claim every pair: Size {
    result.has(pair)
      == (pair < @plan.pairs.size
        and (@history.routes[pair] is none
          or @old_letters.of_pair(@plan.pairs[pair].name) != letters.letter(@plan, pair)))
  }

  // A pair that isn't told already has the homes, the course and the diets of this plan.
  claim every pair in 0..@plan.pairs.size {
    result.has(pair)
      or (@old_letters.of_pair(@plan.pairs[pair].name) is some(sent)
        and sent.contains(letters.itinerary(@plan, pair))
        and sent.ends_with(menus.note(@plan, pair)))
  }

  @everyone().filter(
    pair => @has_joined(pair) or @old_letters.of_pair(@name(pair)) != letters.letter(@plan, pair)
  )
}

// A letter ends with its note, whose heading is the only line of its kind.
fn Revision.has_new_note(self, pair: Size) -> Bool {
  if @has_joined(pair) { return false }
  old_letter = @old_letters.of_pair(@name(pair)) else return true
  not old_letter.ends_with("\n{menus.note(@plan, pair)}")
}

fn Revision.describe_new_course(self, pair: Size) -> Text? {
  was = (try @history.routes[pair]).course_cooked(pair)
  now = @plan.routes[pair].course_cooked(pair)
  if now == was { none } else { "{@name(pair)} ({now.name}, was {was.name})" }
}

fn Revision.describe_moves(self, pair: Size) -> Text? {
  before = try @history.routes[pair]
  courses = Course.all.filter(course => before.host(course) != @plan.routes[pair].host(course))
  if courses.is_empty() { return none }
  "{@name(pair)} ({courses.map(course => course.name).join(", ")})"
}

fn Revision.names_line(self, label: Str, listed: [Size]) -> Text {
  claim every pair in listed { result.contains(@plan.pairs[pair].name) }

  line(label, listed.map(pair => @plan.pairs[pair].name))
}

fn line(label: Str, items: [Text]) -> Text {
  "  {label}: {if items.is_empty() { "none" } else { items.join("; ") }}\n"
}

// Returns the section that ends the organizer's page.
pub fn Revision.section(self) -> Text {
  claim result.ends_with(@names_line("Send a letter to", @recipients()))

  everyone = @everyone()
  "Changes\n"
    + line("Left", @history.left)
    + @names_line("Joined", everyone.filter(pair => @has_joined(pair)))
    + line("Cooking another course", everyone.filter_map(pair => @describe_new_course(pair)))
    + line("Moved", everyone.filter_map(pair => @describe_moves(pair)))
    + @names_line("New guests or diets", everyone.filter(pair => @has_new_note(pair)))
    + @names_line("Send a letter to", @recipients())
}
