// Takes apart what the command prints, as its readers would.
import server/scenarios { CommandResult }

// Returns the organizer's page, and then each letter.
pub fn pages_of(printed: Str) -> List<Text> {
  printed.split_text("\n{"-".repeat(72)}\n\n").map(page => "{page}")
}

pub fn letter_for(name: Str, printed: Str) -> Text {
  pages = pages_of(printed)
  pages.first_where(page => page.starts_with("Itinerary for {name}\n")) else panic("no letter")
}

// Returns the pairs whose letters a run printed.
pub fn letters_in(run: CommandResult) -> List<Text> {
  titles = pages_of(run.stdout)[1..].map(page => "{page.cut('\n').0}")
  titles.map(title => "{title.strip_prefix("Itinerary for ") else panic("not a letter")}")
}

// What each line under Changes says. `changes_in` has their labels.
pub data Changes {
  left: Text = "none",
  joined: Text = "none",
  new_cooks: Text = "none",
  moved: Text = "none",
  new_notes: Text = "none",
  recipients: Text = "none",
}

pub fn changes_in(revised: CommandResult) -> Changes {
  expect revised.exit_code == 0
  page = pages_of(revised.stdout)[0]
  section = page.cut_text("\n\nChanges\n").1 else panic("no changes")
  [left, joined, new_cooks, moved, new_notes, recipients] =
    section.lines() else panic("there are six lines under Changes")
  Changes {
    left: after("Left", left),
    joined: after("Joined", joined),
    new_cooks: after("Cooking another course", new_cooks),
    moved: after("Moved", moved),
    new_notes: after("New guests or diets", new_notes),
    recipients: after("Send a letter to", recipients),
  }
}

fn after(label: Str, line: Str) -> Text {
  line.strip_prefix("  {label}: ") else panic("a line has another label")
}
