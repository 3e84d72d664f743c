// The command line, the files and the exit codes. No other module uses a port.
import cli
import io
import ./annealing { Effort }
import ./changes { Revision }
import ./history { History }
import ./letters
import ./old_letters { OldLetters }
import ./overview
import ./pairs { Pair }
import ./planner
import ./plans { Plan }
import ./roster
import ./seatings { Seating }
import ./sheets
import ./spoken_languages { UnknownLanguages }

// Plans a progressive dinner from a spreadsheet of pairs.
data Options {
  file: cli.FileOrDash,  // a CSV file with a row for each pair, or - for standard input
  out: cli.File?,  // save the plan and a letter for each pair in this new or empty folder
  revise: cli.File?,  // change as little as possible of the plan that --out saved in this folder
  more_languages: Text = "",  // also accept these languages, as in "Platt; Twi"
  seed: Int = 1,  // another number gives another plan
  effort: Effort = 200,  // how long to search
}

Options is cli.Cli {
  file as "FILE",
  out as "--out FOLDER",
  revise as "--revise FOLDER",
  more_languages as "--more-languages NAMES"
}

const no_plan: u8 = 1
const bad_input: u8 = 2
const lost_output: u8 = 3

// Ends a run early.
data Stop { exit_code: u8, message: Text }

fn read_roster(file: cli.FileOrDash, added_languages: [Text]) -> roster.Roster {
  bytes = io.reader_or_stdin(file.path()).read_all() catch e {
    fail Stop { exit_code: bad_input, message: "{e}" }
  }

  text = bytes.utf8() else fail Stop {
    exit_code: bad_input,
    message: "the file isn't UTF-8. Save it as \"CSV UTF-8\"",
  }

  roster.read(text, added_languages) catch e {
    message = match e {
      sheets.Mistake(mistake) => "line {mistake.line}: {mistake.message}"
      UnknownLanguages(unknown) => describe(unknown)
    }

    fail Stop { exit_code: bad_input, message }
  }
}

fn describe(unknown: UnknownLanguages) -> Text {
  "these items under languages aren't on the planner's list:\n"
    + unknown.items.map(((line, item)) => "  line {line}: \"{item}\"\n").join("")
    + "Write just each language's usual English name, with ; between them. To add languages to "
    + "the list, use --more-languages \"Platt; Twi\""
}

// Reading a named pipe would wait forever.
fn read_saved(path: Path) -> Text {
  if io.stat(path) is some(stat) and stat.kind != :file { fail io.error(path, :not_file) }
  io.read_text(path)
}

fn read_seating(folder: Path) -> Seating {
  seatings.read(read_saved("{folder}/plan.txt")) catch e {
    reason = match e {
      io.Error(error) => "{error}"
      seatings.BadPage(bad) => bad.reason
    }

    fail Stop { exit_code: bad_input, message: "plan.txt can't be revised: {reason}" }
  }
}

// A letter that can't be read, for whatever reason, is left out, and so is sent again.
fn read_old_letters(folder: Path, seating: Seating) -> OldLetters {
  var files = List<old_letters.File>()
  names = io.list_names(folder) catch _ { [] }
  for name in names {
    if old_letters.number_of(name, seating) is none { continue }
    text = read_saved("{folder}/{name}") catch _ { continue }
    files.push(old_letters.File { name, text })
  }

  old_letters.find(files, seating)
}

fn print(text: Str) {
  io.with_stdout(add => add(text)) catch e {
    fail Stop { exit_code: lost_output, message: "the output is incomplete: {e}" }
  }
}

fn print_letters(plan: Plan, recipients: [Size]) {
  claim if succeeds { print.calls.size == recipients.size }

  for pair in recipients { print("\n{"-".repeat(72)}\n\n{letters.letter(plan, pair)}") }
}

// Letters from two plans must never be mixed, so the folder has to be empty, and other runs wait.
// The organizer's page is saved last, so a folder that has it has every letter.
fn save_letters(folder: Path, plan: Plan, page: Str) {
  claim if succeeds { io.save_new.calls.size == plan.pairs.size + 1 }

  io.make_folders(folder)
  _lock = io.lock("{folder}/")
  if not io.list_names(folder).is_empty() {
    fail Stop { exit_code: bad_input, message: "the folder for --out isn't empty" }
  }

  for pair in 0..plan.pairs.size {
    io.save_new("{folder}/{letters.file_name(plan, pair)}", letters.letter(plan, pair))
  }

  io.save_new("{folder}/plan.txt", page)
}

// `recipients` are the pairs who need a letter.
data Outcome { plan: Plan, page: Text, recipients: List<Size> }

fn plan_afresh(pairs: [Pair], options: Options) -> Outcome {
  claim before planner.make_plan(_, seed, effort) {
    seed == options.seed and effort == options.effort
  }

  claim if succeeds {
    result.recipients.size == result.plan.pairs.size
      and every position, pair in result.recipients { pair == position }
  }

  plan = planner.make_plan(pairs, options.seed, options.effort)
  Outcome { page: overview.page(plan), recipients: plans.everyone(pairs.size), plan }
}

fn revise(folder: Path, pairs: [Pair], options: Options) -> Outcome {
  claim before planner.revise(_, _, seed, effort) {
    seed == options.seed and effort == options.effort
  }

  seating = read_seating(folder)
  sent = read_old_letters(folder, seating)
  before = History.of(seating, pairs)
  plan = planner.revise(pairs, before, options.seed, options.effort)
  revision = Revision { plan, history: before, old_letters: sent }
  Outcome {
    page: "{overview.page(plan)}\n{revision.section()}",
    recipients: revision.recipients(),
    plan,
  }
}

fn run(options: Options) {
  club = read_roster(options.file, spoken_languages.names_in(options.more_languages))
  for warning in club.warnings { io.print_error("dinner: warning: {warning}") }
  outcome = match options.revise {
    some(folder) => revise(folder.path(), club.pairs, options)
    none => plan_afresh(club.pairs, options)
  } catch planner.NoPlan(e) {
    fail Stop { exit_code: no_plan, message: e.reason }
  }

  if options.out is some(folder) {
    save_letters(folder.path(), outcome.plan, outcome.page) catch io.Error(e) {
      fail Stop { exit_code: lost_output, message: "the letters weren't all saved: {e}" }
    }
  }

  print(outcome.page)
  if options.out is none { print_letters(outcome.plan, outcome.recipients) }
}

fn main() -> u8 {
  options = cli.read<Options>("dinner") catch e { return cli.report(e) }
  run(options) catch stop {
    io.print_error("dinner: {stop.message}")
    return stop.exit_code
  }

  0
}
