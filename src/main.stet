// The command line, the files and the exit codes. No other module uses a port.
import cli
import io
import ./letters
import ./overview
import ./planner
import ./plans { Plan }
import ./roster
import ./search

// Plans a progressive dinner from a spreadsheet of pairs.
data Options {
  file: cli.FileOrDash,  // a CSV file with a row for each pair, or - for standard input
  out: cli.File?,  // save the plan and a letter for each pair in this new or empty folder
  more_languages: Text = "",  // also accept these languages, as in "Platt; Twi"
  seed: Int = 1,  // another number gives another plan
  effort: search.Effort = 200,  // how long to search
}

Options is cli.Cli {
  file as "FILE", out as "--out FOLDER", more_languages as "--more-languages NAMES"
}

const no_plan: u8 = 1
const bad_input: u8 = 2
const lost_output: u8 = 3

// Ends a run early.
data Stop { exit_code: u8, message: Text }

fn read_roster(file: cli.FileOrDash, added_languages: [Text]) -> roster.Roster {
  bytes = io.reader_or_stdin(file.path()).read_all() catch e {
    fail Stop { exit_code: bad_input, message: "{e}" }
  }

  text = bytes.utf8() else fail Stop {
    exit_code: bad_input,
    message: "the file isn't UTF-8. Save it as \"CSV UTF-8\"",
  }

  roster.read(text, added_languages) catch e {
    message = match e {
      roster.Mistake(mistake) => "line {mistake.line}: {mistake.message}"
      roster.UnknownLanguages(unknown) => describe(unknown)
    }

    fail Stop { exit_code: bad_input, message }
  }
}

fn describe(unknown: roster.UnknownLanguages) -> Text {
  "these items under languages aren't on the planner's list:\n"
    + unknown.items.map(((line, item)) => "  line {line}: \"{item}\"\n").join("")
    + "Write just each language's usual English name, with ; between them. To add languages to "
    + "the list, use --more-languages \"Platt; Twi\""
}

fn print(text: Str) {
  io.with_stdout(add => add(text)) catch e {
    fail Stop { exit_code: lost_output, message: "the output is incomplete: {e}" }
  }
}

fn print_letters(plan: Plan) {
  claim if succeeds { print.calls.size == plan.pairs.size }

  for pair in 0..plan.pairs.size { print("\n{"-".repeat(72)}\n\n{letters.letter(plan, pair)}") }
}

// Letters from two plans must never be mixed, so the folder has to be empty, and other runs wait.
// The organizer's page is saved last, so a folder that has it has every letter.
fn save_letters(folder: Path, plan: Plan, page: Str) {
  claim if succeeds { io.save_new.calls.size == plan.pairs.size + 1 }

  io.make_folders(folder)
  _lock = io.lock("{folder}/")
  if not io.list_names(folder).is_empty() {
    fail Stop { exit_code: bad_input, message: "the folder for --out isn't empty" }
  }

  for pair in 0..plan.pairs.size {
    io.save_new("{folder}/{letters.file_name(plan, pair)}", letters.letter(plan, pair))
  }

  io.save_new("{folder}/plan.txt", page)
}

fn run(options: Options) {
  claim before planner.make_plan(_, seed, effort) {
    seed == options.seed and effort == options.effort
  }

  club = read_roster(options.file, roster.names_in(options.more_languages))
  for warning in club.warnings { io.print_error("dinner: warning: {warning}") }
  plan = planner.make_plan(club.pairs, options.seed, options.effort) catch e {
    fail Stop { exit_code: no_plan, message: e.reason }
  }

  page = overview.page(plan)
  if options.out is some(folder) {
    save_letters(folder.path(), plan, page) catch io.Error(e) {
      fail Stop { exit_code: lost_output, message: "the letters weren't all saved: {e}" }
    }
  }

  print(page)
  if options.out is none { print_letters(plan) }
}

fn main() -> u8 {
  options = cli.read<Options>("dinner") catch e { return cli.report(e) }
  run(options) catch stop {
    io.print_error("dinner: {stop.message}")
    return stop.exit_code
  }

  0
}
