// These tests run the real main on a simulated machine, for a fresh plan. Those in scenes/ do the
// same, with a file for each other subject.
import server/scenarios { CommandResult, run_command, write_file }
import ./scenes/clubs { example_club, nine_pairs, three_pairs, two_pairs }
import ./scenes/printed { pages_of }

// Runs a scene on a machine that has the command, and the three pairs in three.csv.
pub fn with_tool(scene: fn()) {
  scenarios.run(main, autostart: false, files: [("three.csv", three_pairs)], scene)
}

test "the pairs come from a file or from standard input" with scenarios {
  with_tool(() => {
    from_file = run_command("three.csv --effort 1")
    expect from_file.exit_code == 0 and from_file.stdout.contains("Cy & Di")
    expect run_command("- --effort 1", input: three_pairs) == from_file
  })
}

test "the example club gets the plan for the seed and effort that were asked for" with scenarios {
  with_tool(() => {
    write_file("club.csv", example_club)
    planned = run_command("club.csv --seed 7 --effort 1")
    plan = planner.make_plan(roster.read(example_club.utf8_lossy()).pairs, 7, 1)
    expect planned.stdout.starts_with(overview.page(plan)) and planned.stderr == ""
    expect run_command("club.csv --seed 8 --effort 1").stdout != planned.stdout
  })
}

test "input that can't be read exits with 2" with scenarios {
  with_tool(() => {
    expect run_command("x")
      == CommandResult { exit_code: 2, stderr: "dinner: \"x\": no such file or folder\n" }
    expect run_command("-", input: three_pairs.replace("Cy & Di", "")) == CommandResult {
      exit_code: 2,
      stderr: "dinner: line 3: name must be filled in, but is blank\n",
    }

    write_file("latin1.csv", [u8(0xe9)])
    expect run_command("latin1.csv") == CommandResult {
      exit_code: 2,
      stderr: "dinner: the file isn't UTF-8. Save it as \"CSV UTF-8\"\n",
    }
  })
}

test "without a plan, it prints only the reason and exits with 1" with scenarios {
  with_tool(() => {
    expect run_command("-", input: two_pairs()) == CommandResult {
      exit_code: 1,
      stderr: "dinner: no plan is possible:\n  Three courses need at least three pairs.\n",
    }

    allergic = run_command("- --effort 1", input: three_pairs.replace("dogs", "cats"))
    expect allergic.exit_code == 1 and allergic.stdout == ""
    expect allergic.stderr.contains("Ed & Flo")
  })
}

test "eleven pairs with seven seats each are asked for larger tables" with scenarios {
  with_tool(() => {
    club = nine_pairs
      + "Lars & Ebba,,52.0841,5.1048,6,English,,,,\nPaulo & Bia,,52.0987,5.1204,6,English,,,,"
    expect run_command("-", input: club.replace(",6,", ",7,")) == CommandResult {
      exit_code: 1,
      stderr: """
        dinner: no plan is possible:
          The tables are too small. Between them, they need room for at least 2 more pairs.

        """,
    }
  })
}

test "a warning doesn't stop the plan" with scenarios {
  with_tool(() => {
    warned = run_command("- --effort 1", input: three_pairs + "Gus & Hal")
    expect warned.exit_code == 0 and warned.stdout.starts_with("Progressive dinner for 3 pairs")
    expect warned.stderr
      == "dinner: warning: line 4: \"Gus & Hal\" under met_last_time isn't in this dinner\n"
  })
}

test "every warning is printed" with scenarios {
  with_tool(() => {
    warned = run_command("- --effort 1", input: three_pairs + "Gus; Hal; Ivy")
    expect warned.stderr.lines().map(line => "{line}") == ["Gus", "Hal", "Ivy"].map(
      name => "dinner: warning: line 4: \"{name}\" under met_last_time isn't in this dinner"
    )
  })
}

test "every pair's letter follows the organizer's page" with scenarios {
  with_tool(() => {
    pages = pages_of(run_command("three.csv --effort 1").stdout)
    expect pages.map(page => page.cut('\n').0) == [
      "Progressive dinner for 3 pairs",
      "Itinerary for Ann & Bo",
      "Itinerary for Cy & Di",
      "Itinerary for Ed & Flo",
    ]
  })
}
