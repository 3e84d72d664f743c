// How what a spreadsheet says reaches the letters, the warnings and the mistakes.
import server/scenarios { CommandResult, read_file, run_command, write_file }
import ../main { with_tool }
import ../samples { club_file, headings_with_address }
import ./clubs { fifteen_pairs, nine_pairs, two_pairs, with_column }
import ./june { with_june }
import ./printed { letter_for }

test "a line break separates a list's items, and is a space in an address" with scenarios {
  with_tool(() => {
    file = """
      {headings_with_address}
      Ana & Luis,"12 Mill Lane\nFlat 2",52.0921,5.1187,6,"Dutch\nEnglish",,,"dog\nparrot",
      Mei & Jun,,52.0874,5.1242,6,English,"vegan\ngluten-free",,,
      Priya & Dev,,52.1012,5.1301,6,English,,"cat\nrabbit",,"Ana & Luis\nMei & Jun"
      """
    planned = run_command("- --effort 1", input: file)
    expect planned.stderr == "" and planned.exit_code == 0
    expect planned.stdout.count("  Where: 12 Mill Lane Flat 2 (52.09210, 5.11870)\n") == 2
    expect planned.stdout.count("  Mei & Jun: vegan; gluten-free\n") == 2
    expect planned.stdout.count("all of them: tree nuts, peanuts, soy, sesame, alcohol.\n") == 2
    expect planned.stdout.contains("""
      Pairs who also met last time:
        Ana & Luis with Priya & Dev (starter, main, dessert)
        Mei & Jun with Priya & Dev (starter, main, dessert)
      """)
  })
}

test "an address with a comma and no quotes is a mistake on its line" with scenarios {
  with_tool(() => {
    expect run_command("-", input: nine_pairs.replace("Square", "Square, Flat 2"))
      == CommandResult {
        exit_code: 2,
        stderr: "dinner: line 5: a row has a different number of cells than the header\n",
      }
  })
}

test "a column that isn't read gets a warning, with a plan, in a revision or with no plan"
    with scenarios {
  with_june(() => {
    (heading, cell) = each(("Food allergies", "peanuts"), ("assistance_dogs", "yes"))
    warning =
      "dinner: warning: the column \"{heading}\" wasn't read, since that isn't a known heading\n"
    for (club, flags, exit_code) in [
      (fifteen_pairs(), "", 0),
      (fifteen_pairs(), "--revise june", 0),
      (two_pairs(), "", 1),
    ] {
      plain = run_command("- --effort 1 {flags}", input: club)
      extended = with_column(club, heading, [("Ana & Luis", cell), ("Ann & Bo", cell)])
      expect plain.exit_code == exit_code
      expect run_command("- --effort 1 {flags}", input: extended)
        == CommandResult { ..plain, stderr: warning + plain.stderr }
    }
  })
}

test "pairs who each add fluent to their language aren't seated together" with scenarios {
  with_tool(() => {
    rows = [
      `Ana & Luis,52.0921,5.1187,6,"Thai, fluent",,,,`,
      `Mei & Jun,52.0874,5.1242,6,"Dutch, fluent",,,,`,
      `Priya & Dev,52.1012,5.1301,6,"Polish, fluent",,,,`,
      `Tom & Sam,52.0893,5.1098,6,"Greek, fluent",,,,`,
      `Zoe & Luc,52.0812,5.1335,6,"Hindi, fluent",,,,`,
      `Olga & Ivan,52.0958,5.1419,6,"Arabic, fluent",,,,`,
    ]
    refused = run_command("- --effort 1 --out june", input: club_file(rows))
    expect refused.exit_code == 2 and refused.stdout == ""
    expect read_file("june/plan.txt") is none and read_file("june/1-ana-luis.txt") is none
    for line in 2..=7 { expect refused.stderr.contains("line {line}: \"fluent\"") }
  })
}

test "words around a language are a mistake in the file, and not a lack of a plan" with scenarios {
  with_tool(() => {
    rows = [
      "Ana & Luis,52.0921,5.1187,6,English,,,,",
      "Mei & Jun,52.0874,5.1242,6,Spanish and English,,,,",
      "Priya & Dev,52.1012,5.1301,6,English,,,,",
      "Tom & Sam,52.0893,5.1098,6,English,,,,",
      "Zoe & Luc,52.0812,5.1335,6,Dutch; English (basic),,,,",
      "Olga & Ivan,52.0958,5.1419,6,English,,,,",
    ]
    expect run_command("- --effort 1", input: club_file(rows)) == CommandResult {
      exit_code: 2,
      stderr: """
        dinner: these items under languages aren't on the planner's list:
          line 3: "Spanish and English"
          line 6: "English (basic)"
        Write just each language's usual English name, with ; between them. To add languages to the list, use --more-languages "Platt; Twi"

        """,
    }
  })
}

test "--more-languages adds names for that run" with scenarios {
  with_tool(() => {
    rows = [
      "Ana & Luis,52.0921,5.1187,6,Platt; English; other,,,,",
      "Mei & Jun,52.0874,5.1242,6,PLATT; Dutch; ?,,,,",
      "Priya & Dev,52.1012,5.1301,6,platt,,,,",
    ]
    write_file("club.csv", club_file(rows))
    planned = run_command(`club.csv --effort 1 --more-languages "Twi; platt; English"`)
    expect planned.exit_code == 0 and planned.stderr == ""
    expect planned.stdout.count("  Language: Platt\n") == 9
    expect run_command("club.csv --effort 1").exit_code == 2
    expect run_command("three.csv --effort 1 --more-languages Twi;english")
      == run_command("three.csv --effort 1")
  })
}

test "a pair that wrote a cat allergy under diets isn't sent to a cat" with scenarios {
  with_tool(() => {
    rows = [
      "Ana & Luis,52.0921,5.1187,6,English,cat allergy,,,",
      "Mei & Jun,52.0874,5.1242,6,English,,cat,,",
      "Priya & Dev,52.1012,5.1301,6,English,,dog,,",
      "Tom & Sam,52.0893,5.1098,6,English,,cat,,",
      "Zoe & Luc,52.0812,5.1335,6,English,,,,",
      "Olga & Ivan,52.0958,5.1419,6,English,allergic to cats and dogs,,,",
      "Kofi & Abena,52.0779,5.1156,6,English,,,,",
      "Hana & Kenji,52.1034,5.0987,6,English,,,,",
      "Noor & Jo,52.0905,5.1221,6,English,,cat,,",
    ]
    planned = run_command("- --effort 1", input: club_file(rows))
    expect planned.exit_code == 0 and planned.stderr.count("warning") == 2
    expect planned.stdout.count("  Ana & Luis: cat allergy\n") == 2
    for host in ["Mei & Jun", "Tom & Sam", "Noor & Jo"] {
      expect not letter_for("Ana & Luis", planned.stdout).contains("at the home of {host}")
      expect not letter_for("Olga & Ivan", planned.stdout).contains("at the home of {host}")
    }

    expect not letter_for("Olga & Ivan", planned.stdout).contains("at the home of Priya & Dev")

    too_few = run_command("- --effort 1", input: club_file(rows[..3]))
    expect too_few.exit_code == 1 and too_few.stdout == ""
    expect too_few.stderr.contains("no plan is possible")
  })
}

test "no fish and no chicken are only diets" with scenarios {
  with_tool(() => {
    rows = [
      "Ana & Luis,52.0921,5.1187,6,English,no fish; no chicken,,,",
      "Mei & Jun,52.0874,5.1242,6,English,,goldfish,,",
      "Priya & Dev,52.1012,5.1301,6,English,,hens,,",
    ]
    planned = run_command("- --effort 1", input: club_file(rows))
    expect planned.exit_code == 0 and planned.stderr == ""
    expect planned.stdout.count("  Leave out: poultry, fish.\n") == 2
  })
}

test "a food under pet_allergies reaches both cooks" with scenarios {
  with_tool(() => {
    rows = [
      "Ana & Luis,52.0921,5.1187,6,English,vegan,,peanuts,",
      "Mei & Jun,52.0874,5.1242,6,English,sesame allergy,,sesame allergy; fish,",
      "Priya & Dev,52.1012,5.1301,6,English,,,dog,",
    ]
    planned = run_command("- --effort 1", input: club_file(rows))
    expect planned.exit_code == 0 and planned.stderr.count("warning") == 3
    expect planned.stdout.count("  Ana & Luis: vegan; peanuts\n") == 2
    expect planned.stdout.count("  Mei & Jun: sesame allergy; fish\n") == 2
    expect planned.stdout.count("  Priya & Dev: anything\n") == 2
    expect letter_for("Priya & Dev", planned.stdout).ends_with("""
      What your guests can eat
        Ana & Luis: vegan; peanuts
        Mei & Jun: sesame allergy; fish
        Leave out: beef and lamb, pork, poultry, gelatin, fish, shellfish, dairy, eggs, honey, peanuts, sesame.
        Before you choose a dish, ask Ana & Luis what "peanuts" means for them.
        Before you choose a dish, ask Mei & Jun what "fish" means for them.

      """)
  })
}

test "the foods that a guest named are left out, though the diet isn't understood" with scenarios {
  with_tool(() => {
    rows = [
      `Ana & Luis,52.0921,5.1187,6,English,"no nuts, eggs, fish",,,`,
      "Mei & Jun,52.0874,5.1242,6,English,no eggplant,,,",
      "Priya & Dev,52.1012,5.1301,6,English,no nuts (severe),,,",
    ]
    planned = run_command("- --effort 1", input: club_file(rows))
    expect letter_for("Priya & Dev", planned.stdout).ends_with("""
        Ana & Luis: no nuts; eggs; fish
        Mei & Jun: no eggplant
        Leave out: fish, eggs, tree nuts, peanuts.
        Before you choose a dish, ask Ana & Luis what "eggs" means for them.
        Before you choose a dish, ask Ana & Luis what "fish" means for them.
        Before you choose a dish, ask Mei & Jun what "no eggplant" means for them.

      """)
    expect letter_for("Ana & Luis", planned.stdout).ends_with("""
        Mei & Jun: no eggplant
        Priya & Dev: no nuts (severe)
        Leave out: tree nuts, peanuts.
        Before you choose a dish, ask Mei & Jun what "no eggplant" means for them.
        Before you choose a dish, ask Priya & Dev what "no nuts (severe)" means for them.

      """)
  })
}
