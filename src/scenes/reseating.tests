// Who moves in a revision, when the club has changed.
import server/scenarios { CommandResult, run_command }
import ./clubs { fifteen_pairs, fifteen_tables, fifteen_without, three_pairs, two_pairs }
import ./june { revise_june, with_june }
import ./printed { Changes, changes_in, letters_in }

// Returns the hosts and guests of each table that june doesn't have.
fn new_tables(revised: CommandResult) -> List<Text> {
  tables_on(revised.stdout).filter(table => not tables_on(fifteen_tables).has(table))
}

fn tables_on(page: Str) -> List<Text> {
  rows = page.cut_text("Pairs who share").0.lines().filter(line => line.starts_with("  "))
  rows.map(
    row => row.split_text("  ")
      .filter(cell => not cell.is_blank())[..2]
      .map(cell => cell.trim())
      .join(": ")
  )
}

test "a cancellation moves two guests, and the new folder is revised in turn" with scenarios {
  with_june(() => {
    club = fifteen_without("Olga & Ivan")
    revised = revise_june(club, "--out july")
    expect changes_in(revised) == Changes {
      left: "Olga & Ivan",
      moved: "Priya & Dev (dessert); Zoë & Luc (dessert)",
      new_notes: "Ana & Luis; Mei & Jun; Kofi & Abena; Sara & Omid",
      recipients: "Ana & Luis; Mei & Jun; Priya & Dev; Tom & Sam; Zoë & Luc; Kofi & Abena; Hana & Kenji; Noor & Jo; Paulo & Bia; Sara & Omid",
    }

    expect letters_in(revised).is_empty()
    expect new_tables(revised) == [
      "Ana & Luis: Sara & Omid",
      "Mei & Jun: Paulo & Bia",
      "Kofi & Abena: Mei & Jun; Priya & Dev; Noor & Jo",
      "Sara & Omid: Tom & Sam; Zoë & Luc; Hana & Kenji",
    ]
    expect revise_june(club, "--out again") == revised

    later = club.replace("Spanish; English,,cat", "Spanish; English,sesame allergy,cat")
    in_turn = run_command("- --revise july", input: later)
    expect changes_in(in_turn)
      == Changes { new_notes: "Hana & Kenji; Paulo & Bia", recipients: "Hana & Kenji; Paulo & Bia" }
    expect letters_in(in_turn) == ["Hana & Kenji", "Paulo & Bia"]
  })
}

test "a pair that remembers an allergy trades one seat" with scenarios {
  with_june(() => {
    revised = revise_june(fifteen_pairs().replace("Persian; English,,,", "Persian; English,,,cats"))
    expect changes_in(revised) == Changes {
      moved: "Tom & Sam (starter); Sara & Omid (starter)",
      new_notes: "Ana & Luis; Lars & Ebba",
      recipients: "Ana & Luis; Tom & Sam; Olga & Ivan; Kofi & Abena; Lars & Ebba; Sara & Omid",
    }

    expect new_tables(revised)
      == ["Ana & Luis: Tom & Sam; Olga & Ivan", "Lars & Ebba: Kofi & Abena; Sara & Omid"]
  })
}

test "a pair that joins takes the place of one that left" with scenarios {
  with_june(() => {
    joining = "Kai & Bo,4 Bakery Court,52.0969,5.1148,6,English; French,no pork,,,"
    revised = revise_june(fifteen_without("Tom & Sam") + joining)
    expect changes_in(revised) == Changes {
      left: "Tom & Sam",
      joined: "Kai & Bo",
      moved: "Amira & Karim (main); Noor & Jo (main)",
      new_notes: "Lars & Ebba; Sara & Omid",
      recipients: "Amira & Karim; Kofi & Abena; Hana & Kenji; Noor & Jo; Lars & Ebba; Sara & Omid; Kai & Bo",
    }

    expect new_tables(revised) == [
      "Lars & Ebba: Kofi & Abena; Kai & Bo",
      "Kai & Bo: Amira & Karim; Noor & Jo",
      "Sara & Omid: Hana & Kenji; Kai & Bo",
    ]
  })
}

test "one pair cooks another course when its seats are needed there" with scenarios {
  with_june(() => {
    revised = revise_june(fifteen_without("Priya & Dev"))
    expect changes_in(revised) == Changes {
      left: "Priya & Dev",
      new_cooks: "Olga & Ivan (main, was dessert)",
      moved: "Zoë & Luc (dessert); Olga & Ivan (main, dessert); Sara & Omid (main); Ewa & Piotr (main)",
      new_notes: "Mei & Jun; Amira & Karim; Olga & Ivan; Kofi & Abena; Sara & Omid",
      recipients: "Mei & Jun; Tom & Sam; Amira & Karim; Zoë & Luc; Olga & Ivan; Kofi & Abena; Hana & Kenji; Noor & Jo; Paulo & Bia; Sara & Omid; Ewa & Piotr",
    }

    expect new_tables(revised) == [
      "Amira & Karim: Hana & Kenji",
      "Mei & Jun: Paulo & Bia; Sara & Omid",
      "Olga & Ivan: Ewa & Piotr",
      "Kofi & Abena: Mei & Jun; Olga & Ivan; Noor & Jo",
      "Sara & Omid: Tom & Sam; Zoë & Luc; Hana & Kenji",
    ]
  })
}

test "without a plan, a revision ends as a fresh run does" with scenarios {
  with_june(() => {
    for club in [two_pairs(), three_pairs.replace("dogs", "cats")] {
      refused = revise_june(club)
      expect refused.exit_code == 1 and refused == run_command("- --effort 5", input: club)
    }
  })
}
