// Assistance dogs, in fresh plans and then in revisions.
import server/scenarios { CommandResult, main_host, read_file, run_command, write_file }
import ../main { with_tool }
import ../samples { club_file }
import ./clubs { fifteen_pairs, fifteen_without, nine_pairs, three_pairs, with_dog_column }
import ./june { revise_june, save_as_june, with_june }
import ./printed { Changes, changes_in, letter_for, letters_in, pages_of }

// Returns each line about assistance dogs that a run printed, after the title of its letter.
fn dog_lines(printed: Str) -> List<Text> {
  var found = List<Text>()
  for page in pages_of(printed) {
    for line in page.lines() {
      if line.contains("assistance dog") { found.push("{page.cut('\n').0} / {line.trim()}") }
    }
  }

  found
}

// Priya & Dev are the only ones of the fifteen who avoid dogs.
fn without_dog_allergy(club: Str) -> Text { club.replace("vegetarian,,dogs", "vegetarian,,") }

test "a mistake under assistance_dog exits with 2, and prints and saves nothing" with scenarios {
  with_june(() => {
    write_file("three.csv", with_dog_column(three_pairs, [("Cy & Di", "guide dog")]))
    expect run_command("three.csv --out july") == CommandResult {
      exit_code: 2,
      stderr: "dinner: line 3: assistance_dog must be yes, no or blank, but is \"guide dog\"\n",
    }

    club = with_dog_column(fifteen_pairs(), [("Tom & Sam", "maybe"), ("Noor & Jo", "yes")])
    expect revise_june(club, "--out july") == CommandResult {
      exit_code: 2,
      stderr: "dinner: line 5: assistance_dog must be yes, no or blank, but is \"maybe\"\n",
    }

    expect not main_host().edit_disk(disk => disk.files.any((path, _) => path.contains("july")))
  })
}

test "a column in which nobody has an assistance dog changes nothing" with scenarios {
  with_june(() => {
    club = with_dog_column(fifteen_pairs(), [("Ana & Luis", "no"), ("Noor & Jo", "N/A")])
    expect run_command("- --effort 1", input: club) == run_command("club.csv --effort 1")
    expect revise_june(club) == revise_june(fifteen_pairs())
  })
}

test "each cook's letter names the guests who come with an assistance dog" with scenarios {
  with_tool(() => {
    rows = [
      "Ana & Luis,52.0921,5.1187,6,English,no fish; no chicken,,,",
      "Mei & Jun,52.0874,5.1242,6,English,,goldfish,,",
      "Priya & Dev,52.1012,5.1301,6,English,,hens,,",
    ]
    answers = [("Ana & Luis", "yes"), ("Mei & Jun", "no"), ("Priya & Dev", "yes")]
    planned = run_command("- --effort 1", input: with_dog_column(club_file(rows), answers))
    expect planned.exit_code == 0 and planned.stderr == ""
    expect dog_lines(planned.stdout) == [
      "Itinerary for Ana & Luis / Coming with an assistance dog: Priya & Dev",
      "Itinerary for Mei & Jun / Coming with an assistance dog: Ana & Luis; Priya & Dev",
      "Itinerary for Priya & Dev / Coming with an assistance dog: Ana & Luis",
    ]
    expect letter_for("Mei & Jun", planned.stdout).contains("""
      you cook at home, for 6 people including you
        Guests: Ana & Luis; Priya & Dev
        Coming with an assistance dog: Ana & Luis; Priya & Dev
        Language: English
      """)
  })
}

test "a fresh plan keeps an assistance dog from a pair that avoids dogs, however it says so"
    with scenarios {
  with_tool(() => {
    cells = each("vegetarian,,dogs", "dog allergy,,", ",,any", ",,fur")
    club = fifteen_pairs().replace("vegetarian,,dogs", cells)
    owners = ["Amira & Karim", "Olga & Ivan", "Sara & Omid", "Noor & Jo"]
    planned =
      run_command("- --effort 1", input: with_dog_column(club, owners.map(name => (name, "yes"))))
    expect planned.exit_code == 0 and dog_lines(planned.stdout).size >= owners.size
    for owner in owners {
      expect not letter_for("Priya & Dev", planned.stdout).contains(owner)
    }
  })
}

test "there's no plan if an assistance dog has to meet a pair that avoids dogs" with scenarios {
  with_tool(() => {
    refused = run_command("- --effort 1 --out june", input: with_dog_column(three_pairs, [
      ("Ann & Bo", "yes"),
    ]))
    expect refused.exit_code == 1 and refused.stdout == "" and read_file("june/plan.txt") is none
    expect refused.stderr.starts_with("dinner: no plan is possible:\n  Ann & Bo must visit")
    expect refused.stderr.contains("\n  Ed & Flo must visit")
    expect refused.stderr.count(
      "leaves out 1 pair that they can't eat with, since an assistance dog"
    ) == 2
  })
}

test "a cook who gains the line about a dog is sent a letter, but has no new guests"
    with scenarios {
  with_june(() => {
    answers = [
      ("Ana & Luis", "No"),
      ("Mei & Jun", "none"),
      ("Tom & Sam", "-"),
      ("Hana & Kenji", "YES"),
    ]
    revised = revise_june(with_dog_column(without_dog_allergy(fifteen_pairs()), answers))
    expect changes_in(revised) == Changes { recipients: "Amira & Karim; Sara & Omid" }
    expect dog_lines(revised.stdout) == [
      "Itinerary for Amira & Karim / Coming with an assistance dog: Hana & Kenji",
      "Itinerary for Sara & Omid / Coming with an assistance dog: Hana & Kenji",
    ]
  })
}

test "a folder with an assistance dog is revised in turn, as dogs come and go" with scenarios {
  with_june(() => {
    just_letters = Changes { recipients: "Tom & Sam; Kofi & Abena" }
    club = with_dog_column(without_dog_allergy(fifteen_pairs()), [("Noor & Jo", "yes")])
    saved = revise_june(club, "--out july")
    expect changes_in(saved) == just_letters and letters_in(saved).is_empty()

    dropped = run_command("- --revise july", input: without_dog_allergy(fifteen_pairs()))
    expect changes_in(dropped) == just_letters and dog_lines(dropped.stdout).is_empty()

    later = with_dog_column(without_dog_allergy(fifteen_without("Olga & Ivan")), [
      ("Priya & Dev", "yes"),
      ("Noor & Jo", "yes"),
    ])
    revised = run_command("- --revise july --effort 5", input: later)
    expect changes_in(revised) == Changes {
      left: "Olga & Ivan",
      moved: "Priya & Dev (dessert); Zoë & Luc (dessert)",
      new_notes: "Ana & Luis; Mei & Jun; Kofi & Abena; Sara & Omid",
      recipients: "Ana & Luis; Mei & Jun; Priya & Dev; Tom & Sam; Amira & Karim; Zoë & Luc; Kofi & Abena; Hana & Kenji; Noor & Jo; Paulo & Bia; Sara & Omid",
    }

    expect dog_lines(revised.stdout) == [
      "Itinerary for Tom & Sam / Coming with an assistance dog: Noor & Jo",
      "Itinerary for Amira & Karim / Coming with an assistance dog: Priya & Dev",
      "Itinerary for Kofi & Abena / Coming with an assistance dog: Priya & Dev; Noor & Jo",
    ]
  })
}

test "an assistance dog that meets nobody who avoids dogs moves nobody" with scenarios {
  with_june(() => {
    // Priya & Dev avoid dogs, and Zoë & Luc, who eat with them, only avoid cats.
    club = with_dog_column(fifteen_pairs(), [("Priya & Dev", "yes"), ("Noor & Jo", "yes")])
    changes = changes_in(revise_june(club))
    expect changes == Changes { recipients: changes.recipients }
  })
}

test "a revision parts an assistance dog from a pair that avoids dogs" with scenarios {
  with_june(() => {
    // In June's plan these are the host of Priya & Dev, a guest beside them, and their own guest.
    owner = each("Amira & Karim", "Hana & Kenji", "Sara & Omid")
    revised = revise_june(with_dog_column(fifteen_pairs(), [(owner, "yes")]), "--out july")
    expect changes_in(revised).new_cooks == "none"
    expect changes_in(revised).recipients.contains("Priya & Dev")
    expect read_file("july/03-priya-dev.txt") is some(letter) and not letter.contains(owner)
  })
}

test "a guest with a new assistance dog trades seats, when its host avoids dogs" with scenarios {
  with_tool(() => {
    club = nine_pairs + """
      Lars & Ebba,,52.0841,5.1048,6,English,,,,
      Paulo & Bia,,52.0987,5.1204,6,English,,cat,cat,
      Sara & Omid,,52.0998,5.1076,6,English,,,,
      Ewa & Piotr,,52.0852,5.1391,6,English,,,dog,
      Amira & Karim,,52.1065,5.1123,6,English,,,,
      Kai & Bo,,52.0969,5.1148,6,English,,cat,cat,
      """
    save_as_june(club, """
      Progressive dinner for 15 pairs

      Starter
        Ana & Luis     Mei & Jun; Priya & Dev     6  English
        Tom & Sam      Zoe & Luc; Olga & Ivan     6  English
        Kofi & Abena   Hana & Kenji; Noor & Jo    6  English
        Lars & Ebba    Paulo & Bia; Sara & Omid   6  English
        Ewa & Piotr    Amira & Karim; Kai & Bo    6  English

      Main course
        Mei & Jun      Tom & Sam; Kai & Bo        6  English
        Zoe & Luc      Priya & Dev; Kofi & Abena  6  English
        Hana & Kenji   Olga & Ivan; Lars & Ebba   6  English
        Paulo & Bia    Noor & Jo; Ewa & Piotr     6  English
        Amira & Karim  Ana & Luis; Sara & Omid    6  English

      Dessert
        Priya & Dev    Hana & Kenji; Ewa & Piotr  6  English
        Olga & Ivan    Ana & Luis; Paulo & Bia    6  English
        Noor & Jo      Tom & Sam; Amira & Karim   6  English
        Sara & Omid    Mei & Jun; Kofi & Abena    6  English
        Kai & Bo       Zoe & Luc; Lars & Ebba     6  English
      """)

    with_cat = club.replace("5.1335,6,English,,", "5.1335,6,English,,cat")  // That's Zoe & Luc.
    revised = revise_june(with_dog_column(with_cat, [("Amira & Karim", "yes")]))
    expect changes_in(revised) == Changes {
      moved: "Sara & Omid (starter); Amira & Karim (starter)",
      new_notes: "Lars & Ebba; Ewa & Piotr",
      recipients: "Noor & Jo; Lars & Ebba; Paulo & Bia; Sara & Omid; Ewa & Piotr; Amira & Karim; Kai & Bo",
    }
  })
}
