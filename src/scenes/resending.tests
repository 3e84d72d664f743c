// Which letters a revision sends when nobody has to move, and which folders it accepts.
import server/scenarios { CommandResult, main_host, read_file, run_command, write_file }
import ../main { with_tool }
import ./clubs { fifteen_pairs, fifteen_tables, nine_pairs, nine_tables }
import ./june { revise_june, save_as_june, with_june }
import ./printed { Changes, changes_in, letter_for, letters_in }

test "with the same spreadsheet, the seating is kept and no letter is sent" with scenarios {
  with_june(() => {
    revised = revise_june(fifteen_pairs(), "--seed 7")
    expect revised.stdout.starts_with(fifteen_tables)
    expect changes_in(revised) == Changes {}
    expect letters_in(revised).is_empty()
  })
}

test "the same club, saved with semicolons and decimal commas, changes no letter" with scenarios {
  with_tool(() => {
    save_as_june(nine_pairs, nine_tables)
    rows = nine_pairs
      .replace("no nuts; gluten-free", `"no nuts; gluten-free"`)
      .replace(",", ";")
      .replace(".", ",")
      .lines()
      .map(row => "{row};{if row.starts_with("Olga") { "paid" } else { "" }}\r\n")
    revised = revise_june("\u{feff}{rows.join("")};;;;;;;;;;\r\n")
    expect revised.stderr == "dinner: warning: column 11 wasn't read, since it has no heading\n"
    expect changes_in(revised) == Changes {}
    expect letters_in(revised).is_empty()
  })
}

test "sorting the spreadsheet moves nobody, but changes a cook's list of guests" with scenarios {
  with_tool(() => {
    save_as_june(nine_pairs, nine_tables)
    var rows = nine_pairs.lines()
    rows.swap(2, 3)  // Mei & Jun and Priya & Dev are both guests of Ana & Luis.
    revised = revise_june(rows.join("\n"))
    expect changes_in(revised) == Changes { new_notes: "Ana & Luis", recipients: "Ana & Luis" }
    expect letters_in(revised) == ["Ana & Luis"]
  })
}

test "a new address and a lost letter move nobody, and a stray file is ignored" with scenarios {
  with_june(() => {
    main_host().edit_disk(disk => { _ = disk.files.swap_remove("june/02-mei-jun.txt") })
    write_file("june/notes.txt", "Book the hall for drinks afterwards.\n")
    revised = revise_june(fifteen_pairs().replace("33 Garden", "38 Garden"))
    expect changes_in(revised)
      == Changes { new_notes: "Mei & Jun", recipients: "Ana & Luis; Mei & Jun; Lars & Ebba" }
    expect letters_in(revised) == ["Ana & Luis", "Mei & Jun", "Lars & Ebba"]
  })
}

test "a letter that can't be read is sent again" with scenarios {
  with_june(() => {
    write_file("june/02-mei-jun.txt", [u8(0xe9)])
    main_host().edit_disk(disk => { disk.denied = ["june/04-tom-sam.txt"] })
    revised = revise_june(fifteen_pairs())
    expect changes_in(revised)
      == Changes { new_notes: "Mei & Jun; Tom & Sam", recipients: "Mei & Jun; Tom & Sam" }
  })
}

test "a letter that was edited by hand is sent again, and an edited copy is ignored"
    with scenarios {
  with_tool(() => {
    save_as_june(nine_pairs, nine_tables)
    edited = read_file("june/4-tom-sam.txt") else panic("every letter was saved")
    write_file("june/4-tom-sam.txt", edited.replace("Distances", "Come at six. Distances"))
    copied = read_file("june/5-zoe-luc.txt") else panic("every letter was saved")
    write_file("june/5-zoe-luc copy.txt", copied + "P.S. Bring chairs.\n")
    revised = revise_june(nine_pairs)
    expect changes_in(revised) == Changes { recipients: "Tom & Sam" }
    expect letters_in(revised) == ["Tom & Sam"]
  })
}

test "whatever fails, a cook whose guest has a new diet is told, unless the run fails"
    with scenarios {
  with_june(() => {
    write_file("club.csv", fifteen_pairs().replace("no shellfish", "no soy"))
    revised = simulate(() => run_command("club.csv --revise june"))
    if revised.exit_code == 0 {
      for cook in ["Kofi & Abena", "Ewa & Piotr"] {
        expect changes_in(revised).recipients.contains(cook)
        expect letter_for(cook, revised.stdout).contains("  Mei & Jun: no soy\n")
      }
    }
  })
}

test "a revision saves every letter, and never in the folder that it revises" with scenarios {
  with_june(() => {
    club = fifteen_pairs().replace("no shellfish", "no soy")
    before = read_file("june/plan.txt")
    expect revise_june(club, "--out june")
      == CommandResult { exit_code: 2, stderr: "dinner: the folder for --out isn't empty\n" }

    saved = revise_june(club, "--out july")
    expect changes_in(saved).recipients == "Kofi & Abena; Ewa & Piotr"
    expect letters_in(saved).is_empty()
    expect read_file("july/plan.txt") == saved.stdout and read_file("june/plan.txt") == before
    again = run_command("- --revise july", input: club)
    expect changes_in(again).recipients == "none" and letters_in(again).is_empty()
  })
}

test "a plan.txt that's missing or wrong exits with 2, and prints and saves nothing"
    with scenarios {
  with_june(() => {
    write_file(
      "wrong/plan.txt",
      fifteen_tables.replace("Mei & Jun; Zoë & Luc", "Mei & Jun; Tom & Sam"),
    )
    write_file("latin1/plan.txt", [u8(0xe9)])
    write_file("other/notes.txt", "")
    for folder in ["wrong", "latin1", "other", "nowhere", "club.csv"] {
      refused = run_command("club.csv --revise {folder} --out july")
      expect refused.exit_code == 2 and refused.stdout == ""
      expect refused.stderr.starts_with("dinner: plan.txt can't be revised: ")
      expect read_file("july/plan.txt") is none and read_file("july/01-ana-luis.txt") is none
    }
  })
}
