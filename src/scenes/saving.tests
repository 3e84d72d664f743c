// Saving the page and the letters with --out.
import server/scenarios {
  CommandResult, check_concurrent, main_host, power_loss, read_file, run_command, write_file,
}
import ../main { with_tool }
import ./clubs { nine_pairs, three_pairs }
import ./printed { pages_of }

test "--out saves the pages that would have been printed" with scenarios {
  with_tool(() => {
    pages = pages_of(run_command("three.csv --effort 1").stdout)
    expect run_command("three.csv --effort 1 --out june") == CommandResult { stdout: pages[0] }
    for page, name in ["plan", "1-ann-bo", "2-cy-di", "3-ed-flo"] {
      expect read_file("june/{name}.txt") == pages[page]
    }
  })
}

test "an earlier plan's letters are left alone" with scenarios {
  with_tool(() => {
    _ = run_command("three.csv --effort 1 --out june")
    before = read_file("june/1-ann-bo.txt")
    expect run_command("three.csv --effort 1 --seed 2 --out june")
      == CommandResult { exit_code: 2, stderr: "dinner: the folder for --out isn't empty\n" }
    expect read_file("june/1-ann-bo.txt") == before
  })
}

test "--out refuses a folder that has any file in it" with scenarios {
  with_tool(() => {
    write_file("june/notes.txt", "Book the hall.\n")
    expect run_command("- --effort 1 --out june", input: nine_pairs)
      == CommandResult { exit_code: 2, stderr: "dinner: the folder for --out isn't empty\n" }
  })
}

test "two runs at once don't mix their letters" with scenarios {
  with_tool(() => {
    write_file("other.csv", three_pairs.replace("Ann", "Amy"))
    check_concurrent("three.csv --effort 1 --out june", "other.csv --effort 1 --out june")
  })
}

test "a full disk exits with 3, and leaves no plan.txt" with scenarios {
  with_tool(() => {
    main_host().edit_disk(disk => { disk.free_bytes = 1000 })
    full = run_command("three.csv --effort 1 --out june")
    expect full.exit_code == 3 and full.stdout == ""
    expect full.stderr.starts_with("dinner: the letters weren't all saved: ")
    expect read_file("june/plan.txt") is none
  })
}

test "whatever fails, a folder that has plan.txt has every letter, whole" with scenarios {
  with_tool(() => {
    pages = pages_of(run_command("three.csv --effort 1").stdout)
    saved = simulate(() => run_command("three.csv --effort 1 --out june"))
    power_loss()
    is_complete = read_file("june/plan.txt") is not none
    expect is_complete or saved.exit_code != 0
    for page, name in ["plan", "1-ann-bo", "2-cy-di", "3-ed-flo"] {
      if read_file("june/{name}.txt") is some(text) {
        expect text == pages[page]
      } else {
        expect not is_complete
      }
    }
  })
}
