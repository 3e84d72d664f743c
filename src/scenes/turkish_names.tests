// Names with I, İ, ı or i in them.
import server/scenarios { main_host }
import ../main { with_tool }
import ./clubs { fifteen_pairs, fifteen_tables, nine_pairs, nine_tables }
import ./june { revise_june, save_as_june }
import ./printed { Changes, changes_in }

test "a Turkish name matches its capitals" with scenarios {
  with_tool(() => {
    club = fifteen_pairs().replace("Lars & Ebba", "Işık & İpek")
    save_as_june(club, fifteen_tables.replace("Lars & Ebba", "Işık & İpek"))

    revised = revise_june(club.replace("Işık & İpek", "IŞIK & İPEK"))
    expect changes_in(revised)
      is Changes { left: "none", joined: "none", new_cooks: "none", moved: "none", .. }
    expect revised.stdout.contains("Itinerary for IŞIK & İPEK\n")

    listed = revise_june(club.replace("gluten-free,,,", "gluten-free,,,ışık & ipek"))
    expect listed.stderr == "" and listed.stdout.contains("Inés & Marta with Işık & İpek")

    twice = revise_june(club.replace("Sara & Omid", "IŞIK & İPEK"))
    expect twice.exit_code == 2
      and twice.stderr.contains("\"IŞIK & İPEK\" is also the name on line")
  })
}

test "an old folder with both Sıla and Sila is revised once one of them is renamed" with scenarios {
  with_tool(() => {
    // No spreadsheet can have both names today, so Sila gets its name after the folder is saved.
    club = nine_pairs.replace("Mei & Jun", "Sıla & Can")
    save_as_june(club, nine_tables.replace("Mei & Jun", "Sıla & Can"))
    main_host().edit_disk(disk => {
      disk.files = Map.of_pairs(
        disk.files.map(
          (path, bytes) => (
            path.replace("zoe-luc", "sila-can"),
            bytes.replace("Zoe & Luc", "Sila & Can"),
          )
        )
      )
    })

    revised = revise_june(club.replace("Zoe & Luc", "Sila & Can Demir"))
    expect changes_in(revised) == Changes {
      left: "Sila & Can",
      joined: "Sila & Can Demir",
      moved: "Priya & Dev (main); Kofi & Abena (main)",
      new_notes: "Tom & Sam; Noor & Jo",
      recipients: "Ana & Luis; Priya & Dev; Tom & Sam; Sila & Can Demir; Olga & Ivan; Kofi & Abena; Noor & Jo",
    }
  })
}
