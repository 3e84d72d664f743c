# Notes

## Rules that must always hold
They hold for a revised plan as for a fresh one. "We" are any pair.

1. We cook exactly one course, at our own home, and somebody comes to eat it.
2. We eat each course exactly once, at a home that's serving it.
3. We never share a table with the same pair twice, unless the plan says so.
4. We're never sent to a home with an animal that we must avoid. That includes every known animal
   that we named under `pet_allergies` or `diets`, apart from fish and chicken under `diets`. If we
   avoid dogs, another pair's assistance dog is never at our table, even in our own home.
5. Every table has a language that all of its pairs speak, and that's on the planner's list or was
   added by the organizer.
6. We never get more people than our table seats.
7. Our note has every diet of every guest, including an allergy to a known food under
   `pet_allergies`. Each known food that one of those names is on our list to leave out, and no food
   that a guest can't eat is called fine.
8. If a guest brings an assistance dog to our home, our letter says so.
9. If where we go, what we cook, what our guests eat or which of them bring an assistance dog has
   changed, the organizer is told to send us a new letter.
10. If the same pairs come and the old seating still keeps the rules, nobody moves.
11. Nothing in an ignored column goes without a warning.
12. The same file and options give the same plan, however fast the machine.

## Other rules
These are the ones that neither SPEC.md nor README.md gives.

### Reading the spreadsheet
- Cells are separated by a comma, a semicolon, a tab or `|`, whichever the headings use. Headings
  match in any case.
- Blank rows are ignored. So are invisible characters, such as a zero-width space, apart from a
  joiner or a variation selector after a character that isn't ASCII.
- A comma also separates a list's items, and nothing does inside brackets, or after one that isn't
  closed. Under `met_last_time`, every `;` and line break does, and nothing else.
- Each of Unicode's line breaks counts as one, such as a lone CR or U+2028.
- A cell that says only `-`, `no`, `none` or `n/a`, apart from blank lines, is an empty list. Under
  `languages`, `no` is a mistake.
- Two pairs met last time if either says so. A name that isn't in this dinner gets a warning.
- The warnings about ignored columns come first, from left to right. Even `-` or `no` in one gets a
  warning. A file that's refused for a mistake gets no warnings of any kind until that's mended.

### Languages
- A language is printed as it's first spelled in the file.
- An item is a filler if it has no letters, or if its letters are just `none`, `na`, `nil`, `other`,
  `others`, `unknown`, `etc` or `tbd`. It's dropped even if `--more-languages` names it, and a pair
  needs a language that's left.
- Items that aren't on the list of languages are reported before any other mistake in a pair's
  cells. An item's line is the one on which its row starts.

### Animals and diets
- An animal that we don't know, under `pets` or `pet_allergies`, counts as every animal and gets a
  warning. Related animals count as one, so a pair that avoids hamsters is kept from every rodent.
- A pair may have a pet that it's allergic to. It still cooks at home.
- Only the bare words `fish` and `chicken` are both an animal and a food. `chickens` is a bird under
  either heading, and `2 fish` under `pet_allergies` is a pet.
- An item under `pet_allergies` is left out of the pair's diets only if exactly the same text, in
  the same case, is under `diets`.
- A note takes each food by itself, so a celiac's cook reads that soy is fine, though soy sauce has
  gluten. A pair's own diet isn't in its own note.
- Halal and kosher rule out some foods, but count as diets that aren't understood.
- In a diet that isn't understood, only the words for foods count, one at a time. So `mostly vegan`
  leaves out nothing, and `tree nuts (severe)` leaves out peanuts too, as `nuts` does.

### Tables and towns
- A home with 4 or 5 seats hosts one other pair. Fewer than 4 seats is a mistake.
- A course may have fewer tables than the others, and larger ones, if that's what the seats allow.
  But if the number of pairs isn't a multiple of three and every home seats just six, there's no
  plan, and the command asks for larger tables.
- Sharing all three tables counts as two repeats.
- A town is a group of homes with no gap of 15 km in it, and then with no gap of 5 km. A group of
  fewer than 9 pairs belongs to the nearest town, and towns whose pairs aren't a multiple of three
  are planned together. If one town does need another, the search over the whole club decides for
  all of them.

### Saving and revising
- With `--out`, the organizer's page is saved last. If saving fails, the letters that were saved
  stay, and the folder has to be emptied before another try.
- README.md's promise that a cancellation moves nobody but its guests covers only the course that
  the cancelled pair was to cook. If they'd have to move at another course too, as when it was a
  host's only guest, the usual order decides.
- A home is known by its hosts. So a new address isn't a move, and a renamed host's guests have
  moved.
- Only the first line of plan.txt and the hosts and guests in its three tables are used. Its line
  endings don't matter. A mistake in the spreadsheet is reported before one in plan.txt.
- An older plan.txt may have two pairs whose names now count as one, such as `Sıla` and `Sila`. Once
  one is renamed in the spreadsheet it can be revised, and just those names are still told apart.
- A pair's old letter is the file that has its "Itinerary for" line, under a name that the planner
  could have given it. Any other file is a stray, even a copy of a letter. If two files fit, one
  whose number is on another pair's only letter is the stray. If that doesn't settle it and they
  differ, the letter counts as unreadable.
- Letters are compared byte for byte, so one that was edited by hand is sent again.
- A pair that joined is never under `New guests or diets`. `Left` spells names as the old page did.
