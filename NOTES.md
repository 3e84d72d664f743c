# Notes

## Rules that must always hold
1. We cook exactly one course, at our own home, and somebody comes to eat it.
2. We eat each course exactly once, at a home that's serving it.
3. We never share a table with the same pair twice, unless the plan says so.
4. We're never sent to a home with an animal that we must avoid. That includes every known animal
   that we named under `pet_allergies` or `diets`, apart from fish and chicken under `diets`. If we
   avoid dogs, another pair's assistance dog is never at our table, even in our own home.
5. Every table has a language that all of its pairs speak, and that's on the planner's list or was
   added by the organizer.
6. We never get more people than our table seats.
7. Our note has every diet of every guest, and never calls a food fine that a guest can't eat. That
   includes an allergy to a known food under `pet_allergies`.
8. A revised plan keeps all of the rules above.
9. If where we go, what we cook, what our guests eat or which of them bring an assistance dog has
   changed, the organizer is told to send us a new letter.
10. If the same pairs come and the old seating still keeps the rules, nobody moves.
11. If a guest brings an assistance dog to our home, our letter says so.
12. An `assistance_dog` column with no `yes` changes nothing.
13. Nothing in an ignored column goes without a warning.
14. A known food that a guest's diet names is on our list to leave out.
15. The same file and options give the same plan, however fast the machine.

## Other rules
- Every pair hosts, whatever the number of pairs. So each table of four pairs is matched by a table
  of two, and 10 pairs get two of each.
- Seats are a hard limit. If the number of pairs isn't a multiple of three and every home seats just
  six, there's no plan, and the command asks for larger tables.
- Meeting again after last time is avoided where it can be, and reported where it can't.
- A note lists the foods that are fine, taking each food by itself, and tells the cook to check the
  labels. So a celiac's cook reads that soy is fine, though soy sauce has gluten.
- An animal that we don't know, under `pets` or `pet_allergies`, counts as every animal and gets a
  warning. Related animals count as one, so a pair that avoids hamsters is kept from every rodent.
- Only the bare words `fish` and `chicken` are both an animal and a food. `chickens` is a bird under
  either heading, and `2 fish` under `pet_allergies` is a pet.
- An item under `pet_allergies` is left out of the pair's diets only if exactly the same text, in
  the same case, is under `diets`.
- A pair may have a pet that it's allergic to. It still cooks at home. Nor does its own
  assistance dog count against it, though another pair's does.
- Halal and kosher rule out some foods, but the cook is told to ask, and no food is called fine.
- In a diet that isn't understood, only the words for foods count, one at a time. So `mostly vegan`
  leaves out nothing, and `tree nuts (severe)` leaves out peanuts too, as `nuts` does.
- A pair's own diet isn't in its own note.
- Two pairs met last time if either says so. A name that isn't in this dinner gets a warning.
- Headings match in any case. A language is printed as it's first spelled in the file.
- Items that aren't on the list of languages are reported before any other mistake in a pair's
  cells. An item's line is the one on which its row starts.
- Blank rows are ignored. So are invisible characters, such as a zero-width space, apart from a
  joiner or a variation selector after a character that isn't ASCII.
- The warnings about ignored columns come first, from left to right. Even `-` or `no` in one gets a
  warning. A file that's refused for a mistake gets no warnings of any kind until that's mended.
- Cells are separated by a comma, a semicolon, a tab or `|`, whichever the headings use.
- A comma also separates a list's items, and nothing does inside brackets, or after one that isn't
  closed. Under `met_last_time`, every `;` and line break does, and nothing else.
- Each of Unicode's line breaks counts as one, such as a lone CR or U+2028. Blank lines in a cell
  are ignored, so `none` and a line break is still an empty list.
- A cell that says only `-`, `no`, `none` or `n/a` is an empty list. Under `languages`, `no` is a
  mistake.
- An item isn't a language if it has no letters, or if its letters are just `none`, `na`, `nil`,
  `other`, `others`, `unknown`, `etc` or `tbd`. It's dropped, even if `--more-languages` names it,
  and a pair needs one that's left.
- A home with 4 or 5 seats hosts one other pair. Fewer than 4 seats is a mistake.
- A town is a group of homes with no gap of 15 km in it, and then with no gap of 5 km. A group of
  fewer than 9 pairs belongs to the nearest town, and towns whose pairs aren't a multiple of three
  are planned together. If one town does need another, the search over the whole club decides for
  all of them.
- A course may have fewer tables than the others, and larger ones, if that's what the seats allow.
- With `--out`, the organizer's page is printed too, and is saved last as plan.txt. If saving fails,
  the letters that were saved stay, and the folder has to be emptied before another try.

### Revising
- A revision looks for few pairs who cook another course, then few who share a table twice, then few
  moves, and then for what a fresh plan does. As there, sharing all three tables counts as two
  repeats.
- If one pair cancels, and reseating its guests can give a plan where nobody meets twice, nobody
  else moves, within README.md's limit for more than four guest pairs. If a fresh run with the same
  seed and effort finds a plan, so does a revision.
- "Reseating its guests" covers only the course that the cancelled pair was to cook. If they'd have
  to move at another course too, as when it was a host's only guest, the usual order decides.
- A home is known by its hosts. So a new address isn't a move, and a renamed host's guests have
  moved.
- Only the first line of plan.txt and the hosts and guests in its three tables are used. Its line
  endings don't matter. A mistake in the spreadsheet is reported before one in plan.txt.
- An older plan.txt may have two pairs whose names now count as one, such as `Sıla` and `Sila`. Once
  one is renamed in the spreadsheet it can be revised, and just those names are still told apart.
- A pair's old letter is the file that has its "Itinerary for" line, under a name that the planner
  could have given it. Any other file is a stray, even a copy of a letter. If two files fit, one
  whose number is on another pair's only letter is the stray. If that doesn't settle it and they
  differ, the letter counts as unreadable.
- Letters are compared byte for byte, so one that was edited by hand is sent again.
- A pair that joined is never under `New guests or diets`. `Left` spells names as the old page did.
