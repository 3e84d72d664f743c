# Reviews

## 2027-01-07, at 191ca82
Two bugs, both on rare input. No plan broke a rule, no letter was wrong, and nothing panicked.

Tried, with the built program:
- 260 random clubs with assistance dogs, and 593 revisions of them. I checked each revised plan's
  tables, lines about dogs, `New guests or diets` and `Send a letter to` again.
- 18 tight clubs built around a known plan, distant towns, groups with no language in common,
  awkward numbers and halls. 1,000 pairs took 76 s, and revising them took 43 s.
- 765 clubs with odd names, saved and then revised. Odd cells, headings and options.
- plan.txt cut at every byte, links, pipes, a full output device, one folder inside another, and four
  runs saving to one folder.

### Bugs
**1. A revision can take minutes when a hall cancels.** In a club of 90, a host with 16 guests
cancels, and eight other hosts of that course each find four more seats. Nine of those guests now
have an assistance dog, and seven avoid dogs. This writes `june` and `after.csv`:

```python
import re, subprocess
def write(file, rows):
    head = "name,latitude,longitude,seats,languages,diets,pets,pet_allergies,met_last_time"
    open(file, "w").write(head + ",assistance_dog\n" + "".join(
        f"P{i},52.{i % 10},5.{i // 10},{seats},English,,,{avoids},,{dog}\n"
        for i, (seats, avoids, dog) in rows.items()))
rows = {i: [34 if i == 0 else 4 if i < 15 else 6, "", ""] for i in range(90)}
write("before.csv", rows)
page = subprocess.check_output("./dinner before.csv --out june".split(), text=True)
course = next(part for part in page.split("\n\n") if "\n  P0 " in part)
(_, *guests), *tables = [[*map(int, re.findall(r"P(\d+)", l))] for l in course.split("\n")[2:]]
del rows[0]
for host, *_ in tables[:8]: rows[host][0] += 4
for guest in guests[:9]: rows[guest][2] = "yes"
for guest in guests[9:]: rows[guest][1] = "dogs"
write("after.csv", rows)
```

- Right: `./dinner after.csv --revise june` takes seconds. A fresh plan for `after.csv` takes 2.8 s,
  and README.md says that a revision takes up to three times as long.
- Seen: it took 171 s, and then gave a good plan. In a club like it, `--effort 1` was still running
  after 130 s, but took under a second with no dogs, or with 14 guests or fewer.

**2. A Turkish name isn't matched in another case.** Save a plan for nine pairs, one of them called
`Işık & İpek`. Change that cell to its capitals, `IŞIK & İPEK`, and revise.

- Right: `Left`, `Joined` and `Moved` are all `none`, since README.md says that pairs are matched by
  name in any case.
- Seen: `Left: Işık & İpek` and `Joined: IŞIK & İPEK`, and its two guests are under `Moved`.

### For the owner to decide
These follow README.md or NOTES.md, but could hurt somebody.
1. **A heading that's nearly `assistance_dog` is ignored, with no warning.** Under
   `assistance_dogs`, `assistance-dog` or `Assistance dog?`, a `yes` reached no cook, and a pair that
   avoids dogs ate all three courses with the dog.
2. **An animal under `diets` that isn't recognized gets no warning.** `allergic to fur` was sent to a
   cat, `allergic to labradors` to a dog, and `guinea pig allergy`, with a line break after `guinea`,
   to a guinea pig.
3. **A list after one `no` loses its meaning.** For `no nuts, eggs, fish`, the cook reads
   `Ann: no nuts; eggs; fish` under "What your guests can eat", and `Leave out: tree nuts, peanuts.`
   Likewise `peanuts` under `pet_allergies` becomes `Ann: peanuts`, with nothing to leave out. The
   cook is told to ask in both cases, and no food is called fine.
4. **Revising an older folder can tell nobody.** In README.md's example, say that `july` is sent and
   Olga & Ivan come after all. Revising `june` says `Send a letter to: none`, while people hold
   letters that disagree with it.
5. **`guide dog` under `pets` isn't an assistance dog.** No cook is told, and the warning doesn't
   mention the new column. A spreadsheet from before the column may well have it there.
6. **Words about food can keep a pair from an assistance dog.** `no animal products` or `no hot dogs`
   under `diets`, or `peanuts` under `pet_allergies`, each left a club of three with a warning and
   "no plan is possible".
7. **`chickens` or `2 fish` under `pet_allergies` is only a pet.** The cook reads that the pair eats
   "anything", and there's no warning.
8. **Soy and alcohol are called fine for `gluten-free`,** with only the line about labels to cover
   soy sauce and beer.
9. **The search can miss the best plan.** One of the 18 tight clubs got a repeat that it didn't need.
   The page reported it.
