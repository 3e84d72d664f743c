# Reviews

## 2027-01-07, at 191ca82
Two bugs, both on rare input. No plan broke a rule, no letter was wrong, and nothing panicked.

Tried, with the built program:
- 260 random clubs with assistance dogs, and 593 revisions of them. I checked each revised plan's
  tables, lines about dogs, `New guests or diets` and `Send a letter to` again.
- 18 tight clubs built around a known plan, distant towns, groups with no language in common,
  awkward numbers and halls. 1,000 pairs took 76 s, and revising them took 43 s.
- 765 clubs with odd names, saved and then revised. Odd cells, headings and options.
- plan.txt cut at every byte, links, pipes, a full output device, one folder inside another, and four
  runs saving to one folder.

### Bugs
**1. A revision can take minutes when a hall cancels.** In a club of 90, a host with 16 guests
cancels, and eight other hosts of that course each find four more seats. Nine of those guests now
have an assistance dog, and seven avoid dogs. This writes `june` and `after.csv`:

```python
import re, subprocess
def write(file, rows):
    head = "name,latitude,longitude,seats,languages,diets,pets,pet_allergies,met_last_time"
    open(file, "w").write(head + ",assistance_dog\n" + "".join(
        f"P{i},52.{i % 10},5.{i // 10},{seats},English,,,{avoids},,{dog}\n"
        for i, (seats, avoids, dog) in rows.items()))
rows = {i: [34 if i == 0 else 4 if i < 15 else 6, "", ""] for i in range(90)}
write("before.csv", rows)
page = subprocess.check_output("./dinner before.csv --out june".split(), text=True)
course = next(part for part in page.split("\n\n") if "\n  P0 " in part)
(_, *guests), *tables = [[*map(int, re.findall(r"P(\d+)", l))] for l in course.split("\n")[2:]]
del rows[0]
for host, *_ in tables[:8]: rows[host][0] += 4
for guest in guests[:9]: rows[guest][2] = "yes"
for guest in guests[9:]: rows[guest][1] = "dogs"
write("after.csv", rows)
```

- Right: `./dinner after.csv --revise june` takes seconds. A fresh plan for `after.csv` takes 2.8 s,
  and README.md says that a revision takes up to three times as long.
- Seen: it took 171 s, and then gave a good plan. In a club like it, `--effort 1` was still running
  after 130 s, but took under a second with no dogs, or with 14 guests or fewer.

**2. A Turkish name isn't matched in another case.** Save a plan for nine pairs, one of them called
`Işık & İpek`. Change that cell to its capitals, `IŞIK & İPEK`, and revise.

- Right: `Left`, `Joined` and `Moved` are all `none`, since README.md says that pairs are matched by
  name in any case.
- Seen: `Left: Işık & İpek` and `Joined: IŞIK & İPEK`, and its two guests are under `Moved`.

### For the owner to decide
These follow README.md or NOTES.md, but could hurt somebody.
1. **A heading that's nearly `assistance_dog` is ignored, with no warning.** Under
   `assistance_dogs`, `assistance-dog` or `Assistance dog?`, a `yes` reached no cook, and a pair that
   avoids dogs ate all three courses with the dog.
2. **An animal under `diets` that isn't recognized gets no warning.** `allergic to fur` was sent to a
   cat, `allergic to labradors` to a dog, and `guinea pig allergy`, with a line break after `guinea`,
   to a guinea pig.
3. **A list after one `no` loses its meaning.** For `no nuts, eggs, fish`, the cook reads
   `Ann: no nuts; eggs; fish` under "What your guests can eat", and `Leave out: tree nuts, peanuts.`
   Likewise `peanuts` under `pet_allergies` becomes `Ann: peanuts`, with nothing to leave out. The
   cook is told to ask in both cases, and no food is called fine.
4. **Revising an older folder can tell nobody.** In README.md's example, say that `july` is sent and
   Olga & Ivan come after all. Revising `june` says `Send a letter to: none`, while people hold
   letters that disagree with it.
5. **`guide dog` under `pets` isn't an assistance dog.** No cook is told, and the warning doesn't
   mention the new column. A spreadsheet from before the column may well have it there.
6. **Words about food can keep a pair from an assistance dog.** `no animal products` or `no hot dogs`
   under `diets`, or `peanuts` under `pet_allergies`, each left a club of three with a warning and
   "no plan is possible".
7. **`chickens` or `2 fish` under `pet_allergies` is only a pet.** The cook reads that the pair eats
   "anything", and there's no warning.
8. **Soy and alcohol are called fine for `gluten-free`,** with only the line about labels to cover
   soy sauce and beer.
9. **The search can miss the best plan.** One of the 18 tight clubs got a repeat that it didn't need.
   The page reported it.

## 2027-01-07, at d516304
One new bug, on ordinary input, and another way to meet the last review's slow revision. The code
hasn't changed since that review, so its bugs and gaps still stand. No plan broke a rule, and nothing
panicked.

Tried, with the built program:
- Journeys in clubs that span two or three towns, against planning each town alone. Many pairs in
  one building, and wrong coordinates.
- Clubs of 30 to 212 with only just enough of something: a language that few speak, two homes with
  no cat, two tables of eight. Each got a plan. Also three halls, and the largest number of seats.
- 120 random clubs with no assistance dog, against the build from before that column (2ef06e5). The
  pages, letters and messages were the same, and so were revisions of that build's 112 folders.
- 299 revisions in chains of up to 12, sending only what `Send a letter to` named. After each one,
  everybody held the right letter.
- Revisions where half leave, a course loses every cook, the club doubles or a pair is renamed, and
  12 built around a known answer. None of the 12 changed more than that answer did.
- One, two and four cores, which gave the same plans. Other encodings and line endings, stray quotes,
  and 29 wordings under each of `diets`, `pets` and `pet_allergies`.

### Bugs
**1. In a club that spans two towns, pairs are sent to the other town for nothing.** This prints
`towns.csv`, with 15 pairs in each of two towns that are 55 km apart. Everyone has 8 seats and speaks
English, and there's nothing else to satisfy.

```python
print("name,latitude,longitude,seats,languages,diets,pets,pet_allergies,met_last_time")
for town, latitude in ("North", 52.5), ("South", 52.0):
    for i in range(15):
        print(f"{town} {i},{latitude + i % 6 * .002:.3f},{5 + i // 6 * .003:.3f},8,English,,,,")
```

- Right: `./dinner towns.csv` keeps everyone in their own town, since SPEC.md asks for short
  journeys. With 6 seats in place of 8 it does, for each of seeds 1 to 20. Seed 1's plan has no
  repeats, only tables of three and no journey over 0.7 km, and it suits 8 seats too.
- Seen: North 12 and South 5 each travel about 54 km to the other's town for dessert, and as far
  again to get home. The average evening is 8.3 km, and could be 1.1 km. Each of seeds 1 to 20 gave
  a journey of over 54 km, and so did `--effort 2000`. `--effort 20000` didn't, and took 66 s.
- It's common. I drew 30 clubs with two or three towns 17 to 44 km apart, each town having 9, 12, 15,
  18 or 21 pairs with 6 to 10 seats. In 16 of them somebody was sent to another town, though planning
  each town alone was as good in every other way.

README.md says that the plan "isn't always the best one". I count this as a bug all the same, since
no organizer would accept it, and another seed may not help.

**2. The slow revision when a hall cancels needs no dogs.** In the last review's script, give every
pair `English; French`. In `after.csv`, in place of the dogs and the allergies, leave those nine
guests with only `English` and the other seven with only `French`.

- Right: it takes seconds, as a fresh plan does (4 s).
- Seen: it took 183 s, and then gave a good plan. So check a fix with this input too.

### For the owner to decide
These follow README.md or NOTES.md, but could hurt somebody.
1. **A column such as `allergies` is ignored, with no warning.** I added one to the example club,
   with `peanuts` for Ana & Luis. Both of their cooks read `Ana & Luis: anything`.
2. **A home that's far from all the others gets no warning.** With Tom & Sam's latitude and longitude
   swapped, the example club got a plan with journeys of 6,760 km, and their guests' letters had the
   wrong coordinates. On the page, only the two lines under `Journeys` show it.
3. **Tables of three outrank any distance.** With 13 pairs in one town and 14 in another, pairs are
   sent 55 km so that every table has three. Two larger and two smaller tables in each town would
   keep every journey to about 0.7 km.
4. **"No plan was found" can name the wrong pair.** In a club of 30, three pairs speak only Thai, and
   one of them has 4 seats. Giving it 6 makes a plan possible. But for each of three seeds the message
   blamed the table of an English-speaking pair, and named none of the three.
5. **Correcting a name can really move people.** After README.md's example, renaming Kofi & Abena and
   revising `july` sent one of their guests to another home, though the old seating still worked.
   `Moved` lists that guest with the two who stay, and all three are sent letters.
