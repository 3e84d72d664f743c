#!/usr/bin/env python3
"""Plans dinners for clubs of real sizes with the built program, $PROGRAM, and checks every rule
from the letters alone, as the members would read them."""
import collections
import itertools
import os
import pathlib
import random
import re
import subprocess

COURSES = ["Starter", "Main course", "Dessert"]
LANGUAGES = ["English", "Dutch", "Spanish", "Arabic", "Thai"]
CANNOT_EAT = {
    "": set(),
    "vegan": {"pork", "poultry", "fish", "dairy", "eggs", "honey"},
    "no nuts": {"peanuts", "tree nuts"},
    "celiac": {"gluten"},
}

Pair = collections.namedtuple("Pair", "latitude longitude seats languages diet pet allergy")


def make_club(size):
    rng = random.Random(size)
    return {
        f"Pair {number}": Pair(
            latitude=rng.gauss(52.09, 0.02),
            longitude=rng.gauss(5.12, 0.03),
            seats=rng.choice([5, 6, 6, 7, 8, 8, 10]),
            languages=rng.sample(LANGUAGES, rng.choice([2, 2, 3])),
            diet=rng.choice(["", "", *CANNOT_EAT]),
            pet=rng.choice(["", "", "cat", "dog"]),
            allergy=rng.choice(["", "", "", "cat", "dog"]),
        )
        for number in range(size)
    }


def plan(club, folder, effort):
    rows = ["name,latitude,longitude,seats,languages,diets,pets,pet_allergies,met_last_time"]
    for name, pair in club.items():
        cells = pair._replace(languages=";".join(pair.languages))
        rows.append(",".join([name, *map(str, cells), ""]))
    command = [os.environ["PROGRAM"], "-", "--out", folder, "--effort", str(effort)]
    page = subprocess.run(
        command, input="\n".join(rows), stdout=subprocess.PIPE, text=True, check=True
    ).stdout
    letters = [path.read_text() for path in pathlib.Path(folder).glob("[0-9]*.txt")]
    assert len(letters) == len(club)
    return page, {re.match("Itinerary for (.*)", letter)[1]: letter for letter in letters}


def read_tables(club, letters):
    """Returns the pairs who would turn up at each (course, host)."""
    tables = collections.defaultdict(list)
    for name in club:
        for course in COURSES:
            [host] = re.findall(f"^{course}: (?:you cook|at the home of (.*))", letters[name], re.M)
            tables[course, host or name].append(name)
    return tables


def check_table(club, letters, host, seated):
    guests = [name for name in seated if name != host]
    assert host in seated and guests, host
    assert 2 * len(seated) <= club[host].seats, host
    assert set.intersection(*(set(club[name].languages) for name in seated)), host
    assert f"for {2 * len(seated)} people" in letters[host], host

    note = letters[host].split("What your guests can eat\n")[1]
    listed = dict(re.findall(r"^  (Pair \d+): (.*)", note, re.M))
    assert listed == {guest: club[guest].diet or "anything" for guest in guests}, host
    fine = set(", ".join(re.findall(r"Fine for all of them: (.*)\.", note)).split(", "))
    for guest in guests:
        assert not club[host].pet or club[host].pet != club[guest].allergy, guest
        assert not fine & CANNOT_EAT[club[guest].diet], guest
        assert f"{club[host].latitude:.5f}, {club[host].longitude:.5f}" in letters[guest], guest


def check(club, effort):
    """Returns how many repeats the plan has."""
    page, letters = plan(club, f"letters-{len(club)}", effort)
    tables = read_tables(club, letters)
    assert sorted(host for _, host in tables) == sorted(club)

    meetings = collections.Counter()
    for (_, host), seated in tables.items():
        check_table(club, letters, host, seated)
        meetings.update(itertools.combinations(seated, 2))

    repeats = {meeting for meeting, times in meetings.items() if times > 1}
    reported = page.split("more than once")[1].split("\n\n")[0]
    assert repeats == set(re.findall(r"(Pair \d+) with (Pair \d+)", reported))
    return len(repeats)


# Seven pairs can't avoid repeats, so they try the report. So few need a language in common, large
# tables and no pets to be sure of a plan.
seven = {
    name: pair._replace(languages=["English"], seats=8, pet="")
    for name, pair in make_club(7).items()
}
assert check(seven, effort=200) > 0
assert check(make_club(50), effort=200) == 0
check(make_club(1000), effort=20)
