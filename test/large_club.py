#!/usr/bin/env python3
"""Plans dinners for clubs of real sizes with the built program, $PROGRAM, and checks every rule
from the letters alone, as the members would read them. Then it revises the plans, and checks the
lists of changes against the two folders."""
import collections
import itertools
import os
import pathlib
import random
import re
import subprocess

COURSES = ["Starter", "Main course", "Dessert"]
LANGUAGES = ["English", "Dutch", "Spanish", "Arabic", "Thai"]
MEATS = {"beef and lamb", "pork", "poultry", "gelatin"}
CANNOT_EAT = {
    "vegan": MEATS | {"fish", "shellfish", "dairy", "eggs", "honey"},
    "no nuts": {"peanuts", "tree nuts"},
    "celiac": {"gluten"},
    "dairy-free": {"dairy"},
    "egg allergy": {"eggs"},
    "allergic to sesame": {"sesame"},
    "no soy": {"soy"},
    "no alcohol": {"alcohol"},
    "kosher": {"pork", "gelatin", "shellfish"},
    "no kiwi": set(),
    "cat allergy": set(),
}
FOODS = set().union(*CANNOT_EAT.values())
MUST_ASK = {"kosher", "no kiwi", "cat allergy"}

# What a pair may write under pet_allergies, and the pets that it then has to be kept from. A llama
# isn't a known animal, so it could be any of them.
PETS = ["cat", "2 kittens", "dog", "puppy", "parrot", "hamster", "snake", "llama"]
KEPT_FROM = {
    "cats": {"cat", "2 kittens", "llama"},
    "Dogs": {"dog", "puppy", "llama"},
    "birds": {"parrot", "llama"},
    "mice": {"hamster", "llama"},
    "any": set(PETS),
    "egg allergy": set(PETS),
    "cat allergy": set(PETS),
}

# The pets that a diet keeps a pair from.
KEPT_FROM_BY_DIET = {"cat allergy": KEPT_FROM["cats"]}

Pair = collections.namedtuple(
    "Pair",
    "address latitude longitude seats languages diets pets pet_allergies met_last_time "
    "assistance_dog",
    defaults=[""],
)


def make_club(size):
    rng = random.Random(size)
    names = [f"Pair {number}" for number in range(size)]
    return {
        name: Pair(
            address=f"{number} Elm Street",
            latitude=rng.gauss(52.09, 0.02),
            longitude=rng.gauss(5.12, 0.03),
            seats=rng.choice([5, 6, 6, 7, 8, 8, 10]),
            languages=rng.sample(LANGUAGES, rng.choice([2, 2, 3])),
            diets=rng.sample(list(CANNOT_EAT), rng.choice([0, 0, 0, 1, 1, 2, 4])),
            pets=rng.sample(PETS, rng.choice([0, 0, 0, 1, 1, 3])),
            pet_allergies=rng.sample(list(KEPT_FROM), rng.choice([0, 0, 0, 1, 2])),
            met_last_time=rng.sample(names, 2),
        )
        for number, name in enumerate(names)
    }


def with_dogs(club):
    """Gives every tenth pair an assistance dog."""
    return {
        name: pair._replace(assistance_dog="no" if number % 10 else "yes")
        for number, (name, pair) in enumerate(club.items())
    }


def without(club, names):
    return {name: pair for name, pair in club.items() if name not in names}


def in_towns(size, count):
    """Returns a club with seats to spare, whose towns are 55 km apart."""
    return {
        f"Pair {town * size + at}": Pair(
            "Elm Street", 52.5 - town / 2 + at % 6 * 0.002, 5 + at // 6 * 0.003, 8, ["English"],
            [], [], [], [],
        )
        for town in range(count)
        for at in range(size)
    }


def saved_letters(folder):
    texts = [path.read_text() for path in pathlib.Path(folder).glob("[0-9]*.txt") if path.is_file()]
    return {re.match("Itinerary for (.*)", text)[1]: text for text in texts}


def plan(club, effort, folder, revised):
    """Returns the organizer's page, and each pair's letter. With no folder, they're printed."""
    rows = [",".join(["name", *Pair._fields])]
    for name, pair in club.items():
        between = "; " if len(rows) % 2 else "\r\n"
        cells = [f'"{between.join(cell)}"' if isinstance(cell, list) else str(cell) for cell in pair]
        rows.append(",".join([name, *cells]))
    command = [os.environ["PROGRAM"], "-", "--effort", str(effort)]
    if folder:
        command += ["--out", folder]
    if revised:
        command += ["--revise", revised]
    run = subprocess.run(command, input="\n".join(rows), capture_output=True, text=True)
    assert run.returncode == 0, run.stderr
    page, *letters = run.stdout.split(f"\n{'-' * 72}\n\n")
    if folder:
        letters += [path.read_text() for path in pathlib.Path(folder).glob("[0-9]*.txt")]
    assert len(letters) == len(club)
    return page, {re.match("Itinerary for (.*)", letter)[1]: letter for letter in letters}


def read_tables(club, letters):
    """Returns the pairs who would turn up at each (course, host)."""
    tables = collections.defaultdict(list)
    for name in club:
        for course in COURSES:
            [host] = re.findall(f"^{course}: (?:you cook|at the home of (.*))", letters[name], re.M)
            tables[course, host or name].append(name)
    return tables


def items(text, label, separator):
    """Returns the items on the line of `text` that has this label, if there is one."""
    lines = re.findall(rf"^  {label}: (.*?)\.?$", text, re.M)
    return sorted(item for line in lines for item in line.split(separator))


def diets_of(pair):
    """Returns the pair's own diets, and then the others that it wrote under pet_allergies."""
    misplaced = [item for item in pair.pet_allergies if item in CANNOT_EAT]
    return pair.diets + [item for item in misplaced if item not in pair.diets]


def check_note(club, note, guests):
    listed = dict(re.findall(r"^  (Pair \d+): (.*)", note, re.M))
    expected = {guest: "; ".join(diets_of(club[guest])) or "anything" for guest in guests}
    assert listed == expected, note

    diets = [(guest, diet) for guest in guests for diet in diets_of(club[guest])]
    questions = [(guest, diet) for guest, diet in diets if diet in MUST_ASK]
    assert re.findall(r'ask (Pair \d+) what "(.*)"', note) == questions, note
    excluded = set().union(*(CANNOT_EAT[diet] for _, diet in diets))
    assert items(note, "Leave out", ", ") == sorted(excluded), note
    fine = FOODS - excluded if diets and not questions else []
    assert items(note, "Fine for all of them", ", ") == sorted(fine), note
    assert ("Check the labels" in note) == bool(fine), note


def check_table(club, page, letters, course, host, seated):
    guests = [name for name in seated if name != host]
    assert host in seated and guests, host
    assert 2 * len(seated) <= club[host].seats, host
    languages = sorted(set.intersection(*(set(club[name].languages) for name in seated)))
    assert languages, host
    for guest in guests:
        for allergy in club[guest].pet_allergies:
            assert KEPT_FROM[allergy].isdisjoint(club[host].pets), guest
        for diet in club[guest].diets:
            assert KEPT_FROM_BY_DIET.get(diet, set()).isdisjoint(club[host].pets), guest

    owners = [name for name in seated if club[name].assistance_dog == "yes"]
    for name in seated:
        if any(owner != name for owner in owners):
            assert not any("dog" in KEPT_FROM[allergy] for allergy in club[name].pet_allergies), name

    visiting = "; ".join(owner for owner in owners if owner != host)
    announced = re.findall("^  Coming with an assistance dog: (.*)", letters[host], re.M)
    assert announced == ([visiting] if visiting else []), host

    for name in seated:
        paragraph = section(letters[name], f"{course}: ")
        assert items(paragraph, "Language", " or ") == languages, name
        others = sorted(guest for guest in guests if guest != name)
        assert items(paragraph, "Guests" if name == host else "Other guests", "; ") == others, name
        if name == host:
            assert f"for {2 * len(seated)} people" in paragraph, name
        else:
            home = club[host]
            where = f"  Where: {home.address} ({home.latitude:.5f}, {home.longitude:.5f})\n"
            assert where in paragraph, name

    check_note(club, section(letters[host], "What your guests can eat"), guests)

    [row] = re.findall(f"^  {host}  +(.*)", section(page, f"{course}\n"), re.M)
    listed, people, spoken = re.split("  +", row)
    assert listed.split("; ") == guests and people == str(2 * len(seated)), host
    assert sorted(spoken.split(" or ")) == languages, host


def section(text, start):
    [found] = [part for part in text.split("\n\n") if part.startswith(start)]
    return found


def reported(page, title):
    """Returns the courses of each meeting that the page lists under this title."""
    lines = re.findall(r"(Pair \d+) with (Pair \d+) \((.*)\)", section(page, title))
    return {(one, other): set(courses.split(", ")) for one, other, courses in lines}


def check(club, effort, folder=None, revised=None):
    """Returns how many repeats the plan has."""
    page, letters = plan(club, effort, folder, revised)
    tables = read_tables(club, letters)
    assert sorted(host for _, host in tables) == sorted(club)

    meetings = collections.defaultdict(set)
    for (course, host), seated in tables.items():
        check_table(club, page, letters, course, host, seated)
        for meeting in itertools.combinations(seated, 2):
            meetings[meeting].add(course.split()[0].lower())

    repeats = {meeting: courses for meeting, courses in meetings.items() if len(courses) > 1}
    assert reported(page, "Pairs who share a table more than once") == repeats
    assert reported(page, "Pairs who also met last time") == {
        (one, other): courses
        for (one, other), courses in meetings.items()
        if one in club[other].met_last_time or other in club[one].met_last_time
    }
    return len(repeats)


def hosts_in(letters):
    """Returns each pair's host at each course."""
    hosts = collections.defaultdict(dict)
    for (course, host), seated in read_tables(letters, letters).items():
        for name in seated:
            hosts[name][course.split()[0].lower()] = host
    order = ["starter", "main", "dessert"]
    return {name: {course: at[course] for course in order} for name, at in hosts.items()}


Disruption = collections.namedtuple("Disruption", "new_cooks repeats moves")


def check_revision(club, effort, revised, folder):
    """Returns how many new cooks, repeats and moves the revision has."""
    sent, old_page = saved_letters(revised), pathlib.Path(revised, "plan.txt").read_text()
    repeats = check(club, effort, folder, revised)
    assert saved_letters(revised) == sent
    assert pathlib.Path(revised, "plan.txt").read_text() == old_page

    letters = saved_letters(folder)
    before, after = hosts_in(sent), hosts_in(letters)
    stayed = [name for name in club if name in sent]
    moves = {name: [c for c in after[name] if after[name][c] != before[name][c]] for name in stayed}
    new_cooks = [
        f"{name} ({now}, was {was})"
        for name in stayed
        for now, was in itertools.permutations(after[name], 2)
        if after[name][now] == name == before[name][was]
    ]
    note = "What your guests can eat"
    old_hosts = re.findall(r"^  (Pair \d+)  ", old_page, re.M)
    expected = {
        "Left": [name for name in old_hosts if name not in club],
        "Joined": [name for name in club if name not in sent],
        "Cooking another course": new_cooks,
        "Moved": [f"{name} ({', '.join(courses)})" for name, courses in moves.items() if courses],
        "New guests or diets": [
            name for name in stayed if section(sent[name], note) != section(letters[name], note)
        ],
        "Send a letter to": [name for name in club if sent.get(name) != letters[name]],
    }
    lines = [f"  {label}: {'; '.join(names) or 'none'}\n" for label, names in expected.items()]
    page = pathlib.Path(folder, "plan.txt").read_text()
    assert page.endswith("\n\nChanges\n" + "".join(lines)), page
    return Disruption(len(new_cooks), repeats, sum(map(len, moves.values())))


# The scenes. Each saves its own folders, and none needs another to have run.


def seven_pairs_get_repeats_and_may_be_sorted():
    # So few need a language in common, large tables and no pets to be sure of a plan.
    club = {
        name: pair._replace(languages=["English"], seats=8, pets=[])
        for name, pair in make_club(7).items()
    }
    repeats = check(club, effort=200, folder="seven")
    assert repeats > 0

    # A named pipe with a letter's name mustn't be waited for.
    os.mkfifo("seven/1-pair-3.txt")
    resorted = check_revision(dict(reversed(club.items())), 1, "seven", "sorted")
    assert resorted.new_cooks == 0 and resorted.moves == 0


def fifty_pairs_lose_cooks_or_gain_dogs():
    club = make_club(50)
    repeats = check(club, effort=200, folder="fifty")
    assert repeats == 0

    # With so many gone from one course, others have to cook it.
    hosts = hosts_in(saved_letters("fifty"))
    starters = [name for name, at in hosts.items() if at["starter"] == name]
    assert check_revision(without(club, starters[:9]), 40, "fifty", "forty-one").new_cooks > 0

    # Some of these dogs were to meet a pair that avoids them, so somebody has to move.
    assert check_revision(with_dogs(club), 40, "fifty", "fifty-with-dogs").moves > 0


def two_hundred_pairs_get_printed_letters():
    check(make_club(200), effort=20)
    check(with_dogs(make_club(200)), effort=20)


def a_thousand_pairs_lose_one_and_then_swap_a_hundred():
    club = make_club(1000)
    check(club, effort=20, folder="thousand")

    hosts = hosts_in(saved_letters("thousand"))
    guests = [name for name, at in hosts.items() if "Pair 0" in at.values() and name != "Pair 0"]
    rest = without(club, ["Pair 0"])
    cancelled = check_revision(rest, 5, "thousand", "cancelled")
    assert cancelled == Disruption(new_cooks=0, repeats=0, moves=len(guests))

    newcomers = {f"Pair {1000 + at}": pair for at, pair in enumerate(make_club(100).values())}
    now = without(rest, list(rest)[:100]) | newcomers
    turned_over = check_revision(now, 10, "cancelled", "turned-over")
    assert turned_over.new_cooks == 0 and turned_over.repeats == 0


def nobody_leaves_their_town(size, count, effort):
    folder = f"towns-of-{size}"
    repeats = check(in_towns(size, count), effort, folder)
    assert repeats == 0
    for name, at in hosts_in(saved_letters(folder)).items():
        assert len({int(pair.split()[1]) // size for pair in [name, *at.values()]}) == 1, name


seven_pairs_get_repeats_and_may_be_sorted()
fifty_pairs_lose_cooks_or_gain_dogs()
two_hundred_pairs_get_printed_letters()
a_thousand_pairs_lose_one_and_then_swap_a_hundred()
nobody_leaves_their_town(size=15, count=2, effort=200)
nobody_leaves_their_town(size=333, count=3, effort=8)
