#!/usr/bin/env python3
"""Checks that the built program, $PROGRAM, revises a club of 90 in about the time of a fresh plan,
after a host of 16 guest pairs cancels and eight others each find four more seats."""
import os
import re
import subprocess

HEADINGS = "name,latitude,longitude,seats,languages,diets,pets,pet_allergies,met_last_time"
EFFORT = 40


def run(club, *flags):
    """Returns what was printed, and the processor time, which other scripts hardly affect."""
    rows = [
        f"P{at},52.{at % 10},5.{at // 10},{pair['seats']},{pair['languages']},,,"
        f"{pair.get('avoids', '')},,{pair.get('dog', '')}"
        for at, pair in club.items()
    ]
    before = os.times().children_user
    printed = subprocess.check_output(
        [os.environ["PROGRAM"], "-", *flags],
        input="\n".join([f"{HEADINGS},assistance_dog", *rows]),
        text=True,
        timeout=100,
    )
    return printed, os.times().children_user - before


club = {
    at: {"seats": 34 if at == 0 else 4 if at < 15 else 6, "languages": "English; French"}
    for at in range(90)
}
page, _ = run(club, "--out", "june")
course = next(part for part in page.split("\n\n") if "\n  P0 " in part)
(_, *guests), *tables = [[*map(int, re.findall(r"P(\d+)", row))] for row in course.split("\n")[2:]]
assert len(guests) == 16
del club[0]
for host, *_ in tables[:8]:
    club[host]["seats"] += 4

# Nine guests can't eat with the other seven, so they can't fill the new seats two by two.
for nine, seven in [
    ({"dog": "yes"}, {"avoids": "dogs"}),
    ({"languages": "English"}, {"languages": "French"}),
]:
    now = club | {at: club[at] | (nine if at in guests[:9] else seven) for at in guests}
    _, fresh = run(now, "--effort", str(EFFORT))
    _, revised = run(now, "--effort", str(EFFORT), "--revise", "june")
    assert revised < 3 * fresh, (nine, revised, fresh)
