# Notes

## Open questions
- **Larger tables force smaller ones.** The spec absorbs awkward numbers with a few larger tables,
  and also has every pair host exactly once. That makes as many tables as pairs, so the average
  table has exactly three pairs, and each table of four is matched by a table of two in another
  course. We keep "hosts exactly once": 10 pairs get two tables of four pairs and two of two. Would
  the club rather let a pair or two off cooking?
- **Is a table's size a hard limit?** We take it to be. If the number of pairs isn't a multiple of
  three and every home seats just six, there's no plan, and the command asks for larger tables.
- **Is meeting again after last time forbidden?** We avoid it where we can, and report it where we
  can't, since a small club would otherwise never get a second dinner.

## Rules that must always hold
1. We cook exactly one course, at our own home, and somebody comes to eat it.
2. We eat each course exactly once, at a home that's serving it.
3. We never share a table with the same pair twice, unless the plan says so.
4. We're never sent to a home with an animal that we must avoid.
5. Every table has a language that all of its pairs speak.
6. We never get more people than our table seats.
7. Our note has every diet of every guest, and never calls a food fine that a guest can't eat.
