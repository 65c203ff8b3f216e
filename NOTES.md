# Notes

## Open questions
SPEC.md is a brief, so these were decided here.
- **Which numbers are live?** Those in the ranges that the plan declares, whether or not a list has
  them. So a plan is refused before any list is read, and the verdict doesn't depend on the lists.
- **What about an entry recorded on the day of a change?** The change wasn't made after it, so the
  entry is taken to be in the new form already.
- **What is a clash, if colliding plans are refused?** Entries that were recorded as different
  numbers and are now one number. Entries that had the same number all along aren't reported.
- **May a rule take a leading zero away?** Yes, if it says so, as `move 01 -> 21` does, since real
  plans have done that. The command never drops one by itself, or adds one that it thinks is missing.

## Rules that must always hold
1. A number gets every change made after it was recorded, in date order, and no other. On each date
   the longest matching prefix wins.
2. A plan that would ever give two live lines the same number is refused.
3. Leading zeros are never lost.
4. Nobody's number is guessed. An entry that could be two lines, or none, or whose line was retired,
   is reported and isn't rewritten.
5. No entry vanishes. Each is in the output or in the report, with the rest of its line unchanged.
6. Entries that the changes bring to one number are all reported.
7. Running the output through the same plan again never changes a number twice.
