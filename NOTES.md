# Notes

## Open questions
- **Is CR CR LF a line's ending, or is its first CR in the middle?** It's taken for an ending, so such a
  line is written as it is. Some programs then see an empty row after it (rule 17).

## Rules that must always hold
1. A number gets every change made after it was recorded, in date order, and no other. On each date
   the longest matching prefix wins.
2. A plan that would ever give two live lines the same number is refused.
3. Leading zeros are never lost.
4. Nobody's number is guessed. An entry that could be two lines, or none, or whose line was retired,
   is reported and isn't rewritten.
5. No entry vanishes. Each is in the output or in the report, with the rest of its line unchanged.
6. Entries that the changes bring to one number are all reported.
7. Running the output through the same plan again never changes a number twice.
8. Lists whose headers differ are never joined in one output.
9. A run that's refused for its headers changes no saved file.
10. Neither result is ever written into the middle of the other's line.
11. A live home number gets the same answer in international and national form, unless either is
    reported as ambiguous.
12. A foreign number's line is never changed.
13. An extension's digits are never lost, or taken for part of the number.
14. `--international` changes only how numbers are written. The same entries are written, with the
    same report, summary and exit code.
15. Without `--international`, a home number is written in the house style, with or without a country
    line.
16. A run never takes its own results for entries.
17. Read as CSV, the output has one whole row for each entry written, and otherwise only the header.

## Other rules
- The live numbers are those in the ranges that the plan declares, whether or not a list has them. So
  a plan is refused before any list is read, and the verdict doesn't depend on the lists.
- An entry that was recorded on the day of a change is taken to be in the new form already.
- Entries clash if they were recorded as different numbers and are now one number. Entries that had
  the same number all along aren't reported.
- A rule may take a leading zero away if it says so, as `move 01 -> 21` does. The command never drops
  one by itself, or adds one that it thinks is missing.
- A full number needn't agree with its area. So a mistyped local number that happens to be a full one
  elsewhere is placed there.
- Two live numbers don't collide just because one begins with the other, as 0123 and 01234 do.
- An area's name with thousands of codes may take as much memory as README.md gives.
- A rule that applies to no live number gets a warning, and the plan is still accepted.
- A plan is refused if it has two rules for one prefix on one day, or two styles for the same numbers.
- A plan is refused if a line ends in CR alone and more follows it.
- A range that opens on a day isn't touched by that day's rules.
- An area's name stays with its lines when they move.
- In a name, a Greek letter's breathing counts as an accent, so Ἀθῆναι matches ΑΘΗΝΑΙ.
- A full number that's also a live local number in its entry's area is ambiguous.
- An entry in a form that had already been changed by its date is unplaced, and isn't converted.
- A number with a stray character is unplaced. That includes a `+` that makes it neither a home number
  nor a foreign one, and an ending that isn't an extension.
- A number with both a `+` and the exit prefix, such as `+0044 171 946 0000`, isn't a home number, so
  it's unplaced. If the exit prefix doesn't begin with 0, as in `+810 7`, such a number is foreign.
- Meanings of an international number that turn out to be the same full number aren't ambiguous.
- If none of its meanings was live, it's reported by the one that last stopped being live.
- A number without the trunk prefix, such as 118 500, has no international form. Under
  `--international` it stays in the house style, and isn't reported.
- `--international` leaves out the trunk prefix just once, so with `trunk 0`, 00123 is `+440123`.
- A tab before or after an extension's word counts as a space.
- A CR at a line's start, or with only spaces after it, is in the middle, unless the line is blank.
- Blank lines and a byte-order mark are dropped. Only the first list's header is written.
- A header after a blank line, with an unclosed quote, or with other words in its first three cells
  isn't taken for one. The line is reported as unplaced, and the list is joined as one with no header.
- In a header, a tab around a cell counts as a space, and so do spaces just inside its quotes. A
  doubled quote in a quoted cell is one quote.
- A line keeps its LF or CR LF. A list whose first line has a CR in the middle is taken to end its
  lines in CR alone, and is refused with exit code 2.
- Today is the date in the machine's time zone.
- The report is in the lists' order, followed by the clashes in order of their number. It has a header
  only when it's saved by `--report`.
- When the report goes to a terminal without `--report`, its control characters and invalid UTF-8 are
  made safe to show. Anywhere else, it has an entry's own bytes.
- `--out` and `--report` may not name the plan, a list or each other. That includes a list on standard
  input, and the file that a printed result is redirected to. The report is saved first.
- A pipe, a terminal or a descriptor such as /dev/fd/3 is printed to, and not saved, even if an option
  names it. So a run that fails may have left rows there.
- A redirection to an input is refused before the plan is read, so that exit code 2 comes before 4.
  The message goes to standard error even if that's the input, so `2>> list.csv` adds it to the list.
