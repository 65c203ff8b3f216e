# Notes

## Rules that must always hold
1. A number gets every change made after it was recorded, in date order, and no other. On each date
   the longest matching prefix wins.
2. A plan that would ever give two live lines the same number is refused.
3. Leading zeros are never lost.
4. Nobody's number is guessed. An entry that could be two lines, or none, or whose line was retired,
   is reported and isn't rewritten.
5. No entry vanishes. Each is in the output or in the report, with the rest of its line unchanged.
6. Entries that the changes bring to one number are all reported.
7. Running the output through the same plan again never changes a number twice.
8. Lists whose headers differ are never joined in one output, and a run that's refused for its headers
   changes no saved file.
9. Neither result is ever written into the middle of the other's line.
10. A live home number gets the same answer in international and national form, unless either is
    reported as ambiguous.
11. A foreign number's line is never changed.
12. An extension's digits are never lost, or taken for part of the number.
13. `--international` changes only how numbers are written. The same entries are written, with the
    same report, summary and exit code.
14. A run never takes its own results for entries.
15. Read as CSV, the output has one whole row for each entry written, and otherwise only the header.
    This doesn't count the empty row that some programs see after a line that ends in CR CR LF.

## Other rules
### The plan
- The live numbers are those in the ranges that the plan declares, whether or not a list has them. So
  a plan is refused before any list is read, and the verdict doesn't depend on the lists.
- Two live numbers don't collide just because one begins with the other, as 0123 and 01234 do.
- A rule may take a leading zero away if it says so, as `move 01 -> 21` does. The command never drops
  one by itself, or adds one that it thinks is missing.
- A rule that applies to no live number gets a warning, and the plan is still accepted.
- A plan is refused if it has two rules for one prefix on one day, two styles for the same numbers, or
  a line that ends in CR alone with more after it.
- A range that opens on a day isn't touched by that day's rules.
- An area's name stays with its lines when they move.
- Today is the date in the machine's time zone.

### Numbers and areas
- An entry that was recorded on the day of a change is taken to be in the new form already.
- An entry in a form that had already been changed by its date is unplaced, and isn't converted.
- A full number needn't agree with its area, so a mistyped local number that happens to be a full one
  elsewhere is placed there. But if it's also a live local number in its entry's area, it's ambiguous.
- In a name, a Greek letter's breathing counts as an accent, so Ἀθῆναι matches ΑΘΗΝΑΙ.
- A number with a stray character is unplaced. That includes an ending that isn't an extension, and a
  `+` that makes it neither a home number nor a foreign one.
- A number with both a `+` and the exit prefix isn't a home number. So `+0044 171 946 0000` is
  unplaced, and if the exit prefix doesn't begin with 0, as in `+810 7`, such a number is foreign.
- Meanings of an international number that turn out to be the same full number aren't ambiguous. If
  none of its meanings was live, it's reported by the one that last stopped being live.
- `--international` leaves out the trunk prefix just once, so with `trunk 0`, 00123 is `+440123`.
- A tab before or after an extension's word counts as a space.

### Lines and headers
- A line ends in LF, CR LF or CR CR LF, and its ending is copied to the output.
- A CR at a line's start, or with only spaces after it, is in the middle, unless the line is blank.
- Blank lines and a byte-order mark are dropped.
- A would-be header that comes after a blank line, has an unclosed quote or has other words in its
  first three cells is reported as unplaced, and its list is joined as one with no header.
- In a header, a tab around a cell counts as a space, and so do spaces just inside its quotes. A
  doubled quote in a quoted cell is one quote.

### The results
- The report is in the lists' order, followed by the clashes in order of their number. It has a header
  only when it's saved by `--report`.
- When the report goes to a terminal without `--report`, its control characters and invalid UTF-8 are
  made safe to show. Anywhere else, it has an entry's own bytes.
- `--out` and `--report` may not name the plan, a list or each other. That includes a list on standard
  input, and the file that a printed result is redirected to. The report is saved first.
- A pipe, a terminal or a descriptor such as /dev/fd/3 is printed to, and not saved, even if an option
  names it. So a run that fails may have left rows there. But `--out /dev/fd/3 3>> log` exits with 3 if
  log isn't empty, and leaves it as it was.
- A redirection to an input is refused before the plan is read, so that exit code 2 comes before 4.
  The message goes to standard error even if that's the input, so `2>> list.csv` adds it to the list.
