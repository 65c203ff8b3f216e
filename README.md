# Telephone Renumbering Desk

`renumber` brings customer lists up to date after areas are merged or numbers are lengthened. Each
number gets the changes made after it was recorded, and is written in the house style. Clashes,
retired numbers, ambiguous local numbers and entries that can't be placed go in a report.

    stet build -o tmp/renumber
    tmp/renumber check example/plan.txt
    tmp/renumber apply example/plan.txt example/customers.csv

The last command prints the current numbers:

    number,area,recorded,name
    (020) 7946 0000,,2000-04-22,Ann
    (0113) 249 6000,Leeds,1995-04-16,Bo
    (020) 7946 0000,020,2021-09-30,Flo

and on standard error, the report and a summary:

    example/customers.csv,4,ambiguous,could be 01719460001 or 01819460001,"946 0001,London,1996-05-05,Cy"
    example/customers.csv,5,retired,retired on 2017-06-03,"0500 123456,,2010-01-01,Di"
    example/customers.csv,6,unplaced,no such full number then and no known area,"113 2496001,,2010-01-01,Ed"
    example/customers.csv,2,clash,02079460000 was 0719460000 here and 02079460000 at example/customers.csv:7,
    example/customers.csv,7,clash,02079460000 was 02079460000 here and 0719460000 at example/customers.csv:2,
    renumber: 3 written (2 changed), 1 ambiguous, 1 retired, 1 unplaced, 2 clashing

`apply` takes any number of lists, or `-` for standard input. `--out FILE` and `--report FILE` save
the two results, each whole or not at all. `--on 2030-01-01` applies the changes up to that date
instead of up to today, and `--international` writes [numbers for a dialler](#numbers-for-a-dialler).
If both results go to one stream, as with `> all 2>&1` or `--out /dev/stderr`, each line arrives
whole, and each result keeps its own order.

| Exit code | Meaning |
|-|-|
| 0 | There's nothing to report |
| 1 | The work is done, and the report has rows |
| 2 | A bad command line, a file that can't be read, lists whose headers differ, or `--international` with no country line |
| 3 | The results couldn't be written |
| 4 | The plan is refused, and nothing was written |
| 141 | Standard output's reader has gone, as with `\| head`, and `apply` stopped |

A run that's stopped, as by Ctrl-C, a kill or `| head`, can leave a hidden file of customers' data
beside each result that it was saving, with a name like `.current.csv.897e36e9d4471a1b.saving~`. The
next run that saves a result of the same name in that folder removes it. Saving under another name
doesn't, so then delete it by hand, when no run is under way.

## The plan
Lines can come in any order, and `#` starts a comment. See [example/plan.txt](example/plan.txt).

| Line | Meaning |
|-|-|
| `range London: 071 xxx xxxx` | These numbers are live. The first group of digits is the area code. With a date in front, they open on that day |
| `2000-04-22 move 0171 -> 020 7` | Replace a prefix. The space in the destination marks the end of the new area code |
| `1995-04-16 move 0 -> 01` | With no space, the new code is the destination and whatever is left of the old code, so 071 becomes 0171 |
| `1995-04-16 keep 0500` | Shield these numbers from that day's shorter prefixes |
| `2017-06-03 retire 0500` | These lines close, and their numbers are free for others |
| `style (020) xxxx xxxx` | How to write numbers of this length and prefix. Without a style, it's the code, a space and the rest |
| `country 44 trunk 0 exit 00` | The home country's code, which lets lists have international numbers. It has 1 to 3 digits and doesn't begin with 0. The trunk and exit prefixes have 1 to 4 each, come in that order, and may be left out. A plan has at most one such line, with no date |

One day's rules act at once, and the longest matching prefix wins, as it does among styles. A plan is
refused if two live lines would ever have one number, even on a future date. A number has at most 15
digits, and a style at most 32 characters.

## The lists
A list is CSV with one entry on each line: `number,area,recorded`, and then any other cells. It may
have a header that begins with those three words.
- The number is full, local or international, and may have spaces and any of `-./()`.
- The area is a name from the plan, or the area code at the time. Only a local number needs one.
- The date is YYYY-MM-DD.

**A quoted cell can't span lines.** The first and last lines of such a row are reported, but a line
inside the cell is taken for an entry if it looks like one, and is rewritten into the output.

The lists make one output, which has only the first list's header. So every header in a run must have
the same cells in the same order as the run's first, whichever list has that. One cell more or fewer
is a difference, even an empty one. The case of A to Z, the spaces and quotes around a cell, a
byte-order mark and the line's ending aren't. At the first header that differs, `apply` names both
lists, saves neither result and exits with 2. It may already have printed rows from earlier lists.

**A list with no header is taken as it is,** since nothing says what its columns are. If they're in
another order, the output's are mixed, and nothing says so. Only a list's first line can be its
header, and only if it begins with those three words.

In the output, the number is the current one. If it was changed, the date is that of its last change,
so the output can go through the plan again. The rest of the line is as it was.

The report is CSV too: `list,line,problem,detail,entry`.

| Problem | The entry | In the output? |
|-|-|-|
| `ambiguous` | could have been more than one live number on its date | No |
| `retired` | is in a range that was retired, before or after its date | No |
| `unplaced` | can't be read, wasn't a live number on its date, or is dated in the future | No |
| `clash` | now has the same number as an entry that was recorded as a different one | Yes |

## International numbers and extensions
These examples are for `country 44 trunk 0 exit 00`. With no country line, a `+` is unplaced.

| Written | Taken for |
|-|-|
| `+44 171 946 0000` | The full number 01719460000, with the trunk prefix put in front. It's never a local one |
| `+44 (0)171 946 0000` | That number, or 001719460000 |
| `0044 171 946 0000` | That number, or all of its digits as a full or local number |
| `+33 1 42 68 53 00` | A foreign number: a `+` and 7 to 15 digits that begin with neither 44 nor 0 |
| `0033 1 42 68 53 00` | Not a foreign number, since it may be a mistyped home one. So it's unplaced |

If more than one meaning of a home number was live on its date, it's ambiguous. Otherwise it's treated
as that full number, and written in the house style. The limit of 15 digits is on that number, and the
report's details give it in national form.

A foreign number's line is copied to the output as it is, and never clashes. It's still unplaced if
its date is bad or in the future, or the line is damaged. With a country line, the summary counts
these among those written, as in `5 written (2 changed, 1 foreign)`.

**A home number that has lost its country code looks foreign.** Nothing can tell that `+171 946 0000`
should have had 44, so it's copied with no change and no report.

Under any plan, a number may end with `x`, `ext` or `ext.`, in any case, and then 1 to 6 digits.
Spaces may come around the word. A home number's extension is written as in `(020) 7946 0000 x012`.
It plays no part in placing an entry or in finding clashes.

## Numbers for a dialler
With `--international`, `apply` writes each home number as it's dialled from abroad, instead of in the
house style: a `+`, the plan's country code, and the current number's digits after its trunk prefix.

| The plan has | The current number | Is written as |
|-|-|-|
| `country 44 trunk 0` | (020) 7946 0000 | `+442079460000` |
| `country 44 trunk 0` | (020) 7946 0000 x012 | `+442079460000 x012` |
| `country 39` | 06 698 12345 | `+390669812345` |

Nothing else is different. The same entries are written, with the same dates, report, summary and exit
code, and a foreign number's line is still copied as it is. A long number is never cut short, even if
it has more than 15 digits with its code. If an accepted plan has no country line, `apply` says so,
writes nothing and exits with 2.

**A current number that doesn't begin with the trunk prefix stays in the house style,** and isn't
reported. Under `country 44 trunk 0`, 118 500 can't be written as `+44118500`, since that's 0118500,
which may be someone else's.

## Speed
The plan is played forward once over whole ranges, and all that happens to a run of lines is folded
into one byte shuffle. Every core reads batches of entries, compacts their numbers with SIMD, groups
them by their shuffle and rewrites them, while one core saves the results. About 4.5 bytes are kept
for each entry, to find the clashes at the end.

`slow/load.sh` makes a customer base of 30 million entries (1.7 GB), under a plan of 6,000 rules, and
times `$PROGRAM` on it. On four cores of an AMD EPYC that takes about 0.7 s and 175 MB, which
includes saving and syncing both files. A plan with 20,000 rules on 3,000 dates adds 0.15 s.

A list with a third of its entries in international form or with extensions takes about 1.5 times as
long as in national form. A line whose number and area take more than 49 bytes goes to a slower
reader, and if all of that third do, it's about twice as long.

`--international` only changes the shuffles, so a run takes about as long with it as without it.

A plan that picks out single numbers costs more. Moving 200,000 of them adds about 5 s and 330 MB.
If one area's name has many codes, the memory grows as its codes times its rules: 1,000 codes with
ten such rules each take 400 MB, and 2,000 take 1.6 GB.

## What's proved, and what's tested
The numbers are those of the rules in [NOTES.md](NOTES.md). Each proof is about one stage, and about
calls that return. That the stages add up to the right output is only tested.

| Rule | Proved | Only tested |
|-|-|-|
| 1. Every later change, longest prefix first | Each line that a plan opens gets every move or retirement up to today, in date order, and no other. On each date the longest matching prefix wins, and a move replaces just that prefix. An entry's date is read as it's written. Given an entry's line, one shuffle writes the number that all those changes give | Reading the plan's text, which day is today, where a new area code ends, choosing the style, finding the entry's line, and handing each entry its own shuffle |
| 2. No collisions | In an accepted plan, no two live lines share a number at the end of any day, and no line is left out of that check. The lists aren't renumbered by a plan, and `check` doesn't call it safe, until all of it has passed. Two runs that the check names do share a number | That a safe plan is accepted, and the wording of a refusal |
| 3. Leading zeros | The vector compaction accepts just the cells that a plain filter does, and gives its digits. Either reader keeps every digit of the number's cell, apart from the home country's code and the exit prefix. A move changes only the prefix that it names, and a shuffle for the house style writes every digit, with only punctuation added | Where a line's cells end, and the digits in the report's details |
| 4. No guesses | An entry is rewritten exactly when the reader has accepted it as a home number, the meanings found for it that held on its date are just one line, that date has come, and that line hasn't been retired. This covers the shortcut for digits with one meaning | Which lines the reader accepts, finding those meanings by the entry's area and digits, and which kind of problem is reported |
| 5. No entry vanishes | One step takes up to 128 whole lines in a row. Each of those that isn't blank is either copied to the output with the rest of its line, apart from a changed number's date, or is a foreign number's and is copied whole, or gets a row in the report that ends with the line. A shuffle writes nothing past its number | That lines with the same text get a row each, the header, cutting the lists into batches and steps, putting each number in its own gap, saving each batch once and in order, and that no result is saved over a list or the other result |
| 6. Every clash | A line has the same serial, whichever of its numbers an entry gives. What's packed for an entry has room for its line number and its count of changes, and reads back as it was put in | That different lines have different serials, grouping the entries, and the search among them |
| 7. Never changed twice | A changed number gets the date of its line's last change. On that date it's left as it is or reported, provided that its own meaning is among those found | Finding that meaning, a current number that begins with the exit prefix and the country code, and reading the output back |
| 8, 9. Headers agree | Nothing | Which runs are refused, and that they save nothing |
| 10. Whole lines | Nothing | That results which share a stream keep their lines and their order |
| 11. Either form, one answer | The digits after a country code are given just the meanings above, with every digit, unless one has more than 15 | That the two forms get the same answer, recognizing the exit prefix, and looking the meanings up |
| 12. Foreign lines | A cell with a `+` is only read as a home number if the country code comes next. If a line is read as foreign and its date has come, a step copies all of it to the output, and gives it no new number | Which numbers are accepted as foreign, and that no other entry's number is written over the line |
| 13. Extensions | In a cell that's accepted, the extension has just the digits after the `x`, and the number has none of them. A step writes them all after the gap for a rewritten number | Which endings are accepted, and that filling the gap leaves them alone |
| 14, 15. Numbers for a dialler | With `--international`, the plan has a country line, and given an entry's line, its shuffle writes a `+`, that code and every digit after the trunk prefix, and nothing else. Without the option, or for a number that lacks the prefix, it writes the number in a style | That the entries, dates, report, summary and exit code are the same with the option, that the output reads back as the same lines, and what a run does with no country line |

The tests:
- Generated plans and lists give the same refusals, output, kinds of problem and clashes as a plain
  version (src/plain.tests), which lists every phone and applies the rules to one number at a time.
  That covers the dates, the longest prefix, the styles, international and foreign numbers,
  extensions, a second run of the output, and the numbers for a dialler.
- What's written for a dialler under generated plans reads back as the same line, or as ambiguous.
- Live numbers of generated plans get the same answer in national form and in each international one.
- The vector reader agrees with a plain one on damaged lists, and each of their lines comes out once.
- The output of damaged lists reads as CSV, with a current number in every row.
- Generated lists are joined just when their headers have the same columns, however they're written.
- Results that share a file, a pipe or a terminal have the same lines as when they're saved apart.
- The clash search agrees with comparing every pair.
- The cores' results are saved once each and in order, however they take turns.
- The command's messages, exit codes and saving, with results placed by options or by redirection.
  The built program gets two million entries, the fullest batch, a clash in every bucket, the
  longest numbers after seventy changes, and two million entries with a third in the other forms,
  with and without `--international`.

Checked at run time, where a failure stops the program:
- Indexes and arithmetic that the compiler can't prove safe. Nothing proves that these never fail.
- A batch has no more lines than were counted, and fewer than 65,536 entries.
- A style has a place for each of its number's digits, and a written number has at most 32 characters.
