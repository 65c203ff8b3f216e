# Telephone Renumbering Desk

`renumber` brings customer lists up to date after areas are merged or numbers are lengthened. Each
number gets the changes made after it was recorded, and is written in the house style. Clashes,
retired numbers, ambiguous local numbers and entries that can't be placed go in a report.

    stet build -o tmp/renumber
    tmp/renumber check example/plan.txt
    tmp/renumber apply example/plan.txt example/customers.csv

The last command prints the current numbers:

    number,area,recorded,name
    (020) 7946 0000,,2000-04-22,Ann
    (0113) 249 6000,Leeds,1995-04-16,Bo
    (020) 7946 0000,020,2021-09-30,Flo

and on standard error, the report and a summary:

    example/customers.csv,4,ambiguous,could be 01719460001 or 01819460001,"946 0001,London,1996-05-05,Cy"
    example/customers.csv,5,retired,retired on 2017-06-03,"0500 123456,,2010-01-01,Di"
    example/customers.csv,6,unplaced,no such full number then and no known area,"113 2496001,,2010-01-01,Ed"
    example/customers.csv,2,clash,02079460000 was 0719460000 here and 02079460000 at example/customers.csv:7,
    example/customers.csv,7,clash,02079460000 was 02079460000 here and 0719460000 at example/customers.csv:2,
    renumber: 3 written (2 changed), 1 ambiguous, 1 retired, 1 unplaced, 2 clashing

`apply` takes any number of lists, or `-` for standard input. `--out FILE` and `--report FILE` save
the two results, each whole or not at all. `--on 2030-01-01` applies the changes up to that date
instead of up to today, and `--international` writes [numbers for a dialler](#numbers-for-a-dialler).
If both results go to one stream, as with `> all 2>&1` or `--out /dev/stderr`, each line arrives
whole, and each result keeps its own order.

If standard output or standard error is redirected to the plan or a list, as when
`apply plan.txt *.csv > current.csv` is run a second time, `apply` names that file, writes no rows,
saves nothing and exits with 2. With `>`, the shell has emptied the file by then. `apply` can't tell
which files another program pipes to it, as in `cat *.csv | renumber apply plan.txt - > current.csv`.

| Exit code | Meaning |
|-|-|
| 0 | There's nothing to report |
| 1 | The work is done, and the report has rows |
| 2 | A bad command line, a file that can't be read, a result that would go to an input, lists whose headers differ, or `--international` with no country line |
| 3 | The results couldn't be written |
| 4 | The plan is refused, and nothing was written |
| 141 | Standard output's reader has gone, as with `\| head`, and `apply` stopped |

A run that's stopped, as by Ctrl-C, a kill or `| head`, can leave a hidden file of customers' data
beside each result that it was saving, with a name like `.current.csv.897e36e9d4471a1b.saving~`. The
next run that saves a result of the same name in that folder removes it. Saving under another name
doesn't, so then delete it by hand, when no run is under way.

## The plan
Lines can come in any order, and `#` starts a comment. See [example/plan.txt](example/plan.txt).

| Line | Meaning |
|-|-|
| `range London: 071 xxx xxxx` | These numbers are live. The first group of digits is the area code. With a date in front, they open on that day |
| `2000-04-22 move 0171 -> 020 7` | Replace a prefix. The space in the destination marks the end of the new area code |
| `1995-04-16 move 0 -> 01` | With no space, the new code is the destination and whatever is left of the old code, so 071 becomes 0171 |
| `2000-01-01 move 0171946 -> 0171947` | But a line keeps its code, here 0171, if there's no space, the destination begins with that code, and the prefix is longer than it. So `move 0225 -> 02254` makes 02254 the code. For longer local numbers, write `-> 0225 4` |
| `1995-04-16 keep 0500` | Shield these numbers from that day's shorter prefixes |
| `2017-06-03 retire 0500` | These lines close, and their numbers are free for others |
| `style (020) xxxx xxxx` | How to write numbers of this length and prefix. Without a style, it's the code, a space and the rest |
| `country 44 trunk 0 exit 00` | The home country's code, which lets lists have international numbers. It has 1 to 3 digits and doesn't begin with 0. The trunk and exit prefixes have 1 to 4 each, come in that order, and may be left out. A plan has at most one such line, with no date |

One day's rules act at once, and the longest matching prefix wins, as it does among styles. A plan is
refused if two live lines would ever have one number, even on a future date. A number has at most 15
digits, and a style at most 32 characters.

**A range can't be a span.** Nothing tells `01 200-299` from one number with punctuation, so a plan is
refused if a range's numbers have a `-` or `/` with a digit anywhere before it and a digit anywhere
after. Use spaces and x's, as in `01 2xx`. `071/081 xxx xxxx` and `212-555-xxxx` are refused, and
`071-xxx-xxxx` isn't. Names, styles and lists keep their punctuation.

**A rule has one prefix,** so `retire 0171 0181` means 01710181. Give each prefix a line of its own.

## The lists
A list is CSV with one entry on each line: `number,area,recorded`, and then any other cells. It may
have a header that begins with those three words.
- The number is full, local or international, and may have spaces and any of `-./()`.
- The area is a name from the plan, or the area code at the time. Only a local number needs one.
- The date is YYYY-MM-DD.

**Digits after a `.` or `/` belong to the number,** so a spreadsheet's `2345.0` is 23450, which may be
another customer's.

Names match in any case. In them, i, I, İ and ı are one letter, and a Greek letter matches with or
without its accent or diaeresis, so `AYDIN` is Aydın and `ΑΘΗΝΑ` is Αθήνα. **Names in the plan that
differ only in those ways are one area.** Other accents count, so Munster isn't Münster.

A line with an unclosed quote is unplaced, even a header or a foreign number's. So is one with a CR in
the middle, though if that's a list's first line, the list is refused with exit code 2. As in CSV, a
cell is quoted only if its first character is a quote, and stays so until a quote that isn't doubled. So `5" disk,"first`
has an unclosed quote, and `5" by 3" disk` doesn't. A line's quotes must also come in pairs, with any
CR in its middle inside one, so `5" disk` by itself is unplaced too.

**A quoted cell can't span lines.** The first and last lines of such a row are reported, but a line
inside the cell is taken for an entry if it looks like one, and is rewritten into the output.

The lists make one output, which has only the first list's header. So every header in a run must have
the same cells in the same order as the run's first, whichever list has that. One cell more or fewer
is a difference, even an empty one. The case of A to Z, the spaces and quotes around a cell, a
byte-order mark and the line's ending aren't. At the first header that differs, `apply` names both
lists, saves neither result and exits with 2. It may already have printed rows from earlier lists.

**A list with no header is taken as it is,** since nothing says what its columns are. If they're in
another order, the output's are mixed, and nothing says so. Only a list's first line can be its
header, and only if it begins with those three words.

In the output, the number is the current one. If it was changed, the date is that of its last change,
so the output can go through the plan again. The rest of the line is as it was.

The report is CSV too: `list,line,problem,detail,entry`.

| Problem | The entry | In the output? |
|-|-|-|
| `ambiguous` | could have been more than one live number on its date | No |
| `retired` | is in a range that was retired, before or after its date | No |
| `unplaced` | can't be read, wasn't a live number on its date, or is dated in the future | No |
| `clash` | now has the same number as an entry that was recorded as a different one | Yes |

## International numbers and extensions
These examples are for `country 44 trunk 0 exit 00`. With no country line, a `+` is unplaced.

| Written | Taken for |
|-|-|
| `+44 171 946 0000` | The full number 01719460000, with the trunk prefix put in front. It's never a local one |
| `+44 (0)171 946 0000` | That number, or 001719460000 |
| `0044 171 946 0000` | That number, or all of its digits as a full or local number |
| `+33 1 42 68 53 00` | A foreign number: a `+` and 7 to 15 digits that begin with neither 44 nor 0 |
| `0033 1 42 68 53 00` | Not a foreign number, since it may be a mistyped home one. So it's unplaced |

If more than one meaning of a home number was live on its date, it's ambiguous. Otherwise it's treated
as that full number, and written in the house style. The limit of 15 digits is on that number, and the
report's details give it in national form.

A foreign number's line is copied to the output as it is, and never clashes. It's still unplaced if
its date is bad or in the future, or the line is damaged. With a country line, the summary counts
these among those written, as in `5 written (2 changed, 1 foreign)`.

**A home number that has lost its country code looks foreign.** Nothing can tell that `+171 946 0000`
should have had 44, so it's copied with no change and no report.

Under any plan, a number may end with `x`, `ext` or `ext.`, in any case, and then 1 to 6 digits.
Spaces may come around the word. A home number's extension is written as in `(020) 7946 0000 x012`.
It plays no part in placing an entry or in finding clashes.

## Numbers for a dialler
With `--international`, `apply` writes each home number as it's dialled from abroad, instead of in the
house style: a `+`, the plan's country code, and the current number's digits after its trunk prefix.

| The plan has | The current number | Is written as |
|-|-|-|
| `country 44 trunk 0` | (020) 7946 0000 | `+442079460000` |
| `country 44 trunk 0` | (020) 7946 0000 x012 | `+442079460000 x012` |
| `country 39` | 06 698 12345 | `+390669812345` |

Nothing else is different. The same entries are written, with the same dates, report, summary and exit
code, and a foreign number's line is still copied as it is. A long number is never cut short, even if
it has more than 15 digits with its code. If an accepted plan has no country line, `apply` says so,
writes nothing and exits with 2.

**A current number that doesn't begin with the trunk prefix has no international form.** It stays in
the house style, and isn't reported. Under `country 44 trunk 0`, 118 500 can't be written as
`+44118500`, since that's 0118500, which may be someone else's.

## Speed
The plan is played forward once over whole ranges, and all that happens to a run of lines is folded
into one byte shuffle. Every core reads batches of entries, compacts their numbers with SIMD, groups
them by their shuffle and rewrites them, while one core saves the results. About 4.5 bytes are kept
for each entry, to find the clashes at the end.

`slow/load.sh` makes a customer base of 30 million entries (1.7 GB), under a plan of 6,000 rules, and
times `$PROGRAM` on it. On four cores of an AMD EPYC that takes about 0.7 s and 175 MB, which
includes saving and syncing both files. A plan with 20,000 rules on 3,000 dates adds 0.15 s.

A list with a third of its entries in international form or with extensions takes about 1.5 times as
long as in national form. A line whose number and area take more than 49 bytes goes to a slower
reader, and if all of that third do, it's about twice as long.

`--international` only changes the shuffles, so a run takes about as long with it as without it.

A plan that picks out single numbers costs more. Moving 200,000 of them adds about 5 s and 330 MB.
If one area's name has many codes, the memory grows as its codes times its rules: 1,000 codes with
ten such rules each take 400 MB, and 2,000 take 1.6 GB.

## What's proved, and what's tested
Each proof covers one stage of a run, provided that the stage finishes. **That the stages add up to the
right output is only tested.** So are these jobs, which several rules rely on:
- Reading the plan's text, working out where a new area code ends if a move changes it, and knowing
  which day is today.
- Splitting a list's row into cells, and deciding which rows can be read.
- Looking up the phone lines that an entry could mean, by its digits and its area.
- Giving each entry its own new number, in its own place in the output, with nothing else overwritten.
- Taking every row of every list, and saving the results once each and in order.

The rules are numbered as in [NOTES.md](NOTES.md). Here a line is a phone line, and a row is a line of
text.

| Rule | Proved | Also only tested |
|-|-|-|
| 1. Every later change, longest prefix first | Each line in the plan gets every move or retirement up to today, in date order, and no other. On each date the longest matching prefix wins. An entry's date is read as it's written. Once its line is known, the number made for it is the one that those changes give | Which style is chosen |
| 2. No collisions | In an accepted plan, no two live lines share a number at the end of any day, and no line is left out of that check. `apply` doesn't use a plan, and `check` doesn't call it safe, until all of it has passed | That a safe plan is accepted, and what a refusal says |
| 3. Leading zeros | Reading a number keeps every digit, setting aside only the home country's code, the exit prefix and an extension. A move changes only the prefix that it names. The house style has every digit, with only punctuation added | The digits in the report's details |
| 4. No guesses | A home number that can be read is rewritten exactly when just one of the lines found for it was live on its date, that date has come, and that line hasn't been retired. A move that changes only a line's local digits, with no space in its destination, leaves its area code as it was | Which kind of problem is reported |
| 5. No entry vanishes | Each row that's taken, unless it's blank, goes to the output or to the report. The report has all of it. The output has all of its cells after the number, and only a changed number's date is different | That each row comes out just once, even if another has the same text. The header. That `--out` and `--report` don't overwrite a list or each other |
| 6. Every clash | Entries for one line are known to be for that line, whichever of its numbers they give. What's noted about an entry for the clash search reads back unchanged | That the search finds every clash, and no false ones |
| 7. Never changed twice | A changed number gets the date of its line's last change. If it's read again in national form with that date, and its own line is among those found, it's left as it is or reported | A second run of the output of `--international`, or of a number that begins with the exit prefix and the country code |
| 8. Headers agree | Nothing | Which runs are refused, and that they save nothing |
| 9. Whole rows | Nothing | That results which share a stream keep their rows and their order |
| 10. Either form, one answer | The digits after the home country's code get just the meanings in [the table above](#international-numbers-and-extensions), leaving out any with more than 15 digits | That the two forms get the same answer, and recognizing the exit prefix |
| 11. Foreign numbers | A number with a `+` is only read as a home number if the country's code comes next. A row that's read as foreign is copied whole and gets no new number, if its date has come | Which numbers are read as foreign |
| 12. Extensions | An extension is read as just the digits after its `x`, `ext` or `ext.`, and the number has none of them. They're all written after a rewritten number | Which endings count as extensions |
| 13. Numbers for a dialler | With `--international`, the number made for an entry is a `+`, the plan's country code and every digit after the trunk prefix, and nothing else. Without the option, or if the number lacks that prefix, it's made in a style | That the entries, dates, report, summary and exit code are the same with the option, and what a run does with no country line |
| 14. Never its own results | No list is read until the check of the standard streams has passed | That the check finds every redirection to an input |
| 15. Whole rows of CSV | Nothing | That a line with an open quote or a CR in the middle is never written |

The tests:
- Generated plans and lists give the same refusals, output, kinds of problem and clashes as a plain
  version (src/plain.tests), which lists every phone and applies the rules to one number at a time.
  That covers the dates, the longest prefix, the styles, international and foreign numbers,
  extensions, a second run of the output, and the numbers for a dialler.
- What's written for a dialler under generated plans reads back as the same line, or as ambiguous.
- Live numbers of generated plans get the same answer in national form and in each international one.
- The vector reader agrees with a plain one on damaged lists, and each of their lines comes out once.
- The output of damaged lists reads as CSV, with a current number in every row. Every short run of
  quotes, commas, spaces and CRs is tried as a line's last cells.
- Generated lists are joined just when their headers have the same columns, however they're written.
- Results that share a file, a pipe or a terminal have the same lines as when they're saved apart.
- A stream that's redirected to an input is refused, under each of its names and with each option.
- Generated names find just the areas that have their letters, however those are written.
- The clash search agrees with comparing every pair.
- The cores' results are saved once each and in order, however they take turns.
- The command's messages, exit codes and saving, with results placed by options or by redirection.
  The built program gets two million entries, the fullest batch, a clash in every bucket, the
  longest numbers after seventy changes, and two million entries with a third in the other forms,
  with and without `--international`.

Checked at run time, where a failure stops the program:
- Indexes and arithmetic that the compiler can't prove safe. Nothing proves that these never fail.
- A batch has no more lines than were counted, and fewer than 65,536 entries.
- A style has a place for each of its number's digits, and a written number has at most 32 characters.
