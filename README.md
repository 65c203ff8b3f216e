# Telephone Renumbering Desk

When a telephone company merges areas or lengthens numbers, the numbers in its customer lists go out
of date. `renumber` rewrites them. You give it a plan of the dated changes, and lists that say when
each number was recorded. It gives each number the changes made since then, and writes it in the house
style. It never guesses, so an entry that it can't be sure of goes in a report for a person to look at.

## Renumbering a list
Build the program from the top of the project:

    stet build -o tmp/renumber

[example/plan.txt](example/plan.txt) has some of Britain's changes, such as
`2000-04-22 move 0171 -> 020 7`. First check that the plan never gives two phone lines one number:

    $ tmp/renumber check example/plan.txt
    example/plan.txt: 5 ranges, 6 rules, no collisions

The example's list has six customers:

    $ cat example/customers.csv
    number,area,recorded,name
    071-946 0000,,1993-02-01,Ann
    496000,Leeds,1990-01-01,Bo
    946 0001,London,1996-05-05,Cy
    0500 123456,,2010-01-01,Di
    113 2496001,,2010-01-01,Ed
    7946.0000,020,2021-09-30,Flo

Apply the plan to it, and save the two results:

    $ tmp/renumber apply example/plan.txt example/customers.csv --out tmp/current.csv --report tmp/report.csv
    renumber: 3 written (2 changed, 0 foreign), 1 ambiguous, 1 retired, 1 unplaced, 2 clashing

The output has the current numbers. A number that was changed gets the date of its last change, so the
output can go through the plan again. The rest of each line is as it was.

    $ cat tmp/current.csv
    number,area,recorded,name
    (020) 7946 0000,,2000-04-22,Ann
    (0113) 249 6000,Leeds,1995-04-16,Bo
    (020) 7946 0000,020,2021-09-30,Flo

The report says why Cy, Di and Ed were left out, and that Ann and Flo now have one number.

    $ cat tmp/report.csv
    list,line,problem,detail,entry
    example/customers.csv,4,ambiguous,could be 01719460001 or 01819460001,"946 0001,London,1996-05-05,Cy"
    example/customers.csv,5,retired,retired on 2017-06-03,"0500 123456,,2010-01-01,Di"
    example/customers.csv,6,unplaced,no such full number then and no known area,"113 2496001,,2010-01-01,Ed"
    example/customers.csv,2,clash,02079460000 was 0719460000 here and 02079460000 at example/customers.csv:7,
    example/customers.csv,7,clash,02079460000 was 02079460000 here and 0719460000 at example/customers.csv:2,

| Problem | What it means | Is the entry in the output? |
|-|-|-|
| `ambiguous` | It could have been more than one live number on its date. | No |
| `retired` | It's in a range that was retired, before or after its date. | No |
| `unplaced` | It can't be read, wasn't a live number on its date, or is dated in the future. | No |
| `clash` | It now has the same number as an entry that was recorded as a different one. | Yes |

### Options and exit codes
`apply` takes any number of lists, or `-` for standard input, and makes one output from them.

- `--out FILE` saves the output, whole or not at all. Without it, the output is printed.
- `--report FILE` saves the report in the same way. Without it, the report goes to standard error.
- `--on 2030-01-01` applies the changes up to that date, instead of up to today.
- `--international` writes [numbers for a dialler](#numbers-for-a-dialler).

| Exit code | What it means |
|-|-|
| 0 | The work is done, and there's nothing to report. |
| 1 | The work is done, and the report has rows, as it does in the example. |
| 2 | The command line is wrong, a file can't be read, a result would go to an input, the lists' headers differ, or `--international` has no country line. |
| 3 | The results couldn't be written. |
| 4 | The plan is refused, and nothing was written. |
| 141 | Standard output's reader has gone, as with `\| head`, and `apply` stopped. |

## Writing a plan
A plan is a text file of the lines below. They can come in any order, and `#` starts a comment.

| Line | What it means |
|-|-|
| `range London: 071 xxx xxxx` | These numbers are live. The first group of digits is the area code. With a date in front, they open on that day. |
| `2000-04-22 move 0171 -> 020 7` | This replaces a prefix. The space in the destination marks the end of the new area code. |
| `1995-04-16 move 0 -> 01` | With no space, the new code is the destination and whatever is left of the old code, so 071 becomes 0171. There's [one exception](#in-a-plan). |
| `1995-04-16 keep 0500` | That day's shorter prefixes leave these numbers alone. |
| `2017-06-03 retire 0500` | These lines close, and their numbers are free for others. |
| `style (020) xxxx xxxx` | Numbers of this length and prefix are written like this. A number with no style is written as its code, a space and the rest. |
| `country 44 trunk 0 exit 00` | This gives the home country's code, and the prefixes for calls at home and abroad. International numbers need it. |

One day's rules act at once, and the longest matching prefix wins, as it does among styles. A plan is
refused if two live lines would ever have one number, even on a future date. A number has at most 15
digits, and a style at most 32 characters.

## Writing a list
A list is CSV with one entry on each line. The first three cells are `number,area,recorded`, and any
others may follow. The list may have a header that begins with those three words.

- The number is full, local or international. It may have spaces and any of `-./()`.
- The area is a name from the plan, in any case, or the area code at the time. Only a local number
  needs one.
- The date is written as YYYY-MM-DD.

If a run has several lists, their headers have to name the same columns in the same order. The output
has only the first list's header.

### Extensions
A number may end with `x`, `ext` or `ext.`, in any case, and then 1 to 6 digits. Spaces may come around
the word. A home number's extension is written as in `(020) 7946 0000 x012`. It plays no part in
placing an entry or in finding clashes.

### International numbers
These examples are for `country 44 trunk 0 exit 00`. If the plan has no country line, a number with a
`+` is unplaced.

| The list has | How it's read |
|-|-|
| `+44 171 946 0000` | It's the full number 01719460000, with the trunk prefix put in front. It's never a local one. |
| `+44 (0)171 946 0000` | It's that number, or 001719460000. |
| `0044 171 946 0000` | It's that number, or all of its digits as a full or local number. |
| `+33 1 42 68 53 00` | It's foreign, since it has a `+` and 7 to 15 digits that begin with neither 44 nor 0. |
| `0033 1 42 68 53 00` | It isn't taken for foreign, since it may be a mistyped home number. So it's unplaced. |

If more than one meaning of a home number was live on its date, it's ambiguous. Otherwise it's treated
as that full number, and written in the house style. The limit of 15 digits is on that number, and the
report's details give it in national form.

A foreign number's line is copied to the output as it is, and never clashes. It's still unplaced if
its date is bad or in the future, or the line is damaged. If the plan has a country line, the summary
counts the foreign numbers among those written.

## Numbers for a dialler
With `--international`, `apply` writes each home number as it's dialled from abroad, instead of in the
house style. That's a `+`, the plan's country code, and the current number's digits after its trunk
prefix. The plan needs a country line, as the example's has.

    $ tmp/renumber apply example/plan.txt example/customers.csv --international --report tmp/report.csv
    number,area,recorded,name
    +442079460000,,2000-04-22,Ann
    +441132496000,Leeds,1995-04-16,Bo
    +442079460000,020,2021-09-30,Flo
    renumber: 3 written (2 changed, 0 foreign), 1 ambiguous, 1 retired, 1 unplaced, 2 clashing

Nothing else is different. The same entries are written, with the same dates, report, summary and exit
code. An extension still follows its number, as in `+442079460000 x012`, and a foreign number's line is
still copied as it is. If the country has no trunk prefix, every digit is written, so under
`country 39`, 06 698 12345 is `+390669812345`.

## What's proved, and what's only tested
The compiler proves some things for every input, and tests try the rest on many inputs. Each proof
covers one stage of a run, provided that the stage finishes. **That the stages add up to the right
output is only tested.** So are these jobs, which several rules rely on:

- Reading the plan's text, working out where a new area code ends if a move changes it, and knowing
  which day is today.
- Splitting a list's row into cells, and deciding which rows can be read.
- Looking up the phone lines that an entry could mean, by its digits and its area.
- Giving each entry its own new number, in its own place in the output, with nothing else overwritten.
- Taking every row of every list, and saving the results once each and in order.

### The rules that have proofs
The rules are numbered as in [NOTES.md](NOTES.md). Here a line is a phone line, and a row is a line of
text.

**A number gets every later change (rule 1).** It's proved that each line in the plan gets every move
or retirement up to today, in date order, and no other, and that on each date the longest matching
prefix wins. It's also proved that an entry's date is read as it's written, and that once its line is
known, the number made for it is the one that those changes give. Which style is chosen is only tested.

**A plan that collides is refused (rule 2).** It's proved that in an accepted plan, no two live lines
share a number at the end of any day, and that no line is left out of that check. It's also proved that
`apply` doesn't use a plan, and `check` doesn't call it safe, until all of it has passed. That a safe
plan is accepted, and what a refusal says, are only tested.

**Leading zeros are kept (rule 3).** It's proved that reading a number keeps every digit, apart from
the home country's code, the exit prefix and an extension. It's also proved that a move changes only the
prefix that it names, and that the house style only adds punctuation. The digits in the report's
details are only tested.

**No number is guessed (rule 4).** It's proved that a home number that can be read is rewritten exactly
when three things hold: just one of the lines found for it was live on its date, that date has come,
and that line hasn't been retired. It's also proved that a move of only local digits, with no space in
its destination, leaves the area code as it was. Which kind of problem is reported is only tested.

**No entry vanishes (rule 5).** It's proved that each row that's taken goes to the output or to the
report, unless it's blank. The report has all of the row. The output has all of its cells after the
number, and only a changed number's date is different. It's only tested that a row comes out just once,
that the header is kept, and that `--out` and `--report` don't overwrite a list or each other.

**Every clash is reported (rule 6).** It's proved that entries for one line are known to be for that
line, whichever of its numbers they give, and that what's noted about an entry for the search reads back
unchanged. That the search finds every clash, and no false ones, is only tested.

**No number is changed twice (rule 7).** It's proved that a changed number gets the date of its line's
last change. If it's read again in national form with that date, and its own line is among those found,
it's proved to be left as it is or reported. A second run is only tested for the output of
`--international`, and for a number that begins with the exit prefix and the country code.

**Either form of a number gets one answer (rule 10).** It's proved that the digits after the home
country's code get just the meanings in [the table above](#international-numbers), leaving out any with
more than 15 digits. That the two forms get the same answer is only tested, and so is recognizing the
exit prefix.

**A foreign number is left alone (rule 11).** It's proved that a number with a `+` is only read as a
home number if the country's code comes next. It's also proved that a row that's read as foreign is
copied whole and gets no new number, if its date has come. Which numbers are read as foreign is only
tested.

**Extensions are kept (rule 12).** It's proved that an extension is read as just the digits after its
`x`, `ext` or `ext.`, that the number has none of them, and that they're all written after a rewritten
number. Which endings count as extensions is only tested.

**`--international` only changes how numbers are written (rule 13).** It's proved that with the option,
the number made for an entry is just a `+`, the plan's country code and every digit after the trunk
prefix. Without the option, or if the number lacks that prefix, it's proved to be made in a style. It's
only tested that the entries, dates, report, summary and exit code stay the same, and that the option is
refused with no country line.

**A run never reads its own results (rule 14).** It's proved that no list is read until the check of
the standard streams has passed. That the check finds every redirection to an input is only tested.

### The rules that are only tested
- Lists whose headers differ are refused, and nothing is saved (rule 8).
- Results that share a stream keep their rows whole and in order (rule 9).
- A row with an open quote or a CR in the middle is never written (rule 15).

### What the tests do
- They draw plans and lists at random, and compare the program with a plain version (src/plain.tests),
  which lists every phone and follows one number at a time. The refusals, output, kinds of problem and
  clashes have to agree, and so do a second run and the numbers for a dialler.
- Under such plans, a live number has to get the same answer in national and international form. What's
  written for a dialler has to read back as the same line, or as ambiguous.
- They damage lists, and check that the fast reader agrees with the general one, that each line comes
  out once, and that the output reads as CSV. They try every short run of quotes, commas, spaces and CRs.
- They draw headers and areas' names, and write each in many ways.
- They compare the search for clashes with one that looks at every pair.
- They check that the cores' results are saved once each and in order, however the cores take turns.
- They check the command's messages, exit codes and saving. That includes results that share a file, a
  pipe or a terminal, and streams that are redirected to an input under each of its names.
- They give the built program two million entries in each form, the fullest batch, a clash in every
  bucket, the longest numbers after seventy changes, and this page's examples.

### What's checked as it runs
The program stops if one of these checks fails, and nothing proves that they never do.

- Indexes and arithmetic that the compiler can't prove safe are checked.
- A batch has to have no more lines than were counted, and fewer than 65,536 entries.
- A style has to have a place for each digit, and a written number at most 32 characters.

## Rare cases
[NOTES.md](NOTES.md) has a few smaller rules besides these.

### In a plan
**A move within an area keeps its code.** After `move 0171946 -> 0171947`, the code is still 0171. That
holds if the destination has no space and begins with the line's code, and the prefix is longer than
the code. So `move 0225 -> 02254` makes 02254 the code. For longer local numbers, write `-> 0225 4`.

**A range can't be a span.** Nothing tells `01 200-299` from one number with punctuation, so a plan is
refused if a range's numbers have a `-` or `/` with a digit anywhere before it and a digit anywhere
after. Use spaces and x's, as in `01 2xx`. `071/081 xxx xxxx` and `212-555-xxxx` are refused, and
`071-xxx-xxxx` isn't. Names, styles and lists keep their punctuation.

**A rule has one prefix,** so `retire 0171 0181` means 01710181. Give each prefix a line of its own.

**A plan has at most one country line, with no date.** The code has 1 to 3 digits, and doesn't begin
with 0. The trunk and exit prefixes have 1 to 4 each, come in that order, and may be left out.

**A plan has one trunk prefix for all dates.** If a move takes that prefix off some numbers, they no
longer have an international form. They aren't found when a list gives them with the country code, and
`--international` leaves them in the house style.

### In a number or an area
**Digits after a `.` or `/` belong to the number,** so a spreadsheet's `2345.0` is 23450, which may be
another customer's.

**A home number that has lost its country code looks foreign.** Nothing can tell that `+171 946 0000`
should have had 44, so it's copied with no change and no report.

**Some different spellings are one name.** The letters i, I, İ and ı are one letter, and a Greek letter
matches with or without its accent or diaeresis. So `AYDIN` is Aydın, and `ΑΘΗΝΑ` is Αθήνα. Names in the
plan that differ only in those ways, or in their case, are one area. Other accents count, so Munster
isn't Münster.

### In a list's rows
**A line with an unclosed quote is unplaced,** even if it's a header or has a foreign number. As in CSV,
a cell is quoted only if its first character is a quote, and stays so until a quote that isn't doubled.
So `5" disk,"first` has an unclosed quote, and `5" by 3" disk` doesn't. A line's quotes must also come
in pairs, so `5" disk` by itself is unplaced too.

**A line with a CR in the middle is unplaced,** unless the CR is both in a quoted cell and inside a pair
of quotes. If any other CR is in the middle of a list's first line, the list is taken to end its lines
in CR alone, and is refused with exit code 2.

**A quoted cell can't span lines.** The first and last lines of such a row are reported, but a line
inside the cell is taken for an entry if it looks like one, and is rewritten into the output.

**Every header is compared with the run's first,** whichever list has that. One cell more or fewer is a
difference, even an empty one. The case of A to Z, the spaces and quotes around a cell, a byte-order
mark and the line's ending make no difference. At the first header that differs, `apply` names both
lists, saves neither result and exits with 2. It may already have printed rows from earlier lists.

**A list with no header is taken as it is,** since nothing says what its columns are. If they're in
another order, the output's are mixed, and nothing says so. Only a list's first line can be its header,
and only if it begins with `number,area,recorded`.

### With `--international`
**A current number that doesn't begin with the trunk prefix has no international form.** It stays in
the house style, and isn't reported. Under `country 44 trunk 0`, 118 500 can't be written as
`+44118500`, since that's 0118500, which may be someone else's.

**A long number is never cut short,** even if it has more than 15 digits with its code.

**The option is refused if an accepted plan has no country line.** `apply` says so, writes nothing and
exits with 2.

### With files and streams
**Both results can go to one stream,** as with `> all 2>&1` or `--out /dev/stderr`. Each line then
arrives whole, and each result keeps its own order.

**A run is refused if standard output or standard error is redirected to the plan or a list.** That
happens when `apply plan.txt *.csv > current.csv` is run a second time. `apply` names the file, writes
no rows, saves nothing and exits with 2. With `>`, the shell has emptied the file by then. `apply` can't
tell which files another program pipes to it, as in `cat *.csv | renumber apply plan.txt - > current.csv`.

**A run that's stopped can leave a hidden file of customers' data** beside each result that it was
saving, as after Ctrl-C, a kill or `| head`. Its name is like `.current.csv.897e36e9d4471a1b.saving~`.
The next run that saves a result of the same name in that folder removes it. Saving under another name
doesn't, so then delete it by hand, when no run is under way.

## Speed and memory
`slow/load.sh` makes a customer base of 30 million entries (1.7 GB), under a plan of 6,000 rules, and
times `$PROGRAM` on it. On four cores of an AMD EPYC that takes about 0.7 s and 175 MB, which includes
saving and syncing both files. A plan with 20,000 rules on 3,000 dates adds 0.15 s. A run takes about as
long with `--international` as without it.

Some plans and lists cost more:

- The cost of rules for single numbers depends on their dates. 200,000 of them took 0.6 s on one date,
  5 s on 9,000 dates, and 9 s with one more rule in the future. If they're moves, they take about
  330 MB, and can take twice as long.
- If one area's name has many codes, the memory grows as its codes times its rules. 1,000 codes with ten
  such rules each take 400 MB, and 2,000 take 1.6 GB.
- Finding the clashes usually takes about 4.5 bytes for each entry, but far more for a number that's
  repeated. Twenty million copies of one number took 1.2 GB.
- A name outside ASCII is slow to find, unless it's written as in the plan or with only its case
  changed throughout. Three million local numbers in `ΑΘΗΝΑ`, which also drops an accent, took about
  three times as long as in the plan's `Αθήνα`.
- A list with a third of its entries in international form or with extensions takes about 1.5 times as
  long as in national form. A line whose number and area take more than 49 bytes goes to a slower
  reader, and if all of that third do, the list takes about twice as long.

## Changing the program
The plan is played forward once over whole ranges (src/history.stet), and all that happens to a run of
lines is folded into one byte shuffle (src/directory.stet). Every core reads batches of entries and
compacts their numbers with SIMD (src/scan.stet), finds their lines (src/placing.stet), and rewrites
them in groups by their shuffle (src/batch.stet). One core also saves the results (src/desk.stet), and
the clashes are found at the end (src/clashes.stet).

A module's tests are beside it. The command's are in src/main.tests and src/command/, and the scripts in
test/ run the built program. A change has to pass `stet prove --thorough`, and then
`stet test --thorough --scripts`.
