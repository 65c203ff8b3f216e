# Telephone Renumbering Desk

`renumber` brings customer lists up to date after areas are merged or numbers are lengthened. Each
number gets the changes made after it was recorded, and is written in the house style. Clashes,
retired numbers, ambiguous local numbers and entries that can't be placed go in a report.

    stet build -o tmp/renumber
    tmp/renumber check example/plan.txt
    tmp/renumber apply example/plan.txt example/customers.csv

The last command prints the current numbers:

    number,area,recorded,name
    (020) 7946 0000,,2000-04-22,Ann
    (0113) 249 6000,Leeds,1995-04-16,Bo
    (020) 7946 0000,020,2021-09-30,Flo

and on standard error, the report and a summary:

    example/customers.csv,4,ambiguous,could be 01719460001 or 01819460001,"946 0001,London,1996-05-05,Cy"
    example/customers.csv,5,retired,retired on 2017-06-03,"0500 123456,,2010-01-01,Di"
    example/customers.csv,6,unplaced,no such full number then and no known area,"113 2496001,,2010-01-01,Ed"
    example/customers.csv,2,clash,02079460000 was 0719460000 here and 02079460000 at example/customers.csv:7,
    example/customers.csv,7,clash,02079460000 was 02079460000 here and 0719460000 at example/customers.csv:2,
    renumber: 3 written (2 changed), 1 ambiguous, 1 retired, 1 unplaced, 2 clashing

`apply` takes any number of lists, or `-` for standard input. `--out FILE` and `--report FILE` save
the two results, each whole or not at all. `--on 2030-01-01` applies the changes up to that date
instead of up to today.

| Exit code | Meaning |
|-|-|
| 0 | There's nothing to report |
| 1 | The work is done, and the report has rows |
| 2 | A bad command line, or a file that can't be read |
| 3 | The results couldn't be written |
| 4 | The plan is refused, and nothing was written |

## The plan
Lines can come in any order, and `#` starts a comment. See [example/plan.txt](example/plan.txt).

| Line | Meaning |
|-|-|
| `range London: 071 xxx xxxx` | These numbers are live. The first group of digits is the area code. With a date in front, they open on that day |
| `2000-04-22 move 0171 -> 020 7` | Replace a prefix. The space in the destination marks the end of the new area code |
| `1995-04-16 move 0 -> 01` | With no space, the new code is the destination and whatever is left of the old code, so 071 becomes 0171 |
| `1995-04-16 keep 0500` | Shield these numbers from that day's shorter prefixes |
| `2017-06-03 retire 0500` | These lines close, and their numbers are free for others |
| `style (020) xxxx xxxx` | How to write numbers of this length and prefix. Without a style, it's the code, a space and the rest |

One day's rules act at once, and the longest matching prefix wins, as it does among styles. A plan is
refused if two live lines would ever have one number, even on a future date. A number has at most 15
digits, and a style at most 32 characters.

## The lists
A list is CSV with one entry on each line: `number,area,recorded`, and then any other cells. It may
have a header that begins with those three words.
- The number is full or local, and may have spaces and any of `-./()`.
- The area is a name from the plan, or the area code at the time. Only a local number needs one.
- The date is YYYY-MM-DD.

In the output, the number is the current one. If it was changed, the date is that of its last change,
so the output can go through the plan again. The rest of the line is as it was.

The report is CSV too: `list,line,problem,detail,entry`.

| Problem | The entry | In the output? |
|-|-|-|
| `ambiguous` | could have been more than one live number on its date | No |
| `retired` | is in a range that was retired, before or after its date | No |
| `unplaced` | can't be read, wasn't a live number on its date, or is dated in the future | No |
| `clash` | now has the same number as an entry that was recorded as a different one | Yes |

## Speed
The plan is played forward once over whole ranges, and all that happens to a run of lines is folded
into one byte shuffle. Every core reads batches of entries, compacts their numbers with SIMD, groups
them by their shuffle and rewrites them, while one core saves the results. About 4.5 bytes are kept
for each entry, to find the clashes at the end.

`slow/load.sh` makes a customer base of 30 million entries (1.7 GB), under a plan of 6,000 rules, and
times `$PROGRAM` on it. On four cores of an AMD EPYC that takes about 0.7 s and 175 MB, which
includes saving and syncing both files. A plan with 20,000 rules on 3,000 dates adds 0.15 s.

## What's proved, and what's tested
Proved:
- Given the live runs of lines in order, the check for collisions passes them only if no two share a
  number, and otherwise names two that do. Following the runs through the rules, keeping them in
  order and running that check on each day are only tested.
- Where several meanings were found for an entry's digits, one is used only if it held on the day
  that the entry was recorded and no other did. It's never one that's marked as retired. Finding and
  marking those meanings is only tested, and so is the shortcut for digits that have just one.
- The integer that stands for a number gives back exactly its digits, with any leading zeros. That the
  vector code makes the same integer, and that the output and the report have the same digits, is
  only tested.

Only tested:
- Generated plans and lists give the same refusals, output, kinds of problem and clashes as a plain
  version (src/plain.tests), which lists every phone and applies the rules to one number at a time.
  That covers the dates, the longest prefix, the styles, and a second run of the output.
- The compaction agrees with a plain filter on every arrangement of digits and punctuation in 16
  bytes, and the vector reader agrees with a plain one on damaged lists.
- The cores' results are saved once each and in order, however they take turns.
- The command's messages, exit codes and saving, and two million entries through the built program.

Indexes and arithmetic that the compiler can't prove safe are checked at run time.
