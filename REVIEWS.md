# Reviews

## 2027-01-09, at 8ee659f

### Bugs
**1. If standard output is redirected to one of the lists, customers are written twice, and some are
cut short, often with exit code 0.** Running a command with `*.csv` a second time is enough. In an empty
folder, with the example's plan:

    echo '020 7946 0000,,2010-01-01,Ann' > a.csv
    renumber apply plan.txt *.csv > current.csv
    renumber apply plan.txt *.csv > current.csv

- *The right answer:* the second run is refused with exit code 2, as it is with `--out current.csv`, or
  it writes Ann once. She's the only entry in the lists when it starts, since the shell has emptied
  current.csv.
- *What it did:* it read back its own output, wrote Ann twice, said `2 written` and exited with 0.
- With a million entries (`seq -f '020 7%07g,,2010-01-01,Annabel Smith' 0 999999 > a.csv`), eight runs
  wrote eight different counts of rows, from 1,840,200 to 1,966,230. Five exited with 0, and two of those
  had a row that was cut short, such as `(020) 7085 9769,,2010-01-01,Annabel Sm`. The other three
  reported a piece of a row as unplaced. If the numbers are ones that change, each is reported as
  clashing with its own copy.

**2. A row with a stray quote, and then a cell that spans lines, leaves a quote open in the output.** It
takes both in one row, as in a list that was edited by hand. With the example's plan:

    071 946 0000,,1993-01-01,5" disk,"first
    second"
    071 946 0001,,1993-01-01,Bo
    071 946 0002,,1993-01-01,Cy

- *The right answer:* lines 1 and 2 are reported, and the output is Bo's and Cy's rows. README.md says
  that the first and last lines of such a row are reported, and NOTES.md that a line with an unclosed
  quote is unplaced.
- *What it did:* it reported only line 2, and wrote `(020) 7946 0000,,2000-04-22,5" disk,"first`.
  Python's `csv` reads the list as three rows, but the output as one, with Bo and Cy inside its last
  cell. So they're lost to whatever loads it, and the report names neither.

### For the owner to decide
Each of these was seen, and follows README.md or NOTES.md, but could hurt a user.
- **A move with no space in its destination can give a local number to the wrong customer.** Take
  `range London: 0171 946 xxxx`, `range London: 0181 xxx xxxx` and `2000-01-01 move 0171946 -> 0171947`.
  All of 0171947 becomes the area code, so `947 0001,London,2005-01-01` is written as `0181 9470001`,
  with exit code 0. With `-> 0171 947` it's ambiguous. Should such a move get a warning?
- **`--international` can write rows that a dialler won't take, and exit with 0.** 118 500 stays as
  `118 500` under `country 44 trunk 0`, which is the open question in NOTES.md. If the plan says just
  `country 44`, then 020 7946 0000 becomes `+4402079460000`. Should the summary count the first kind?
- **A plan has one trunk prefix for all dates.** Under `country 52 trunk 01` and
  `2019-08-03 move 0155 -> 55`, every moved number stays in the house style with `--international`. In
  2020, `55 1234 5678` is placed but `+52 55 1234 5678` is unplaced, though rule 11 has no such exception.
- **A home number that has lost its 44,** such as `+20 7946 0000`, is copied as foreign with exit code 0.
  A dialler would ring Egypt.
- **An area that isn't known is ignored if the digits are also a full number.** With
  `range Århus: 06 xxxxx` and `range Svc: 11 xxx`, 11123 is ambiguous in `Århus`. In `Aarhus`, or with the
  name in Latin-1, it's written as `11 123` and isn't reported.
- **Two prefixes in one rule are read as one.** `retire 0171 0181` retires only 0171 0181 xxx, and `check`
  gives no warning, since those numbers are live.
- **Columns can be mixed without a word.** A list with no header is joined whatever its order, and if it
  comes first, the output has no header. Lists that are joined by `cat` aren't compared either, though the
  second header is reported as unplaced.
- **A line inside a quoted cell is written as a customer** if it looks like an entry.
- **A run that's stopped by `| head` leaves a hidden `.saving~` file** beside the report that it was saving.
- **One name for many codes takes a lot of memory.** 1,000 ranges called Mobile, with 50,000 single numbers
  retired, took 1.9 GB.

### What was tried, and found right
- 12,000 random plans and 7.9 million entries, against a model written afresh from README.md and NOTES.md.
  It compared refusals, output, exit codes, reported lines and clashes, with and without
  `--international`, and ran each output through its plan again. The plans had overlapping trunk, exit and
  area codes, swaps, reused numbers and numbers of up to 15 digits.
- Three million entries in two lists, with 274,443 clashing, and 800,000 lines with random damage. Nothing
  panicked, and the option changed nothing but the numbers.
- A 200 MB line, 20,000 lists, and plans with 200,000 rules on 12,000 dates. None took over 5 s.
- Lists that were cut short, replaced or added to during a run, given twice, or read from a pipe or from
  partway through standard input. Results saved through links, to a folder, a full disk, a pipe or a closed
  stream, and by two runs at once. Odd file names, time zones and dates for `--on`.
