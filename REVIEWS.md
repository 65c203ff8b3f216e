# Reviews

## 2027-01-09, at 8ee659f

### Bugs
**1. If standard output is redirected to one of the lists, customers are written twice, and some are
cut short, often with exit code 0.** Running a command with `*.csv` a second time is enough. In an empty
folder, with the example's plan:

    echo '020 7946 0000,,2010-01-01,Ann' > a.csv
    renumber apply plan.txt *.csv > current.csv
    renumber apply plan.txt *.csv > current.csv

- *The right answer:* the second run is refused with exit code 2, as it is with `--out current.csv`, or
  it writes Ann once. She's the only entry in the lists when it starts, since the shell has emptied
  current.csv.
- *What it did:* it read back its own output, wrote Ann twice, said `2 written` and exited with 0.
- With a million entries (`seq -f '020 7%07g,,2010-01-01,Annabel Smith' 0 999999 > a.csv`), eight runs
  wrote eight different counts of rows, from 1,840,200 to 1,966,230. Five exited with 0, and two of those
  had a row that was cut short, such as `(020) 7085 9769,,2010-01-01,Annabel Sm`. The other three
  reported a piece of a row as unplaced. If the numbers are ones that change, each is reported as
  clashing with its own copy.

**2. A row with a stray quote, and then a cell that spans lines, leaves a quote open in the output.** It
takes both in one row, as in a list that was edited by hand. With the example's plan:

    071 946 0000,,1993-01-01,5" disk,"first
    second"
    071 946 0001,,1993-01-01,Bo
    071 946 0002,,1993-01-01,Cy

- *The right answer:* lines 1 and 2 are reported, and the output is Bo's and Cy's rows. README.md says
  that the first and last lines of such a row are reported, and NOTES.md that a line with an unclosed
  quote is unplaced.
- *What it did:* it reported only line 2, and wrote `(020) 7946 0000,,2000-04-22,5" disk,"first`.
  Python's `csv` reads the list as three rows, but the output as one, with Bo and Cy inside its last
  cell. So they're lost to whatever loads it, and the report names neither.

### For the owner to decide
Each of these was seen, and follows README.md or NOTES.md, but could hurt a user.
- **A move with no space in its destination can give a local number to the wrong customer.** Take
  `range London: 0171 946 xxxx`, `range London: 0181 xxx xxxx` and `2000-01-01 move 0171946 -> 0171947`.
  All of 0171947 becomes the area code, so `947 0001,London,2005-01-01` is written as `0181 9470001`,
  with exit code 0. With `-> 0171 947` it's ambiguous. Should such a move get a warning?
- **`--international` can write rows that a dialler won't take, and exit with 0.** 118 500 stays as
  `118 500` under `country 44 trunk 0`, which is the open question in NOTES.md. If the plan says just
  `country 44`, then 020 7946 0000 becomes `+4402079460000`. Should the summary count the first kind?
- **A plan has one trunk prefix for all dates.** Under `country 52 trunk 01` and
  `2019-08-03 move 0155 -> 55`, every moved number stays in the house style with `--international`. In
  2020, `55 1234 5678` is placed but `+52 55 1234 5678` is unplaced, though rule 11 has no such exception.
- **A home number that has lost its 44,** such as `+20 7946 0000`, is copied as foreign with exit code 0.
  A dialler would ring Egypt.
- **An area that isn't known is ignored if the digits are also a full number.** With
  `range Århus: 06 xxxxx` and `range Svc: 11 xxx`, 11123 is ambiguous in `Århus`. In `Aarhus`, or with the
  name in Latin-1, it's written as `11 123` and isn't reported.
- **Two prefixes in one rule are read as one.** `retire 0171 0181` retires only 0171 0181 xxx, and `check`
  gives no warning, since those numbers are live.
- **Columns can be mixed without a word.** A list with no header is joined whatever its order, and if it
  comes first, the output has no header. Lists that are joined by `cat` aren't compared either, though the
  second header is reported as unplaced.
- **A line inside a quoted cell is written as a customer** if it looks like an entry.
- **A run that's stopped by `| head` leaves a hidden `.saving~` file** beside the report that it was saving.
- **One name for many codes takes a lot of memory.** 1,000 ranges called Mobile, with 50,000 single numbers
  retired, took 1.9 GB.

### What was tried, and found right
- 12,000 random plans and 7.9 million entries, against a model written afresh from README.md and NOTES.md.
  It compared refusals, output, exit codes, reported lines and clashes, with and without
  `--international`, and ran each output through its plan again. The plans had overlapping trunk, exit and
  area codes, swaps, reused numbers and numbers of up to 15 digits.
- Three million entries in two lists, with 274,443 clashing, and 800,000 lines with random damage. Nothing
  panicked, and the option changed nothing but the numbers.
- A 200 MB line, 20,000 lists, and plans with 200,000 rules on 12,000 dates. None took over 5 s.
- Lists that were cut short, replaced or added to during a run, given twice, or read from a pipe or from
  partway through standard input. Results saved through links, to a folder, a full disk, a pipe or a closed
  stream, and by two runs at once. Odd file names, time zones and dates for `--on`.

## 2027-01-09, a second review, at 0d64a84
This looked where the review above didn't. The code hasn't changed since, so its two bugs are still open.

### Bugs
**1. A Turkish area's name doesn't match its own capitals, so its local numbers are left out.** They're
reported, so nothing is lost in silence. With this plan and list:

    range İzmir: 0232 xxx xxxx
    range Aydın: 0256 xxx xxxx

    223 4567,İzmir,2010-01-01,Ali
    223 4568,İZMİR,2010-01-01,Can
    223 4569,AYDIN,2010-01-01,Ece

- *The right answer:* all three are written, with exit code 0. NOTES.md says "Names match in any case",
  and İZMİR and AYDIN are how those names are written in capitals.
- *What it did:* it wrote only Ali, reported Can and Ece as `unplaced,no such full number then and no known
  area`, and exited with 1.
- `izmir` isn't found either. Nor is `ΑΘΗΝΑ` for `Αθήνα`, though Greek capitals are written with no accent.

**2. Standard error redirected to one of the lists is read back too.** This is the other stream of the
first review's bug 1. It does less harm, since the output is right. In an empty folder, with the example's
plan:

    printf '020 7946 0000,,2010-01-01,Ann\n113 2496001,,2010-01-01,"Ed"\n' > a.csv
    renumber apply plan.txt *.csv --out current.txt 2> report.csv
    renumber apply plan.txt *.csv --out current.txt 2> report.csv

- *The right answer:* the second run is refused with exit code 2, since NOTES.md doesn't let `--report`
  name a list, or it reports Ed once. The shell has emptied report.csv, so he's the only bad entry.
- *What it did:* it reported Ed, then reported that row as line 1 of report.csv, and said `2 unplaced`.

### For the owner to decide
- **A span in a range is read as one number, so a collision can be missed.** Take `range A: 01 200-299`,
  `range B: 02 xxx` and `2000-01-01 move 02 -> 01`. A is taken for the single number 01200299, so `check`
  says `no collisions`, and 02 250 is written as `01 250` with exit code 0. `071/081 xxx xxxx` is likewise
  one range of 13 digits. Should a range with a `-` or a `/` in it get a warning?
- **Digits after a `.` or a `/` can make another customer's number,** where an area has two lengths. With
  `range Brampton: 016977 2xxx` and `range Brampton: 016977 2xxxx`, the local number `2345.0`, as a
  spreadsheet may export it, is written as `016977 23450`. `2345/6`, for two lines, becomes `016977 23456`.
  Neither is reported.
- **Rules for single numbers are far slower when they're spread over many dates.** README.md gives about
  5 s for 200,000, and doesn't say that the dates matter. With a list of one entry, a million `retire` rules
  took 3 s on one date and 49 s on 9,000 dates. One more rule, dated in the future, made that 92 s, or 118 s
  with the numbers and dates drawn at random. 200,000 drawn in that way took 13 s.
- **One number repeated all through a list takes about 60 bytes an entry,** as a placeholder might be.
  README.md gives 4.5. Twenty million copies took 1.2 GB, and as many different numbers took 106 MB.

### What was tried, and found right
- 7,000 random plans and 2 million entries against a new model, which compared each report row's detail and
  entry, the summary's counts and the warnings, as well as the output. It checked the date and numbers that
  a collision's refusal names. The lists had quoted cells, NULs, dates from 0000 to 9999, and names with
  commas, quotes, colons, Cyrillic or more than 32 bytes. Sixty more plans ran under valgrind, which has no
  AVX-512.
- 12,000 plans with random damage, such as Unicode spaces and digits. None panicked. An empty plan, one with
  every line retired, and a list in UTF-16.
- Input, output and report each stalled for over two minutes. Non-blocking pipes, sockets, a terminal as
  input, `<(…)` and `>(…)`, and standard input that's closed, a folder or given twice.
- Signals in the middle of a save, and limits on open files and file size. A run that was stopped by a
  signal left both old files. A replaced file kept its owner and mode, and a name of 255 bytes was saved.
- A plan of 180,000 ranges and 90,000 rules with three million entries, which took 1.2 s, and gave the same
  bytes with 1, 3, 64 and 256 threads. A hundred million blank lines.
