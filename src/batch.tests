import random
import ./fixtures { directory_for }
import ./plain
import ./samples

const sample = """
  country 44 trunk 0 exit 00
  range London: 071 xxx
  range London: 081 xxx
  range Freephone: 0500 xx
  1995-04-16 move 071 -> 020 7
  2000-04-22 move 081 -> 020 8
  2017-06-03 retire 0500
  2030-01-01 move 020 -> 030
  style (020) xx-xx
  """

fn run(text: Str, plan_text: Str = sample) -> Renumbered {
  renumber_text(text, directory_for(plan_text))
}

pub fn renumber_text(text: [u8], directory: Directory) -> Renumbered {
  buffer = concat([text, "\n", "?".repeat(scan.margin)])
  line_count = buffer.count(byte => byte == '\n')
  whole = Batch { list: "list", first_line: 1, line_count, start: 0, end: text.size + 1 }
  var scratch = Scratch.new(), result = Renumbered {}
  renumber(whole, buffer, directory, Buckets.new(directory), edit scratch, edit result)
  result
}

// Returns the line and the problem of each row of a report.
pub fn problems(report: [u8]) -> List<Text> {
  report.lines().map(row => row.utf8_lossy().split(',').list()[1..3].join(" "))
}

fn output(text: Str) -> Text { run(text).output().utf8_lossy() }

test output {
  "071-003,,1990-01-01"             => "(020) 70-03,,1995-04-16\n"
  "003,london,1995-04-16,Ann\r\n"   => "(020) 80-03,london,2000-04-22,Ann\r\n"
  "0207003,,2001-01-01,Bo\n\n \r\n" => "(020) 70-03,,2001-01-01,Bo\n"
}

expect output(`"003","071"," 1990-01-01","A, B"`) == `(020) 70-03,"071"," 1995-04-16","A, B"` + "\n"

expect output("071003 ext. 012,,1990-01-01,Ann") == "(020) 70-03 x012,,1995-04-16,Ann\n"

expect output("+6834002,,2027-01-01") == "+6834002,,2027-01-01\n"

// The vector reader once kept the CR that the general one trims, and the two then disagreed.
expect output("003,\"\r(071)\",1990-01-01" + "\n".repeat(200))
  == "(020) 70-03,\"\r(071)\",1995-04-16\n"

expect reported("003,\r(071),1990-01-01" + "\n".repeat(200))
  .starts_with("unplaced,the line has a CR")

fn reported(text: Str) -> Text {
  result = run(text)
  expect result.output().is_empty()
  result.report.utf8_lossy().trim_prefix("list,1,").trim_end()
}

test reported {
  "003,London,1990-01-01"   => `ambiguous,could be 071003 or 081003,"003,London,1990-01-01"`
  "050011,,2017-06-02"      => `retired,retired on 2017-06-03,"050011,,2017-06-02"`
  "11,0500,2017-06-03"      => `retired,retired on 2017-06-03 before it was recorded,"11,0500,2017-06-03"`
  "071003,,1995-04-16"      => `unplaced,changed on 1995-04-16 before it was recorded,"071003,,1995-04-16"`
  "71003,London,1990-01-01" => `unplaced,no such number then,"71003,London,1990-01-01"`
  "003,Lndon,1990-01-01"    => `unplaced,no such full number then and no known area,"003,Lndon,1990-01-01"`
  "0207003,,2027-01-02"     => `unplaced,recorded after 2027-01-01,"0207003,,2027-01-02"`
  "+6834002,,2027-01-02"    => `unplaced,recorded after 2027-01-01,"+6834002,,2027-01-02"`
  "+6834002,,2001-02-29"    => `unplaced,the date isn't a real one as YYYY-MM-DD,"+6834002,,2001-02-29"`
  "+6834002,,2001-01-01,\"" => `unplaced,a quote isn't closed on this line,"+6834002,,2001-01-01,"""`
  "say \"hi\"\r\n"          => `unplaced,"expected number,area,recorded","say ""hi"""`
}

test "a local number is placed by an area's name of any length" {
  name = "A".repeat(each(1, 31, 32, 33, 70))
  cell = each(name, "\"{name}\"")
  result = run("07,{cell},2000-01-01", "range {name}: 01 xx\nrange {name}B: 02 xx")
  expect result.output().utf8_lossy() == "01 07,{cell},2000-01-01\n"
}

// Each row has the ways to write one letter, and no two rows are the same letter.
const letters: List<List<Text>> = [
  ["i", "I", "İ", "ı", "i\u{307}", "I\u{307}"],
  ["î", "Î", "ı\u{302}"],
  ["ï", "Ï"],
  ["í", "Í"],
  ["z", "Z"],
  ["ż", "Ż", "z\u{307}"],
  ["u", "U"],
  ["ü", "Ü", "U\u{308}"],
  ["ss", "ß", "SS"],
  ["α", "ά", "Α", "Ά", "α\u{301}", "ὰ", "ᾶ", "Ἀ", "ἅ"],
  ["ι", "ί", "ϊ", "ΐ", "Ι", "Ί", "Ϊ", "ι\u{344}"],
  ["υ", "ύ", "ϋ", "ΰ", "Υ", "Ύ", "Ϋ"],
  ["σ", "ς", "Σ"],
  ["е", "Е"],
  ["ё", "Ё"],
]

fn spelled(edit rng: random.Rng, name: [Int]) -> Text {
  name.map(letter => letters[letter][rng.below(letters[letter].size)]).join("")
}

test "a name finds just the areas that have its letters, however they're written" (seed: u64) {
  set_time_limit(120s)
  var rng = random.new(seed)

  // The names differ in one letter at most. Some are too long for the quick lookup.
  stem = List.filled_by(rng.below(16), _ => rng.below(letters.size))
  at = rng.below(stem.size + 1)
  names = List.filled_by(letters.size, letter => stem[..at] + [letter] + stem[at..])
  planned = List.filled_by(6, _ => rng.below(names.size))
  spellings = planned.map(name => spelled(edit rng, names[name]))
  ranges = List.filled_by(planned.size, code => "range {spellings[code]}: 0{code} xx")

  var list = "", expected = "", expected_problems = List<Text>()
  for line in 1..=30 {
    pick = rng.below(planned.size)
    name = if rng.chance(0.6) { planned[pick] } else { rng.below(names.size) }
    is_as_planned = name == planned[pick] and rng.chance(0.3)
    area = if is_as_planned { spellings[pick] } else { spelled(edit rng, names[name]) }
    list.add("07,{area},2000-01-01\n")
    if planned.count(other => other == name) > 1 {
      expected_problems.push("{line} ambiguous")
    } else if planned.find(name) is some(code) {
      expected.add("0{code} 07,{area},2000-01-01\n")
    } else {
      expected_problems.push("{line} unplaced")
    }
  }

  result = run(list, ranges.join("\n"))
  expect result.output().utf8_lossy() == expected and problems(result.report) == expected_problems
}

test "an ambiguous entry's meanings are listed as text would be sorted" {
  result = run("07,A,2000-01-01", "range A: 2 xx\nrange A: 011 xx")
  expect result.report.contains("could be 01107 or 207,")
}

// With this trunk prefix, both 0155 in area 2 and the 55 after the country code mean 20155.
test "two meanings that are one number aren't ambiguous" {
  (trunk, range, styled) = each(("201", "2 01xx", "2 0155"), ("01", "0 1xx", "0 155"))
  plan_text = "country 1 trunk {trunk} exit 0\nrange A: {range}"
  expect run("0155,A,2000-01-01", plan_text).output().utf8_lossy() == "{styled},A,2000-01-01\n"
  expect run("0155,A,2000-01-01", "{plan_text}\n2010-01-01 retire {trunk}").report
    .starts_with("list,1,retired,retired on 2010-01-01,")
}

test "all four meanings of a number are found" {
  plan_text = """
    country 44 trunk 0 exit 00
    range A: 00 1x
    range B: 0 1x
    range C: 0044 01x
    range D: 9 004401x
    """
  expect run("0044 012,D,2000-01-01", plan_text).report
    .contains("could be 0012 or 0044012 or 012 or 90044012,")
  expect run("+44 012,D,2000-01-01", plan_text).report.contains("could be 0012 or 012,")
}

fn dialled(country: Str, range: Str, number: Str) -> Text {
  directory = directory_for("country {country}\nrange A: {range}", is_international: true)
  renumber_text("{number},A,2000-01-01", directory).output().cut(',').0.utf8_lossy()
}

test dialled {
  "44 trunk 0", "020 7xx", "712 x01"           => "+4420712 x01"
  "44 trunk 0", "00 1xx", "123"                => "+440123"
  "44 trunk 0", "0", "0"                       => "+44"
  "901", "0 xxxxxxxxxxxxxx", "012345678901234" => "+901012345678901234"
  // The trunk prefix is longer than the area code, so only some of the range's numbers have it.
  "36 trunk 060", "0 xxxx", "6012"             => "+3612"
  "36 trunk 060", "0 xxxx", "6000"             => "+3600"
  "36 trunk 060", "0 xxxx", "6099"             => "+3699"
  "36 trunk 060", "0 xxxx", "5999"             => "0 5999"
  "36 trunk 060", "0 xxxx", "6100"             => "0 6100"
  "36 trunk 060", "0 x", "6"                   => "0 6"
}

// +44118500 would be 0118500, which is another line, and which the second run would move.
test "a number without the trunk prefix isn't written as someone else's" {
  lines = ["country 44 trunk 0", "range A: 118 xxx", "range B: 0118 xxx", "2010-01-01 move 0 -> 02"]
  directory = directory_for(lines.join("\n"), is_international: true)
  first = renumber_text("118500,,2000-01-01\n0118500,,2000-01-01", directory)
  expect first.output().utf8_lossy() == "118 500,,2000-01-01\n+442118500,,2010-01-01\n"
  expect renumber_text(first.output(), directory).output() == first.output()
}

// This asks nothing of the plain version but which numbers were live.
test "what's written for a dialler is read back as the same line, or as ambiguous" (seed: u64) {
  set_time_limit(120s)
  var rng = random.new(seed)
  model = samples.any_plan(edit rng)
  books = model.books()
  if model.country is none or not plain.is_safe(books) { return }

  plan_text = samples.plan_text(edit rng, model)
  national = directory_for(plan_text, 20070101)
  international = directory_for(plan_text, 20070101, is_international: true)
  for _ in 0..20 {
    entry = samples.any_entry(edit rng, books)
    line = samples.written(edit rng, entry).text()
    first = renumber_text(line, international)
    if first.output().is_empty() { continue }

    again = renumber_text(first.output(), national)
    expect again.tally.changed == 0
    expect again.output() == renumber_text(line, national).output()
      or again.report.starts_with("list,1,ambiguous,")
  }
}

// This asks nothing of the plain version but which numbers are live.
test "a live number gets the same answer in international and national form" (seed: u64) {
  set_time_limit(120s)
  var rng = random.new(seed)
  model = samples.any_plan(edit rng)
  country = model.country else return
  books = model.books()
  if not plain.is_safe(books) { return }

  directory = directory_for(samples.plan_text(edit rng, model), 20070101)
  for _ in 0..10 {
    year = rng.between(plain.first_year, plain.last_year)
    phone =
      rng.choice(books[year].filter(live => live.digits().starts_with(country.trunk))) else continue
    (digits, rest) = (phone.digits(), ",{phone.area},{year}-12-31")
    expected = answer(digits + rest, directory)
    for lead in ["+", country.exit[..]].filter(lead => not lead.is_empty()) {
      for own in [digits[..], digits[country.trunk.size..]] {
        found = answer("{lead}{country.code} {own}{rest}", directory)
        expect found == expected or found.contains("ambiguous") or expected.contains("ambiguous")
      }
    }
  }
}

// Returns an entry's line of output, or else its problem and the detail.
fn answer(line: Str, directory: Directory) -> Text {
  result = renumber_text(line, directory)
  result.output().utf8_lossy() + result.report.cut('"').0.utf8_lossy()
}

// Returns the entry that a row of the report has as its last cell.
fn entry_in(row: [u8]) -> List<u8> {
  var start = 0, is_quoted = false
  for at, byte in row {
    if byte == '"' { is_quoted = not is_quoted }
    if byte == ',' and not is_quoted { start = at + 1 }
  }

  if row[start] != '"' { return row[start..] }
  row[start + 1..row.size - 1].replace(`""`, `"`)
}

test "however a list is damaged, each line is in the output or the report, just once" (seed: u64) {
  var rng = random.new(seed), lines = List<List<u8>>()
  starts = [
    "071-003,,1990-01-01",
    `"003",london,"1995-04-16"`,
    "0207003,,2001-01-01",
    "050011,,2017-06-02",
    "+44 71 003 x1,,1990-01-01",
    "+33 1 42 68 53 00,,1990-01-01",
  ]
  strays: List<u8> = ['"', ',', ' ', '0', '\r', 0, 0xfc]
  for at in 0..rng.between(1, 300) {
    var line = copy starts[rng.below(starts.size)].bytes
    for _ in 0..rng.below(3) { line[rng.below(line.size)] = strays[rng.below(strays.size)] }
    lines.push(concat([line, ",#{at}", "x".repeat(rng.below(90))]))
  }

  directory = directory_for(sample)
  result = renumber_text(lines.join("\n".bytes), directory)
  (written, rows) = (result.output().lines(), result.report.lines())
  expect written.size + rows.size == lines.size
  expect result.tally.written() == written.size and result.tally.problems.sum() == rows.size

  var next_written = 0, next_row = 0
  for at, line in lines {
    if rows.get(next_row) is some(row) and row.starts_with("list,{at + 1},") {
      expect entry_in(row) == line
      next_row += 1
    } else {
      expect written[next_written].cut('#').1 == line.cut('#').1
      next_written += 1
    }
  }
}

// Returns every text of `size` characters from `alphabet`.
fn all_texts(alphabet: Str, size: Int) -> List<Text> {
  if size == 0 { return [""] }
  all_texts(alphabet, size - 1).flat_map(text => alphabet.char_list().map(c => "{text}{c}"))
}

// A CR changes how its neighbors are read, so one alphabet has none. The lines are of many lengths,
// so that their quotes fall all over the vector reader's blocks.
test "whatever a line's quotes and CRs, it's written just if it's one whole row of CSV" {
  set_time_limit(120s)
  (alphabet, size) = each((`", `, 7), ("\", \r", 5))
  (before, after) = each(("0207003", "(020) 70-03"), ("+6834002", "+6834002"))
  var list = "", expected = List<Text>()
  for at, note in all_texts(alphabet, size) {
    rest = ",,2001-01-01,{"x".repeat(at % 67)},{note}"
    list.add("{before}{rest}\n")
    if plain.is_csv_row(after + rest) and plain.has_paired_quotes(rest) {
      expected.push(after + rest.trim_end_chars("\r"))
    }
  }

  result = run(list)
  expect plain.csv_rows(result.output()) == expected
  expect result.tally.written() == expected.size
  expect plain.csv_rows(result.report)?.size == list.count("\n") - expected.size
}

test "entries keep their order and their line numbers, though they're grouped by route" {
  result =
    run("071001,,1990-01-01\n081002,,1990-01-01\n\n?\n071003,,1990-01-01\n0207004,,1999-01-01")
  expect result.output().utf8_lossy().lines().map(line => line[..11])
    == ["(020) 70-01", "(020) 80-02", "(020) 70-03", "(020) 70-04"]
  expect result.report.starts_with("list,4,unplaced")
  expect result.tally == Tally { rewritten: 4, changed: 3, problems: [0, 0, 1, 0] }
}

// The claim about the report would let one row stand for all the lines that have the same text.
test "a line that's repeated is reported each time" {
  line = each("?", "050011,,2017-06-02", "003,London,1990-01-01")
  rows = run("{line}\n".repeat(3)).report.utf8_lossy().lines().map(row => row[..7].text())
  expect rows == ["list,1,", "list,2,", "list,3,"]
}
