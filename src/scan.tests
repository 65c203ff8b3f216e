import random
import ./entry { Entry }
import ./fixtures { home }

data Line { start: Size, end: Size, entry: Entry? }

fn Lines.entry(self, at: Int) -> Entry? {
  Entry {
    form: try @forms[at],
    digits: @digits[at],
    number: @numbers[at],
    size: @sizes[at],
    extension: @extensions[at],
    recorded: @recorded[at],
    number_end: @number_ends[at],
    area_end: @area_ends[at],
    date_start: @date_starts[at],
  }
}

fn general_entry(line: [u8]) -> Entry? {
  entry.parse(line, home) catch _ { none }
}

// The bytes after the lines would mislead a reader that looked there.
fn padded(text: [u8]) -> List<u8> { text + "\",1\n".repeat(margin / 4).bytes }

fn scanned(text: [u8]) -> List<Line> {
  var all = List<Line>(), lines = Lines.new()
  loop {
    lines.read(padded(text), all.last()?.end else 0, text.size, home)
    for at in 0..lines.count {
      all.push(Line { start: lines.starts[at], end: lines.starts[at + 1], entry: lines.entry(at) })
    }

    if lines.count < handful { return all }
  }
}

fn plain_lines(text: [u8]) -> List<Line> {
  var start = 0
  text.split_inclusive('\n').map(line => {
    start += line.size
    Line { start: start - line.size, end: start, entry: general_entry(line) }
  })
}

const usual: List<Text> = [
  "(0171) 123-4567,AYR,1999-12-31\n",
  "007,,2000-02-29\r\n",
  "007,,2000-02-28\r\n",
  "\"0171 1234 567890\",\"01\",\"1999-12-31\",\"a, \"\"b\"\"\"\n",
  "1,{"Z".repeat(32)},1999-12-31,{"long ".repeat(9)}\"a\"\n",
  "12,Zürich,0000-01-01,\n",
  "(+44) 171 123,,1999-12-31\n",
  "0044 171 123,,1999-12-31\n",
  "0044 (0)12345678901234,,1999-12-31\n",
  "+44 12345678901234 x1,,1999-12-31\n",
  "+683 4002,,1999-12-31\n",
  "\"0044 (0)171 946 0000 Ext. 123456 \",,1999-12-31\n",
  "(0171) - 123 - 456 - 789 - 0 - 1,,1999-12-31,\"{"long ".repeat(16)}\"\n",
  `1,,1999-12-31,5" by 3" disk, "a, b","c"` + "\n",
]

test "the usual lines don't need the general reader" {
  line = each(usual)
  var lines = Lines.new()
  lines.find_lines(padded(line), 0, line.size)
  lines.find_marks(padded(line))
  lines.find_cells(padded(line))
  lines.read_dates()
  is_leap_day = line.contains("02-29")
  others = lines.read_numbers(padded(line), home)
  expect lines.read_other_forms(others, padded(line), home).all().size == Int(is_leap_day)
  expect is_leap_day or (lines.entry(0) is not none and lines.entry(0) == general_entry(line))
}

test "sound CSV is never suspected of an open quote, even after a comma in quotes" {
  line = `1,,1999-12-31,"Dear Al,","[""a"",""b""]",""` + each("\n", "\r\n")
  text = line.repeat(handful)
  var lines = Lines.new()
  lines.find_lines(text + " ".repeat(margin), 0, text.size)
  expect lines.count == handful and not lines.may_be_open.has(true)
}

fn suspected(text: Str) -> List<Bool> {
  var lines = Lines.new()
  lines.find_lines(text + " ".repeat(margin), 0, text.size)
  copy lines.may_be_open[..lines.count]
}

// This is the example in the comment on `Pairs.add`.
test "a comma before a quote is only suspect inside a pair, and once there's been a stray" {
  (sound, inches, open) = (`"a,",b`, `5" by 3",b`, `5" disk,"first`)
  expect suspected("{sound}\n{inches}\n{open}\n{inches}\n") == [true, false, true, false]
  expect suspected("{sound}\n") == [false]
}

test "any one byte of a usual line can be changed, added or removed" {
  set_time_limit(120s)
  line = each(usual)
  for at in 0..line.size {
    for byte in "\",\n\r 09-/:xA+\t".bytes + [0, 255] {
      for (skipped, added) in [(0, 1), (1, 1), (1, 0)] {
        text = concat([
          line.bytes[..at],
          [byte][..added],
          line.bytes[at + skipped..],
          usual[4],
          usual[4],
        ])
        expect scanned(text) == plain_lines(text)
      }
    }
  }
}

test "a number's cell may be of any width" {
  (before, after) = each(("1", "2"), ("+44 1", "2"), ("0044 1", "2 x3"), ("+44", "1"), ("1 x", "2"))
  for size in 0..70 {
    text = "{before}{" ".repeat(size)}{after},,1999-12-31\n"
    expect scanned(text) == plain_lines(text) and scanned(text)[0].entry is not none
  }
}

test "a whole handful may begin with the exit prefix" {
  text =
    "0044 1,,1999-12-31\n".repeat(handful) + each("0044 1 x2,,1999-12-31\n", "?\n").repeat(handful)
  expect scanned(text) == plain_lines(text)
}

test "a CR is told from a CR LF wherever it falls in a block" {
  after = each("\n", "2,,1999-12-31\n")
  for size in 0..130 {
    text = "1,,1999-12-31,{"x".repeat(size)}\r{after}"
    expect scanned(text) == plain_lines(text)

    var lines = Lines.new()
    lines.find_lines(padded(text), 0, text.size)
    expect lines.has_bare_cr == (after != "\n")
  }
}

test "a quote that's left open is found wherever it falls in a block, whatever comes before" {
  before = each("", "1,,1999-12-31,\"a,\"\n", "\"\n", "1,,1999-12-31,a\"b\"\n")
  (stray, open) = each((`a"`, `,"`), (`"a"b"`, `,"""`), (` "a`, `,"a""`))
  for size in 0..130 {
    padding = "x".repeat(size)
    for note in ["{padding},{stray}{open}", "{stray}{padding}{open}"] {
      text = "{before}1,,1999-12-31,{note}\n{usual[3]}"
      expect scanned(text) == plain_lines(text)
      expect scanned(text).last_items(2).map(line => line.entry is none) == [true, false]
    }
  }
}

test "blocks may end any number of lines, or none" {
  short = each("\n", "\"\n", "1,,1999-12-31\n")
  for count in 100..200 by 9 {
    text = short.repeat(count) + "1,,1999-12-31,\"{"x".repeat(count)}\"\n" + short.repeat(70)
    expect scanned(text) == plain_lines(text)
  }
}

test "badly damaged lists are read as by the plain reader" (seed: u64) {
  var rng = random.new(seed), text = List<u8>()
  for _ in 0..rng.between(30, 150) { text.extend(usual[rng.below(usual.size)]) }
  for _ in 0..rng.below(80) {
    at = rng.below(text.size)
    byte = "\"\",,\n 0-"[rng.below(8)]
    if rng.chance(0.5) { text.insert(at, byte) } else { text.remove(at) }
  }

  text.truncate(text.size - rng.below(50))
  text.push('\n')
  expect scanned(text) == plain_lines(text)
}
