import random
import ./plan

fn sample() -> Directory {
  text = "range Ayr: 01 xx\nrange Zürich: 02 xx\nrange {"z".repeat(32)}: 03 xx"
  Directory.new(plan.parse(text), 20270101) catch _ { panic("the sample is safe") }
}

fn plain_lines(text: [u8], directory: Directory) -> List<Line> {
  var start = 0
  text.split_inclusive('\n').map(line => {
    start += line.size
    Line { start: start - line.size, end: start, entry: plain_entry(line, directory) }
  })
}

const usual: List<Text> = [
  "(0171) 123-4567,AYR,1999-12-31\n",
  "007,,2000-02-29\r\n",
  "\"0171 1234 567890\",\"01\",\"1999-12-31\",\"a, \"\"b\"\"\"\n",
  "1,{"Z".repeat(32)},1999-12-31,{"long ".repeat(9)}\"a\"\n",
  "12,Zürich,0000-01-01,\n",
]

test "the usual lines don't need the plain reader" {
  line = each(usual)
  window = (line + "\n".repeat(window_size)).bytes[..window_size].list()
  mask = up_to_first(positions(window, '\n'))
  quick =
    quick_entry(window, positions(window, ',') & mask, positions(window, '"') & mask, sample())
  expect quick is not none and quick == plain_entry(line, sample())
}

test "any one byte of a usual line can be changed, added or removed" {
  directory = sample()
  line = each(usual)
  for at in 0..line.size {
    for byte in "\",\n\r 09-/:xA".bytes + [0, 255] {
      for (skipped, added) in [(0, 1), (1, 1), (1, 0)] {
        text = concat([
          line.bytes[..at],
          [byte][..added],
          line.bytes[at + skipped..],
          usual[3],
          usual[3],
        ])
        expect lines(text, directory) == plain_lines(text, directory)
      }
    }
  }
}

test "badly damaged lists are read as by the plain reader" (seed: u64) {
  var rng = random.new(seed), text = List<u8>()
  for _ in 0..30 { text.extend(usual[rng.below(usual.size)]) }
  for _ in 0..rng.below(80) {
    at = rng.below(text.size)
    byte = "\"\",,\n 0-"[rng.below(8)]
    if rng.chance(0.5) { text.insert(at, byte) } else { text.remove(at) }
  }

  text.truncate(text.size - rng.below(50))
  expect lines(text, sample()) == plain_lines(text, sample())
}
