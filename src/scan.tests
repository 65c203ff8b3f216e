import random

// Scans a few lines at a time. The bytes after them would mislead a reader that looked there.
fn scanned(text: [u8]) -> List<Line> {
  buffer = text + "\",1\n".repeat(margin / 4).bytes
  var all = List<Line>(), some_lines = [blank_line; 7]
  loop {
    count = lines(buffer, all.last()?.end else 0, text.size, edit some_lines)
    all.extend(some_lines[..count])
    if count < some_lines.size { return all }
  }
}

fn plain_lines(text: [u8]) -> List<Line> {
  var start = 0
  text.split_inclusive('\n').map(line => {
    start += line.size
    Line { start: start - line.size, end: start, entry: general_entry(line) }
  })
}

const usual: List<Text> = [
  "(0171) 123-4567,AYR,1999-12-31\n",
  "007,,2000-02-29\r\n",
  "\"0171 1234 567890\",\"01\",\"1999-12-31\",\"a, \"\"b\"\"\"\n",
  "1,{"Z".repeat(32)},1999-12-31,{"long ".repeat(9)}\"a\"\n",
  "12,Zürich,0000-01-01,\n",
  "(0171) - 123 - 456 - 789 - 0 - 1,,1999-12-31,\"{"long ".repeat(16)}\"\n",
]

test "the usual lines don't need the general reader" {
  line = each(usual)
  window = (line + "\n".repeat(margin)).bytes[..margin].list()
  mask = up_to_first(positions(window[..64], '\n'))
  commas = positions(window[..64], ',') & mask
  quick = quick_entry(window, commas, positions(window[..64], '"') & mask)
  expect quick is not none and quick == general_entry(line)
}

test "any one byte of a usual line can be changed, added or removed" {
  line = each(usual)
  for at in 0..line.size {
    for byte in "\",\n\r 09-/:xA".bytes + [0, 255] {
      for (skipped, added) in [(0, 1), (1, 1), (1, 0)] {
        text = concat([
          line.bytes[..at],
          [byte][..added],
          line.bytes[at + skipped..],
          usual[3],
          usual[3],
        ])
        expect scanned(text) == plain_lines(text)
      }
    }
  }
}

test "badly damaged lists are read as by the plain reader" (seed: u64) {
  var rng = random.new(seed), text = List<u8>()
  for _ in 0..30 { text.extend(usual[rng.below(usual.size)]) }
  for _ in 0..rng.below(80) {
    at = rng.below(text.size)
    byte = "\"\",,\n 0-"[rng.below(8)]
    if rng.chance(0.5) { text.insert(at, byte) } else { text.remove(at) }
  }

  text.truncate(text.size - rng.below(50))
  text.push('\n')
  expect scanned(text) == plain_lines(text)
}
