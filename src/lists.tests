import system { FakeDisk }

with Fs, Disk, FileInfo, FileControl = FakeDisk.new()

// Reads a file that was `size` bytes long when it was opened, and returns each batch with its
// lines.
fn batches(text: Str, size: Size) -> List<(Batch, Text)> {
  io.save("list", text)
  var source = Source { name: "list", input: :file(io.open("list"), 0, size), is_first: true }
  var buffer = List<u8>(), found = List<(Batch, Text)>(), first_header: Header? = none
  while source.next(edit buffer, edit first_header) is some(next) {
    found.push((next, buffer[next.start..next.end].utf8_lossy()))
  }

  found
}

test "a line of any length is whole, and no batch has more entries than its sightings can count" {
  set_time_limit(120s)
  long = "x".repeat(each(batch_bytes - 1, batch_bytes, 2 * batch_bytes)) + "\n"
  text = long + "1,,1999-01-01\n".repeat(70_000)
  found = batches(text, text.size)
  expect found[0].1 == long and found.map(((_, lines)) => lines).join("") == text

  var next_line = 1
  for (next, lines) in found {
    expect next.first_line == next_line and next.line_count == lines.count("\n")
    expect next.line_count < 1 << 16
    next_line += next.line_count
  }
}

test "only a list's first line can be its header" {
  set_time_limit(120s)
  header = "number,area,recorded\n"
  long = "x".repeat(batch_bytes) + "\n"
  text = header + long + header
  found = batches(text, text.size)
  expect found.map(((next, lines)) => (next.header.size, next.first_line, next.line_count, lines))
    == [(header.size, 2, 0, "".text()), (0, 2, 1, long), (0, 3, 1, header.text())]
}

test "a list that's cut short while it's read isn't taken for a whole one" {
  expect batches("1,,1999-01-01\n", 28) fails io.Error { reason: :busy, .. }
}
