// Streams the lists through the renumbering, in rounds of batches that are spread over the cores.
import cli
import io
import masks
import parallel
import ./batch { Batch, Tally }
import ./clashes { Sightings }
import ./directory { Directory }
import ./entry
import ./report { Kind }

// A batch and its scratch lists fit in a core's cache.
const batch_bytes = 1 << 17
const batches_per_round = 64
const clashes_per_write = 1024

pub data Unreadable { message: Text }

pub fn renumber_lists(
  lists: [cli.FileOrDash],
  directory: Directory,
  write_output: fn([u8]) fails io.Error,
  write_report: fn([u8]) fails io.Error,
) -> Tally {
  var tally = Tally {}, seen = List<Sightings>()
  for position, list in lists {
    var source = Source.open(list)
    var round = source.next_round()

    // The lists make one output, so only the first one's header is kept.
    if source.header is some(header) and position == 0 { write_output(header) }
    while not round.is_empty() {
      for done in parallel.map(round, part => batch.renumber(part, directory)) {
        write_output(done.output)
        write_report(done.report)
        tally.add(done.tally)
        seen.push(done.sightings)
      }

      round = source.next_round()
    }
  }

  found = clashes.find(seen, directory.routes)
  tally.problems[Int(Kind.clash)] = found.size
  for chunk in found.chunks(clashes_per_write) {
    var rows = List<u8>()
    for clash in chunk { report.add_clash(edit rows, clash, seen) }
    write_report(rows)
  }

  tally
}

type Source { name: Text, file: io.Reader, next_line: Int = 1, header: List<u8>? = none }

fn Source.open(list: cli.FileOrDash) -> Source {
  file = io.reader_or_stdin(list.path()) catch e { fail Unreadable { message: e.unquoted() } }
  Source { name: list.text(), file }
}

fn Source.next_round(edit self) -> List<Batch> {
  var round = List<Batch>()
  while round.size < batches_per_round { round.push(@next() else break) }
  round
}

// Returns the next batch. If the list has a header, the first call moves it to `header`.
fn Source.next(edit self) -> Batch? {
  var text = @read_lines() catch e { fail Unreadable { message: e.unquoted() } }
  if text.is_empty() { return none }

  var first_line = @next_line
  @next_line += count_newlines(text)
  if first_line == 1 {
    if text.starts_with(byte_order_mark) { text.remove_range(0, byte_order_mark.size) }
    (first, _) = text.cut('\n')

    // Such a list would be one long entry, whose other numbers would be copied out unchanged.
    if first.trim_end().has('\r') {
      fail Unreadable { message: "{@name}: lines must end in LF or CR LF, and not in CR alone" }
    }

    if entry.is_header(first) {
      @header = concat([first, "\n"])
      text.remove_range(0, min(first.size + 1, text.size))
      first_line += 1
    }
  }

  Batch { list: @name, first_line, text }
}

// Returns about a batch's worth of whole lines, or nothing at the end of the list.
fn Source.read_lines(edit self) -> List<u8> {
  var wanted = batch_bytes
  loop {
    is_last = @file.fill(wanted) < wanted
    ahead = @file.buffered().first_items(wanted)
    size = if is_last { ahead.size } else { ahead.find_last('\n').map(at => at + 1) else 0 }
    if is_last or size > 0 {
      text = copy ahead[..size]
      @file.skip(size)
      return text
    }

    wanted *= 2
  }
}

simd fn count_newlines(text: [u8]) -> Int {
  var count = 0, at: Size = 0
  while at + 64 <= text.size {
    count += masks.bitmask_x64(k => text[at + k] == '\n').count_ones()
    at += 64
  }

  count + text[at..].count(byte => byte == '\n')
}

const byte_order_mark = "\u{feff}"
