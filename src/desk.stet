// Streams the lists through the renumbering, a batch at a time.
import cli
import io
import streams
import system
import ./batch { Batch, Tally }
import ./clashes { Sightings }
import ./directory { Directory }
import ./entry
import ./report { Kind }

// A batch and its scratch lists fit in a core's cache.
const batch_bytes = 1 << 17
const clashes_per_write = 1024

pub data Unreadable { message: Text }

pub fn renumber_lists(
  lists: [cli.FileOrDash],
  directory: Directory,
  write_output: fn([u8]) fails io.Error,
  write_report: fn([u8]) fails io.Error,
) -> Tally {
  var tally = Tally {}, seen = List<Sightings>()
  for position, list in lists {
    var source = Source.open(list)
    while source.next() is some(next) {
      // The lists make one output, so only the first one's header is kept.
      if source.header.take() is some(header) and position == 0 { write_output(header) }
      done = batch.renumber(next, directory)
      write_output(done.output)
      write_report(done.report)
      tally.add(done.tally)
      seen.push(done.sightings)
    }
  }

  found = clashes.find(seen, directory.routes)
  tally.problems[Int(Kind.clash)] = found.size
  for chunk in found.chunks(clashes_per_write) {
    var rows = List<u8>()
    for clash in chunk { report.add_clash(edit rows, clash, seen) }
    write_report(rows)
  }

  tally
}

type Source { name: Text, file: io.Reader, lines: streams.LineReader, header: List<u8>? = none }

fn Source.open(list: cli.FileOrDash) -> Source {
  file = io.reader_or_stdin(list.path()) catch e { fail Unreadable { message: e.unquoted() } }
  lines = streams.LineReader.new_batching(system.no_limit, batch_bytes)
  Source { name: list.text(), file, lines }
}

// Returns the next batch. If the list has a header, the first call moves it to `header`.
fn Source.next(edit self) -> Batch? {
  var first_line = @lines.number + 1
  has_more = @lines.next(() => @file.next()) catch e {
    fail Unreadable {
      message: match e {
        io.Error(failure) => failure.unquoted()
        streams.LineTooLong(_) => panic("lines have no limit")
      },
    }
  }

  if not has_more { return none }

  var text = @lines.take_line_with_ending()
  if first_line == 1 {
    if text.starts_with(byte_order_mark) { text.remove_range(0, byte_order_mark.size) }
    (first, _) = text.cut('\n')
    if entry.is_header(first) {
      @header = concat([first, "\n"])
      text.remove_range(0, min(first.size + 1, text.size))
      first_line += 1
    }
  }

  Batch { list: @name, first_line, text }
}

const byte_order_mark = "\u{feff}"
