// Reads the lists one after another, in batches of whole lines.
import cli
import io
import masks
import ./batch { Batch }
import ./cells
import ./headers
import ./scan

// Most of a batch's output is then saved without being copied to a buffer first. An entry takes at
// least 14 bytes, so a batch has fewer than 2^16, as its Sightings need.
const batch_bytes = 25 << 15

pub type ListReader {
  waiting: Deque<cli.FileOrDash>,
  current: Source? = none,
  opened: Int = 0,
  first_header: Header? = none,
  // Why the batches ended early, if they did.
  pub readonly failure: Unreadable? = none,
}

data Header { list: Text, columns: List<List<u8>> }

// Why a list can't be used, in words for the user.
pub data Unreadable { message: Text }

pub fn ListReader.new(lists: [cli.FileOrDash]) -> ListReader {
  var waiting = Deque<cli.FileOrDash>()
  for list in lists { waiting.push_back(list) }
  ListReader { waiting }
}

// Reads the next batch into `buffer`. Returns none at the end, or after a failure.
pub fn ListReader.next(edit self, edit buffer: List<u8>) -> Batch? {
  @try_next(edit buffer) catch e {
    @failure = match e {
      Unreadable(list) => list
      io.Error(failure) => Unreadable { message: failure.unquoted() }
    }

    none
  }
}

fn ListReader.try_next(edit self, edit buffer: List<u8>) -> Batch? {
  loop {
    if edit @current is some(source)
        and source.next(edit buffer, edit @first_header) is some(found) {
      return found
    }

    @current = none
    list = try @waiting.pop_front()
    @current = Source { name: list.text(), input: Input.open(list), is_first: @opened == 0 }
    @opened += 1
  }
}

type Source { name: Text, input: Input, is_first: Bool, next_line: Int = 1 }

fn Source.next(edit self, edit buffer: List<u8>, edit first_header: Header?) -> Batch? {
  var end = @input.read_lines(edit buffer)
  if end == 0 { return none }

  buffer.grow_to(end + 1 + scan.margin, 0)
  if buffer[end - 1] != '\n' {
    buffer[end] = '\n'
    end += 1
  }

  line_count = count_newlines(buffer[..end])
  var found = Batch { list: @name, first_line: @next_line, line_count, start: 0, end }
  @next_line += line_count
  if found.first_line == 1 { @find_header(buffer, edit found, edit first_header) }
  found
}

fn Source.find_header(self, buffer: [u8], edit first: Batch, edit first_header: Header?) {
  if buffer[..first.end].starts_with(byte_order_mark) { first.start = byte_order_mark.size }
  (line, _) = buffer[first.start..first.end].cut('\n')

  // Such a list is most likely all one line, which would make one huge row of the report.
  if cells.has_lone_cr(line) {
    fail Unreadable { message: "{@name}: lines must end in LF or CR LF, and not in CR alone" }
  }

  if headers.is_header(line) {
    // The lists make one output, so their headers have to agree, and only the first list's is kept.
    check_header(Header { list: @name, columns: headers.columns(line) }, edit first_header)
    if @is_first { first.header = concat([line, "\n"]) }
    first.start += line.size + 1
    first.first_line += 1
    first.line_count -= 1
  }
}

// The first header of a run, whichever list has it, is the one that the others are compared with.
fn check_header(take header: Header, edit first_header: Header?) {
  if first_header is some(first) {
    if header.columns != first.columns {
      fail Unreadable { message: "the headers differ in {first.list} and {header.list}" }
    }
  } else {
    first_header = header
  }
}

// A file is read straight into the batch's buffer, up to the size that it had when it was opened.
type Input = file(io.File, at: Size, size: Size) | stream(io.Reader)

fn Input.open(list: cli.FileOrDash) -> Input {
  file = if list.path() is some(path) {
    io.open(path)
  } else {
    io.open_stdin() else return :stream(io.stdin())
  }

  // The files in /proc say that they're empty.
  stat = file.stat()
  if stat.kind is :file and stat.size > 0 {
    :file(file, 0, Size(stat.size))
  } else {
    :stream(file.into_reader())
  }
}

// Reads whole lines into the start of `buffer`, and returns their size, which is 0 at the end of
// the list. They fit in `batch_bytes`, unless there's just one.
fn Input.read_lines(edit self, edit buffer: List<u8>) -> Size {
  var wanted = batch_bytes
  loop {
    count = @peek(wanted, edit buffer)
    ahead = buffer[..count]
    newline = if wanted == batch_bytes { ahead.find_last('\n') } else { ahead.find('\n') }
    if newline is not none or count < wanted {
      size = newline.map(at => at + 1) else count
      match edit self {
        :file(_, at, _) => at += size
        :stream(reader) => reader.skip(size)
      }

      return size
    }

    wanted *= 2
  }
}

// Copies the next `wanted` bytes, or all that are left, and returns their number.
fn Input.peek(edit self, wanted: Size, edit buffer: List<u8>) -> Size {
  match edit self {
    :file(file, at, size) => {
      count = min(wanted, size - at)
      buffer.grow_to(count, 0)
      if file.read_at(at, edit buffer[..count]) < count { fail file.error(:busy) }
      count
    }
    :stream(reader) => {
      count = min(wanted, reader.fill(wanted))
      buffer.grow_to(count, 0)
      buffer[..count].copy_from(reader.buffered()[..count])
      count
    }
  }
}

simd fn count_newlines(text: [u8]) -> Int {
  var count = 0, at: Size = 0
  while at + 64 <= text.size {
    count += masks.bitmask_x64(k => text[at + k] == '\n').count_ones()
    at += 64
  }

  count + text[at..].count(byte => byte == '\n')
}

const byte_order_mark = "\u{feff}"
