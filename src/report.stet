// The report: a row of CSV for each entry that needs a person to look at it. A large list has
// millions of these, so they're written without making any text on the way.
import ./clashes { Clash }
import ./day { Day }
import ./directory { Candidates, Directory }
import ./entry { Flaw }
import ./number { Number }

pub const header = "list,line,problem,detail,entry\n"

// The label follows a count in the summary.
pub table Kind | label: Str {
  ambiguous    | "ambiguous"
  retired      | "retired"
  unplaced     | "unplaced"
  clash        | "clashing"
}

// A list's name, ready to go in rows. `inside` is for the inside of a cell.
pub type ListName { cell: List<u8>, inside: List<u8>, needs_quotes: Bool }

pub fn ListName.new(name: Str) -> ListName {
  var cell = List<u8>()
  add_cell(edit cell, name)
  ListName { cell, inside: name.bytes.replace(`"`, `""`), needs_quotes: needs_quotes(name) }
}

// Whether a report has grown by a row whose last cell is the line, apart from its ending.
pub spec fn adds_row(before: [u8], after: [u8], line: [u8]) -> Bool {
  before.is_prefix_of(after) and ends_row(after, after.size, before.size, line)
}

// Whether the bytes from `start` to `end` finish with a line's cell.
pub spec fn ends_row(report: [u8], end: Int, start: Int, line: [u8]) -> Bool {
  last_cell = ",".bytes + as_cell(without_ending(line)) + "\n".bytes
  end - last_cell.size >= start and appears_at(report, last_cell, end - last_cell.size)
}

spec fn without_ending(line: [u8]) -> [u8] {
  if line.last() is some('\r' | '\n') { without_ending(line[..line.size - 1]) } else { line }
}

// The plain version of a CSV cell.
spec fn as_cell(text: [u8]) -> [u8] {
  if text.any(byte => byte is ',' | '"' | '\r' | '\n') {
    ['"'] + doubled(text) + ['"']
  } else {
    text
  }
}

spec fn doubled(text: [u8]) -> [u8] {
  text.flat_map(byte => if byte == '"' { [byte, byte] } else { [byte] })
}

// Adds the row for a line that can't be read.
pub fn add_flawed(edit report: List<u8>, list: ListName, line_number: Int, line: [u8], flaw: Flaw) {
  claim adds_row(old report, report, line)

  add_place(edit report, list, line_number)
  report.extend(flaw_cells[Int(flaw)])
  add_line(edit report, line)
}

const flaw_cells: List<List<u8>> = Flaw.all.map(flaw => {
  var cells = copy ",unplaced,".bytes
  add_cell(edit cells, flaw.message)
  cells
})

// Adds the row that says why an entry can't be rewritten, and returns the kind of its problem.
pub inline fn add_problem(
  edit report: List<u8>,
  list: ListName,
  line_number: Int,
  line: [u8],
  recorded: Day,
  candidates: Candidates,
  directory: Directory,
  is_area_known: fn() -> Bool,
) -> Kind {
  claim adds_row(old report, report, line)

  add_place(edit report, list, line_number)
  kind = explain(edit report, recorded, candidates, directory, is_area_known)
  add_line(edit report, line)
  kind
}

inline fn add_line(edit report: List<u8>, line: [u8]) {
  claim report == old report + ",".bytes + as_cell(without_ending(line)) + "\n".bytes

  var end = line.size
  while end > 0 and line[end - 1] is '\r' | '\n' { end -= 1 }

  report.push(',')
  add_cell(edit report, line[..end])
  report.push('\n')
}

inline fn add_place(edit report: List<u8>, list: ListName, line_number: Int) {
  report.extend(list.cell)
  report.push(',')
  report.extend_number(line_number, 10)
}

// Adds the cells for an entry's problem and its detail.
inline fn explain(
  edit report: List<u8>,
  recorded: Day,
  candidates: Candidates,
  directory: Directory,
  is_area_known: fn() -> Bool,
) -> Kind {
  claim (old report).is_prefix_of(report)

  if recorded > directory.today {
    report.extend(",unplaced,recorded after ")
    report.extend(day.bytes(directory.today))
    return :unplaced
  }

  // `ended` is when the number last stopped being live, and whether that was by retiring.
  var live_count = 0, retired_on: Day? = none, ended: (Day, Bool)? = none
  directory.each_reading(candidates, (_, reading) => {
    if reading.holds_on(recorded) {
      live_count += 1
      retired_on = directory.retired_on(reading)
    } else if reading.until <= recorded {
      end = (reading.until, directory.retired_on(reading) == reading.until)
      ended = max(ended else end, end)
    }
  })

  if live_count == 0 { return not_live(edit report, ended, is_area_known) }
  if live_count > 1 {
    numbers = live_numbers(recorded, candidates, directory)
    if numbers.size > 1 { return ambiguous(edit report, numbers) }
  }

  report.extend(",retired,retired on ")
  report.extend(day.bytes(retired_on else panic("a live line is rewritten")))
  :retired
}

// Explains a number that wasn't live when it was recorded, by what last happened to it before that.
inline fn not_live(
  edit report: List<u8>,
  ended: (Day, Bool)?,
  is_area_known: fn() -> Bool,
) -> Kind {
  (when, was_retired) = ended else {
    if is_area_known() {
      report.extend(",unplaced,no such number then")
    } else {
      report.extend(",unplaced,no such full number then and no known area")
    }

    return :unplaced
  }

  report.extend(if was_retired { ",retired,retired on " } else { ",unplaced,changed on " })
  report.extend(day.bytes(when))
  report.extend(" before it was recorded")
  if was_retired { :retired } else { :unplaced }
}

// Returns the different full numbers that an entry could have been, in order.
fn live_numbers(recorded: Day, candidates: Candidates, directory: Directory) -> List<Number> {
  var numbers = List<Number>()
  directory.each_reading(candidates, (digits, reading) => {
    if reading.holds_on(recorded) { numbers.push(directory.meaning(digits, reading)) }
  })

  numbers.sort_by(number.text_order)
  numbers.dedup()
  numbers
}

fn ambiguous(edit report: List<u8>, numbers: [Number]) -> Kind {
  report.extend(",ambiguous,could be")
  for at, candidate in numbers {
    if at > 0 { report.extend(" or") }
    add_number(edit report, ' ', candidate)
  }

  :ambiguous
}

// A clashing entry is in the output too, so its row doesn't repeat it.
pub fn add_clash(edit report: List<u8>, clash: Clash, own_list: ListName, other_list: ListName) {
  add_place(edit report, own_list, clash.own.line)
  report.extend(",clash")
  if other_list.needs_quotes { report.push(',') }
  add_number(edit report, if other_list.needs_quotes { '"' } else { ',' }, clash.number)
  report.extend(" was")
  add_number(edit report, ' ', clash.own.was)
  report.extend(" here and")
  add_number(edit report, ' ', clash.other.was)
  report.extend(" at ")
  report.extend(other_list.inside)
  report.push(':')
  report.extend_number(clash.other.line, 10)
  if other_list.needs_quotes { report.push('"') }
  report.extend(",\n")
}

// Adds a byte and then a number's digits. The byte takes the place of the 1 in front of them.
inline fn add_number(edit report: List<u8>, before: u8, digits: Number) {
  start = report.size
  report.extend_number(digits, 10)
  report[start] = before
}

// An entry nearly always has a comma near its start, which is quicker to look for.
fn needs_quotes(cell: [u8]) -> Bool {
  cell.has(',') or cell.find_in(ascii_set("\"\r\n")) is not none
}

fn add_cell(edit row: List<u8>, cell: [u8]) {
  claim row == old row + as_cell(cell)

  if not needs_quotes(cell) { return row.extend(cell) }

  row.push('"')
  var rest = cell
  while rest.find('"') is some(at) {
    invariant row + doubled(rest) == old row + ['"'] + doubled(cell)

    proof has_no_quote(rest[..at])
    prove rest == rest[..at] + ['"'] + rest[at + 1..]
    row.extend(rest[..at + 1])
    row.push('"')
    rest = rest[at + 1..]
  }

  row.extend(rest)
  row.push('"')
}

proof fn has_no_quote(text: [u8]) {
  require not text.has('"')
  claim doubled(text) == text
}
