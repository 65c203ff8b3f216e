// Renumbers a batch of whole lines. It first copies them out, a handful at a time, with a gap for
// each number. It then groups the entries by route, and fills the gaps with each route's shuffle.
part proofs/batch

import ./areas { unknown_area }
import ./clashes { Buckets, Sighting, Sightings }
import ./day { Day }
import ./affixes { Extension, extension_mark }
import ./directory { Directory, Route }
import ./placing { Placed }
import ./plan { max_pattern_size }
import ./report { Kind, ListName }
import ./scan { Lines, Position, Selection, handful }
import ./shuffle { DigitRow, Shuffle }

// Whole lines of a list, which are from `start` to `end` in a buffer, with `scan.margin` bytes
// after them. The last has a newline too. `header` goes before their output.
pub data Batch {
  list: Text,
  first_line: Int,
  line_count: Size,
  start: Size,
  end: Size,
  header: List<u8> = [],
}

// `problems` has a count for each Kind.
pub data Tally {
  rewritten: Int = 0,
  changed: Int = 0,
  foreign: Int = 0,
  problems: [Int; 4] = [0; 4],
}

pub fn Tally.written(self) -> Int { @rewritten + @foreign }

pub fn Tally.add(edit self, more: Tally) {
  @rewritten += more.rewritten
  @changed += more.changed
  @foreign += more.foreign
  for kind, count in more.problems { @problems[kind] += count }
}

// The output is the start of `space`, which keeps its size so that it needn't be cleared for reuse.
pub data Renumbered {
  space: List<u8> = [],
  output_size: Size = 0,
  report: List<u8> = [],
  sightings: Sightings? = none,
  tally: Tally = Tally {},
}

pub fn Renumbered.output(self) -> [u8] { @space[..@output_size] }

pub fn Renumbered.clear(edit self) {
  (@output_size, @sightings, @tally) = (0, none, Tally {})
  @report.clear()
}

// An entry whose number has yet to be written at `gap`.
data Pending { digits: DigitRow, sighting: Sighting, gap: u32, group: u32 }

const no_entry = Pending {
  digits: [0; 16],
  sighting: Sighting { serial: 0, line: 0, age: 0 },
  gap: 0,
  group: 0,
}

// The memory that a core uses again for each batch.
pub type Scratch {
  lines: Lines = Lines.new(),
  placed: Placed = Placed.new(),
  gaps: [Size; handful] = [0; handful],
  pending: List<Pending> = [],
  // This first has each group's size, and then where it ends in `order`.
  groups: List<u32> = [],
  order: List<u32> = [],
}

pub fn Scratch.new() -> Scratch { Scratch {} }

// `result` has to be clear.
pub fn renumber(
  batch: Batch,
  buffer: [u8],
  directory: Directory,
  buckets: Buckets,
  edit scratch: Scratch,
  edit result: Renumbered,
) {
  require result.tally.rewritten == 0, buckets.has_room_for(directory.highest_age)

  result.space.grow_to(batch.header.size, 0)
  result.space[..batch.header.size].copy_from(batch.header)
  result.output_size = batch.header.size
  scratch.pending.grow_to(batch.line_count, no_entry)
  scratch.groups.clear()
  scratch.groups.grow_to(buckets.group_count, 0)

  list = ListName.new(batch.list)
  var start = batch.start, lines_before = 0
  while start < batch.end {
    scratch.add_handful(batch, buffer, start, lines_before, list, directory, buckets, edit result)
    start = scratch.lines.starts[scratch.lines.count]
    lines_before += scratch.lines.count
  }

  pending = scratch.pending[..result.tally.rewritten]
  scratch.order.grow_to(pending.size, 0)
  group(pending, edit scratch.order, edit scratch.groups)
  var sightings =
    Sightings.new(batch.list, batch.first_line, batch.line_count, buckets, scratch.groups)
  order = scratch.order[..pending.size]
  fill_gaps(pending, order, directory.shuffles, buckets, edit result.space, edit sightings)
  result.sightings = sightings
}

// Takes the lines from `start` on, and puts each one in the output or in the report.
inline fn Scratch.add_handful(
  edit self,
  batch: Batch,
  buffer: [u8],
  start: Size,
  lines_before: Size,
  list: ListName,
  directory: Directory,
  buckets: Buckets,
  edit renumbered: Renumbered,
) {
  proved require are_within(@pending, renumbered.tally.rewritten, directory, batch)
  claim are_within(@pending, renumbered.tally.rewritten, directory, batch)

  // No entry vanishes. Each is in the output or in the report, with the rest of its line.
  claim @lines.starts[0] == start and scan.are_lines(buffer, @lines.starts, @lines.count)
  claim every at in 0..@lines.count {
    @placed.has_verdict(at, @lines, directory) and match directory.routes.get(@placed.routes[at]) {
      some(route) => appears_at(
        renumbered.space.first_items(renumbered.output_size),
        rest_of(@lines, at, buffer, @placed, route),
        @gaps[at] + route.size,
      )
      none => @lines.is_copied(at, directory.today)
        or is_reported(@lines, at, buffer, renumbered.report, old renumbered.report.size)
    }
  }

  // A foreign number's line is never changed.
  claim every at in 0..@lines.count {
    if @lines.is_copied(at, directory.today) {
      @placed.routes[at] == placing.no_route
        and appears_at(
          renumbered.space.first_items(renumbered.output_size),
          line_at(@lines, at, buffer),
          @gaps[at],
        )
    }
  }

  // Earlier entries stay as they were.
  claim (old renumbered.report).is_prefix_of(renumbered.report)
    and old renumbered.output_size <= renumbered.output_size
  claim every at in 0..min(old renumbered.output_size, old renumbered.space.size) {
    renumbered.space.get(at) == (old renumbered.space)[at]
  }

  @lines.read(buffer, start, batch.end, directory.home)
  @placed.place(@lines, buffer, directory)
  if lines_before + @lines.count > batch.line_count { panic("a batch's lines have been counted") }

  most_output = (@lines.starts[@lines.count] - start) + @lines.count * max_pattern_size
  renumbered.space.grow_to(renumbered.output_size + most_output + overrun, 0)
  copy_lines(
    @lines,
    @placed,
    buffer,
    directory.routes,
    directory.today,
    edit @gaps,
    edit renumbered,
  )
  @placed.complete(edit @lines)
  unplaced = list_entries(
    @lines,
    @placed,
    @gaps,
    u32(lines_before),
    directory.routes,
    buckets,
    edit @pending[renumbered.tally.rewritten..],
    edit @groups,
  )

  renumbered.tally.rewritten += @lines.count - unplaced.all().size
  first_line = batch.first_line + lines_before
  report_lines(unplaced, @lines, @placed, buffer, list, first_line, directory, edit renumbered)
}

// The rest of a line is copied as a row of this size, where copying just its bytes takes branches.
const overrun = 64

// What follows a line's number in the output: its extension, and then the rest of the line, in
// which only the date of a changed number is different.
spec fn rest_of(lines: Lines, at: Position, buffer: [u8], placed: Placed, route: Route) -> [u8] {
  line = line_at(lines, at, buffer)
  (from, date) = (lines.number_ends[at], lines.date_starts[at])
  if not from < date <= line.size - day.text_size { return [] }

  extension = lines.extensions[at].styled()
  if placed.ages[at] == 0 { return extension + line[from..] }
  extension + line[from..date] + route.changed_on[..] + line[date + day.text_size..]
}

spec fn line_at(lines: Lines, at: Position, buffer: [u8]) -> [u8] {
  buffer.slice(lines.starts[at], lines.starts[at + 1]) else []
}

// Whether a line is blank, or has a row in the report after `start`.
spec fn is_reported(lines: Lines, at: Position, buffer: [u8], rows: [u8], start: Int) -> Bool {
  line = line_at(lines, at, buffer)
  line.trim().is_empty()
    or any end in start..rows.size + 1 { report.ends_row(rows, end, start, line) }
}

// Copies the lines that have a route to the output, and says where their gaps are. A foreign
// number's line is copied whole, with no gap.
simd fn copy_lines(
  lines: Lines,
  placed: Placed,
  buffer: [u8],
  routes: [Route],
  today: Day,
  edit gaps: [Size; handful],
  edit renumbered: Renumbered,
) {
  proved require every at in 0..lines.count {
    placed.routes[at] >= routes.size or lines.has_date(at, buffer)
  }

  claim old renumbered.output_size <= renumbered.output_size
  claim renumbered.tally.rewritten == old renumbered.tally.rewritten
  claim every at in 0..old renumbered.output_size {
    renumbered.space.get(at) == (old renumbered.space).get(at)
  }

  claim are_copied(
    lines,
    lines.count,
    placed,
    buffer,
    routes,
    today,
    gaps,
    renumbered.space,
    old renumbered.output_size,
    renumbered.output_size,
  )

  edit space = renumbered.space[..]
  var size = renumbered.output_size, changed = 0, foreign = 0
  for at in 0..lines.count {
    invariant are_copied(
      lines,
      at,
      placed,
      buffer,
      routes,
      today,
      gaps,
      space,
      old renumbered.output_size,
      size,
    )

    gaps[at] = size
    route = routes.get(placed.routes[at]) else {
      if lines.is_copied(at, today) {
        line = buffer[lines.starts[at]..lines.starts[at + 1]]
        space[size..size + line.size].copy_from(line)
        size += line.size
        foreign += 1
      }

      continue
    }

    (from, end) = (lines.starts[at] + lines.number_ends[at], lines.starts[at + 1])
    to = add_extension(edit space, size + route.size, lines.extensions[at])
    space[to..to + overrun].copy_from(buffer[from..from + overrun])
    size = to + (end - from)
    if end - from > overrun { space[to..size].copy_from(buffer[from..end]) }

    // The date becomes that of the number's last change. With the old date, a later run would take
    // the new number for an old one, and change it again. If there's been no change, it's written
    // past the line instead, which spares a branch.
    is_changed = Int(placed.ages[at] != 0)
    date_start = size + (-is_changed & (lines.starts[at] + lines.date_starts[at] - end))
    space[date_start..date_start + day.text_size].copy_from(route.changed_on)
    changed += is_changed
  }

  renumbered.output_size = size
  renumbered.tally.changed += changed
  renumbered.tally.foreign += foreign
}

// Writes any extension at `start`, and returns where it ends. It may write a little past that.
inline fn add_extension(edit space: [u8], start: Size, extension: Extension) -> Size {
  claim result == start + extension.styled().size
  claim extension.size == 0 or appears_at(space, extension.styled(), start)
  claim every at in 0..start { space.get(at) == (old space).get(at) }

  if extension.size == 0 { return start }

  first = start + extension_mark.size
  space[start..first].copy_from(extension_mark)
  space[first..first + extension.digits.size].copy_from(extension.digits)
  first + extension.size
}

// Lists the lines that have a route, and counts them in their groups. Returns the others.
simd fn list_entries(
  lines: Lines,
  placed: Placed,
  gaps: [Size; handful],
  lines_before: u32,
  routes: [Route],
  buckets: Buckets,
  edit pending: [Pending],
  edit group_sizes: [u32],
) -> Selection {
  claim 0 <= lines.count - result.all().size <= pending.size
  claim every k in 0..lines.count - result.all().size {
    any at in 0..lines.count {
      placed.routes[at] < routes.size
        and pending[k].sighting.age == placed.ages[at]
        and pending[k].sighting.line == lines_before + at
    }
  }

  claim every at in 0..lines.count {
    result.all().has(u8(at)) == (placed.routes[at] >= routes.size)
  }

  var unplaced = Selection.new(), count = 0
  for at in 0..lines.count {
    invariant every line in 0..handful {
      unplaced.all().has(u8(line)) == (line < at and placed.routes[line] >= routes.size)
    }

    invariant count + unplaced.all().size == at and 0 <= count <= pending.size

    route = routes.get(placed.routes[at]) else {
      unplaced.add(at)
      continue
    }

    serial = Size(route.serial_of(lines.numbers[at]))
    group = buckets.group_of(placed.routes[at], serial)
    group_sizes[group] += 1
    sighting = Sighting { serial, line: lines_before + u32(at), age: placed.ages[at] }
    pending[count] = Pending {
      digits: lines.digits[at],
      sighting,
      gap: u32(gaps[at]),
      group: u32(group),
    }

    count += 1
  }

  unplaced
}

simd fn report_lines(
  unplaced: Selection,
  lines: Lines,
  placed: Placed,
  buffer: [u8],
  list: ListName,
  first_line: Int,
  directory: Directory,
  edit renumbered: Renumbered,
) {
  claim (old renumbered.report).is_prefix_of(renumbered.report)
  claim renumbered.tally.rewritten == old renumbered.tally.rewritten
  claim every at in unplaced.all() {
    lines.is_copied(at, directory.today)
      or is_reported(lines, at, buffer, renumbered.report, old renumbered.report.size)
  }

  for done, at in unplaced.all() {
    invariant (old renumbered.report).is_prefix_of(renumbered.report)
    invariant every line in unplaced.all()[..done] {
      lines.is_copied(line, directory.today)
        or is_reported(lines, line, buffer, renumbered.report, old renumbered.report.size)
    }

    if lines.is_copied(at, directory.today) { continue }

    (text, line_number) = (buffer[lines.starts[at]..lines.starts[at + 1]], first_line + at)
    if lines.forms[at] is not none {
      kind = report.add_problem(
        edit renumbered.report,
        list,
        line_number,
        text,
        lines.recorded[at],
        placed.candidates_of(at, lines),
        directory,
        () => { lines.area(at, buffer, directory.areas) != unknown_area },
      )

      renumbered.tally.problems[Int(kind)] += 1
    } else if not text.trim().is_empty() {
      report.add_flawed(edit renumbered.report, list, line_number, text, lines.flaws[at])
      renumbered.tally.problems[Int(Kind.unplaced)] += 1
    }
  }
}

// Sorts the entries' positions by their group, and turns each group's size into its end.
fn group(pending: [Pending], edit order: [u32], edit groups: [u32]) {
  var total: u32 = 0
  for edit start in groups { total += replace(edit start, total) }
  for position, item in pending {
    edit at = groups[Int(item.group)]
    order[Int(at)] = u32(position)
    at += 1
  }
}

// How many entries ahead a gap is fetched.
const lookahead = 16

simd fn fill_gaps(
  pending: [Pending],
  order: [u32],
  shuffles: [Shuffle],
  buckets: Buckets,
  edit output: [u8],
  edit sightings: Sightings,
) {
  proved require every item in pending { sightings.fits(item.sighting) }

  for at, position in order {
    if order.get(at + lookahead) is some(later) { output.prefetch(pending[Int(later)].gap) }
    item = pending[Int(position)]
    gap = Int(item.gap)
    shuffle = shuffles[buckets.route_of(item.group, item.sighting.serial)]
    shuffle.write(item.digits, edit output[gap..gap + max_pattern_size])
  }

  sightings.fill(order.size, at => pending[Int(order[at])].sighting)
}
