// Renumbers a batch of whole lines. It first copies them out, a handful at a time, with a gap for
// each number. It then groups the entries by route, and fills the gaps with each route's shuffle.
import ./clashes { Buckets, Sighting, Sightings }
import ./day
import ./directory { Directory, Reading }
import ./entry { Entry }
import ./placing { handful }
import ./plan { max_pattern_size }
import ./report { Kind, ListName }
import ./scan { Line }
import ./shuffle { DigitRow }

// Whole lines of a list, which are from `start` to `end` in a buffer, with `scan.margin` bytes
// after them. The last has a newline too. `header` goes before their output.
pub data Batch {
  list: Text,
  first_line: Int,
  line_count: Size,
  start: Size,
  end: Size,
  header: List<u8> = [],
}

// `problems` has a count for each Kind.
pub data Tally { written: Int = 0, changed: Int = 0, problems: [Int; 4] = [0; 4] }

pub fn Tally.add(edit self, more: Tally) {
  @written += more.written
  @changed += more.changed
  for kind, count in more.problems { @problems[kind] += count }
}

// The output is the start of `space`, which keeps its size so that it needn't be cleared for reuse.
pub data Renumbered {
  space: List<u8> = [],
  output_size: Size = 0,
  report: List<u8> = [],
  sightings: Sightings? = none,
  tally: Tally = Tally {},
}

pub fn Renumbered.output(self) -> [u8] { @space[..@output_size] }

pub fn Renumbered.clear(edit self) {
  (@output_size, @sightings, @tally) = (0, none, Tally {})
  @report.clear()
}

// An entry whose number has yet to be written at `gap`.
data Pending { digits: DigitRow, sighting: Sighting, gap: u32, route: u32 }

// The lists that a core uses again for each batch.
pub type Scratch { pending: List<Pending> = [], order: List<u32> = [], group_ends: List<u32> = [] }

pub fn Scratch.new() -> Scratch { Scratch {} }

// `result` has to be clear.
pub fn renumber(
  batch: Batch,
  buffer: [u8],
  directory: Directory,
  buckets: Buckets,
  edit scratch: Scratch,
  edit result: Renumbered,
) {
  result.space.grow_to(batch.header.size, 0)
  result.space[..batch.header.size].copy_from(batch.header)
  result.output_size = batch.header.size
  sighting = Sighting { serial: 0, line: 0, age: 0 }
  scratch.pending.grow_to(batch.line_count, Pending { digits: [0; 16], sighting, gap: 0, route: 0 })

  list = ListName.new(batch.list)
  var lines = [scan.blank_line; handful], readings: [Reading?; handful] = [none; handful]
  var start = batch.start, line_count = 0
  while start < batch.end {
    count = scan.lines(buffer, start, batch.end, edit lines)
    end = lines[count - 1].end
    placing.place(lines[..count], buffer, directory, edit readings)
    result.space.grow_to(result.output_size + (end - start) + count * max_pattern_size + overrun, 0)
    unplaced = copy_lines(
      lines[..count],
      readings,
      line_count,
      buffer,
      directory,
      edit scratch.pending,
      edit result,
    )
    for at in unplaced.positions[..unplaced.count] {
      line = lines[Int(at)]
      text = buffer[line.start..line.end]
      if line.entry is none and text.trim().is_empty() { continue }

      line_number = batch.first_line + line_count + at
      kind = report.add_problem(edit result.report, list, line_number, text, line.entry, directory)
      result.tally.problems[Int(kind)] += 1
    }

    (start, line_count) = (end, line_count + count)
  }

  pending = scratch.pending[..result.tally.written]
  scratch.order.grow_to(pending.size, 0)
  group(pending, buckets, edit scratch.order[..pending.size], edit scratch.group_ends)
  var sightings =
    Sightings.new(batch.list, batch.first_line, batch.line_count, buckets, scratch.group_ends)
  fill_gaps(pending, scratch.order[..pending.size], directory, edit result.space, edit sightings)
  result.sightings = sightings
}

// The rest of a line is copied as a row of this size, where copying just its bytes takes branches.
const overrun = 64

data Unplaced { positions: [u8; handful], count: Size }

// Copies the lines that have a reading to the output, and returns the others.
simd fn copy_lines(
  lines: [Line],
  readings: [Reading?],
  lines_before: Int,
  buffer: [u8],
  directory: Directory,
  edit pending: [Pending],
  edit result: Renumbered,
) -> Unplaced {
  require lines.size <= handful, readings.size == handful

  edit space = result.space[..]
  routes = directory.routes[..]
  var unplaced = Unplaced { positions: [0; handful], count: 0 }
  var size = result.output_size, written = result.tally.written, changed = 0
  for at, line in lines {
    (some(found), some(reading)) = (line.entry, readings[at]) else {
      unplaced.positions[unplaced.count] = u8(at)
      unplaced.count += 1
      continue
    }

    route = routes[Int(reading.route)]
    sighting = Sighting {
      serial: route.serial_of(found.number),
      line: u32(lines_before + at),
      age: reading.age,
    }

    pending[written] = Pending {
      digits: found.digits,
      sighting,
      gap: u32(size),
      route: reading.route,
    }

    written += 1

    (from, to) = (line.start + found.number_end, size + route.size)
    rest_size = line.end - from
    space[to..to + overrun].copy_from(buffer[from..from + overrun])
    if rest_size > overrun { space[to..to + rest_size].copy_from(buffer[from..line.end]) }
    size = to + rest_size

    // The date becomes that of the number's last change. With the old date, a later run would take
    // the new number for an old one, and change it again. If there's been no change, it's written
    // past the line instead, which spares a branch.
    is_changed = Int(reading.age != 0)
    date_start = size + is_changed * (line.start + found.date_start - line.end)
    space[date_start..date_start + day.text_size].copy_from(route.changed_on)
    changed += is_changed
  }

  (result.output_size, result.tally.written) = (size, written)
  result.tally.changed += changed
  unplaced
}

// Sorts the entries' positions by their group, and finds where each group ends.
fn group(pending: [Pending], buckets: Buckets, edit order: [u32], edit ends: List<u32>) {
  ends.clear()
  ends.grow_to(buckets.group_count, 0)
  edit next = ends[..]
  for item in pending {
    next[buckets.group_of(item.route, item.sighting.serial)] += 1
  }

  var total: u32 = 0
  for edit start in next { total += replace(edit start, total) }
  for position, item in pending {
    edit at = next[buckets.group_of(item.route, item.sighting.serial)]
    order[Int(at)] = u32(position)
    at += 1
  }
}

simd fn fill_gaps(
  pending: [Pending],
  order: [u32],
  directory: Directory,
  edit output: [u8],
  edit sightings: Sightings,
) {
  shuffles = directory.shuffles[..]
  sightings.fill(order.size, at => {
    item = pending[Int(order[at])]
    gap = Int(item.gap)
    shuffles[Int(item.route)].write(item.digits, edit output[gap..gap + max_pattern_size])
    item.sighting
  })
}
