// Renumbers a batch of whole lines. Each stage is a loop of its own over all of the lines.
import ./clashes { Sighting, Sightings }
import ./day
import ./directory { Directory, Reading, Route }
import ./entry { Entry }
import ./plan { max_pattern_size }
import ./report { Kind, ListName }
import ./scan { Line }
import ./shuffle { TextRow }

// Whole lines of a list, which are from `start` to `end` in a buffer, with `scan.margin` bytes
// after them. The last has a newline too. `header` goes before their output.
pub data Batch {
  list: Text,
  first_line: Int,
  line_count: Size,
  start: Size,
  end: Size,
  header: List<u8> = [],
}

// `problems` has a count for each Kind.
pub data Tally { written: Int = 0, changed: Int = 0, problems: [Int; 4] = [0; 4] }

pub fn Tally.add(edit self, more: Tally) {
  @written += more.written
  @changed += more.changed
  for kind, count in more.problems { @problems[kind] += count }
}

pub data Renumbered { output: List<u8>, report: List<u8>, sightings: Sightings, tally: Tally }

pub fn renumber(batch: Batch, buffer: [u8], directory: Directory) -> Renumbered {
  var lines = List.filled(batch.line_count, scan.blank_line)
  lines.truncate(scan.lines(buffer, batch.start, batch.end, edit lines))
  readings = lines.map(line => place(try line.entry, buffer[line.start..], directory))
  numbers = rewrite_by_route(lines, readings, directory.routes)

  var output = copy batch.header, rows = List<u8>(), written = List<Sighting>(), tally = Tally {}
  list = ListName.new(batch.list)
  output.reserve((batch.end - batch.start) * 3 / 2)
  for at, line in lines {
    text = buffer[line.start..line.end]
    if line.entry is some(found) and readings[at] is some(reading) {
      route = directory.route(reading)
      write_entry(edit output, text, found, numbers[at], route)
      written.push(Sighting {
        number: found.number + reading.shift,
        route: reading.route,
        line: u32(at),
      })

      tally.written += 1
      tally.changed += Int(route.changed_on is not none)
    } else if not text.trim().is_empty() {
      kind = report.add_problem(edit rows, list, batch.first_line + at, text, line.entry, directory)
      tally.problems[Int(kind)] += 1
    }
  }

  sightings = Sightings.new(batch.list, batch.first_line, written)
  Renumbered { output, report: rows, sightings, tally }
}

// Returns none if the entry has to be reported instead.
fn place(found: Entry, text: [u8], directory: Directory) -> Reading? {
  // A retired line's number may be someone else's by now.
  claim if result is some(chosen) { directory.routes[Int(chosen.route)].retired_on is none }
  claim if result is some(chosen) { chosen.since <= found.recorded < chosen.until }

  if found.recorded > directory.today { return none }
  area = if directory.local.has_size(found.size) { found.area(text, directory.areas) } else { 0 }
  reading = try directory.place(found.number, area, found.recorded)
  if directory.route(reading).retired_on is none { reading } else { none }
}

// Groups the entries by their route, and runs each group through its route's shuffle. Returns the
// new number of each line that has a route.
simd fn rewrite_by_route(lines: [Line], readings: [Reading?], routes: [Route]) -> List<TextRow> {
  // Each group is a chain of positions, which count from 1 so that 0 can end it.
  var heads = List.filled(routes.size, u32(0)), links = List.filled(lines.size, u32(0))
  var groups = List<u32>()
  for at, reading in readings {
    index = reading?.route else continue
    if heads[Int(index)] == 0 { groups.push(index) }
    links[at] = replace(edit heads[Int(index)], u32(at + 1))
  }

  var numbers = List.filled(lines.size, [u8(0); max_pattern_size])
  for index in groups {
    shuffle = routes[Int(index)].shuffle
    var position = Int(heads[Int(index)])
    while position != 0 {
      found = lines[position - 1].entry else panic("only an entry has a route")
      numbers[position - 1] = shuffle.apply(found.digits)
      position = links[position - 1]
    }
  }

  numbers
}

// The date becomes that of the number's last change. With the old date, a later run would take the
// new number for an old one, and change it again.
fn write_entry(edit output: List<u8>, line: [u8], found: Entry, number: TextRow, route: Route) {
  // Copying a whole row is one instruction, where copying part of one takes branches.
  number_end = output.size + route.shuffle.size
  output.extend(number)
  output.truncate(number_end)
  date_start = number_end + found.date_start - found.number_end
  output.extend(line[found.number_end..])
  if route.changed_on is some(date) {
    output[date_start..date_start + day.text_size].copy_from(date)
  }
}
