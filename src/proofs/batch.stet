// What the steps of a batch leave for each other.
part of batch

// Whether the first `count` entries have ages and lines that the batch's sightings have room for.
spec fn are_within(pending: [Pending], count: Int, directory: Directory, batch: Batch) -> Bool {
  0 <= count <= pending.size and every at in 0..count {
    pending[at].sighting.age <= directory.highest_age
      and pending[at].sighting.line < batch.line_count
  }
}

// Where the output of a handful's line begins.
spec fn gap_of(
  lines: Lines,
  at: Int,
  placed: Placed,
  buffer: [u8],
  routes: [Route],
  today: Day,
  start: Int,
) -> Int {
  require 0 <= at <= handful
  claim result >= start

  if at == 0 { return start }
  before = gap_of(lines, at - 1, placed, buffer, routes, today, start)
  route = routes.get(placed.routes[at - 1]) else {
    return before
      + if lines.is_copied(at - 1, today) { line_at(lines, at - 1, buffer).size } else { 0 }
  }

  before + route.size + rest_of(lines, at - 1, buffer, placed, route).size
}

// Whether the first `count` lines that have routes or are foreign fill the output from `start` to
// `end`, in order, with a gap for each route's number.
spec fn are_copied(
  lines: Lines,
  count: Int,
  placed: Placed,
  buffer: [u8],
  routes: [Route],
  today: Day,
  gaps: [Size; handful],
  space: [u8],
  start: Int,
  end: Int,
) -> Bool {
  0 <= count <= handful
    and end == gap_of(lines, count, placed, buffer, routes, today, start)
    and every at in 0..count {
      if routes.get(placed.routes[at]) is some(route) {
        rest = rest_of(lines, at, buffer, placed, route)
        gaps[at] == gap_of(lines, at, placed, buffer, routes, today, start)
          and gaps[at] + route.size + rest.size <= end
          and appears_at(space, rest, gaps[at] + route.size)
      } else if lines.is_copied(at, today) {
        line = line_at(lines, at, buffer)
        gaps[at] == gap_of(lines, at, placed, buffer, routes, today, start)
          and gaps[at] + line.size <= end
          and appears_at(space, line, gaps[at])
      }
    }
}
