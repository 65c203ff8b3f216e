// Finds the reading of each of a handful of lines.
//
// The directory is larger than a core's cache. So each step is a short loop of its own, with
// branches that are easy to predict, and the processor fetches for many lines at once.
import ./areas { Area }
import ./atlas { no_items }
import ./directory { Directory, Reading }
import ./scan { Line }

// This many lines and their scratch space fit in the nearest cache.
pub const handful = 128

pub simd fn place(lines: [Line], buffer: [u8], directory: Directory, edit readings: [Reading?]) {
  require lines.size <= handful, readings.size == handful

  // These list the entries that can only be full numbers, and those that might be local.
  var certain = [u8(0); handful], certain_count = 0, doubtful = [u8(0); handful], doubtful_count = 0
  var leaves = [u32(0); handful], full = [no_items; handful]
  for at, line in lines {
    readings[at] = none
    found = line.entry else continue
    leaves[at] = directory.full.find_leaf(0, found.number, found.size)

    may_be_local = Int(directory.local.has_size(found.size))
    (certain[certain_count], doubtful[doubtful_count]) = (u8(at), u8(at))
    certain_count += 1 - may_be_local
    doubtful_count += may_be_local
  }

  var areas = [Area(0); handful], local = [no_items; handful]
  for k, at in doubtful[..doubtful_count] {
    line = lines[Int(at)]
    if line.entry is some(found) { areas[k] = found.area(buffer[line.start..], directory.areas) }
  }

  for at, line in lines {
    found = line.entry else continue
    full[at] = directory.full.span_at(leaves[at], 0, found.number)
    directory.readings.prefetch(full[at].first)
  }

  for k, at in doubtful[..doubtful_count] {
    found = lines[Int(at)].entry else continue
    leaves[k] = directory.local.find_leaf(areas[k], found.number, found.size)
  }

  for k, at in doubtful[..doubtful_count] {
    found = lines[Int(at)].entry else continue
    local[k] = directory.local.span_at(leaves[k], areas[k], found.number)
    directory.readings.prefetch(local[k].first)
  }

  for at in certain[..certain_count] {
    found = lines[Int(at)].entry else continue
    readings[Int(at)] = directory.place(full[Int(at)], no_items, found.recorded)
    if readings[Int(at)] is some(reading) { directory.routes.prefetch(reading.route) }
  }

  for k, at in doubtful[..doubtful_count] {
    found = lines[Int(at)].entry else continue
    readings[Int(at)] = directory.place(full[Int(at)], local[k], found.recorded)
    if readings[Int(at)] is some(reading) { directory.routes.prefetch(reading.route) }
  }
}
