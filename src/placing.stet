// Finds the reading of each of a handful of lines.
//
// The directory is larger than a core's cache. So each step is a short loop of its own, with
// branches that are easy to predict, and the processor fetches for many lines at once.
import ./areas { Area }
import ./atlas { nowhere }
import ./directory { Directory, Reading }
import ./scan { Line }

// This many lines and their scratch space fit in the nearest cache.
pub const handful = 128

pub simd fn place(lines: [Line], buffer: [u8], directory: Directory, edit readings: [Reading?]) {
  require lines.size <= handful, readings.size == handful

  // These list the entries that can only be full numbers, and those that might be local.
  var certain = [u8(0); handful], certain_count = 0, doubtful = [u8(0); handful], doubtful_count = 0
  var full_segments = [nowhere; handful]
  for at, line in lines {
    readings[at] = none
    found = line.entry else continue
    full_segments[at] = directory.full.find(0, found.number, found.size)
    directory.full.prefetch_items(full_segments[at])

    may_be_local = Int(directory.local.has_size(found.size))
    (certain[certain_count], doubtful[doubtful_count]) = (u8(at), u8(at))
    certain_count += 1 - may_be_local
    doubtful_count += may_be_local
  }

  var areas = [Area(0); handful], local_segments = [nowhere; handful]
  for k, at in doubtful[..doubtful_count] {
    line = lines[Int(at)]
    if line.entry is some(found) { areas[k] = found.area(buffer[line.start..], directory.areas) }
  }

  for k, at in doubtful[..doubtful_count] {
    found = lines[Int(at)].entry else continue
    local_segments[k] = directory.local.find(areas[k], found.number, found.size)
    directory.local.prefetch_items(local_segments[k])
  }

  for at in certain[..certain_count] {
    found = lines[Int(at)].entry else continue
    readings[Int(at)] = directory.place(full_segments[Int(at)], nowhere, found.recorded)
    if readings[Int(at)] is some(reading) { directory.routes.prefetch(reading.route) }
  }

  for k, at in doubtful[..doubtful_count] {
    found = lines[Int(at)].entry else continue
    readings[Int(at)] = directory.place(full_segments[Int(at)], local_segments[k], found.recorded)
    if readings[Int(at)] is some(reading) { directory.routes.prefetch(reading.route) }
  }
}
