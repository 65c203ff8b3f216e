import random
import ./fixtures { directory_for }

// Area A has been moved twice, the second time back to its first numbers, and B once. With 13 free
// digits, the serials are hashed.
fn sample(free_digits: Int) -> Directory {
  lines = [
    "range A: 01 {"x".repeat(free_digits)}",
    "range B: 04 xxx",
    "2000-01-01 move 01 -> 02",
    "2001-01-01 move 02 -> 01",
    "2001-01-01 move 04 -> 03",
  ]

  directory_for(lines.join("\n"))
}

fn packed(found: [Sighting], first_line: Int, directory: Directory) -> Sightings {
  buckets = Buckets.new(directory)
  groups = found.map(item => buckets.group_of(u32(directory.route_of(item.serial)), item.serial))
  var ends = List.filled(buckets.group_count, u32(0))
  for group in groups { ends[group] += 1 }
  for group in 1..ends.size { ends[group] += ends[group - 1] }

  grouped = found.sorted_by(item => groups[Int(item.line)])
  var sightings = Sightings.new("list", first_line, found.size, buckets, ends)
  sightings.fill(grouped.size, at => grouped[at])
  sightings
}

// One range that's moved between 0 and 1 once a year, from 1901.
fn restless(free_digits: Int, moves: Int) -> Directory {
  rules = List.filled_by(moves, at => "{1901 + at}-01-01 move {at % 2} -> {1 - at % 2}")
  text = "range A: 0 {"x".repeat(free_digits)}\n{rules.join("\n")}"
  directory_for(text, 99990101)
}

// The widths go from 1 bit to 71, with both 56 and 57 among them.
test "sightings of every width read back, with all of their bits set or clear" {
  directory = restless(each(0, 3, 13, 14), each(0, 1, 7, 8, 70, 4096))
  buckets = Buckets.new(directory)
  for line_bits in 1..=20 {
    line_count = (1 << line_bits) - 1
    highest = Sighting {
      serial: directory.live_lines - 1,
      line: u32(line_count - 1),
      age: u32(directory.highest_age),
    }

    lowest = Sighting { serial: 0, line: 0, age: 0 }
    put = List.filled_by(24, at => if at % 3 == 1 { lowest } else { highest })
    var sightings =
      Sightings.new("list", 5, line_count, buckets, List.filled(buckets.group_count, u32(0)))
    sightings.fill(put.size, at => put[at])
    for at, item in put {
      expect sightings.suspect(0, item.serial >> buckets.serial_bits, at)
        == Suspect { serial: item.serial, age: item.age, batch: 0, line: 5 + item.line }
    }
  }
}

// Enough numbers that some share a slot, and few enough that many are seen more than once.
test "clashes are found as by comparing every pair" (seed: u64, size: u8) {
  var rng = random.new(seed)
  directory = sample([1, 4, 13][rng.below(3)])
  total = directory.live_lines
  pool = List.filled_by(Int(size) + 1, _ => {
    reach = [total, min(total, 2000), total / 400][rng.below(3)]
    total - 1 - rng.below(reach)
  })

  var batches = List<Sightings>(), everyone = List<(Int, Origin)>()
  for batch in 0..3 {
    found = List.filled_by(size, line => {
      serial = pool[rng.below(pool.size)]
      age = rng.below(if directory.route_of(serial) == route_of_b(directory) { 2 } else { 3 })
      Sighting { serial, line: u32(line), age: u32(age) }
    })

    batches.push(packed(found, batch * 1000, directory))
    for item in found {
      route = directory.route_of(item.serial)
      was = directory.number_of(route, item.serial, item.age)
      origin = Origin { batch, line: batch * 1000 + item.line, was }
      everyone.push((directory.number_of(route, item.serial, 0), origin))
    }
  }

  expected = everyone.filter_map(((now, own)) => {
    (_, other) =
      try everyone.first_where(((theirs, origin)) => theirs == now and origin.was != own.was)
    Clash { number: now, own, other }
  })

  var clashes = List<Clash>(), scratch = Scratch.new()
  for bucket in 0..Buckets.new(directory).count {
    search(batches, bucket, directory, edit scratch, clash => clashes.push(clash))
  }

  expect clashes == expected.sorted_by(clash => clash.number)
}

// The shorter numbers come first.
fn route_of_b(directory: Directory) -> Int {
  if directory.live_lines < 2000 { 1 } else { 0 }
}
