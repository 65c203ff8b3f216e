import random
import ./plan

// Area A has been moved twice, the second time back to its first numbers, and B once. With 13 free
// digits, the serials are hashed.
fn sample(free_digits: Int) -> Directory {
  lines = [
    "range A: 01 {"x".repeat(free_digits)}",
    "range B: 04 xxx",
    "2000-01-01 move 01 -> 02",
    "2001-01-01 move 02 -> 01",
    "2001-01-01 move 04 -> 03",
  ]

  Directory.new(plan.parse(lines.join("\n")), 20270101) catch _ { panic("the sample is safe") }
}

fn packed(found: [Sighting], first_line: Int, directory: Directory) -> Sightings {
  buckets = Buckets.new(directory)
  groups = found.map(item => buckets.group_of(u32(directory.route_of(item.serial)), item.serial))
  var ends = List.filled(buckets.group_count, u32(0))
  for group in groups { ends[group] += 1 }
  for group in 1..ends.size { ends[group] += ends[group - 1] }

  grouped = found.sorted_by(item => groups[Int(item.line)])
  var sightings = Sightings.new("list", first_line, found.size, buckets, ends)
  sightings.fill(grouped.size, at => grouped[at])
  sightings
}

// Enough numbers that some share a slot, and few enough that many are seen more than once.
test "clashes are found as by comparing every pair" (seed: u64, size: u8) {
  var rng = random.new(seed)
  directory = sample([1, 4, 13][rng.below(3)])
  total = directory.live_lines
  pool = List.filled_by(Int(size) + 1, _ => {
    reach = [total, min(total, 2000), total / 400][rng.below(3)]
    total - 1 - rng.below(reach)
  })

  var batches = List<Sightings>(), everyone = List<(Int, Origin)>()
  for batch in 0..3 {
    found = List.filled_by(size, line => {
      serial = pool[rng.below(pool.size)]
      age = rng.below(if directory.route_of(serial) == route_of_b(directory) { 2 } else { 3 })
      Sighting { serial, line: u32(line), age: u32(age) }
    })

    batches.push(packed(found, batch * 1000, directory))
    for item in found {
      route = directory.route_of(item.serial)
      was = directory.number_of(route, item.serial, item.age)
      origin = Origin { batch, line: batch * 1000 + item.line, was }
      everyone.push((directory.number_of(route, item.serial, 0), origin))
    }
  }

  expected = everyone.filter_map(((now, own)) => {
    (_, other) =
      try everyone.first_where(((theirs, origin)) => theirs == now and origin.was != own.was)
    Clash { number: now, own, other }
  })

  var clashes = List<Clash>(), scratch = Scratch.new()
  for bucket in 0..Buckets.new(directory).count {
    search(batches, bucket, directory, edit scratch, clash => clashes.push(clash))
  }

  expect clashes == expected.sorted_by(clash => clash.number)
}

// The shorter numbers come first.
fn route_of_b(directory: Directory) -> Int {
  if directory.live_lines < 2000 { 1 } else { 0 }
}
