import random
import ./shuffle { Shuffle }

// Enough numbers that some share a slot, and few enough that many are seen more than once.
test "clashes are found as by comparing every pair" (seed: u64, size: u8) {
  var rng = random.new(seed)
  shuffle = Shuffle.new("", "", 0)
  routes =
    [0, 0, 100, 200].map(shift => Route { shuffle, shift, changed_on: none, retired_on: none })
  pool = List.filled_by(Int(size) + 1, _ => rng.between(1000, 9999))
  var batches = List<Sightings>(), everyone = List<(Int, Origin)>()
  for batch in 0..3 {
    found = List.filled_by(size, line => {
      Sighting { number: pool[rng.below(pool.size)], route: u32(rng.below(4)), line: u32(line) }
    })

    batches.push(Sightings.new("list", batch * 1000, found))
    for item in found {
      was = item.number - routes[Int(item.route)].shift
      everyone.push((item.number, Origin { batch, line: batch * 1000 + item.line, was }))
    }
  }

  expected = everyone.filter_map(((now, own)) => {
    (_, other) =
      try everyone.first_where(((theirs, origin)) => theirs == now and origin.was != own.was)
    Clash { number: now, own, other }
  })

  expect find(batches, routes) == expected.sorted_by(clash => clash.number)
}
