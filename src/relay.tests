import cores

locked port Squares = Relay<Int, Int>

// The source is how many jobs are left.
fn count_down(edit left: Int, edit _bench: Int) -> Int? {
  if left == 0 { return none }
  left -= 1
  left
}

// The jobs take different times, so they finish out of order.
fn square(job: Int, edit _bench: Int, _spare: Int?) -> Int {
  _ = tasks.sleep(Duration.from_ms(job * 7 % 5))
  job * job
}

data Full {}

// Leads two sources in turn, and fails after `room` results.
fn lead_twice(room: Int) {
  var bench = 0, collected = List<Int>()
  for count in [9, 0, 3] {
    spent = lead(Squares, count, edit bench, count_down, square, (edit result) => {
      if collected.size == room { fail Full {} }
      collected.push(result)
    })

    expect spent == 0
  }

  expect collected == [64, 49, 36, 25, 16, 9, 4, 1, 0, 4, 1, 0]
  Squares.close()
}

fn run(core_count: Int, window: Size, room: Int) {
  with Squares = new(window) {
    cores.each(core_count, core => {
      var bench = 0
      if core == 0 { lead_twice(room) } else { help(Squares, edit bench, count_down, square) }
    })
  }
}

test "the leader gets every result once, in order, however the cores take turns" {
  (core_count, window) = each((1, 1), (3, 1), (3, 2), (4, 8))
  simulate(() => run(core_count, window, 99))
}

test "the helpers stop when the leader fails" {
  simulate(() => { expect run(3, 2, 4) fails Full {} })
}
