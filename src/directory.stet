// Finds the line that a number stood for on a given day, and the route to its current number.
import ./areas { Area, AreaTable }
import ./atlas { Atlas }
import ./day { Day }
import ./history
import ./lineage { Lineage, Period }
import ./number { Block, Number }
import ./overlay { Overlay }
import ./plan { Plan, Style }
import ./shuffle { Shuffle }

// All the rules that a run of lines has been through, folded into one.
pub data Route {
  // The date of the last of those rules as YYYY-MM-DD.
  changed_on: [u8; day.text_size],
  // The size of the numbers that its shuffle writes.
  size: u8,
}

// What a route's lines have been. This is kept apart, since only the report needs it.
data Past { first_serial: Int, retired_on: Day?, first_period: Size }

// One way to read a block of full or local numbers, which holds from `since` up to, but not
// including, `until`. The lines have been changed `age` times since then. Adding `shift` to such a
// number gives its line's serial, which is its position among all live lines by current number.
pub data Reading { since: Day, until: Day, route: u32, age: u32, shift: Int }

pub fn Reading.holds_on(self, when: Day) -> Bool { @since <= when < @until }

pub type Directory {
  pub readonly today: Day,
  // The live routes come first, in the order of their current numbers.
  pub readonly routes: List<Route>,
  pub readonly shuffles: List<Shuffle>,
  pub readonly live_routes: Size,
  pub readonly live_lines: Int,
  pub readonly highest_age: Int,
  pasts: List<Past>,
  // Each route's first number in each of its periods, from the latest back.
  first_numbers: List<Int>,
  // This has just one overlay.
  pub readonly full: Atlas<Reading>,
  // Each area's local numbers, under its name and again under each code that it has had.
  pub readonly local: Atlas<Reading>,
  pub readonly areas: AreaTable,
}

// Makes the directory for `today`, which leaves out the plan's later changes.
pub fn Directory.new(plan: Plan, today: Day) -> Directory {
  styles = Overlay.of(List.filled_by(plan.styles.size, at => {
    (number.block(plan.styles[at].prefix, plan.styles[at].size), at)
  }))

  replayed = history.replay(plan, today)
  var draft = Draft {}
  for whole in replayed.live + replayed.retired {
    lineage.carve(whole, styles, (take lines, matching) => {
      style = matching.map(at => plan.styles[at]).max_by(style => style.prefix.size)
      draft.add(lines, style?.pattern else default_pattern(lines.latest))
    })
  }

  var local: List<Overlay<Reading>> = [Overlay.of([])]
  for _, layers in draft.local { local.push(Overlay.of(layers)) }
  Directory {
    today,
    routes: draft.routes,
    shuffles: draft.shuffles,
    live_routes: draft.pasts.count(past => past.retired_on is none),
    live_lines: draft.live_lines,
    highest_age: draft.highest_age,
    pasts: draft.pasts,
    first_numbers: draft.first_numbers,
    full: Atlas.of([Overlay.of(draft.full)]),
    local: Atlas.of(local),
    areas: AreaTable.new(draft.local.keys()),
  }
}

pub fn Directory.retired_on(self, reading: Reading) -> Day? {
  @pasts[Int(reading.route)].retired_on
}

// Returns the live route that has a serial.
pub fn Directory.route_of(self, serial: Int) -> Int {
  @pasts[..@live_routes].partition_point(past => past.first_serial <= serial) - 1
}

// Returns the full number that a line had `age` changes ago.
pub fn Directory.number_of(self, route: Int, serial: Int, age: Int) -> Number {
  past = @pasts[route]
  @first_numbers[past.first_period + age] + (serial - past.first_serial)
}

// Visits every way that `digits` has ever been read, as a full number or as a local one in `area`.
pub inline fn Directory.each_reading(self, digits: Number, area: Area, visit: fn(Reading)) {
  for reading in @full.at(0, digits) { visit(reading) }
  for reading in @local.at(area, digits) { visit(reading) }
}

// Takes the segments that an entry's digits are in, as a full number and as a local one. Returns
// none if the entry has to be reported instead.
pub inline fn Directory.place(self, full: u32, local: u32, recorded: Day) -> Reading? {
  // A retired line's number may be someone else's by now.
  claim if result is some(chosen) { chosen.route < @live_routes }
  claim if result is some(chosen) { chosen.since <= recorded < chosen.until }

  reading = try only_reading(@full.items_of(full), @local.items_of(local), recorded)
  if recorded <= @today and reading.route < @live_routes { reading } else { none }
}

// Returns the reading that held on the day `when`, if just one did.
inline fn only_reading(full: [Reading], local: [Reading], when: Day) -> Reading? {
  // Nothing is guessed, and nothing that's clear is turned away.
  claim (result is not none) == (count_on(full, when) + count_on(local, when) == 1)

  // A number is never read as it was before a change that had already been made, or as it would be
  // after one that hadn't.
  claim if result is some(chosen) { chosen.since <= when < chosen.until }
  claim if result is some(chosen) { full.has(chosen) or local.has(chosen) }

  var found: Reading? = none, count = 0
  for reading in full {
    if reading.holds_on(when) { (found, count) = (reading, count + 1) }
  }

  for reading in local {
    if reading.holds_on(when) { (found, count) = (reading, count + 1) }
  }

  if count == 1 { found } else { none }
}

spec fn count_on(readings: [Reading], when: Day) -> Int {
  readings.count(reading => reading.since <= when and when < reading.until)
}

type Draft {
  routes: List<Route> = [],
  shuffles: List<Shuffle> = [],
  live_lines: Int = 0,
  highest_age: Int = 0,
  pasts: List<Past> = [],
  first_numbers: List<Int> = [],
  full: List<(Block, Reading)> = [],
  local: Map<Text, List<(Block, Reading)>> = Map(),
}

fn Draft.add(edit self, lines: Lineage, pattern: Str) {
  latest = lines.latest
  retired_on: Day? = if lines.is_retired() { latest.until } else { none }
  @pasts.push(Past { first_serial: @live_lines, retired_on, first_period: @first_numbers.size })
  @add_period(lines.area, latest, 0)
  for at, period in reverse lines.past { @add_period(lines.area, period, lines.past.size - at) }

  head = number.digits_of(latest.block.start)[..latest.size - lines.tail]
  @shuffles.push(Shuffle.new(pattern, head, lines.tail))
  @routes.push(Route { changed_on: day.bytes(latest.since), size: u8(pattern.size) })
  @highest_age = max(@highest_age, lines.past.size)
  if retired_on is none { @live_lines += latest.block.end - latest.block.start }
}

fn Draft.add_period(edit self, area: Str, period: Period, age: Int) {
  shift = @live_lines - period.block.start
  route = u32(@routes.size)
  full = Reading { since: period.since, until: period.until, route, age: u32(age), shift }
  @first_numbers.push(period.block.start)
  @full.push((period.block, full))

  digits = number.digits_of(period.block.start)
  code_value = period.block.start - number.of(digits[period.code_size..])
  local = (period.block.shifted(-code_value), Reading { ..full, shift: shift + code_value })
  @local.get_or_insert(area, []).push(local)
  @local.get_or_insert(digits[..period.code_size], []).push(local)
}

// A number that has no style is written as its area code, a space and the rest.
fn default_pattern(period: Period) -> Text {
  "{"x".repeat(period.code_size)} {"x".repeat(period.size - period.code_size)}".trim_end()
}
