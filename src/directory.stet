// Finds the line that a number stood for on a given day, and the route to its current number.
import ./areas { Area, AreaTable }
import ./atlas { Atlas }
import ./day { Day }
import ./history
import ./lineage { Lineage, Period }
import ./number { Block, Number }
import ./overlay { Overlay }
import ./plan { Plan, Style }
import ./shuffle { Shuffle }

// All the rules that one period's numbers have been through since, folded into one.
pub data Route {
  shuffle: Shuffle,
  // What it adds to a full number.
  shift: Int,
  // The date of the last of those rules as YYYY-MM-DD, or none if there was none.
  changed_on: [u8; day.text_size]?,
  retired_on: Day?,
}

// One way to read a block of full or local numbers, which holds from `since` up to, but not
// including, `until`. Adding `shift` to such a number gives the line's current one.
pub data Reading { since: Day, until: Day, route: u32, shift: Int }

pub fn Reading.holds_on(self, when: Day) -> Bool { @since <= when < @until }

pub type Directory {
  pub readonly today: Day,
  pub readonly routes: List<Route>,
  // This has just one overlay.
  full: Atlas<Reading>,
  // Each area's local numbers, under its name and again under each code that it has had.
  pub readonly local: Atlas<Reading>,
  pub readonly areas: AreaTable,
}

// Makes the directory for `today`, which leaves out the plan's later changes.
pub fn Directory.new(plan: Plan, today: Day) -> Directory {
  styles = Overlay.of(List.filled_by(plan.styles.size, at => {
    (number.block(plan.styles[at].prefix, plan.styles[at].size), at)
  }))

  replayed = history.replay(plan, today)
  var draft = Draft {}
  for whole in replayed.live + replayed.retired {
    lineage.carve(whole, styles, (take lines, matching) => {
      style = matching.map(at => plan.styles[at]).max_by(style => style.prefix.size)
      draft.add(lines, style?.pattern else default_pattern(lines.latest))
    })
  }

  var local: List<Overlay<Reading>> = [Overlay.of([])]
  for _, layers in draft.local { local.push(Overlay.of(layers)) }
  areas = AreaTable.new(draft.local.keys())
  full = Atlas.of([Overlay.of(draft.full)])
  Directory { today, routes: draft.routes, full, local: Atlas.of(local), areas }
}

pub fn Directory.route(self, reading: Reading) -> read Route { @routes[Int(reading.route)] }

// Visits every way that `digits` has ever been read, as a full number or as a local one in `area`.
pub inline fn Directory.each_reading(self, digits: Number, area: Area, visit: fn(Reading)) {
  for reading in @full.at(0, digits) { visit(reading) }
  for reading in @local.at(area, digits) { visit(reading) }
}

// Returns the reading that held on the day `recorded`, if just one did.
pub fn Directory.place(self, digits: Number, area: Area, recorded: Day) -> Reading? {
  only_reading(@full.at(0, digits), @local.at(area, digits), recorded)
}

fn only_reading(full: [Reading], local: [Reading], when: Day) -> Reading? {
  // Nothing is guessed, and nothing that's clear is turned away.
  claim (result is not none) == (count_on(full, when) + count_on(local, when) == 1)

  // A number is never read as it was before a change that had already been made, or as it would be
  // after one that hadn't.
  claim if result is some(chosen) { chosen.since <= when < chosen.until }
  claim if result is some(chosen) { full.has(chosen) or local.has(chosen) }

  var found: Reading? = none, count = 0
  for reading in full {
    if reading.holds_on(when) { (found, count) = (reading, count + 1) }
  }

  for reading in local {
    if reading.holds_on(when) { (found, count) = (reading, count + 1) }
  }

  if count == 1 { found } else { none }
}

spec fn count_on(readings: [Reading], when: Day) -> Int {
  readings.count(reading => reading.since <= when and when < reading.until)
}

type Draft {
  routes: List<Route> = [],
  full: List<(Block, Reading)> = [],
  local: Map<Text, List<(Block, Reading)>> = Map(),
}

fn Draft.add(edit self, lines: Lineage, pattern: Str) {
  latest = lines.latest
  head = number.digits_of(latest.block.start)[..latest.size - lines.tail]
  shuffle = Shuffle.new(pattern, head, lines.tail)
  retired_on: Day? = if lines.is_retired() { latest.until } else { none }
  date = day.bytes(latest.since)
  for period in lines.past { @add_period(lines, period, shuffle, date, retired_on) }
  @add_period(lines, latest, shuffle, none, retired_on)
}

fn Draft.add_period(
  edit self,
  lines: Lineage,
  period: Period,
  shuffle: Shuffle,
  changed_on: [u8; day.text_size]?,
  retired_on: Day?,
) {
  shift = lines.latest.block.start - period.block.start
  full = Reading { since: period.since, until: period.until, route: u32(@routes.size), shift }
  @routes.push(Route { shuffle, shift, changed_on, retired_on })
  @full.push((period.block, full))

  digits = number.digits_of(period.block.start)
  code_value = period.block.start - number.of(digits[period.code_size..])
  local = (period.block.shifted(-code_value), Reading { ..full, shift: shift + code_value })
  @local.get_or_insert(lines.area, []).push(local)
  @local.get_or_insert(digits[..period.code_size], []).push(local)
}

// A number that has no style is written as its area code, a space and the rest.
fn default_pattern(period: Period) -> Text {
  "{"x".repeat(period.code_size)} {"x".repeat(period.size - period.code_size)}".trim_end()
}
