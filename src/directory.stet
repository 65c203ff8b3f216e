// Finds the line that a number stood for on a given day, and the route to its current number.
part proofs/directory

import ./areas { Area, AreaTable, unknown_area }
import ./atlas { Atlas, Span, no_items }
import ./day { Day }
import ./dialing { Home }
import ./history { History }
import ./lineage { Lineage, Period }
import ./notation { Notation, Notations }
import ./number { Block, Number, SmallCount, digits_in, spelling, tail_of }
import ./overlay { Overlay }
import ./plan { Country, Plan, max_pattern_size }
import ./rulings { follows }
import ./shuffle { DigitRow, Shuffle }

// All the rules that a run of lines has been through, folded into one.
pub data Route {
  // No rule has touched a number's last `tail` digits. Adding `shift` to those gives the line's
  // serial, which is its position among all live lines by current number.
  shift: Int where -(1 << 56) <= it <= 1 << 56,
  tail: SmallCount,
  // The size of the numbers that its shuffle writes.
  size: u8 where it <= max_pattern_size,
  // The date of the last of those rules as YYYY-MM-DD.
  changed_on: [u8; day.text_size],
}

// Takes any full or local number that one of the route's lines has had.
pub inline fn Route.serial_of(self, digits: Number) -> Int {
  number.last_digits(digits, @tail) + @shift
}

// What a route's lines have been. This is kept apart, since only the report needs it.
data Past { first_serial: Int, retired_on: Day?, first_period: Size }

// One way to read a block of full or local numbers, which holds from `since` up to, but not
// including, `until`. The lines have been changed `age` times since then.
pub data Reading { since: Day, until: Day, route: u32, age: u32 }

pub fn Reading.holds_on(self, when: u32) -> Bool { @since <= when < @until }

// Digits that an entry may stand for, and their readings as a full number or as a local one.
pub data Candidate { digits: Number, span: Span }

pub const no_candidate = Candidate { digits: 1, span: no_items }

// An international number has up to this many.
pub type Candidates = [Candidate; 4]

// An entry with no known area can only be a full number, so this is also that area's overlay.
pub const full_numbers: Area = unknown_area

pub type Directory {
  pub readonly today: Day,
  pub readonly country: Home?,
  // The live routes come first, in the order of their current numbers.
  pub readonly routes: List<Route>,
  pub readonly shuffles: List<Shuffle>,
  pub readonly live_routes: Size,
  pub readonly live_lines: Int,
  pub readonly highest_age: Int,
  pasts: List<Past>,
  // Each route's first number in each of its periods, from the latest back.
  first_numbers: List<Int>,
  // The atlas's spans are in this list. It begins with those periods, in the same order.
  pub readonly readings: List<Reading>,
  // After the `full_numbers`, this has an overlay of each area's local numbers, under its name and
  // again under each code that it has had.
  pub readonly atlas: Atlas,
  // Bit n is set if any of those numbers has n digits.
  pub readonly full_sizes: u32,
  pub readonly local_sizes: u32,
  pub readonly areas: AreaTable,
  pub readonly plan: ProofOnly<Plan>,
  pub readonly abroad: ProofOnly<Country?>,
  // The lines that each route stands for.
  stories: ProofOnly<List<Story>>,
} where routes.size <= u32.max_value()  // That leaves a u32 to stand for no route.
  // The live routes are just those whose lines weren't retired.
  claim @live_routes <= @pasts.size == @routes.size
  claim every route, past in @pasts { (route < @live_routes) == (past.retired_on is none) }
  // Each route and reading is right for its lines, and they've had just the changes up to today.
  claim are_routes_of(@stories, @routes, @shuffles, @pasts, @first_numbers)
  claim are_readings_of(@stories, @readings, @highest_age)
  claim every story in @stories { follows(story.lines, @plan, @today) }
  claim every story in @stories { story.has_notation_for(@abroad) }

// A route's lines, and how their numbers are written.
data Story { lines: Lineage, notation: Notation }

// Makes the directory for `today`, which leaves out the plan's later changes. If it's given the
// plan's country as `abroad`, it writes numbers as they're dialled from other countries.
pub fn Directory.new(plan: Plan, today: Day, abroad: Country? = none) -> Directory {
  claim if succeeds {
    result.today == today and result.plan == plan and result.abroad == abroad
  }

  Directory.of(plan, history.replay(plan, today), today, abroad)
}

// Takes the plan's history up to `today`.
pub fn Directory.of(
  plan: Plan,
  replayed: History,
  today: Day,
  abroad: Country? = none,
) -> Directory {
  proved require replayed.follows(plan, today)
  claim result.today == today and result.plan == plan and result.abroad == abroad

  notations = Notations.new(plan.styles, abroad)
  var draft = Draft {}
  for whole in replayed.live { draft.add_parts(whole, plan, notations, today) }

  live_routes = draft.routes.size
  for whole in replayed.retired { draft.add_parts(whole, plan, notations, today) }

  var overlays: List<Overlay<u32>> = [Overlay.of(draft.full)]
  for _, layers in draft.local { overlays.push(Overlay.of(layers)) }
  atlas = Atlas.of(overlays, periods => {
    invariant are_readings_of(draft.stories, draft.readings, draft.highest_age)

    span_of(periods, edit draft.readings)
  })

  Directory {
    today,
    country: plan.country.map(Home.of),
    routes: draft.routes,
    shuffles: draft.shuffles,
    live_routes,
    live_lines: draft.live_lines,
    highest_age: draft.highest_age,
    pasts: draft.pasts,
    first_numbers: draft.first_numbers,
    readings: draft.readings,
    atlas,
    full_sizes: draft.full_sizes,
    local_sizes: draft.local_sizes & ~1,  // A size of 0 is for a line that can't be read.
    areas: AreaTable.new(draft.local.keys(), plan.ranges.map(range => range.name)),
    plan: proof_only(plan),
    abroad: proof_only(abroad),
    stories: draft.stories,
  }
}

// A segment usually has one period, or a few of one route. Any other has its readings copied.
fn span_of(periods: [u32], edit readings: List<Reading>) -> Span {
  first = periods.first() else return no_items
  count = u32(periods.size)
  if periods[periods.size - 1] - first == count - 1 { return Span { first, count } }

  for period in periods { readings.push(readings[Int(period)]) }
  Span { first: u32(readings.size) - count, count }
}

pub inline fn Directory.readings_in(self, span: Span) -> [Reading] {
  @readings[Int(span.first)..Int(span.first) + span.count]
}

pub fn Directory.retired_on(self, reading: Reading) -> Day? {
  @pasts[Int(reading.route)].retired_on
}

// Returns the live route that has a serial. It's quickest if that's the route `from`, which can't
// be a later one.
pub fn Directory.route_of(self, serial: Int, from: Int = 0) -> Int {
  later = @pasts[from + 1..@live_routes]
  if later.is_empty() or later[0].first_serial > serial { return from }
  from + later.partition_point(past => past.first_serial <= serial)
}

// Returns the full number that an entry's digits stood for, if they're read that way.
pub fn Directory.meaning(self, digits: Number, reading: Reading) -> Number {
  @number_of(reading.route, @routes[Int(reading.route)].serial_of(digits), reading.age)
}

// Returns the full number that a line had `age` changes ago.
pub fn Directory.number_of(self, route: Int, serial: Int, age: Int) -> Number {
  past = @pasts[route]
  @first_numbers[past.first_period + age] + (serial - past.first_serial)
}

pub inline fn Directory.each_reading(self, candidates: Candidates, visit: fn(Number, Reading)) {
  for candidate in candidates {
    for reading in @readings_in(candidate.span) { visit(candidate.digits, reading) }
  }
}

// Takes the readings of an entry's digits, as a full number and as a local one. Returns none if
// the entry has to be reported instead.
pub inline fn Directory.place(self, full: Span, local: Span, recorded: u32) -> Reading? {
  claim result == @verdict(full, local, recorded)

  // A retired line's number may be someone else's by now.
  claim if result is some(chosen) { @retired_on(chosen) is none }
  claim if result is some(chosen) { chosen.since <= recorded < chosen.until }

  reading = try only_reading(@readings_in(full), @readings_in(local), recorded)
  if @allows(reading, recorded) { reading } else { none }
}

// An entry is rewritten if just one reading of its digits held on the day that it was recorded,
// that day has come, and the line hasn't been retired.
pub spec fn Directory.verdict(self, full: Span, local: Span, recorded: u32) -> Reading? {
  held = (@spanned(full) + @spanned(local)).filter(
    reading => reading.since <= recorded and recorded < reading.until
  )
  if held.size != 1 or recorded > @today { return none }

  past = try @pasts.get(held[0].route)
  if past.retired_on is none { held[0] } else { none }
}

spec fn Directory.spanned(self, span: Span) -> [Reading] {
  end = Int(span.first) + span.count
  if end <= @readings.size { @readings[span.first..end] } else { [] }
}

// The digits that an entry stands for, and how they're read.
pub data Choice { digits: Number, reading: Reading }

// Does for an international number what `place` does for a national one. Two of its candidates may
// be one line, if the trunk prefix ends with the exit prefix and the country code.
pub inline fn Directory.choose(self, candidates: Candidates, recorded: u32) -> Choice? {
  claim @is_verdict(candidates, recorded, result)

  var found: Choice? = none
  for done, candidate in candidates {
    invariant if found is some(first) { @is_held(first, candidates, recorded) }

    readings = @readings_in(candidate.span)
    for at, reading in readings {
      invariant every k in 0..done {
        @are_all(found, candidates[k].digits, @spanned(candidates[k].span), recorded)
      }

      invariant @are_all(found, candidate.digits, readings[..at], recorded)

      if not reading.holds_on(recorded) { continue }

      choice = Choice { digits: candidate.digits, reading }
      if found is some(first) {
        if not @is_one_line(first, choice) { return none }
      } else {
        found = choice
      }
    }
  }

  chosen = try found
  if @allows(chosen.reading, recorded) { chosen } else { none }
}

// A retired line has no serial of its own, so this compares the routes too.
fn Directory.is_one_line(self, a: Choice, b: Choice) -> Bool {
  claim result == @are_one_line(a, b)

  route = @routes[Int(a.reading.route)]
  a.reading.route == b.reading.route and route.serial_of(a.digits) == route.serial_of(b.digits)
}

// An international entry is rewritten if a reading of its candidates held on the day that it was
// recorded, all that did are one line, that day has come, and the line hasn't been retired.
pub spec fn Directory.is_verdict(
  self,
  candidates: Candidates,
  recorded: u32,
  verdict: Choice?,
) -> Bool {
  if verdict is some(chosen) { return @is_clear(chosen, candidates, recorded) }
  every choice: Choice { not @is_clear(choice, candidates, recorded) }
}

spec fn Directory.is_clear(self, choice: Choice, candidates: Candidates, recorded: u32) -> Bool {
  @is_held(choice, candidates, recorded)
    and (every candidate in candidates {
      @are_all(choice, candidate.digits, @spanned(candidate.span), recorded)
    })
    and recorded <= @today
    and @pasts.get(choice.reading.route) is some(past)
    and past.retired_on is none
}

spec fn Directory.is_held(self, choice: Choice, candidates: Candidates, recorded: u32) -> Bool {
  choice.reading.since <= recorded < choice.reading.until and any candidate in candidates {
    candidate.digits == choice.digits and @spanned(candidate.span).has(choice.reading)
  }
}

// Whether each of the readings that held on a day makes the digits the chosen line.
spec fn Directory.are_all(
  self,
  choice: Choice?,
  digits: Number,
  readings: [Reading],
  when: u32,
) -> Bool {
  every reading in readings {
    if reading.since <= when < reading.until {
      choice is some(chosen) and @are_one_line(chosen, Choice { digits, reading })
    }
  }
}

spec fn Directory.are_one_line(self, a: Choice, b: Choice) -> Bool {
  route = @routes.get(a.reading.route) else return false
  a.reading.route == b.reading.route
    and tail_of(a.digits, route.tail) == tail_of(b.digits, route.tail)
}

// Whether an entry can be rewritten, if this is its only reading on its day.
pub inline fn Directory.allows(self, reading: Reading, recorded: u32) -> Bool {
  claim if result {
    reading.since <= recorded < reading.until and reading.route < @live_routes
  }

  (reading.since <= recorded)
    & (recorded < reading.until)
    & (recorded <= @today)
    & (reading.route < @live_routes)
}

// Returns the reading that held on the day `when`, if just one did.
inline fn only_reading(full: [Reading], local: [Reading], when: u32) -> Reading? {
  // Nothing is guessed, and nothing that's clear is turned away.
  claim (result is not none) == (count_on(full, when) + count_on(local, when) == 1)

  // A number is never read as it was before a change that had already been made, or as it would be
  // after one that hadn't.
  claim if result is some(chosen) { chosen.since <= when < chosen.until }
  claim if result is some(chosen) { full.has(chosen) or local.has(chosen) }

  var found: Reading? = none, count = 0
  for reading in full {
    if reading.holds_on(when) { (found, count) = (reading, count + 1) }
  }

  for reading in local {
    if reading.holds_on(when) { (found, count) = (reading, count + 1) }
  }

  if count == 1 { found } else { none }
}

spec fn count_on(readings: [Reading], when: u32) -> Int {
  readings.count(reading => reading.since <= when and when < reading.until)
}

type Draft {
  routes: List<Route> = [],
  shuffles: List<Shuffle> = [],
  live_lines: Int = 0,
  highest_age: Int = 0,
  pasts: List<Past> = [],
  first_numbers: List<Int> = [],
  readings: List<Reading> = [],
  full_sizes: u32 = 0,
  local_sizes: u32 = 0,
  // Each block has the position of its period's reading.
  full: List<(Block, u32)> = [],
  local: Map<Text, List<(Block, u32)>> = Map(),
  stories: ProofOnly<List<Story>> = proof_only([]),
}

// Adds a route for each part of `whole` that has a notation of its own.
fn Draft.add_parts(edit self, whole: Lineage, plan: Plan, notations: Notations, today: Day) {
  proved require @is_sound(plan, today, notations.abroad) and follows(whole, plan, today)
  claim @is_sound(plan, today, notations.abroad) and (old @pasts).is_prefix_of(@pasts)
  claim every route in old @pasts.size..@pasts.size {
    (@pasts[route].retired_on is not none) == whole.is_retired()
  }

  for lines in lineage.carve(whole, notations.overlay) {
    proof rulings.part_follows(lines, whole, plan, today)
    @add(lines, notations.of(lines))
  }
}

fn Draft.add(edit self, lines: Lineage, written: Notation) {
  proved require @is_consistent()
  claim @is_consistent() and @stories == old @stories + [Story { lines, notation: written }]
  claim (old @pasts).is_prefix_of(@pasts)

  latest = lines.latest
  @stories = proof_only(@stories + [Story { lines, notation: written }])
  @highest_age = max(@highest_age, lines.past.size)
  retired_on: Day? = if lines.is_retired() { latest.until } else { none }
  @pasts.push(Past { first_serial: @live_lines, retired_on, first_period: @first_numbers.size })
  @add_period(lines.area, latest, 0)
  for at, period in reverse lines.past {
    invariant are_readings_of(@stories, @readings, @highest_age)
    invariant (old @first_numbers).is_prefix_of(@first_numbers)
      and @first_numbers.size == old @first_numbers.size + lines.past.size - at + 1
    invariant every age in 0..lines.past.size - at + 1 {
      @first_numbers[old @first_numbers.size + age] == lines.period(age).block.start
    }

    @add_period(lines.area, period, lines.past.size - at)
  }

  proof lineage.splits_at_tail(lines, 0, latest.block.start)
  head = number.digits_of(latest.block.start)[..latest.size - lines.tail]
  @shuffles.push(written.shuffle(head, lines.tail))
  @routes.push(Route {
    shift: @live_lines - number.last_digits(latest.block.start, lines.tail),
    tail: u8(lines.tail),
    size: u8(written.size(latest.size)),
    changed_on: day.bytes(latest.since),
  })

  if retired_on is none { @live_lines += latest.block.end - latest.block.start }
}

fn Draft.add_period(edit self, area: Str, period: Period, age: Int) {
  position = u32(@readings.size)
  route = u32(@routes.size)
  @readings.push(Reading { since: period.since, until: period.until, route, age: u32(age) })
  @first_numbers.push(period.block.start)
  @full.push((period.block, position))
  @full_sizes |= u32(1) << period.size
  @local_sizes |= u32(1) << (period.size - period.code_size)

  digits = number.digits_of(period.block.start)
  code_value = period.block.start - number.of(digits[period.code_size..])
  local = (period.block.shifted(-code_value), position)
  @local.get_or_insert(area, []).push(local)
  @local.get_or_insert(digits[..period.code_size], []).push(local)
}

// Rules 1 and 3. Say that an entry has the number `was`, in full or without its code, and that it's
// given a reading whose lines had that number. Then the route's one shuffle writes that line's
// latest number, and nothing past the route's size. For a dialler, the trunk prefix gives way to a
// `+` and the country code. Otherwise the number is in its style, with every digit.
pub proof fn writes_latest_number(
  directory: Directory,
  reading: Reading,
  was: Number,
  digits: [u8],
  row: DigitRow,
) {
  require directory.readings.has(reading)

  (story, route) = (directory.stories[reading.route], directory.routes[reading.route])
  period = story.lines.period(reading.age)
  now = spelling(was + (story.lines.latest.block.start - period.block.start))
  text = directory.shuffles[reading.route].apply(row)

  require period.block.has(was), shuffle.is_row_of(row, digits)
  require digits == spelling(was) or digits == spelling(was)[period.code_size..]

  claim if directory.abroad is some(country) and country.trunk.bytes.is_prefix_of(now) {
    text[..route.size] == "+".bytes + country.code.bytes + now[country.trunk.size..]
  } else {
    story.notation is :styled(pattern)
      and text[..route.size] == shuffle.styled(pattern, now)
      and digits_in(text[..route.size]) == now
  }

  claim every at in 0..max_pattern_size { (text[at] != 0) == (at < route.size) }

  lineage.splits_at_tail(story.lines, reading.age, was)
  prove digits[digits.size - route.tail..] == spelling(was)[period.size - route.tail..]
  prove story.notation.suits(now, directory.abroad)
  (made, head) = (directory.shuffles[reading.route], story.lines.head())
  match story.notation {
    :styled(pattern) => {
      shuffle.writes_in_style(made, pattern, head, route.tail, row, digits)
      shuffle.style_keeps_digits(pattern, now)
    }
    :dialled(country) => notation.writes_dialled(country, made, head, route.tail, row, digits)
  }
}

// Rule 7. An entry that's rewritten gets the date of its line's last change, if it has had one
// since it was recorded. On that date it can only be read as the number that it now has, or else
// reported, provided that this reading is among those that are found for it.
pub proof fn never_changes_twice(
  directory: Directory,
  first: Reading,
  recorded: u32,
  again: Reading,
  full: Span,
  local: Span,
) {
  require directory.readings.has(first),
    directory.allows(first, recorded),
    directory.today < day.end_of_time
  require (directory.spanned(full) + directory.spanned(local)).has(again),
    again.route == first.route,
    again.age == 0

  last_change = directory.stories[first.route].lines.latest.since
  dated = if first.age == 0 { recorded } else { last_change }
  claim directory.routes[first.route].changed_on == day.bytes(last_change)
  claim if directory.verdict(full, local, dated) is some(chosen) { chosen == again }
}

// Rule 6. However an entry gives a line's number, and from whichever date, it has that line's
// serial, and the report gets back the number that it stood for.
pub proof fn has_its_lines_serial(
  directory: Directory,
  reading: Reading,
  was: Number,
  given: Number,
) {
  require directory.readings.has(reading)

  lines = directory.stories[reading.route].lines
  period = lines.period(reading.age)

  require period.block.has(was)
  require spelling(given) == spelling(was) or spelling(given) == spelling(was)[period.code_size..]

  claim directory.routes[reading.route].serial_of(given)
    == directory.pasts[reading.route].first_serial + (was - period.block.start)
  claim if directory.meaning(given, reading) returns meant { meant == was }

  lineage.splits_at_tail(lines, reading.age, was)
  number.same_last_digits(given, was, lines.tail)
}
