// Finds the line that a number stood for on a given day, and the route to its current number. This
// file has the tables and their lookups, and each other job has a part of its own.
part directory/building, directory/judging, directory/guarantees, proofs/directory

import ./areas { Area, AreaTable, unknown_area }
import ./atlas { Atlas, Span, no_items }
import ./day { Day }
import ./affixes { Home }
import ./history { History }
import ./lineage { Lineage, Period }
import ./notation { Notation, Notations }
import ./number { Block, Number, SmallCount, digits_in, spelling, tail_of }
import ./overlay { Overlay }
import ./plan { Country, Plan, max_pattern_size }
import ./rulings { follows }
import ./shuffle { DigitRow, Shuffle }

// All the rules that a run of lines has been through, folded into one.
pub data Route {
  // No rule has touched a number's last `tail` digits. Adding `shift` to those gives the line's
  // serial, which is its position among all live lines by current number.
  shift: Int where -(1 << 56) <= it <= 1 << 56,
  tail: SmallCount,
  // The size of the numbers that its shuffle writes.
  size: u8 where it <= max_pattern_size,
  // The date of the last of those rules as YYYY-MM-DD.
  changed_on: [u8; day.text_size],
}

// Takes any full or local number that one of the route's lines has had.
pub inline fn Route.serial_of(self, digits: Number) -> Int {
  number.last_digits(digits, @tail) + @shift
}

// What a route's lines have been. This is kept apart, since only the report needs it.
data Past { first_serial: Int, retired_on: Day?, first_period: Size }

// One way to read a block of full or local numbers, which holds from `since` up to, but not
// including, `until`. The lines have been changed `age` times since then.
pub data Reading { since: Day, until: Day, route: u32, age: u32 }

pub fn Reading.holds_on(self, when: u32) -> Bool { @since <= when < @until }

// Digits that an entry may stand for, and their readings as a full number or as a local one.
pub data Candidate { digits: Number, span: Span }

pub const no_candidate = Candidate { digits: 1, span: no_items }

// An international number has up to this many.
pub type Candidates = [Candidate; 4]

// An entry with no known area can only be a full number, so this is also that area's overlay.
pub const full_numbers: Area = unknown_area

pub type Directory {
  pub readonly today: Day,
  pub readonly home: Home?,
  // The live routes come first, in the order of their current numbers.
  pub readonly routes: List<Route>,
  pub readonly shuffles: List<Shuffle>,
  pub readonly live_routes: Size,
  pub readonly live_lines: Int,
  pub readonly highest_age: Int,
  pasts: List<Past>,
  // Each route's first number in each of its periods, from the latest back.
  first_numbers: List<Int>,
  // The atlas's spans are in this list. It begins with those periods, in the same order.
  pub readonly readings: List<Reading>,
  // After the `full_numbers`, this has an overlay of each area's local numbers, under its name and
  // again under each code that it has had.
  pub readonly atlas: Atlas,
  // Bit n is set if any of those numbers has n digits.
  pub readonly full_sizes: u32,
  pub readonly local_sizes: u32,
  pub readonly areas: AreaTable,
  pub readonly plan: ProofOnly<Plan>,
  pub readonly dialled_country: ProofOnly<Country?>,
  // The lines that each route stands for.
  stories: ProofOnly<List<Story>>,
} where routes.size <= u32.max_value()  // That leaves a u32 to stand for no route.
  // The live routes are just those whose lines weren't retired.
  claim @live_routes <= @pasts.size == @routes.size
  claim every route, past in @pasts { (route < @live_routes) == (past.retired_on is none) }
  // Each route and reading is right for its lines, and they've had just the changes up to today.
  claim are_routes_of(@stories, @routes, @shuffles, @pasts, @first_numbers)
  claim are_readings_of(@stories, @readings, @highest_age)
  claim every story in @stories { follows(story.lines, @plan, @today) }
  claim every story in @stories { story.has_notation_for(@dialled_country) }

// A route's lines, and how their numbers are written.
data Story { lines: Lineage, notation: Notation }

pub inline fn Directory.readings_in(self, span: Span) -> [Reading] {
  @readings[Int(span.first)..Int(span.first) + span.count]
}

pub fn Directory.retired_on(self, reading: Reading) -> Day? {
  @pasts[Int(reading.route)].retired_on
}

// Returns the live route that has a serial. It's quickest if that's the route `from`, which can't
// be a later one.
pub fn Directory.route_of(self, serial: Int, from: Int = 0) -> Int {
  later = @pasts[from + 1..@live_routes]
  if later.is_empty() or later[0].first_serial > serial { return from }
  from + later.partition_point(past => past.first_serial <= serial)
}

// Returns the full number that an entry's digits stood for, if they're read that way.
pub fn Directory.meaning(self, digits: Number, reading: Reading) -> Number {
  @number_of(reading.route, @routes[Int(reading.route)].serial_of(digits), reading.age)
}

// Returns the full number that a line had `age` changes ago.
pub fn Directory.number_of(self, route: Int, serial: Int, age: Int) -> Number {
  past = @pasts[route]
  @first_numbers[past.first_period + age] + (serial - past.first_serial)
}

pub inline fn Directory.each_reading(self, candidates: Candidates, visit: fn(Number, Reading)) {
  for candidate in candidates {
    for reading in @readings_in(candidate.span) { visit(candidate.digits, reading) }
  }
}
