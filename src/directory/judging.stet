// Decides which reading an entry gets, if any. That has two shapes, for speed.
//
// A national number has one run of digits, and at most two spans of readings. `place` only has to
// count those that held, and `verdict` says what it does. An international number has several
// candidates, each with digits of its own. `choose` also has to tell whether two of them are one
// line, and `is_verdict` says what it does.
//
// `choose` could take national numbers too. But a list of local numbers whose area has been
// renumbered then takes about 5% longer, since every entry has several readings.
part of directory

// Takes the readings of an entry's digits, as a full number and as a local one. Returns none if
// the entry has to be reported instead.
pub inline fn Directory.place(self, full: Span, local: Span, recorded: u32) -> Reading? {
  claim result == @verdict(full, local, recorded)

  // A retired line's number may be someone else's by now, and so may a number from another date.
  // These follow from the claim above, but would still catch a slip that `verdict` shared.
  claim if result is some(chosen) { @retired_on(chosen) is none }
  claim if result is some(chosen) { chosen.since <= recorded < chosen.until }

  reading = try only_reading(@readings_in(full), @readings_in(local), recorded)
  if @allows(reading, recorded) { reading } else { none }
}

// An entry is rewritten if just one reading of its digits held on the day that it was recorded,
// that day has come, and the line hasn't been retired.
pub spec fn Directory.verdict(self, full: Span, local: Span, recorded: u32) -> Reading? {
  held = (@spanned(full) + @spanned(local)).filter(
    reading => reading.since <= recorded and recorded < reading.until
  )
  if held.size != 1 or recorded > @today { return none }

  past = try @pasts.get(held[0].route)
  if past.retired_on is none { held[0] } else { none }
}

spec fn Directory.spanned(self, span: Span) -> [Reading] {
  end = Int(span.first) + span.count
  if end <= @readings.size { @readings[span.first..end] } else { [] }
}

// The digits that an entry stands for, and how they're read.
pub data Choice { digits: Number, reading: Reading }

// Does for an international number what `place` does for a national one. Two of its candidates may
// be one line, if the trunk prefix ends with the exit prefix and the country code.
pub inline fn Directory.choose(self, candidates: Candidates, recorded: u32) -> Choice? {
  claim @is_verdict(candidates, recorded, result)

  var found: Choice? = none
  for done, candidate in candidates {
    invariant if found is some(first) { @is_held(first, candidates, recorded) }

    readings = @readings_in(candidate.span)
    for at, reading in readings {
      invariant every k in 0..done {
        @are_all(found, candidates[k].digits, @spanned(candidates[k].span), recorded)
      }

      invariant @are_all(found, candidate.digits, readings[..at], recorded)

      if not reading.holds_on(recorded) { continue }

      choice = Choice { digits: candidate.digits, reading }
      if found is some(first) {
        if not @is_one_line(first, choice) { return none }
      } else {
        found = choice
      }
    }
  }

  chosen = try found
  if @allows(chosen.reading, recorded) { chosen } else { none }
}

// A retired line has no serial of its own, so this compares the routes too.
fn Directory.is_one_line(self, a: Choice, b: Choice) -> Bool {
  claim result == @are_one_line(a, b)

  route = @routes[Int(a.reading.route)]
  a.reading.route == b.reading.route and route.serial_of(a.digits) == route.serial_of(b.digits)
}

// An international entry is rewritten if a reading of its candidates held on the day that it was
// recorded, all that did are one line, that day has come, and the line hasn't been retired.
pub spec fn Directory.is_verdict(
  self,
  candidates: Candidates,
  recorded: u32,
  verdict: Choice?,
) -> Bool {
  if verdict is some(chosen) { return @is_clear(chosen, candidates, recorded) }
  every choice: Choice { not @is_clear(choice, candidates, recorded) }
}

spec fn Directory.is_clear(self, choice: Choice, candidates: Candidates, recorded: u32) -> Bool {
  @is_held(choice, candidates, recorded)
    and (every candidate in candidates {
      @are_all(choice, candidate.digits, @spanned(candidate.span), recorded)
    })
    and recorded <= @today
    and @pasts.get(choice.reading.route) is some(past)
    and past.retired_on is none
}

spec fn Directory.is_held(self, choice: Choice, candidates: Candidates, recorded: u32) -> Bool {
  choice.reading.since <= recorded < choice.reading.until and any candidate in candidates {
    candidate.digits == choice.digits and @spanned(candidate.span).has(choice.reading)
  }
}

// Whether each of the readings that held on a day makes the digits the chosen line.
spec fn Directory.are_all(
  self,
  choice: Choice?,
  digits: Number,
  readings: [Reading],
  when: u32,
) -> Bool {
  every reading in readings {
    if reading.since <= when < reading.until {
      choice is some(chosen) and @are_one_line(chosen, Choice { digits, reading })
    }
  }
}

spec fn Directory.are_one_line(self, a: Choice, b: Choice) -> Bool {
  route = @routes.get(a.reading.route) else return false
  a.reading.route == b.reading.route
    and tail_of(a.digits, route.tail) == tail_of(b.digits, route.tail)
}

// Whether an entry can be rewritten, if this is its only reading on its day.
pub inline fn Directory.allows(self, reading: Reading, recorded: u32) -> Bool {
  claim if result {
    reading.since <= recorded < reading.until and reading.route < @live_routes
  }

  (reading.since <= recorded)
    & (recorded < reading.until)
    & (recorded <= @today)
    & (reading.route < @live_routes)
}

// Returns the reading that held on the day `when`, if just one did.
inline fn only_reading(full: [Reading], local: [Reading], when: u32) -> Reading? {
  // Nothing is guessed, and nothing that's clear is turned away.
  claim (result is not none) == (count_on(full, when) + count_on(local, when) == 1)

  // A number is never read as it was before a change that had already been made, or as it would be
  // after one that hadn't.
  claim if result is some(chosen) { chosen.since <= when < chosen.until }
  claim if result is some(chosen) { full.has(chosen) or local.has(chosen) }

  var found: Reading? = none, count = 0
  for reading in full {
    if reading.holds_on(when) { (found, count) = (reading, count + 1) }
  }

  for reading in local {
    if reading.holds_on(when) { (found, count) = (reading, count + 1) }
  }

  if count == 1 { found } else { none }
}

spec fn count_on(readings: [Reading], when: u32) -> Int {
  readings.count(reading => reading.since <= when and when < reading.until)
}
