// Finds the reading of each of a handful of lines.
//
// The directory is larger than a core's cache. So each step is a short loop of its own, with no
// branch that's hard to predict, and starts to fetch what the next one needs.
import ./areas { Area, Query, unknown_area }
import ./atlas { Span, no_items }
import ./directory { Candidate, Candidates, Choice, Directory, Reading, full_numbers, no_candidate }
import ./number { Number }
import ./scan { Lines, Position, Selection, handful }

// Each line's reading, by its route and its age. A line that isn't rewritten has `no_route`.
pub type Placed {
  pub readonly routes: [u32; handful] = [0; handful],
  pub readonly ages: [u32; handful] = [0; handful],
  queries: [Query?; handful] = [none; handful],
  areas: [Area; handful] = [0; handful],
  leaves: [u32; handful] = [0; handful],
  // The readings of a line's digits, and more of them if it could be either full or local.
  spans: [Span; handful] = [no_items; handful],
  more: [Span; handful] = [no_items; handful],
  // An international number has these instead. directory/judging.stet says why both are kept.
  candidates: [Candidates; handful] = [[no_candidate; 4]; handful],
  choices: [Choice?; handful] = [none; handful],
  international: Selection = Selection.new(),
}

pub const no_route: u32 = 0xffff_ffff

pub fn Placed.new() -> Placed { Placed {} }

pub fn Placed.place(edit self, lines: Lines, buffer: [u8], directory: Directory) {
  // Nobody's number is guessed, whether or not its line took the shortcut.
  claim every at in 0..lines.count { @has_verdict(at, lines, directory) }
  claim every at in 0..lines.count {
    @routes[at] == no_route or @ages[at] <= directory.highest_age
  }

  either = @find_areas(lines, buffer, directory)
  @find_spans(lines, directory)
  @add_full_spans(either, lines, directory)
  others = @place_plain_cases(lines, directory)
  @international = Selection.new()
  for done, at in others.all() {
    invariant every line in 0..lines.count {
      @has_verdict(line, lines, directory) or others.all()[done..].has(u8(line))
    }

    reading = match lines.forms[at] {
      none | some(:foreign) => none
      some(:national) => directory.place(@spans[at], @more[at], lines.recorded[at])
      some(:plus | :exit) => @place_international(at, lines, buffer, directory)
    }

    (@routes[at], @ages[at]) = (reading?.route else no_route, reading?.age else 0)
  }
}

pub spec fn Placed.has_verdict(self, at: Position, lines: Lines, directory: Directory) -> Bool {
  reading = match lines.forms[at] {
    none | some(:foreign) => none
    some(:national) => directory.verdict(@spans[at], @more[at], lines.recorded[at])
    some(:plus | :exit) => {
      if not directory.is_verdict(@candidates[at], lines.recorded[at], @choices[at]) {
        return false
      }

      @choices[at]?.reading
    }
  }

  match reading {
    some(chosen) => @routes[at] == chosen.route and @ages[at] == chosen.age
    none => @routes[at] == no_route
  }
}

// The report explains either kind of number by its candidates.
pub inline fn Placed.candidates_of(self, at: Position, lines: Lines) -> Candidates {
  if lines.forms[at] is some(:plus | :exit) { return @candidates[at] }

  digits = lines.numbers[at]
  [
    Candidate { digits, span: @spans[at] },
    Candidate { digits, span: @more[at] },
    no_candidate,
    no_candidate,
  ]
}

// Gives each international number that has a route all the digits that it was found to mean.
pub inline fn Placed.complete(self, edit lines: Lines) {
  for at in @international.all() {
    if @choices[at] is some(choice) { lines.complete(at, choice.digits) }
  }
}

inline fn Placed.place_international(
  edit self,
  at: Position,
  lines: Lines,
  buffer: [u8],
  directory: Directory,
) -> Reading? {
  @candidates[at] = find_candidates(at, lines, buffer, directory)
  @choices[at] = directory.choose(@candidates[at], lines.recorded[at])
  @international.add(at)
  @choices[at]?.reading
}

inline fn find_candidates(
  at: Position,
  lines: Lines,
  buffer: [u8],
  directory: Directory,
) -> Candidates {
  (some(form), some(home)) = (lines.forms[at], directory.home) else panic("it has a country code")
  meanings = home.meanings(form, lines.numbers[at], lines.sizes[at])
  var local = no_candidate
  if meanings.whole is some(whole) and (directory.local_sizes >> number.size_of(whole)) & 1 == 1 {
    area = lines.area(at, buffer, directory.areas)
    if area != unknown_area { local = look_up(whole, area, directory) }
  }

  [
    look_up(meanings.with_trunk, full_numbers, directory),
    look_up(meanings.bare, full_numbers, directory),
    look_up(meanings.whole, full_numbers, directory),
    local,
  ]
}

inline fn look_up(meaning: Number?, area: Area, directory: Directory) -> Candidate {
  digits = meaning else return no_candidate
  Candidate { digits, span: directory.atlas.find(area, digits) }
}

// Most numbers' sizes say whether they're full or local. This finds the area of those that may be
// local, and returns the ones that may be full too.
simd fn Placed.find_areas(
  edit self,
  lines: Lines,
  buffer: [u8],
  directory: Directory,
) -> Selection {
  var local = Selection.new(), either = Selection.new()
  (full_sizes, local_sizes) = (directory.full_sizes, directory.local_sizes)
  for at in 0..lines.count { local.add_if(at, (local_sizes >> lines.sizes[at]) & 1 == 1) }

  @areas.fill(full_numbers)
  @more.fill(no_items)
  areas = directory.areas
  for k, at in local.all() { @queries[k] = lines.start_area(at, buffer, areas) }
  for k, at in local.all() {
    quick = if @queries[k] is some(query) { areas.finish(query) } else { none }
    area = quick else lines.area(at, buffer, areas)
    directory.atlas.prefetch_shelf(area, lines.sizes[at])
    @areas[at] = area
    either.add_if(at, ((full_sizes >> lines.sizes[at]) & 1 == 1) & (area != unknown_area))
  }

  either
}

simd fn Placed.find_spans(edit self, lines: Lines, directory: Directory) {
  atlas = directory.atlas
  for at in 0..lines.count {
    @leaves[at] = atlas.find_leaf(@areas[at], lines.numbers[at], lines.sizes[at])
  }

  for at in 0..lines.count {
    span = atlas.span_at(@leaves[at], @areas[at], lines.numbers[at])
    directory.readings.prefetch(span.first)
    @spans[at] = span
  }
}

simd fn Placed.add_full_spans(edit self, either: Selection, lines: Lines, directory: Directory) {
  atlas = directory.atlas
  for at in either.all() {
    @leaves[at] = atlas.find_leaf(full_numbers, lines.numbers[at], lines.sizes[at])
  }

  for at in either.all() {
    span = atlas.span_at(@leaves[at], full_numbers, lines.numbers[at])
    directory.readings.prefetch(span.first)
    if @spans[at].count == 0 { @spans[at] = span } else { @more[at] = span }
  }
}

// Places each line whose digits have only ever had one reading, if that's good. Returns the others.
simd fn Placed.place_plain_cases(edit self, lines: Lines, directory: Directory) -> Selection {
  claim every at in 0..lines.count {
    @has_verdict(at, lines, directory) or result.all().has(u8(at))
  }

  var others = Selection.new()
  (readings, routes) = (directory.readings[..], directory.routes[..])
  for at in 0..lines.count {
    span = @spans[at]
    reading = readings.get(span.first) else {
      others.add(at)
      continue
    }

    routes.prefetch(reading.route)
    (@routes[at], @ages[at]) = (reading.route, reading.age)
    is_alone = (span.count == 1) & (@more[at].count == 0) & (lines.forms[at] == :national)
    others.add_if(at, not (is_alone & directory.allows(reading, lines.recorded[at])))
  }

  others
}
