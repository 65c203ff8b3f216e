// Builds the directory's tables from a plan's history.
part of directory

// Replays the plan up to `today`, which leaves out its later changes, and makes the directory from
// that. If it's given the plan's country as `dialled_country`, it writes numbers for a dialler.
pub fn Directory.from_plan(plan: Plan, today: Day, dialled_country: Country? = none) -> Directory {
  claim if succeeds {
    result.today == today and result.plan == plan and result.dialled_country == dialled_country
  }

  Directory.from_history(plan, history.replay(plan, today), today, dialled_country)
}

// Does the same for a caller that has already replayed the plan, with no change after `today`.
pub fn Directory.from_history(
  plan: Plan,
  replayed: History,
  today: Day,
  dialled_country: Country? = none,
) -> Directory {
  proved require replayed.follows(plan, today)
  claim result.today == today and result.plan == plan and result.dialled_country == dialled_country

  notations = Notations.new(plan.styles, dialled_country)
  var draft = Draft {}
  for whole in replayed.live { draft.add_parts(whole, plan, notations, today) }

  live_routes = draft.routes.size
  for whole in replayed.retired { draft.add_parts(whole, plan, notations, today) }

  var overlays: List<Overlay<u32>> = [Overlay.of(draft.full)]
  for _, layers in draft.local { overlays.push(Overlay.of(layers)) }
  atlas = Atlas.of(overlays, periods => {
    invariant are_readings_of(draft.stories, draft.readings, draft.highest_age)

    span_of(periods, edit draft.readings)
  })

  Directory {
    today,
    home: plan.country.map(Home.of),
    routes: draft.routes,
    shuffles: draft.shuffles,
    live_routes,
    live_lines: draft.live_lines,
    highest_age: draft.highest_age,
    pasts: draft.pasts,
    first_numbers: draft.first_numbers,
    readings: draft.readings,
    atlas,
    full_sizes: draft.full_sizes,
    local_sizes: draft.local_sizes & ~1,  // A size of 0 is for a line that can't be read.
    areas: AreaTable.new(draft.local.keys(), plan.ranges.map(range => range.name)),
    plan: proof_only(plan),
    dialled_country: proof_only(dialled_country),
    stories: draft.stories,
  }
}

// A segment usually has one period, or a few of one route. Any other has its readings copied.
fn span_of(periods: [u32], edit readings: List<Reading>) -> Span {
  first = periods.first() else return no_items
  count = u32(periods.size)
  if periods[periods.size - 1] - first == count - 1 { return Span { first, count } }

  for period in periods { readings.push(readings[Int(period)]) }
  Span { first: u32(readings.size) - count, count }
}

type Draft {
  routes: List<Route> = [],
  shuffles: List<Shuffle> = [],
  live_lines: Int = 0,
  highest_age: Int = 0,
  pasts: List<Past> = [],
  first_numbers: List<Int> = [],
  readings: List<Reading> = [],
  full_sizes: u32 = 0,
  local_sizes: u32 = 0,
  // Each block has the position of its period's reading.
  full: List<(Block, u32)> = [],
  local: Map<Text, List<(Block, u32)>> = Map(),
  stories: ProofOnly<List<Story>> = proof_only([]),
}

// Adds a route for each part of `whole` that has a notation of its own.
fn Draft.add_parts(edit self, whole: Lineage, plan: Plan, notations: Notations, today: Day) {
  proved require @is_sound(plan, today, notations.dialled_country) and follows(whole, plan, today)
  claim @is_sound(plan, today, notations.dialled_country) and (old @pasts).is_prefix_of(@pasts)
  claim every route in old @pasts.size..@pasts.size {
    (@pasts[route].retired_on is not none) == whole.is_retired()
  }

  for lines in lineage.carve(whole, notations.overlay) {
    proof rulings.part_follows(lines, whole, plan, today)
    @add(lines, notations.of(lines))
  }
}

fn Draft.add(edit self, lines: Lineage, written: Notation) {
  proved require @is_consistent()
  claim @is_consistent() and @stories == old @stories + [Story { lines, notation: written }]
  claim (old @pasts).is_prefix_of(@pasts)

  latest = lines.latest
  @stories = proof_only(@stories + [Story { lines, notation: written }])
  @highest_age = max(@highest_age, lines.past.size)
  retired_on: Day? = if lines.is_retired() { latest.until } else { none }
  @pasts.push(Past { first_serial: @live_lines, retired_on, first_period: @first_numbers.size })
  @add_period(lines.area_key, latest, 0)
  for at, period in reverse lines.past {
    invariant are_readings_of(@stories, @readings, @highest_age)
    invariant (old @first_numbers).is_prefix_of(@first_numbers)
      and @first_numbers.size == old @first_numbers.size + lines.past.size - at + 1
    invariant every age in 0..lines.past.size - at + 1 {
      @first_numbers[old @first_numbers.size + age] == lines.period(age).block.start
    }

    @add_period(lines.area_key, period, lines.past.size - at)
  }

  proof lineage.splits_at_tail(lines, 0, latest.block.start)
  head = number.digits_of(latest.block.start)[..latest.size - lines.tail]
  @shuffles.push(written.shuffle(head, lines.tail))
  @routes.push(Route {
    shift: @live_lines - number.last_digits(latest.block.start, lines.tail),
    tail: u8(lines.tail),
    size: u8(written.size(latest.size)),
    changed_on: day.bytes(latest.since),
  })

  if retired_on is none { @live_lines += latest.block.end - latest.block.start }
}

fn Draft.add_period(edit self, area_key: Str, period: Period, age: Int) {
  position = u32(@readings.size)
  route = u32(@routes.size)
  @readings.push(Reading { since: period.since, until: period.until, route, age: u32(age) })
  @first_numbers.push(period.block.start)
  @full.push((period.block, position))
  @full_sizes |= u32(1) << period.size
  @local_sizes |= u32(1) << (period.size - period.code_size)

  digits = number.digits_of(period.block.start)
  code_value = period.block.start - number.of(digits[period.code_size..])
  local = (period.block.shifted(-code_value), position)
  @local.get_or_insert(area_key, []).push(local)
  @local.get_or_insert(digits[..period.code_size], []).push(local)
}
