// How the directory's tables stand for the lines that they were made from.
part of directory

spec fn are_routes_of(
  stories: [Story],
  routes: [Route],
  shuffles: [Shuffle],
  pasts: [Past],
  first_numbers: [Int],
) -> Bool {
  stories.size == routes.size == shuffles.size == pasts.size and every at, story in stories {
    story.has_route(routes[at], shuffles[at], pasts[at])
      and story.has_numbers(first_numbers, pasts[at].first_period)
  }
}

spec fn Story.has_route(self, route: Route, shuffle: Shuffle, past: Past) -> Bool {
  latest = @lines.latest
  route.tail == @lines.tail
    and route.size == @notation.size(latest.size)
    and route.changed_on == day.bytes(latest.since)
    and route.shift == past.first_serial - tail_of(latest.block.start, @lines.tail)
    and @notation.has_shuffle(shuffle, @lines.head(), @lines.tail)
    and (past.retired_on is not none) == @lines.is_retired()
}

spec fn Story.has_notation_for(self, dialled_country: Country?) -> Bool {
  block = @lines.latest.block
  every n in block.start..block.end { @notation.suits(spelling(n), dialled_country) }
}

spec fn Story.has_numbers(self, first_numbers: [Int], first: Int) -> Bool {
  every age in 0..@lines.past.size + 1 {
    first_numbers.get(first + age) == @lines.period(age).block.start
  }
}

spec fn are_readings_of(stories: [Story], readings: [Reading], highest_age: Int) -> Bool {
  every reading in readings {
    stories.get(reading.route) is some(story)
      and reading.age <= min(story.lines.past.size, highest_age)
      and reading.since == story.lines.period(reading.age).since
      and reading.until == story.lines.period(reading.age).until
  }
}

spec fn Draft.is_consistent(self) -> Bool {
  are_routes_of(@stories, @routes, @shuffles, @pasts, @first_numbers)
    and are_readings_of(@stories, @readings, @highest_age)
}

spec fn Draft.is_sound(self, plan: Plan, today: Day, dialled_country: Country?) -> Bool {
  @is_consistent() and every story in @stories {
    follows(story.lines, plan, today) and story.has_notation_for(dialled_country)
  }
}
