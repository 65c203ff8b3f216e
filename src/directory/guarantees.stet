// What the directory's claims add up to for one entry. The rules are numbered as in NOTES.md.
// Nothing calls these proofs, since they're there to be read.
part of directory

// Rules 1 and 3. Say that an entry has the number `was`, in full or without its code, and that it's
// given a reading whose lines had that number. Then the route's one shuffle writes that line's
// latest number, and nothing past the route's size. For a dialler, the trunk prefix gives way to a
// `+` and the country code. Otherwise the number is in its style, with every digit.
pub proof fn writes_latest_number(
  directory: Directory,
  reading: Reading,
  was: Number,
  digits: [u8],
  row: DigitRow,
) {
  require directory.readings.has(reading)

  (story, route) = (directory.stories[reading.route], directory.routes[reading.route])
  period = story.lines.period(reading.age)
  now = spelling(was + (story.lines.latest.block.start - period.block.start))
  text = directory.shuffles[reading.route].apply(row)

  require period.block.has(was), shuffle.is_row_of(row, digits)
  require digits == spelling(was) or digits == spelling(was)[period.code_size..]

  claim if directory.dialled_country is some(country) and country.trunk.bytes.is_prefix_of(now) {
    text[..route.size] == "+".bytes + country.code.bytes + now[country.trunk.size..]
  } else {
    story.notation is :styled(pattern)
      and text[..route.size] == shuffle.styled(pattern, now)
      and digits_in(text[..route.size]) == now
  }

  claim every at in 0..max_pattern_size { (text[at] != 0) == (at < route.size) }

  lineage.splits_at_tail(story.lines, reading.age, was)
  prove digits[digits.size - route.tail..] == spelling(was)[period.size - route.tail..]
  prove story.notation.suits(now, directory.dialled_country)
  (made, head) = (directory.shuffles[reading.route], story.lines.head())
  match story.notation {
    :styled(pattern) => {
      shuffle.writes_in_style(made, pattern, head, route.tail, row, digits)
      shuffle.style_keeps_digits(pattern, now)
    }
    :dialled(country) => notation.writes_dialled(country, made, head, route.tail, row, digits)
  }
}

// Rule 7. An entry that's rewritten gets the date of its line's last change, if it has had one
// since it was recorded. On that date it can only be read as the number that it now has, or else
// reported, provided that this reading is among those that are found for it.
pub proof fn never_changes_twice(
  directory: Directory,
  first: Reading,
  recorded: u32,
  again: Reading,
  full: Span,
  local: Span,
) {
  require directory.readings.has(first),
    directory.allows(first, recorded),
    directory.today < day.end_of_time
  require (directory.spanned(full) + directory.spanned(local)).has(again),
    again.route == first.route,
    again.age == 0

  last_change = directory.stories[first.route].lines.latest.since
  dated = if first.age == 0 { recorded } else { last_change }
  claim directory.routes[first.route].changed_on == day.bytes(last_change)
  claim if directory.verdict(full, local, dated) is some(chosen) { chosen == again }
}

// Rule 6. However an entry gives a line's number, and from whichever date, it has that line's
// serial, and the report gets back the number that it stood for.
pub proof fn has_its_lines_serial(
  directory: Directory,
  reading: Reading,
  was: Number,
  given: Number,
) {
  require directory.readings.has(reading)

  lines = directory.stories[reading.route].lines
  period = lines.period(reading.age)

  require period.block.has(was)
  require spelling(given) == spelling(was) or spelling(given) == spelling(was)[period.code_size..]

  claim directory.routes[reading.route].serial_of(given)
    == directory.pasts[reading.route].first_serial + (was - period.block.start)
  claim if directory.meaning(given, reading) returns meant { meant == was }

  lineage.splits_at_tail(lines, reading.age, was)
  number.same_last_digits(given, was, lines.tail)
}
