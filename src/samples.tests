// Makes up plans and lists. Their prefixes use few digits, so that they often overlap.
import random { Rng }
import ./plain { Action, Country, Entry, Phone, Plan, Range, Rule, Style, first_year, last_year }

const areas: List<Text> = ["Ayr", "Bath", "Kingston upon Hull"]

fn one_of(edit rng: Rng, texts: [Text]) -> Text { texts[rng.below(texts.size)] }

fn digits(edit rng: Rng, count: Int) -> Text {
  List.filled_by(count, _ => one_of(edit rng, ["0", "0", "1", "9"])).join("")
}

fn code(edit rng: Rng) -> Text {
  count = if rng.chance(0.1) { rng.between(9, 12) } else { rng.between(1, 3) }
  digits(edit rng, count)
}

// Returns part or all of a number that's live in `year`, if there is one.
fn prefix(edit rng: Rng, plan: Plan, year: Int) -> Text {
  number = rng.choice(plan.books()[year])?.digits() else return code(edit rng)
  number[..rng.between(1, number.size)]
}

// Adds ranges and rules one at a time. It nearly always leaves out one that isn't safe.
pub fn any_plan(edit rng: Rng) -> Plan {
  var plan = Plan {}
  if rng.chance(0.7) { plan.country = any_country(edit rng) }
  for step in 0..16 {
    var next = copy plan
    year = if step < 4 { first_year } else { first_year + 1 + (step - 4) / 2 }
    if step < 4 or rng.chance(0.15) {
      start_size = rng.below(2)
      next.ranges.push(Range {
        year,
        area: one_of(edit rng, areas),
        code: code(edit rng),
        start: digits(edit rng, start_size),
        free: rng.below(3),
      })
    } else {
      from = prefix(edit rng, plan, year - 1)
      rule = Rule { year, prefix: from, action: any_action(edit rng, from) }
      if plan.rules.any(other => other.year == year and other.prefix == rule.prefix) { continue }
      next.rules.push(rule)
    }

    if plain.is_safe(next.books()) { plan = next } else if rng.chance(0.2) { return next }
  }

  for _ in 0..3 {
    phone = rng.choice(plan.books()[last_year]) else break
    number = phone.digits()
    start = number[..rng.below(number.size + 1)]
    if plan.styles.any(style => style.prefix == start and style.size == number.size) { continue }
    pattern = punctuated(edit rng, start.pad_end(number.size, 'x')).trim()
    plan.styles.push(Style { prefix: start, size: number.size, pattern })
  }

  plan
}

fn any_country(edit rng: Rng) -> Country {
  Country {
    code: one_of(edit rng, ["1", "1", "9", "10", "901"]),
    trunk: one_of(edit rng, ["", "0", "0", "0", "1", "00", "01", "001", "0019"]),
    exit: one_of(edit rng, ["", "0", "0", "00", "9", "0011"]),
  }
}

// Some moves keep the start of their prefix, so that they often stay within an area.
fn any_action(edit rng: Rng, from: Str) -> Action {
  start_size = rng.below(3)
  match rng.below(9) {
    0 => :keep
    1 => :retire
    2 | 3 => {
      kept = from[..rng.between(1, min(from.size, 12))]
      added = digits(edit rng, start_size)
      if rng.chance(0.8) { :move(kept + added, "") } else { :move(kept, added) }
    }
    else => :move(code(edit rng), digits(edit rng, start_size))
  }
}

fn punctuated(edit rng: Rng, number: Str) -> Text {
  var text = ""
  for c in number.chars {
    if rng.chance(0.3) {
      text.add(one_of(edit rng, [" ", "-", ".", "/", "(", ")", "\t"]))
    }

    text.push_char(c)
  }

  text + one_of(edit rng, ["", "", " ", ")"])
}

// A range may only have a dash or a slash after its last digit.
fn without_span(numbers: Str) -> Text {
  end = numbers.trim_end_chars(ascii_set("x \t-./()")).size
  numbers[..end].replace("-", ".").replace("/", ".") + numbers[end..]
}

// Writes the plan's lines in any order.
pub fn plan_text(edit rng: Rng, plan: Plan) -> Text {
  var lines = plan.styles.map(style => "style {style.pattern}")
  if plan.country is some(country) {
    trunk = if country.trunk.is_empty() { "" } else { " trunk {country.trunk}" }
    exit = if country.exit.is_empty() { "" } else { " exit {country.exit}" }
    lines.push("country {country.code}{trunk}{exit}")
  }

  for range in plan.ranges {
    date = if range.year == first_year { "" } else { "{range.year}-06-15 " }
    (before, after) =
      (one_of(edit rng, ["", "", "(", "( "]), one_of(edit rng, [" ", ") ", "-", "/"]))
    local = punctuated(edit rng, range.start + "x".repeat(range.free))
    numbers = without_span("{before}{range.code}{after}{local}")
    lines.push("{date}range {range.area}: {numbers}")
  }

  for rule in plan.rules {
    lines.push(
      "{rule.year}-06-15 " + match rule.action {
        :move(to, start) => "move {rule.prefix} -> {to} {start}"
        :keep => "keep {rule.prefix}"
        :retire => "retire {rule.prefix}"
      }
    )
  }

  rng.shuffle(edit lines)
  lines.join("\n")
}

// Most entries were live when they were recorded, and the rest are from the wrong year or area.
pub fn any_entry(edit rng: Rng, books: Map<Int, List<Phone>>) -> Entry {
  year = rng.between(first_year, last_year)
  source = if rng.chance(0.8) { year } else { rng.between(first_year, last_year) }
  phone = rng.choice(books[source]) else return Entry { digits: code(edit rng), area: "", year }
  area = one_of(edit rng, [phone.area, phone.area, phone.code, "", "Bath"])
  is_local = rng.chance(0.5) and not phone.local.is_empty()
  Entry { digits: if is_local { phone.local } else { phone.digits() }, area, year }
}

// Puts an entry in one of the international forms, whether or not it's a full number.
pub fn international(edit rng: Rng, entry: Entry, country: Country) -> Entry {
  own = if rng.chance(0.7) { entry.digits.trim_prefix(country.trunk) } else { entry.digits[..] }
  has_plus = rng.chance(0.5) or country.exit.is_empty()
  Entry {
    ..entry,
    digits: "{if has_plus { "" } else { country.exit }}{country.code}{own}",
    has_plus,
  }
}

// Most of these are foreign numbers, but some are too short or too long, or begin the wrong way.
pub fn with_plus(edit rng: Rng, entry: Entry) -> Entry {
  size = rng.between(6, 16)
  Entry { ..entry, digits: digits(edit rng, size), has_plus: true }
}

// `extension` is just its digits, which are in `number` too.
pub data Row { number: Text, extension: Text, area: Text, date: Text, rest: Text }

// A year's changes are on 15 June, so its entries are from that day up to the next 14 June.
pub fn written(edit rng: Rng, entry: Entry) -> Row {
  signs = if entry.has_plus { "+{entry.digits}" } else { entry.digits }
  var number = punctuated(edit rng, signs), extension = ""
  if rng.chance(0.2) {
    size = rng.between(1, 6)
    extension = digits(edit rng, size)
    number.add(one_of(edit rng, ["x", " X ", " ext", "EXT.", "  Ext.  "]) + extension)
  }

  Row {
    extension,
    number: if rng.chance(0.1) { "\"{number}\"" } else { number },
    area: one_of(edit rng, [entry.area, entry.area, entry.area.upper_ascii(), " \"{entry.area}\""]),
    date: one_of(edit rng, ["{entry.year}-06-15", "{entry.year}-12-31", "{entry.year + 1}-06-14"]),
    rest: one_of(edit rng, ["", "\r", ",17,Ann", ",\"Bo, {"long ".repeat(20)}\"\r"]),
  }
}

pub fn Row.text(self) -> Text { "{@number},{@area},{@date}{@rest}\n" }
