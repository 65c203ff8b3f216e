// The plan that staff write: which ranges of numbers are live, and the dated rules that change
// them.
import ./areas
import ./day { Day }
import ./number { DigitCount, Digits }

pub data Plan {
  ranges: List<Range> = [],
  rules: List<Rule> = [],
  styles: List<Style> = [],
  country: Country? = none,
}

// `range London: 020 7xxx xxxx`, whose prefix is 0207 and whose code is its first 3 digits.
pub data Range {
  line: Int,
  opened: Day,
  name: Text,
  area_key: Text,  // What's the same for all the ways to write the name.
  prefix: Digits,
  code_size: DigitCount,
  size: DigitCount,
} where 1 <= code_size <= prefix.size <= size

pub spec fn Range.has(self, digits: Int) -> Bool {
  number.has_size(digits, @size) and @prefix.bytes.is_prefix_of(number.spelling(digits))
}

pub data Rule { line: Int, day: Day, prefix: Digits, action: Action }

pub spec fn Rule.matches(self, digits: Int) -> Bool {
  @prefix.bytes.is_prefix_of(number.spelling(digits))
}

// `keep` shields its numbers from a rule with a shorter prefix.
pub type Action = move(Destination) | keep | retire

// In `020 7`, the space says where the new area code ends.
pub data Destination { prefix: Digits, code_size: DigitCount? }
  where (code_size else 0) <= prefix.size

// `style (020) xxxx-xxxx`. Each digit or x in the pattern stands for one digit of the number.
pub data Style { prefix: Digits, size: DigitCount, pattern: Text } where prefix.size <= size

// A styled number has to fit in one vector.
pub const max_pattern_size = 32

// `country 44 trunk 0 exit 00`. A prefix that's left out is empty.
pub data Country { code: Digits, trunk: Digits, exit: Digits }
  where 1 <= code.size <= 3 and trunk.size <= 4 and exit.size <= 4

// Why a plan can't be used.
pub data Refusal { line: Int, reason: Text }

pub fn parse(text: Str) -> Plan {
  var plan = Plan {}, first_lines = Map<Text, Int>()
  for index, whole in text.trim_prefix("\u{feff}").lines() {
    line = index + 1

    // A comment or an area's name would swallow what follows.
    if whole.trim().has('\r') {
      fail Refusal { line, reason: "lines must end in LF or CR LF, and not in CR alone" }
    }

    (statement, _comment) = whole.cut('#')
    if statement.is_blank() { continue }

    (date, command) = split_date(statement, line)
    (keyword, rest) = split_word(command)
    match keyword {
      "range" => plan.ranges.push(parse_range(rest, date else day.dawn_of_time, line))
      "style" => {
        if date is not none { fail Refusal { line, reason: "a style has no date" } }
        style = parse_style(rest, line)
        subject = "a style for {style.prefix.pad_end(style.size, 'x')}"
        forbid_repeat(edit first_lines, subject, line)
        plan.styles.push(style)
      }
      "country" => {
        if date is not none { fail Refusal { line, reason: "a country has no date" } }
        plan.country = parse_country(rest) else fail bad_country(line)
        forbid_repeat(edit first_lines, "a country", line)
      }
      else => {
        rule = parse_rule(keyword, rest, date, line)
        forbid_repeat(edit first_lines, "a rule for {rule.prefix} on {day.text(rule.day)}", line)
        plan.rules.push(rule)
      }
    }
  }

  plan
}

// Two rules or styles for the same prefix would tie, with no longest one to win.
fn forbid_repeat(edit first_lines: Map<Text, Int>, subject: Str, line: Int) {
  first_line = first_lines.get_or_insert(subject, line)
  if first_line != line {
    fail Refusal { line, reason: "line {first_line} already has {subject}" }
  }
}

fn split_word(text: Str) -> (Str, Str) {
  (word, rest) = text.trim().cut_in(ascii_set(" \t"))
  (word, (rest else "").trim())
}

fn split_date(statement: Str, line: Int) -> (Day?, Str) {
  (word, rest) = split_word(statement)
  if not word[0].is_digit() { return (none, statement) }

  date = day.parse(word) else fail Refusal { line, reason: "{word} isn't a date as YYYY-MM-DD" }
  (date, rest)
}

fn parse_range(text: Str, opened: Day, line: Int) -> Range {
  (name, some(numbers)) = text.cut_last(':')
    else fail Refusal { line, reason: "expected a range such as 'range London: 020 7xxx xxxx'" }

  // A list gives an area by its name or its code, so the two mustn't look alike.
  area_key = areas.key_of(name)
  if area_key.bytes.all(byte => byte.is_digit() or number.punctuation.has(byte)) {
    fail Refusal { line, reason: "an area's name needs a letter" }
  }

  if may_be_span(numbers) {
    fail Refusal {
      line,
      reason: "a range can't have a - or / between digits, so use spaces and x's, such as "
        + "020 7xxx xxxx",
    }
  }

  (prefix, size) = parse_pattern(numbers, line)
  code = numbers.trim_chars(number.punctuation).span(ascii_set("0123456789"))
  if code.is_empty() {
    fail Refusal { line, reason: "a range begins with its area code" }
  }

  Range { line, opened, name: name.trim(), area_key, prefix, code_size: code.size, size }
}

// Nothing tells `200-299` or `071/081` from one number with punctuation, and the wrong guess would
// hide live numbers from the check for collisions.
fn may_be_span(numbers: Str) -> Bool {
  first = numbers.bytes.find_where(byte => byte.is_digit()) else return false
  last = numbers.bytes.find_last_where(byte => byte.is_digit()) else return false
  numbers.bytes[first..last].any(byte => byte is '-' | '/')
}

fn parse_style(pattern: Str, line: Int) -> Style {
  (prefix, size) = parse_pattern(pattern, line)
  if pattern.size > max_pattern_size {
    fail Refusal { line, reason: "a style can't have more than {max_pattern_size} characters" }
  }

  Style { prefix, size, pattern }
}

fn parse_country(text: Str) -> Country? {
  (code, trunk, exit) = match text.words().list() {
    [code] => (code, "", "")
    [code, "trunk", trunk] => (code, trunk, "")
    [code, "exit", exit] => (code, "", exit)
    [code, "trunk", trunk, "exit", exit] => (code, trunk, exit)
    else => return none
  }

  if code.starts_with("0") or code.size > 3 or trunk.size > 4 or exit.size > 4 { return none }
  Country { code: try Digits.of(code), trunk: try Digits.of(trunk), exit: try Digits.of(exit) }
}

fn bad_country(line: Int) -> Refusal {
  Refusal {
    line,
    reason: "expected a country such as 'country 44 trunk 0 exit 00', with a code from 1 to 999 and "
      + "prefixes of 1 to 4 digits",
  }
}

// Returns the prefix and the size of the numbers that a pattern such as `020 7xxx xxxx` stands for.
fn parse_pattern(text: Str, line: Int) -> (Digits, DigitCount) {
  pattern = text.bytes.filter(byte => not number.punctuation.has(byte))
  prefix = pattern.trim_end_chars("x")
  if pattern.is_empty() or not prefix.all(byte => byte.is_digit()) {
    fail Refusal { line, reason: "expected digits and then x's, such as 020 7xxx xxxx" }
  }

  size = DigitCount.of(pattern.size) else fail too_long(line)
  (prefix.utf8_lossy(), size)
}

fn parse_rule(keyword: Str, text: Str, date: Day?, line: Int) -> Rule {
  (prefix, action) = match keyword {
    "move" => {
      (from, some(to)) = text.cut_text("->")
        else fail Refusal { line, reason: "expected a move such as 'move 0171 -> 020 7'" }

      (from, Action.move(parse_destination(to, line)))
    }
    "keep" => (text, Action.keep)
    "retire" => (text, Action.retire)
    else => fail Refusal {
      line,
      reason: "expected range, style, move, keep or retire, or a country",
    }
  }

  when = date else fail Refusal { line, reason: "a rule begins with its date" }
  Rule { line, day: when, prefix: parse_prefix(prefix, line), action }
}

fn parse_destination(text: Str, line: Int) -> Destination {
  prefix = parse_prefix(text, line)
  code_size: DigitCount? = if text.words().list() is [code, _, ..] { code.size } else { none }
  Destination { prefix, code_size }
}

fn parse_prefix(text: Str, line: Int) -> Digits {
  digits = text.words().list().join("")
  if digits.is_empty() or not digits.bytes.all(byte => byte.is_digit()) {
    fail Refusal { line, reason: "expected a prefix of digits, such as 020 7" }
  }

  Digits.of(digits) else fail too_long(line)
}

fn too_long(line: Int) -> Refusal {
  Refusal { line, reason: "a number can't have more than {number.max_digits} digits" }
}
