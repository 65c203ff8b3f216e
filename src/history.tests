// Lists each run of lines by its first number in each period, with a space after the code.
fn story(lines: [Str], last_day: Day = day.end_of_time) -> Text {
  history = replay(plan.parse(lines.join("\n")), last_day) catch refusal {
    return "{refusal.line}: {refusal.reason}"
  }

  (history.live + history.retired)
    .map(run => {
      numbers = (run.past + [run.latest]).map(period => {
        digits = number.digits_of(period.block.start)
        "{digits[..period.code_size]} {digits[period.code_size..]}"
      })

      count = run.latest.block.end - run.latest.block.start
      "{count} from {numbers.join(" > ")}{if run.is_retired() { " retired" } else { "" }}"
    })
    .join(", ")
}

test "the longest prefix wins, in whatever order the rules are written" {
  rules = ["2000-01-01 move 01 -> 08", "2000-01-01 move 01 2 -> 07 2", "2000-01-01 keep 01 29"]
  (a, b, c) = each((0, 1, 2), (2, 1, 0), (1, 2, 0))
  expect story(["range A: 01 xx", rules[a], rules[b], rules[c]])
    == "1 from 01 29, 9 from 01 20 > 07 20, 20 from 01 00 > 08 00, 70 from 01 30 > 08 30"
}

test "dates apply in order, and only up to the last day" {
  lines = ["range A: 071 xx", "2000-04-22 move 0171 -> 020 7", "1995-04-16 move 0 -> 01"]
  expect story(lines) == "100 from 071 00 > 0171 00 > 020 700"
  expect story(lines, 20000422) == story(lines)
  expect story(lines, 20000421) == "100 from 071 00 > 0171 00"
}

test "one day's rules act at once, so two areas can swap" {
  swap = ["2000-01-01 move 01 -> 02", "2000-01-01 move 02 -> 01"]
  expect story(["range A: 01 x", "range B: 02 x"] + swap)
    == "10 from 02 0 > 01 0, 10 from 01 0 > 02 0"
}

test "freed numbers can be used again" {
  expect story(["range A: 01 x", "2000-01-01 retire 01", "2000-01-01 range B: 01 x"])
    == "10 from 01 0, 10 from 01 0 retired"
}

test "numbers of different lengths don't collide" {
  expect story(["range A: 01 x", "range B: 02 xx", "2000-01-01 move 02 -> 01"])
    == "10 from 01 0, 100 from 02 00 > 01 00"
}

test "a plan that sends two live numbers to one destination is refused" {
  ranges = ["range A: 01 xx", "range B: 02 xx"]
  expect story(ranges + ["2000-01-01 move 01 -> 03", "2000-01-01 move 02 57 -> 03 99"])
    == "4: on 2000-01-01, 0199 (moved by line 3) and 0257 (moved by line 4) would both be 0399"
  expect story(ranges + ["2000-01-01 move 02 5 -> 01 9"])
    == "3: on 2000-01-01, a number in the range on line 1 and 0250 (moved by line 3) would both be 0190"
  expect story(ranges + ["range C: 02 9x"])
    == "3: a number in the range on line 2 and a number in the range on line 3 would both be 0290"
}

test "a collision is refused even if a later day would undo it" {
  rules = ["2000-01-01 move 01 -> 03", "2001-01-01 move 02 -> 03", "2002-01-01 retire 03"]
  expect story(["range A: 01 x", "range B: 02 x"] + rules).starts_with("4: on 2001-01-01, ")
}

expect story(["range A: 0 xxxxxxxxxxxxxx", "2000-01-01 move 05 -> 055"])
  == "2: 050000000000000 would grow to more than 15 digits"
