import random
import ./samples

// Lists each run of lines by its first number in each period, with a space after the code.
fn story(lines: [Str], last_day: Day = day.end_of_time) -> Text {
  history = replay(plan.parse(lines.join("\n")), last_day) catch refusal {
    return "{refusal.line}: {refusal.reason}"
  }

  (history.live + history.retired)
    .map(run => {
      numbers = (run.past + [run.latest]).map(period => {
        digits = number.digits_of(period.block.start)
        "{digits[..period.code_size]} {digits[period.code_size..]}"
      })

      count = run.latest.block.end - run.latest.block.start
      "{count} from {numbers.join(" > ")}{if run.is_retired() { " retired" } else { "" }}"
    })
    .join(", ")
}

test "the longest prefix wins, in whatever order the rules are written" {
  rules = ["2000-01-01 move 01 -> 08", "2000-01-01 move 01 2 -> 07 2", "2000-01-01 keep 01 29"]
  (a, b, c) = each((0, 1, 2), (2, 1, 0), (1, 2, 0))
  expect story(["range A: 01 xx", rules[a], rules[b], rules[c]])
    == "1 from 01 29, 9 from 01 20 > 07 20, 20 from 01 00 > 08 00, 70 from 01 30 > 08 30"
}

test "dates apply in order, and only up to the last day" {
  lines = ["range A: 071 xx", "2000-04-22 move 0171 -> 020 7", "1995-04-16 move 0 -> 01"]
  expect story(lines) == "100 from 071 00 > 0171 00 > 020 700"
  expect story(lines, 20000422) == story(lines)
  expect story(lines, 20000421) == "100 from 071 00 > 0171 00"
}

test "one day's rules act at once, so two areas can swap" {
  swap = ["2000-01-01 move 01 -> 02", "2000-01-01 move 02 -> 01"]
  expect story(["range A: 01 x", "range B: 02 x"] + swap)
    == "10 from 02 0 > 01 0, 10 from 01 0 > 02 0"
}

test "freed numbers can be used again" {
  expect story(["range A: 01 x", "2000-01-01 retire 01", "2000-01-01 range B: 01 x"])
    == "10 from 01 0, 10 from 01 0 retired"
}

test "a rule has one prefix, whatever its spaces" {
  expect story(["range A: 0171 0181 x", "range B: 0181 x", "2000-01-01 retire 0171 0181"])
    == "10 from 0181 0, 10 from 0171 01810 retired"
}

test "numbers of different lengths don't collide" {
  expect story(["range A: 01 x", "range B: 02 xx", "2000-01-01 move 02 -> 01"])
    == "10 from 01 0, 100 from 02 00 > 01 00"
}

test "a plan that sends two live numbers to one destination is refused" {
  ranges = ["range A: 01 xx", "range B: 02 xx"]
  expect story(ranges + ["2000-01-01 move 01 -> 03", "2000-01-01 move 02 57 -> 03 99"])
    == "4: on 2000-01-01, 0199 (moved by line 3) and 0257 (moved by line 4) would both be 0399"
  expect story(ranges + ["2000-01-01 move 02 5 -> 01 9"])
    == "3: on 2000-01-01, a number in the range on line 1 and 0250 (moved by line 3) would both be 0190"
  expect story(ranges + ["range C: 02 9x"])
    == "3: a number in the range on line 2 and a number in the range on line 3 would both be 0290"
}

test "a collision is refused even if a later day would undo it" {
  rules = ["2000-01-01 move 01 -> 03", "2001-01-01 move 02 -> 03", "2002-01-01 retire 03"]
  expect story(["range A: 01 x", "range B: 02 x"] + rules).starts_with("4: on 2001-01-01, ")
}

expect story(["range A: 0 xxxxxxxxxxxxxx", "2000-01-01 move 05 -> 055"])
  == "2: 050000000000000 would grow to more than 15 digits"

// The plain version carves and sorts every lineage on every day.
fn plain_replay(plan: Plan, last_day: Day) -> History {
  rules = plan.rules.group_by(rule => rule.day)
  ranges = plan.ranges.group_by(range => range.opened)
  var days = rules.keys() + ranges.keys()
  days.retain(when => when <= last_day)
  days.sort()
  days.dedup()

  var history = History { last_change: days.last() else day.dawn_of_time }
  for when in days {
    // Rules come first, so that a range can open in numbers that were freed on the same day.
    if rules.get(when) is some(todays) { history.apply_plainly(todays) }
    if ranges.get(when) is some(todays) { history.live.append(todays.map(Lineage.new)) }
    history.live.sort_by_int(lines => lines.latest.block.start)
    for at in 1..history.live.size {
      (first, second) = (history.live[at - 1], history.live[at])
      if first.latest.block.has(second.latest.block.start) { fail collision(first, second, when) }
    }
  }

  history
}

// Applies one day's rules all at once, so that no number gets two of them.
fn History.apply_plainly(edit self, rules: [Rule]) {
  var layers = List<(Block, Int)>()
  for at, rule in rules {
    for size in rule.prefix.size..=number.max_digits {
      layers.push((number.block(rule.prefix, size), at))
    }
  }

  overlay = Overlay.of(layers)
  for whole in @live.take() {
    for piece in take lineage.carve(whole, overlay) {
      var lines = piece
      if overlay.at(lines.latest.block.start).max_by(at => rules[at].prefix.size) is some(winner) {
        rule = rules[winner]
        @rules_used.add(rule.line)
        match rule.action {
          :move(to) => lines.move(rule, to)
          :retire => lines.retire(rule.day)
          :keep => {}
        }
      }

      if lines.is_retired() { @retired.push(lines) } else { @live.push(lines) }
    }
  }
}

type Verdict = accepted(History) | refused(Refusal)

fn expect_plain_verdict(text: Str) {
  parsed = plan.parse(text)
  found = Verdict.accepted(replay(parsed, day.end_of_time)) catch e { Verdict.refused(e) }
  expected = Verdict.accepted(plain_replay(parsed, day.end_of_time)) catch e { Verdict.refused(e) }
  expect found == expected
}

test "any plan has the plain version's history, or its refusal" (seed: u64) {
  set_time_limit(120s)
  var rng = random.new(seed)
  model = samples.any_plan(edit rng)
  expect_plain_verdict(samples.plan_text(edit rng, model))
}

test "when several runs land on one number, the refusal names the same two" {
  ranges = List.filled_by(4, at => "range A: 0{at} x")
  for choice in 0..5 * 5 * 5 * 5 {
    targets = [choice % 5, choice / 5 % 5, choice / 25 % 5, choice / 125]
    moves = List.filled_by(4, at => {
      if targets[at] == at { "" } else { "2000-01-01 move 0{at} -> 0{targets[at]}" }
    })

    expect_plain_verdict((ranges + moves + ["2000-01-01 range B: 04 x"]).join("\n"))
    expect_plain_verdict((ranges + moves).join("\n"))
  }
}
