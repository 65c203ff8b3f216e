// Plays a plan forward over whole ranges of numbers, to find what becomes of every line.
import ./day { Day }
import ./lineage { Lineage }
import ./number { Block }
import ./overlay { Overlay }
import ./plan { Plan, Refusal, Rule }

pub type History {
  pub readonly live: List<Lineage> = [],
  pub readonly retired: List<Lineage> = [],
  // The lines of the plan whose rules decided what became of some number.
  pub readonly rules_used: Set<Int> = Set(),
}

// Applies all that the plan does up to and including `last_day`.
pub fn replay(plan: Plan, last_day: Day) -> History {
  // No number belongs to two live lines. This holds for any `last_day`, and so on every day.
  claim if succeeds { are_apart(result.live) }

  rules = plan.rules.group_by(rule => rule.day)
  ranges = plan.ranges.group_by(range => range.opened)
  var days = rules.keys() + ranges.keys()
  days.retain(when => when <= last_day)
  days.sort()
  days.dedup()

  var history = History {}
  for when in days {
    // Rules come first, so that a range can open in numbers that were freed on the same day.
    if rules.get(when) is some(todays) { history.apply(todays) }
    if ranges.get(when) is some(todays) { history.live.append(todays.map(Lineage.new)) }
    history.live.sort_by_int(lines => lines.latest.block.start)
    if find_overlap(history.live) is some(at) {
      fail collision(history.live[at - 1], history.live[at], when)
    }
  }

  history
}

// Applies one day's rules all at once, so that no number gets two of them.
fn History.apply(edit self, rules: [Rule]) {
  var layers = List<(Block, Int)>()
  for at, rule in rules {
    for size in rule.prefix.size..=number.max_digits {
      layers.push((number.block(rule.prefix, size), at))
    }
  }

  overlay = Overlay.of(layers)
  for whole in @live.take() {
    lineage.carve(whole, overlay, (take lines, matching) => {
      if matching.max_by(at => rules[at].prefix.size) is some(winner) {
        rule = rules[winner]
        @rules_used.add(rule.line)
        match rule.action {
          :move(to) => lines.move(rule, to)
          :retire => lines.retire(rule.day)
          :keep => {}
        }
      }

      if lines.is_retired() { @retired.push(lines) } else { @live.push(lines) }
    })
  }
}

// Returns the position of a lineage whose first number also belongs to the one before it.
fn find_overlap(sorted: [Lineage]) -> Int? {
  proved require is_in_order(sorted)
  claim if result is none { are_apart(sorted) }
  claim if result is some(at) { 1 <= at < sorted.size }
  claim if result is some(at) {
    sorted[at - 1].latest.block.has(sorted[at].latest.block.start)
  }

  for at in 1..sorted.size {
    if sorted[at].latest.block.start < sorted[at - 1].latest.block.end { return at }
  }

  none
}

pub spec fn are_apart(live: [Lineage]) -> Bool {
  every j in 0..live.size {
    every i in 0..j { live[i].latest.block.end <= live[j].latest.block.start }
  }
}

spec fn is_in_order(live: [Lineage]) -> Bool {
  every j in 0..live.size {
    every i in 0..j { live[i].latest.block.start <= live[j].latest.block.start }
  }
}

fn collision(first: Lineage, second: Lineage, when: Day) -> Refusal {
  shared = second.latest.block.start
  date = if when == day.dawn_of_time { "" } else { "on {day.text(when)}, " }
  origins = "{origin(first, shared, when)} and {origin(second, shared, when)}"
  culprit = if (first.latest.since, first.latest.line) > (second.latest.since, second.latest.line) {
    first.latest.line
  } else {
    second.latest.line
  }

  Refusal { line: culprit, reason: "{date}{origins} would both be {number.digits_of(shared)}" }
}

// Says where the line that has the number `shared` on the day `when` has come from.
fn origin(lines: Lineage, shared: Int, when: Day) -> Text {
  now = lines.latest
  before = lines.past.last() else return "a number in the range on line {now.line}"
  if now.since < when { return "a number that line {now.line} moved there before" }

  was = before.block.start + (shared - now.block.start)
  "{number.digits_of(was)} (moved by line {now.line})"
}
