// Plays a plan forward over whole ranges of numbers, to find what becomes of every line.
import ./day { Day }
import ./lineage { Lineage }
import ./number { Block }
import ./overlay { Overlay }
import ./plan { Plan, Refusal, Rule }

pub type History {
  pub readonly live: List<Lineage> = [],
  pub readonly retired: List<Lineage> = [],
  // The last day on which the plan did anything.
  pub readonly last_change: Day = day.dawn_of_time,
  // The lines of the plan whose rules decided what became of some number.
  pub readonly rules_used: Set<Int> = Set(),
}
  claim every lines in @live { not lines.is_retired() }
  claim every lines in @retired { lines.is_retired() }

// Applies all that the plan does up to and including `last_day`.
pub fn replay(plan: Plan, last_day: Day) -> History {
  // No number belongs to two live lines. This holds for any `last_day`, and so on every day.
  claim if succeeds { are_apart(result.live) }

  rules = plan.rules.group_by(rule => rule.day)
  ranges = plan.ranges.group_by(range => range.opened)
  var days = rules.keys() + ranges.keys()
  days.retain(when => when <= last_day)
  days.sort()
  days.dedup()

  var history = History { last_change: days.last() else day.dawn_of_time }, stage = Stage {}
  for when in days {
    invariant history.live.is_empty()
    invariant is_in_order(stage.live) and runs_are_apart(stage.live) and stage.describes(stage.live)

    // Rules come first, so that a range can open in numbers that were freed on the same day.
    var arrivals = List<Arrival>()
    if rules.get(when) is some(todays) { arrivals = stage.apply(todays, edit history) }
    if ranges.get(when) is some(todays) {
      for range in todays {
        invariant is_in_order(stage.live)
          and stage.describes(stage.live)
          and stage.expects(arrivals)

        arrivals.push(stage.add(Lineage.new(range)))
      }
    }

    stage.admit(arrivals)
    if find_overlap(stage.live) is some(at) {
      fail collision(stage.lineage_at(at - 1), stage.lineage_at(at), when)
    }
  }

  runs = stage.live.take()
  for at, run in runs {
    invariant stage.describes(runs) and history.live.size == at
    invariant every i in 0..at { history.live[i].latest.block == runs[i].block }

    history.live.push(stage.remove(run))
  }

  history
}

// A day's rules usually touch few of the lineages. So those stay where they are, and the list
// that's kept in order has just their blocks.
type Stage { lineages: List<Lineage?> = [], live: List<Run> = [], spare: List<Run> = [] }

data Run { block: Block, lineage: Size }

// A run that has yet to be put in order. `rank` is how many of the others were before it, which
// settles a tie, and so which lineages a refusal names.
data Arrival { run: Run, rank: Size }

// Whether a run has the block of a live lineage, unless that lineage has been removed.
spec fn is_current(run: Run, lineages: [Lineage?]) -> Bool {
  run.lineage < lineages.size
    and if lineages[run.lineage] is some(lines) {
      lines.latest.block == run.block and not lines.is_retired()
    }
}

spec fn Stage.describes(self, runs: [Run]) -> Bool {
  every run in runs { is_current(run, @lineages) }
}

spec fn Stage.expects(self, arrivals: [Arrival]) -> Bool {
  every arrival in arrivals { is_current(arrival.run, @lineages) }
}

fn Stage.add(edit self, take lines: Lineage) -> Arrival {
  run = Run { block: lines.latest.block, lineage: @lineages.size }
  @lineages.push(lines)
  Arrival { run, rank: @live.size }
}

fn Stage.remove(edit self, run: Run) -> Lineage {
  @lineages[run.lineage].take() else panic("each run has its own lineage")
}

fn Stage.lineage_at(self, at: Int) -> Lineage {
  @lineages[@live[at].lineage] else panic("each run has its own lineage")
}

// Applies one day's rules all at once, so that no number gets two of them. Takes the runs that they
// touch out of `live`, and returns what has become of them.
fn Stage.apply(edit self, rules: [Rule], edit history: History) -> List<Arrival> {
  proved require is_in_order(@live) and @describes(@live)
  claim if succeeds {
    is_in_order(@live) and @describes(@live) and @expects(result)
  }

  claim history.live == old history.live

  var layers = List<(Block, Int)>(), touched = List<Int>()
  for at, rule in rules {
    invariant are_blocks_of(layers, rules)

    for size in rule.prefix.size..=number.max_digits {
      invariant are_blocks_of(layers, rules)

      block = number.block(rule.prefix, size)
      if @live.last() is some(last) and block.start >= last.block.end { break }

      first = @live.partition_point(run => run.block.end <= block.start)
      count =
        @live[first..].find_where(run => run.block.start >= block.end) else (@live.size - first)
      if count > 0 { layers.push((block, at)) }
      for position in first..first + count { touched.push(position) }
    }
  }

  touched.sort()
  touched.dedup()
  overlay = Overlay.of(layers)
  var arrivals = List<Arrival>(), passed = 0
  before = @start_again()
  for position in touched {
    invariant 0 <= passed <= before.size and history.live == old history.live
    invariant is_in_order(@live) and comes_before(@live, before[passed..])
    invariant @describes(before) and @describes(@live) and @expects(arrivals)

    @live.extend(before[passed..position])
    passed = position + 1
    for piece in take lineage.carve(@remove(before[position]), overlay) {
      invariant history.live == old history.live
      invariant @describes(before) and @describes(@live) and @expects(arrivals)

      var lines = piece
      if overlay.at(lines.latest.block.start).max_by(at => rules[at].prefix.size) is some(winner) {
        rule = rules[winner]
        history.rules_used.add(rule.line)
        match rule.action {
          :move(to) => lines.move(rule, to)
          :retire => lines.retire(rule.day)
          :keep => {}
        }
      }

      if lines.is_retired() { history.retired.push(lines) } else { arrivals.push(@add(lines)) }
    }
  }

  @live.extend(before[passed..])
  @spare = before
  arrivals
}

spec fn are_blocks_of(layers: [(Block, Int)], rules: [Rule]) -> Bool {
  every layer in layers {
    0 <= layer.1 < rules.size
      and every n in layer.0.start..layer.0.end { rules[layer.1].matches(n) }
  }
}

// Merges the arrivals into `live`.
fn Stage.admit(edit self, take arrivals: List<Arrival>) {
  proved require is_in_order(@live) and @describes(@live) and @expects(arrivals)
  claim is_in_order(@live) and @describes(@live)
  claim @live.size == old @live.size + arrivals.size

  var passed = 0
  before = @start_again()
  sorted = arrivals.sorted_by(arrival => arrival.run.block.start)
  for at, arrival in sorted {
    invariant 0 <= passed <= before.size and @live.size == passed + at
    invariant is_in_order(@live) and comes_before(@live, before[passed..]) and @describes(@live)
    invariant at == sorted.size
      or every run in @live { run.block.start <= sorted[at].run.block.start }

    start = arrival.run.block.start
    var position = before.partition_point(run => run.block.start < start)
    if position < arrival.rank and before[position].block.start == start { position += 1 }
    @live.extend(before[passed..position])
    @live.push(arrival.run)
    passed = position
  }

  @live.extend(before[passed..])
  @spare = before
}

// Empties `live`, and returns what it had.
fn Stage.start_again(edit self) -> List<Run> {
  @spare.clear()
  replace(edit @live, @spare.take())
}

// Returns the position of a run whose first number also belongs to the one before it.
fn find_overlap(sorted: [Run]) -> Int? {
  proved require is_in_order(sorted)
  claim if result is some(at) {
    1 <= at < sorted.size and sorted[at - 1].block.has(sorted[at].block.start)
  }

  claim if result is none { runs_are_apart(sorted) }

  for at in 1..sorted.size {
    if sorted[at].block.start < sorted[at - 1].block.end { return at }
  }

  none
}

pub spec fn are_apart(live: [Lineage]) -> Bool {
  every j in 0..live.size {
    every i in 0..j { live[i].latest.block.end <= live[j].latest.block.start }
  }
}

spec fn runs_are_apart(runs: [Run]) -> Bool {
  every j in 0..runs.size {
    every i in 0..j { runs[i].block.end <= runs[j].block.start }
  }
}

spec fn comes_before(earlier: [Run], later: [Run]) -> Bool {
  every first in earlier {
    every second in later { first.block.start <= second.block.start }
  }
}

spec fn is_in_order(runs: [Run]) -> Bool {
  every j in 0..runs.size {
    every i in 0..j { runs[i].block.start <= runs[j].block.start }
  }
}

fn collision(first: Lineage, second: Lineage, when: Day) -> Refusal {
  shared = second.latest.block.start
  date = if when == day.dawn_of_time { "" } else { "on {day.text(when)}, " }
  origins = "{origin(first, shared, when)} and {origin(second, shared, when)}"
  culprit = if (first.latest.since, first.latest.line) > (second.latest.since, second.latest.line) {
    first.latest.line
  } else {
    second.latest.line
  }

  Refusal { line: culprit, reason: "{date}{origins} would both be {number.digits_of(shared)}" }
}

// Says where the line that has the number `shared` on the day `when` has come from.
fn origin(lines: Lineage, shared: Int, when: Day) -> Text {
  now = lines.latest
  before = lines.past.last() else return "a number in the range on line {now.line}"
  if now.since < when { return "a number that line {now.line} moved there before" }

  was = before.block.start + (shared - now.block.start)
  "{number.digits_of(was)} (moved by line {now.line})"
}
