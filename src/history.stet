// Plays a plan forward over whole ranges of numbers, to find what becomes of every line.
part proofs/history

import ./day { Day }
import ./lineage { Lineage }
import ./number { Block, Number }
import ./overlay { Overlay }
import ./plan { Plan, Range, Refusal, Rule }
import ./rulings { are_blocks_of, follows, is_laid_out, rules_on }

pub type History {
  pub readonly live: List<Lineage> = [],
  pub readonly retired: List<Lineage> = [],
  // The last day on which the plan did anything.
  pub readonly last_change: Day = day.dawn_of_time,
  // The lines of the plan whose rules decided what became of some number.
  pub readonly rules_used: Set<Int> = Set(),
}
  claim every lines in @live { not lines.is_retired() }
  claim every lines in @retired { lines.is_retired() }

pub spec fn History.follows(self, plan: Plan, when: Int) -> Bool {
  all_follow(@live, plan, when) and all_follow(@retired, plan, when)
}

// Applies all that the plan does up to and including `last_day`.
pub fn replay(plan: Plan, last_day: Day) -> History {
  // No number belongs to two live lines. `Stage.apply` needs the same before each day's rules, so a
  // later day can't hide a collision.
  claim if succeeds { are_apart(result.live) }

  // Each line has had every change that was made while it was live, in order, and no other.
  claim if succeeds {
    result.last_change <= last_day
      and every when in result.last_change..Int(last_day) + 1 { result.follows(plan, when) }
  }

  // Those claims are about every line that has opened, since none is left out.
  claim every range in plan.ranges {
    every n: Number {
      if succeeds and range.opened <= last_day and range.has(n) {
        any lines in result.live + result.retired { lines.has_line(range, n) }
      }
    }
  }

  rules = plan.rules.group_by(rule => rule.day)
  ranges = plan.ranges.group_by(range => range.opened)
  var days = rules.keys() + ranges.keys()
  days.retain(when => when <= last_day)
  days.sort()
  days.dedup()

  var history = History { last_change: days.last() else day.dawn_of_time }, stage = Stage {}
  prove every rule in plan.rules { rule.day > last_day or days.has(rule.day) }
  prove every range in plan.ranges { range.opened > last_day or days.has(range.opened) }
  for next, when in days {
    invariant history.live.is_empty()
      and stage.has_played(history.retired, plan, day_before(days, next))

    proof all_wait(history.retired, plan, day_before(days, next), when)
    proof runs_wait(stage, plan, day_before(days, next), when - 1)

    // Rules come first, so that a range can open in numbers that were freed on the same day.
    var arrivals = List<Arrival>()
    if rules.get(when) is some(todays) {
      arrivals = stage.apply(todays, proof_only(plan), when, edit history)
    } else {
      proof runs_wait(stage, plan, when - 1, when)
    }

    if ranges.get(when) is some(todays) {
      for done, range in todays {
        invariant stage.keeps(history.retired, plan, when - 1) and stage.lists(stage.live, arrivals)
        invariant every earlier in todays[..done] { stage.keeps_range(history.retired, earlier) }
        invariant stage.describes(stage.live, plan, when) and stage.expects(arrivals, plan, when)

        opened = Lineage.new(range)
        proof rulings.opens(opened, plan)
        arrivals.push(stage.add(opened))
      }
    }

    prove stage.keeps(history.retired, plan, when)
    stage.admit(arrivals)
    if find_overlap(stage.live) is some(at) {
      fail collision(stage.lineage_at(at - 1), stage.lineage_at(at), when)
    }
  }

  spec last = day_before(days, days.size)
  runs = stage.live.take()
  for at, run in runs {
    invariant stage.describes(runs, plan, last) and history.live.size == at
    invariant all_follow(history.live, plan, last)
    invariant stage.keeps(history.live + history.retired, plan, last_day)
      and stage.lists(runs[at..], [])
    invariant every i in 0..at { history.live[i].latest.block == runs[i].block }

    history.live.push(stage.remove(run))
  }

  prove every when in history.last_change..Int(last_day) + 1 { history.follows(plan, when) } by {
    all_wait(history.live, plan, last, when)
    all_wait(history.retired, plan, last, when)
  }

  history
}

// A day's rules usually touch few of the lineages. So those stay where they are, and the list
// that's kept in order has just their blocks.
type Stage { lineages: List<Lineage?> = [], live: List<Run> = [], spare: List<Run> = [] }

data Run { block: Block, lineage: Size }

// A run that has yet to be put in order. `rank` is how many of the others were before it, which
// settles a tie, and so which lineages a refusal names.
data Arrival { run: Run, rank: Size }

fn Stage.add(edit self, take lines: Lineage) -> Arrival {
  run = Run { block: lines.latest.block, lineage: @lineages.size }
  @lineages.push(lines)
  Arrival { run, rank: @live.size }
}

fn Stage.remove(edit self, run: Run) -> Lineage {
  @lineages[run.lineage].take() else panic("each run has its own lineage")
}

fn Stage.lineage_at(self, at: Int) -> Lineage {
  @lineages[@live[at].lineage] else panic("each run has its own lineage")
}

// Applies one day's rules all at once, so that no number gets two of them. Takes the runs that they
// touch out of `live`, and returns what has become of them.
fn Stage.apply(
  edit self,
  rules: [Rule],
  plan: ProofOnly<Plan>,
  when: Day,
  edit history: History,
) -> List<Arrival> {
  proved require rules == rules_on(plan, when) and all_follow(history.retired, plan, when)
  proved require runs_are_apart(@live) and @describes(@live, plan, when - 1)
  proved require @keeps(history.retired, plan, when - 1) and @lists(@live, [])
  claim if succeeds {
    is_in_order(@live)
      and @describes(@live, plan, when)
      and @expects(result, plan, when)
      and all_follow(history.retired, plan, when)
  }

  claim history.live == old history.live
  claim if succeeds {
    @keeps(history.retired, plan, when - 1) and @lists(@live, result)
  }

  (layers, touched) = find_touched(@live, rules)
  overlay = Overlay.of(layers)
  var arrivals = List<Arrival>(), passed = 0
  before = @start_again()
  for done, position in touched {
    invariant passed == (if done == 0 { 0 } else { touched[done - 1] + 1 })
      and history.live == old history.live
    invariant is_in_order(@live) and comes_before(@live, before[passed..])
    invariant @describes(before, plan, when - 1)
      and @describes(@live, plan, when)
      and @expects(arrivals, plan, when)
    invariant @keeps(history.retired, plan, when - 1) and @lists(@live + before[passed..], arrivals)

    proof runs_are_missed(self, before, passed, position, plan, when)
    @live.extend(before[passed..position])
    passed = position + 1
    whole = @remove(before[position])
    spec was = whole
    pieces = lineage.carve(whole, overlay)
    spec all = pieces
    prove every range in plan.ranges {
      every n: Number {
        if was.has_line(range, n) {
          any lines in all { lines.has_line(range, n) }
        }
      }
    } by {
      lineage.parts_have_its_lines(was, all, range, n)
    }

    for at, piece in take pieces {
      invariant @keeps(history.retired + all[at..], plan, when - 1)
        and @lists(@live + before[passed..], arrivals)
      invariant @describes(before, plan, when - 1)
        and @describes(@live, plan, when)
        and @expects(arrivals, plan, when)

      var lines = piece
      proof rulings.part_follows(lines, was, plan, when - 1)
      if rulings.obey(edit lines, rules, overlay, plan, when) is some(line) {
        history.rules_used.add(line)
      }

      if lines.is_retired() { history.retired.push(lines) } else { arrivals.push(@add(lines)) }
    }
  }

  @live.extend(before[passed..])
  @spare = before
  arrivals
}

// Returns the rules' blocks that have live numbers, and the positions of those runs in order.
fn find_touched(live: [Run], rules: [Rule]) -> (List<(Block, Int)>, List<Int>) {
  proved require runs_are_apart(live) and every run in live { is_of_one_size(run.block) }
  claim are_blocks_of(result.0, rules) and lays_out(result.0, live, rules)
  claim every j in 0..result.1.size {
    0 <= result.1[j] < live.size and every i in 0..j { result.1[i] < result.1[j] }
  }

  claim every position, run in live { result.1.has(position) or rulings.misses(rules, run.block) }

  var layers = List<(Block, Int)>(), touched = List<Int>()
  for at, rule in rules {
    invariant lists_overlaps(touched, live, layers)

    spec earlier = layers
    blocks = live_blocks(live, rule, edit touched)
    layers.append(blocks.map(block => (block, at)))
    proof adds_layers(earlier, layers, blocks, live, rules, at)
  }

  touched.sort()
  touched.dedup()
  (layers, touched)
}

// Returns a rule's block of each size that has live numbers, and adds those runs' positions.
fn live_blocks(live: [Run], rule: Rule, edit touched: List<Int>) -> List<Block> {
  proved require runs_are_apart(live) and every run in live { is_of_one_size(run.block) }
  claim have_matches(result, live, rule, number.max_digits + 1)
  claim adds_overlaps(old touched, touched, live, result)

  var blocks = List<Block>()
  for size in rule.prefix.size..number.max_digits + 1 {
    invariant have_matches(blocks, live, rule, size)
      and adds_overlaps(old touched, touched, live, blocks)

    block = number.block(rule.prefix, size)
    if live.last() is some(last) and block.start >= last.block.end {
      proof has_no_later_match(blocks, live, rule, size, block)
      break
    }

    (first, end) = find_overlapping(live, block)
    spec (earlier, listed) = (blocks, touched)
    if first < end { blocks.push(block) }
    for position in first..end {
      invariant touched == listed + range_list(first, position)

      touched.push(position)
    }

    proof adds_block(earlier, blocks, live, rule, size, block)
  }

  blocks
}

// Returns the range of positions of the runs that have some of a block's numbers.
fn find_overlapping(live: [Run], block: Block) -> (Int, Int) {
  proved require runs_are_apart(live) and every run in live { run.block.start < run.block.end }
  claim 0 <= result.0 <= result.1 <= live.size
  claim every position, run in live {
    (result.0 <= position < result.1) == overlap(run.block, block)
  }

  first = live.partition_point(run => run.block.end <= block.start)
  count = live[first..].find_where(run => run.block.start >= block.end) else (live.size - first)
  (first, first + count)
}

// Merges the arrivals into `live`.
fn Stage.admit(edit self, take arrivals: List<Arrival>) {
  proved require is_in_order(@live)
  claim is_in_order(@live)
  claim @live.size == old @live.size + arrivals.size
  claim (every run in old @live { @live.has(run) })
    and every arrival in old arrivals { @live.has(arrival.run) }
  claim every run in @live {
    (old @live).has(run) or any arrival in old arrivals { arrival.run == run }
  }

  var passed = 0
  before = @start_again()
  sorted = arrivals.sorted_by(arrival => arrival.run.block.start)
  for at, arrival in sorted {
    invariant (every run in before[..passed] { @live.has(run) })
      and every other in sorted[..at] { @live.has(other.run) }
    invariant at == sorted.size
      or every run in @live { run.block.start <= sorted[at].run.block.start }

    start = arrival.run.block.start
    var position = before.partition_point(run => run.block.start < start)
    if position < arrival.rank and before[position].block.start == start { position += 1 }
    @live.extend(before[passed..position])
    @live.push(arrival.run)
    passed = position
  }

  @live.extend(before[passed..])
  @spare = before
}

// Empties `live`, and returns what it had.
fn Stage.start_again(edit self) -> List<Run> {
  @spare.clear()
  replace(edit @live, @spare.take())
}

// Returns the position of a run whose first number also belongs to the one before it.
fn find_overlap(sorted: [Run]) -> Int? {
  proved require is_in_order(sorted)
  claim if result is some(at) {
    1 <= at < sorted.size and sorted[at - 1].block.has(sorted[at].block.start)
  }

  claim if result is none { runs_are_apart(sorted) }

  for at in 1..sorted.size {
    if sorted[at].block.start < sorted[at - 1].block.end { return at }
  }

  none
}

pub spec fn are_apart(live: [Lineage]) -> Bool {
  every j in 0..live.size {
    every i in 0..j { live[i].latest.block.end <= live[j].latest.block.start }
  }
}

fn collision(first: Lineage, second: Lineage, when: Day) -> Refusal {
  shared = second.latest.block.start
  date = if when == day.dawn_of_time { "" } else { "on {day.text(when)}, " }
  origins = "{origin(first, shared, when)} and {origin(second, shared, when)}"
  culprit = if (first.latest.since, first.latest.line) > (second.latest.since, second.latest.line) {
    first.latest.line
  } else {
    second.latest.line
  }

  Refusal { line: culprit, reason: "{date}{origins} would both be {number.digits_of(shared)}" }
}

// Says where the line that has the number `shared` on the day `when` has come from.
fn origin(lines: Lineage, shared: Int, when: Day) -> Text {
  now = lines.latest
  before = lines.past.last() else return "a number in the range on line {now.line}"
  if now.since < when { return "a number that line {now.line} moved there before" }

  was = before.block.start + (shared - now.block.start)
  "{number.digits_of(was)} (moved by line {now.line})"
}
