// What's true of the runs between one step of the replay and the next.
part of history

spec fn runs_are_apart(runs: [Run]) -> Bool {
  every j in 0..runs.size {
    every i in 0..j { runs[i].block.end <= runs[j].block.start }
  }
}

spec fn comes_before(earlier: [Run], later: [Run]) -> Bool {
  every first in earlier {
    every second in later { first.block.start <= second.block.start }
  }
}

spec fn is_in_order(runs: [Run]) -> Bool {
  every j in 0..runs.size {
    every i in 0..j { runs[i].block.start <= runs[j].block.start }
  }
}

spec fn is_of_one_size(block: Block) -> Bool {
  size = number.spelling(block.start).size
  block.start < block.end
    and number.has_size(block.start, size)
    and number.has_size(block.end - 1, size)
}

// Whether a run has the block of a live lineage that has followed the plan, unless that lineage has
// been removed.
spec fn is_current(run: Run, lineages: [Lineage?], plan: Plan, when: Int) -> Bool {
  is_of_one_size(run.block)
    and run.lineage < lineages.size
    and if lineages[run.lineage] is some(lines) {
      lines.latest.block == run.block and not lines.is_retired() and follows(lines, plan, when)
    }
}

spec fn Stage.describes(self, runs: [Run], plan: Plan, when: Int) -> Bool {
  every run in runs { is_current(run, @lineages, plan, when) }
}

spec fn Stage.expects(self, arrivals: [Arrival], plan: Plan, when: Int) -> Bool {
  every arrival in arrivals { is_current(arrival.run, @lineages, plan, when) }
}

// Whether each line that has opened by a day is on the stage or among the `others`.
spec fn Stage.keeps(self, others: [Lineage], plan: Plan, when: Int) -> Bool {
  every range in plan.ranges { range.opened > when or @keeps_range(others, range) }
}

spec fn Stage.keeps_range(self, others: [Lineage], range: Range) -> Bool {
  every n: Number {
    not range.has(n)
      or (any slot in @lineages { slot is some(lines) and lines.has_line(range, n) })
      or any lines in others { lines.has_line(range, n) }
  }
}

// Whether each lineage on the stage has a run.
spec fn Stage.lists(self, runs: [Run], arrivals: [Arrival]) -> Bool {
  every at, slot in @lineages {
    slot is none
      or (any run in runs { run.lineage == at })
      or any arrival in arrivals { arrival.run.lineage == at }
  }
}

spec fn all_follow(lineages: [Lineage], plan: Plan, when: Int) -> Bool {
  every lines in lineages { follows(lines, plan, when) }
}

// What's true at the end of each day.
spec fn Stage.has_played(self, retired: [Lineage], plan: Plan, when: Int) -> Bool {
  is_in_order(@live)
    and runs_are_apart(@live)
    and @describes(@live, plan, when)
    and all_follow(retired, plan, when)
    and @keeps(retired, plan, when)
    and @lists(@live, [])
}

spec fn day_before(days: [Day], next: Int) -> Int {
  if days.get(next - 1) is some(when) { when } else { -1 }
}

proof fn all_wait(lineages: [Lineage], plan: Plan, when: Int, later: Int) {
  require all_follow(lineages, plan, when), when <= later
  require (every lines in lineages { lines.is_retired() })
    or every rule in plan.rules { not when < rule.day <= later }
  claim all_follow(lineages, plan, later)
}

proof fn runs_wait(stage: Stage, plan: Plan, when: Int, later: Int) {
  require stage.describes(stage.live, plan, when), when <= later
  require every rule in plan.rules { not when < rule.day <= later }
  claim stage.describes(stage.live, plan, later)
}

proof fn runs_are_missed(stage: Stage, runs: [Run], from: Int, to: Int, plan: Plan, when: Int) {
  require 0 <= from <= to <= runs.size, stage.describes(runs, plan, when - 1)
  require every at in from..to { rulings.misses(rules_on(plan, when), runs[at].block) }
  claim stage.describes(runs[from..to], plan, when)
}

spec fn overlap(a: Block, b: Block) -> Bool { a.start < b.end and b.start < a.end }

spec fn lays_out(layers: [(Block, Int)], live: [Run], rules: [Rule]) -> Bool {
  every run in live {
    every n in run.block.start..run.block.end { is_laid_out(n, layers, rules) }
  }
}

spec fn lists_overlaps(touched: [Int], live: [Run], layers: [(Block, Int)]) -> Bool {
  (every position in touched { 0 <= position < live.size }) and every position, run in live {
    touched.has(position) or every layer in layers { not overlap(run.block, layer.0) }
  }
}

spec fn adds_overlaps(before: [Int], after: [Int], live: [Run], blocks: [Block]) -> Bool {
  (every position in before { after.has(position) })
    and (every position in after { before.has(position) or 0 <= position < live.size })
    and every position, run in live {
      after.has(position) or every block in blocks { not overlap(run.block, block) }
    }
}

// Whether the blocks have only numbers that match a rule, and all the live ones of less than
// `size`.
spec fn have_matches(blocks: [Block], live: [Run], rule: Rule, size: Int) -> Bool {
  (every block in blocks {
    every n in block.start..block.end { rule.matches(n) }
  })
    and every run in live {
      every n in run.block.start..run.block.end {
        if rule.matches(n) and number.spelling(n).size < size {
          any block in blocks { block.has(n) }
        }
      }
    }
}

spec fn is_block_of(block: Block, rule: Rule, size: Int) -> Bool {
  number.has_size(block.start, size)
    and (every n in block.start..block.end { rule.matches(n) })
    and every n: number.Number {
      if number.has_size(n, size) and rule.matches(n) { block.has(n) }
    }
}

proof fn have_their_sizes(live: [Run]) {
  require every run in live { is_of_one_size(run.block) }
  claim every run in live {
    every n in run.block.start..run.block.end { number.has_size(n, number.spelling(n).size) }
  } by {
    number.spells_its_size(n, number.spelling(run.block.start).size)
  }
}

proof fn adds_block(
  before: [Block],
  after: [Block],
  live: [Run],
  rule: Rule,
  size: Int,
  block: Block,
) {
  require have_matches(before, live, rule, size), is_block_of(block, rule, size)
  require every run in live { is_of_one_size(run.block) }
  require after == before + [block]
    or (after == before and every run in live { not overlap(run.block, block) })
  claim have_matches(after, live, rule, size + 1)

  have_their_sizes(live)
}

proof fn has_no_later_match(blocks: [Block], live: [Run], rule: Rule, size: Int, block: Block) {
  require have_matches(blocks, live, rule, size), is_block_of(block, rule, size)
  require every run in live { is_of_one_size(run.block) and run.block.end <= block.start }
  claim have_matches(blocks, live, rule, number.max_digits + 1)

  have_their_sizes(live)
}

proof fn adds_layers(
  before: [(Block, Int)],
  after: [(Block, Int)],
  blocks: [Block],
  live: [Run],
  rules: [Rule],
  at: Size,
) {
  require at < rules.size, after == before + blocks.map(block => (block, at))
  require lays_out(before, live, rules[..at]),
    have_matches(blocks, live, rules[at], number.max_digits + 1)
  require every run in live { is_of_one_size(run.block) }
  claim lays_out(after, live, rules[..at + 1])

  have_their_sizes(live)
}
