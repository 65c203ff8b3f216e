// What one day's rules do to a run of lines, and what it means for those to have followed the plan.
part proofs/rulings

import ./day { Day }
import ./lineage { Lineage, Period }
import ./number { Block, Number }
import ./overlay { Overlay, covering }
import ./plan { Plan, Rule }

// Whether the lines have had every change that was made while they were live, up to and including
// `last_day`, and no other.
pub spec fn follows(lines: Lineage, plan: Plan, last_day: Int) -> Bool {
  opaque

  latest = lines.latest
  latest.since <= last_day
    and (every at, period in lines.past {
      is_quiet(period, plan, period.until)
        and moves(rules_on(plan, period.until), period, lines.past.get(at + 1) else latest)
    })
    and is_quiet(latest, plan, last_day)
    and if lines.is_retired() {
      latest.since < latest.until <= last_day
        and retires(rules_on(plan, latest.until), latest.block)
    }
}

pub spec fn rules_on(plan: Plan, when: Int) -> [Rule] {
  plan.rules.filter(rule => rule.day == when)
}

// Whether no rule changed the numbers between a period's first day and its end.
spec fn is_quiet(period: Period, plan: Plan, last_day: Int) -> Bool {
  every when in period.since + 1..min(period.until, last_day + 1) {
    leaves(rules_on(plan, when), period.block)
  }
}

spec fn leaves(rules: [Rule], block: Block) -> Bool {
  misses(rules, block) or any rule in rules { wins(rule, rules, block) and rule.action is :keep }
}

spec fn retires(rules: [Rule], block: Block) -> Bool {
  any rule in rules { wins(rule, rules, block) and rule.action is :retire }
}

spec fn moves(rules: [Rule], period: Period, next: Period) -> Bool {
  period.since < period.until == next.since and any rule in rules {
    wins(rule, rules, period.block)
      and rule.action is :move(to)
      and period.becomes(next, rule.prefix, to.prefix)
  }
}

// Whether a rule's prefix is the longest that matches, for each of a block's numbers.
spec fn wins(rule: Rule, rules: [Rule], block: Block) -> Bool {
  every n in block.start..block.end {
    rule.matches(n) and every other in rules {
      if other.matches(n) { other.prefix.size <= rule.prefix.size }
    }
  }
}

pub spec fn misses(rules: [Rule], block: Block) -> Bool {
  every n in block.start..block.end {
    every rule in rules { not rule.matches(n) }
  }
}

// Whether each layer has a rule's position, and only numbers that match that rule.
pub spec fn are_blocks_of(layers: [(Block, Int)], rules: [Rule]) -> Bool {
  every layer in layers {
    0 <= layer.1 < rules.size
      and every n in layer.0.start..layer.0.end { rules[layer.1].matches(n) }
  }
}

// Whether a number is in a layer of each rule that it matches.
pub spec fn is_laid_out(n: Int, layers: [(Block, Int)], rules: [Rule]) -> Bool {
  every at, rule in rules {
    if rule.matches(n) {
      any layer in layers { layer.1 == at and layer.0.has(n) }
    }
  }
}

// Returns the position of the rule with the longest prefix that a block's numbers have.
fn find_winner(block: Block, rules: [Rule], overlay: Overlay<Int>) -> Int? {
  proved require block.start < block.end and lineage.is_uncut(block, overlay.layers)
  proved require are_blocks_of(overlay.layers, rules)
    and every n in block.start..block.end { is_laid_out(n, overlay.layers, rules) }
  claim match result {
    some(at) => 0 <= at < rules.size and wins(rules[at], rules, block)
    none => misses(rules, block)
  }

  matching = overlay.at(block.start)
  matching.max_by(at => rules[at].prefix.size)
}

// Applies the one of the day's rules that wins for these lines, and returns its line in the plan.
pub fn obey(
  edit lines: Lineage,
  rules: [Rule],
  overlay: Overlay<Int>,
  plan: ProofOnly<Plan>,
  when: Day,
) -> Int? {
  proved require rules == rules_on(plan, when)
    and lineage.is_uncut(lines.latest.block, overlay.layers)
  proved require are_blocks_of(overlay.layers, rules)
    and every n in lines.latest.block.start..lines.latest.block.end {
      is_laid_out(n, overlay.layers, rules)
    }

  proved require follows(lines, plan, when - 1) and not lines.is_retired()
  claim if succeeds { follows(lines, plan, when) }
  claim every range in plan.ranges {
    every n: Number {
      fails or lines.has_line(range, n) == (old lines).has_line(range, n)
    }
  }

  winner = find_winner(lines.latest.block, rules, overlay) else return none
  rule = rules[winner]
  match rule.action {
    :move(to) => lines.move(rule, to)
    :retire => lines.retire(when)
    :keep => {}
  }

  rule.line
}
