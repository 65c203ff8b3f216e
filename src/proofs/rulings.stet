// Why lines that have followed the plan still do after each thing that can happen to them.
part of rulings

proof fn finds_the_matches(block: Block, rules: [Rule], layers: [(Block, Int)]) {
  require block.start < block.end, lineage.is_uncut(block, layers), are_blocks_of(layers, rules)
  require every n in block.start..block.end { is_laid_out(n, layers, rules) }

  matching = covering(layers, block.start)
  claim every at in matching {
    0 <= at < rules.size and every n in block.start..block.end { rules[at].matches(n) }
  }

  claim every n in block.start..block.end {
    every at, rule in rules {
      if rule.matches(n) { matching.has(at) }
    }
  }
}

proof fn stays_a_day(lines: Lineage, plan: Plan, when: Int) {
  require follows(lines, plan, when - 1), leaves(rules_on(plan, when), lines.latest.block)
  claim follows(lines, plan, when)
}

pub proof fn is_missed(lines: Lineage, plan: Plan, when: Int) {
  require follows(lines, plan, when - 1), misses(rules_on(plan, when), lines.latest.block)
  claim follows(lines, plan, when)
}

proof fn moves_on(before: Lineage, after: Lineage, plan: Plan, when: Day) {
  ended = Period { ..before.latest, until: when }

  require follows(before, plan, when - 1), not before.is_retired(), not after.is_retired()
  require after.past == before.past + [ended], after.latest.since == when
  require any rule in rules_on(plan, when) {
    wins(rule, rules_on(plan, when), ended.block)
      and rule.action is :move(to)
      and before.latest.becomes(after.latest, rule.prefix, to.prefix)
  }

  claim follows(after, plan, when)
}

proof fn ends(before: Lineage, after: Lineage, plan: Plan, when: Day) {
  require follows(before, plan, when - 1), not before.is_retired()
  require after.past == before.past, after.latest == Period { ..before.latest, until: when }
  require retires(rules_on(plan, when), before.latest.block)
  claim follows(after, plan, when)
}

pub proof fn opens(lines: Lineage, plan: Plan) {
  require lines.past.is_empty(), not lines.is_retired()
  claim follows(lines, plan, lines.latest.since)
}

// Nothing happens to lines that are retired, or on days that have no rules.
pub proof fn waits(lines: Lineage, plan: Plan, when: Int, later: Int) {
  require follows(lines, plan, when), when <= later
  require lines.is_retired() or every rule in plan.rules { not when < rule.day <= later }
  claim follows(lines, plan, later)

  if not lines.is_retired() {
    prove every between in when + 1..later + 1 { rules_on(plan, between).is_empty() }
  }
}

pub proof fn part_follows(lines: Lineage, whole: Lineage, plan: Plan, last_day: Int) {
  require follows(whole, plan, last_day), lines.is_part_of(whole)
  claim follows(lines, plan, last_day)

  skipped = lines.latest.block.start - whole.latest.block.start
  prove every at, period in lines.past {
    is_quiet(period, plan, period.until)
      and moves(rules_on(plan, period.until), period, lines.past.get(at + 1) else lines.latest)
  } by {
    part_is_quiet(period, whole.past[at], skipped, plan, period.until)
    part_moves(
      rules_on(plan, period.until),
      period,
      lines.past.get(at + 1) else lines.latest,
      whole.past[at],
      whole.past.get(at + 1) else whole.latest,
      skipped,
    )
  }

  part_is_quiet(lines.latest, whole.latest, skipped, plan, last_day)
}

proof fn part_is_quiet(period: Period, whole: Period, skipped: Int, plan: Plan, last_day: Int) {
  require is_quiet(whole, plan, last_day), period.is_part_of(whole, skipped)
  claim is_quiet(period, plan, last_day)
}

proof fn part_moves(
  rules: [Rule],
  period: Period,
  next: Period,
  whole: Period,
  whole_next: Period,
  skipped: Int,
) {
  require moves(rules, whole, whole_next), period.count() == next.count()
  require period.is_part_of(whole, skipped), next.is_part_of(whole_next, skipped)
  claim moves(rules, period, next)
}
