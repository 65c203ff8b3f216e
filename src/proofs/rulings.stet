// Why lines that have followed the plan still do after each thing that can happen to them.
part of rulings

pub proof fn opens(lines: Lineage, plan: Plan) {
  require lines.past.is_empty(), not lines.is_retired()
  claim follows(lines, plan, lines.latest.since)
}

// Nothing happens to lines that are retired, or on days that have no rules.
pub proof fn waits(lines: Lineage, plan: Plan, when: Int, later: Int) {
  require follows(lines, plan, when), when <= later
  require lines.is_retired() or every rule in plan.rules { not when < rule.day <= later }
  claim follows(lines, plan, later)
}

pub proof fn part_follows(lines: Lineage, whole: Lineage, plan: Plan, last_day: Int) {
  require follows(whole, plan, last_day), lines.is_part_of(whole)
  claim follows(lines, plan, last_day)

  skipped = lines.latest.block.start - whole.latest.block.start
  prove every at, period in lines.past {
    is_quiet(period, plan, period.until)
      and moves(rules_on(plan, period.until), period, lines.past.get(at + 1) else lines.latest)
  } by {
    part_is_quiet(period, whole.past[at], skipped, plan, period.until)
  }
}

proof fn part_is_quiet(period: Period, whole: Period, skipped: Int, plan: Plan, last_day: Int) {
  require is_quiet(whole, plan, last_day), period.is_part_of(whole, skipped)
  claim is_quiet(period, plan, last_day)
}
