// Why a line keeps its tail, however it's moved.
part of lineage

// Moves `block` from among the numbers that start at `source` to the same place after `target`.
proof fn moves_tails(block: Block, source: Int, target: Int, tail: DigitCount, kept: DigitCount) {
  require 0 <= source <= block.start < block.end <= source + powers_of_ten[kept], target >= 0
  require tail_of(source, kept) == 0, tail_of(target, kept) == 0
  require tail_of(block.start, tail) + (block.end - block.start) <= powers_of_ten[tail]

  left = min(tail, kept)
  claim tail_of(block.start + (target - source), left) == tail_of(block.start, left)
  claim tail_of(block.start, left) + (block.end - block.start) <= powers_of_ten[left]

  number.tail_counts_on(source, kept, block.start - source)
  number.tail_counts_on(target, kept, block.start - source)
  number.shorter_tail(block.start, kept, left)
  number.shorter_tail(block.start + (target - source), kept, left)
}

pub proof fn parts_have_its_lines(whole: Lineage, parts: [Lineage], range: Range, n: Int) {
  require whole.has_line(range, n), every lines in parts { lines.is_part_of(whole) }
  require every now in whole.latest.block.start..whole.latest.block.end {
    any lines in parts { lines.latest.block.has(now) }
  }

  claim any lines in parts { lines.has_line(range, n) }

  now = n - (whole.past.first() else whole.latest).block.start + whole.latest.block.start
  prove whole.latest.block.has(now)
}

// A line's latest number is the head, and then the tail of any number that it has had.
pub proof fn splits_at_tail(lines: Lineage, age: Int, was: Int) {
  period = lines.period(age)
  now = was + (lines.latest.block.start - period.block.start)

  require period.block.has(was)

  claim spelling(was).size == period.size >= period.code_size + lines.tail
  claim spelling(now) == lines.head() + spelling(was)[period.size - lines.tail..]
  claim lines.head().size == lines.latest.size - lines.tail
  claim tail_of(was, lines.tail)
    == tail_of(lines.latest.block.start, lines.tail) + (was - period.block.start)

  prove period.has_tails(lines.tail, tail_of(lines.latest.block.start, lines.tail))
    and period.count() == lines.latest.count()
  number.tail_counts_on(period.block.start, lines.tail, was - period.block.start)
  number.tail_counts_on(lines.latest.block.start, lines.tail, was - period.block.start)
  number.spells_head_and_tail(was, period.size, lines.tail)
  number.spells_head_and_tail(now, lines.latest.size, lines.tail)
}
