// A run of lines that have all been through the same changes.
part proofs/lineage

import ./day { Day }
import ./number { Block, DigitCount, Digits, Number, has_size, powers_of_ten, spelling, tail_of }
import ./overlay { Overlay }
import ./plan { Destination, Range, Refusal, Rule }

// The numbers that the lines had from `since` up to, but not including, `until`.
pub data Period {
  block: Block,
  size: DigitCount,
  code_size: DigitCount,
  since: Day,
  until: Day = day.end_of_time,
  line: Int,  // The line of the plan that gave them these numbers.
}

pub spec fn Period.count(self) -> Int { @block.end - @block.start }

// Whether the numbers are of the period's size, and their last `tail` digits are outside the area
// code, and count up from `first` without running over.
pub spec fn Period.has_tails(self, tail: DigitCount, first: Int) -> Bool {
  has_size(@block.start, @size)
    and has_size(@block.end - 1, @size)
    and @code_size + tail <= @size
    and tail_of(@block.start, tail) == first
    and 0 < @count() <= powers_of_ten[tail] - first
}

// A rule replaces a prefix, so it moves a block as a whole: the nth number of each period is the
// same line. No rule has touched the last `tail` digits, and the lines share all the digits before
// those.
pub type Lineage {
  pub readonly area_key: Text,
  pub readonly tail: DigitCount,
  pub readonly past: List<Period> = [],
  pub readonly latest: Period,
}
  claim @latest.has_tails(@tail, tail_of(@latest.block.start, @tail))
  claim every period in @past {
    period.has_tails(@tail, tail_of(@latest.block.start, @tail))
      and period.count() == @latest.count()
  }

// Whether one of the lines is the one that a range opened with the number `n`.
pub spec fn Lineage.has_line(self, range: Range, n: Int) -> Bool {
  first = @past.first() else @latest
  first.line == range.line and first.since == range.opened and first.block.has(n)
}

pub fn Lineage.new(range: Range) -> Lineage {
  claim every n: Number { result.has_line(range, n) == range.has(n) }

  latest = Period {
    block: number.block(range.prefix, range.size),
    size: range.size,
    code_size: range.code_size,
    since: range.opened,
    line: range.line,
  }

  Lineage { area_key: range.area_key, tail: range.size - range.prefix.size, latest }
}

// The numbers that the lines had `age` changes ago.
pub spec fn Lineage.period(self, age: Int) -> Period { @past.get(@past.size - age) else @latest }

// The digits that the lines' latest numbers all begin with.
pub spec fn Lineage.head(self) -> [u8] { spelling(@latest.block.start / powers_of_ten[@tail]) }

pub fn Lineage.is_retired(self) -> Bool { @latest.until != day.end_of_time }

pub fn Lineage.retire(edit self, when: Day) { @latest.until = when }

// Whether each line has the same digits in `next`, but with `to` in place of the prefix `from`.
pub spec fn Period.becomes(self, next: Period, from: Str, to: Str) -> Bool {
  next.count() == @count() and every n in @block.start..@block.end {
    from.bytes.is_prefix_of(spelling(n))
      and spelling(n + (next.block.start - @block.start)) == to.bytes + spelling(n)[from.size..]
  }
}

// Replaces the prefix of `rule`, which all of these lines have, with that of `to`.
pub fn Lineage.move(edit self, rule: Rule, to: Destination) {
  proved require every n in @latest.block.start..@latest.block.end { rule.matches(n) }
  claim fails == (old @latest.size - rule.prefix.size + to.prefix.size > number.max_digits)
  claim if succeeds {
    @past == old @past + [Period { ..old @latest, until: rule.day }]
      and @latest.since == rule.day
      and not @is_retired()
      and (old @latest).becomes(@latest, rule.prefix, to.prefix)
  }

  // A move that changes only local digits, and names no code, leaves each line with the code it
  // had.
  claim every n in old @latest.block.start..old @latest.block.end {
    code = spelling(n).first_items(old @latest.code_size)
    if succeeds
        and to.code_size is none
        and rule.prefix.size > code.size
        and code.is_prefix_of(to.prefix.bytes) {
      @latest.code_size == code.size
    }
  }

  kept = @latest.size - rule.prefix.size
  size = DigitCount.of(to.prefix.size + kept) else {
    example = number.digits_of(@latest.block.start)
    reason = "{example} would grow to more than {number.max_digits} digits"
    fail Refusal { line: rule.line, reason }
  }

  (source, target) = (number.block(rule.prefix, @latest.size), number.block(to.prefix, size))
  prove source.has(@latest.block.start) and source.has(@latest.block.end - 1)
  proof moves_tails(@latest.block, source.start, target.start, @tail, kept)
  prove every period in @past {
    tail_of(period.block.start, min(@tail, kept)) == tail_of(@latest.block.start, min(@tail, kept))
  } by {
    number.shorter_tail(period.block.start, @tail, min(@tail, kept))
    number.shorter_tail(@latest.block.start, @tail, min(@tail, kept))
  }

  shift = target.start - source.start
  @past.push(Period { ..@latest, until: rule.day })
  @tail = min(@tail, kept)
  @latest = Period {
    block: @latest.block.shifted(shift),
    size,
    code_size: code_size_after(@latest.code_size, rule.prefix, to),
    since: rule.day,
    line: rule.line,
  }
}

// Returns the size of a number's area code once its prefix `from` has been moved. A move that stays
// within the area keeps the code. After any other, it's the destination and what's left of the
// code.
fn code_size_after(code_size: DigitCount, from: Digits, to: Destination) -> Int {
  if to.code_size is some(given) { return given }
  if from.size > code_size and to.prefix.bytes.starts_with(from.bytes[..code_size]) {
    return code_size
  }

  to.prefix.size + max(code_size - from.size, 0)
}

// Cuts `whole` wherever one of the overlay's blocks starts or ends, so that the same blocks cover
// all of a part's lines.
pub fn carve<T: Plain>(take whole: Lineage, overlay: Overlay<T>) -> List<Lineage> {
  claim every lines in result {
    lines.is_part_of(old whole) and is_uncut(lines.latest.block, overlay.layers)
  }

  // No line is lost.
  claim every n in old whole.latest.block.start..old whole.latest.block.end {
    any lines in result { lines.latest.block.has(n) }
  }

  var parts = List<Lineage>(), rest = whole
  loop {
    invariant rest.is_part_of(old whole) and rest.latest.block.end == old whole.latest.block.end

    start = rest.latest.block.start
    edge = overlay.edge_after(start)
    if edge >= rest.latest.block.end { break }
    parts.push(rest.split_front(edge - start))
  }

  parts.push(rest)
  parts
}

pub spec fn is_uncut<T: Exact>(block: Block, layers: [(Block, T)]) -> Bool {
  every layer in layers {
    not block.start < layer.0.start < block.end and not block.start < layer.0.end < block.end
  }
}

// Whether these are some of the lines of `whole`, with the same past.
pub spec fn Lineage.is_part_of(self, whole: Lineage) -> Bool {
  skipped = @latest.block.start - whole.latest.block.start
  @tail == whole.tail
    and @latest.is_part_of(whole.latest, skipped)
    and @past.size == whole.past.size
    and every at, period in @past { period.is_part_of(whole.past[at], skipped) }
}

pub spec fn Period.is_part_of(self, whole: Period, skipped: Int) -> Bool {
  skipped >= 0
    and @block.start == whole.block.start + skipped
    and @block.end <= whole.block.end
    and self == Period { ..whole, block: @block }
}

// Removes the first `count` lines, and returns them.
fn Lineage.split_front(edit self, count: Int) -> Lineage {
  proved require 0 < count < @latest.count()
  claim result.is_part_of(old self) and @is_part_of(old self)
  claim result.latest.block == Block { start: old @latest.block.start, end: @latest.block.start }
  claim @latest.block.start == old @latest.block.start + count
    and @latest.block.end == old @latest.block.end

  proof number.tail_counts_on(@latest.block.start, @tail, count)
  prove every period in @past {
    tail_of(period.block.start + count, @tail) == tail_of(period.block.start, @tail) + count
  }

  Lineage {
    area_key: @area_key,
    tail: @tail,
    past: List.filled_by(@past.size, at => @past[at].split_front(count)),
    latest: @latest.split_front(count),
  }
}

fn Period.split_front(edit self, count: Int) -> Period {
  front = Period { ..self, block: Block { start: @block.start, end: @block.start + count } }
  @block.start += count
  front
}
