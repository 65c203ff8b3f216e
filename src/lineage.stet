// A run of lines that have all been through the same changes.
import ./day { Day }
import ./number { Block, DigitCount }
import ./overlay { Overlay }
import ./plan { Destination, Range, Refusal, Rule }

// The numbers that the lines had from `since` up to, but not including, `until`.
pub data Period {
  block: Block,
  size: DigitCount,
  code_size: DigitCount,
  since: Day,
  until: Day = day.end_of_time,
  line: Int,  // The line of the plan that gave them these numbers.
}

// A rule replaces a prefix, so it moves a block as a whole: the nth number of each period is the
// same line. No rule has touched the last `tail` digits, and the lines share all the digits before
// those.
pub data Lineage { area: Text, tail: DigitCount, past: List<Period> = [], latest: Period }

pub fn Lineage.new(range: Range) -> Lineage {
  latest = Period {
    block: number.block(range.prefix, range.size),
    size: range.size,
    code_size: range.code_size,
    since: range.opened,
    line: range.line,
  }

  Lineage { area: range.area, tail: range.size - range.prefix.size, latest }
}

pub fn Lineage.is_retired(self) -> Bool { @latest.until != day.end_of_time }

pub fn Lineage.retire(edit self, when: Day) { @latest.until = when }

// Replaces the prefix of `rule`, which all of these lines have, with that of `to`.
pub fn Lineage.move(edit self, rule: Rule, to: Destination) {
  kept = @latest.size - rule.prefix.size
  size = DigitCount.of(to.prefix.size + kept) else {
    example = number.digits_of(@latest.block.start)
    reason = "{example} would grow to more than {number.max_digits} digits"
    fail Refusal { line: rule.line, reason }
  }

  shift = number.block(to.prefix, size).start - number.block(rule.prefix, @latest.size).start
  rest_of_code = max(@latest.code_size - rule.prefix.size, 0)
  @past.push(Period { ..@latest, until: rule.day })
  @tail = min(@tail, kept)
  @latest = Period {
    block: @latest.block.shifted(shift),
    size,
    code_size: to.code_size else (to.prefix.size + rest_of_code),
    since: rule.day,
    line: rule.line,
  }
}

// Cuts `whole` wherever one of the overlay's blocks starts or ends, and passes on each part with
// the items that cover it.
pub fn carve<T: Plain, E>(
  take whole: Lineage,
  overlay: Overlay<T>,
  handle: fn(take Lineage, [T]) fails E,
) {
  var rest = whole
  loop {
    start = rest.latest.block.start
    edge = overlay.edge_after(start)
    if edge >= rest.latest.block.end { return handle(rest, overlay.at(start)) }
    handle(rest.split_front(edge - start), overlay.at(start))
  }
}

// Removes the first `count` lines, and returns them.
fn Lineage.split_front(edit self, count: Int) -> Lineage {
  Lineage {
    area: @area,
    tail: @tail,
    past: List.filled_by(@past.size, at => @past[at].split_front(count)),
    latest: @latest.split_front(count),
  }
}

fn Period.split_front(edit self, count: Int) -> Period {
  front = Period { ..self, block: Block { start: @block.start, end: @block.start + count } }
  @block.start += count
  front
}
