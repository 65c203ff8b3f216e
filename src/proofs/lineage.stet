// Why a line keeps its tail, however it's moved.
part of lineage

// Moves `block` from among the numbers that start at `source` to the same place after `target`.
proof fn moves_tails(block: Block, source: Int, target: Int, tail: DigitCount, kept: DigitCount) {
  require 0 <= source <= block.start < block.end <= source + powers_of_ten[kept], target >= 0
  require tail_of(source, kept) == 0, tail_of(target, kept) == 0
  require tail_of(block.start, tail) + (block.end - block.start) <= powers_of_ten[tail]

  left = min(tail, kept)
  claim tail_of(block.start + (target - source), left) == tail_of(block.start, left)
  claim tail_of(block.start, left) + (block.end - block.start) <= powers_of_ten[left]

  number.tail_counts_on(source, kept, block.start - source)
  number.tail_counts_on(target, kept, block.start - source)
  number.shorter_tail(block.start, kept, left)
  number.shorter_tail(block.start + (target - source), kept, left)
}
