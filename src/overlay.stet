// Blocks of numbers laid over each other, each with an item, to look up which of them cover a
// number.
import ./number { Block }

// The blocks' ends cut the numbers into segments. Segment i runs from edges[i] to edges[i + 1], and
// its items run from firsts[i] to firsts[i + 1].
pub type Overlay<T> { pub readonly edges: List<Int>, firsts: List<Size>, items: List<T> }

pub fn Overlay.of<T: Plain>(layers: [(Block, T)]) -> Overlay<T> {
  var edges: List<Int> = [Int.min_value(), Int.max_value()]
  for (block, _) in layers { edges.extend([block.start, block.end]) }
  edges.sort()
  edges.dedup()

  // Each segment's items are counted first, so that they can then go straight to their places.
  var firsts = List<Size>.filled(edges.size, 0)
  ranges =
    layers.map(((block, _)) => (segment_of(edges, block.start), segment_of(edges, block.end)))
  for (first, end) in ranges {
    for at in first..end { firsts[at] += 1 }
  }

  for at in 1..firsts.size { firsts[at] += firsts[at - 1] }
  var items = List<T>()
  if layers.first() is some((_, filler)) { items.grow_to(firsts[firsts.size - 1], filler) }
  for position, (first, end) in reverse ranges {
    for at in first..end {
      firsts[at] -= 1
      items[firsts[at]] = layers[position].1
    }
  }

  Overlay { edges, firsts, items }
}

// Returns the items of the blocks that have `number`, in the order that they were given.
pub fn Overlay.at<T: Plain>(self, number: Int) -> [T] { @segment(segment_of(@edges, number)) }

pub fn Overlay.segment<T: Plain>(self, at: Int) -> [T] { @items[@firsts[at]..@firsts[at + 1]] }

// Returns the next number at which a block starts or ends.
pub fn Overlay.edge_after<T: Plain>(self, number: Int) -> Int {
  @edges[segment_of(@edges, number) + 1]
}

fn segment_of(edges: [Int], number: Int) -> Int {
  edges.partition_point(edge => edge <= number) - 1
}
