// Blocks of numbers laid over each other, each with an item, to look up which of them cover a
// number.
import ./number { Block }

// The blocks' ends cut the numbers into segments. Segment i runs from edges[i] to edges[i + 1], and
// its items run from firsts[i] to firsts[i + 1].
pub type Overlay<T> { pub readonly edges: List<Int>, firsts: List<Size>, items: List<T> }

pub fn Overlay.of<T: Plain>(layers: [(Block, T)]) -> Overlay<T> {
  var edges: List<Int> = [Int.min_value(), Int.max_value()]
  for (block, _) in layers { edges.extend([block.start, block.end]) }
  edges.sort()
  edges.dedup()

  var segments = List.filled(edges.size - 1, List<T>())
  for (block, item) in layers {
    for at in segment_of(edges, block.start)..segment_of(edges, block.end) {
      segments[at].push(item)
    }
  }

  var firsts: List<Size> = [0], items = List<T>()
  for segment in segments {
    items.extend(segment)
    firsts.push(items.size)
  }

  Overlay { edges, firsts, items }
}

// Returns the items of the blocks that have `number`, in the order that they were given.
pub fn Overlay.at<T: Plain>(self, number: Int) -> [T] { @segment(segment_of(@edges, number)) }

pub fn Overlay.segment<T: Plain>(self, at: Int) -> [T] { @items[@firsts[at]..@firsts[at + 1]] }

// Returns the next number at which a block starts or ends.
pub fn Overlay.edge_after<T: Plain>(self, number: Int) -> Int {
  @edges[segment_of(@edges, number) + 1]
}

fn segment_of(edges: [Int], number: Int) -> Int {
  edges.partition_point(edge => edge <= number) - 1
}
