// Blocks of numbers laid over each other, each with an item, to look up which of them cover a
// number.
part proofs/overlay

import ./number { Block }

// The blocks' ends cut the numbers into segments. Segment i runs from edges[i] to edges[i + 1], and
// its items run from firsts[i] to firsts[i + 1].
pub type Overlay<T> {
  pub readonly edges: List<Int>,
  firsts: List<Size>,
  items: List<T>,
  pub readonly layers: ProofOnly<List<(Block, T)>>,
}
  claim cuts(@edges, @layers) and @firsts.size == @edges.size
  claim every at in 0..@edges.size - 1 {
    @firsts[at] <= @firsts[at + 1] <= @items.size
      and identical(@items[@firsts[at]..@firsts[at + 1]], covering(@layers, @edges[at]))
  }

// The plain version: the items of the blocks that have a number.
pub spec fn covering<T: Exact>(layers: [(Block, T)], number: Int) -> [T] {
  layers.filter(layer => layer.0.start <= number and number < layer.0.end).map(layer => layer.1)
}

// Whether the edges rise from the lowest Int to the highest, and include both ends of each block.
spec fn cuts<T: Exact>(edges: [Int], layers: [(Block, T)]) -> Bool {
  edges.first() == Int.min_value()
    and edges.last() == Int.max_value()
    and (every j in 0..edges.size {
      every i in 0..j { edges[i] < edges[j] }
    })
    and every layer in layers { edges.has(layer.0.start) and edges.has(layer.0.end) }
}

pub fn Overlay.of<T: Plain>(layers: [(Block, T)]) -> Overlay<T> {
  claim identical(result.layers, layers)

  edges = edges_of(layers)
  ranges =
    layers.map(((block, _)) => (segment_of(edges, block.start), segment_of(edges, block.end)))
  spec layout = Layout { layers, edges, ranges }
  prove layout.is_valid()

  // Each segment's items are counted first, so that they can then go straight to their places.
  var firsts = segment_ends(ranges, edges.size), items = List<T>()
  if layers.first() is some((_, filler)) { items.grow_to(firsts[firsts.size - 1], filler) }
  proof segments_follow_on(ranges, edges.size)
  for position, (first, end) in reverse ranges {
    invariant every k in 0..edges.size { layout.is_filled(items, firsts, k, position) }

    proof adds_layer(layout, position)
    for at in first..end {
      invariant every k in 0..edges.size {
        layout.is_filled(items, firsts, k, position + Int(not first <= k < min(at, end)))
      }

      firsts[at] -= 1
      items[firsts[at]] = layers[position].1
    }
  }

  Overlay { edges, firsts, items, layers: proof_only(layers) }
}

fn edges_of<T: Plain>(layers: [(Block, T)]) -> List<Int> {
  claim cuts(result, layers)

  var edges: List<Int> = [Int.min_value(), Int.max_value()]
  for at, (block, _) in layers {
    invariant edges.has(Int.min_value()) and edges.has(Int.max_value())
    invariant every layer in layers[..at] { edges.has(layer.0.start) and edges.has(layer.0.end) }

    edges.extend([block.start, block.end])
  }

  edges.sort()
  edges.dedup()
  edges
}

// Takes each block's range of segments, and returns where each segment's items will end.
fn segment_ends(ranges: [(Int, Int)], count: Size) -> List<Size> {
  claim result.size == count and every k in 0..count { result[k] == items_before(ranges, k + 1) }

  var ends = List<Size>.filled(count, 0)
  for (first, end) in ranges {
    for at in first..end { ends[at] += 1 }
  }

  for at in 1..count {
    invariant every k in 0..count {
      ends[k] == if k < at { items_before(ranges, k + 1) } else { depth(ranges, k) }
    }

    ends[at] += ends[at - 1]
  }

  ends
}

// Returns the items of the blocks that have `number`, in the order that they were given.
pub fn Overlay.at<T: Plain>(self, number: Int) -> [T] {
  claim identical(result, covering(@layers, number))

  at = segment_of(@edges, number)
  proof filter_same(
    @layers,
    layer => layer.0.start <= number and number < layer.0.end,
    layer => layer.0.start <= @edges[at] and @edges[at] < layer.0.end,
  )
  @segment(at)
}

pub fn Overlay.segment<T: Plain>(self, at: Int) -> [T] { @items[@firsts[at]..@firsts[at + 1]] }

// Returns the next number at which a block starts or ends.
pub fn Overlay.edge_after<T: Plain>(self, number: Int) -> Int {
  claim result > number
  claim every layer in @layers {
    not number < layer.0.start < result and not number < layer.0.end < result
  }

  @edges[segment_of(@edges, number) + 1]
}

fn segment_of(edges: [Int], number: Int) -> Int {
  edges.partition_point(edge => edge <= number) - 1
}
