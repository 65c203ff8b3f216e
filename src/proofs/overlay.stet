// Why counting each segment's items puts them in their places.
part of overlay

// How many of the ranges of segments have the segment `at`.
spec fn depth(ranges: [(Int, Int)], at: Int) -> Int {
  ranges.count(range => range.0 <= at and at < range.1)
}

// How many items the segments before `at` have.
spec fn items_before(ranges: [(Int, Int)], at: Int) -> Int {
  claim result >= 0

  if at <= 0 { 0 } else { items_before(ranges, at - 1) + depth(ranges, at - 1) }
}

proof fn segments_follow_on(ranges: [(Int, Int)], count: Int) {
  claim every j in 0..count + 1 {
    every i in 0..j { items_before(ranges, i + 1) <= items_before(ranges, j) }
  }

  claim ranges.size > 0 or every k in 0..count + 1 { items_before(ranges, k) == 0 }
}

// The layers, their edges, and each layer's range of segments.
spec data Layout<T> { layers: List<(Block, T)>, edges: List<Int>, ranges: List<(Int, Int)> }

spec fn Layout.is_valid<T: Plain>(self) -> Bool {
  cuts(@edges, @layers) and @ranges.size == @layers.size and every position, range in @ranges {
    @edges.get(range.0) == @layers[position].0.start
      and @edges.get(range.1) == @layers[position].0.end
  }
}

// Whether the items of the layers from `position` on are at the end of the segment `at`.
spec fn Layout.is_filled<T: Plain>(
  self,
  items: [T],
  firsts: [Size],
  at: Int,
  position: Int,
) -> Bool {
  end = items_before(@ranges, at + 1)
  0 <= position <= @ranges.size == @layers.size
    and 0 <= at < firsts.size == @edges.size
    and firsts[at] == items_before(@ranges, at) + depth(@ranges[..position], at)
    and firsts[at] <= end <= items.size
    and identical(items[firsts[at]..end], covering(@layers[position..], @edges[at]))
}

// A layer adds its item to just the segments in its range.
proof fn adds_layer<T: Plain>(layout: Layout<T>, position: Int) {
  require layout.is_valid(), 0 <= position < layout.layers.size

  (layers, edges, ranges) = (layout.layers, layout.edges, layout.ranges)
  (first, end) = (ranges[position].0, ranges[position].1)
  claim every k in 0..edges.size {
    depth(ranges[..position + 1], k) == depth(ranges[..position], k) + Int(first <= k < end)
  }

  claim every k in 0..edges.size {
    later = covering(layers[position + 1..], edges[k])
    identical(
      covering(layers[position..], edges[k]),
      if first <= k < end { [layers[position].1] + later } else { later },
    )
  }
}
