import random
import ./number { Block }

// Blocks of very different widths make some cells have many edges.
fn any_block(edit rng: random.Rng) -> Block {
  size = [1, 2, 4, 15][rng.below(4)]
  count = rng.between(0, size)
  number.block(List.filled_by(count, _ => "{"0019"[rng.below(4)] - '0'}").join(""), size)
}

test "cells are as wide as the blocks, unless there would be too many" {
  expect digits_to_drop([1200, 1300, 1900], 100) == 2
  expect digits_to_drop([1200, 1201, 1900], 100) == 1
  expect digits_to_drop([1200, 1201, 1900], -1) == number.max_digits
}

// A span that doesn't fit in a leaf has to be searched for.
test "spans of any place and length are found" {
  span = Span {
    first: each(0, (1 << 28) - 1, 1 << 28, 0xffff_ffff),
    count: each(1, 14, 15, 16, 1000),
  }

  overlay = Overlay.of([(number.block("01", 4), 0)])
  atlas = Atlas.of([overlay], covering => if covering.is_empty() { no_items } else { span })
  expect atlas.find(0, 10123) == span and atlas.find(0, 10200) == no_items
}

test "an atlas finds what its overlays do" (seed: u64) {
  var rng = random.new(seed), overlays = List<Overlay<Int>>(), numbers: List<Int> = [1, 100_000]
  for _ in 0..3 {
    count = rng.below(if rng.chance(0.7) { 12 } else { 200 })
    layers = List.filled_by(count, at => (any_block(edit rng), at))
    overlays.push(Overlay.of(layers))
    for (block, _) in layers {
      inside = rng.between(block.start, block.end - 1)
      numbers.extend([block.start - 1, block.start, inside, block.end - 1, block.end])
    }
  }

  var items = List<Int>()
  atlas = Atlas.of(overlays, covering => {
    items.extend(covering)
    Span { first: u32(items.size - covering.size), count: u32(covering.size) }
  })

  for position, overlay in overlays {
    for digits in numbers.filter_map(Number.of) {
      span = atlas.find(u32(position), digits)
      expect items[Int(span.first)..Int(span.first + span.count)] == overlay.at(digits)
    }
  }
}
