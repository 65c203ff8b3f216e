// Overlays of numbers, indexed so that a lookup takes no search and very little of the cache.
//
// The numbers of one size in one overlay make a shelf. A shelf is divided into cells by the digits
// that its blocks' prefixes usually have, so nearly every cell lies within one segment. A bit marks
// each cell that differs from the one before, and counting those bits finds the cell's leaf.
import ./number { DigitCount, Number, Reciprocal }
import ./overlay { Overlay }

// These limit the cells where small blocks lie far apart. Past them, cells get wider, and more
// lookups take a search.
const cells_per_edge = 512
const cells_in_all = 1 << 28

// A segment's items, as a range of the caller's list.
pub data Span { first: u32, count: u32 }

pub const no_items = Span { first: 0, count: 0 }

// A span, with its count in the low bits. Or it's `crowded`, if the cell has several segments or
// its span doesn't fit.
type Leaf = u32

const count_bits = 4
const crowded: Leaf = (1 << count_bits) - 1

fn leaf_of(span: Span) -> Leaf {
  fits = span.count < crowded and span.first < 1 << (32 - count_bits)
  if fits { (span.first << count_bits) | span.count } else { crowded }
}

// Divided by the cells' width, a number is `lowest` plus its cell's position on the shelf. The cell
// at the position `outside` is for any other number.
data Shelf { width: Reciprocal, lowest: Size, first_cell: u32, outside: u32 }

const empty_shelf = Shelf { width: number.reciprocals[0], lowest: 0, first_cell: 0, outside: 0 }

// The marks of 32 cells, and the position of the last leaf before them.
data Word { marks: u32, last_leaf: u32 }

pub type Atlas {
  // Where each size's shelves begin, with one for each overlay. Sizes with no numbers share the
  // first.
  first_shelves: [Size; number.max_digits + 1] = [0; number.max_digits + 1],
  shelves: List<Shelf>,
  // The first cell has the first leaf without a mark, and is empty.
  words: List<Word> = [Word { marks: 0, last_leaf: 0 }],
  leaves: List<Leaf> = [0],
  last_cell: Size = 0,
  // Each overlay's edges and its segments' spans, to search in a crowded cell.
  segments: List<(List<Int>, List<Span>)> = [],
}

// `span_of` says where a segment's items are.
pub fn Atlas.of<T: Plain>(overlays: [Overlay<T>], span_of: fn([T]) -> Span) -> Atlas {
  var atlas = Atlas { shelves: List.filled(overlays.size, empty_shelf) }
  for position, overlay in overlays {
    edges = overlay.edges
    spans = List.filled_by(edges.size - 1, at => span_of(overlay.segment(at)))
    var first = 1
    while first < edges.size - 1 {
      size = number.size_of(edges[first])
      if atlas.first_shelves[size] == 0 {
        atlas.first_shelves[size] = atlas.shelves.size
        atlas.shelves.grow_by(overlays.size, empty_shelf)
      }

      end = edges.partition_point(edge => edge <= 2 * number.powers_of_ten[size])
      shelf = atlas.add_shelf(edges[first..end], spans[first..end])
      atlas.shelves[atlas.first_shelves[size] + position] = shelf
      first = end
    }

    atlas.segments.push((edges, spans))
  }

  atlas
}

// Takes the edges of one size, and the span that follows each. The last of those is empty.
fn Atlas.add_shelf(edit self, edges: [Int], spans: [Span]) -> Shelf {
  dropped = digits_to_drop(edges, min(edges.size * cells_per_edge, cells_in_all - @last_cell))
  lowest = number.without_last(edges[0], dropped)
  first_cell = @last_cell + 1
  for at, edge in edges {
    prefix = number.without_last(edge, dropped)
    cell = first_cell + (prefix - lowest)
    if prefix * number.powers_of_ten[dropped] == edge {
      @mark(cell, leaf_of(spans[at]))
    } else {
      // An earlier edge in this cell has already marked the next one.
      if cell >= @last_cell { @mark(cell, crowded) }
      @mark(cell + 1, leaf_of(spans[at]))
    }
  }

  width = number.reciprocals[dropped]
  Shelf { width, lowest, first_cell: u32(first_cell), outside: u32(@last_cell - first_cell) }
}

// Makes the cells as wide as they can be while only a few of the edges fall inside one.
fn digits_to_drop(edges: [Int], most_cells: Int) -> DigitCount {
  (first, last) = (edges[0], edges[edges.size - 1])
  for dropped in 0..number.max_digits {
    cells = number.without_last(last - first, dropped)
    if cells > most_cells { continue }

    inside_wider = edges.count(edge => number.last_digits(edge, dropped + 1) != 0)
    if inside_wider > edges.size / 32 { return dropped }
  }

  number.max_digits
}

// Gives a leaf to the cells from `cell` on.
fn Atlas.mark(edit self, cell: Size, leaf: Leaf) {
  require cell >= @last_cell

  if cell == @last_cell { @leaves.pop() }
  @words.grow_to(cell / 32 + 1, Word { marks: 0, last_leaf: u32(@leaves.size - 1) })
  @words[cell / 32].marks |= u32(1) << (cell % 32)
  @leaves.push(leaf)
  @last_cell = cell
}

pub inline fn Atlas.prefetch_shelf(self, overlay: u32, size: DigitCount) {
  @shelves.prefetch(@first_shelves[size] + overlay)
}

// Starts to fetch the leaf for a number of `size` digits in one of the overlays, and returns its
// position.
pub inline fn Atlas.find_leaf(self, overlay: u32, digits: Number, size: DigitCount) -> u32 {
  shelf = @shelves[@first_shelves[size] + overlay]

  // The difference wraps for a number before the shelf, which puts that outside too.
  position = u64.wrap(shelf.width.divide(digits) - shelf.lowest)
  cell = Int(shelf.first_cell) + Int(min(position, u64(shelf.outside)))
  word = @words[cell >> 5]
  leaf = word.last_leaf + u32((word.marks <<% (31 - (cell & 31))).count_ones())
  @leaves.prefetch(leaf)
  leaf
}

pub inline fn Atlas.span_at(self, position: u32, overlay: u32, digits: Number) -> Span {
  leaf = @leaves[Int(position)]
  if leaf == crowded { return @search(overlay, digits) }
  Span { first: leaf >> count_bits, count: leaf & crowded }
}

fn Atlas.search(self, overlay: u32, digits: Number) -> Span {
  (edges, spans) = @segments[Int(overlay)]
  spans[edges.partition_point(edge => edge <= digits) - 1]
}

pub fn Atlas.find(self, overlay: u32, digits: Number) -> Span {
  @span_at(@find_leaf(overlay, digits, number.size_of(digits)), overlay, digits)
}
