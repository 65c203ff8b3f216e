// Overlays of numbers, indexed so that a lookup usually takes no search and no branch.
//
// The numbers of one size in one overlay make a shelf. A shelf is divided into equal cells, which
// are narrow enough that most have at most one edge between segments.
import ./number { DigitCount, Number }
import ./overlay { Overlay }

// This limits the cells where a few small blocks lie among large ones, or far apart.
const cells_per_segment = 64

// A number is in cell `(number - start) >> shift`. The cell `outside` is for any other number.
data Shelf { start: Int, first_cell: u32, outside: u32, shift: Shift }

type Shift = u8 where it < 64

// Its items run from `first_item` to the next segment's.
data Segment { end: Int, first_item: Size }

pub type Atlas<T> {
  // Bit n is set if any block has numbers of n digits.
  sizes: u16 = 0,
  // Where each size's shelves begin, with one for each overlay.
  first_shelves: [u32; number.max_digits + 1] = [0; number.max_digits + 1],
  shelves: List<Shelf> = [],
  // The segment in which each cell starts.
  cells: List<u32> = [0],
  segments: List<Segment> = [Segment { end: Int.max_value(), first_item: 0 }],
  items: List<T> = [],
}

const empty_shelf = Shelf { start: 0, first_cell: 0, outside: 0, shift: 0 }

pub fn Atlas.of<T: Plain>(overlays: [Overlay<T>]) -> Atlas<T> {
  var atlas = Atlas<T> { shelves: List.filled(overlays.size, empty_shelf) }
  for position, overlay in overlays {
    var first = 1
    while first < overlay.edges.size - 1 {
      size = number.size_of(overlay.edges[first])
      if not atlas.has_size(size) {
        atlas.sizes |= 1 << size
        atlas.first_shelves[size] = u32(atlas.shelves.size)
        atlas.shelves.grow_by(overlays.size, empty_shelf)
      }

      end = overlay.edges.partition_point(edge => edge <= 2 * number.powers_of_ten[size])
      shelf = atlas.add_shelf(overlay, first, end - 1)
      atlas.shelves[atlas.first_shelves[size] + position] = shelf
      first = end
    }
  }

  atlas.segments.push(Segment { end: Int.max_value(), first_item: atlas.items.size })
  atlas
}

// Adds the overlay's segments from edge `first` to edge `last`, and an empty one to end them.
fn Atlas.add_shelf<T: Plain>(edit self, overlay: Overlay<T>, first: Int, last: Int) -> Shelf {
  edges = overlay.edges[first..last + 1]
  (start, span) = (edges[0], edges[edges.size - 1] - edges[0])
  var narrowest = span
  for at in 1..edges.size { narrowest = min(narrowest, edges[at] - edges[at - 1]) }
  shift = max(narrowest.bit_width() - 1, (span / (edges.size * cells_per_segment)).bit_width())

  first_cell = @cells.size
  for at in first..last {
    end = overlay.edges[at + 1]
    @cells.grow_to(first_cell + ((end - 1 - start) >> shift) + 1, u32(@segments.size))
    @segments.push(Segment { end, first_item: @items.size })
    @items.extend(overlay.segment(at))
  }

  outside = @cells.size - first_cell
  @cells.push(u32(@segments.size))
  @segments.push(Segment { end: Int.max_value(), first_item: @items.size })
  Shelf { start, first_cell: u32(first_cell), outside: u32(outside), shift: Shift(shift) }
}

pub inline fn Atlas.has_size<T: Plain>(self, size: DigitCount) -> Bool { (@sizes >> size) & 1 == 1 }

// Returns the segment that has a number of `size` digits in one of the overlays.
pub inline fn Atlas.find<T: Plain>(self, overlay: Int, digits: Int, size: DigitCount) -> u32 {
  shelf = @shelves[@first_shelves[size] + overlay]

  // The difference wraps for a number before the shelf, which puts that outside too.
  offset = u64.wrap(digits) -% u64.wrap(shelf.start)
  cell = Int(shelf.first_cell) + Int(min(offset >> shelf.shift, u64(shelf.outside)))
  var segment = Int(@cells[cell])
  segment += Int(digits >= @segments[segment].end)
  if digits >= @segments[segment].end { segment = @search(cell, digits) }
  u32(segment)
}

fn Atlas.search<T: Plain>(self, cell: Int, digits: Int) -> Int {
  (first, last) = (Int(@cells[cell]), Int(@cells[cell + 1]))
  first + @segments[first..last].partition_point(segment => segment.end <= digits)
}

// A segment that has no items.
pub const nowhere: u32 = 0

pub inline fn Atlas.prefetch_items<T: Plain>(self, segment: u32) {
  @items.prefetch(@segments[Int(segment)].first_item)
}

pub inline fn Atlas.items_of<T: Plain>(self, segment: u32) -> [T] {
  @items[@segments[Int(segment)].first_item..@segments[Int(segment) + 1].first_item]
}

pub fn Atlas.at<T: Plain>(self, overlay: Int, digits: Number) -> [T] {
  @items_of(@find(overlay, digits, number.size_of(digits)))
}
