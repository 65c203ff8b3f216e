// Finds an area by its name or its code, as a list writes it.
import masks
import unicode
import ./cells
import ./number

// The areas of a table count from 1.
pub type Area = u32

// A blank, or an area that the plan doesn't have.
pub const unknown_area: Area = 0

// A key that fits in a vector, with zeros after it.
type KeyRow = [u8; 32]

data Slot { key: KeyRow, size: u8, area: Area }

// Returns what's the same for all the ways to write a name. Case doesn't count, and nor does what
// Turkish and Greek change along with it: the dot of an i, and the marks over a Greek letter.
pub fn key_of(name: Str) -> Text {
  folded = unicode.name_key(name)
  if folded.is_ascii() { return folded }

  var key = "", letter = ' '
  for c in unicode.nfd(folded).chars {
    if c is not '\u{300}'..='\u{36f}' {
      letter = if c == 'ı' { 'i' } else { c }
      key.push_char(letter)
    } else if not is_optional(c, letter) {
      key.push_char(c)
    }
  }

  key
}

fn is_optional(mark: Char, letter: Char) -> Bool {
  match mark {
    '\u{307}' => letter == 'i'
    // These are the three accents, the diaeresis and the two breathings.
    '\u{300}' | '\u{301}' | '\u{342}' | '\u{308}' | '\u{313}' | '\u{314}' =>
      unicode.script(letter) == :greek
    else => false
  }
}

// `by_key` has some spellings of names too. `slots` is a hash table of all those that fit in a row.
// It's at most a quarter full, so that most lookups take one comparison.
pub type AreaTable { by_key: Map<Text, Area>, slots: List<Slot?> }

// Each key is a code, or a name as `key_of` gives it. Most lists write the `names` as the plan
// does, or all in one case, so those spellings are made quick to find too.
pub fn AreaTable.new(keys: [Text], names: [Text] = []) -> AreaTable {
  var by_key = Map.of_pairs([("".text(), unknown_area)])
  for at, key in keys { by_key[key] = Area(at + 1) }

  // An ASCII name's spellings are its key already.
  for name in Set.of(names.filter(name => not name.is_ascii())) {
    for spelling in [name, unicode.name_key(name), unicode.upper(name)] {
      if by_key.get(key_of(spelling)) is some(area) { by_key[spelling.lower_ascii()] = area }
    }
  }

  var slots = List<Slot?>.filled(4 << by_key.size.bit_width(), none)
  for key, area in by_key {
    // Quotes are left out, since they may mean something else in a cell.
    if key.size > 32 or key.has('"') { continue }

    var row = [u8(0); 32]
    row[..key.size].copy_from(key)
    var at = first_slot(row, slots.size)
    while slots[at] is not none { at = (at + 1) % slots.size }
    slots[at] = Slot { key: row, size: u8(key.size), area }
  }

  AreaTable { by_key, slots }
}

// Finds the area in the cell from `start` to `end`. It's quickest if `text` goes on past that.
pub inline fn AreaTable.find_cell(self, text: [u8], start: Size, end: Size) -> Area {
  if @start_cell(text, start, end) is some(query) and @finish(query) is some(area) { return area }

  @find_any_cell(text[start..end])
}

// Starts the quick lookup, which finds an area that's bare or simply quoted.
pub inline fn AreaTable.start_cell(self, text: [u8], start: Size, end: Size) -> Query? {
  quotes = Int((text[start] == '"') & (text[end - 1] == '"') & (end - start >= 2))
  size = end - start - 2 * quotes
  if not 0 <= size <= 32 { return none }
  @start(try text.slice(start + quotes, start + quotes + 32), size)
}

// This is kept out of line, since few cells need it.
fn AreaTable.find_any_cell(self, cell: [u8]) -> Area { cells.with_value(cell, name => @find(name)) }

// A name may be in any case, and a code may have punctuation.
pub simd fn AreaTable.find(self, written: [u8]) -> Area {
  if written.size > 32 { return @find_plainly(written) }

  var window = [u8(0); 32], size = 0
  for byte in written {
    if byte.is_digit() {
      window[size] = byte
      size += 1
    } else if not number.punctuation.has(byte) {
      window[..written.size].copy_from(written)
      return @find_in_window(window, written.size) else @find_plainly(written)
    }
  }

  @find_in_window(window, size) else unknown_area
}

pub fn AreaTable.find_plainly(self, written: [u8]) -> Area {
  code = written.filter(byte => not number.punctuation.has(byte))
  key = if code.all(byte => byte.is_digit()) { code.utf8() } else { written.utf8() }
  @by_key.get(key_of(key else return unknown_area)) else unknown_area
}

// Finds the area whose key is the first `size` of 32 bytes, apart from capitals.
pub inline fn AreaTable.find_in_window(self, window: [u8], size: Int) -> Area? {
  require window.size == 32, 0 <= size <= 32

  @finish(@start(window, size))
}

// A lookup that's under way.
pub type Query { key: KeyRow, size: u8, slot: Size }

// Starts to fetch the slot for `find_in_window`, so that several lookups can wait together.
pub inline fn AreaTable.start(self, window: [u8], size: Int) -> Query {
  require window.size == 32, 0 <= size <= 32

  width = u8(size)
  var row = [u8(0); 32]
  for k in 0..32 {
    row[k] = if window[k] -% 'A' < 26 { window[k] | 32 } else { window[k] }
  }

  for k in 0..32 {
    row[k] = if u8(k) < width { row[k] } else { 0 }
  }

  slot = first_slot(row, @slots.size)
  @slots.prefetch(slot)
  Query { key: row, size: width, slot }
}

pub inline fn AreaTable.finish(self, query: Query) -> Area? {
  var at: Int = query.slot
  while @slots[at] is some(slot) {
    differences = masks.bitmask_x32(k => slot.key[k] != query.key[k])
    if differences == 0 and slot.size == query.size { return slot.area }
    at = (at + 1) & (@slots.size - 1)
  }

  none
}

inline fn first_slot(row: KeyRow, slot_count: Size) -> Int {
  var hash: u64 = 0
  for at in 0..32 by 8 {
    hash = (hash.rotate_left(29) ^ row.load_le64(at)) *% 0x9e37_79b9_7f4a_7c15
  }

  Int(hash.mul_high(u64(slot_count)))
}
