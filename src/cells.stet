// CSV's quoting: whether a line is one whole row, where its cells end, and what's in them.
//
// Quotes are read in two ways. Cells are found by taking a line's quotes in pairs, wherever they
// are. But other programs read the output as CSV, in which a cell is quoted only if it begins with
// a quote, and until a quote that isn't doubled. A line has to be whole in both ways.
import ./affixes { signs_in }

// With an open quote, a line is most likely a part of a row whose cell has several lines, and would
// swallow the rows after it. With a CR in the middle it's several rows, and all but its first
// number would be copied out unchanged.
pub type Damage = open_quote | lone_cr

// Says why a line may not be one whole row. The line may have its ending.
pub fn damage(line: [u8]) -> Damage? {
  if has_unpaired_quote(line) { return :open_quote }
  if has_cr_outside_pairs(line) { return :lone_cr }
  damage_as_csv(line)
}

// Whether what's taken for a line begins with a shorter one, which ends in CR alone.
pub fn has_lone_cr(line: [u8]) -> Bool {
  if line.trim().is_empty() { return false }

  // `damage` stops at an unpaired quote, which may belong to any of the shorter lines.
  if has_unpaired_quote(line) { has_cr_outside_pairs(line) } else { damage(line) == :lone_cr }
}

fn has_unpaired_quote(line: [u8]) -> Bool { line.count(byte => byte == '"') % 2 == 1 }

// A last quote with no partner hides nothing.
fn has_cr_outside_pairs(line: [u8]) -> Bool {
  var rest = line.trim()
  while rest.find_in(ascii_set("\r\"")) is some(at) {
    if rest[at] == '\r' { return true }
    rest = rest[at + 1..]
    if rest.find('"') is some(end) { rest = rest[end + 1..] }
  }

  false
}

fn damage_as_csv(line: [u8]) -> Damage? {
  row = line.trim_end_chars(ascii_set("\r\n"))
  var at = 0
  loop {
    at += try row[at..].find_in(ascii_set("\r\""))
    if row[at] == '\r' { return :lone_cr }
    at = if at == 0 or row[at - 1] == ',' {
      quotes_end(row, at) else return :open_quote
    } else {
      at + 1
    }
  }
}

// Returns the position after the quote that closes the one at `start`.
fn quotes_end(row: [u8], start: Size) -> Size? {
  var at = start
  while row.get(at) == '"' { at += 2 + try row[at + 1..].find('"') }

  at
}

// Returns a line's cells as they're written, with any quotes and spaces.
pub fn all(line: [u8]) -> List<[u8]> {
  var found = List<[u8]>(), start = 0
  while start <= line.size {
    end = cell_end(line, start)
    found.push(line[start..end])
    start = end + 1
  }

  found
}

// Returns the first three of those, without making a list.
pub fn first_three(line: [u8]) -> ([u8], [u8], [u8])? {
  claim if result is some((first, second, third)) {
    first.is_prefix_of(line)
      and line.get(first.size) == ','
      and appears_at(line, third, first.size + second.size + 2)
  }

  number_end = cell_end(line, 0)
  if number_end == line.size { return none }
  area_end = cell_end(line, number_end + 1)
  if area_end == line.size { return none }
  date_end = cell_end(line, area_end + 1)
  (line[..number_end], line[number_end + 1..area_end], line[area_end + 1..date_end])
}

// Finds the next comma that isn't in quotes, or else the end of the line.
inline fn cell_end(line: [u8], start: Size) -> Size {
  var at = start
  loop {
    at += line[at..].find_in(ascii_set(",\"")) else return line.size
    if line[at] == ',' { return at }
    at += 2 + (line[at + 1..].find('"') else return line.size)
  }
}

// Passes on what a cell says. That's its `contents`, in which a doubled quote is one if the cell is
// quoted. Only then is it copied.
pub inline fn with_value<T: Owned>(cell: [u8], visit: fn([u8]) -> T) -> T {
  text = contents(cell)
  if is_quoted(cell.trim()) and text.has('"') {
    visit(text.replace(`""`, `"`))
  } else {
    visit(text)
  }
}

// Leaves out the spaces and quotes around a cell.
pub fn contents(cell: [u8]) -> [u8] {
  claim signs_in(result) == signs_in(cell)
  claim appears_at(cell, result, contents_start(cell))
    and every at in 0..contents_start(cell) { not cell[at].is_digit() }

  bare = cell.trim()
  proof trim_keeps_signs(cell)
  if not is_quoted(bare) { return bare }

  proof affixes.has_signs_of_part(bare, 1, bare.size - 1)
  bare[1..bare.size - 1].trim()
}

spec fn contents_start(cell: [u8]) -> Int {
  bare = cell.trim()
  spaces_from(cell, 0)
    + if bare.size >= 2 and bare[0] == '"' and bare[bare.size - 1] == '"' {
      1 + spaces_from(bare[1..bare.size - 1], 0)
    } else {
      0
    }
}

proof fn trim_keeps_signs(cell: [u8]) { claim signs_in(cell.trim()) == signs_in(cell) }

pub fn is_quoted(cell: [u8]) -> Bool { cell is ['"', .., '"'] }
