// The general reader for a line of a customer list, which is `number,area,recorded` and then any
// other cells.
import ./areas { Area, AreaTable, Query }
import ./day { Day }
import ./dialing { Extension, Form, Home, signs_in }
import ./number { DigitCount, Number, digits_in, spelling }
import ./shuffle { DigitRow, is_row_of }

pub data Entry {
  form: Form,
  digits: DigitRow,
  number: Number,
  size: DigitCount,
  extension: Extension,
  recorded: Day,
  // These count from the start of the line.
  number_end: Size,
  area_end: Size,
  date_start: Size,
}

pub table Flaw    | message: Str {
  open_quote      | "a quote isn't closed on this line"
  lone_cr         | "the line has a CR in the middle"
  too_few_cells   | "expected number,area,recorded"
  no_digits       | "the number has no digits"
  stray_character | "the number has more than digits and punctuation"
  too_long        | "the number has more than 15 digits"
  bad_date        | "the date isn't a real one as YYYY-MM-DD"
}

// Whether a number's row and its size agree with its digits, with any leading zeros.
pub spec fn has_digits_of(whole: Number, row: DigitRow, size: Int) -> Bool {
  size == spelling(whole).size and is_row_of(row, spelling(whole))
}

// Whether a line has the date `recorded` at `start`, somewhere after its first cell.
pub spec fn has_date(line: [u8], number_end: Int, start: Int, recorded: Int) -> Bool {
  0 <= number_end < start <= line.size - day.text_size
    and day.is_written(line[start..start + day.text_size], recorded)
}

// The line may have its ending.
pub fn parse(line: [u8], country: Home?) -> Entry {
  claim if succeeds {
    (result.size > 0 or result.form is not :national)
      and result.number_end < line.size
      and line[result.number_end] == ','
      and has_digits_of(result.number, result.digits, result.size)
      and dialing.is_written(
        line[..result.number_end],
        result.form,
        spelling(result.number),
        result.extension,
        country,
      )
  }

  claim if succeeds {
    has_date(line, result.number_end, result.date_start, result.recorded)
  }

  if row_flaw(line) is some(flaw) { fail flaw }

  (number_cell, area_cell, date_cell) = first_cells(line) else fail Flaw.too_few_cells
  var digits = [u8(0); number.max_digits], count = 0
  written = contents(number_cell)
  (end, extension) = dialing.cut_extension(written)
  (form, start) = dialing.cut_lead(written[..end], country)
  own = written[start..end]
  for at, byte in own {
    invariant count > digits.size or digits[..count] == digits_in(own[..at])
    invariant every k in 0..at { own[k].is_digit() or number.punctuation.has(own[k]) }

    if byte.is_digit() {
      if count < digits.size { digits[count] = byte }
      count += 1
    } else if not number.punctuation.has(byte) {
      fail Flaw.stray_character
    }
  }

  if count > number.max_digits { fail wrong_size(form) }
  value = number.of(digits[..count])
  if not dialing.fits(form, value, count, country) {
    fail if form is :national { Flaw.no_digits } else { wrong_size(form) }
  }

  proof dialing.joins_parts(written, start, end, form, extension, country)
  date = contents(date_cell)
  recorded = day.parse(date) else fail Flaw.bad_date
  area_end = number_cell.size + 1 + area_cell.size
  margin = date_cell.find(date[0]) else panic("a cell has its date")
  Entry {
    form,
    digits: shuffle.row_of(digits[..count]),
    number: value,
    size: count,
    extension,
    recorded,
    number_end: number_cell.size,
    area_end,
    date_start: area_end + 1 + margin,
  }
}

// A number with too few or too many digits isn't a foreign one, so its `+` is a stray.
fn wrong_size(form: Form) -> Flaw {
  if form is :foreign { :stray_character } else { :too_long }
}

// Says why a line may not be one whole row to other programs. With an open quote, it's most likely
// a part of a row whose cell has several lines, and would swallow the rows after it. With a CR in
// the middle it's several rows, and all but its first number would be copied out unchanged.
//
// Its cells are found by taking its quotes in pairs, so it has to be whole that way as well as in
// CSV.
fn row_flaw(line: [u8]) -> Flaw? {
  if line.count(byte => byte == '"') % 2 == 1 { return :open_quote }
  if has_cr_outside_pairs(line) { return :lone_cr }
  csv_flaw(line)
}

fn has_cr_outside_pairs(line: [u8]) -> Bool {
  var rest = line.trim()
  while rest.find_in(ascii_set("\r\"")) is some(at) {
    if rest[at] == '\r' { return true }
    rest = rest[at + 1..]
    if rest.find('"') is some(end) { rest = rest[end + 1..] }
  }

  false
}

// In CSV, a cell is quoted only if it begins with a quote, and until a quote that isn't doubled.
fn csv_flaw(line: [u8]) -> Flaw? {
  row = line.trim_end_chars(ascii_set("\r\n"))
  var at = 0
  loop {
    at += try row[at..].find_in(ascii_set("\r\""))
    if row[at] == '\r' { return :lone_cr }
    at = if at == 0 or row[at - 1] == ',' {
      quotes_end(row, at) else return :open_quote
    } else {
      at + 1
    }
  }
}

// Returns the position after the quote that closes the one at `start`.
fn quotes_end(row: [u8], start: Size) -> Size? {
  var at = start
  while row.get(at) == '"' { at += 2 + try row[at + 1..].find('"') }

  at
}

// Whether what's taken for a line begins with a shorter one, which ends in CR alone.
pub fn has_lone_cr(line: [u8]) -> Bool {
  not line.trim().is_empty() and (has_cr_outside_pairs(line) or row_flaw(line) == :lone_cr)
}

pub fn is_header(line: [u8]) -> Bool {
  if row_flaw(line) is not none { return false }

  (first, second, third) = first_cells(line) else return false
  contents(first).equals_no_case_ascii("number")
    and contents(second).equals_no_case_ascii("area")
    and contents(third).equals_no_case_ascii("recorded")
}

// Returns a header's cells in a form that's the same however they were written.
pub fn columns(header: [u8]) -> List<List<u8>> {
  var names = List<List<u8>>(), start = 0
  while start <= header.size {
    cell = header[start..cell_end(header, start)]
    name = contents(cell).lower_ascii()
    names.push(if is_quoted(cell.trim()) { name.replace(`""`, `"`) } else { name })
    start += cell.size + 1
  }

  names
}

// Finds the area in the cell from `start` to `end`. It's quickest if `text` goes on past that.
pub inline fn area_in(text: [u8], start: Size, end: Size, areas: AreaTable) -> Area {
  if start_area(text, start, end, areas) is some(query) and areas.finish(query) is some(area) {
    return area
  }

  find_area(text[start..end], areas)
}

// Starts the quick lookup, which finds an area that's bare or simply quoted.
pub inline fn start_area(text: [u8], start: Size, end: Size, areas: AreaTable) -> Query? {
  quotes = Int((text[start] == '"') & (text[end - 1] == '"') & (end - start >= 2))
  size = end - start - 2 * quotes
  if not 0 <= size <= 32 { return none }
  areas.start(try text.slice(start + quotes, start + quotes + 32), size)
}

// An area's name can have a quote in it, which a cell doubles if it's in quotes itself.
fn find_area(cell: [u8], areas: AreaTable) -> Area {
  name = contents(cell)
  if is_quoted(cell.trim()) and name.has('"') {
    areas.find(name.replace(`""`, `"`))
  } else {
    areas.find(name)
  }
}

// Returns three cells as they're written, with any quotes and spaces.
fn first_cells(line: [u8]) -> ([u8], [u8], [u8])? {
  claim if result is some((first, second, third)) {
    first.is_prefix_of(line)
      and line.get(first.size) == ','
      and appears_at(line, third, first.size + second.size + 2)
  }

  number_end = cell_end(line, 0)
  if number_end == line.size { return none }
  area_end = cell_end(line, number_end + 1)
  if area_end == line.size { return none }
  date_end = cell_end(line, area_end + 1)
  (line[..number_end], line[number_end + 1..area_end], line[area_end + 1..date_end])
}

// Finds the next comma that isn't in quotes, or else the end of the line.
inline fn cell_end(line: [u8], start: Size) -> Size {
  var at = start
  loop {
    at += line[at..].find_in(ascii_set(",\"")) else return line.size
    if line[at] == ',' { return at }
    at += 2 + (line[at + 1..].find('"') else return line.size)
  }
}

// Leaves out the spaces and quotes around a cell.
fn contents(cell: [u8]) -> [u8] {
  claim signs_in(result) == signs_in(cell)
  claim appears_at(cell, result, contents_start(cell))
    and every at in 0..contents_start(cell) { not cell[at].is_digit() }

  bare = cell.trim()
  proof trim_keeps_signs(cell)
  if not is_quoted(bare) { return bare }

  proof dialing.has_signs_of_part(bare, 1, bare.size - 1)
  bare[1..bare.size - 1].trim()
}

spec fn contents_start(cell: [u8]) -> Int {
  bare = cell.trim()
  spaces_from(cell, 0)
    + if bare.size >= 2 and bare[0] == '"' and bare[bare.size - 1] == '"' {
      1 + spaces_from(bare[1..bare.size - 1], 0)
    } else {
      0
    }
}

proof fn trim_keeps_signs(cell: [u8]) { claim signs_in(cell.trim()) == signs_in(cell) }

pub fn is_quoted(cell: [u8]) -> Bool { cell is ['"', .., '"'] }
