// The fast reader, which takes a handful of lines at a time. It finds each line's commas and quotes
// by vector, then reads all the dates side by side, and then the numbers. It leaves any line of an
// unusual shape to the general reader.
part proofs/scan

import masks
import cpu/simd512
import ./areas { Area, AreaTable, Query }
import ./cells { is_quoted }
import ./compact { Compacted }
import ./day { Day }
import ./affixes { Extension, Form, Home, no_extension }
import ./entry { Flaw }
import ./number { Number, SmallCount }
import ./shuffle { DigitRow }

// This many lines and their scratch space fit in the nearest cache.
pub const handful = 128

pub type Count = Int where 0 <= it <= handful

// How many bytes a buffer needs after its last line, whatever they are, since loads reach there.
pub const margin = 128

// These are the fields of each line's Entry. A line that's blank or can't be read has no form, a
// size of 0 and a flaw.
pub type Lines {
  pub readonly count: Count = 0,
  // Each line ends after its newline, where the next one starts.
  pub readonly starts: [Size; most_found] = [0; most_found],
  pub readonly forms: [Form?; handful] = [none; handful],
  pub readonly digits: [DigitRow; handful] = [[0; 16]; handful],
  pub readonly numbers: [Number; handful] = [1; handful],
  pub readonly sizes: [SmallCount; handful] = [0; handful],
  pub readonly extensions: [Extension; handful] = [no_extension; handful],
  pub readonly recorded: [u32; handful] = [0; handful],
  pub readonly number_ends: [Size; handful] = [0; handful],
  pub readonly area_ends: [Size; handful] = [0; handful],
  pub readonly date_starts: [Size; handful] = [0; handful],
  pub readonly flaws: [Flaw; handful] = [:no_digits; handful],

  // The rest pass from step to step.

  // Whether each line may leave a quote open, which is for the general reader to decide.
  may_be_open: [Bool; most_found] = [false; most_found],
  // A CR with no LF after it is rare, so the general reader then takes the whole handful.
  has_bare_cr: Bool = false,
  commas: [u64; handful] = [0; handful],
  quotes: [u64; handful] = [0; handful],
  // The size of each number's cell, inside any quotes. It's 0 if the line's shape is unusual.
  widths: [Width; handful] = [0; handful],
  number_quotes: [u8; handful] = [0; handful],
  years: [u32; handful] = [0; handful],
  months: [u32; handful] = [0; handful],
  days: [u32; handful] = [0; handful],
}

// The block that ends a handful may end 63 more lines.
const most_found = handful + 64 + 2

type Width = u8 where it <= 64

pub fn Lines.new() -> Lines { Lines {} }

// A foreign number's line is copied as it is, unless its date has yet to come.
pub inline fn Lines.is_copied(self, at: Position, today: Day) -> Bool {
  @forms[at] == :foreign and @recorded[at] <= today
}

// Replaces the digits after a country code by the number that they stand for, which ends with them.
pub inline fn Lines.complete(edit self, at: Position, meant: Number) {
  @digits[at] = shuffle.completed(@digits[at], @sizes[at], meant)
  (@numbers[at], @sizes[at]) = (meant, u8(number.size_of(meant)))
}

// Most numbers are too long to be local ones, so an area is only looked up on demand.
pub inline fn Lines.area(self, at: Position, buffer: [u8], areas: AreaTable) -> Area {
  areas.find_cell(buffer, @starts[at] + @number_ends[at] + 1, @starts[at] + @area_ends[at])
}

pub inline fn Lines.start_area(self, at: Position, buffer: [u8], areas: AreaTable) -> Query? {
  areas.start_cell(buffer, @starts[at] + @number_ends[at] + 1, @starts[at] + @area_ends[at])
}

// Reads the lines from `from` on. There are fewer than a handful only if they reach `to`.
pub fn Lines.read(edit self, buffer: [u8], from: Size, to: Size, home: Home?) {
  require to + margin <= buffer.size

  // No line is skipped, split or joined to another.
  claim @starts[0] == from and @starts[@count] <= to and are_lines(buffer, @starts, @count)

  // Whichever reader takes a line, each digit of its first cell is in its form's lead, its number
  // or its extension, and its date is the one that's written where it says.
  claim every at in 0..@count { @forms[at] is none or @is_read(at, buffer, home) }

  @find_lines(buffer, from, to)
  @find_marks(buffer)
  @find_cells(buffer)
  @read_dates()
  others = @read_numbers(buffer, home)
  unread = @read_other_forms(others, buffer, home)
  for done, at in unread.all() {
    invariant every line in 0..@count {
      @forms[line] is none or @is_read(line, buffer, home) or unread.all()[done..].has(u8(line))
    }

    found = entry.parse(buffer[@starts[at]..@starts[at + 1]], home) catch flaw {
      (@forms[at], @sizes[at], @numbers[at], @flaws[at]) = (none, 0, 1, flaw)
      continue
    }

    (@digits[at], @numbers[at], @sizes[at]) = (found.digits, found.number, u8(found.size))
    (@number_ends[at], @area_ends[at]) = (found.number_end, found.area_end)
    (@date_starts[at], @recorded[at]) = (found.date_start, found.recorded)
    (@forms[at], @extensions[at]) = (found.form, found.extension)
  }
}

// Whether each of the first `count` starts is followed by just one line, with its newline.
pub spec fn are_lines(buffer: [u8], starts: [Size], count: Int) -> Bool {
  0 <= count < starts.size and every at in 0..count {
    starts[at] < starts[at + 1]
      and buffer.get(starts[at + 1] - 1) == '\n'
      and has_no_newline(buffer, starts[at], starts[at + 1] - 1)
  }
}

spec fn has_no_newline(buffer: [u8], from: Int, to: Int) -> Bool {
  every at in from..to { buffer.get(at) != '\n' }
}

pub spec fn Lines.is_read(self, at: Position, buffer: [u8], home: Home?) -> Bool {
  line = buffer.slice(@starts[at], @starts[at + 1]) else return false
  form = @forms[at] else return false
  @has_date(at, buffer)
    and line[@number_ends[at]] == ','
    and entry.has_digits_of(@numbers[at], @digits[at], @sizes[at])
    and affixes.is_written(
      line[..@number_ends[at]],
      form,
      number.spelling(@numbers[at]),
      @extensions[at],
      home,
    )
}

pub spec fn Lines.has_date(self, at: Position, buffer: [u8]) -> Bool {
  line = buffer.slice(@starts[at], @starts[at + 1]) else return false
  entry.has_date(line, @number_ends[at], @date_starts[at], @recorded[at])
}

// Some of a handful's lines, by position.
pub type Selection { positions: [SmallPosition; handful] = [0; handful], count: Count = 0 }

pub type Position = Int where 0 <= it < handful

pub type SmallPosition = u8 where it < handful

pub fn Selection.new() -> Selection { Selection {} }

pub inline fn Selection.add(edit self, at: Position) { @add_if(at, true) }

// This takes no branch.
pub inline fn Selection.add_if(edit self, at: Position, is_wanted: Bool) {
  @positions[@count] = u8(at)
  @count += Int(is_wanted)
}

pub inline fn Selection.all(self) -> [SmallPosition] { @positions[..@count] }

// Finds where each line starts, which ones may leave a quote open, and whether there's a bare CR.
simd fn Lines.find_lines(edit self, buffer: [u8], from: Size, to: Size) {
  claim @starts[0] == from and @starts[@count] <= to and are_lines(buffer, @starts, @count)

  simd512.enable()
  var count: Int = 0, block = from, pairs = Pairs {}
  var earlier_crs: u64 = 0, bare_crs: u64 = 0
  @starts[0] = from
  @may_be_open.fill(false)
  while count < handful and block < to {
    invariant @starts[0] == from and are_lines(buffer, @starts, count)
    invariant @starts[count] <= block and has_no_newline(buffer, @starts[count], block)

    window = buffer[block..block + 65]
    var newlines = positions(window, '\n'), next = count + 1
    pairs.add(window, newlines, count, edit @may_be_open)
    count += newlines.count_ones()

    crs = positions(window, '\r')
    bare_crs |= ((crs <<% 1) | (earlier_crs >> 63)) & ~newlines
    earlier_crs = crs

    // Most blocks end one line or two. So this always notes two, and those that aren't real are
    // overwritten.
    loop {
      invariant @starts[0] == from and has_noted(buffer, @starts, count, block, newlines, next)

      for _ in 0..2 {
        invariant @starts[0] == from and has_noted(buffer, @starts, count, block, newlines, next)

        proof clears_one_bit(newlines)
        @starts[next] = block + masks.first_set_bit(newlines) + 1
        newlines = masks.clear_first_set_bit(newlines)
        next += 1
      }

      if newlines == 0 { break }
    }

    block += 64
  }

  @has_bare_cr = bare_crs != 0
  @count = min(count, handful)
  while @starts[@count] > to { @count -= 1 }
}

// What a handful's quotes have been so far, when each line's are taken in pairs. This is the vector
// twin of the search for an open quote in `cells.damage`. It only has to pick out the lines that
// may have one, since the general reader then decides.
type Pairs {
  // This is all ones if the next block starts inside a pair.
  carry: u64 = 0,
  // This isn't 0 once a pair has begun in the middle of a cell, or a line has ended inside one.
  // Until then, CSV pairs the quotes in the same way.
  strays: u64 = 0,
}

// Takes the next block, whose first line is `first`. Marks each line that ends inside a pair, or in
// which a stray may have made one end just after a comma. In any other line, a quote that opens a
// cell also begins a pair, and so it's closed.
//
// Here each mask has a 1 under the bytes that it picks, and $ is a newline:
//
//   the block   "a,",b$5" by 3",b$5" disk,"first$
//   inside      111.....111111.....1111111.......   from a pair's first quote up to its second
//   strays      .......1..........1..............   before a pair that begins in mid-cell
//   stops       ..1...1..........1.......1......1   newlines, and commas before a quote
//
// The third line has a stop inside a pair. To CSV, the quote after that comma opens a cell, so the
// line is marked, and `inside` is flipped from there on. That puts the newline inside a pair, so
// it's flipped again, and the next line starts outside. The first line is marked too, though it's
// sound. In a block with no stray so far, only newlines are stops, and it wouldn't be.
inline fn Pairs.add(
  edit self,
  window: [u8],
  newlines: u64,
  first: Int,
  edit may_be_open: [Bool; most_found],
) {
  require window.size == 65

  (quotes, commas) = (positions(window, '"'), positions(window, ','))
  before_quotes = positions(window[1..], '"')
  var inside = running_parity(quotes) ^ @carry
  @strays |= (before_quotes & ~(inside | quotes | commas | newlines)) | (inside & newlines)

  stops = newlines | if @strays == 0 { 0 } else { commas & before_quotes }
  while inside & stops != 0 {
    passed = up_to_first(inside & stops)
    may_be_open[first + (newlines & passed).count_ones()] = true
    inside ^= ~passed  // The pair is taken to end here.
  }

  @carry = 0 -% (inside >> 63)
}

// Sets each bit at or below which the mask has an odd number.
inline fn running_parity(mask: u64) -> u64 {
  var parity = mask
  for step in 0..6 { parity ^= parity <<% (1 << step) }

  parity
}

// With nothing else in it, this loop gets a version for AVX-512.
simd fn Lines.find_marks(edit self, buffer: [u8]) {
  claim every at in 0..@count { @has_marks(at, buffer) }

  for at in 0..@count {
    invariant every line in 0..at { @has_marks(line, buffer) }

    window = buffer[@starts[at]..@starts[at] + 64]
    @commas[at] = positions(window, ',') & up_to_first(positions(window, '\n'))
    proof masks_before_first(positions(window, ','), positions(window, '\n'))
    @quotes[at] = positions(window, '"')
  }
}

simd fn Lines.find_cells(edit self, buffer: [u8]) {
  proved require every at in 0..@count { @has_marks(at, buffer) }
  claim every at in 0..@count { @widths[at] == 0 or @has_head(at, buffer) }

  for at in 0..@count {
    @widths[at] = 0
    if not @may_be_open[at] and not @has_bare_cr {
      @find_head(at, buffer[@starts[at]..@starts[at] + margin], @commas[at], @quotes[at])
    }
  }
}

// Finds a byte in the first 64.
inline fn positions(window: [u8], wanted: u8) -> u64 {
  require window.size >= 64

  masks.bitmask_x64(k => window[k] == wanted)
}

// Returns the bits below the lowest one that's set, or all of them if none is.
inline fn up_to_first(mask: u64) -> u64 { ~mask & (mask -% 1) }

// Gives the line a width if it's of the usual shape: a number, an area and a
// date, each of which is bare or simply quoted, and all of which are in the first 64 bytes.
inline fn Lines.find_head(edit self, at: Position, window: [u8], commas: u64, quotes: u64) {
  require window.size == margin
  proved require @widths[at] == 0
  claim @widths[at] == 0 or @head(at).is_in(window, commas, quotes)
  claim every other: Position { other == at or @head(other) == (old self).head(other) }

  number_end = masks.first_set_bit(commas)
  area_end = masks.first_set_bit(masks.clear_first_set_bit(commas))
  if area_end > 64 - 14 { return }
  if masks.first_set_bit(quotes) > area_end + day.text_size {
    return @set_head(at, window, number_end, area_end, 0, 0)
  }

  // Each of these is 1 if that cell begins with a quote. It must then end with one, and no other
  // quote may come before the date's end.
  number_quote = Int(quotes & 1)
  area_quote = Int((quotes >> (number_end + 1)) & 1)
  date_quote = Int((quotes >> (area_end + 1)) & 1)
  head_quotes = quotes & ((u64(1) << (area_end + 1 + day.text_size + 2 * date_quote)) - 1)
  is_simple = head_quotes.count_ones() == 2 * (number_quote + area_quote + date_quote)
    and (number_quote == 0 or is_quoted(window[..number_end]))
    and (area_quote == 0 or is_quoted(window[number_end + 1..area_end]))
    and (date_quote == 0 or window[area_end + 2 + day.text_size] == '"')
  if is_simple {
    @set_head(at, window, number_end, area_end, number_quote, date_quote)
  }
}

inline fn Lines.set_head(
  edit self,
  at: Position,
  window: [u8],
  number_end: Size,
  area_end: Size,
  number_quote: Int,
  date_quote: Int,
) {
  date_start = area_end + 1 + date_quote
  date_end = date_start + day.text_size + date_quote
  after = window[date_end]
  if after == ',' or after == '\n' or (after == '\r' and window[date_end + 1] == '\n') {
    (@widths[at], @number_quotes[at]) = (u8(number_end - 2 * number_quote), u8(number_quote))
    (@number_ends[at], @area_ends[at], @date_starts[at]) = (number_end, area_end, date_start)
    @years[at] = window.load_le32(date_start)
    @months[at] = window.load_le32(date_start + 4)
    @days[at] = window.load_le16(date_start + 8)
  }
}

simd fn Lines.read_dates(edit self) {
  claim every at in 0..handful {
    @recorded[at] == compact.date(@years[at], @months[at], @days[at])
  }

  for at in 0..handful {
    @recorded[at] = compact.date(@years[at], @months[at], @days[at])
  }
}

// Reads the numbers that are in national form and have no extension. Returns the other lines.
simd fn Lines.read_numbers(edit self, buffer: [u8], home: Home?) -> Selection {
  proved require @has_heads(buffer)
  claim every at in 0..@count { @is_read(at, buffer, home) or result.all().has(u8(at)) }

  @forms.fill(:national)
  @extensions.fill(no_extension)
  var others = Selection {}
  for at in 0..@count {
    invariant every line in 0..at { @is_read(line, buffer, home) or others.all().has(u8(line)) }

    start = @starts[at] + @number_quotes[at]
    if @recorded[at] != 0 and strip(buffer, start, @widths[at]) is some(found) {
      proof reads_head(self, at, buffer)
      proof affixes.has_only_digits(buffer[start..start + @widths[at]])
      (@digits[at], @numbers[at], @sizes[at]) = (found.digits, found.number, u8(found.size))
    } else {
      @sizes[at] = 0
      others.add(at)
    }
  }

  if home is some(known) and known.exit is some(exit) {
    for at in 0..@count {
      if exit.begins(@numbers[at], @sizes[at]) { others.add(at) }
    }
  }

  others
}

// Reads the numbers that have a country code or an extension, by cutting those off first. Returns
// the lines that need the general reader.
simd fn Lines.read_other_forms(
  edit self,
  others: Selection,
  buffer: [u8],
  home: Home?,
) -> Selection {
  proved require @has_heads(buffer)
  proved require every at in 0..@count { @is_read(at, buffer, home) or others.all().has(u8(at)) }
  claim every at in 0..@count { @is_read(at, buffer, home) or result.all().has(u8(at)) }

  var unread = Selection {}
  for done, at in others.all() {
    invariant every line in 0..@count {
      @is_read(line, buffer, home)
        or unread.all().has(u8(line))
        or others.all()[done..].has(u8(line))
    }

    start = @starts[at] + @number_quotes[at]
    written = buffer[start..start + @widths[at]]
    (end, extension) = affixes.cut_extension(written)
    (form, first) = affixes.cut_lead(written[..end], home)
    if @recorded[at] != 0
        and strip(buffer, start + first, end - first) is some(found)
        and affixes.fits(form, found.number, found.size, home) {
      proof if at < @count { reads_head(self, at, buffer) }
      proof affixes.joins_parts(written, first, end, form, extension, home)
      (@digits[at], @numbers[at], @sizes[at]) = (found.digits, found.number, u8(found.size))
      (@forms[at], @extensions[at]) = (form, extension)
    } else {
      unread.add(at)
    }
  }

  unread
}

inline fn strip(buffer: [u8], start: Size, width: Size) -> Compacted? {
  claim if result is some(found) {
    start + width <= buffer.size
      and number.is_number(buffer[start..start + width])
      and number.spelling(found.number) == number.digits_in(buffer[start..start + width])
      and entry.has_digits_of(found.number, found.digits, found.size)
  }

  if width > 32 { none } else { compact.strip(buffer[start..start + 32], width) }
}
