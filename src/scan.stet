// The fast reader, which takes a handful of lines at a time. It finds each line's commas and quotes
// by vector, then reads all the dates side by side, and then the numbers. It leaves any line of an
// unusual shape to the general reader.
import masks
import ./compact
import ./day
import ./entry { Entry, is_quoted }
import ./number { Number, SmallCount }
import ./shuffle { DigitRow }

// This many lines and their scratch space fit in the nearest cache.
pub const handful = 128

pub type Count = Int where 0 <= it <= handful

// How many bytes a buffer needs after its last line, whatever they are, since loads reach there.
pub const margin = 128

// These are the fields of each line's Entry. A line that's blank or can't be read has a size of 0.
pub type Lines {
  pub readonly count: Count = 0,
  // Each line ends after its newline, where the next one starts.
  pub readonly starts: [Size; handful + 1] = [0; handful + 1],
  pub readonly digits: [DigitRow; handful] = [[0; 16]; handful],
  pub readonly numbers: [Number; handful] = [1; handful],
  pub readonly sizes: [SmallCount; handful] = [0; handful],
  pub readonly recorded: [u32; handful] = [0; handful],
  pub readonly number_ends: [Size; handful] = [0; handful],
  pub readonly area_ends: [Size; handful] = [0; handful],
  pub readonly date_starts: [Size; handful] = [0; handful],
  // The rest pass from step to step. A line whose shape is unusual has a width of 0.
  widths: [Width; handful] = [0; handful],
  number_quotes: [u8; handful] = [0; handful],
  years: [u32; handful] = [0; handful],
  months: [u32; handful] = [0; handful],
  days: [u32; handful] = [0; handful],
}

type Width = u8 where it <= 32

pub fn Lines.new() -> Lines { Lines {} }

pub fn Lines.entry(self, at: Int) -> Entry? {
  if @sizes[at] == 0 { return none }

  Entry {
    digits: @digits[at],
    number: @numbers[at],
    size: @sizes[at],
    recorded: @recorded[at],
    number_end: @number_ends[at],
    area_end: @area_ends[at],
    date_start: @date_starts[at],
  }
}

// Reads the lines from `from` on. There are fewer than a handful only if they reach `to`.
pub fn Lines.read(edit self, buffer: [u8], from: Size, to: Size) {
  require to + margin <= buffer.size

  @find_cells(buffer, from, to)
  @read_dates()
  for at in @read_numbers(buffer).all() {
    found = entry.parse(buffer[@starts[at]..@starts[at + 1]]) catch _ {
      (@sizes[at], @numbers[at]) = (0, 1)
      continue
    }

    (@digits[at], @numbers[at], @sizes[at]) = (found.digits, found.number, u8(found.size))
    (@number_ends[at], @area_ends[at]) = (found.number_end, found.area_end)
    (@date_starts[at], @recorded[at]) = (found.date_start, found.recorded)
  }
}

// Some of a handful's lines, by position.
pub type Some { positions: [Position; handful] = [0; handful], count: Count = 0 }

pub type Position = Int where 0 <= it < handful

pub fn Some.new() -> Some { Some {} }

pub inline fn Some.add(edit self, at: Position) { @add_if(at, true) }

// This takes no branch.
pub inline fn Some.add_if(edit self, at: Position, is_wanted: Bool) {
  @positions[@count] = at
  @count += Int(is_wanted)
}

pub inline fn Some.all(self) -> [Position] { @positions[..@count] }

simd fn Lines.find_cells(edit self, buffer: [u8], from: Size, to: Size) {
  var start = from, count: Count = 0
  while count < handful and start < to {
    window = buffer[start..start + margin]
    var near = [u8(0); 64], far = [u8(0); 64]
    for k in 0..64 { near[k] = window[k] }
    for k in 0..64 { far[k] = window[64 + k] }
    (newlines, far_newlines) = (positions(near, '\n'), positions(far, '\n'))

    // Lines of about 64 bytes are common, so there's no branch on whether one goes past that.
    if_longer = u64(0) -% u64(Int(newlines == 0))
    size = masks.first_set_bit(newlines) + Int(u64(masks.first_set_bit(far_newlines)) & if_longer)
    quotes = positions(near, '"') & up_to_first(newlines)
    var all_quotes = quotes ^ (positions(far, '"') & up_to_first(far_newlines) & if_longer)
    var newline = start + size
    while buffer[newline] != '\n' {
      more = buffer[newline..newline + 64]
      for k in 0..64 { far[k] = more[k] }
      all_quotes ^= positions(far, '"') & up_to_first(positions(far, '\n'))
      newline += masks.first_set_bit(positions(far, '\n'))
    }

    @starts[count] = start
    @widths[count] = 0
    if all_quotes.count_ones() % 2 == 0 {
      @find_head(count, window, positions(near, ',') & up_to_first(newlines), quotes)
    }

    start = newline + 1
    count += 1
  }

  @starts[count] = start
  @count = count
}

inline fn positions(row: [u8; 64], wanted: u8) -> u64 { masks.bitmask_x64(k => row[k] == wanted) }

// Returns the bits below the lowest one that's set, or all of them if none is.
inline fn up_to_first(mask: u64) -> u64 { ~mask & (mask -% 1) }

// Gives the line a width if it's of the usual shape: a number of up to 32 bytes, an area and a
// date, each of which is bare or simply quoted, and all of which are in the first 64 bytes.
inline fn Lines.find_head(edit self, at: Position, window: [u8], commas: u64, quotes: u64) {
  require window.size == margin

  number_end = masks.first_set_bit(commas)
  area_end = masks.first_set_bit(masks.clear_first_set_bit(commas))
  if area_end > 64 - 14 or number_end > 32 { return }
  if masks.first_set_bit(quotes) > area_end + day.text_size {
    return @set_head(at, window, number_end, area_end, 0, 0)
  }

  // Each of these is 1 if that cell begins with a quote. It must then end with one, and no other
  // quote may come before the date's end.
  number_quote = Int(quotes & 1)
  area_quote = Int((quotes >> (number_end + 1)) & 1)
  date_quote = Int((quotes >> (area_end + 1)) & 1)
  head_quotes = quotes & ((u64(1) << (area_end + 1 + day.text_size + 2 * date_quote)) - 1)
  is_simple = head_quotes.count_ones() == 2 * (number_quote + area_quote + date_quote)
    and (number_quote == 0 or is_quoted(window[..number_end]))
    and (area_quote == 0 or is_quoted(window[number_end + 1..area_end]))
    and (date_quote == 0 or window[area_end + 2 + day.text_size] == '"')
  if is_simple {
    @set_head(at, window, number_end, area_end, number_quote, date_quote)
  }
}

inline fn Lines.set_head(
  edit self,
  at: Position,
  window: [u8],
  number_end: Size,
  area_end: Size,
  number_quote: Int,
  date_quote: Int,
) {
  date_start = area_end + 1 + date_quote
  date_end = date_start + day.text_size + date_quote
  after = window[date_end]
  if after == ',' or after == '\n' or (after == '\r' and window[date_end + 1] == '\n') {
    (@widths[at], @number_quotes[at]) = (u8(number_end - 2 * number_quote), u8(number_quote))
    (@number_ends[at], @area_ends[at], @date_starts[at]) = (number_end, area_end, date_start)
    @years[at] = window.load_le32(date_start)
    @months[at] = window.load_le32(date_start + 4)
    @days[at] = window.load_le16(date_start + 8)
  }
}

simd fn Lines.read_dates(edit self) {
  for at in 0..handful {
    @recorded[at] = compact.date(@years[at], @months[at], @days[at])
  }
}

// Returns the lines that need the general reader.
simd fn Lines.read_numbers(edit self, buffer: [u8]) -> Some {
  var unread = Some {}
  for at in 0..@count {
    start = @starts[at] + @number_quotes[at]
    if @recorded[at] != 0 and compact.strip(buffer[start..start + 32], @widths[at]) is some(found) {
      (@digits[at], @numbers[at], @sizes[at]) = (found.digits, found.number, u8(found.size))
    } else {
      unread.add(at)
    }
  }

  unread
}
