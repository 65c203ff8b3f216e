// The fast reader for a batch of lines. It finds a line's commas and quotes 64 bytes at a time, and
// leaves any line of an unusual shape to the plain reader.
import masks
import ./compact
import ./day
import ./directory { Directory }
import ./entry { Entry, is_quoted }

// A line ends after its newline. It has no entry if it's blank or can't be read.
pub data Line { start: Size, end: Size, entry: Entry? }

// The first three cells have to be in a line's first 64 bytes, and loads reach up to 32 past those.
const window_size = 64 + 32

pub simd fn lines(text: [u8], directory: Directory) -> List<Line> {
  var found = List<Line>(), start: Size = 0
  found.reserve(text.size / 32)
  while start + window_size <= text.size {
    window = text[start..start + window_size]
    newlines = positions(window, '\n')
    quotes = positions(window, '"') & up_to_first(newlines)
    var end = start + masks.first_set_bit(newlines) + 1, quote_count = quotes.count_ones()
    if newlines == 0 {
      end = line_end(text, start + 64)
      quote_count += count_quotes(text[start + 64..end])
    }

    commas = positions(window, ',') & up_to_first(newlines)
    quick = if quote_count % 2 == 0 { quick_entry(window, commas, quotes, directory) } else { none }
    found.push(Line { start, end, entry: quick else plain_entry(text[start..end], directory) })
    start = end
  }

  while start < text.size {
    end = line_end(text, start)
    found.push(Line { start, end, entry: plain_entry(text[start..end], directory) })
    start = end
  }

  found
}

fn line_end(text: [u8], from: Size) -> Size {
  min(from + text[from..].find_or_end('\n') + 1, text.size)
}

inline fn count_quotes(text: [u8]) -> Int {
  first = text.find('"') else return 0
  text[first..].count(byte => byte == '"')
}

fn plain_entry(line: [u8], directory: Directory) -> Entry? {
  entry.parse(line, directory) catch _ { none }
}

inline fn positions(window: [u8], wanted: u8) -> u64 {
  require window.size == window_size

  masks.bitmask_x64(k => window[k] == wanted)
}

// Returns the bits below the lowest one that's set, or all of them if none is.
inline fn up_to_first(mask: u64) -> u64 { ~mask & (mask -% 1) }

// Returns the entry that the plain reader would, or none if the line isn't of the usual shape: a
// number of up to 16 bytes, an area of up to 32 and a date, each of which is bare or simply quoted.
inline fn quick_entry(window: [u8], commas: u64, quotes: u64, directory: Directory) -> Entry? {
  require window.size == window_size

  number_end = masks.first_set_bit(commas)
  area_end = masks.first_set_bit(masks.clear_first_set_bit(commas))
  if area_end > 64 - 14 { return none }

  // Each of these is 1 if that cell begins with a quote. It must then end with one, and no other
  // quote may come before the date's end.
  number_quote = Int(quotes & 1)
  area_quote = Int((quotes >> (number_end + 1)) & 1)
  date_quote = Int((quotes >> (area_end + 1)) & 1)
  area_start = number_end + 1 + area_quote
  date_start = area_end + 1 + date_quote
  date_end = date_start + day.text_size + date_quote
  head_quotes = quotes & ((u64(1) << date_end) - 1)
  if head_quotes != 0 {
    is_simple = head_quotes.count_ones() == 2 * (number_quote + area_quote + date_quote)
      and (number_quote == 0 or is_quoted(window[..number_end]))
      and (area_quote == 0 or is_quoted(window[number_end + 1..area_end]))
      and (date_quote == 0 or is_quoted(window[area_end + 1..date_end]))
    if not is_simple { return none }
  }

  after = window[date_end]
  if not (after == ',' or after == '\n' or (after == '\r' and window[date_end + 1] == '\n')) {
    return none
  }

  number_size = number_end - 2 * number_quote
  area_size = area_end - area_quote - area_start
  if number_size > 16 or area_size > 32 { return none }

  stripped = try compact.strip(window[number_quote..number_quote + 16], number_size)
  Entry {
    digits: stripped.digits,
    number: stripped.number,
    area: directory.areas.find_in_window(window[area_start..area_start + 32], area_size),
    recorded: try day.parse(window[date_start..date_start + day.text_size]),
    number_end,
    date_start,
  }
}
