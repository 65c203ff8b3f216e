// The fast reader for a batch of lines. It finds a line's commas and quotes 64 bytes at a time, and
// leaves any line of an unusual shape to the general reader.
import masks
import ./compact
import ./day
import ./entry { Entry, is_quoted }

// A line ends after its newline. It has no entry if it's blank or can't be read.
pub data Line { start: Size, end: Size, entry: Entry? }

pub const blank_line = Line { start: 0, end: 0, entry: none }

// How many bytes a buffer needs after its last line, whatever they are, since loads reach there.
pub const margin = 128

// Fills `found` with the lines from `from` on, and returns their number. It's fewer than there's
// room for only if they reach `to`.
pub simd fn lines(buffer: [u8], from: Size, to: Size, edit found: [Line]) -> Size {
  require to + margin <= buffer.size

  var start = from
  for at in 0..found.size {
    if start >= to { return at }

    window = buffer[start..start + margin]
    (near, far) = (window[..64], window[64..])
    (newlines, far_newlines) = (positions(near, '\n'), positions(far, '\n'))

    // Lines of about 64 bytes are common, so there's no branch on whether one goes past that.
    if_longer = u64(0) -% u64(Int(newlines == 0))
    size = masks.first_set_bit(newlines) + Int(u64(masks.first_set_bit(far_newlines)) & if_longer)
    quotes = positions(near, '"') & up_to_first(newlines)
    far_quotes = positions(far, '"') & up_to_first(far_newlines) & if_longer
    var end = start + size + 1, quote_parity = (quotes ^ far_quotes).count_ones() & 1
    if size == margin {
      end += buffer[start + margin..to].find_or_end('\n')
      quote_parity ^= count_quotes(buffer[start + margin..end]) & 1
    }

    commas = positions(near, ',') & up_to_first(newlines)
    if quote_parity == 0 and quick_entry(window, commas, quotes) is some(quick) {
      found[at] = Line { start, end, entry: quick }
    } else {
      found[at] = Line { start, end, entry: general_entry(buffer[start..end]) }
    }

    start = end
  }

  found.size
}

inline fn count_quotes(text: [u8]) -> Int {
  first = text.find('"') else return 0
  text[first..].count(byte => byte == '"')
}

fn general_entry(line: [u8]) -> Entry? {
  entry.parse(line) catch _ { none }
}

inline fn positions(bytes: [u8], wanted: u8) -> u64 {
  require bytes.size == 64

  masks.bitmask_x64(k => bytes[k] == wanted)
}

// Returns the bits below the lowest one that's set, or all of them if none is.
inline fn up_to_first(mask: u64) -> u64 { ~mask & (mask -% 1) }

// Returns the entry that the general reader would, or none if the line isn't of the usual shape: a
// number of up to 32 bytes, an area and a date, each of which is bare or simply quoted, and all of
// which are in the first 64 bytes.
inline fn quick_entry(window: [u8], commas: u64, quotes: u64) -> Entry? {
  require window.size == margin

  number_end = masks.first_set_bit(commas)
  area_end = masks.first_set_bit(masks.clear_first_set_bit(commas))
  if area_end > 64 - 14 or number_end > 32 { return none }

  // Each of these is 1 if that cell begins with a quote. It must then end with one, and no other
  // quote may come before the date's end.
  var number_quote = 0, date_quote = 0
  if masks.first_set_bit(quotes) <= area_end + day.text_size {
    number_quote = Int(quotes & 1)
    area_quote = Int((quotes >> (number_end + 1)) & 1)
    date_quote = Int((quotes >> (area_end + 1)) & 1)
    head_quotes = quotes & ((u64(1) << (area_end + 1 + day.text_size + 2 * date_quote)) - 1)
    is_simple = head_quotes.count_ones() == 2 * (number_quote + area_quote + date_quote)
      and (number_quote == 0 or is_quoted(window[..number_end]))
      and (area_quote == 0 or is_quoted(window[number_end + 1..area_end]))
      and (date_quote == 0 or window[area_end + 2 + day.text_size] == '"')
    if not is_simple { return none }
  }

  date_start = area_end + 1 + date_quote
  date_end = date_start + day.text_size + date_quote
  after = window[date_end]
  if not (after == ',' or after == '\n' or (after == '\r' and window[date_end + 1] == '\n')) {
    return none
  }

  width = number_end - 2 * number_quote
  stripped = try compact.strip(window[number_quote..number_quote + 32], width)
  Entry {
    digits: stripped.digits,
    number: stripped.number,
    size: stripped.size,
    recorded: try compact.date(window[date_start..date_start + 16]),
    number_end,
    area_end,
    date_start,
  }
}
