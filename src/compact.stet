// Strips the punctuation from a number or a date with vector instructions.
import masks
import ./day { Day }
import ./number { DigitCount, Number }
import ./shuffle { DigitRow, no_lane, pick }

pub data Compacted { digits: DigitRow, size: DigitCount, number: Number }

// For each set of 8 lanes, the picks that move those lanes to the front.
const packings: List<[u8; 8]> = List.filled_by(256, mask => {
  var picks = [no_lane; 8], count = 0
  for lane in 0..8 {
    if (mask >> lane) & 1 == 1 {
      picks[count] = u8(lane)
      count += 1
    }
  }

  picks
})

// For each number of packed lanes in the first half and in the second, the picks that join them at
// the end of the row.
const joins: List<[u8; 16]> = List.filled_by(9 * 9, counts => {
  (first, second) = (counts / 9, counts % 9)
  var picks = [no_lane; 16]
  for lane in 0..first { picks[16 - second - first + lane] = u8(lane) }
  for lane in 0..second { picks[16 - second + lane] = u8(8 + lane) }
  picks
})

// For each count, the picks that move a row's lanes that far toward its start.
const shifts: List<[u8; 16]> = List.filled_by(17, count => {
  var picks = [no_lane; 16]
  for lane in count..16 { picks[lane - count] = u8(lane) }
  picks
})

// Reads the number in the first `width` of 32 bytes. Returns none if they have anything but digits
// and punctuation, or if they have no digits or too many.
pub inline fn strip(window: [u8], width: Int) -> Compacted? {
  require window.size == 32, 0 <= width <= 32

  var (row, size) = try strip_half(window[..16], min(width, 16))
  if width > 16 {
    (more, count) = try strip_half(window[16..], width - 16)
    row = pick(row, shifts[count])
    for k in 0..16 { row[k] |= more[k] }
    size += count
  }

  if size == 0 or size > number.max_digits { return none }
  Compacted { digits: row, size, number: number.powers_of_ten[size] + value_of(row) }
}

// Returns the digits in the first `width` of 16 bytes, at the end of a row, and their count.
inline fn strip_half(window: [u8], width: Int) -> (DigitRow, Int)? {
  require window.size == 16, 0 <= width <= 16

  var bytes = [u8(0); 16], values = [u8(0); 16]
  for k in 0..16 { bytes[k] = window[k] }
  for k in 0..16 { values[k] = bytes[k] -% '0' }
  marks = pick(marks_by_low_bits, bytes)
  in_cell = (1 << width) - 1
  digits = Int(masks.bitmask_x16(k => values[k] < 10)) & in_cell
  others = Int(masks.bitmask_x16(k => (marks[k] == bytes[k]) | (bytes[k] == '\t'))) & in_cell
  if (digits | others) != in_cell { return none }

  (low, high) = (digits & 255, digits >> 8)
  var picks = [u8(0); 16]
  for k in 0..8 { picks[k] = packings[low][k] }
  for k in 0..8 { picks[8 + k] = packings[high][k] | 8 }
  row = pick(pick(values, picks), joins[low.count_ones() * 9 + high.count_ones()])
  (row, digits.count_ones())
}

// Each of `number.punctuation` but the tab, at the position of its low four bits.
const marks_by_low_bits: [u8; 16] = [' ', 0, 0, 0, 0, 0, 0, 0, '(', ')', 0, 0, 0, '-', '.', '/']

inline fn value_of(row: DigitRow) -> Int {
  fours = in_fours(row)
  var eights = [u64(0); 2]
  for k in 0..2 {
    eights[k] = u64(u32.wrap(fours[2 * k])) * 10_000 + u64(u32.wrap(fours[2 * k + 1]))
  }

  Int(eights[0] * 100_000_000 + eights[1])
}

// Joins a row's digits into pairs, and those into numbers of four digits.
inline fn in_fours(row: DigitRow) -> [i32; 4] {
  var pairs = [i16(0); 8], fours = [i32(0); 4]
  for k in 0..8 { pairs[k] = i16(row[2 * k]) * 10 + i16(row[2 * k + 1]) }
  for k in 0..4 { fours[k] = i32(pairs[2 * k]) * 100 + i32(pairs[2 * k + 1]) }
  fours
}

// Does what `day.parse` does, for the first 10 of 16 bytes.
pub inline fn date(window: [u8]) -> Day? {
  require window.size == 16

  var values = [u8(0); 16]
  for k in 0..16 { values[k] = window[k] -% lowest_date[k] }
  if masks.bitmask_x16(k => values[k] > date_spans[k]) != 0 { return none }

  [year, month_and_day, _, _] = in_fours(pick(values, date_digits))
  if not is_in_every_year[Int(month_and_day)] { return day.parse(window[..day.text_size]) }
  Day(Int(year) * 10_000 + month_and_day)
}

// The least that each byte of a date can be, and how much more.
const lowest_date: [u8; 16] = ['0', '0', '0', '0', '-', '0', '0', '-', '0', '0', 0, 0, 0, 0, 0, 0]
const date_spans: [u8; 16] = [9, 9, 9, 9, 0, 1, 9, 0, 3, 9, 255, 255, 255, 255, 255, 255]

const date_digits: [u8; 16] = [0, 1, 2, 3, 5, 6, 8, 9, 0, 0, 0, 0, 0, 0, 0, 0]

const is_in_every_year: List<Bool> = List.filled_by(1940, month_and_day => {
  day.parse(day.bytes(u32(2001_0000 + month_and_day))) is not none
})
