// Strips the punctuation from a number or a date with vector instructions.
part proofs/compact

import masks
import ./day
import ./number { DigitCount, Number, digits_in }
import ./shuffle { DigitRow, is_row_of, no_lane, pick }

pub data Compacted { digits: DigitRow, size: DigitCount, number: Number }

// For each set of 8 lanes, the picks that move those lanes to the front.
const packings: List<[u8; 8]> = List.filled_by(256, mask => {
  var picks = [no_lane; 8], count = 0
  for lane in 0..8 {
    if (mask >> lane) & 1 == 1 {
      picks[count] = u8(lane)
      count += 1
    }
  }

  picks
})

// For each number of packed lanes in the first half and in the second, the picks that join them at
// the end of the row.
const joins: List<[u8; 16]> = List.filled_by(9 * 9, counts => {
  (first, second) = (counts / 9, counts % 9)
  var picks = [no_lane; 16]
  for lane in 0..first { picks[16 - second - first + lane] = u8(lane) }
  for lane in 0..second { picks[16 - second + lane] = u8(8 + lane) }
  picks
})

// For each count, the picks that move a row's lanes that far toward its start.
const shifts: List<[u8; 16]> = List.filled_by(17, count => {
  var picks = [no_lane; 16]
  for lane in count..16 { picks[lane - count] = u8(lane) }
  picks
})

// Reads the number in the first `width` of 32 bytes. Returns none if they have anything but digits
// and punctuation, or if they have no digits or too many.
pub inline fn strip(window: [u8], width: Int) -> Compacted? {
  require window.size == 32, 0 <= width <= 32
  claim (result is not none) == number.is_number(window[..width])

  // Every digit is kept in its place, and so is every leading zero.
  spec digits = digits_in(window[..width])
  claim if result is some(found) {
    found.size == digits.size
      and is_row_of(found.digits, digits)
      and number.spelling(found.number) == digits
  }

  var (row, size) = try strip_half(window[..16], min(width, 16))
  if width > 16 {
    (more, count) = try strip_half(window[16..], width - 16)
    spec front = row
    proof shifts_move(count)
    row = pick(row, shifts[count])
    prove every k in 0..16 {
      row[k] == if k + count < 16 { front[k + count] } else { 0 }
    }

    for k in 0..16 { row[k] |= more[k] }

    size += count
  }

  if size == 0 or size > number.max_digits { return none }
  proof row_spells(row, digits, size)
  Compacted { digits: row, size, number: number.powers_of_ten[size] + value_of(row) }
}

// Returns the digits in the first `width` of 16 bytes, at the end of a row, and their count.
inline fn strip_half(window: [u8], width: Int) -> (DigitRow, Int)? {
  require window.size == 16, 0 <= width <= 16
  claim (result is not none)
    == every byte in window[..width] { byte.is_digit() or number.punctuation.has(byte) }
  claim if result is some((packed, count)) {
    count == digits_in(window[..width]).size and is_row_of(packed, digits_in(window[..width]))
  }

  var bytes = [u8(0); 16], values = [u8(0); 16]
  for k in 0..16 { bytes[k] = window[k] }
  for k in 0..16 { values[k] = bytes[k] -% '0' }
  marks = pick(marks_by_low_bits, bytes)
  in_cell = (1 << width) - 1
  digits = Int(masks.bitmask_x16(k => values[k] < 10)) & in_cell
  others = Int(masks.bitmask_x16(k => (marks[k] == bytes[k]) | (bytes[k] == '\t'))) & in_cell
  prove every k in 0..16 {
    ((marks[k] == bytes[k]) | (bytes[k] == '\t')) == number.punctuation.has(window[k])
  }

  prove every k in 0..16 { is_set(digits, k) == (k < width and window[k].is_digit()) }

  proof fills_cell(digits, others, width)
  if (digits | others) != in_cell { return none }

  (low, high) = (digits & 255, digits >> 8)
  var picks = [u8(0); 16]
  for k in 0..8 { picks[k] = packings[low][k] }
  for k in 0..8 { picks[8 + k] = packings[high][k] | 8 }
  row = pick(pick(values, picks), joins[low.count_ones() * 9 + high.count_ones()])
  proof packs_digits(window[..width], digits, values, picks, row)
  (row, digits.count_ones())
}

// Each of `number.punctuation` but the tab, at the position of its low four bits.
const marks_by_low_bits: [u8; 16] = [' ', 0, 0, 0, 0, 0, 0, 0, '(', ')', 0, 0, 0, '-', '.', '/']

inline fn value_of(row: DigitRow) -> Int {
  claim if every lane in row { lane <= 9 } { result == value_before(row, 16) }

  fours = in_fours(row)
  var eights = [u64(0); 2]
  for k in 0..2 {
    eights[k] = u64(u32.wrap(fours[2 * k])) * 10_000 + u64(u32.wrap(fours[2 * k + 1]))
  }

  Int(eights[0] * 100_000_000 + eights[1])
}

// Joins a row's digits into pairs, and those into numbers of four digits.
inline fn in_fours(row: DigitRow) -> [i32; 4] {
  var pairs = [i16(0); 8], fours = [i32(0); 4]
  for k in 0..8 { pairs[k] = i16(row[2 * k]) * 10 + i16(row[2 * k + 1]) }
  for k in 0..4 { fours[k] = i32(pairs[2 * k]) * 100 + i32(pairs[2 * k + 1]) }
  fours
}

// Reads a date from its bytes `YYYY`, `-MM-` and `DD`, with no branch, so that a loop can do many
// at once. Returns 0 unless it's a date that every year has.
pub inline fn date(year_bytes: u32, month_bytes: u32, day_bytes: u32) -> u32 {
  year_digits = year_bytes ^ 0x3030_3030
  other_digits = (((month_bytes >> 8) & 0xffff) | (day_bytes <<% 16)) ^ 0x3030_3030
  (years, others) = (in_pairs(year_digits), in_pairs(other_digits))
  (month, of_month) = (others & 0xff, others >> 16)
  last_day = 28 + ((days_past_28 >> ((month & 15) * 2)) & 3)
  is_real = (non_digits(year_digits) | non_digits(other_digits) == 0)
    & (month_bytes & 0xff00_00ff == 0x2d00_002d)
    & (month -% 1 < 12)
    & (of_month -% 1 < last_day)
  value = (((years & 0xff) * 100 + (years >> 16)) * 100 + month) * 100 + of_month
  if is_real { value } else { 0 }
}

// Two bits for each month, from the lowest, which has none.
const days_past_28: u32 = 0b11_10_11_10_11_11_10_11_10_11_00_11_00

// Joins four digits into two numbers, in the low byte of each half. Other bytes would wrap.
inline fn in_pairs(digits: u32) -> u32 { (digits *% 10 +% (digits >> 8)) & 0x00ff_00ff }

// Returns 0 if each of the four bytes is at most 9.
inline fn non_digits(digits: u32) -> u32 { ((digits +% 0x7676_7676) | digits) & 0x8080_8080 }
