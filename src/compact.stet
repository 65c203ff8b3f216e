// Strips the punctuation from a number with vector instructions.
import masks
import ./number { DigitCount, Number }
import ./shuffle { DigitRow, no_lane, pick }

pub data Compacted { digits: DigitRow, number: Number }

// For each set of 8 lanes, the picks that move those lanes to the front.
const packings: List<[u8; 8]> = List.filled_by(256, mask => {
  var picks = [no_lane; 8], count = 0
  for lane in 0..8 {
    if (mask >> lane) & 1 == 1 {
      picks[count] = u8(lane)
      count += 1
    }
  }

  picks
})

// For each number of packed lanes in the first half and in the second, the picks that join them at
// the end of the row.
const joins: List<[u8; 16]> = List.filled_by(9 * 9, counts => {
  (first, second) = (counts / 9, counts % 9)
  var picks = [no_lane; 16]
  for lane in 0..first { picks[16 - second - first + lane] = u8(lane) }
  for lane in 0..second { picks[16 - second + lane] = u8(8 + lane) }
  picks
})

// Reads the number in the first `width` of 16 bytes. Returns none if they have anything but digits
// and punctuation, or if they have no digits or too many.
pub inline fn strip(window: [u8], width: Int) -> Compacted? {
  require window.size == 16, 0 <= width <= 16

  var bytes = [u8(0); 16], values = [u8(0); 16]
  for k in 0..16 { bytes[k] = window[k] }
  for k in 0..16 { values[k] = bytes[k] -% '0' }
  in_cell = (1 << width) - 1
  digits = Int(masks.bitmask_x16(k => values[k] < 10)) & in_cell
  marks = Int(masks.bitmask_x16(k => is_punctuation(bytes[k]))) & in_cell
  count = digits.count_ones()
  if (digits | marks) != in_cell or count == 0 or count > number.max_digits { return none }

  (low, high) = (digits & 255, digits >> 8)
  var picks = [u8(0); 16]
  for k in 0..8 { picks[k] = packings[low][k] }
  for k in 0..8 { picks[8 + k] = packings[high][k] | 8 }
  row = pick(pick(values, picks), joins[low.count_ones() * 9 + high.count_ones()])
  value = eight_digits(row.load_le64(0)) * 100_000_000 + eight_digits(row.load_le64(8))
  Compacted { digits: row, number: number.powers_of_ten[count] + value }
}

// This is `number.punctuation` as comparisons, which vectors can do. `-./` and `()` are runs in
// ASCII.
inline fn is_punctuation(byte: u8) -> Bool {
  (byte -% '-' < 3) | (byte -% '(' < 2) | (byte == ' ') | (byte == '\t')
}

// Joins the digits in a word's bytes into pairs, then fours, and then all eight. The products wrap,
// since only their low bits are wanted.
inline fn eight_digits(word: u64) -> Int {
  pairs = ((word *% (10 * 256 + 1)) >> 8) & 0x00ff_00ff_00ff_00ff
  fours = ((pairs *% (100 * 65_536 + 1)) >> 16) & 0x0000_ffff_0000_ffff
  Int((fours *% (10_000 * (1 << 32) + 1)) >> 32)
}
