// Rewrites a number with one byte shuffle, however many changes it has been through.
import ./number { DigitCount }
import ./plan { max_pattern_size }

// A number's digits as the values 0 to 9. They end in the last lane, and have zeros before them, so
// a digit is in the same lane whether or not the area code was written.
pub type DigitRow = [u8; 16]

pub type TextRow = [u8; max_pattern_size]

// A pick that gives 0 instead of a lane.
pub const no_lane: u8 = 0x80

// The text is the digits that `picks` chooses, added to `template`. That has the punctuation and
// the new prefix, and a '0' wherever a digit is picked.
pub data Shuffle { picks: TextRow, template: TextRow, size: u8 } where size <= max_pattern_size

// Makes the shuffle that writes `head`, and then a row's last `tail` digits, in a style's pattern.
pub fn Shuffle.new(pattern: Str, head: Str, tail: DigitCount) -> Shuffle {
  require pattern.size <= max_pattern_size
  require pattern.bytes.count(byte => not number.punctuation.has(byte)) == head.size + tail

  var shuffle = Shuffle {
    picks: [no_lane; max_pattern_size],
    template: [0; max_pattern_size],
    size: u8(pattern.size),
  }

  var written = 0
  for at, byte in pattern.bytes {
    if number.punctuation.has(byte) {
      shuffle.template[at] = byte
      continue
    }

    if written < head.size {
      shuffle.template[at] = head[written]
    } else {
      shuffle.template[at] = '0'
      shuffle.picks[at] = u8(16 - tail + (written - head.size))
    }

    written += 1
  }

  shuffle
}

pub inline fn Shuffle.apply(self, digits: DigitRow) -> TextRow {
  var text = pick(digits, @picks)
  for k in 0..max_pattern_size { text[k] = text[k] | @template[k] }
  text
}

// Writes the number at the start of `place`, and leaves the bytes after it as they are.
pub inline fn Shuffle.write(self, digits: DigitRow, edit place: [u8]) {
  require place.size == max_pattern_size

  text = @apply(digits)
  for k in 0..max_pattern_size {
    place[k] = if u8(k) < @size { text[k] } else { place[k] }
  }
}

// In a `simd fn`, this is one shuffle instruction.
pub inline fn pick<n>(row: [u8; 16], picks: [u8; n]) -> [u8; n] {
  var picked = [u8(0); n]
  for k in 0..n {
    picked[k] = if picks[k] >= no_lane { 0 } else { row[Int(picks[k] & 15)] }
  }

  picked
}

// The plain way to make a row.
pub fn row_of(digits: [u8]) -> DigitRow {
  require digits.size <= number.max_digits, digits.all(byte => byte.is_digit())

  var row = [u8(0); 16]
  for at, digit in digits { row[16 - digits.size + at] = digit - '0' }
  row
}
