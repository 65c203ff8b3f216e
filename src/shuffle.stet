// Rewrites a number with one byte shuffle, however many changes it has been through.
import ./number { DigitCount, Digits, Number }
import ./plan { max_pattern_size }

// A number's digits as the values 0 to 9. They end in the last lane, and have zeros before them, so
// a digit is in the same lane whether or not the area code was written.
pub type DigitRow = [u8; 16]

pub spec fn is_row_of(row: DigitRow, digits: [u8]) -> Bool {
  zeros = 16 - digits.size
  zeros >= 0
    and (every k in 0..zeros { row[k] == 0 })
    and every k in zeros..16 { row[k] <= 9 and row[k] + '0' == digits[k - zeros] }
}

pub type TextRow = [u8; max_pattern_size]

// A pick that gives 0 instead of a lane.
pub const no_lane: u8 = 0x80

// Each pick is the lane of a digit, or else `no_lane` plus a byte that all of a route's numbers
// have there. Those after the number's end are just `no_lane`.
pub data Shuffle { picks: TextRow }

// The plain version: each place in a pattern that isn't punctuation gets the next digit.
pub spec fn styled(pattern: [u8], digits: [u8]) -> [u8] {
  claim result.size == pattern.size
  claim every at, byte in pattern {
    result[at]
      == if number.punctuation.has(byte) {
        byte
      } else {
        digits.get(places_in(pattern[..at])) else '?'
      }
  }

  last = pattern.last() else return []
  before = pattern[..pattern.size - 1]
  styled(before, digits)
    + [if number.punctuation.has(last) { last } else { digits.get(places_in(before)) else '?' }]
}

pub spec fn places_in(pattern: [u8]) -> Int {
  pattern.count(byte => not number.punctuation.has(byte))
}

// A style adds nothing but punctuation, so it can't lose a leading zero.
pub proof fn style_keeps_digits(pattern: [u8], digits: [u8]) {
  require places_in(pattern) <= digits.size, every digit in digits { digit.is_digit() }
  claim number.digits_in(styled(pattern, digits)) == digits[..places_in(pattern)]

  if pattern.size > 0 { style_keeps_digits(pattern[..pattern.size - 1], digits) }
}

pub spec fn Shuffle.is_for(self, pattern: [u8], head: [u8], tail: Int) -> Bool {
  pattern.size <= max_pattern_size
    and places_in(pattern) == head.size + tail
    and (every digit in head { digit.is_digit() })
    and every at in 0..max_pattern_size { @picks[at] == pick_for(pattern, head, tail, at) }
}

spec fn pick_for(pattern: [u8], head: [u8], tail: Int, at: Int) -> Int {
  byte = pattern.get(at) else return no_lane
  if number.punctuation.has(byte) { return no_lane + byte }

  place = places_in(pattern[..at])
  if place < head.size { no_lane + head[place] } else { 16 - tail + place - head.size }
}

// A shuffle writes its head and the last digits of the number in its pattern, and nothing after it.
pub proof fn writes_in_style(
  shuffle: Shuffle,
  pattern: [u8],
  head: [u8],
  tail: DigitCount,
  row: DigitRow,
  digits: [u8],
) {
  require shuffle.is_for(pattern, head, tail), is_row_of(row, digits), tail <= digits.size
  claim shuffle.apply(row)[..pattern.size] == styled(pattern, head + digits[digits.size - tail..])
  claim every at in 0..max_pattern_size { (shuffle.apply(row)[at] != 0) == (at < pattern.size) }
}

// Makes the shuffle that writes `head`, and then a row's last `tail` digits, in a style's pattern.
pub fn Shuffle.new(pattern: Str, head: Digits, tail: DigitCount) -> Shuffle {
  require pattern.size <= max_pattern_size
  require pattern.bytes.count(byte => not number.punctuation.has(byte)) == head.size + tail
  claim result.is_for(pattern, head, tail)

  var picks = [no_lane; max_pattern_size], written = 0
  for at, byte in pattern.bytes {
    invariant written == places_in(pattern.bytes[..at])
    invariant every k in 0..max_pattern_size {
      picks[k] == if k < at { pick_for(pattern, head, tail, k) } else { no_lane }
    }

    if number.punctuation.has(byte) {
      picks[at] = no_lane + byte
    } else {
      is_new = written < head.size
      picks[at] = if is_new { no_lane + head[written] } else { u8(16 - tail + written - head.size) }
      written += 1
    }
  }

  Shuffle { picks }
}

pub spec fn Shuffle.is_plus_for(self, head: [u8], tail: Int) -> Bool {
  size = 1 + head.size + tail
  0 <= tail
    and size <= max_pattern_size
    and (every digit in head { digit.is_digit() })
    and @picks[0] == no_lane + '+'
    and (every at, digit in head { @picks[1 + at] == no_lane + digit })
    and (every at in 1 + head.size..size { @picks[at] == 16 - size + at })
    and every at in size..max_pattern_size { @picks[at] == no_lane }
}

// Makes the shuffle that writes a `+`, `head` and then a row's last `tail` digits.
pub fn Shuffle.with_plus(head: [u8], tail: DigitCount) -> Shuffle {
  require 1 + head.size + tail <= max_pattern_size, head.all(byte => byte.is_digit())
  claim result.is_plus_for(head, tail)

  var picks = [no_lane; max_pattern_size]
  picks[0] = no_lane + '+'
  for at, digit in head { picks[1 + at] = no_lane + digit }
  for at in 0..tail { picks[1 + head.size + at] = u8(16 - tail + at) }
  Shuffle { picks }
}

// Returns the number's text, with zeros after it.
pub inline fn Shuffle.apply(self, digits: DigitRow) -> TextRow {
  claim every k, lane in @picks {
    result[k] == if lane >= no_lane { lane - no_lane } else { digits[lane % 16] | '0' }
  }

  var characters = [u8(0); 16]
  for k in 0..16 { characters[k] = digits[k] | '0' }
  var text = pick(characters, @picks)
  for k in 0..max_pattern_size { text[k] = text[k] | @picks[k].saturating_sub(no_lane) }
  text
}

// Writes the number at the start of `place`, and leaves the bytes after it as they are.
pub inline fn Shuffle.write(self, digits: DigitRow, edit place: [u8]) {
  require place.size == max_pattern_size
  claim every k, byte in @apply(digits) {
    place[k] == if byte == 0 { (old place)[k] } else { byte }
  }

  text = @apply(digits)
  for k in 0..max_pattern_size {
    place[k] = if text[k] == 0 { place[k] } else { text[k] }
  }
}

// In a `simd fn`, this is one shuffle instruction.
pub inline fn pick<n>(row: [u8; 16], picks: [u8; n]) -> [u8; n] {
  claim every k in 0..n {
    result[k] == if picks[k] >= no_lane { 0 } else { row[picks[k] % 16] }
  }

  var picked = [u8(0); n]
  for k in 0..n {
    picked[k] = if picks[k] >= no_lane { 0 } else { row[Int(picks[k] & 15)] }
  }

  picked
}

// The plain way to make a row.
pub fn row_of(digits: [u8]) -> DigitRow {
  require digits.size <= number.max_digits, digits.all(byte => byte.is_digit())
  claim is_row_of(result, digits)

  var row = [u8(0); 16]
  for at, digit in digits { row[16 - digits.size + at] = digit - '0' }
  row
}

// Takes the row of a number's last `size` digits, and puts the others in front.
pub inline fn completed(row: DigitRow, size: DigitCount, whole: Number) -> DigitRow {
  spec digits = number.spelling(whole)
  claim if size <= digits.size and is_row_of(row, digits[digits.size - size..]) {
    is_row_of(result, digits)
  }

  var full = row, lane = 16 - size, head = number.without_last(whole, size)
  proof number.drops_last(whole, size)
  while head >= 10 {
    invariant if size <= digits.size and is_row_of(row, digits[digits.size - size..]) {
      head >= 1
        and number.spelling(head).is_prefix_of(digits)
        and number.spelling(head).size + 16 - lane == digits.size
        and is_row_of(full, digits[number.spelling(head).size..])
    }

    lane -= 1
    full[lane] = u8(head % 10)
    head /= 10
  }

  full
}
