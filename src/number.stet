// Telephone numbers as integers, so that the numbers which share a prefix are one interval.
part proofs/number

// No telephone number is longer than this (ITU-T E.164).
pub const max_digits = 15

pub type DigitCount = Int where 0 <= it <= max_digits
pub type SmallCount = u8 where it <= max_digits
pub type Digits = Text where it.size <= max_digits and it.bytes.all(byte => byte.is_digit())

// A number's digits with a 1 in front, which keeps its leading zeros: 0171 is 10171.
pub type Number = Int where 1 <= it < 2_000_000_000_000_000

// The numbers from `start` up to, but not including, `end`.
pub data Block { start: Int, end: Int }

type Power = Int where 1 <= it <= 1_000_000_000_000_000

pub const powers_of_ten: [Power; max_digits + 1] = {
  var powers = [Power(1); max_digits + 1]
  for n in 1..=max_digits { powers[n] = powers[n - 1] * 10 }
  powers
}

// The bytes that people write between digits.
pub const punctuation = ascii_set(" \t-./()")

pub fn of(digits: [u8]) -> Number {
  require digits.size <= max_digits, digits.all(byte => byte.is_digit())
  claim spelling(result) == digits and has_size(result, digits.size)

  var value = 1
  for digit in digits { value = value * 10 + (digit - '0') }

  value
}

pub fn digits_of(number: Number) -> Text {
  claim result.bytes == spelling(number)

  var digits = List<u8>(), rest: Int = number
  while rest >= 10 {
    invariant spelling(rest) + digits == spelling(number)

    digits.insert(0, '0' + u8(rest % 10))
    rest /= 10
  }

  digits.into_text() else panic("digits are ASCII")
}

// The digits after a number's first.
pub spec fn spelling(number: Int) -> [u8] {
  if number < 10 { [] } else { spelling(number / 10) + [u8(48 + number % 10)] }
}

// Whether an integer is a 1 and then `size` digits.
pub spec fn has_size(number: Int, size: Int) -> Bool {
  0 <= size <= max_digits and powers_of_ten[size] <= number < 2 * powers_of_ten[size]
}

// The value of a number's last `count` digits.
pub spec fn tail_of(number: Int, count: DigitCount) -> Int { number % powers_of_ten[count] }

// The last `count` digits of a value, with zeros in front if it's short.
pub spec fn padded(value: Int, count: Int) -> [u8] {
  claim result.size == max(count, 0)

  if count <= 0 {
    []
  } else {
    padded(value / 10, count - 1) + [u8(48 + value.floor_mod(10))]
  }
}

// All the digits of a number as it's written, in order.
pub spec fn digits_in(written: [u8]) -> [u8] { written.filter(byte => byte.is_digit()) }

// Whether a cell has from 1 to 15 digits, and nothing else but punctuation.
pub spec fn is_number(written: [u8]) -> Bool {
  1 <= digits_in(written).size <= max_digits
    and every byte in written { byte.is_digit() or punctuation.has(byte) }
}

// No digit is lost on the way in and out, so neither is a leading zero.
pub proof fn reads_back(digits: Digits) { claim digits_of(of(digits)).bytes == digits.bytes }

pub fn size_of(number: Number) -> DigitCount { u64(number).ilog10() }

// Dividing by 2 × 10^n is multiplying by `factor`, and then dropping 64 + `shift` bits. That's
// exact for anything below 2^63, and many times faster. The 2 is so that 10^0 has a factor too.
pub data Reciprocal { factor: u64, shift: Int where 0 <= it < 64 }

fn Reciprocal.of(power: Power) -> Reciprocal {
  shift = (2 * power - 1).bit_width() - 1
  (quotient, remainder) = (u64(1) << shift).div_wide(0, u64(2 * power))
  Reciprocal { factor: quotient + u64(Int(remainder != 0)), shift }
}

pub const reciprocals: [Reciprocal; max_digits + 1] = {
  var all = [Reciprocal.of(1); max_digits + 1]
  for n, power in powers_of_ten { all[n] = Reciprocal.of(power) }
  all
}

// A number, or the end of a block.
type Magnitude = Int where 0 <= it <= 2_000_000_000_000_000

pub inline fn without_last(value: Magnitude, count: DigitCount) -> Int {
  claim result == value / powers_of_ten[count]

  reciprocals[count].divide(value)
}

pub inline fn Reciprocal.divide(self, value: Magnitude) -> Int {
  Int(u64(2 * value).mul_high(@factor) >> @shift)
}

pub inline fn last_digits(value: Magnitude, count: DigitCount) -> Int {
  claim result == tail_of(value, count)

  value - without_last(value, count) * powers_of_ten[count]
}

// Digits that other numbers may begin with.
pub type Prefix { pub readonly digits: Digits, value: Number }
  claim spelling(@value) == @digits.bytes and has_size(@value, @digits.size)

pub fn Prefix.of(digits: Digits) -> Prefix { Prefix { digits, value: of(digits) } }

pub inline fn Prefix.begins(self, number: Number, size: DigitCount) -> Bool {
  claim if has_size(number, size) { result == @digits.bytes.is_prefix_of(spelling(number)) }

  proof if has_size(number, size) { begins_with_head(number, size, @value, @digits.size) }
  size >= @digits.size and without_last(number, size - @digits.size) == @value
}

// Puts the prefix in front of a number. Returns none if that's too long.
pub inline fn Prefix.before(self, number: Number, size: DigitCount) -> Number? {
  claim (result is none) == (@digits.size + size > max_digits)
  claim if has_size(number, size) and result is some(whole) {
    spelling(whole) == @digits.bytes + spelling(number)
  }

  if @digits.size + size > max_digits { return none }
  proof if has_size(number, size) { spells_joined(@value, number, size) }
  (@value - 1) * powers_of_ten[size] + number
}

// A key that sorts numbers as their digits would be sorted as text.
pub fn text_order(number: Number) -> (Int, Int) {
  size = size_of(number)
  (number * powers_of_ten[max_digits - size], size)
}

// Returns the numbers of `size` digits that begin with `prefix`.
pub fn block(prefix: Digits, size: DigitCount) -> Block {
  require prefix.size <= size
  claim result.end == result.start + powers_of_ten[size - prefix.size]
  claim tail_of(result.start, size - prefix.size) == 0
  claim has_size(result.start, size) and has_size(result.end - 1, size)
  claim every n in result.start..result.end {
    spelling(n) == prefix.bytes + padded(n - result.start, size - prefix.size)
  }

  claim every n: Number {
    if has_size(n, size) and prefix.bytes.is_prefix_of(spelling(n)) { result.has(n) }
  }

  count = powers_of_ten[size - prefix.size]
  start = of(prefix) * count
  proof fills_block(of(prefix), prefix.size, size - prefix.size)
  Block { start, end: start + count }
}

pub fn Block.has(self, number: Int) -> Bool { @start <= number < @end }

pub fn Block.shifted(self, by: Int) -> Block { Block { start: @start + by, end: @end + by } }
