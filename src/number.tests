type Digit = u8 where it <= 9
type SomeDigits = List<Digit> where it.size <= max_digits

fn text_of(digits: SomeDigits) -> Text { digits.map(digit => "{digit}").join("") }

test "leading zeros are kept" {
  digits = each("", "0", "00", "007", "000000000000000", "999999999999999")
  expect digits_of(of(digits)) == digits
}

test "any digits read back" (digits: SomeDigits) {
  expect digits_of(of(text_of(digits))) == text_of(digits)
}

test "a block has just the numbers of its size that begin with its prefix" {
  prefix = each("", "0", "01", "10", "99", "007")
  for size in 1..=4 {
    for value in 0..powers_of_ten[size] {
      digits = value.zero_pad(size)
      expect block(prefix, 3).has(of(digits)) == (size == 3 and digits.starts_with(prefix))
    }
  }
}

test "numbers sort as their text does" (first: SomeDigits, second: SomeDigits) {
  (a, b) = (text_of(first), text_of(second))
  for other in [b, a.first_bytes(b.size), (a + "0").first_bytes(max_digits)] {
    expect (text_order(of(a)) < text_order(of(other))) == (a < other)
    expect (text_order(of(a)) > text_order(of(other))) == (a > other)
  }
}

test "digits are dropped as by dividing, on both sides of each step" (value: Number) {
  for count in 0..=max_digits {
    power = powers_of_ten[count]
    step = value.round_down(power)
    for near in [value, step, max(step - 1, 0), 1_999_999_999_999_999, 2_000_000_000_000_000] {
      expect without_last(near, count) == near / power and last_digits(near, count) == near % power
    }
  }
}
