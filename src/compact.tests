fn plain_strip(cell: [u8]) -> Compacted? {
  digits = cell.filter(byte => not number.punctuation.has(byte))
  if not 1 <= digits.size <= 15 or not digits.all(byte => byte.is_digit()) { return none }
  Compacted { digits: shuffle.row_of(digits), size: digits.size, number: number.of(digits) }
}

test "every arrangement of digits and punctuation in 16 bytes" {
  set_time_limit(120s)
  for mask in 0..1 << 16 {
    window = List.filled_by(16, k => {
      if (mask >> k) & 1 == 1 { '0' + u8((k * 7 + mask) % 10) } else { " \t-./()"[(k + mask) % 7] }
    })

    twice = window + window
    expect strip(twice, 16) == plain_strip(window)
    expect strip(twice, mask % 17) == plain_strip(window[..mask % 17])
    expect strip(twice, 17 + mask % 16) == plain_strip(twice[..17 + mask % 16])
  }
}

test "every byte in every lane, inside the cell and after it" {
  for lane in 0..32 {
    for byte in 0..256 {
      var window = copy "(099) 9099-9 999 - (0) 1.. / .. ".bytes
      window[lane] = u8(byte)
      for width in [lane, lane + 1, 16, 32] {
        expect strip(window, width) == plain_strip(window[..width])
      }
    }
  }
}

expect strip("999999999999999".pad_end(32, ','), 15)?.number == 1_999_999_999_999_999

// The leap day is left to the general reader.
fn expect_plain_date(text: [u8]) {
  found = date(text.load_le32(0), text.load_le32(4), text.load_le16(8))
  expect found == if text.ends_with("02-29") { 0 } else { day.parse(text) else 0 }
}

test "every month and day is read as by the plain reader" {
  year = each("0000", "1900", "2000", "2023", "2024", "9999")
  for month in 0..=99 {
    for of_month in 0..=99 {
      expect_plain_date("{year}-{month.zero_pad(2)}-{of_month.zero_pad(2)}")
    }
  }
}

test "every byte in every lane of a date" {
  for lane in 0..day.text_size {
    for byte in 0..256 {
      var text = copy "1999-10-21".bytes
      text[lane] = u8(byte)
      expect_plain_date(text)
    }
  }
}
