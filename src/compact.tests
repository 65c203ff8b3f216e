fn plain_strip(cell: [u8]) -> Compacted? {
  digits = cell.filter(byte => not number.punctuation.has(byte))
  if not 1 <= digits.size <= 15 or not digits.all(byte => byte.is_digit()) { return none }
  Compacted { digits: shuffle.row_of(digits), number: number.of(digits) }
}

test "every arrangement of digits and punctuation in 16 bytes" {
  set_time_limit(120s)
  for mask in 0..1 << 16 {
    window = List.filled_by(16, k => {
      if (mask >> k) & 1 == 1 { '0' + u8((k * 7 + mask) % 10) } else { " \t-./()"[(k + mask) % 7] }
    })

    expect strip(window, 16) == plain_strip(window)
    expect strip(window, mask % 17) == plain_strip(window[..mask % 17])
  }
}

test "every byte in every lane, inside the cell and after it" {
  for lane in 0..16 {
    for byte in 0..256 {
      var window = copy "(099) 9099-9 999".bytes
      window[lane] = u8(byte)
      for width in [lane, lane + 1, 16] {
        expect strip(window, width) == plain_strip(window[..width])
      }
    }
  }
}

expect strip("999999999999999,", 15)?.number == 1_999_999_999_999_999
