// Dates as integers that sort in the calendar's order, which are cheap to read and to compare.
import time

// 2000-04-22 is 20000422.
pub type Day = u32 where it <= end_of_time

pub const dawn_of_time = 0
pub const end_of_time = 99_999_999

// The length of YYYY-MM-DD.
pub const text_size = 10

pub fn of(date: time.Date) -> Day { u32(date.year * 10_000 + date.month * 100 + date.day) }

// Whether the text is a day's digits as YYYY-MM-DD.
pub spec fn is_written(text: [u8], day: Int) -> Bool {
  text.size == text_size
    and (every at, byte in text {
      if at == 4 or at == 7 { byte == '-' } else { byte.is_digit() }
    })
    and day == ((pair(text, 0) * 100 + pair(text, 2)) * 100 + pair(text, 5)) * 100 + pair(text, 8)
}

spec fn pair(text: [u8], at: Int) -> Int {
  require 0 <= at < text.size - 1

  10 * (text[at] - '0') + (text[at + 1] - '0')
}

pub fn parse(text: [u8]) -> Day? {
  claim if result is some(day) { is_written(text, day) }

  of(try time.Date.parse(text))
}

// Returns the day as YYYY-MM-DD.
pub fn bytes(day: Day) -> [u8; text_size] {
  claim is_written(result, day)

  var written = [u8('-'); text_size], rest: u32 = day
  for at in [9, 8, 6, 5, 3, 2, 1, 0] {
    written[at] = '0' + u8(rest % 10)
    rest /= 10
  }

  written
}

pub fn text(day: Day) -> Text { bytes(day).utf8_lossy() }

test parse {
  "2000-04-22" => 20000422
  "2000-02-29" => 20000229
  "1900-02-29" => none
  "22/04/2000" => none
}

expect text(9990102) == "0999-01-02"
