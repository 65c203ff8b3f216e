// Dates as integers that sort in the calendar's order, which are cheap to read and to compare.
import time

// 2000-04-22 is 20000422.
pub type Day = u32 where it <= end_of_time

pub const dawn_of_time = 0
pub const end_of_time = 99_999_999

// The length of YYYY-MM-DD.
pub const text_size = 10

pub fn of(date: time.Date) -> Day { u32(date.year * 10_000 + date.month * 100 + date.day) }

pub fn parse(text: [u8]) -> Day? { of(try time.Date.parse(text)) }

// Returns the day as YYYY-MM-DD.
pub fn bytes(day: Day) -> [u8; text_size] {
  var written = [u8('-'); text_size], rest: u32 = day
  for at in [9, 8, 6, 5, 3, 2, 1, 0] {
    written[at] = '0' + u8(rest % 10)
    rest /= 10
  }

  written
}

pub fn text(day: Day) -> Text { bytes(day).utf8_lossy() }

test parse {
  "2000-04-22" => 20000422
  "2000-02-29" => 20000229
  "1900-02-29" => none
  "22/04/2000" => none
}

expect text(9990102) == "0999-01-02"
