// The general reader for a line of a customer list, which is `number,area,recorded` and then any
// other cells.
import ./cells
import ./day { Day }
import ./affixes { Extension, Form, Home }
import ./number { DigitCount, Number, digits_in, spelling }
import ./shuffle { DigitRow, is_row_of }

pub data Entry {
  form: Form,
  digits: DigitRow,
  number: Number,
  size: DigitCount,
  extension: Extension,
  recorded: Day,
  // These count from the start of the line.
  number_end: Size,
  area_end: Size,
  date_start: Size,
}

pub table Flaw    | message: Str {
  open_quote      | "a quote isn't closed on this line"
  lone_cr         | "the line has a CR in the middle"
  too_few_cells   | "expected number,area,recorded"
  no_digits       | "the number has no digits"
  stray_character | "the number has more than digits and punctuation"
  too_long        | "the number has more than 15 digits"
  bad_date        | "the date isn't a real one as YYYY-MM-DD"
}

// Whether a number's row and its size agree with its digits, with any leading zeros.
pub spec fn has_digits_of(whole: Number, row: DigitRow, size: Int) -> Bool {
  size == spelling(whole).size and is_row_of(row, spelling(whole))
}

// Whether a line has the date `recorded` at `start`, somewhere after its first cell.
pub spec fn has_date(line: [u8], number_end: Int, start: Int, recorded: Int) -> Bool {
  0 <= number_end < start <= line.size - day.text_size
    and day.is_written(line[start..start + day.text_size], recorded)
}

// The line may have its ending.
pub fn parse(line: [u8], home: Home?) -> Entry {
  claim if succeeds {
    (result.size > 0 or result.form is not :national)
      and result.number_end < line.size
      and line[result.number_end] == ','
      and has_digits_of(result.number, result.digits, result.size)
      and affixes.is_written(
        line[..result.number_end],
        result.form,
        spelling(result.number),
        result.extension,
        home,
      )
  }

  claim if succeeds {
    has_date(line, result.number_end, result.date_start, result.recorded)
  }

  match cells.damage(line) {
    some(:open_quote) => fail Flaw.open_quote
    some(:lone_cr) => fail Flaw.lone_cr
    none => {}
  }

  (number_cell, area_cell, date_cell) = cells.first_three(line) else fail Flaw.too_few_cells
  var digits = [u8(0); number.max_digits], count = 0
  written = cells.contents(number_cell)
  (end, extension) = affixes.cut_extension(written)
  (form, start) = affixes.cut_lead(written[..end], home)
  own = written[start..end]
  for at, byte in own {
    invariant count > digits.size or digits[..count] == digits_in(own[..at])
    invariant every k in 0..at { own[k].is_digit() or number.punctuation.has(own[k]) }

    if byte.is_digit() {
      if count < digits.size { digits[count] = byte }
      count += 1
    } else if not number.punctuation.has(byte) {
      fail Flaw.stray_character
    }
  }

  if count > number.max_digits { fail wrong_size(form) }
  value = number.of(digits[..count])
  if not affixes.fits(form, value, count, home) {
    fail if form is :national { Flaw.no_digits } else { wrong_size(form) }
  }

  proof affixes.joins_parts(written, start, end, form, extension, home)
  date = cells.contents(date_cell)
  recorded = day.parse(date) else fail Flaw.bad_date
  area_end = number_cell.size + 1 + area_cell.size
  margin = date_cell.find(date[0]) else panic("a cell has its date")
  Entry {
    form,
    digits: shuffle.row_of(digits[..count]),
    number: value,
    size: count,
    extension,
    recorded,
    number_end: number_cell.size,
    area_end,
    date_start: area_end + 1 + margin,
  }
}

// A number with too few or too many digits isn't a foreign one, so its `+` is a stray.
fn wrong_size(form: Form) -> Flaw {
  if form is :foreign { :stray_character } else { :too_long }
}
