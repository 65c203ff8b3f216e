// The plain reader for a line of a customer list, which is `number,area,recorded` and then any
// other cells.
import ./areas { Area }
import ./day { Day }
import ./directory { Directory }
import ./number { Number }
import ./shuffle { DigitRow }

pub data Entry {
  digits: DigitRow,
  number: Number,
  area: Area,
  recorded: Day,
  // These count from the start of the line.
  number_end: Size,
  date_start: Size,
}

pub table Flaw    | message: Str {
  open_quote      | "a quote isn't closed on this line"
  too_few_cells   | "expected number,area,recorded"
  no_digits       | "the number has no digits"
  stray_character | "the number has more than digits and punctuation"
  too_long        | "the number has more than 15 digits"
  bad_date        | "the date isn't a real one as YYYY-MM-DD"
}

// The line may have its ending.
pub fn parse(line: [u8], directory: Directory) -> Entry {
  // This is most likely a part of a row whose cell has several lines. Rewriting that part alone
  // would leave the output with half of the row.
  if line.count(byte => byte == '"') % 2 == 1 { fail Flaw.open_quote }

  [number_cell, area_cell, date_cell] = first_cells(line) else fail Flaw.too_few_cells
  digits = contents(number_cell).filter(byte => not number.punctuation.has(byte))
  if not digits.all(byte => byte.is_digit()) { fail Flaw.stray_character }
  if digits.is_empty() { fail Flaw.no_digits }
  if digits.size > number.max_digits { fail Flaw.too_long }

  date = contents(date_cell)
  recorded = day.parse(date) else fail Flaw.bad_date
  margin = date_cell.find_bytes(date) else panic("a cell has its date")
  Entry {
    digits: shuffle.row_of(digits),
    number: number.of(digits),
    area: directory.areas.find(contents(area_cell)),
    recorded,
    number_end: number_cell.size,
    date_start: number_cell.size + 1 + area_cell.size + 1 + margin,
  }
}

pub fn is_header(line: [u8]) -> Bool {
  names = first_cells(line).map(cell => contents(cell).lower_ascii().utf8_lossy())
  names == ["number", "area", "recorded"]
}

// Returns up to three cells as they're written, with any quotes and spaces.
fn first_cells(line: [u8]) -> List<[u8]> {
  var cells = List<[u8]>(), start = 0, is_quoted = false
  for at, byte in line {
    if byte == '"' { is_quoted = not is_quoted }
    if byte == ',' and not is_quoted {
      cells.push(line[start..at])
      if cells.size == 3 { return cells }
      start = at + 1
    }
  }

  cells.push(line[start..])
  cells
}

fn contents(cell: [u8]) -> List<u8> {
  bare = cell.trim()
  ['"', .., '"'] = bare else return bare
  bare[1..bare.size - 1].trim().replace(`""`, `"`)
}
