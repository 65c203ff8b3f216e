import random
import ./areas
import ./fixtures { directory_for, home }
import ./headers { is_header }
import ./plain

fn described(line: Str) -> Text {
  entry = parse(line, none) catch flaw { return flaw.name }
  directory = directory_for("range Leeds, West: 0532 xxx")
  area = directory.areas.find_cell(line, entry.number_end + 1, entry.area_end)
  place = if area == areas.unknown_area { "nowhere" } else { "Leeds" }
  digits = number.digits_of(entry.number)
  "{digits} {place} {entry.recorded} {entry.number_end} {entry.date_start}"
}

test described {
  "(0532) 1-2.3/,,1990-01-02"                           => "0532123 nowhere 19900102 13 15"
  "007,0532,1990-01-02\r\n"                             => "007 Leeds 19900102 3 9"
  `"0 07", "leeds, west" , " 1990-01-02","Al ""B"", C"` => "007 Leeds 19900102 6 26"
  "000000000000000,,1990-01-02"                         => "000000000000000 nowhere 19900102 15 17"
  "0000000000000000,,1990-01-02"                        => "too_long"
  `007,,1990-01-02,"1 High St`                          => "open_quote"
  "007,,1990-01-02,\r008,,1990-01-02"                   => "lone_cr"
  "007,1990-01-02"                                      => "too_few_cells"
  "(),,1990-01-02"                                      => "no_digits"
  "+44 532 123,,1990-01-02"                             => "stray_character"
  "0532 123 x4,,1990-01-02"                             => "0532123 nowhere 19900102 11 13"
  "007,,1990-02-30"                                     => "bad_date"
  "007,,1990-01-021"                                    => "bad_date"
}

fn number_and_extension(cell: Str) -> Text {
  entry = parse("{cell},,1990-01-02", none) catch flaw { return flaw.name }
  extension = entry.extension.digits[..entry.extension.size].utf8_lossy()
  "{number.digits_of(entry.number)}|{extension}"
}

test number_and_extension {
  "012"                     => "012|"
  "012x3"                   => "012|3"
  "012 X 000120"            => "012|000120"
  "012 - EXT 0"             => "012|0"
  "012eXt.34"               => "012|34"
  "\" 012\text.\t 34 \""    => "012|34"
  "123456789012345 x123456" => "123456789012345|123456"
  "1234567890123456 x1"     => "too_long"
  "x12"                     => "no_digits"
  "012 x"                   => "stray_character"
  "012 x1234567"            => "stray_character"
  "012 x1-2"                => "stray_character"
  "012 x1 2"                => "stray_character"
  "012 x.1"                 => "stray_character"
  "012 ext .1"              => "stray_character"
  "012 (ext 1)"             => "stray_character"
  "012 ex 1"                => "stray_character"
  "012 xt 1"                => "stray_character"
  "012 x1 x2"               => "stray_character"
}

fn form_and_digits(cell: Str) -> Text {
  entry = parse("{cell},,1990-01-02", home) catch flaw { return flaw.name }
  "{entry.form} {number.digits_of(entry.number)}"
}

test form_and_digits {
  "44 171"                  => "national 44171"
  "+44 171"                 => "plus 171"
  "( + 4-4 ) (0)171 x2"     => "plus 0171"
  "+44"                     => "plus "
  "(0) 0.4/4 171"           => "exit 171"
  "0044"                    => "exit "
  "004 x4"                  => "national 004"
  "0033 1"                  => "national 00331"
  "+44 12345678901234"      => "plus 12345678901234"
  "+44 123456789012345"     => "too_long"
  "0044 012345678901234"    => "exit 012345678901234"
  "0044 0123456789012345"   => "too_long"
  "+683 4002"               => "foreign 6834002"
  "(+4) 3 1234567890123 x9" => "foreign 431234567890123"
  "+683 400 x2"             => "stray_character"
  "+33 12345678901234"      => "stray_character"
  "+ (0)171 946 0002"       => "stray_character"
  "++44 171"                => "stray_character"
  "+44 +171"                => "stray_character"
  "4+4 171"                 => "stray_character"
  "00+44 171"               => "stray_character"
  "+0044 171 946"           => "stray_character"
  "+4 x4"                   => "stray_character"
  "+"                       => "stray_character"
}

// The plain version, which copies each cell.
fn plain_parse(line: [u8]) -> Entry {
  if line.count(byte => byte == '"') % 2 == 1 { fail Flaw.open_quote }
  if not plain.has_paired_quotes(line) { fail Flaw.lone_cr }
  if not plain.is_csv_row(line) {
    // Closing a quote that's open mends the line, unless a CR has divided it.
    fail if plain.is_csv_row(concat([line, `"`])) and plain.csv_rows(line) is none {
      Flaw.open_quote
    } else {
      Flaw.lone_cr
    }
  }

  [number_cell, area_cell, date_cell] = plain_cells(line) else fail Flaw.too_few_cells
  (written, extension) = plain_extension(plain_contents(number_cell).lower_ascii())
  (form, digits) = plain_form(written.filter(byte => not number.punctuation.has(byte)))
  if not digits.all(byte => byte.is_digit()) { fail Flaw.stray_character }
  if digits.is_empty() and form is :national { fail Flaw.no_digits }
  needs_trunk = form is :plus | :exit and not digits.starts_with("0")
  if digits.size + Int(needs_trunk) > number.max_digits { fail Flaw.too_long }

  date = plain_contents(date_cell)
  recorded = day.parse(date) else fail Flaw.bad_date
  margin = date_cell.find_bytes(date) else panic("a cell has its date")
  Entry {
    form,
    digits: shuffle.row_of(digits),
    number: number.of(digits),
    size: digits.size,
    extension,
    recorded,
    number_end: number_cell.size,
    area_end: number_cell.size + 1 + area_cell.size,
    date_start: number_cell.size + 1 + area_cell.size + 1 + margin,
  }
}

fn plain_form(bare: [u8]) -> (Form, List<u8>) {
  if bare.strip_prefix("+44") is some(own) { return (:plus, copy own) }
  if bare.strip_prefix("0044") is some(own) { return (:exit, copy own) }
  if bare is ['+', '1'..='9', ..] and 7 <= bare.size - 1 <= 15 { return (:foreign, copy bare[1..]) }
  (:national, copy bare)
}

fn plain_extension(written: [u8]) -> (List<u8>, Extension) {
  for word in ["ext.", "ext", "x"] {
    (before, some(after)) = written.cut_bytes(word) else continue
    digits = after.trim_chars(ascii_set(" \t"))
    if not 1 <= digits.size <= 6 or not digits.all(byte => byte.is_digit()) { break }

    var extension = Extension { digits: [0; 6], size: u8(digits.size) }
    extension.digits[..digits.size].copy_from(digits)
    return (copy before, extension)
  }

  (copy written, affixes.no_extension)
}

fn plain_is_header(line: [u8]) -> Bool {
  names = plain_cells(line).map(cell => plain_contents(cell).lower_ascii().utf8_lossy())
  names == ["number", "area", "recorded"]
    and plain.has_paired_quotes(line)
    and plain.is_csv_row(line)
}

// Returns up to three cells as they're written, with any quotes and spaces.
fn plain_cells(line: [u8]) -> List<[u8]> {
  var cells = List<[u8]>(), start = 0, is_quoted = false
  for at, byte in line {
    if byte == '"' { is_quoted = not is_quoted }
    if byte == ',' and not is_quoted {
      cells.push(line[start..at])
      if cells.size == 3 { return cells }
      start = at + 1
    }
  }

  cells.push(line[start..])
  cells
}

fn plain_contents(cell: [u8]) -> List<u8> {
  bare = cell.trim()
  ['"', .., '"'] = bare else return bare
  bare[1..bare.size - 1].trim().replace(`""`, `"`)
}

const usual: List<Text> = [
  "(0532) 123,0532,1990-01-02",
  `" 123", "leeds, ""west""" ," 1990-01-02","Al, C"`,
  `1234567890-12345,Leeds ""West"",1990-01-02 `,
  `1,"Leeds ""West""",1990-01-02`,
  `1,"(0532)",1990-01-02`,
  `"123 Ext. 012345",0532,1990-01-02`,
  "123x4,,1990-01-02",
  "+683 4002,,1990-01-02",
  "(+44) 532 123 x4,,1990-01-02",
  "0044 (0)12345678901234,,1990-01-02",
  `123,,1990-01-02,5" by,3" disk`,
  `Number,"area", recorded`,
  `number,area,recorded,5" by,3" disk`,
]

test "damaged lines are read as by the plain version" (seed: u64) {
  var rng = random.new(seed)
  ranges = ["Leeds, \"West\": 0532", "Leeds \"\"West\"\": 0533"]
  text = ranges.map(range => "range {range} xxx").join("\n")
  directory = directory_for(text)
  for _ in 0..100 {
    var line = copy usual[rng.below(usual.size)].bytes
    for _ in 0..rng.below(4) {
      at = rng.below(line.size)
      byte = "\"\",,\r 0-x+"[rng.below(10)]
      if rng.chance(0.6) { line.insert(at, byte) } else { line.remove(at) }
    }

    expect is_header(line) == plain_is_header(line)
    found = Parsed.entry(parse(line, home)) catch flaw { Parsed.flaw(flaw) }
    expected = Parsed.entry(plain_parse(line)) catch flaw { Parsed.flaw(flaw) }
    expect found == expected
    if found is :entry(read) {
      area = directory.areas.find_plainly(plain_contents(plain_cells(line)[1]))
      for buffer in [line, line + [u8(0); 32].list()] {
        expect directory.areas.find_cell(buffer, read.number_end + 1, read.area_end) == area
      }
    }
  }
}

type Parsed = entry(Entry) | flaw(Flaw)
