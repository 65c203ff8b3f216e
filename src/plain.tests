// The plain version, written from SPEC.md and README.md. It follows one number at a time, as text,
// and calls nothing of the program's. A day is a year here.

// `code` + `start` + any `free` digits.
pub data Range { year: Int, area: Text, code: Text, start: Text, free: Int }

pub data Rule { year: Int, prefix: Text, action: Action }

// With no `start`, the plan writes the destination as one word.
pub type Action = move(code: Text, start: Text) | keep | retire

pub data Style { prefix: Text, size: Int, pattern: Text }

pub data Country { code: Text, trunk: Text, exit: Text }

pub data Plan {
  ranges: List<Range> = [],
  rules: List<Rule> = [],
  styles: List<Style> = [],
  country: Country? = none,
}

pub data Phone { area: Text, code: Text, local: Text }

pub data Entry { digits: Text, area: Text, year: Int, has_plus: Bool = false }

pub type Outcome =
  | current(was: Text, now: Phone, year: Int)
  | foreign
  | ambiguous
  | retired
  | unplaced

pub const first_year = 2000
pub const last_year = 2006

pub fn Phone.digits(self) -> Text { @code + @local }

// Returns the phone after a year's rules, or none if they retire it.
fn Plan.step(self, phone: Phone, year: Int) -> Phone? {
  rule = @rule_for(phone, year) else return phone
  match rule.action {
    :keep => phone
    :retire => none
    :move(code, start) => {
      digits = code + start + phone.digits()[rule.prefix.size..]
      leftover = if start.is_empty() { phone.code.trim_prefix(rule.prefix) } else { phone.code }
      var new_code = if leftover == phone.code { code } else { code + leftover }
      if start.is_empty() and code.starts_with(phone.code) and rule.prefix.size > phone.code.size {
        new_code = phone.code
      }

      Phone { area: phone.area, code: new_code, local: digits[new_code.size..] }
    }
  }
}

fn Plan.rule_for(self, phone: Phone, year: Int) -> Rule? {
  digits = phone.digits()
  var winner: Rule? = none
  for rule in @rules {
    is_longest = rule.prefix.size > (winner?.prefix.size else 0)
    if rule.year == year and digits.starts_with(rule.prefix) and is_longest { winner = rule }
  }

  winner
}

// Lists every live phone in each year.
pub fn Plan.books(self) -> Map<Int, List<Phone>> {
  var books = Map<Int, List<Phone>>(), phones = List<Phone>()
  for year in first_year..=last_year {
    phones = phones.filter_map(phone => @step(phone, year))
    for range in @ranges.filter(range => range.year == year) {
      for n in 0..Int(10).pow(range.free) {
        rest = if range.free == 0 { "" } else { n.zero_pad(range.free) }
        phones.push(Phone { area: range.area, code: range.code, local: range.start + rest })
      }
    }

    books[year] = phones
  }

  books
}

pub fn is_safe(books: Map<Int, List<Phone>>) -> Bool {
  books.all((_, phones) => {
    numbers = phones.map(phone => phone.digits())
    Set.of(numbers).size == phones.size and numbers.all(digits => digits.size <= 15)
  })
}

fn Entry.could_be(self, phone: Phone) -> Bool {
  is_local = phone.local == @digits and (@area == phone.area or @area == phone.code)
  is_local or (@digits.strip_prefix(phone.code) == phone.local[..])
}

// Returns the full numbers that an entry stands for, if it's in international form.
fn Plan.meanings(self, entry: Entry) -> List<Text> {
  country = @country else return []
  if not entry.has_plus and country.exit.is_empty() { return [] }

  lead = if entry.has_plus { country.code } else { country.exit + country.code }
  rest = entry.digits.strip_prefix(lead) else return []
  if rest.starts_with(country.trunk) {
    [country.trunk + rest, rest]
  } else {
    [country.trunk + rest]
  }
}

fn Plan.is_foreign(self, entry: Entry) -> Bool {
  country = @country else return false
  entry.has_plus
    and 7 <= entry.digits.size <= 15
    and not entry.digits.starts_with(country.code)
    and not entry.digits.starts_with("0")
}

fn Plan.candidates(self, phones: [Phone], entry: Entry) -> List<Phone> {
  meanings = @meanings(entry)
  phones.filter(phone => {
    meanings.any(digits => digits == phone.digits())
      or (not entry.has_plus and entry.could_be(phone))
  })
}

pub fn Plan.outcome(self, books: Map<Int, List<Phone>>, entry: Entry, today: Int) -> Outcome {
  if entry.year > today { return :unplaced }
  if @is_foreign(entry) { return :foreign }

  candidates = @candidates(books[entry.year], entry)
  if candidates.size > 1 { return :ambiguous }
  was = candidates.first() else return @outcome_of_dead(books, entry)

  var phone = was, stamp = entry.year
  for year in entry.year + 1..=today {
    if @rule_for(phone, year)?.action is some(:move(_, _)) { stamp = year }
    phone = @step(phone, year) else return :retired
  }

  :current(was.digits(), phone, stamp)
}

// A number that wasn't live counts as retired if that's how it last stopped being live.
fn Plan.outcome_of_dead(self, books: Map<Int, List<Phone>>, entry: Entry) -> Outcome {
  for year in reverse first_year..entry.year {
    candidates = @candidates(books[year], entry)
    if candidates.any(phone => @step(phone, year + 1) is none) { return :retired }
    if not candidates.is_empty() { break }
  }

  :unplaced
}

pub fn Plan.styled(self, phone: Phone, extension: Str) -> Text {
  with_extension(@house_style(phone), extension)
}

// As with `--international`.
pub fn Plan.dialled(self, phone: Phone, extension: Str) -> Text {
  country = @country else panic("the option needs a country")
  own = phone.digits().strip_prefix(country.trunk) else return @styled(phone, extension)
  with_extension("+{country.code}{own}", extension)
}

fn with_extension(number: Str, extension: Str) -> Text {
  if extension.is_empty() { number } else { "{number} x{extension}" }
}

fn Plan.house_style(self, phone: Phone) -> Text {
  digits = phone.digits()
  fitting = @styles.filter(style => style.size == digits.size and digits.starts_with(style.prefix))
  style =
    fitting.max_by(style => style.prefix.size) else return "{phone.code} {phone.local}".trim_end()

  var text = "", used = 0
  for c in style.pattern.chars {
    if c == 'x' or c.is_digit() {
      text.add(digits[used..used + 1])
      used += 1
    } else {
      text.push_char(c)
    }
  }

  text
}

type CsvState = cell_start | bare | quoted | after_quote

// Splits CSV into rows as another program would, and leaves out the empty ones. Returns none if a
// quote is left open.
pub fn csv_rows(text: [u8]) -> List<Text>? {
  var rows = List<Text>(), row = List<u8>(), state = CsvState.cell_start
  for byte in concat([text, "\n"]) {
    if state is :quoted or byte is not '\r' | '\n' {
      row.push(byte)
    } else if not row.is_empty() {
      rows.push(row.take().utf8_lossy())
    }

    state = match (state, byte) {
      (:quoted, '"') => :after_quote
      (:quoted, _) | (:cell_start | :after_quote, '"') => :quoted
      (_, ',' | '\r' | '\n') => :cell_start
      else => :bare
    }
  }

  if state is :quoted { none } else { rows }
}

// Whether other programs take a line for one whole row, which has all but the line's ending.
pub fn is_csv_row(line: [u8]) -> Bool {
  csv_rows(line) is some([row]) and row.bytes == line.trim_end_chars(ascii_set("\r\n"))
}

// Whether a line's quotes can be taken in pairs, with any CR in its middle inside one. Splitting at
// the quotes leaves what's outside them at the even positions.
pub fn has_paired_quotes(line: [u8]) -> Bool {
  parts = line.trim().split('"').list()
  for at in 0..parts.size by 2 {
    if parts[at].has('\r') { return false }
  }

  parts.size % 2 == 1
}
