// What a number may be written with, besides its own digits: a country code before it, and an
// extension after it.
part proofs/affixes

import ./number { DigitCount, Digits, Number, Prefix, digits_in, has_size, spelling }
import ./plan { Country }

// How a number begins. An entry's own digits are those after the home country's code, if it has
// that.
pub type Form =
  | national
  | plus     // +44
  | exit     // 0044
  | foreign  // +33

// The bytes of a cell that mean something, in order: its digits, any `+`, and the x of an
// extension.
pub spec fn signs_in(cell: [u8]) -> [u8] { cell.filter(byte => is_sign(byte)) }

pub spec fn is_sign(byte: u8) -> Bool { byte.is_digit() or byte is '+' | 'x' | 'X' }

// Whether a cell has a form's lead, a number's own digits and an extension, with no other signs.
pub spec fn is_written(
  cell: [u8],
  form: Form,
  own: [u8],
  extension: Extension,
  home: Home?,
) -> Bool {
  extension.ends(signs_in(cell), lead_of(form, home) + own)
}

spec fn lead_of(form: Form, home: Home?) -> [u8] {
  match form {
    :national => []
    :plus => "+".bytes + if home is some(known) { known.code.bytes } else { [] }
    :exit => if home is some(known) and known.exit is some(exit) { exit.digits.bytes } else { [] }
    :foreign => "+".bytes
  }
}

// A foreign number has at least this many digits, with its country code.
const min_foreign_digits = 7

// The plan's `Country`, ready for reading numbers. There's none if the plan has no country line.
pub type Home {
  pub readonly code: Digits,
  pub readonly trunk: Prefix,
  // The exit prefix and then the code.
  pub readonly exit: Prefix?,
}

pub fn Home.of(country: Country) -> Home {
  claim result.code == country.code and result.trunk.digits == country.trunk
  claim match result.exit {
    some(lead) =>
      country.exit.size > 0 and lead.digits.bytes == country.exit.bytes + country.code.bytes
    none => country.exit.size == 0
  }

  exit: Prefix? = if country.exit.is_empty() {
    none
  } else {
    Prefix.of(country.exit + country.code)
  }

  Home { code: country.code, trunk: Prefix.of(country.trunk), exit }
}

// The digits that an international number may stand for. Each is none if it's too long.
pub data Meanings {
  // These two are full numbers.
  with_trunk: Number?,
  bare: Number?,
  // All that was written, which is a full number or a local one.
  whole: Number?,
}

pub inline fn Home.meanings(self, form: Form, own: Number, size: DigitCount) -> Meanings {
  spec digits = spelling(own)
  spec trunk = @trunk.digits.bytes
  claim if has_size(own, size) {
    stands_for(result.with_trunk, trunk + digits)
      and result.bare == (if trunk.size > 0 and trunk.is_prefix_of(digits) { own } else { none })
      and if form is :exit and @exit is some(exit) {
        stands_for(result.whole, exit.digits.bytes + digits)
      } else {
        result.whole is none
      }
  }

  has_trunk = @trunk.digits.size > 0 and @trunk.begins(own, size)
  Meanings {
    with_trunk: @trunk.before(own, size),
    bare: if has_trunk { own } else { none },
    whole: if form is :exit and @exit is some(exit) { exit.before(own, size) } else { none },
  }
}

spec fn stands_for(meaning: Number?, digits: [u8]) -> Bool {
  if meaning is some(meant) { spelling(meant) == digits } else { digits.size > number.max_digits }
}

// Whether a number has as many digits as its form allows. For an international one, the limit is on
// what it means.
pub inline fn fits(form: Form, own: Number, size: DigitCount, home: Home?) -> Bool {
  match form {
    :national => size > 0
    :foreign => size >= min_foreign_digits
    :plus | :exit => home is some(known)
      and (known.trunk.digits.size + size <= number.max_digits
        or known.trunk.begins(own, size)
        or (form is :exit and known.exit?.before(own, size) is not none))
  }
}

// Returns a number's form, and where its own digits start. Any other `+` is left with the number,
// which then has a stray character.
pub inline fn cut_lead(written: [u8], home: Home?) -> (Form, Size) {
  claim result.1 <= written.size and signs_in(written[..result.1]) == lead_of(result.0, home)

  known = home else return (:national, 0)
  first = skip_punctuation(written, 0)
  if written.get(first) == '+' {
    if skip_digits(written, first + 1, known.code) is some(end) { return (:plus, end) }
    if skip_digits(written, first + 1, "0") is none { return (:foreign, first + 1) }
  } else if known.exit is some(exit) and skip_digits(written, first, exit.digits) is some(end) {
    return (:exit, end)
  }

  (:national, 0)
}

// Returns where the digits end, if they're the next ones.
inline fn skip_digits(written: [u8], from: Size, digits: [u8]) -> Size? {
  proved require from <= written.size and every digit in digits { digit.is_digit() }
  claim if result is some(end) {
    end <= written.size and signs_in(written[..end]) == signs_in(written[..from]) + digits
  }

  var at = from
  for digit in digits {
    at = skip_punctuation(written, at)
    if written.get(at) != digit { return none }
    at += 1
  }

  at
}

inline fn skip_punctuation(written: [u8], from: Size) -> Size {
  proved require from <= written.size
  claim result <= written.size and signs_in(written[..result]) == signs_in(written[..from])

  var at = from
  while at < written.size and number.punctuation.has(written[at]) { at += 1 }
  at
}

const max_extension_digits = 6

// The digits are at the start, with zeros after them.
pub data Extension { digits: [u8; max_extension_digits], size: u8 where it <= max_extension_digits }

pub const no_extension = Extension { digits: [0; max_extension_digits], size: 0 }

// This goes between a number in the house style and its extension.
pub const extension_mark = " x"

pub spec fn Extension.styled(self) -> [u8] {
  if @size == 0 { [] } else { extension_mark.bytes + @digits[..@size] }
}

// Whether the signs are those of a number, and then of this extension, if it's one.
spec fn Extension.ends(self, signs: [u8], head: [u8]) -> Bool {
  if @size == 0 { return signs == head }
  signs == head + "x".bytes + @digits[..@size] or signs == head + "X".bytes + @digits[..@size]
}

// Returns where the number ends, and the extension after it. Any other ending is left with the
// number, which then has a stray character.
pub inline fn cut_extension(written: [u8]) -> (Size, Extension) {
  claim result.0 <= written.size and result.1.ends(signs_in(written), signs_in(written[..result.0]))

  last = blanks_start(written, written.size)
  var first = last
  while first > 0 and written[first - 1].is_digit() { first -= 1 }

  size = last - first
  if not 1 <= size <= max_extension_digits { return (written.size, no_extension) }

  word_end = blanks_start(written, first)
  word_size = extension_word_size(written[..word_end]) else return (written.size, no_extension)
  var digits = no_extension.digits
  for k in 0..max_extension_digits {
    if k < size { digits[k] = written[first + k] }
  }

  proof has_ending(written, word_end - word_size, word_end, first, last)
  (word_end - word_size, Extension { digits, size: u8(size) })
}

// Returns where the spaces and tabs before `end` start.
inline fn blanks_start(written: [u8], end: Size) -> Size {
  claim result <= end and every at in result..end { written.get(at) is some(' ' | '\t') }

  var at = end
  while at > 0 and written[at - 1] is ' ' | '\t' { at -= 1 }
  at
}

table extension_word_size(before: [u8]) -> Size? {
  [.., 'x' | 'X']                            => 1
  [.., 'e' | 'E', 'x' | 'X', 't' | 'T']      => 3
  [.., 'e' | 'E', 'x' | 'X', 't' | 'T', '.'] => 4
  else                                       => none
}
