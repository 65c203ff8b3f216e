// Why cutting a cell into its parts loses none of its signs.
part of affixes

// Leaving out quotes or spaces at either end loses no sign.
pub proof fn has_signs_of_part(cell: [u8], start: Int, end: Int) {
  require 0 <= start <= end <= cell.size
  require every at, byte in cell { start <= at < end or not is_sign(byte) }
  claim signs_in(cell[start..end]) == signs_in(cell)
}

pub proof fn has_only_digits(part: [u8]) {
  require every byte in part { byte.is_digit() or number.punctuation.has(byte) }
  claim signs_in(part) == digits_in(part)

  if part.size > 0 { has_only_digits(part[..part.size - 1]) }
}

proof fn has_ending(written: [u8], end: Int, word_end: Int, first: Int, last: Int) {
  require 0 <= end < word_end <= first <= last <= written.size
  require written[end..word_end] is ['x' | 'X']
    | ['e' | 'E', 'x' | 'X', 't' | 'T']
    | ['e' | 'E', 'x' | 'X', 't' | 'T', '.']
  require every at in word_end..written.size {
    if first <= at < last { written[at].is_digit() } else { written[at] is ' ' | '\t' }
  }

  mark = if word_end == end + 1 { end } else { end + 1 }
  claim signs_in(written) == signs_in(written[..end]) + [written[mark]] + written[first..last]

  has_signs_of_part(written[end..first], mark - end, mark - end + 1)
  has_signs_of_part(written[first..], 0, last - first)
  prove signs_in(written[first..last]) == written[first..last]
}

// What either reader does with the parts that `cut_extension` and `cut_lead` give.
pub proof fn joins_parts(
  written: [u8],
  start: Int,
  end: Int,
  form: Form,
  extension: Extension,
  home: Home?,
) {
  require 0 <= start <= end <= written.size
  require extension.ends(signs_in(written), signs_in(written[..end]))
  require signs_in(written[..end][..start]) == lead_of(form, home)
  require every byte in written[start..end] { byte.is_digit() or number.punctuation.has(byte) }
  claim is_written(written, form, digits_in(written[start..end]), extension, home)

  has_only_digits(written[start..end])
}
