// What a number may be written with, besides its own digits: an extension after it.

const max_extension_digits = 6

// The digits are at the start, with zeros after them.
pub data Extension { digits: [u8; max_extension_digits], size: u8 where it <= max_extension_digits }

pub const no_extension = Extension { digits: [0; max_extension_digits], size: 0 }

// This goes between a number in the house style and its extension.
pub const extension_mark = " x"

pub spec fn Extension.styled(self) -> [u8] {
  if @size == 0 { [] } else { extension_mark.bytes + @digits[..@size] }
}

// Returns where the number ends, and the extension after it. Any other ending is left with the
// number, which then has a stray character.
pub inline fn cut_extension(written: [u8]) -> (Size, Extension) {
  var first = written.size
  while first > 0 and written[first - 1].is_digit() { first -= 1 }

  size = written.size - first
  if not 1 <= size <= max_extension_digits { return (written.size, no_extension) }

  var word_end = first
  while word_end > 0 and written[word_end - 1] is ' ' | '\t' { word_end -= 1 }

  word_size = extension_word_size(written[..word_end]) else return (written.size, no_extension)
  var digits = no_extension.digits
  for k in 0..max_extension_digits {
    if k < size { digits[k] = written[first + k] }
  }

  (word_end - word_size, Extension { digits, size: u8(size) })
}

table extension_word_size(before: [u8]) -> Size? {
  [.., 'x' | 'X']                            => 1
  [.., 'e' | 'E', 'x' | 'X', 't' | 'T']      => 3
  [.., 'e' | 'E', 'x' | 'X', 't' | 'T', '.'] => 4
  else                                       => none
}
