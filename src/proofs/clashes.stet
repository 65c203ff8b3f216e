// Why the fields of a sighting can be read back.
part of clashes

// Storing a word puts a field after the earlier ones, and leaves the cursor's last byte in step.
proof fn store_appends(before: [u8], after: [u8], cursor: Cursor, value: u64, bits: BitCount) {
  spec used = cursor.position & 7
  spec word = cursor.last | (value <<% used)
  spec whole_bytes = (used + bits) & 56

  require cursor.is_in(before), value < 1 << bits
  require has_le64(after, cursor.position >> 3, word)
  require after.size == before.size, after[..cursor.position >> 3] == before[..cursor.position >> 3]

  claim keeps_fields(before, after, cursor.position)
  claim stream.number_at(after, cursor.position, bits) == value
  claim (word >> whole_bytes) >> ((used + bits) & 7) == 0
  claim stream.word_matches(word >> whole_bytes, after, cursor.position - used + whole_bytes, 0, 8)

  base = cursor.position - used
  stream.stored_word_matches(word, after, cursor.position >> 3)
  prove every i in 0..64 {
    if i < used { has_bit(word, i) == has_bit(cursor.last, i) }
  } by bits

  prove every i in 0..base { stream.bit_at(after, i) == stream.bit_at(before, i) }

  stream.field_is_number(word, after, base, used, bits)
  prove (word >> used) & stream.low_mask(bits) == value by bits
  prove (word >> ((used + bits) & 56)) >> ((used + bits) & 7) == 0 by bits
}

// Two fields that were put as one can be read one at a time.
proof fn splits_in_two(
  packed: [u8],
  start: Int,
  low: u64,
  low_size: BitCount,
  high: u64,
  high_size: BitCount,
) {
  require low < 1 << low_size
  require stream.number_at(packed, start, low_size + high_size) == low + (high << low_size)
  claim stream.number_at(packed, start, low_size) == low
  claim stream.number_at(packed, start + low_size, high_size) == high

  stream.number_splits(packed, start, low_size, high_size)
  pow2_is_shift(low_size)
  index_splits(
    stream.number_at(packed, start + low_size, high_size),
    stream.number_at(packed, start, low_size),
    1 << low_size,
  )
}
