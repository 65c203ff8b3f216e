// What each step of the fast reader leaves for the next.
part of scan

// Whether the lines have been noted as far as the first of a block's remaining `newlines`.
spec fn has_noted(
  buffer: [u8],
  starts: [Size],
  count: Int,
  block: Int,
  newlines: u64,
  next: Int,
) -> Bool {
  done = count - newlines.count_ones()
  are_lines(buffer, starts, done)
    and (if newlines == 0 { next > done } else { next == done + 1 })
    and starts[done] <= block + 64
    and has_no_newline(buffer, starts[done], block)
    and every k in 0..64 {
      has_bit(newlines, k) == (buffer.get(block + k) == '\n' and block + k >= starts[done])
    }
}

proof fn clears_one_bit(mask: u64) {
  claim masks.clear_first_set_bit(mask).count_ones() == mask.count_ones() - Int(mask != 0) by bits
  claim (mask.count_ones() == 0) == (mask == 0) by bits
}

proof fn masks_before_first(wanted: u64, stops: u64) {
  claim every k in 0..64 {
    has_bit(wanted & up_to_first(stops), k)
      == (has_bit(wanted, k) and k < masks.first_set_bit(stops))
  } by bits
}

// Whether a line's masks have only quotes, and only commas of its own.
spec fn Lines.has_marks(self, at: Position, buffer: [u8]) -> Bool {
  (every k in 0..64 {
    if has_bit(@quotes[at], k) { buffer.get(@starts[at] + k) == '"' }
  })
    and every k in 0..64 {
      if has_bit(@commas[at], k) {
        buffer.get(@starts[at] + k) == ',' and has_no_newline(buffer, @starts[at], @starts[at] + k)
      }
    }
}

// What `find_head` notes of a line.
spec data Head { width: Int, quote: Int, number_end: Int, date_start: Int, date: (u32, u32, u32) }

spec fn Lines.head(self, at: Position) -> Head {
  Head {
    width: @widths[at],
    quote: @number_quotes[at],
    number_end: @number_ends[at],
    date_start: @date_starts[at],
    date: (@years[at], @months[at], @days[at]),
  }
}

// Whether the number's bytes are those before the first comma, apart from its quotes, and the
// date's follow a later one.
spec fn Head.is_in(self, window: [u8], commas: u64, quotes: u64) -> Bool {
  date = @date_start
  0 <= @number_end < date <= window.size - day.text_size
    and @number_end == masks.first_set_bit(commas)
    and @number_end < 64
    and (has_bit(commas, date - 1) or (has_bit(commas, date - 2) and has_bit(quotes, date - 1)))
    and @width + 2 * @quote == @number_end
    and (@quote == 0
      or (@quote == 1 and @number_end >= 2 and window[0] == '"' and window[@number_end - 1] == '"'))
    and @date
      == (window.load_le32(date), window.load_le32(date + 4), u32(window.load_le16(date + 8)))
}

spec fn Lines.has_head(self, at: Position, buffer: [u8]) -> Bool {
  window = buffer.slice(@starts[at], @starts[at] + margin) else return false
  @head(at).is_in(window, @commas[at], @quotes[at]) and @has_marks(at, buffer)
}

// Whether each line that has a width has had its cells found and its date read.
spec fn Lines.has_heads(self, buffer: [u8]) -> Bool {
  are_lines(buffer, @starts, @count)
    and (every at in 0..@count { @widths[at] == 0 or @has_head(at, buffer) })
    and every at in 0..handful {
      @recorded[at] == compact.date(@years[at], @months[at], @days[at])
    }
}

proof fn reads_head(lines: Lines, at: Position, buffer: [u8]) {
  (start, quote, width) = (lines.starts[at], lines.number_quotes[at], lines.widths[at])

  require at < lines.count, are_lines(buffer, lines.starts, lines.count), lines.has_head(at, buffer)
  require lines.recorded[at] == compact.date(lines.years[at], lines.months[at], lines.days[at]),
    lines.recorded[at] != 0

  line = buffer[start..lines.starts[at + 1]]
  claim entry.has_date(line, lines.number_ends[at], lines.date_starts[at], lines.recorded[at])
  claim affixes.signs_in(buffer[start + quote..start + quote + width])
    == affixes.signs_in(line[..lines.number_ends[at]])

  date = start + lines.date_starts[at]
  compact.reads_date(buffer[date..date + day.text_size])
  prove date + day.text_size < lines.starts[at + 1]
}
