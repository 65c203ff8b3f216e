// Why the compaction gives the digits that a plain filter does.
part of compact

spec fn is_set(mask: Int, lane: Int) -> Bool { 0 <= lane < 16 and (mask >> lane) & 1 == 1 }

// How many of a mask's bits are set below a lane.
spec fn rank(mask: u16, lane: Int) -> Int {
  require 0 <= lane <= 16

  (Int(mask) & ((1 << lane) - 1)).count_ones()
}

// The number that a row's first lanes make.
spec fn value_before(row: DigitRow, lane: Int) -> Int {
  require 0 <= lane <= 16

  if lane == 0 { 0 } else { 10 * value_before(row, lane - 1) + row[lane - 1] }
}

proof fn fills_cell(digits: Int, others: Int, width: Int) {
  require 0 <= width <= 16, 0 <= digits < 1 << 16, 0 <= others < 1 << 16
  claim ((digits | others) == (1 << width) - 1)
    == every k in 0..16 { (is_set(digits, k) or is_set(others, k)) == (k < width) } by bits
}

proof fn shifts_move(count: Int) {
  require 0 <= count <= 16
  claim shifts.size == 17
  claim every k in 0..16 {
    shifts[count][k] == if k + count < 16 { k + count } else { no_lane }
  }
}

proof fn joins_halves(first: Int, second: Int) {
  require 0 <= first <= 8, 0 <= second <= 8
  claim joins.size == 81
  claim every k in 0..16 {
    joins[first * 9 + second][k]
      == if k < 16 - first - second {
        no_lane
      } else if k < 16 - second {
        k - (16 - first - second)
      } else {
        k + second - 8
      }
  }
}

// The nth pick is the lane of the nth bit that's set.
proof fn packs_lanes(mask: u8, n: Int) {
  require 0 <= n < mask.count_ones()
  claim packings.size == 256 and n < 8
  claim packings[mask][n] < 8
    and is_set(mask, packings[mask][n])
    and rank(mask, packings[mask][n]) == n
}

proof fn ranks_of_halves(mask: u16, lane: u8) {
  require lane < 8
  claim is_set(mask, lane) == is_set(mask & 255, lane)
    and rank(mask, lane) == rank(mask & 255, lane) by bits
  claim is_set(mask, 8 + lane) == is_set(mask >> 8, lane) by bits
  claim rank(mask, 8 + lane) == (mask & 255).count_ones() + rank(mask >> 8, lane) by bits
}

proof fn rank_counts_digits(cell: [u8], mask: u16, lane: Int) {
  require 0 <= lane <= cell.size <= 16
  require every k in 0..16 { is_set(mask, k) == (k < cell.size and cell[k].is_digit()) }
  claim rank(mask, lane) == digits_in(cell[..lane]).size

  if lane > 0 {
    rank_counts_digits(cell, mask, lane - 1)
    prove rank(mask, lane) == rank(mask, lane - 1) + Int(is_set(mask, lane - 1)) by bits
  }
}

proof fn digit_has_rank(cell: [u8], mask: u16, lane: Int) {
  require cell.size <= 16, is_set(mask, lane)
  require every k in 0..16 { is_set(mask, k) == (k < cell.size and cell[k].is_digit()) }
  claim digits_in(cell).get(rank(mask, lane)) == cell[lane]

  rank_counts_digits(cell, mask, lane)
  prove cell == cell[..lane] + [cell[lane]] + cell[lane + 1..]
}

proof fn packs_digits(cell: [u8], mask: Int, values: [u8; 16], picks: [u8; 16], row: DigitRow) {
  require cell.size <= 16, 0 <= mask < 1 << 16

  spec low = mask & 255
  spec high = mask >> 8

  require every k in 0..16 { is_set(mask, k) == (k < cell.size and cell[k].is_digit()) }
  require every k in 0..cell.size { values[k] == cell[k] -% '0' }
  require every k in 0..8 {
    picks[k] == packings[low][k] and picks[8 + k] == packings[high][k] | 8
  }

  require row == pick(pick(values, picks), joins[low.count_ones() * 9 + high.count_ones()])

  claim mask.count_ones() == digits_in(cell).size
  claim is_row_of(row, digits_in(cell))

  first = low.count_ones()
  second = high.count_ones()
  prove first <= 8 and second <= 8 and mask.count_ones() == first + second by bits
  rank_counts_digits(cell, u16(mask), cell.size)
  prove rank(u16(mask), cell.size) == mask.count_ones()
  joins_halves(first, second)
  prove every n in 0..first {
    picks[n] < 8 and is_set(mask, picks[n]) and digits_in(cell).get(n) == cell[picks[n]]
  } by {
    packs_lanes(u8(low), n)
    ranks_of_halves(u16(mask), picks[n])
    digit_has_rank(cell, u16(mask), picks[n])
  }

  prove every n in 0..second {
    picks[8 + n] < 16
      and is_set(mask, picks[8 + n])
      and digits_in(cell).get(first + n) == cell[picks[8 + n]]
  } by {
    prove 0 <= high < 256 and u8(high).count_ones() == second
    packs_lanes(u8(high), n)
    lane = packings[high][n]
    ranks_of_halves(u16(mask), lane)
    prove picks[8 + n] == 8 + lane
    digit_has_rank(cell, u16(mask), picks[8 + n])
  }
}

// The first digits of a row, with a 1 in front, are a number that has those digits.
proof fn row_spells(row: DigitRow, digits: [u8], count: Int) {
  require is_row_of(row, digits), 0 <= count <= digits.size <= number.max_digits

  spec value = value_before(row, 16 - digits.size + count)
  claim value >= 0 and number.spelling(number.powers_of_ten[count] + value) == digits[..count]

  if count > 0 { row_spells(row, digits, count - 1) }
}

pub proof fn reads_date(text: [u8]) {
  require text.size == day.text_size

  found = date(text.load_le32(0), text.load_le32(4), text.load_le16(8))
  claim found == 0 or day.is_written(text, found)

  reads_bytes(
    text[0],
    text[1],
    text[2],
    text[3],
    text[4],
    text[5],
    text[6],
    text[7],
    text[8],
    text[9],
  )
}

spec fn word(a: u8, b: u8, c: u8, d: u8) -> u32 {
  u32(a) | (u32(b) << 8) | (u32(c) << 16) | (u32(d) << 24)
}

proof fn reads_pairs(a: u8, b: u8, c: u8, d: u8) {
  digits = word(a, b, c, d) ^ 0x3030_3030
  claim (non_digits(digits) == 0)
    == (a.is_digit() and b.is_digit() and c.is_digit() and d.is_digit()) by bits
  claim if non_digits(digits) == 0 {
    in_pairs(digits) & 0xff == 10 * (a - '0') + (b - '0')
      and in_pairs(digits) >> 16 == 10 * (c - '0') + (d - '0')
  } by bits
}

proof fn reads_bytes(
  y0: u8,
  y1: u8,
  y2: u8,
  y3: u8,
  dash: u8,
  m0: u8,
  m1: u8,
  second_dash: u8,
  d0: u8,
  d1: u8,
) {
  found = date(word(y0, y1, y2, y3), word(dash, m0, m1, second_dash), word(d0, d1, 0, 0))
  claim found == 0 or day.is_written([y0, y1, y2, y3, dash, m0, m1, second_dash, d0, d1], found)

  reads_pairs(y0, y1, y2, y3)
  reads_pairs(m0, m1, d0, d1)
  prove ((word(dash, m0, m1, second_dash) >> 8) & 0xffff) | (word(d0, d1, 0, 0) <<% 16)
    == word(m0, m1, d0, d1) by bits
  prove (word(dash, m0, m1, second_dash) & 0xff00_00ff == 0x2d00_002d)
    == (dash == '-' and second_dash == '-') by bits
}
