// How a current number is written: in the house style, or as it's dialled from abroad.
import ./lineage { Lineage, Period }
import ./number { Block, DigitCount, Digits, Number, has_size, spelling }
import ./overlay { Overlay }
import ./plan { Country, Style }
import ./shuffle { DigitRow, Shuffle }

pub type Notation =
  | styled(pattern: Text)  // (020) 7946 0000
  | dialled(Country)       // +442079460000

// Whether this is the notation for a number's digits.
pub spec fn Notation.suits(self, digits: [u8], dialled_country: Country?) -> Bool {
  if dialled_country is some(country) and country.trunk.bytes.is_prefix_of(digits) {
    self is :dialled(own_country) and own_country == country
  } else {
    self is :styled(_)
  }
}

// The ways that a run writes its numbers.
pub type Notations {
  styles: List<Style>,
  // The plan's country, if the numbers are written for a dialler.
  pub readonly dialled_country: Country?,
  // Each block has its style's position, or none if it's of numbers that have the trunk prefix.
  pub readonly overlay: Overlay<Int?>,
}
  claim if @dialled_country is some(country) {
    every size in country.trunk.size..number.max_digits + 1 {
      any layer in @overlay.layers { is_block_of(layer.0, country.trunk, size) }
    }
  }

// Whether the numbers of a size that are in a block are just those that begin with a prefix.
spec fn is_block_of(block: Block, prefix: [u8], size: Int) -> Bool {
  every n: Number {
    if has_size(n, size) { block.has(n) == prefix.is_prefix_of(spelling(n)) }
  }
}

pub fn Notations.new(styles: [Style], dialled_country: Country?) -> Notations {
  claim result.dialled_country == dialled_country

  var layers = List<(Block, Int?)>()
  for at, style in styles { layers.push((number.block(style.prefix, style.size), at)) }
  if dialled_country is some(country) {
    for size in country.trunk.size..number.max_digits + 1 {
      invariant every done in country.trunk.size..size {
        any layer in layers { is_block_of(layer.0, country.trunk, done) }
      }

      layers.push((number.block(country.trunk, size), none))
    }
  }

  Notations { styles, dialled_country, overlay: Overlay.of(layers) }
}

// Numbers without the trunk prefix keep the house style. After a country code, their digits would
// stand for another number, which has the prefix.
pub fn Notations.of(self, lines: Lineage) -> Notation {
  proved require lineage.is_uncut(lines.latest.block, @overlay.layers)
  claim every n in lines.latest.block.start..lines.latest.block.end {
    result.suits(spelling(n), @dialled_country)
  }

  first = lines.latest.block.start
  if @dialled_country is some(country) and number.digits_of(first).starts_with(country.trunk) {
    return :dialled(country)
  }

  matching = @overlay.at(first).filter_map(at => @styles[try at])
  :styled(matching.max_by(style => style.prefix.size)?.pattern else default_pattern(lines.latest))
}

// A number that has no style is written as its area code, a space and the rest.
fn default_pattern(period: Period) -> Text {
  "{"x".repeat(period.code_size)} {"x".repeat(period.size - period.code_size)}".trim_end()
}

// Returns how many bytes a number of `digits` digits takes.
pub fn Notation.size(self, digits: DigitCount) -> Int {
  match self {
    :styled(pattern) => pattern.size
    :dialled(country) => 1 + country.code.size + digits - country.trunk.size
  }
}

pub spec fn Notation.has_shuffle(self, made: Shuffle, head: [u8], tail: Int) -> Bool {
  match self {
    :styled(pattern) => made.is_for(pattern, head, tail)
    :dialled(country) => {
      in_head = min(country.trunk.size, head.size)
      made.is_plus_for(country.code.bytes + head[in_head..], tail - (country.trunk.size - in_head))
    }
  }
}

// Makes the shuffle that writes the number which is `head` and then a row's last `tail` digits.
pub fn Notation.shuffle(self, head: Digits, tail: DigitCount) -> Shuffle {
  claim @has_shuffle(result, head, tail)

  match self {
    :styled(pattern) => Shuffle.new(pattern, head, tail)
    :dialled(country) => {
      // The trunk prefix may reach past the head, into the tail.
      in_head = min(country.trunk.size, head.size)
      in_tail = country.trunk.size - in_head
      Shuffle.with_plus(concat([country.code, head.bytes[in_head..]]), tail - in_tail)
    }
  }
}

// A dialler's shuffle writes every digit after the trunk prefix, wherever that ends.
pub proof fn writes_dialled(
  country: Country,
  made: Shuffle,
  head: [u8],
  tail: DigitCount,
  row: DigitRow,
  digits: [u8],
) {
  require Notation.dialled(country).has_shuffle(made, head, tail)
  require shuffle.is_row_of(row, digits), tail <= digits.size

  whole = head + digits[digits.size - tail..]
  text = "+".bytes + country.code.bytes + whole[country.trunk.size..]
  claim made.apply(row)[..text.size] == text
  claim every at in 0..plan.max_pattern_size { (made.apply(row)[at] != 0) == (at < text.size) }
}
