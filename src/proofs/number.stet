// Why the numbers that share a prefix are one interval.
part of number

proof fn powers_multiply(m: Int, n: Int) {
  require 0 <= m, 0 <= n, m + n <= max_digits
  claim powers_of_ten[m + n] == powers_of_ten[m] * powers_of_ten[n]

  if n > 0 { powers_multiply(m, n - 1) }
}

pub proof fn spells_its_size(number: Int, size: Int) {
  about has_size(number, size), spelling(number)

  require has_size(number, size)

  claim spelling(number).size == size
  claim every digit in spelling(number) { digit.is_digit() }

  if size > 0 { spells_its_size(number / 10, size - 1) }
}

proof fn one_number_for_each_spelling(a: Int, b: Int, size: Int) {
  require has_size(a, size), has_size(b, size), spelling(a) == spelling(b)
  claim a == b

  if size > 0 { one_number_for_each_spelling(a / 10, b / 10, size - 1) }
}

proof fn spells_in_two(head: Int, rest: Int, count: Int) {
  require head >= 1, 0 <= count <= max_digits, 0 <= rest < powers_of_ten[count]
  decreases count
  claim spelling(head * powers_of_ten[count] + rest) == spelling(head) + padded(rest, count)

  if count > 0 { spells_in_two(head, rest / 10, count - 1) }
}

proof fn fills_block(head: Int, size: Int, count: Int) {
  require has_size(head, size), 0 <= count, size + count <= max_digits

  power = powers_of_ten[count]
  start = head * power
  claim has_size(start, size + count) and has_size(start + power - 1, size + count)
  claim every n in start..start + power { spelling(n) == spelling(head) + padded(n - start, count) }
  claim every n: Number {
    if has_size(n, size + count) and spelling(head).is_prefix_of(spelling(n)) {
      start <= n < start + power
    }
  }

  powers_multiply(size, count)
  prove every n in start..start + power {
    spelling(n) == spelling(head) + padded(n - start, count)
  } by {
    spells_in_two(head, n - start, count)
  }

  prove every n: Number {
    if has_size(n, size + count) and spelling(head).is_prefix_of(spelling(n)) {
      start <= n < start + power
    }
  } by {
    spells_in_two(n / power, n % power, count)
    one_number_for_each_spelling(n / power, head, size)
  }
}

// Counting on changes only a number's tail, until that runs over.
pub proof fn tail_counts_on(number: Int, count: DigitCount, step: Int) {
  require number >= 0, 0 <= step, tail_of(number, count) + step < powers_of_ten[count]
  claim tail_of(number + step, count) == tail_of(number, count) + step
  claim (number + step) / powers_of_ten[count] == number / powers_of_ten[count]
}

// Numbers that have the same tail have the same shorter ones.
pub proof fn shorter_tail(number: Int, count: DigitCount, fewer: DigitCount) {
  require number >= 0, fewer <= count
  claim tail_of(number, fewer) == tail_of(tail_of(number, count), fewer)

  powers_multiply(count - fewer, fewer)
}

pub proof fn spells_head_and_tail(number: Int, size: Int, count: DigitCount) {
  require has_size(number, size), count <= size
  claim spelling(number).size == size
  claim spelling(number)
    == spelling(number / powers_of_ten[count]) + padded(tail_of(number, count), count)

  spells_in_two(number / powers_of_ten[count], tail_of(number, count), count)
}

pub proof fn same_last_digits(a: Int, b: Int, count: DigitCount) {
  (first, second) = (spelling(a), spelling(b))

  require count <= first.size,
    count <= second.size,
    first[first.size - count..] == second[second.size - count..]
  decreases count

  claim tail_of(a, count) == tail_of(b, count)

  if count > 0 {
    same_last_digits(a / 10, b / 10, count - 1)
    next_tail(a, count - 1)
    next_tail(b, count - 1)
  }
}

proof fn next_tail(number: Int, count: DigitCount) {
  require number >= 0, count < max_digits
  claim tail_of(number, count + 1) == 10 * tail_of(number / 10, count) + number % 10
}

proof fn spells_joined(head: Int, number: Int, size: Int) {
  require head >= 1, has_size(number, size)
  claim spelling((head - 1) * powers_of_ten[size] + number) == spelling(head) + spelling(number)

  spells_in_two(1, number - powers_of_ten[size], size)
  spells_in_two(head, number - powers_of_ten[size], size)
}

proof fn begins_with_head(number: Int, size: Int, head: Int, head_size: Int) {
  require has_size(number, size), has_size(head, head_size)
  claim spelling(head).is_prefix_of(spelling(number))
    == (head_size <= size and number / powers_of_ten[size - head_size] == head)

  if head_size <= size { fills_block(head, head_size, size - head_size) }
}

pub proof fn drops_last(number: Int, count: Int) {
  require number >= 1, 0 <= count <= max_digits
  decreases count

  spec head = number / powers_of_ten[count]
  claim if count <= spelling(number).size {
    head >= 1 and spelling(head) == spelling(number)[..spelling(number).size - count]
  }

  if count > 0 and number >= 10 { drops_last(number / 10, count - 1) }
}
