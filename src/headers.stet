// A list's header, which is `number,area,recorded` and then any other names of columns.
import ./cells { contents }

pub fn is_header(line: [u8]) -> Bool {
  if cells.damage(line) is not none { return false }

  (first, second, third) = cells.first_three(line) else return false
  contents(first).equals_no_case_ascii("number")
    and contents(second).equals_no_case_ascii("area")
    and contents(third).equals_no_case_ascii("recorded")
}

// Returns a header's cells in a form that's the same however they were written.
pub fn columns(header: [u8]) -> List<List<u8>> {
  cells.all(header).map(cell => cells.with_value(cell, name => name.lower_ascii()))
}
