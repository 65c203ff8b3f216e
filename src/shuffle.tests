fn rewritten(digits: Str, pattern: Str, head: Str, tail: DigitCount) -> Text {
  shuffle = Shuffle.new(pattern, head, tail)
  var place = [u8('?'); max_pattern_size]
  shuffle.write(row_of(digits), edit place)
  place.utf8_lossy().trim_end_chars("?")
}

test rewritten {
  "01711234567", "020 xxxx xxxx", "0207", 7                     => "020 7123 4567"
  "1234567", "(020) xxxx-xxxx", "0207", 7                       => "(020) 7123-4567"
  "0532000001", "xxxx xxxxxxx", "01132", 6                      => "0113 2000001"
  "999", "xxx", "112", 0                                        => "112"
  "012345678901234", "(x) x-x-x-x-x-x-x-x-x-x-x-x-x--x", "", 15 => "(0) 1-2-3-4-5-6-7-8-9-0-1-2-3--4"
}
