import ./plan

fn sample() -> Directory {
  Directory.new(plan.parse("range Leeds, West: 0532 xxx"), 20270101) catch _ {
    panic("the sample is safe")
  }
}

fn described(line: Str) -> Text {
  entry = parse(line, sample()) catch flaw { return flaw.name }
  place = if entry.area == areas.unknown_area { "nowhere" } else { "Leeds" }
  digits = number.digits_of(entry.number)
  "{digits} {place} {entry.recorded} {entry.number_end} {entry.date_start}"
}

test described {
  "(0532) 1-2.3/,,1990-01-02"                           => "0532123 nowhere 19900102 13 15"
  "007,0532,1990-01-02\r\n"                             => "007 Leeds 19900102 3 9"
  `"0 07", "leeds, west" , " 1990-01-02","Al ""B"", C"` => "007 Leeds 19900102 6 26"
  "000000000000000,,1990-01-02"                         => "000000000000000 nowhere 19900102 15 17"
  "0000000000000000,,1990-01-02"                        => "too_long"
  `007,,1990-01-02,"1 High St`                          => "open_quote"
  "007,1990-01-02"                                      => "too_few_cells"
  "(),,1990-01-02"                                      => "no_digits"
  "+44 532 123,,1990-01-02"                             => "stray_character"
  "0532 123 x4,,1990-01-02"                             => "stray_character"
  "007,,1990-02-30"                                     => "bad_date"
  "007,,1990-01-021"                                    => "bad_date"
}

test is_header {
  "number,area,recorded\r\n"      => true
  `"Number", Area ,RECORDED,name` => true
  "number,recorded,area"          => false
  "007,,1990-01-02"               => false
}
