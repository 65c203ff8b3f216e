test damage {
  "a,\"b\r\"\"c\"\r\r\n" => none
  `5" by 3" disk`        => none
  `5" disk`              => :open_quote
  `5" disk,"first`       => :open_quote
  "a\rb"                 => :lone_cr
  "5\" disk\r3\" disk"   => :lone_cr
  "a\r5\" disk"          => :open_quote
}

test has_lone_cr {
  "a\r"                => false
  "\r "                => false
  "a,\"b\rc\""         => false
  "a\rb"               => true
  "5\" disk\r3\" disk" => true
  "a\r5\" disk"        => true
  "5\" disk\ra"        => true
  "\"a\rb\",5\" disk"  => false
}

fn values(line: Str) -> Text {
  all(line).map(cell => with_value(cell, text => text.utf8_lossy())).join("|")
}

test values {
  ""                        => ""
  ` a , " b, c " ,,`        => "a|b, c||"
  `"a ""b""",a "b",a ""b""` => `a "b"|a "b"|a ""b""`
}
