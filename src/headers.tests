test is_header {
  "number,area,recorded\r\n"      => true
  `"Number", Area ,RECORDED,name` => true
  "number,recorded,area"          => false
  "007,,1990-01-02"               => false
}

fn column_names(header: Str) -> Text { columns(header).join("|".bytes).utf8_lossy() }

test column_names {
  "Number,\tAREA ,recorded\r"     => "number|area|recorded"
  "number,area,recorded,,\"\",\r" => "number|area|recorded|||"
  ` " Name, Town " ,É`            => "name, town|É"
  `"a ""b""",a "b",a ""b""`       => `a "b"|a "b"|a ""b""`
}
