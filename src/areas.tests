// Enough keys that some share a slot. The last two are as long as a row, and longer.
fn sample_keys() -> List<Text> {
  List.filled_by(300, n => "0{n}")
    + ["ayr".text(), key_of("Zürich"), "z".repeat(32), "z".repeat(33)]
}

fn found(written: Str) -> Area {
  table = AreaTable.new(sample_keys(), ["Ayr", "Zürich"])
  area = table.find_plainly(written)
  expect table.find(written) == area
  if written.size <= 32 {
    quick = table.find_in_window(written.pad_end(32, ',').bytes[..32], written.size)
    expect quick is none or quick == area
  }

  area
}

test found {
  ""         => 0
  "00"       => 1
  "(01) 2"   => 13
  "12"       => 0
  "AYR"      => 301
  " Ayr "    => 301
  "a-yr"     => 0
  "ay"       => 0
  "ayr\u{0}" => 0
  "ZÜRICH"   => 302
}

expect found("Z".repeat(32)) == 303 and found("Z".repeat(33)) == 304

expect AreaTable.new(sample_keys()).find(['a', 'y', 'r', 0xff]) == unknown_area

// With one key in a small table, many of these land in its slot.
test "a name that differs from a key in any one byte isn't that area" {
  table = AreaTable.new(["z".repeat(32)])
  for at in 0..32 {
    for letter in u8('a')..u8('z') {
      var name = [u8('z'); 32]
      name[at] = letter
      expect table.find(name) == unknown_area
    }
  }
}

test "every key is found in its slot" {
  table = AreaTable.new(sample_keys())
  for n in 0..300 {
    key = "0{n}"
    expect table.find_in_window(key.pad_end(32, '7'), key.size) == u32(n + 1)
  }
}

test "a name is found quickly as the plan writes it, and in either case" {
  name = each("Aydın", "İzmir", "Αθήνα", "Zürich")
  table = AreaTable.new([key_of(name)], [name])
  written = each(name.text(), unicode.lower(name), unicode.upper(name))
  expect table.find_in_window(written.pad_end(32, ',').bytes[..32], written.size) == 1
}

// The quick lookup takes a cell that's the same as a key for that area.
test "a key is its own key" (name: Text) { expect key_of(key_of(name)) == key_of(name) }
