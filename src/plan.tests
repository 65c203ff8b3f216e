import random

test "every kind of line is read" {
  text = """
    \u{feff}# London
    range  LONDON : 01 xxx xxxx   # until 1990

    2005-06-01 range London: 020 3xxx-xxxx
    1995-04-16 move 0 -> 01
    2000-04-22\tmove 0171 2->020 7 2
    1995-04-16 keep 0800
    2017-06-03 retire 0500
    style (020) xxxx-xxxx
    """
  plan = parse(text)
  expect plan.ranges == [
    Range {
      line: 2,
      opened: 0,
      name: "LONDON",
      area_key: "london",
      prefix: "01",
      code_size: 2,
      size: 9,
    },
    Range {
      line: 4,
      opened: 20050601,
      name: "London",
      area_key: "london",
      prefix: "0203",
      code_size: 3,
      size: 11,
    },
  ]
  expect plan.rules.map(rule => (rule.line, rule.day, rule.prefix, rule.action)) == [
    (5, 19950416, "0", :move(Destination { prefix: "01", code_size: none })),
    (6, 20000422, "01712", :move(Destination { prefix: "02072", code_size: 3 })),
    (7, 19950416, "0800", :keep),
    (8, 20170603, "0500", :retire),
  ]
  expect plan.styles == [Style { prefix: "020", size: 11, pattern: "(020) xxxx-xxxx" }]
}

fn complaint(text: Str) -> Text {
  _ = parse(text) catch refusal { return "{refusal.line}: {refusal.reason}" }
  "accepted"
}

test complaint {
  ""                                 => "accepted"
  "\nshift 01"                       => "2: expected range, style, move, keep or retire, or a country"
  "2000-01-01"                       => "1: expected range, style, move, keep or retire, or a country"
  "2001-02-29 keep 01"               => "1: 2001-02-29 isn't a date as YYYY-MM-DD"
  "keep 01"                          => "1: a rule begins with its date"
  "2000-01-01 move 01 02"            => "1: expected a move such as 'move 0171 -> 020 7'"
  "2000-01-01 move 01 ->"            => "1: expected a prefix of digits, such as 020 7"
  "2000-01-01 retire 01xx"           => "1: expected a prefix of digits, such as 020 7"
  "2000-01-01 keep 0123456789012345" => "1: a number can't have more than 15 digits"
  "range 01 xxx"                     => "1: expected a range such as 'range London: 020 7xxx xxxx'"
  "range (01): 01 xxx"               => "1: an area's name needs a letter"
  "range A: xxx"                     => "1: a range begins with its area code"
  "range A: (xx) xxx"                => "1: a range begins with its area code"
  "range A: 01 x2x"                  => "1: expected digits and then x's, such as 020 7xxx xxxx"
  "range A: 0 xxxxxxx xxxxxxx"       => "accepted"
  "range A: 01 xxxxxxx xxxxxxx"      => "1: a number can't have more than 15 digits"
  "2000-01-01 style 01 xx"           => "1: a style has no date"
  "style 01,xx"                      => "1: expected digits and then x's, such as 020 7xxx xxxx"
  "style 01 xx\nstyle (01) x x"      => "2: line 1 already has a style for 01xx"
}

expect complaint("style 0{"-".repeat(30)}x") == "accepted"
expect complaint("style 0{"-".repeat(31)}x") == "1: a style can't have more than 32 characters"

expect complaint("2000-01-01 keep 01\n2000-01-02 keep 01\n2000-01-01 retire 0 1")
  == "3: line 1 already has a rule for 01 on 2000-01-01"

fn country(text: Str) -> Text {
  found = parse(text).country catch refusal {
    expect refusal == bad_country(1)
    return "refused"
  }

  "{found?.code else "none"}|{found?.trunk else ""}|{found?.exit else ""}"
}

test country {
  "range A: 01 xx"                     => "none||"
  "country 44 trunk 0 exit 00"         => "44|0|00"
  " country\t1  trunk 1 exit 011 # US" => "1|1|011"
  "country 999 trunk 0000 exit 9999"   => "999|0000|9999"
  "country 39 exit 00"                 => "39||00"
  "country 36 trunk 06"                => "36|06|"
  "country 7"                          => "7||"
  "country"                            => "refused"
  "country 044"                        => "refused"
  "country 1000"                       => "refused"
  "country +44"                        => "refused"
  "country 4 4"                        => "refused"
  "country trunk 0"                    => "refused"
  "country 44 trunk"                   => "refused"
  "country 44 trunk exit 00"           => "refused"
  "country 44 trunk (0)"               => "refused"
  "country 44 trunk 00000"             => "refused"
  "country 44 exit 00000"              => "refused"
  "country 44 exit +"                  => "refused"
  "country 44 exit 00 trunk 0"         => "refused"
  "country 44 trunk 0 trunk 0"         => "refused"
  "country 44 trunk 0 exit 00 0"       => "refused"
}

expect complaint("2000-01-01 country 44") == "1: a country has no date"
expect complaint("country 44\n\ncountry 44") == "3: line 1 already has a country"

test "a destination's code ends at any white space" {
  expect complaint("2000-01-01 move 01 -> 0\r\r\r2 3").contains("CR alone")
  expect parse("2000-01-01 move 01 -> 0\u{c}\u{c}\u{c}2 3").rules[0].action
    == :move(Destination { prefix: "023", code_size: 1 })
}

test "a range's code may be in brackets, as a style's is" {
  expect parse("range London: (020) 7xxx xxxx") == parse("range London: 020 7xxx xxxx")
}

// Whether a range's numbers are refused as a span.
fn is_span(numbers: Str) -> Bool {
  complaint("\nrange Zone 1-2: {numbers} # 3/4").starts_with("2: a range can't have a - or /")
}

test is_span {
  "071/081 xxx xxxx"              => true
  "212-555-xxxx"                  => true
  "01 2xx - 3xx"                  => true
  "0171 200 0000 - 0171 299 9999" => true
  "071-xxx-xxxx"                  => false
  "-071 946.0000/"                => false
}

test "a range is refused if it could be a span, and otherwise has just its digits" (seed: u64) {
  var rng = random.new(seed)
  numbers = List
    .filled_by(rng.between(1, 9), _ => ["0", "7", "x", "-", "/", " ", ".", "(", ")"][rng.below(9)])
    .join("")

  // A reader could take each part for a number of its own.
  parts =
    numbers.replace("/", "-").split('-').filter(part => part.bytes.any(byte => byte.is_digit()))
  expect is_span(numbers) == (parts.size > 1)
  if complaint("range A: {numbers}") == "accepted" {
    digits = parts[0].bytes.filter(byte => byte.is_digit())
    expect parse("range A: {numbers}").ranges[0].prefix.bytes == digits
  }
}

test "a line that ends in CR alone doesn't hide the next one" {
  first = each("# London", "range A: 01 xx")
  expect complaint("\n{first}\rrange B: 01 xx")
    == "2: lines must end in LF or CR LF, and not in CR alone"
}

test "however its lines end, a plan is read in full or refused" (seed: u64) {
  var rng = random.new(seed), with_lf = "", mixed = "", has_cr_alone = false
  for n in 0..rng.between(1, 6) {
    statements = ["", "range A: 0{n} xx", "2000-01-01 move 0{n} -> 1{n}", "style 0{n} xx"]
    line = statements[rng.below(statements.size)] + ["", " # a note"][rng.below(2)]
    ending = ["\n", "\r\n", "\r"][rng.below(3)]
    with_lf.add(line + "\n")
    mixed.add(line + ending)
    if ending == "\r" { has_cr_alone = true }
  }

  found = parse(mixed) catch _ {
    expect has_cr_alone
    return
  }

  expect contents(found) == contents(parse(with_lf))
}

// What a plan says, without its line numbers.
fn contents(plan: Plan) -> Plan {
  Plan {
    ranges: plan.ranges.map(range => Range { ..range, line: 0 }),
    rules: plan.rules.map(rule => Rule { ..rule, line: 0 }),
    styles: plan.styles,
  }
}
