// These tests run the real main on a simulated machine.
import random
import server/scenarios { CommandResult, check_all_or_nothing, read_file, run_command, write_file }
import ./command/machine {
  apply_to, customers, international, london, national, text_of, with_tool,
}
import ./plain

const current = """
  number,area,recorded,name
  020 79460000,,2000-04-22,Ann
  0113 2496000,Leeds,1995-04-16,Bo

  """

const set_aside = """
  list,4,ambiguous,could be 01719460001 or 01819460001,"946 0001,London,1996-05-05,Cy"
  list,5,retired,retired on 2017-06-03,"0500 123456,,2010-01-01,Di"
  list,6,unplaced,no such full number then and no known area,"113 2496001,,2010-01-01,Ed"

  """

const summary = "renumber: 2 written (2 changed), 1 ambiguous, 1 retired, 1 unplaced, 0 clashing\n"

test "check accepts a safe plan" with scenarios {
  with_tool(() => {
    expect run_command("check plan")
      == CommandResult { stdout: "plan: 4 ranges, 6 rules, no collisions\n" }
  })
}

test "check refuses a plan that collides, however far ahead" with scenarios {
  with_tool(() => {
    write_file("plan", london + "\n2999-01-01 move 020 8 -> 020 7")
    expect run_command("check plan") == CommandResult {
      exit_code: 4,
      stderr: "renumber: plan:11: plan refused: on 2999-01-01, a number that line 8 moved there "
        + "before and 02080000000 (moved by line 11) would both be 02070000000\n",
    }
  })
}

test "a range that may be a span is refused, even one that's still to open" with scenarios {
  with_tool(() => {
    write_file(
      "plan",
      each(
        "range B: 02 xxx\nrange A: 01 200-299\n2000-01-01 move 02 -> 01\n",
        "range Leeds: 0532 1xx\n2030-01-01 range London: (071) / (081) 9xx\n",
      ),
    )
    expect run_command(each("check plan", "apply plan list --on 2026-01-01")) == CommandResult {
      exit_code: 4,
      stderr: "renumber: plan:2: plan refused: a range can't have a - or / between digits, so use "
        + "spaces and x's, such as 020 7xxx xxxx\n",
    }
  })
}

test "check warns of a rule that does nothing" with scenarios {
  with_tool(() => {
    write_file("plan", london + "\n2001-01-01 move 0171 -> 030")
    expect run_command("check plan") == CommandResult {
      stdout: "plan: 4 ranges, 7 rules, no collisions\n",
      stderr: "renumber: plan:11: warning: this rule applies to no live number\n",
    }
  })
}

test "check doesn't count the country as a rule, and refuses a second one" with scenarios {
  with_tool(() => {
    country = "country 44 trunk 0 exit 00"
    write_file("plan", "{country}\n{london}")
    expect run_command("check plan")
      == CommandResult { stdout: "plan: 4 ranges, 6 rules, no collisions\n" }

    write_file("plan", "{country}\n{london}\n{country}")
    expect run_command("check plan") == CommandResult {
      exit_code: 4,
      stderr: "renumber: plan:12: plan refused: line 1 already has a country\n",
    }
  })
}

test "a missing plan, and help" with scenarios {
  with_tool(() => {
    expect run_command("check x")
      == CommandResult { exit_code: 2, stderr: "renumber: x: no such file or folder\n" }
    expect run_command("--help").stdout.contains("usage")
    expect run_command("apply --help").stdout.contains("--international")
  })
}

test "apply prints the current numbers, and reports the rest" with scenarios {
  with_tool(() => {
    expect run_command("apply plan list")
      == CommandResult { exit_code: 1, stdout: current, stderr: set_aside + summary }
  })
}

test "apply saves its output and its report" with scenarios {
  with_tool(() => {
    expect run_command("apply plan list --out new --report todo")
      == CommandResult { exit_code: 1, stderr: summary }
    expect read_file("new") == current
    expect read_file("todo") == report.header + set_aside
    expect run_command("apply plan new").stdout == current
  })
}

test "a number may begin with another, and a full one needn't agree with its area" with scenarios {
  with_tool(() => {
    ranges = "range Ayr: 012 3\nrange Bath: 012 34\n"
    result = apply_to(ranges, ["0123,Bath,2001-01-01", "01234,Ayr,2001-01-01"])
    expect result.exit_code == 0
    expect result.stdout == "012 3,Bath,2001-01-01\n012 34,Ayr,2001-01-01\n"
  })
}

test "a line inside a quoted cell is an entry if it looks like one" with scenarios {
  with_tool(() => {
    input = "0719460000,,1993-02-01,\"was\n0719460001,,1993-02-01\nuntil May\"\n"
    result = run_command("apply plan -", input: input)
    expect result.exit_code == 1 and result.stdout == "020 79460001,,2000-04-22\n"
    expect result.stderr.lines()[..2].map(row => row[..12]) == ["-,1,unplaced", "-,3,unplaced"]
  })
}

test "changes that are still to come are left out" with scenarios {
  with_tool(() => {
    write_file("plan", london + "\n2999-01-01 move 020 -> 030")
    input = "0719460000,,1993-02-01"
    expect run_command("apply plan -", input: input).stdout == "020 79460000,,2000-04-22\n"
    expect run_command("apply plan - --on 1999-12-31", input: input) == CommandResult {
      stdout: "0171 9460000,,1995-04-16\n",
      stderr: "renumber: 1 written (1 changed), 0 ambiguous, 0 retired, 0 unplaced, 0 clashing\n",
    }
  })
}

test "a change is made on its day, and not the day before" with scenarios {
  with_tool(() => {
    today = time.date(Clock.now())
    tomorrow = time.date(Clock.now() + 24h)
    write_file("plan", "range A: 01 x\n{today} move 01 -> 02\n{tomorrow} move 02 -> 03")
    expect run_command("apply plan -", input: "017,,2000-01-01").stdout == "02 7,,{today}\n"
  })
}

test "a move within an area leaves its local numbers with their own customers" with scenarios {
  with_tool(() => {
    ranges = "range London: 0171 946 00xx\nrange London: 0181 947 00xx"
    result = apply_to("{ranges}\n2000-01-01 move 0171946 -> 0171947", [
      "947 0001,London,2005-01-01,Ann",
      "0171 946 0002,,1999-01-01,Bo",
      "947 0003,0171,2005-01-01,Cy",
      "947 0004,London,1999-01-01,Di",
    ])
    expect result.exit_code == 1
    expect result.stderr.starts_with("list,1,ambiguous,could be 01719470001 or 01819470001,")
    expect result.stdout == text_of([
      "0171 9470002,,2000-01-01,Bo",
      "0171 9470003,0171,2005-01-01,Cy",
      "0181 9470004,London,1999-01-01,Di",
    ])
  })
}

test "only a move from within an area's code to within it keeps that code" with scenarios {
  with_tool(() => {
    moves = """
      range Ayr: 0292 1xx
      range Ayr: 0292 2xx
      range Ayr: 0292 3xx
      range Bath: 0225 1xx
      2000-01-01 move 02921 -> 029261
      2000-01-01 move 0292150 -> 0292950
      2000-01-01 move 02922 -> 0293
      2000-01-01 move 02923 -> 02927 3
      2000-01-01 move 0225 -> 02254
      2005-01-01 move 0292 -> 01292
      """
    result = apply_to(moves, [
      "101,Ayr,1999-01-01,Ann",
      "6102,Ayr,2001-01-01,Bo",
      "150,Ayr,1999-01-01,Cy",
      "201,Ayr,1999-01-01,Di",
      "301,Ayr,1999-01-01,Ed",
      "101,Bath,1999-01-01,Flo",
    ])
    expect result.exit_code == 0
    expect result.stdout == text_of([
      "01292 6101,Ayr,2005-01-01,Ann",
      "01292 6102,Ayr,2005-01-01,Bo",
      "01292 950,Ayr,2005-01-01,Cy",
      "0293 01,Ayr,2000-01-01,Di",
      "012927 301,Ayr,2005-01-01,Ed",
      "02254 101,Bath,2000-01-01,Flo",
    ])
  })
}

test "Turkish and Greek names match their capitals, but other accents count" with scenarios {
  with_tool(() => {
    ranges = """
      range İzmir: 0232 223 45xx
      range Aydın: 0256 223 45xx
      range Αθήνα: 021 223 45xx
      range Αχαΐα: 0261 223 45xx
      range Münster: 0251 223 45xx
      """
    result = apply_to(ranges, [
      "223 4501,İZMİR,2010-01-01,Ali",
      "223 4502,izmir,2010-01-01,Can",
      "223 4503,AYDIN,2010-01-01,Ece",
      "223 4504,Aydin,2010-01-01,Naz",
      "223 4505,ΑΘΗΝΑ,2010-01-01,Zoe",
      "223 4506,ΑΧΑΪΑ,2010-01-01,Ion",
      "223 4507,MÜNSTER,2010-01-01,Udo",
      "223 4508,MUNSTER,2010-01-01,Uwe",
    ])
    expect result.exit_code == 1 and result.stderr.starts_with("list,8,unplaced,")
    expect result.stdout == text_of([
      "0232 2234501,İZMİR,2010-01-01,Ali",
      "0232 2234502,izmir,2010-01-01,Can",
      "0256 2234503,AYDIN,2010-01-01,Ece",
      "0256 2234504,Aydin,2010-01-01,Naz",
      "021 2234505,ΑΘΗΝΑ,2010-01-01,Zoe",
      "0261 2234506,ΑΧΑΪΑ,2010-01-01,Ion",
      "0251 2234507,MÜNSTER,2010-01-01,Udo",
    ])
  })
}

test "any plan takes extensions, but a + needs a country" with scenarios {
  with_tool(() => {
    result = apply_to(national, [
      "946 0001 ext. 7,London,1996-01-01,Ann",
      "02079460002X000120,,2010-01-01,Bo",
      "0171 946 0003 - EXT 0,,1996-01-01,Cy",
      "0171 946 000 x4,,1996-01-01,Di",
      "0171 946 0005 x,,1996-01-01,Ed",
      "0171 946 0006 x1234567,,1996-01-01,Flo",
      "0171 946 0007 x1-2,,1996-01-01,Guy",
      "+44 171 946 0008,,1996-01-01,Hal",
      "+33 1 42 68 53 00,,1996-01-01,Ida",
    ])
    expect result.exit_code == 1
    expect result.stdout == text_of([
      "(020) 7946 0001 x7,London,2000-04-22,Ann",
      "(020) 7946 0002 x000120,,2010-01-01,Bo",
      "(020) 7946 0003 x0,,2000-04-22,Cy",
    ])
    expect result.stderr.contains("3 written (2 changed), 0 ambiguous, 0 retired, 6 unplaced")
  })
}

test "a home number in international form is written in the house style" with scenarios {
  with_tool(() => {
    result = apply_to(international, [
      "number,area,recorded,name",
      "+44 171 946 0001,,1996-01-01,Ann",
      "+44 (0)171 946 0002,,1996-01-01,Bo",
      "0044 171-946 0003,London,1996-01-01,Cy",
      "(+44) 20 7946 0004,,2010-01-01,Di",
      `"0044 020 7946 0005",,2010-01-01,Ed`,
      "+441719460006 Ext.012,,1999-12-31,Flo",
    ])
    expect result.exit_code == 0
    expect result.stdout == text_of([
      "number,area,recorded,name",
      "(020) 7946 0001,,2000-04-22,Ann",
      "(020) 7946 0002,,2000-04-22,Bo",
      "(020) 7946 0003,London,2000-04-22,Cy",
      "(020) 7946 0004,,2010-01-01,Di",
      "(020) 7946 0005,,2010-01-01,Ed",
      "(020) 7946 0006 x012,,2000-04-22,Flo",
    ])
    expect result.stderr.starts_with("renumber: 6 written (4 changed, 0 foreign), 0 ambiguous,")
  })
}

test "a foreign number's line is copied as it is" with scenarios {
  with_tool(() => {
    foreign = [
      "+33 1 42 68 53 00,,1996-01-01,Ann",
      "\"+33.1.42.68.53.00 EXT. 09\",London,2010-01-01,Bo\r",
      "+171 946 0001,London,1996-01-01,Cy",
      "+683 4002,,2010-01-01,Di",
    ]
    result = apply_to(
      international,
      foreign + [
        "+683 400,,2010-01-01,Ed",
        "+33 1234 5678 9012 34,,2010-01-01,Flo",
        "0033 1 42 68 53 00,,2010-01-01,Guy",
        "+0171 946 0002,,1996-01-01,Hal",
        "+33 1 42 68 53 00,,2026-01-02,Ida",
        "+44 946 0003,London,1996-01-01,Jo",
        "0171 946 0001,,1996-01-01,Kit",
      ],
    )
    expect result.exit_code == 1
    expect result.stdout == text_of(foreign + ["(020) 7946 0001,,2000-04-22,Kit"])
    expect result.stderr.ends_with(
      "5 written (1 changed, 4 foreign), 0 ambiguous, 0 retired, 6 unplaced, 0 clashing\n"
    )
  })
}

test "a number's form and its extension play no part in its problems" with scenarios {
  with_tool(() => {
    entries = [
      "number,area,recorded,name",
      "+44 171 946 0001 x1,,1996-01-01,Ann",
      "020 7946 0001 x2,,2010-01-01,Bo",
      "+44 20 7946 0002,,2010-01-01,Cy",
      "020 7946 0002 x3,,2011-01-01,Di",
      "+44 500 123456,,2010-01-01,Ed",
      "0044 171 946 0003,,2005-01-01,Flo",
      "+1 212 555 0100,,1996-01-01,Guy",
    ]
    expect apply_to(international, entries, "--out new --report todo").exit_code == 1
    expect read_file("todo")
      == report.header + text_of([
        `list,6,retired,retired on 2017-06-03,"+44 500 123456,,2010-01-01,Ed"`,
        `list,7,unplaced,changed on 2000-04-22 before it was recorded,"0044 171 946 0003,,2005-01-01,Flo"`,
        "list,2,clash,02079460001 was 01719460001 here and 02079460001 at list:3,",
        "list,3,clash,02079460001 was 02079460001 here and 01719460001 at list:2,",
      ])

    again = run_command("apply plan new --on 2026-01-01")
    expect again.exit_code == 0 and read_file("new") == again.stdout
    expect again.stdout == text_of([
      "number,area,recorded,name",
      "(020) 7946 0001 x1,,2000-04-22,Ann",
      "(020) 7946 0001 x2,,2010-01-01,Bo",
      "(020) 7946 0002,,2010-01-01,Cy",
      "(020) 7946 0002 x3,,2011-01-01,Di",
      "+1 212 555 0100,,1996-01-01,Guy",
    ])
  })
}

test "an international number with two live meanings is ambiguous" with scenarios {
  with_tool(() => {
    ranges = "range Ayr: 0292 0044 12x\nrange Bath: 01 2x\nrange Cork: 001 25"
    result = apply_to("country 44 trunk 0 exit 00\n{ranges}", [
      "0044 123,Ayr,2001-01-01,Ann",
      "0044 123,,2001-01-01,Bo",
      "+44 123,Ayr,2001-01-01,Cy",
      "+44 (0)124,,2001-01-01,Di",
      "+44 (0)125,,2001-01-01,Ed",
      "+44 125,,2001-01-01,Flo",
    ])
    expect result.exit_code == 1
    expect result.stdout == text_of([
      "01 23,,2001-01-01,Bo",
      "01 23,Ayr,2001-01-01,Cy",
      "01 24,,2001-01-01,Di",
      "01 25,,2001-01-01,Flo",
    ])
    expect result.stderr.lines()[..2] == [
      `list,1,ambiguous,could be 0123 or 02920044123,"0044 123,Ayr,2001-01-01,Ann"`,
      `list,5,ambiguous,could be 00125 or 0125,"+44 (0)125,,2001-01-01,Ed"`,
    ]
  })
}

test "with no trunk prefix a zero is kept, and only the full number has a limit" with scenarios {
  with_tool(() => {
    result = apply_to(
      "country 39 exit 00\nrange Rome: 06 698 123xx\nrange Long: 0800 1234567890x",
      [
        "+39 06 698 12345,,2001-01-01,Ann",
        "+39 6 698 12346,,2001-01-01,Bo",
        "0039 0800 12345678901 x000001,,2001-01-01,Cy",
      ],
    )
    expect result.exit_code == 1 and result.stderr.contains("1 unplaced")
    expect result.stdout
      == text_of(["06 69812345,,2001-01-01,Ann", "0800 12345678901 x000001,,2001-01-01,Cy"])
  })
}

test "--international writes each home number as it's dialled from abroad" with scenarios {
  with_tool(() => {
    entries = [
      "number,area,recorded,name",
      "0171 946 0001,,1996-01-01,Ann",
      `946 0002,London,1996-01-01,"Smith, Bo"`,
      `"(020) 7946 0003",,2010-01-01,Cy`,
      "+44 (0)171 946 0004,,1999-12-31,Di",
      "0044 20 7946 0005,020,2000-04-22,Ed",
    ]
    expect apply_to(international, entries, "--international") == CommandResult {
      stdout: text_of([
        "number,area,recorded,name",
        "+442079460001,,2000-04-22,Ann",
        `+442079460002,London,2000-04-22,"Smith, Bo"`,
        "+442079460003,,2010-01-01,Cy",
        "+442079460004,,2000-04-22,Di",
        "+442079460005,020,2000-04-22,Ed",
      ]),
      stderr: "renumber: 5 written (3 changed, 0 foreign), 0 ambiguous, 0 retired, 0 unplaced, "
        + "0 clashing\n",
    }
  })
}

test "--international keeps extensions and foreign lines, and isn't a change" with scenarios {
  with_tool(() => {
    write_file("plan", international)
    foreign = "+33 1 42 68 53 00 Ext. 9,,1996-01-01,Bo\r"
    input = text_of([
      "946 0001 ext. 012,London,1996-01-01,Ann\r",
      foreign,
      "0500 123456,,1998-01-01,Cy\r",
    ])
    result = run_command("apply plan - --on 1999-01-01 --international", input: input)
    expect result.exit_code == 0 and result.stderr.contains("3 written (0 changed, 1 foreign)")
    expect result.stdout == text_of([
      "+441719460001 x012,London,1996-01-01,Ann\r",
      foreign,
      "+44500123456,,1998-01-01,Cy\r",
    ])
  })
}

test "--international leaves the report in national form" with scenarios {
  with_tool(() => {
    entries = [
      "0171 946 0001,,1996-01-01,Ann",
      "+44 20 7946 0001,,2010-01-01,Bo",
      "0500 123456,,2010-01-01,Cy",
      "0171 946 0003,,2005-01-01,Di",
    ]
    result = apply_to(international, entries, "--international --out new --report todo")
    expect result.exit_code == 1
    expect result.stderr.contains(
      "2 written (1 changed, 0 foreign), 0 ambiguous, 1 retired, 1 unplaced, 2 clashing"
    )
    expect read_file("new") == "+442079460001,,2000-04-22,Ann\n+442079460001,,2010-01-01,Bo\n"
    expect read_file("todo")
      == report.header + text_of([
        `list,3,retired,retired on 2017-06-03,"0500 123456,,2010-01-01,Cy"`,
        `list,4,unplaced,changed on 2000-04-22 before it was recorded,"0171 946 0003,,2005-01-01,Di"`,
        "list,1,clash,02079460001 was 01719460001 here and 02079460001 at list:2,",
        "list,2,clash,02079460001 was 02079460001 here and 01719460001 at list:1,",
      ])
  })
}

test "--international writes every digit if there's no trunk prefix" with scenarios {
  with_tool(() => {
    plan_text = """
      country 39 exit 00
      range Rome: 06 698 123xx
      range Long: 0800 1234567890x
      style 06.xxxx.xxxx
      """
    entries = ["698 12345,Rome,2001-01-01,Ann", "0039 0800 12345678901 x000001,,2001-01-01,Bo"]
    result = apply_to(plan_text, entries, "--international")
    expect result.exit_code == 0
    expect result.stdout
      == "+390669812345,Rome,2001-01-01,Ann\n+39080012345678901 x000001,,2001-01-01,Bo\n"
  })
}

test "--international leaves out all of a longer trunk prefix" with scenarios {
  with_tool(() => {
    plan_text = """
      country 36 trunk 06 exit 00
      range Budapest: 061 123 45xx
      1998-03-01 move 0611 -> 061 31
      """
    entries = [
      "123 4567,Budapest,1997-01-01,Ann",
      "+36 1 3123 4500,,2001-01-01,Bo",
      "+0036 1 3123 4501,,2001-01-01,Cy",
    ]
    result = apply_to(plan_text, entries, "--international")
    expect result.exit_code == 1 and result.stderr.contains("1 unplaced")
    expect result.stdout == "+36131234567,Budapest,1998-03-01,Ann\n+36131234500,,2001-01-01,Bo\n"
  })
}

test "names, styles, lists and a range's x's keep their punctuation" with scenarios {
  with_tool(() => {
    plan_text = """
      country 44 trunk 0
      range Zone 1-2: 071-xxx-xx
      range Brampton: 016977/xxxx
      range Brampton: 016977 2xxxx # not 20000-29999
      range Services: 118 5xx
      style 11-85-xx
      """
    entries = [
      "946-01,Zone 1-2,2010-01-01,Ann",
      "2345.0,Brampton,2010-01-01,Bo",
      "2345,Brampton,2010-01-01,Cy",
      "118 500,,2010-01-01,Di",
    ]
    result = apply_to(plan_text, entries, "--international")
    expect result.exit_code == 0
    expect result.stdout == text_of([
      "+447194601,Zone 1-2,2010-01-01,Ann",
      "+441697723450,Brampton,2010-01-01,Bo",
      "+44169772345,Brampton,2010-01-01,Cy",
      "11-85-00,,2010-01-01,Di",
    ])
  })
}

test "--international needs a country, but a refused plan comes first" with scenarios {
  with_tool(() => {
    saved = "020 7946 0099,,2020-01-01,Zed\n"
    write_file("new", saved)
    entries = ["number,area,recorded,name", "0171 946 0001,,1996-01-01,Ann"]
    options = each("--international", "--international --out new --report todo")
    expect apply_to(national, entries, options) == CommandResult {
      exit_code: 2,
      stderr: "renumber: plan: --international needs a country line in the plan\n",
    }

    expect read_file("new") == saved and read_file("todo") is none
    expect run_command("apply plan new --on 2026-01-01").stdout
      == "(020) 7946 0099,,2020-01-01,Zed\n"

    result = apply_to(national + "\nrange London: 020 7946 000x", entries, options)
    expect result.exit_code == 4 and result.stdout == "" and result.stderr.contains("refused")
  })
}

test "each kind of problem is enough for exit code 1" with scenarios {
  with_tool(() => {
    input = each(
      "946 0001,London,1996-05-05",
      "0500 123456,,2010-01-01",
      "?",
      "0719460000,,1993-02-01\n02079460000,,2020-01-01",
    )
    expect run_command("apply plan -", input: input).exit_code == 1
  })
}

test "several lists make one output, with one header" with scenarios {
  with_tool(() => {
    write_file("empty", "")
    write_file("bare", "number,area,recorded,name")
    result = run_command(
      "apply plan list empty bare -",
      input: "Number,Area,Recorded,Name\n?\n081 946 0002,,1993-02-01",
    )
    expect result.stdout == current + "020 89460002,,2000-04-22\n"
    expect result.stderr.contains("\n-,2,unplaced,")
  })
}

const one_exchange = """
  range London: 0171 946 00xx
  2000-04-22 move 0171 -> 020 7
  style (020) xxxx xxxx

  """

// Runs a test's commands on a machine whose lists have their later columns in two orders.
fn with_departments(scene: fn()) {
  with_tool(() => {
    write_file("plan", one_exchange)
    write_file(
      "billing.csv",
      "number,area,recorded,name,balance\n020 7946 0001,,2010-01-01,Ann,12.50\n",
    )
    write_file(
      "sales.csv",
      "number,area,recorded,balance,name\n0171 946 0002,,1998-01-01,7.00,Bo\n",
    )
    write_file("bare.csv", "0171 946 0003,,1998-01-01,Cy,1.00\n")
    scene()
  })
}

fn headers_differ(first: Str, other: Str) -> CommandResult {
  CommandResult { exit_code: 2, stderr: "renumber: the headers differ in {first} and {other}\n" }
}

test "lists whose headers differ are refused, and nothing is saved" with scenarios {
  with_departments(() => {
    before = "number,area,recorded,name\n(020) 7946 0099,,2020-01-01,Zed\n"
    write_file("current.csv", before)
    lists = each("billing.csv sales.csv", "bare.csv billing.csv sales.csv")
    expect run_command("apply plan {lists} --out current.csv --report todo.csv --on 2026-01-01")
      == headers_differ("billing.csv", "sales.csv")
    expect read_file("current.csv") == before and read_file("todo.csv") is none
  })
}

test "one more cell is a difference, even an empty one with no entries under it" with scenarios {
  with_departments(() => {
    input = "number,area,recorded,name,balance,\n"
    expect run_command("apply plan billing.csv - --out current.csv --on 2026-01-01", input: input)
      == headers_differ("billing.csv", "-")
  })
}

test "a comma in quotes is part of a header's cell" with scenarios {
  with_departments(() => {
    write_file(
      "north.csv",
      "number,area,recorded,\"name,town\"\n0171 946 0005,,1998-01-01,\"Ed,Bow\"\n",
    )
    write_file("south.csv", "number,area,recorded,name,town\n0171 946 0006,,1998-01-01,Flo,Kew\n")
    expect run_command("apply plan north.csv south.csv --out current.csv --on 2026-01-01")
      == headers_differ("north.csv", "south.csv")
  })
}

test "a list is joined if its header is only written another way, or it has none" with scenarios {
  with_departments(() => {
    header = "\u{feff}\"Number\", AREA ,Recorded,\"Name\", \"Balance\"\r\n"
    write_file("web.csv", header + "946 0004,London,1999-03-01,Di,0.00\r\n")
    result = run_command("apply plan billing.csv bare.csv web.csv --on 2026-01-01")
    expect result.exit_code == 0
    expect result.stdout
      == "number,area,recorded,name,balance\n"
        + "(020) 7946 0001,,2010-01-01,Ann,12.50\n"
        + "(020) 7946 0003,,2000-04-22,Cy,1.00\n"
        + "(020) 7946 0004,London,2000-04-22,Di,0.00\r\n"
  })
}

// No two of these are the same column, though they're alike.
const column_names: List<Text> = [
  "name",
  "town",
  "name,town",
  "name, town",
  "na me",
  "names",
  "",
  "\u{e9}",
  "\u{c9}",
  "[",
  "\{",
  `"name" in full`,
  "name in full",
]

// Adds, removes or moves a column. That may happen to leave them as they were.
fn altered(edit rng: random.Rng, columns: [Text]) -> List<Text> {
  var result = copy columns
  var column = column_names[rng.below(column_names.size)]
  if not result.is_empty() and rng.chance(0.7) {
    removed = result.remove(rng.below(result.size))
    if rng.chance(0.3) { return result }
    if rng.chance(0.5) { column = removed }
  }

  result.insert(rng.below(result.size + 1), column)
  result
}

// Writes the header that has these later columns, in any of its ways.
fn any_header(edit rng: random.Rng, columns: [Text]) -> Text {
  names: List<Text> = ["number", "area", "recorded"]
  cells = (names + columns).map(name => {
    var cell = if rng.chance(0.3) { name.upper_ascii() } else { name.text() }
    if name.has(',') or name.has('"') or rng.chance(0.3) {
      cell = "\"{" ".repeat(rng.below(2))}{cell.replace(`"`, `""`)}\""
    }

    " ".repeat(rng.below(3)) + cell + " ".repeat(rng.below(3))
  })

  cells.join(",") + ["\n", "\r\n"][rng.below(2)]
}

test "lists are joined just when all their headers have the same columns" (seed: u64)
    with scenarios {
  set_time_limit(120s)
  var rng = random.new(seed)
  usual = List.filled_by(rng.below(4), _ => column_names[rng.below(column_names.size)])
  count = rng.between(2, 5)
  piped = rng.below(count + 1)
  var names = List<Text>(), files = List<(Text, Text)>(), input = ""

  // `output` has what comes before any list that has to be refused.
  var first: (Text, List<Text>)? = none, refusal: CommandResult? = none, output = ""
  for at in 0..count {
    name = if at == piped { "-".text() } else { "./list{at}" }
    var header = "", entries = "", rewritten = ""
    if rng.chance(0.8) {
      columns = if rng.chance(0.3) { altered(edit rng, usual) } else { usual }
      header = any_header(edit rng, columns)
      (first_name, first_columns) = first else (name, columns)
      if refusal is none and columns != first_columns { refusal = headers_differ(first_name, name) }
      first = (first_name, first_columns)
    }

    for n in 0..rng.below(3) {
      entries.add("071946000{n},,1993-02-01,{at}\n")
      rewritten.add("020 7946000{n},,2000-04-22,{at}\n")
    }

    if at == 0 { output.add(header) }
    if refusal is none { output.add(rewritten) }
    text = ["", "\u{feff}"][rng.below(2)] + header + entries
    if at == piped { input = text } else { files.push((name, text)) }
    names.push(name)
  }

  with_tool(() => {
    for (name, text) in files { write_file(name, text) }
    write_file("new", "yesterday's")
    command = "apply plan {names.join(" ")}"
    printed = run_command(command, input: input)
    saved = run_command("{command} -o new -r todo", input: input)
    if refusal is some(expected) {
      expect saved == expected and printed == CommandResult { ..expected, stdout: output }
      expect read_file("new") == "yesterday's" and read_file("todo") is none
    } else {
      expect saved.exit_code == 0 and printed.exit_code == 0
      expect printed.stdout == output and read_file("new") == output
    }
  })
}

test "a plan is refused before any headers are compared" with scenarios {
  with_departments(() => {
    write_file("plan", one_exchange + "range London: 020 7946 000x\n")
    result = run_command("apply plan billing.csv sales.csv --on 2026-01-01")
    expect result.exit_code == 4 and result.stdout == "" and result.stderr.contains("refused")
  })
}

test "entries that become one number clash, across lists, and plain repeats don't" with scenarios {
  with_tool(() => {
    write_file("a", "071 946 0000,,1993-02-01\n496000,Leeds,1990-01-01\n0532 496000,,1991-01-01")
    write_file("b,c", "number,area,recorded\n7946 0000,020,2020-01-01")
    result = run_command("apply plan a b,c")
    expect result.exit_code == 1 and result.stdout.lines().size == 4
    expect result.stderr.lines() == [
      `a,1,clash,"02079460000 was 0719460000 here and 02079460000 at b,c:2",`,
      `"b,c",2,clash,02079460000 was 02079460000 here and 0719460000 at a:1,`,
      "renumber: 4 written (3 changed), 0 ambiguous, 0 retired, 0 unplaced, 2 clashing",
    ]
  })
}

test "a list's name is quoted where it has to be, even inside a detail" with scenarios {
  with_tool(() => {
    write_file("a\"b", "071 946 0000,,1993-02-01\n?\n7946 0000,020,2020-01-01")
    expect run_command(`apply plan 'a"b'`).stderr.lines()[..2] == [
      `"a""b",2,unplaced,"expected number,area,recorded",?`,
      `"a""b",1,clash,"02079460000 was 0719460000 here and 02079460000 at a""b:3",`,
    ]
  })
}

test "order and line numbers hold across batches, and past a line longer than one" with scenarios {
  set_time_limit(120s)
  note = "x".repeat(900_000)
  var input = "", expected = ""
  for n in 0..6000 {
    rest = if n == 3000 { note } else { "{n}" }
    input.add("071 946 {n.zero_pad(4)},London,1993-02-01,{rest}\n")
    expected.add("020 7946{n.zero_pad(4)},London,2000-04-22,{rest}\n")
  }

  with_tool(() => {
    result = run_command("apply plan -", input: input + "?\n02079460001,,2001-01-01")
    expect result.stdout == expected + "020 79460001,,2001-01-01\n"
    expect result.stderr.lines()[..3].map(row => row[..12])
      == ["-,6001,unpla", "-,2,clash,02", "-,6002,clash"]
  })
}

test "a report's control characters are escaped only for a terminal" with scenarios {
  with_tool(() => {
    write_file("list", "?\u{7}")
    row = `list,1,unplaced,"expected number,area,recorded",?`
    expect run_command("apply plan list").stderr.lines()[0] == row + "\u{7}"
    expect run_command("apply plan list", has_terminal: true).stderr.lines()[0] == row + `\x07`
  })
}

test "a list whose lines end in CR alone is refused" with scenarios {
  with_tool(() => {
    inches = "0719460000,,1993-02-01,5\" disk\r0719460001,,1993-02-01,3\" disk\r"
    odd_quote = "01 10,,1999-01-01,5\" disk\r01 11,,1999-01-01,Bo\r"
    write_file("list", each(customers.replace("\n", "\r"), inches, odd_quote))
    expect run_command("apply plan list") == CommandResult {
      exit_code: 2,
      stderr: "renumber: list: lines must end in LF or CR LF, and not in CR alone\n",
    }
  })
}

test "entries that end in CR alone after the first line aren't taken for one entry" with scenarios {
  with_tool(() => {
    joined = "0719460000,,1993-02-01,Ann\r0719460001,,1993-02-01,Bo"
    result = run_command("apply plan -", input: "number,area,recorded,name\n{joined}\r")
    expect result.exit_code == 1 and result.stdout == "number,area,recorded,name\n"
    expect result.stderr.starts_with("-,2,unplaced,the line has a CR in the middle,\"{joined}\"\n")
  })
}

test "a CR in quotes is part of its cell, even on the first line" with scenarios {
  with_tool(() => {
    rest = ",\"1 High St\rLeeds\"\n"
    result = run_command("apply plan -", input: "0719460000,,1993-02-01{rest}")
    expect result.exit_code == 0 and result.stdout == "020 79460000,,2000-04-22{rest}"
  })
}

test "half of a header doesn't open a quote in the output" with scenarios {
  with_tool(() => {
    input = "number,area,recorded,\"full\nname\"\n0719460000,,1993-02-01,Ann\n"
    result = run_command("apply plan -", input: input)
    expect result.stdout == "020 79460000,,2000-04-22,Ann\n"
    expect result.stderr.starts_with("-,1,unplaced,a quote isn't closed on this line,")
  })
}

test "a quote inside a cell doesn't hide one that's left open" with scenarios {
  with_tool(() => {
    result = apply_to(london + "\nstyle (020) xxxx xxxx", [
      `071 946 0000,,1993-01-01,5" disk,"first`,
      `second"`,
      "071 946 0001,,1993-01-01,Bo",
      "071 946 0002,,1993-01-01,Cy",
    ])
    expect result.exit_code == 1
    expect result.stdout == "(020) 7946 0001,,2000-04-22,Bo\n(020) 7946 0002,,2000-04-22,Cy\n"
    expect result.stderr.starts_with("list,1,unplaced,a quote isn't closed on this line,")
  })
}

test "only a quote that begins a cell opens it, in a header or a foreign line too" with scenarios {
  with_tool(() => {
    result = apply_to("country 44 trunk 0\n{london}\nstyle (020) xxxx xxxx", [
      `number,area,recorded,3" disk,"note`,
      `071 946 0001,,1993-01-01,5" by 3" disk`,
      `071 946 0002,,1993-01-01,"5"" disk,""",Bo`,
      `071 946 0003,,1993-01-01,"5" disk","first`,
      `+33 1 42 68 53 00,,1993-01-01,5" disk,"first`,
      "071 946 0004,,1993-01-01,5\" disk\r071 946 0005,,1993-01-01,3\" disk",
      "071 946 0006,,1993-01-01,\"first\rsecond\"",
      `071 946 0007,,1993-01-01,5" disk`,
      `071 946 0008,,1993-01-01, "Smith, Jo"`,
    ])
    expect result.exit_code == 1
    expect result.stdout == text_of([
      `(020) 7946 0001,,2000-04-22,5" by 3" disk`,
      `(020) 7946 0002,,2000-04-22,"5"" disk,""",Bo`,
      "(020) 7946 0006,,2000-04-22,\"first\rsecond\"",
      `(020) 7946 0008,,2000-04-22, "Smith, Jo"`,
    ])
    expect result.stderr.contains("\nlist,6,unplaced,the line has a CR in the middle,")
    expect result.stderr.contains(
      "4 written (4 changed, 0 foreign), 0 ambiguous, 0 retired, 5 unplaced"
    )
  })
}

test "however a list is damaged, each row of the output has a current number" (seed: u64)
    with scenarios {
  set_time_limit(120s)
  var rng = random.new(seed)
  notes = ["", ",Ann", ",\"1 High St\rLeeds\"", ",\"a, \"\"b\"\"\"", `,5" by 3" disk,`]
  strays = ["\"", "\r", "\n", ","]
  header = "number,area,recorded" + notes[rng.below(notes.size)] + strays[rng.below(strays.size)]
  var list = header + "\n", sound = List<Text>()

  // Some lists have little damage, since one odd line may change how its neighbors are read.
  odds = [0.01, 0.3][rng.below(2)]
  for n in 0..rng.between(1, 200) {
    rest = ",#{n}#{"x".repeat(rng.below(70))}{notes[rng.below(notes.size)]}"
    var line = "0719460000,,1993-02-01{rest}"
    if rng.chance(odds) {
      for _ in 0..rng.between(1, 3) {
        line.insert(rng.below(line.size + 1), strays[rng.below(strays.size)])
      }
    } else {
      sound.push("020 79460000,,2000-04-22{rest}")
    }

    list.add(line + ["\n", "\r\n", "\r\r\n"][rng.below(3)])
  }

  with_tool(() => {
    result = run_command("apply plan -", input: list)
    expect result.exit_code <= 1
    var rows = plain.csv_rows(result.stdout) else panic("the output leaves a quote open")
    if rows.first() is some(first) and first.starts_with("number,") { rows.remove(0) }
    expect rows.all(row => row.starts_with("020 79460000,"))
    expect result.stderr.contains("renumber: {rows.size} written")
    expect Set.of(rows).has_all(Set.of(sound))
  })
}

test "a refused plan or a missing list writes nothing" with scenarios {
  with_tool(() => {
    expect run_command("apply plan list x -o new -r todo")
      == CommandResult { exit_code: 2, stderr: "renumber: x: no such file or folder\n" }
    write_file("plan", london + "\n2999-01-01 move 020 8 -> 020 7")
    expect run_command("apply plan list -o new -r todo").exit_code == 4
    expect read_file("new") is none and read_file("todo") is none
  })
}

test "no output overwrites an input or the other output" with scenarios {
  with_tool(() => {
    (options, message) = each(
      ("-o list", "list would overwrite list"),
      ("-r ./list", "./list would overwrite list"),
      ("-o new -r ./list", "./list would overwrite list"),
      ("-o plan", "plan would overwrite plan"),
      ("-r plan", "plan would overwrite plan"),
      ("-o new -r ./new", "new would overwrite ./new"),
    )
    expect run_command("apply plan list {options}")
      == CommandResult { exit_code: 2, stderr: "renumber: {message}\n" }
    expect read_file("list") == customers and read_file("plan") == london
    expect read_file("new") is none
  })
}

test "an output that can't be saved exits with 3" with scenarios {
  with_tool(() => {
    expect run_command("apply plan list -o new -r nowhere/todo").exit_code == 3
    expect read_file("new") is none
  })
}

test "whatever fails, the output is the old one or the new one" with scenarios {
  set_time_limit(120s)
  with_tool(() => {
    write_file("list", current)
    write_file("new", "yesterday's")
    check_all_or_nothing("apply plan list -o new")
  })
}

const swap = """
  range Ayr: 01 xx
  range Bath: 02 xx
  2000-01-01 move 01 -> 02
  2000-01-01 move 02 -> 01
  2000-01-01 move 019 -> 07 9
  2000-01-01 keep 0199
  2000-01-01 move 0299 -> 08 99
  2001-01-01 retire 05
  """

test "two areas can swap on one day, apart from their longer prefixes" with scenarios {
  with_tool(() => {
    result = apply_to(swap, [
      "01 10,,1999-12-31,Ann",
      "01 11,,2000-01-01,Bo",
      "12,Bath,1999-12-31,Cy",
      "01 90,,1999-12-31,Di",
      "01 99,,1999-12-31,Ed",
      "99,02,1999-12-31,Flo",
      "13,Ayr,2000-01-01,Guy",
    ])
    expect result.exit_code == 0 and result.stderr.contains("7 written (4 changed)")
    expect result.stdout == text_of([
      "02 10,,2000-01-01,Ann",
      "01 11,,2000-01-01,Bo",
      "01 12,Bath,2000-01-01,Cy",
      "07 90,,2000-01-01,Di",
      "01 99,,1999-12-31,Ed",
      "08 99,02,2000-01-01,Flo",
      "02 13,Ayr,2000-01-01,Guy",
    ])
    expect run_command("check plan") == CommandResult {
      stdout: "plan: 2 ranges, 6 rules, no collisions\n",
      stderr: "renumber: plan:8: warning: this rule applies to no live number\n",
    }
  })
}

test "a number that's used again belongs to whoever had it on the entry's date" with scenarios {
  with_tool(() => {
    plan_text = """
      range Ayr: 01 xx
      2000-01-01 retire 01
      2005-01-01 range Bath: 01 xx
      2010-01-01 move 01 -> 21
      style xx-xx
      style (21) 5x
      """
    entries = [
      "01 50,,1999-12-31,Ann",
      "01 50,,2000-01-01,Bo",
      "01 50,,2005-01-01,Cy",
      "07,Bath,2009-12-31,Di",
      "01 08,,2010-01-01,Ed",
      "21 09,,2009-12-31,Flo",
      "21 09,,2026-01-02,Guy",
    ]
    result = apply_to(plan_text, entries, "--out new --report /dev/stdout")
    expect result.exit_code == 1
    expect result.stderr.contains("2 written (2 changed), 0 ambiguous, 2 retired, 3 unplaced")
    expect result.stdout
      == report.header + text_of([
        `list,1,retired,retired on 2000-01-01,"01 50,,1999-12-31,Ann"`,
        `list,2,retired,retired on 2000-01-01 before it was recorded,"01 50,,2000-01-01,Bo"`,
        `list,5,unplaced,changed on 2010-01-01 before it was recorded,"01 08,,2010-01-01,Ed"`,
        `list,6,unplaced,no such full number then and no known area,"21 09,,2009-12-31,Flo"`,
        `list,7,unplaced,recorded after 2026-01-01,"21 09,,2026-01-02,Guy"`,
      ])

    again = run_command("apply plan new --on 2026-01-01")
    expect again.exit_code == 0 and again.stderr.contains("2 written (0 changed)")
    expect again.stdout == "(21) 50,,2010-01-01,Cy\n21-07,Bath,2010-01-01,Di\n"
  })
}

test "a number that's moved and moved back only clashes with its other form" with scenarios {
  with_tool(() => {
    write_file("plan", "range Ayr: 01 xx\n2000-01-01 move 01 -> 02\n2001-01-01 move 02 -> 01\n")
    write_file("north", "01 10,,1999-01-01,Ann\n01 20,,1999-01-01,Bo\n")
    write_file("south", "01 10,,2002-01-01,Cy\n20,Ayr,2000-06-01,Di\n")
    expect run_command("apply plan north south --on 2026-01-01 --out new --report /dev/stdout")
      == CommandResult {
        exit_code: 1,
        stdout: report.header + text_of([
          "north,2,clash,0120 was 0120 here and 0220 at south:2,",
          "south,2,clash,0120 was 0220 here and 0120 at north:2,",
        ]),
        stderr: "renumber: 4 written (3 changed), 0 ambiguous, 0 retired, 0 unplaced, 2 clashing\n",
      }
  })
}

test "CR CR LF is a line's ending, but any other CR outside quotes is in its middle"
    with scenarios {
  with_tool(() => {
    write_file("plan", "range Hull, \"East\": 01 xx\n2000-01-01 move 01 -> 02\n")
    header = "number,area,recorded,name\r\r\n"
    area = `"hull, ""east"""`
    damaged = "\r \n\r01 11,,1999-01-01,Bo\n01 12,,1999-01-01,Cy\r \n"
    write_file("list", "{header}10,{area},1999-01-01,Ann\r\r\n{damaged}01 13,,1999-01-01,Di")
    result = run_command("apply plan list --on 2026-01-01")
    expect result.exit_code == 1
    expect result.stdout == "{header}02 10,{area},2000-01-01,Ann\r\r\n02 13,,2000-01-01,Di\n"
    expect result.stderr.contains("2 written (2 changed), 0 ambiguous, 0 retired, 2 unplaced")
  })
}
