// Which line an entry is taken for, and which changes it gets.
import time
import server/scenarios { CommandResult, run_command, write_file }
import ../report
import ./machine { apply_to, london, text_of, with_tool }

const swap = """
  range Ayr: 01 xx
  range Bath: 02 xx
  2000-01-01 move 01 -> 02
  2000-01-01 move 02 -> 01
  2000-01-01 move 019 -> 07 9
  2000-01-01 keep 0199
  2000-01-01 move 0299 -> 08 99
  2001-01-01 retire 05
  """

test "changes that are still to come are left out" with scenarios {
  with_tool(() => {
    write_file("plan", london + "\n2999-01-01 move 020 -> 030")
    input = "0719460000,,1993-02-01"
    expect run_command("apply plan -", input: input).stdout == "020 79460000,,2000-04-22\n"
    expect run_command("apply plan - --on 1999-12-31", input: input) == CommandResult {
      stdout: "0171 9460000,,1995-04-16\n",
      stderr: "renumber: 1 written (1 changed), 0 ambiguous, 0 retired, 0 unplaced, 0 clashing\n",
    }
  })
}

test "a change is made on its day, and not the day before" with scenarios {
  with_tool(() => {
    today = time.date(Clock.now())
    tomorrow = time.date(Clock.now() + 24h)
    write_file("plan", "range A: 01 x\n{today} move 01 -> 02\n{tomorrow} move 02 -> 03")
    expect run_command("apply plan -", input: "017,,2000-01-01").stdout == "02 7,,{today}\n"
  })
}

test "two areas can swap on one day, apart from their longer prefixes" with scenarios {
  with_tool(() => {
    result = apply_to(swap, [
      "01 10,,1999-12-31,Ann",
      "01 11,,2000-01-01,Bo",
      "12,Bath,1999-12-31,Cy",
      "01 90,,1999-12-31,Di",
      "01 99,,1999-12-31,Ed",
      "99,02,1999-12-31,Flo",
      "13,Ayr,2000-01-01,Guy",
    ])
    expect result.exit_code == 0 and result.stderr.contains("7 written (4 changed)")
    expect result.stdout == text_of([
      "02 10,,2000-01-01,Ann",
      "01 11,,2000-01-01,Bo",
      "01 12,Bath,2000-01-01,Cy",
      "07 90,,2000-01-01,Di",
      "01 99,,1999-12-31,Ed",
      "08 99,02,2000-01-01,Flo",
      "02 13,Ayr,2000-01-01,Guy",
    ])
    expect run_command("check plan") == CommandResult {
      stdout: "plan: 2 ranges, 6 rules, no collisions\n",
      stderr: "renumber: plan:8: warning: this rule applies to no live number\n",
    }
  })
}

test "a number that's used again belongs to whoever had it on the entry's date" with scenarios {
  with_tool(() => {
    plan_text = """
      range Ayr: 01 xx
      2000-01-01 retire 01
      2005-01-01 range Bath: 01 xx
      2010-01-01 move 01 -> 21
      style xx-xx
      style (21) 5x
      """
    entries = [
      "01 50,,1999-12-31,Ann",
      "01 50,,2000-01-01,Bo",
      "01 50,,2005-01-01,Cy",
      "07,Bath,2009-12-31,Di",
      "01 08,,2010-01-01,Ed",
      "21 09,,2009-12-31,Flo",
      "21 09,,2026-01-02,Guy",
    ]
    result = apply_to(plan_text, entries, "--out new --report /dev/stdout")
    expect result.exit_code == 1
    expect result.stderr.contains("2 written (2 changed), 0 ambiguous, 2 retired, 3 unplaced")
    expect result.stdout
      == report.header + text_of([
        `list,1,retired,retired on 2000-01-01,"01 50,,1999-12-31,Ann"`,
        `list,2,retired,retired on 2000-01-01 before it was recorded,"01 50,,2000-01-01,Bo"`,
        `list,5,unplaced,changed on 2010-01-01 before it was recorded,"01 08,,2010-01-01,Ed"`,
        `list,6,unplaced,no such full number then and no known area,"21 09,,2009-12-31,Flo"`,
        `list,7,unplaced,recorded after 2026-01-01,"21 09,,2026-01-02,Guy"`,
      ])

    again = run_command("apply plan new --on 2026-01-01")
    expect again.exit_code == 0 and again.stderr.contains("2 written (0 changed)")
    expect again.stdout == "(21) 50,,2010-01-01,Cy\n21-07,Bath,2010-01-01,Di\n"
  })
}

test "a move within an area leaves its local numbers with their own customers" with scenarios {
  with_tool(() => {
    ranges = "range London: 0171 946 00xx\nrange London: 0181 947 00xx"
    result = apply_to("{ranges}\n2000-01-01 move 0171946 -> 0171947", [
      "947 0001,London,2005-01-01,Ann",
      "0171 946 0002,,1999-01-01,Bo",
      "947 0003,0171,2005-01-01,Cy",
      "947 0004,London,1999-01-01,Di",
    ])
    expect result.exit_code == 1
    expect result.stderr.starts_with("list,1,ambiguous,could be 01719470001 or 01819470001,")
    expect result.stdout == text_of([
      "0171 9470002,,2000-01-01,Bo",
      "0171 9470003,0171,2005-01-01,Cy",
      "0181 9470004,London,1999-01-01,Di",
    ])
  })
}

test "only a move from within an area's code to within it keeps that code" with scenarios {
  with_tool(() => {
    moves = """
      range Ayr: 0292 1xx
      range Ayr: 0292 2xx
      range Ayr: 0292 3xx
      range Bath: 0225 1xx
      2000-01-01 move 02921 -> 029261
      2000-01-01 move 0292150 -> 0292950
      2000-01-01 move 02922 -> 0293
      2000-01-01 move 02923 -> 02927 3
      2000-01-01 move 0225 -> 02254
      2005-01-01 move 0292 -> 01292
      """
    result = apply_to(moves, [
      "101,Ayr,1999-01-01,Ann",
      "6102,Ayr,2001-01-01,Bo",
      "150,Ayr,1999-01-01,Cy",
      "201,Ayr,1999-01-01,Di",
      "301,Ayr,1999-01-01,Ed",
      "101,Bath,1999-01-01,Flo",
    ])
    expect result.exit_code == 0
    expect result.stdout == text_of([
      "01292 6101,Ayr,2005-01-01,Ann",
      "01292 6102,Ayr,2005-01-01,Bo",
      "01292 950,Ayr,2005-01-01,Cy",
      "0293 01,Ayr,2000-01-01,Di",
      "012927 301,Ayr,2005-01-01,Ed",
      "02254 101,Bath,2000-01-01,Flo",
    ])
  })
}

test "a number may begin with another, and a full one needn't agree with its area" with scenarios {
  with_tool(() => {
    ranges = "range Ayr: 012 3\nrange Bath: 012 34\n"
    result = apply_to(ranges, ["0123,Bath,2001-01-01", "01234,Ayr,2001-01-01"])
    expect result.exit_code == 0
    expect result.stdout == "012 3,Bath,2001-01-01\n012 34,Ayr,2001-01-01\n"
  })
}

test "Turkish and Greek names match their capitals, but other accents count" with scenarios {
  with_tool(() => {
    ranges = """
      range İzmir: 0232 223 45xx
      range Aydın: 0256 223 45xx
      range Αθήνα: 021 223 45xx
      range Αχαΐα: 0261 223 45xx
      range Münster: 0251 223 45xx
      """
    result = apply_to(ranges, [
      "223 4501,İZMİR,2010-01-01,Ali",
      "223 4502,izmir,2010-01-01,Can",
      "223 4503,AYDIN,2010-01-01,Ece",
      "223 4504,Aydin,2010-01-01,Naz",
      "223 4505,ΑΘΗΝΑ,2010-01-01,Zoe",
      "223 4506,ΑΧΑΪΑ,2010-01-01,Ion",
      "223 4507,MÜNSTER,2010-01-01,Udo",
      "223 4508,MUNSTER,2010-01-01,Uwe",
    ])
    expect result.exit_code == 1 and result.stderr.starts_with("list,8,unplaced,")
    expect result.stdout == text_of([
      "0232 2234501,İZMİR,2010-01-01,Ali",
      "0232 2234502,izmir,2010-01-01,Can",
      "0256 2234503,AYDIN,2010-01-01,Ece",
      "0256 2234504,Aydin,2010-01-01,Naz",
      "021 2234505,ΑΘΗΝΑ,2010-01-01,Zoe",
      "0261 2234506,ΑΧΑΪΑ,2010-01-01,Ion",
      "0251 2234507,MÜNSTER,2010-01-01,Udo",
    ])
  })
}
