// Lists that have international numbers, foreign ones and extensions.
import server/scenarios { read_file, run_command }
import ../report
import ./machine { apply_to, international, national, text_of, with_tool }

test "any plan takes extensions, but a + needs a country" with scenarios {
  with_tool(() => {
    result = apply_to(national, [
      "946 0001 ext. 7,London,1996-01-01,Ann",
      "02079460002X000120,,2010-01-01,Bo",
      "0171 946 0003 - EXT 0,,1996-01-01,Cy",
      "0171 946 000 x4,,1996-01-01,Di",
      "0171 946 0005 x,,1996-01-01,Ed",
      "0171 946 0006 x1234567,,1996-01-01,Flo",
      "0171 946 0007 x1-2,,1996-01-01,Guy",
      "+44 171 946 0008,,1996-01-01,Hal",
      "+33 1 42 68 53 00,,1996-01-01,Ida",
    ])
    expect result.exit_code == 1
    expect result.stdout == text_of([
      "(020) 7946 0001 x7,London,2000-04-22,Ann",
      "(020) 7946 0002 x000120,,2010-01-01,Bo",
      "(020) 7946 0003 x0,,2000-04-22,Cy",
    ])
    expect result.stderr.contains("3 written (2 changed), 0 ambiguous, 0 retired, 6 unplaced")
  })
}

test "a home number in international form is written in the house style" with scenarios {
  with_tool(() => {
    result = apply_to(international, [
      "number,area,recorded,name",
      "+44 171 946 0001,,1996-01-01,Ann",
      "+44 (0)171 946 0002,,1996-01-01,Bo",
      "0044 171-946 0003,London,1996-01-01,Cy",
      "(+44) 20 7946 0004,,2010-01-01,Di",
      `"0044 020 7946 0005",,2010-01-01,Ed`,
      "+441719460006 Ext.012,,1999-12-31,Flo",
    ])
    expect result.exit_code == 0
    expect result.stdout == text_of([
      "number,area,recorded,name",
      "(020) 7946 0001,,2000-04-22,Ann",
      "(020) 7946 0002,,2000-04-22,Bo",
      "(020) 7946 0003,London,2000-04-22,Cy",
      "(020) 7946 0004,,2010-01-01,Di",
      "(020) 7946 0005,,2010-01-01,Ed",
      "(020) 7946 0006 x012,,2000-04-22,Flo",
    ])
    expect result.stderr.starts_with("renumber: 6 written (4 changed, 0 foreign), 0 ambiguous,")
  })
}

test "a foreign number's line is copied as it is" with scenarios {
  with_tool(() => {
    foreign = [
      "+33 1 42 68 53 00,,1996-01-01,Ann",
      "\"+33.1.42.68.53.00 EXT. 09\",London,2010-01-01,Bo\r",
      "+171 946 0001,London,1996-01-01,Cy",
      "+683 4002,,2010-01-01,Di",
    ]
    result = apply_to(
      international,
      foreign + [
        "+683 400,,2010-01-01,Ed",
        "+33 1234 5678 9012 34,,2010-01-01,Flo",
        "0033 1 42 68 53 00,,2010-01-01,Guy",
        "+0171 946 0002,,1996-01-01,Hal",
        "+33 1 42 68 53 00,,2026-01-02,Ida",
        "+44 946 0003,London,1996-01-01,Jo",
        "0171 946 0001,,1996-01-01,Kit",
      ],
    )
    expect result.exit_code == 1
    expect result.stdout == text_of(foreign + ["(020) 7946 0001,,2000-04-22,Kit"])
    expect result.stderr.ends_with(
      "5 written (1 changed, 4 foreign), 0 ambiguous, 0 retired, 6 unplaced, 0 clashing\n"
    )
  })
}

test "a number's form and its extension play no part in its problems" with scenarios {
  with_tool(() => {
    entries = [
      "number,area,recorded,name",
      "+44 171 946 0001 x1,,1996-01-01,Ann",
      "020 7946 0001 x2,,2010-01-01,Bo",
      "+44 20 7946 0002,,2010-01-01,Cy",
      "020 7946 0002 x3,,2011-01-01,Di",
      "+44 500 123456,,2010-01-01,Ed",
      "0044 171 946 0003,,2005-01-01,Flo",
      "+1 212 555 0100,,1996-01-01,Guy",
    ]
    expect apply_to(international, entries, "--out new --report todo").exit_code == 1
    expect read_file("todo")
      == report.header + text_of([
        `list,6,retired,retired on 2017-06-03,"+44 500 123456,,2010-01-01,Ed"`,
        `list,7,unplaced,changed on 2000-04-22 before it was recorded,"0044 171 946 0003,,2005-01-01,Flo"`,
        "list,2,clash,02079460001 was 01719460001 here and 02079460001 at list:3,",
        "list,3,clash,02079460001 was 02079460001 here and 01719460001 at list:2,",
      ])

    again = run_command("apply plan new --on 2026-01-01")
    expect again.exit_code == 0 and read_file("new") == again.stdout
    expect again.stdout == text_of([
      "number,area,recorded,name",
      "(020) 7946 0001 x1,,2000-04-22,Ann",
      "(020) 7946 0001 x2,,2010-01-01,Bo",
      "(020) 7946 0002,,2010-01-01,Cy",
      "(020) 7946 0002 x3,,2011-01-01,Di",
      "+1 212 555 0100,,1996-01-01,Guy",
    ])
  })
}

test "an international number with two live meanings is ambiguous" with scenarios {
  with_tool(() => {
    ranges = "range Ayr: 0292 0044 12x\nrange Bath: 01 2x\nrange Cork: 001 25"
    result = apply_to("country 44 trunk 0 exit 00\n{ranges}", [
      "0044 123,Ayr,2001-01-01,Ann",
      "0044 123,,2001-01-01,Bo",
      "+44 123,Ayr,2001-01-01,Cy",
      "+44 (0)124,,2001-01-01,Di",
      "+44 (0)125,,2001-01-01,Ed",
      "+44 125,,2001-01-01,Flo",
    ])
    expect result.exit_code == 1
    expect result.stdout == text_of([
      "01 23,,2001-01-01,Bo",
      "01 23,Ayr,2001-01-01,Cy",
      "01 24,,2001-01-01,Di",
      "01 25,,2001-01-01,Flo",
    ])
    expect result.stderr.lines()[..2] == [
      `list,1,ambiguous,could be 0123 or 02920044123,"0044 123,Ayr,2001-01-01,Ann"`,
      `list,5,ambiguous,could be 00125 or 0125,"+44 (0)125,,2001-01-01,Ed"`,
    ]
  })
}

test "with no trunk prefix a zero is kept, and only the full number has a limit" with scenarios {
  with_tool(() => {
    result = apply_to(
      "country 39 exit 00\nrange Rome: 06 698 123xx\nrange Long: 0800 1234567890x",
      [
        "+39 06 698 12345,,2001-01-01,Ann",
        "+39 6 698 12346,,2001-01-01,Bo",
        "0039 0800 12345678901 x000001,,2001-01-01,Cy",
      ],
    )
    expect result.exit_code == 1 and result.stderr.contains("1 unplaced")
    expect result.stdout
      == text_of(["06 69812345,,2001-01-01,Ann", "0800 12345678901 x000001,,2001-01-01,Cy"])
  })
}
