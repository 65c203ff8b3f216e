// What `--international` writes.
import server/scenarios { CommandResult, read_file, run_command, write_file }
import ../report
import ./machine { apply_to, international, national, text_of, with_tool }

test "--international writes each home number as it's dialled from abroad" with scenarios {
  with_tool(() => {
    entries = [
      "number,area,recorded,name",
      "0171 946 0001,,1996-01-01,Ann",
      `946 0002,London,1996-01-01,"Smith, Bo"`,
      `"(020) 7946 0003",,2010-01-01,Cy`,
      "+44 (0)171 946 0004,,1999-12-31,Di",
      "0044 20 7946 0005,020,2000-04-22,Ed",
    ]
    expect apply_to(international, entries, "--international") == CommandResult {
      stdout: text_of([
        "number,area,recorded,name",
        "+442079460001,,2000-04-22,Ann",
        `+442079460002,London,2000-04-22,"Smith, Bo"`,
        "+442079460003,,2010-01-01,Cy",
        "+442079460004,,2000-04-22,Di",
        "+442079460005,020,2000-04-22,Ed",
      ]),
      stderr: "renumber: 5 written (3 changed, 0 foreign), 0 ambiguous, 0 retired, 0 unplaced, "
        + "0 clashing\n",
    }
  })
}

test "--international keeps extensions and foreign lines, and isn't a change" with scenarios {
  with_tool(() => {
    write_file("plan", international)
    foreign = "+33 1 42 68 53 00 Ext. 9,,1996-01-01,Bo\r"
    input = text_of([
      "946 0001 ext. 012,London,1996-01-01,Ann\r",
      foreign,
      "0500 123456,,1998-01-01,Cy\r",
    ])
    result = run_command("apply plan - --on 1999-01-01 --international", input: input)
    expect result.exit_code == 0 and result.stderr.contains("3 written (0 changed, 1 foreign)")
    expect result.stdout == text_of([
      "+441719460001 x012,London,1996-01-01,Ann\r",
      foreign,
      "+44500123456,,1998-01-01,Cy\r",
    ])
  })
}

test "--international leaves the report in national form" with scenarios {
  with_tool(() => {
    entries = [
      "0171 946 0001,,1996-01-01,Ann",
      "+44 20 7946 0001,,2010-01-01,Bo",
      "0500 123456,,2010-01-01,Cy",
      "0171 946 0003,,2005-01-01,Di",
    ]
    result = apply_to(international, entries, "--international --out new --report todo")
    expect result.exit_code == 1
    expect result.stderr.contains(
      "2 written (1 changed, 0 foreign), 0 ambiguous, 1 retired, 1 unplaced, 2 clashing"
    )
    expect read_file("new") == "+442079460001,,2000-04-22,Ann\n+442079460001,,2010-01-01,Bo\n"
    expect read_file("todo")
      == report.header + text_of([
        `list,3,retired,retired on 2017-06-03,"0500 123456,,2010-01-01,Cy"`,
        `list,4,unplaced,changed on 2000-04-22 before it was recorded,"0171 946 0003,,2005-01-01,Di"`,
        "list,1,clash,02079460001 was 01719460001 here and 02079460001 at list:2,",
        "list,2,clash,02079460001 was 02079460001 here and 01719460001 at list:1,",
      ])
  })
}

test "--international writes every digit if there's no trunk prefix" with scenarios {
  with_tool(() => {
    plan_text = """
      country 39 exit 00
      range Rome: 06 698 123xx
      range Long: 0800 1234567890x
      style 06.xxxx.xxxx
      """
    entries = ["698 12345,Rome,2001-01-01,Ann", "0039 0800 12345678901 x000001,,2001-01-01,Bo"]
    result = apply_to(plan_text, entries, "--international")
    expect result.exit_code == 0
    expect result.stdout
      == "+390669812345,Rome,2001-01-01,Ann\n+39080012345678901 x000001,,2001-01-01,Bo\n"
  })
}

test "--international leaves out all of a longer trunk prefix" with scenarios {
  with_tool(() => {
    plan_text = """
      country 36 trunk 06 exit 00
      range Budapest: 061 123 45xx
      1998-03-01 move 0611 -> 061 31
      """
    entries = [
      "123 4567,Budapest,1997-01-01,Ann",
      "+36 1 3123 4500,,2001-01-01,Bo",
      "+0036 1 3123 4501,,2001-01-01,Cy",
    ]
    result = apply_to(plan_text, entries, "--international")
    expect result.exit_code == 1 and result.stderr.contains("1 unplaced")
    expect result.stdout == "+36131234567,Budapest,1998-03-01,Ann\n+36131234500,,2001-01-01,Bo\n"
  })
}

test "names, styles, lists and a range's x's keep their punctuation" with scenarios {
  with_tool(() => {
    plan_text = """
      country 44 trunk 0
      range Zone 1-2: 071-xxx-xx
      range Brampton: 016977/xxxx
      range Brampton: 016977 2xxxx # not 20000-29999
      range Services: 118 5xx
      style 11-85-xx
      """
    entries = [
      "946-01,Zone 1-2,2010-01-01,Ann",
      "2345.0,Brampton,2010-01-01,Bo",
      "2345,Brampton,2010-01-01,Cy",
      "118 500,,2010-01-01,Di",
    ]
    result = apply_to(plan_text, entries, "--international")
    expect result.exit_code == 0
    expect result.stdout == text_of([
      "+447194601,Zone 1-2,2010-01-01,Ann",
      "+441697723450,Brampton,2010-01-01,Bo",
      "+44169772345,Brampton,2010-01-01,Cy",
      "11-85-00,,2010-01-01,Di",
    ])
  })
}

test "--international needs a country, but a refused plan comes first" with scenarios {
  with_tool(() => {
    saved = "020 7946 0099,,2020-01-01,Zed\n"
    write_file("new", saved)
    entries = ["number,area,recorded,name", "0171 946 0001,,1996-01-01,Ann"]
    options = each("--international", "--international --out new --report todo")
    expect apply_to(national, entries, options) == CommandResult {
      exit_code: 2,
      stderr: "renumber: plan: --international needs a country line in the plan\n",
    }

    expect read_file("new") == saved and read_file("todo") is none
    expect run_command("apply plan new --on 2026-01-01").stdout
      == "(020) 7946 0099,,2020-01-01,Zed\n"

    result = apply_to(national + "\nrange London: 020 7946 000x", entries, options)
    expect result.exit_code == 4 and result.stdout == "" and result.stderr.contains("refused")
  })
}
