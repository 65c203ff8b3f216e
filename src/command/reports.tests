// The report's clashes, and how its rows are written.
import server/scenarios { CommandResult, run_command, write_file }
import ../report
import ./machine { text_of, with_tool }

test "entries that become one number clash, across lists, and plain repeats don't" with scenarios {
  with_tool(() => {
    write_file("a", "071 946 0000,,1993-02-01\n496000,Leeds,1990-01-01\n0532 496000,,1991-01-01")
    write_file("b,c", "number,area,recorded\n7946 0000,020,2020-01-01")
    result = run_command("apply plan a b,c")
    expect result.exit_code == 1 and result.stdout.lines().size == 4
    expect result.stderr.lines() == [
      `a,1,clash,"02079460000 was 0719460000 here and 02079460000 at b,c:2",`,
      `"b,c",2,clash,02079460000 was 02079460000 here and 0719460000 at a:1,`,
      "renumber: 4 written (3 changed), 0 ambiguous, 0 retired, 0 unplaced, 2 clashing",
    ]
  })
}

test "a number that's moved and moved back only clashes with its other form" with scenarios {
  with_tool(() => {
    write_file("plan", "range Ayr: 01 xx\n2000-01-01 move 01 -> 02\n2001-01-01 move 02 -> 01\n")
    write_file("north", "01 10,,1999-01-01,Ann\n01 20,,1999-01-01,Bo\n")
    write_file("south", "01 10,,2002-01-01,Cy\n20,Ayr,2000-06-01,Di\n")
    expect run_command("apply plan north south --on 2026-01-01 --out new --report /dev/stdout")
      == CommandResult {
        exit_code: 1,
        stdout: report.header + text_of([
          "north,2,clash,0120 was 0120 here and 0220 at south:2,",
          "south,2,clash,0120 was 0220 here and 0120 at north:2,",
        ]),
        stderr: "renumber: 4 written (3 changed), 0 ambiguous, 0 retired, 0 unplaced, 2 clashing\n",
      }
  })
}

test "a list's name is quoted where it has to be, even inside a detail" with scenarios {
  with_tool(() => {
    write_file("a\"b", "071 946 0000,,1993-02-01\n?\n7946 0000,020,2020-01-01")
    expect run_command(`apply plan 'a"b'`).stderr.lines()[..2] == [
      `"a""b",2,unplaced,"expected number,area,recorded",?`,
      `"a""b",1,clash,"02079460000 was 0719460000 here and 02079460000 at a""b:3",`,
    ]
  })
}

test "a report's control characters are escaped only for a terminal" with scenarios {
  with_tool(() => {
    write_file("list", "?\u{7}")
    row = `list,1,unplaced,"expected number,area,recorded",?`
    expect run_command("apply plan list").stderr.lines()[0] == row + "\u{7}"
    expect run_command("apply plan list", has_terminal: true).stderr.lines()[0] == row + `\x07`
  })
}
