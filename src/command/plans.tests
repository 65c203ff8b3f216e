// Which plans are accepted, and what's said about them.
import server/scenarios { CommandResult, run_command, write_file }
import ./machine { london, with_tool }

test "check accepts a safe plan" with scenarios {
  with_tool(() => {
    expect run_command("check plan")
      == CommandResult { stdout: "plan: 4 ranges, 6 rules, no collisions\n" }
  })
}

test "check refuses a plan that collides, however far ahead" with scenarios {
  with_tool(() => {
    write_file("plan", london + "\n2999-01-01 move 020 8 -> 020 7")
    expect run_command("check plan") == CommandResult {
      exit_code: 4,
      stderr: "renumber: plan:11: plan refused: on 2999-01-01, a number that line 8 moved there "
        + "before and 02080000000 (moved by line 11) would both be 02070000000\n",
    }
  })
}

test "a range that may be a span is refused, even one that's still to open" with scenarios {
  with_tool(() => {
    write_file(
      "plan",
      each(
        "range B: 02 xxx\nrange A: 01 200-299\n2000-01-01 move 02 -> 01\n",
        "range Leeds: 0532 1xx\n2030-01-01 range London: (071) / (081) 9xx\n",
      ),
    )
    expect run_command(each("check plan", "apply plan list --on 2026-01-01")) == CommandResult {
      exit_code: 4,
      stderr: "renumber: plan:2: plan refused: a range can't have a - or / between digits, so use "
        + "spaces and x's, such as 020 7xxx xxxx\n",
    }
  })
}

test "check warns of a rule that does nothing" with scenarios {
  with_tool(() => {
    write_file("plan", london + "\n2001-01-01 move 0171 -> 030")
    expect run_command("check plan") == CommandResult {
      stdout: "plan: 4 ranges, 7 rules, no collisions\n",
      stderr: "renumber: plan:11: warning: this rule applies to no live number\n",
    }
  })
}

test "check doesn't count the country as a rule, and refuses a second one" with scenarios {
  with_tool(() => {
    country = "country 44 trunk 0 exit 00"
    write_file("plan", "{country}\n{london}")
    expect run_command("check plan")
      == CommandResult { stdout: "plan: 4 ranges, 6 rules, no collisions\n" }

    write_file("plan", "{country}\n{london}\n{country}")
    expect run_command("check plan") == CommandResult {
      exit_code: 4,
      stderr: "renumber: plan:12: plan refused: line 1 already has a country\n",
    }
  })
}
