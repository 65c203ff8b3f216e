// These tests run the real main on a simulated machine.
import server/scenarios { CommandResult, read_file, run_command, write_file }

const london = """
  range London: 071 xxx xxxx
  range London: 081 xxx xxxx
  range Leeds: 0532 xxxxxx
  range Freephone: 0500 xxxxxx
  1995-04-16 move 0 -> 01
  1995-04-16 move 0532 -> 0113 2
  1995-04-16 keep 0500
  2000-04-22 move 0171 -> 020 7
  2000-04-22 move 0181 -> 020 8
  2017-06-03 retire 0500
  """

// Runs a test's commands on a machine that has that plan in the file `plan`.
fn with_tool(scene: fn()) {
  scenarios.run(main, autostart: false, files: [("plan", london)], scene)
}

test "check accepts a safe plan" with scenarios {
  with_tool(() => {
    expect run_command("check plan")
      == CommandResult { stdout: "plan: 4 ranges, 6 rules, no collisions\n" }
  })
}

test "check refuses a plan that collides, however far ahead" with scenarios {
  with_tool(() => {
    write_file("plan", london + "\n2999-01-01 move 020 8 -> 020 7")
    expect run_command("check plan") == CommandResult {
      exit_code: 4,
      stderr: "renumber: plan:11: plan refused: on 2999-01-01, a number that line 8 moved there "
        + "before and 02080000000 (moved by line 11) would both be 02070000000\n",
    }
  })
}

test "check warns of a rule that does nothing" with scenarios {
  with_tool(() => {
    write_file("plan", london + "\n2001-01-01 move 0171 -> 030")
    expect run_command("check plan") == CommandResult {
      stdout: "plan: 4 ranges, 7 rules, no collisions\n",
      stderr: "renumber: plan:11: warning: this rule applies to no live number\n",
    }
  })
}

test "a missing plan, and help" with scenarios {
  with_tool(() => {
    expect run_command("check x")
      == CommandResult { exit_code: 2, stderr: "renumber: x: no such file or folder\n" }
    expect run_command("--help").stdout.contains("usage")
  })
}
