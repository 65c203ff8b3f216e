// The simulated machine on which tests run the real main, and the plans and the list that they
// share.
import server/scenarios { CommandResult, run_command, write_file }
import ../main

pub const london = """
  range London: 071 xxx xxxx
  range London: 081 xxx xxxx
  range Leeds: 0532 xxxxxx
  range Freephone: 0500 xxxxxx
  1995-04-16 move 0 -> 01
  1995-04-16 move 0532 -> 0113 2
  1995-04-16 keep 0500
  2000-04-22 move 0171 -> 020 7
  2000-04-22 move 0181 -> 020 8
  2017-06-03 retire 0500
  """

pub const customers = """
  \u{feff}number,area,recorded,name
  071-946 0000,,1993-02-01,Ann
  496000,Leeds,1990-01-01,Bo
  946 0001,London,1996-05-05,Cy
  0500 123456,,2010-01-01,Di
  113 2496001,,2010-01-01,Ed
  """

pub const national = """
  range London: 0171 946 00xx
  range Freephone: 0500 1234xx
  2000-04-22 move 0171 -> 020 7
  2017-06-03 retire 0500
  style (020) xxxx xxxx
  """

pub const international = "country 44 trunk 0 exit 00\n" + national

// Runs a test's commands on a machine that has the files `plan` and `list`.
pub fn with_tool(scene: fn()) {
  scenarios.run(main.main, autostart: false, files: [("plan", london), ("list", customers)], scene)
}

// Replaces those two files, and applies the plan's changes up to a fixed date.
pub fn apply_to(plan_text: Str, entries: [Str], options: Str = "") -> CommandResult {
  write_file("plan", plan_text)
  write_file("list", text_of(entries))
  run_command("apply plan list --on 2026-01-01 {options}")
}

pub fn text_of(lines: [Str]) -> Text { lines.join("\n") + "\n" }
