// These tests run the real main on a simulated machine. Here is its main job, and command/ has a
// file for each other subject.
import server/scenarios { CommandResult, check_all_or_nothing, read_file, run_command, write_file }
import ./command/machine { customers, london, with_tool }

const current = """
  number,area,recorded,name
  020 79460000,,2000-04-22,Ann
  0113 2496000,Leeds,1995-04-16,Bo

  """

const set_aside = """
  list,4,ambiguous,could be 01719460001 or 01819460001,"946 0001,London,1996-05-05,Cy"
  list,5,retired,retired on 2017-06-03,"0500 123456,,2010-01-01,Di"
  list,6,unplaced,no such full number then and no known area,"113 2496001,,2010-01-01,Ed"

  """

const summary = "renumber: 2 written (2 changed), 1 ambiguous, 1 retired, 1 unplaced, 0 clashing\n"

test "apply prints the current numbers, and reports the rest" with scenarios {
  with_tool(() => {
    expect run_command("apply plan list")
      == CommandResult { exit_code: 1, stdout: current, stderr: set_aside + summary }
  })
}

test "apply saves its output and its report" with scenarios {
  with_tool(() => {
    expect run_command("apply plan list --out new --report todo")
      == CommandResult { exit_code: 1, stderr: summary }
    expect read_file("new") == current
    expect read_file("todo") == report.header + set_aside
    expect run_command("apply plan new").stdout == current
  })
}

test "a missing plan, and help" with scenarios {
  with_tool(() => {
    expect run_command("check x")
      == CommandResult { exit_code: 2, stderr: "renumber: x: no such file or folder\n" }
    expect run_command("--help").stdout.contains("usage")
    expect run_command("apply --help").stdout.contains("--international")
  })
}

test "each kind of problem is enough for exit code 1" with scenarios {
  with_tool(() => {
    input = each(
      "946 0001,London,1996-05-05",
      "0500 123456,,2010-01-01",
      "?",
      "0719460000,,1993-02-01\n02079460000,,2020-01-01",
    )
    expect run_command("apply plan -", input: input).exit_code == 1
  })
}

test "several lists make one output, with one header" with scenarios {
  with_tool(() => {
    write_file("empty", "")
    write_file("bare", "number,area,recorded,name")
    result = run_command(
      "apply plan list empty bare -",
      input: "Number,Area,Recorded,Name\n?\n081 946 0002,,1993-02-01",
    )
    expect result.stdout == current + "020 89460002,,2000-04-22\n"
    expect result.stderr.contains("\n-,2,unplaced,")
  })
}

test "order and line numbers hold across batches, and past a line longer than one" with scenarios {
  set_time_limit(120s)
  note = "x".repeat(900_000)
  var input = "", expected = ""
  for n in 0..6000 {
    rest = if n == 3000 { note } else { "{n}" }
    input.add("071 946 {n.zero_pad(4)},London,1993-02-01,{rest}\n")
    expected.add("020 7946{n.zero_pad(4)},London,2000-04-22,{rest}\n")
  }

  with_tool(() => {
    result = run_command("apply plan -", input: input + "?\n02079460001,,2001-01-01")
    expect result.stdout == expected + "020 79460001,,2001-01-01\n"
    expect result.stderr.lines()[..3].map(row => row[..12])
      == ["-,6001,unpla", "-,2,clash,02", "-,6002,clash"]
  })
}

test "a refused plan or a missing list writes nothing" with scenarios {
  with_tool(() => {
    expect run_command("apply plan list x -o new -r todo")
      == CommandResult { exit_code: 2, stderr: "renumber: x: no such file or folder\n" }
    write_file("plan", london + "\n2999-01-01 move 020 8 -> 020 7")
    expect run_command("apply plan list -o new -r todo").exit_code == 4
    expect read_file("new") is none and read_file("todo") is none
  })
}

test "no output overwrites an input or the other output" with scenarios {
  with_tool(() => {
    (options, message) = each(
      ("-o list", "list would overwrite list"),
      ("-r ./list", "./list would overwrite list"),
      ("-o new -r ./list", "./list would overwrite list"),
      ("-o plan", "plan would overwrite plan"),
      ("-r plan", "plan would overwrite plan"),
      ("-o new -r ./new", "new would overwrite ./new"),
    )
    expect run_command("apply plan list {options}")
      == CommandResult { exit_code: 2, stderr: "renumber: {message}\n" }
    expect read_file("list") == customers and read_file("plan") == london
    expect read_file("new") is none
  })
}

test "an output that can't be saved exits with 3" with scenarios {
  with_tool(() => {
    expect run_command("apply plan list -o new -r nowhere/todo").exit_code == 3
    expect read_file("new") is none
  })
}

test "whatever fails, the output is the old one or the new one" with scenarios {
  set_time_limit(120s)
  with_tool(() => {
    write_file("list", current)
    write_file("new", "yesterday's")
    check_all_or_nothing("apply plan list -o new")
  })
}
