// Lines with quotes and CRs, which may not be whole rows of CSV.
import random
import server/scenarios { CommandResult, run_command, write_file }
import ../plain
import ./machine { apply_to, customers, london, text_of, with_tool }

test "a list whose lines end in CR alone is refused" with scenarios {
  with_tool(() => {
    inches = "0719460000,,1993-02-01,5\" disk\r0719460001,,1993-02-01,3\" disk\r"
    odd_quote = "01 10,,1999-01-01,5\" disk\r01 11,,1999-01-01,Bo\r"
    write_file("list", each(customers.replace("\n", "\r"), inches, odd_quote))
    expect run_command("apply plan list") == CommandResult {
      exit_code: 2,
      stderr: "renumber: list: lines must end in LF or CR LF, and not in CR alone\n",
    }
  })
}

test "entries that end in CR alone after the first line aren't taken for one entry" with scenarios {
  with_tool(() => {
    joined = "0719460000,,1993-02-01,Ann\r0719460001,,1993-02-01,Bo"
    result = run_command("apply plan -", input: "number,area,recorded,name\n{joined}\r")
    expect result.exit_code == 1 and result.stdout == "number,area,recorded,name\n"
    expect result.stderr.starts_with("-,2,unplaced,the line has a CR in the middle,\"{joined}\"\n")
  })
}

test "CR CR LF is a line's ending, but any other CR outside quotes is in its middle"
    with scenarios {
  with_tool(() => {
    write_file("plan", "range Hull, \"East\": 01 xx\n2000-01-01 move 01 -> 02\n")
    header = "number,area,recorded,name\r\r\n"
    area = `"hull, ""east"""`
    damaged = "\r \n\r01 11,,1999-01-01,Bo\n01 12,,1999-01-01,Cy\r \n"
    write_file("list", "{header}10,{area},1999-01-01,Ann\r\r\n{damaged}01 13,,1999-01-01,Di")
    result = run_command("apply plan list --on 2026-01-01")
    expect result.exit_code == 1
    expect result.stdout == "{header}02 10,{area},2000-01-01,Ann\r\r\n02 13,,2000-01-01,Di\n"
    expect result.stderr.contains("2 written (2 changed), 0 ambiguous, 0 retired, 2 unplaced")
  })
}

test "a CR in quotes is part of its cell, even on the first line" with scenarios {
  with_tool(() => {
    rest = ",\"1 High St\rLeeds\"\n"
    result = run_command("apply plan -", input: "0719460000,,1993-02-01{rest}")
    expect result.exit_code == 0 and result.stdout == "020 79460000,,2000-04-22{rest}"
  })
}

test "a line inside a quoted cell is an entry if it looks like one" with scenarios {
  with_tool(() => {
    input = "0719460000,,1993-02-01,\"was\n0719460001,,1993-02-01\nuntil May\"\n"
    result = run_command("apply plan -", input: input)
    expect result.exit_code == 1 and result.stdout == "020 79460001,,2000-04-22\n"
    expect result.stderr.lines()[..2].map(row => row[..12]) == ["-,1,unplaced", "-,3,unplaced"]
  })
}

test "half of a header doesn't open a quote in the output" with scenarios {
  with_tool(() => {
    input = "number,area,recorded,\"full\nname\"\n0719460000,,1993-02-01,Ann\n"
    result = run_command("apply plan -", input: input)
    expect result.stdout == "020 79460000,,2000-04-22,Ann\n"
    expect result.stderr.starts_with("-,1,unplaced,a quote isn't closed on this line,")
  })
}

test "a quote inside a cell doesn't hide one that's left open" with scenarios {
  with_tool(() => {
    result = apply_to(london + "\nstyle (020) xxxx xxxx", [
      `071 946 0000,,1993-01-01,5" disk,"first`,
      `second"`,
      "071 946 0001,,1993-01-01,Bo",
      "071 946 0002,,1993-01-01,Cy",
    ])
    expect result.exit_code == 1
    expect result.stdout == "(020) 7946 0001,,2000-04-22,Bo\n(020) 7946 0002,,2000-04-22,Cy\n"
    expect result.stderr.starts_with("list,1,unplaced,a quote isn't closed on this line,")
  })
}

test "only a quote that begins a cell opens it, in a header or a foreign line too" with scenarios {
  with_tool(() => {
    result = apply_to("country 44 trunk 0\n{london}\nstyle (020) xxxx xxxx", [
      `number,area,recorded,3" disk,"note`,
      `071 946 0001,,1993-01-01,5" by 3" disk`,
      `071 946 0002,,1993-01-01,"5"" disk,""",Bo`,
      `071 946 0003,,1993-01-01,"5" disk","first`,
      `+33 1 42 68 53 00,,1993-01-01,5" disk,"first`,
      "071 946 0004,,1993-01-01,5\" disk\r071 946 0005,,1993-01-01,3\" disk",
      "071 946 0006,,1993-01-01,\"first\rsecond\"",
      `071 946 0007,,1993-01-01,5" disk`,
      `071 946 0008,,1993-01-01, "Smith, Jo"`,
    ])
    expect result.exit_code == 1
    expect result.stdout == text_of([
      `(020) 7946 0001,,2000-04-22,5" by 3" disk`,
      `(020) 7946 0002,,2000-04-22,"5"" disk,""",Bo`,
      "(020) 7946 0006,,2000-04-22,\"first\rsecond\"",
      `(020) 7946 0008,,2000-04-22, "Smith, Jo"`,
    ])
    expect result.stderr.contains("\nlist,6,unplaced,the line has a CR in the middle,")
    expect result.stderr.contains(
      "4 written (4 changed, 0 foreign), 0 ambiguous, 0 retired, 5 unplaced"
    )
  })
}

test "however a list is damaged, each row of the output has a current number" (seed: u64)
    with scenarios {
  set_time_limit(120s)
  var rng = random.new(seed)
  notes = ["", ",Ann", ",\"1 High St\rLeeds\"", ",\"a, \"\"b\"\"\"", `,5" by 3" disk,`]
  strays = ["\"", "\r", "\n", ","]
  header = "number,area,recorded" + notes[rng.below(notes.size)] + strays[rng.below(strays.size)]
  var list = header + "\n", sound = List<Text>()

  // Some lists have little damage, since one odd line may change how its neighbors are read.
  odds = [0.01, 0.3][rng.below(2)]
  for n in 0..rng.between(1, 200) {
    rest = ",#{n}#{"x".repeat(rng.below(70))}{notes[rng.below(notes.size)]}"
    var line = "0719460000,,1993-02-01{rest}"
    if rng.chance(odds) {
      for _ in 0..rng.between(1, 3) {
        line.insert(rng.below(line.size + 1), strays[rng.below(strays.size)])
      }
    } else {
      sound.push("020 79460000,,2000-04-22{rest}")
    }

    list.add(line + ["\n", "\r\n", "\r\r\n"][rng.below(3)])
  }

  with_tool(() => {
    result = run_command("apply plan -", input: list)
    expect result.exit_code <= 1
    var rows = plain.csv_rows(result.stdout) else panic("the output leaves a quote open")
    if rows.first() is some(first) and first.starts_with("number,") { rows.remove(0) }
    expect rows.all(row => row.starts_with("020 79460000,"))
    expect result.stderr.contains("renumber: {rows.size} written")
    expect Set.of(rows).has_all(Set.of(sound))
  })
}
