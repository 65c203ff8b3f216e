// Which lists are joined, by the columns in their headers.
import random
import server/scenarios { CommandResult, read_file, run_command, write_file }
import ./machine { with_tool }

const one_exchange = """
  range London: 0171 946 00xx
  2000-04-22 move 0171 -> 020 7
  style (020) xxxx xxxx

  """

// No two of these are the same column, though they're alike.
const column_names: List<Text> = [
  "name",
  "town",
  "name,town",
  "name, town",
  "na me",
  "names",
  "",
  "\u{e9}",
  "\u{c9}",
  "[",
  "\{",
  `"name" in full`,
  "name in full",
]

// Runs a test's commands on a machine whose lists have their later columns in two orders.
fn with_departments(scene: fn()) {
  with_tool(() => {
    write_file("plan", one_exchange)
    write_file(
      "billing.csv",
      "number,area,recorded,name,balance\n020 7946 0001,,2010-01-01,Ann,12.50\n",
    )
    write_file(
      "sales.csv",
      "number,area,recorded,balance,name\n0171 946 0002,,1998-01-01,7.00,Bo\n",
    )
    write_file("bare.csv", "0171 946 0003,,1998-01-01,Cy,1.00\n")
    scene()
  })
}

fn headers_differ(first: Str, other: Str) -> CommandResult {
  CommandResult { exit_code: 2, stderr: "renumber: the headers differ in {first} and {other}\n" }
}

// Adds, removes or moves a column. That may happen to leave them as they were.
fn altered(edit rng: random.Rng, columns: [Text]) -> List<Text> {
  var result = copy columns
  var column = column_names[rng.below(column_names.size)]
  if not result.is_empty() and rng.chance(0.7) {
    removed = result.remove(rng.below(result.size))
    if rng.chance(0.3) { return result }
    if rng.chance(0.5) { column = removed }
  }

  result.insert(rng.below(result.size + 1), column)
  result
}

// Writes the header that has these later columns, in any of its ways.
fn any_header(edit rng: random.Rng, columns: [Text]) -> Text {
  names: List<Text> = ["number", "area", "recorded"]
  cells = (names + columns).map(name => {
    var cell = if rng.chance(0.3) { name.upper_ascii() } else { name.text() }
    if name.has(',') or name.has('"') or rng.chance(0.3) {
      cell = "\"{" ".repeat(rng.below(2))}{cell.replace(`"`, `""`)}\""
    }

    " ".repeat(rng.below(3)) + cell + " ".repeat(rng.below(3))
  })

  cells.join(",") + ["\n", "\r\n"][rng.below(2)]
}

test "lists whose headers differ are refused, and nothing is saved" with scenarios {
  with_departments(() => {
    before = "number,area,recorded,name\n(020) 7946 0099,,2020-01-01,Zed\n"
    write_file("current.csv", before)
    lists = each("billing.csv sales.csv", "bare.csv billing.csv sales.csv")
    expect run_command("apply plan {lists} --out current.csv --report todo.csv --on 2026-01-01")
      == headers_differ("billing.csv", "sales.csv")
    expect read_file("current.csv") == before and read_file("todo.csv") is none
  })
}

test "one more cell is a difference, even an empty one with no entries under it" with scenarios {
  with_departments(() => {
    input = "number,area,recorded,name,balance,\n"
    expect run_command("apply plan billing.csv - --out current.csv --on 2026-01-01", input: input)
      == headers_differ("billing.csv", "-")
  })
}

test "a comma in quotes is part of a header's cell" with scenarios {
  with_departments(() => {
    write_file(
      "north.csv",
      "number,area,recorded,\"name,town\"\n0171 946 0005,,1998-01-01,\"Ed,Bow\"\n",
    )
    write_file("south.csv", "number,area,recorded,name,town\n0171 946 0006,,1998-01-01,Flo,Kew\n")
    expect run_command("apply plan north.csv south.csv --out current.csv --on 2026-01-01")
      == headers_differ("north.csv", "south.csv")
  })
}

test "a list is joined if its header is only written another way, or it has none" with scenarios {
  with_departments(() => {
    header = "\u{feff}\"Number\", AREA ,Recorded,\"Name\", \"Balance\"\r\n"
    write_file("web.csv", header + "946 0004,London,1999-03-01,Di,0.00\r\n")
    result = run_command("apply plan billing.csv bare.csv web.csv --on 2026-01-01")
    expect result.exit_code == 0
    expect result.stdout
      == "number,area,recorded,name,balance\n"
        + "(020) 7946 0001,,2010-01-01,Ann,12.50\n"
        + "(020) 7946 0003,,2000-04-22,Cy,1.00\n"
        + "(020) 7946 0004,London,2000-04-22,Di,0.00\r\n"
  })
}

test "a plan is refused before any headers are compared" with scenarios {
  with_departments(() => {
    write_file("plan", one_exchange + "range London: 020 7946 000x\n")
    result = run_command("apply plan billing.csv sales.csv --on 2026-01-01")
    expect result.exit_code == 4 and result.stdout == "" and result.stderr.contains("refused")
  })
}

test "lists are joined just when all their headers have the same columns" (seed: u64)
    with scenarios {
  set_time_limit(120s)
  var rng = random.new(seed)
  usual = List.filled_by(rng.below(4), _ => column_names[rng.below(column_names.size)])
  count = rng.between(2, 5)
  piped = rng.below(count + 1)
  var names = List<Text>(), files = List<(Text, Text)>(), input = ""

  // `output` has what comes before any list that has to be refused.
  var first: (Text, List<Text>)? = none, refusal: CommandResult? = none, output = ""
  for at in 0..count {
    name = if at == piped { "-".text() } else { "./list{at}" }
    var header = "", entries = "", rewritten = ""
    if rng.chance(0.8) {
      columns = if rng.chance(0.3) { altered(edit rng, usual) } else { usual }
      header = any_header(edit rng, columns)
      (first_name, first_columns) = first else (name, columns)
      if refusal is none and columns != first_columns { refusal = headers_differ(first_name, name) }
      first = (first_name, first_columns)
    }

    for n in 0..rng.below(3) {
      entries.add("071946000{n},,1993-02-01,{at}\n")
      rewritten.add("020 7946000{n},,2000-04-22,{at}\n")
    }

    if at == 0 { output.add(header) }
    if refusal is none { output.add(rewritten) }
    text = ["", "\u{feff}"][rng.below(2)] + header + entries
    if at == piped { input = text } else { files.push((name, text)) }
    names.push(name)
  }

  with_tool(() => {
    for (name, text) in files { write_file(name, text) }
    write_file("new", "yesterday's")
    command = "apply plan {names.join(" ")}"
    printed = run_command(command, input: input)
    saved = run_command("{command} -o new -r todo", input: input)
    if refusal is some(expected) {
      expect saved == expected and printed == CommandResult { ..expected, stdout: output }
      expect read_file("new") == "yesterday's" and read_file("todo") is none
    } else {
      expect saved.exit_code == 0 and printed.exit_code == 0
      expect printed.stdout == output and read_file("new") == output
    }
  })
}
