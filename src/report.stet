// The report: a row of CSV for each entry that needs a person to look at it.
import ./areas { unknown_area }
import ./clashes { Clash, Sightings }
import ./day
import ./directory { Directory, Reading }
import ./entry { Entry }
import ./number

pub const header = "list,line,problem,detail,entry\n"

// The label follows a count in the summary.
pub table Kind | label: Str {
  ambiguous    | "ambiguous"
  retired      | "retired"
  unplaced     | "unplaced"
  clash        | "clashing"
}

pub data Problem { kind: Kind, detail: Text }

// Says why a line can't be rewritten.
pub fn explain(line: [u8], directory: Directory) -> Problem {
  found = entry.parse(line, directory) catch flaw {
    return Problem { kind: :unplaced, detail: flaw.message }
  }

  if found.recorded > directory.today {
    return Problem { kind: :unplaced, detail: "recorded after {day.text(directory.today)}" }
  }

  readings = directory.readings(found.number, found.area)
  match readings.filter(reading => reading.holds_on(found.recorded))[..] {
    [] => not_live(found, readings, directory)
    [only] => {
      retired_on = directory.route(only).retired_on else panic("a live line is rewritten")
      Problem { kind: :retired, detail: "retired on {day.text(retired_on)}" }
    }
    several => {
      numbers = several.map(reading => {
        number.digits_of(found.number + reading.shift - directory.route(reading).shift)
      })

      Problem { kind: :ambiguous, detail: "could be {numbers.sorted().join(" or ")}" }
    }
  }
}

// Explains a number that wasn't live when it was recorded, by what last happened to it before that.
fn not_live(found: Entry, readings: [Reading], directory: Directory) -> Problem {
  ended = readings.filter(reading => reading.until <= found.recorded)
  last = ended.map(reading => reading.until).max() else {
    is_area_known = found.area != unknown_area
    detail = if is_area_known {
      "no such number then"
    } else {
      "no such full number then and no known area"
    }

    return Problem { kind: :unplaced, detail }
  }

  if ended.any(reading => reading.until == last and directory.route(reading).retired_on == last) {
    Problem { kind: :retired, detail: "retired on {day.text(last)} before it was recorded" }
  } else {
    Problem { kind: :unplaced, detail: "changed on {day.text(last)} before it was recorded" }
  }
}

// A clashing entry is in the output too, so its row doesn't repeat it.
pub fn add_clash(edit report: List<u8>, clash: Clash, batches: [Sightings]) {
  (own, other) = (clash.own, clash.other)
  here = "{number.digits_of(clash.number)} was {number.digits_of(own.was)} here"
  there = "{number.digits_of(other.was)} at {batches[other.batch].list}:{other.line}"
  problem = Problem { kind: :clash, detail: "{here} and {there}" }
  add_row(edit report, batches[own.batch].list, own.line, problem, "")
}

pub fn add_row(edit report: List<u8>, list: Str, line_number: Int, problem: Problem, line: [u8]) {
  add_cell(edit report, list)
  report.extend(",{line_number},{problem.kind.name},")
  add_cell(edit report, problem.detail)
  report.push(',')
  add_cell(edit report, line.trim_end_chars(ascii_set("\r\n")))
  report.push('\n')
}

fn add_cell(edit row: List<u8>, cell: [u8]) {
  if cell.find_in(ascii_set("\",\r\n")) is none { return row.extend(cell) }

  row.push('"')
  if cell.has('"') { row.extend(cell.replace(`"`, `""`)) } else { row.extend(cell) }
  row.push('"')
}
