// Refuses a run whose results would land on one of its inputs, or on each other. Each refusal is a
// `Failure.bad_input`, and there are three times to look for one:
//
// 1. Before the plan is read, `check_redirections` refuses standard output or standard error that
//    leads to an input. The shell may have emptied the plan, and a warning would be added to it.
// 2. Once the plan is accepted and before anything is saved, `check_saves` refuses `--out` or
//    `--report` that leads to an input or to the other result.
// 3. Between saving the report and saving the output, `check_saved_report` compares those two
//    again. Some names for one new file, such as a link to it, can only be compared once it exists.
import cli
import io
import system { Disk }
import ./failure { Failure }
import ./saving

// A standard stream has no name on the command line, but may be redirected to a file that has.
type Place = named(cli.File) | stdin | stdout | stderr

fn Place.of(file: cli.File?, stream: Place) -> Place { :named(file else return stream) }

fn Place.path(self) -> Path {
  match self {
    :named(file) => file.path()
    :stdin => "/dev/stdin"
    :stdout => "/dev/stdout"
    :stderr => "/dev/stderr"
  }
}

fn Place.name(self) -> Str {
  match self {
    :named(file) => file.text()
    :stdin => "standard input"
    :stdout => "standard output"
    :stderr => "standard error"
  }
}

// All that a run reads and writes.
pub type Places { plan: Place, lists: List<Place>, out: Place, report: Place }

pub fn Places.new(
  plan: cli.File,
  lists: [cli.FileOrDash],
  out: cli.File?,
  report: cli.File?,
) -> Places {
  Places {
    plan: :named(plan),
    lists: lists.map(list => Place.of(list.file(), :stdin)),
    out: Place.of(out, :stdout),
    report: Place.of(report, :stderr),
  }
}

pub fn Places.check_redirections(self) {
  forbid_printing_to(@plan, "the plan")
  for list in @lists { forbid_printing_to(list, "a list") }
}

// This fails with an `io.Error` if a result's place can't be looked at.
pub fn Places.check_saves(self) {
  // Standard input comes last, so that a refusal gives a file's own name if it can.
  var inputs = (@lists + [@plan]).filter(input => input is :named(_) and exists(input))
  if @lists.any(list => list is :stdin) { inputs.push(:stdin) }
  for result in [@out, @report] {
    for input in inputs { forbid_saving(result, input) }
  }

  if @out is :named(_) { forbid_saving(@out, @report) } else { forbid_saving(@report, @out) }
}

pub fn Places.check_saved_report(self) { forbid_saving(@out, @report) }

// The run would read its own results. A pipe, a terminal or a device doesn't give them back.
fn forbid_printing_to(input: Place, role: Str) {
  // An input that can't be looked at is reported later, as one that can't be read.
  found = io.stat(input.path()) catch _ { return }
  if found?.kind != :file { return }

  for stream in [Place.stdout, :stderr] {
    is_same = io.is_same_file(stream.path(), input.path()) catch e {
      fail Failure.bad_input(e.unquoted())
    }

    if is_same {
      fail Failure.bad_input("{stream.name()} is redirected to {file_name(input)}, which is {role}")
    }
  }
}

// The command line doesn't name the file on standard input, even if it says /dev/stdin. That file
// may no longer have a name at all.
fn file_name(input: Place) -> Text {
  path = input.path()
  if path.display() != Place.stdin.path().display() { return path.display() }

  name = io.real_path(path) catch _ { return Place.stdin.name() }
  "{name} ({Place.stdin.name()})"
}

fn exists(input: Place) -> Bool {
  found = io.stat(input.path()) catch e { fail Failure.bad_input(e.unquoted()) }
  found is not none
}

// Two names may never lead to one place. A stream's file is only lost if the save would replace it.
fn forbid_saving(result: Place, victim: Place) {
  if result is not :named(_) { return }

  overwrites = if victim is :named(_) {
    is_same_place(victim.path(), result.path())
  } else {
    replaces_file(result.path()) and io.is_same_file(victim.path(), result.path())
  }

  if overwrites {
    fail Failure.bad_input("{result.name()} would overwrite {victim.name()}")
  }
}

// Whether two paths lead to one file, which needn't exist yet.
fn is_same_place(first: Path, second: Path) -> Bool {
  if io.exists(first) or io.exists(second) { return io.is_same_file(first, second) }
  io.is_within(first, second) and io.is_within(second, first)
}

// Whether a save would put a new file in an old one's place. A device or a pipe is written to
// instead, and so is a link to a standard stream.
fn replaces_file(path: Path) -> Bool {
  io.stat(path)?.kind == :file and (saving.is_ordinary(path) or Disk.save_target(path) is :other(_))
}
