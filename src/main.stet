// The renumber command: its arguments, files, messages and exit codes.
import cli
import cores
import io
import system
import time
import zone
import ./batch { Tally }
import ./day { Day }
import ./desk
import ./directory { Directory }
import ./failure { Failure }
import ./history { History }
import ./lists { Unreadable }
import ./overwrites { Places }
import ./plan { Plan, Refusal }
import ./report { Kind }
import ./saving

// Applies a telephone company's numbering changes to customer lists.
type Command =
  | check(plan: cli.File)                         // say whether a plan is safe
  | apply(plan: cli.File, lists: Lists, Options)  // rewrite lists of number,area,recorded

type Lists = List<cli.FileOrDash> where it.size > 0

data Options {
  out: cli.File?,       // save the current numbers here, instead of printing them
  report: cli.File?,    // save the entries that need attention here, instead of on standard error
  on: time.Date?,       // apply the changes up to this date, instead of up to today
  international: Bool,  // write home numbers as they're dialled from abroad, such as +442079460000
}

Command is cli.Cli

Options is cli.Cli {
  out as "-o --out", report as "-r --report", on as "--on DATE"
}

// Nothing is renumbered by a plan until all of it has been accepted, with any changes still to
// come.
claim before desk.renumber_lists(_, directory, _, _) {
  any history.replay(accepted, last_day) returned _ {
    last_day == day.end_of_time and plan.parse returned accepted and accepted == directory.plan
  }
}

// No list is read until the standard streams have been compared with the inputs.
claim before desk.renumber_lists(_, _, _, _) { Places.check_redirections returned _ }

fn say(message: Str) { io.print_error("renumber: {message}") }

// Reads a plan and checks all of it, including any changes that are still to come.
fn load_plan(file: cli.File) -> (Plan, History) {
  text = io.read_text(file.path()) catch e { fail Failure.bad_input(e.unquoted()) }
  (parsed, whole) = {
    read = plan.parse(text)
    (read, history.replay(read, day.end_of_time))
  } catch refusal {
    fail Failure.plan_refused("{file.text()}:{refusal.line}: plan refused: {refusal.reason}")
  }

  for rule in parsed.rules {
    if not whole.rules_used.has(rule.line) {
      say("{file.text()}:{rule.line}: warning: this rule applies to no live number")
    }
  }

  (parsed, whole)
}

fn check(file: cli.File) {
  // A plan is only called safe if what was read has passed.
  claim before io.write_stdout(_) {
    any history.replay(accepted, last_day) returned _ {
      last_day == day.end_of_time and plan.parse returned accepted
    }
  }

  (checked, _) = load_plan(file)
  ranges = checked.ranges.size.with_noun("range", "ranges")
  rules = checked.rules.size.with_noun("rule", "rules")
  io.write_stdout("{file.text()}: {ranges}, {rules}, no collisions\n") catch e {
    fail Failure.write_failed(e.unquoted())
  }
}

// Returns the exit code, which is 1 if the report has any rows.
fn apply(plan_file: cli.File, lists: Lists, options: Options) -> u8 {
  places = Places.new(plan_file, lists, options.out, options.report)
  places.check_redirections()
  directory = load_directory(plan_file, options)
  tally = {
    with desk.Jobs = desk.new_relay(), desk.Helpers = cores.Crew.new() {
      cores.with_threads(
        desk.Helpers,
        () => write_results(places, lists, directory, options),
        buckets => desk.help(directory, buckets),
      )
    }
  } catch e {
    fail match e {
      Unreadable(list) => Failure.bad_input(list.message)
      Failure(refusal) => refusal
      io.Error(failure) => Failure.write_failed("the output is incomplete: {failure.unquoted()}")
    }
  }

  problems = Kind.all.map(kind => "{tally.problems[Int(kind)]} {kind.label}").join(", ")
  foreign = if directory.home is none { "" } else { ", {tally.foreign} foreign" }
  say("{tally.written()} written ({tally.changed} changed{foreign}), {problems}")
  if tally.problems.all(count => count == 0) { 0 } else { 1 }
}

fn load_directory(file: cli.File, options: Options) -> Directory {
  // Numbers are written for a dialler just when that's asked for, and then by the plan's country.
  claim if succeeds {
    if options.international {
      result.dialled_country is not none and result.dialled_country == result.plan.country
    } else {
      result.dialled_country is none
    }
  }

  (checked, whole) = load_plan(file)
  if options.international and checked.country is none {
    fail Failure.bad_input("{file.text()}: --international needs a country line in the plan")
  }

  dialled_country = if options.international { checked.country } else { none }
  today = day.of(options.on else local_date())
  if whole.last_change <= today {
    return Directory.from_history(checked, whole, today, dialled_country)
  }

  Directory.from_plan(checked, today, dialled_country) catch _ {
    panic("the whole plan has been checked")
  }
}

fn local_date() -> time.Date {
  here = zone.local(system.time_zone()) catch e { fail Failure.bad_input("{e}") }
  here.to_local(Clock.now()).date
}

// Each file is saved whole or not at all. The report is saved first, so that there's never a new
// output without the entries that it leaves out.
fn write_results(places: Places, lists: Lists, directory: Directory, options: Options) -> Tally {
  claim before saving.save_or_print(_, _, _) { Places.check_saves returned _ }

  places.check_saves()
  var tally = Tally {}
  saving.save_or_print(options.out?.path(), write_output => {
    if options.report is some(file) {
      saving.save_or_print(file.path(), write_report => {
        write_report(report.header)
        tally = desk.renumber_lists(lists, directory, write_output, write_report)
      })

      places.check_saved_report()
    } else {
      tally = desk.renumber_lists(lists, directory, write_output, print_rows)
    }
  })

  tally
}

// These rows are the only copy of their entries, so they're only escaped for a terminal, and a
// write that fails ends the run.
fn print_rows(rows: [u8]) {
  if rows.is_empty() { return }

  if Terminal.is_terminal(:error) {
    io.print_error(rows.utf8_lossy().trim_suffix("\n"))
  } else if Stderr.write(rows) is :failed(reason) {
    fail io.Error { path: "standard error", reason }
  }
}

fn run(command: Command) -> u8 {
  match command {
    :check(file) => {
      check(file)
      0
    }
    :apply(file, lists, options) => apply(file, lists, options)
  }
}

fn main() -> u8 {
  command = cli.read<Command>("renumber") catch e { return cli.report(e) }
  run(command) catch failure {
    match failure {
      :bad_input(message) => stop(2, message)
      :write_failed(message) => stop(3, message)
      :plan_refused(message) => stop(4, message)
    }
  }
}

fn stop(exit_code: u8, message: Str) -> u8 {
  io.report(exit_code, "renumber: {system.unquoted_line(message)}")
}
