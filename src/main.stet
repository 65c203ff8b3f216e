// The renumber command: its arguments, files, messages and exit codes.
import cli
import io
import system
import ./day
import ./history
import ./plan { Plan, Refusal }

// Applies a telephone company's numbering changes to customer lists.
type Command =
  | check(plan: cli.File)  // say whether a plan is safe

Command is cli.Cli

// The ways that a run can fail. Each one holds the message for the user.
type Failure = bad_input(Text) | write_failed(Text) | plan_refused(Text)

fn say(message: Str) { io.print_error("renumber: {message}") }

// Reads a plan and checks all of it, including any changes that are still to come.
fn load_plan(file: cli.File) -> Plan {
  text = io.read_text(file.path()) catch e { fail Failure.bad_input(e.unquoted()) }
  (parsed, whole) = {
    read = plan.parse(text)
    (read, history.replay(read, day.end_of_time))
  } catch refusal {
    fail Failure.plan_refused("{file.text()}:{refusal.line}: plan refused: {refusal.reason}")
  }

  for rule in parsed.rules {
    if not whole.rules_used.has(rule.line) {
      say("{file.text()}:{rule.line}: warning: this rule applies to no live number")
    }
  }

  parsed
}

fn check(file: cli.File) {
  checked = load_plan(file)
  ranges = checked.ranges.size.with_noun("range", "ranges")
  rules = checked.rules.size.with_noun("rule", "rules")
  Console.print("{file.text()}: {ranges}, {rules}, no collisions")
}

fn main() -> u8 {
  command = cli.read<Command>("renumber") catch e { return cli.report(e) }
  {
    match command {
      :check(file) => check(file)
    }
  } catch failure {
    (exit_code, message) = match failure {
      :bad_input(message) => (2, message)
      :write_failed(message) => (3, message)
      :plan_refused(message) => (4, message)
    }

    return io.report(u8(exit_code), "renumber: {system.unquoted_line(message)}")
  }

  0
}
