// Streams the lists through the renumbering. Every core reads and renumbers batches, and the first
// one also saves the results.
import cli
import cores
import io
import ./batch { Batch, Renumbered, Tally }
import ./clashes { Sightings }
import ./directory { Directory }
import ./lists { Lists }
import ./relay { Relay }
import ./report { Kind, ListName }

const jobs_per_core = 3
const clashes_per_write = 1024

pub data Unreadable { message: Text }

pub locked port Jobs = Relay<Lists, Renumbered>

pub locked port Helpers = cores.Crew<Int>

pub fn new_relay() -> Relay<Lists, Renumbered> { relay.new(cores.count() * jobs_per_core) }

// What each of the `Helpers` does.
pub fn help(directory: Directory) {
  var buffer = List<u8>()
  relay.help(Jobs, edit buffer, Lists.next, (take job, edit text, take _) => {
    batch.renumber(job, text, directory)
  })
}

pub fn renumber_lists(
  names: [cli.FileOrDash],
  directory: Directory,
  write_output: fn([u8]) fails io.Error,
  write_report: fn([u8]) fails io.Error,
) -> Tally {
  var tally = Tally {}, seen = List<Sightings>(), buffer = List<u8>()

  // If the system refuses a thread, the others do its share.
  for helper in 1..cores.count() { _ = Helpers.start(helper) }
  spent = relay.lead(
    Jobs,
    Lists.new(names),
    edit buffer,
    Lists.next,
    (take job, edit text, take _) => batch.renumber(job, text, directory),
    (edit done) => {
      write_output(done.output)
      write_report(done.report)
      tally.add(done.tally)
      seen.push(replace(edit done.sightings, Sightings.new("", 0, [])))
    },
  )

  Jobs.close()
  if spent.failure is some(message) { fail Unreadable { message } }

  found = clashes.find(seen, directory.routes)
  tally.problems[Int(Kind.clash)] = found.size
  list_names = seen.map(sightings => ListName.new(sightings.list))
  for chunk in found.chunks(clashes_per_write) {
    var rows = List<u8>()
    for clash in chunk {
      report.add_clash(edit rows, clash, list_names[clash.own.batch], list_names[clash.other.batch])
    }

    write_report(rows)
  }

  tally
}
