// Streams the lists through the renumbering, and then searches for clashes. Every core takes jobs
// of both kinds, and the first one also saves the results.
import cli
import cores
import io
import ./batch { Batch, Renumbered, Tally }
import ./clashes { Buckets, Sightings }
import ./directory { Directory }
import ./lists { ListReader }
import ./relay { Relay }
import ./report { Kind, ListName }

const jobs_per_core = 3

// Less input than this takes less time than starting the other cores does.
const most_bytes_alone = 1 << 16

// A larger report, as when millions of entries have one number, is moved so that it isn't held
// twice.
const most_bytes_copied = 1 << 22

// What the batches have left for the search. `names` has each batch's list.
pub type Seen { batches: List<Sightings>, names: List<ListName> }

pub type Work = reading(ListReader) | searching(Frozen<Seen>, next: Int, count: Int)

type Job = renumber(Batch) | search(Frozen<Seen>, bucket: Int)

// A job's results, on their way to the leader.
pub type Done {
  output: List<u8> = [],
  report: List<u8> = [],
  sightings: Sightings? = none,
  tally: Tally = Tally {},
}

// A core's own memory.
type Bench {
  buffer: List<u8> = [],
  draft: Renumbered = Renumbered {},
  for_batches: batch.Scratch = batch.Scratch.new(),
  for_buckets: clashes.Scratch = clashes.Scratch.new(),
}

pub locked port Jobs = Relay<Work, Done>

pub locked port Helpers = cores.Crew<Buckets>

pub fn new_relay() -> Relay<Work, Done> { relay.new(cores.count() * jobs_per_core) }

// What each of the `Helpers` does.
pub fn help(directory: Directory, buckets: Buckets) {
  var bench = Bench {}
  relay.help(Jobs, edit bench, draw, (take job, edit own, take spare) => {
    work(job, directory, buckets, edit own, spare)
  })
}

pub fn renumber_lists(
  names: [cli.FileOrDash],
  directory: Directory,
  write_output: fn([u8]) fails io.Error,
  write_report: fn([u8]) fails io.Error,
) -> Tally {
  buckets = Buckets.new(directory)
  var tally = Tally {}, batches = List<Sightings>(), bench = Bench {}
  spent = lead(:reading(ListReader.new(names)), directory, buckets, edit bench, (edit done) => {
    write_output(done.output)
    write_report(done.report)
    tally.add(done.tally)
    if done.sightings.take() is some(sightings) { batches.push(sightings) }
  })

  if spent is :reading(reader) and reader.failure is some(failure) { fail failure }

  list_names = batches.map(sightings => ListName.new(sightings.list))
  seen = Frozen.of(Seen { batches, names: list_names })
  _ = lead(:searching(seen, 0, buckets.count), directory, buckets, edit bench, (edit done) => {
    write_report(done.report)
    tally.add(done.tally)
  })

  Jobs.close()
  tally
}

fn lead(
  take source: Work,
  directory: Directory,
  buckets: Buckets,
  edit bench: Bench,
  collect: fn(edit Done) fails io.Error,
) -> Work {
  var bytes_alone = 0
  relay.lead(Jobs, source, edit bench, draw, (take job, edit own, take spare) => {
    if job is :renumber(lines) and bytes_alone <= most_bytes_alone {
      bytes_alone += lines.end
      if bytes_alone > most_bytes_alone { start_helpers(buckets) }
    }

    work(job, directory, buckets, edit own, spare)
  }, collect)
}

// If the system refuses a thread, the others do its share.
fn start_helpers(buckets: Buckets) {
  for _ in 1..cores.count() { _ = Helpers.start(buckets) }
}

fn draw(edit source: Work, edit bench: Bench) -> Job? {
  match edit source {
    :reading(reader) => :renumber(try reader.next(edit bench.buffer))
    :searching(seen, next, count) => {
      if next == count { return none }
      next += 1
      :search(seen, next - 1)
    }
  }
}

fn work(
  job: Job,
  directory: Directory,
  buckets: Buckets,
  edit bench: Bench,
  take spare: Done?,
) -> Done {
  var done = spare else Done {}

  // The search is when the most memory is in use, so what only batches need is let go first.
  if job is :search(_, _) {
    done.output = []
    if not bench.buffer.is_empty() { bench = Bench {} }
  }

  edit result = bench.draft
  result.clear()
  match job {
    :renumber(lines) =>
      batch.renumber(lines, bench.buffer, directory, buckets, edit bench.for_batches, edit result)
    :search(seen, bucket) => clashes.search(
      seen.batches,
      bucket,
      directory,
      edit bench.for_buckets,
      clash => {
        (own, other) = (seen.names[clash.own.batch], seen.names[clash.other.batch])
        report.add_clash(edit result.report, clash, own, other)
        result.tally.problems[Int(Kind.clash)] += 1
      },
    )
  }

  // The leader's cache has the spare's memory, so each small write there would wait for the leader.
  done.output.clear()
  done.output.extend(result.output())
  done.report.clear()
  if result.report.size > most_bytes_copied {
    done.report = result.report.take()
  } else {
    done.report.extend(result.report)
  }

  (done.sightings, done.tally) = (result.sightings.take(), result.tally)
  done
}
