// Compares the program with the plain version, on drawn plans and lists.
import random
import ./batch { Renumbered, problems, renumber_text }
import ./clashes { Buckets, Clash }
import ./day
import ./directory { Directory }
import ./fixtures { directory_for }
import ./history
import ./number
import ./plain { Phone }
import ./plan
import ./samples { Row }

// A safe plan and a list, which are applied at the end of `this_year`.
data Trial {
  model: plain.Plan,
  books: Map<Int, List<Phone>>,
  plan_text: Text,
  this_year: Int,
  lines: List<Line>,
}

// `outcome` is the plain version's.
data Line { number: Int, entry: plain.Entry, row: Row, outcome: plain.Outcome }

// Returns none if the plan that's drawn isn't safe.
fn any_trial(seed: u64) -> Trial? {
  var rng = random.new(seed)
  model = samples.any_plan(edit rng)
  books = model.books()
  if not plain.is_safe(books) { return none }

  plan_text = samples.plan_text(edit rng, model)
  this_year = max(rng.between(2002, 2006), rng.between(2002, 2006))
  lines = List.filled_by(150, at => {
    var entry = samples.any_entry(edit rng, books)
    if rng.chance(0.1) {
      entry = samples.with_plus(edit rng, entry)
    } else if model.country is some(country) and rng.chance(0.4) {
      entry = samples.international(edit rng, entry, country)
    }

    row = samples.written(edit rng, entry)
    Line { number: at + 1, entry, row, outcome: model.outcome(books, entry, this_year) }
  })

  Trial { model, books, plan_text, this_year, lines }
}

fn Trial.directory(self, is_international: Bool = false) -> Directory {
  directory_for(@plan_text, u32((@this_year + 1) * 10_000 + 614), is_international)
}

fn Trial.list(self) -> Text { @lines.map(line => line.row.text()).join("") }

// Returns what the lines should come out as, if `write` is given each current phone and extension.
fn output_of(lines: [Line], write: fn(Phone, Str) -> Text) -> Text {
  var output = ""
  for line in lines {
    row = line.row
    match line.outcome {
      :current(_, phone, year) => {
        date = if year == line.entry.year { row.date } else { "{year}-06-15" }
        output.add(Row { ..row, number: write(phone, row.extension), date }.text())
      }
      :foreign => output.add(row.text())
      :ambiguous | :retired | :unplaced => {}
    }
  }

  output
}

fn Line.problem(self) -> Text? {
  match @outcome {
    :current(_, _, _) | :foreign => none
    :ambiguous => "{@number} ambiguous"
    :retired => "{@number} retired"
    :unplaced => "{@number} unplaced"
  }
}

fn clashes_in(result: Renumbered, directory: Directory) -> List<Clash> {
  var found = List<Clash>(), scratch = clashes.Scratch.new()
  batches = [result.sightings else panic("a batch has sightings")]
  for bucket in 0..Buckets.new(directory).count {
    clashes.search(batches, bucket, directory, edit scratch, clash => { found.push(clash) })
  }

  found
}

test "any plan is refused just when the plain version finds it unsafe" (seed: u64) {
  set_time_limit(120s)
  var rng = random.new(seed)
  model = samples.any_plan(edit rng)
  parsed = plan.parse(samples.plan_text(edit rng, model))
  if plain.is_safe(model.books()) {
    expect history.replay(parsed, day.end_of_time) succeeds
  } else {
    expect history.replay(parsed, day.end_of_time) fails plan.Refusal { .. }
  }
}

test "any list has the plain version's output and problems" (seed: u64) {
  set_time_limit(120s)
  trial = any_trial(seed) else return
  result = renumber_text(trial.list(), trial.directory())
  expect result.output().utf8_lossy()
    == output_of(trial.lines, (phone, extension) => trial.model.styled(phone, extension))
  expect problems(result.report) == trial.lines.filter_map(line => line.problem())
}

test "any list has the plain version's clashes" (seed: u64) {
  set_time_limit(120s)
  trial = any_trial(seed) else return
  placed = trial.lines.filter_map(line => {
    :current(was, phone, _) = line.outcome else return none
    (line.number, was.text(), phone.digits())
  })

  clashing =
    placed.filter(((_, was, now)) => placed.any(other => other.2 == now and other.1 != was))
  directory = trial.directory()
  found = clashes_in(renumber_text(trial.list(), directory), directory).map(clash => {
    (clash.own.line, number.digits_of(clash.own.was), number.digits_of(clash.number))
  })

  expect found.sorted() == clashing
}

// It only sets aside a full number that is also a local one.
test "a second run of any list changes no number" (seed: u64) {
  set_time_limit(120s)
  trial = any_trial(seed) else return
  kept = trial.lines.filter(line => {
    :current(_, phone, year) = line.outcome else return true
    reread = plain.Entry { digits: phone.digits(), area: line.entry.area, year }
    trial.model.outcome(trial.books, reread, trial.this_year) is not :ambiguous
  })

  directory = trial.directory()
  again = renumber_text(renumber_text(trial.list(), directory).output(), directory)
  expect again.tally.changed == 0
  expect again.output().utf8_lossy()
    == output_of(kept, (phone, extension) => trial.model.styled(phone, extension))
}

test "for a dialler, only the form of any list's numbers is different" (seed: u64) {
  set_time_limit(120s)
  trial = any_trial(seed) else return
  if trial.model.country is none { return }

  (national, international) = (trial.directory(), trial.directory(is_international: true))
  styled = renumber_text(trial.list(), national)
  dialled = renumber_text(trial.list(), international)
  expect dialled.output().utf8_lossy()
    == output_of(trial.lines, (phone, extension) => trial.model.dialled(phone, extension))
  expect dialled.report == styled.report and dialled.tally == styled.tally
  expect clashes_in(dialled, international) == clashes_in(styled, national)
}
