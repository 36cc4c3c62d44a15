// The command line, its messages and its exit codes.
import cli
import io
import system
import time
import ./herd { Damage, Herd }
import ./locks
import ./record { Correction, Id, Name, Sighting }
import ./registry { NoRegistry, NoSuchRecord, Registry }
import ./report { Report }

// Every command holds its locks from the read that a save is based on until that save is done,
// and loses nothing that it read but the details that it corrects.
claim before Registry.save(_, held, record) {
  registry.is_update_under(held, record)
    or registry.is_retraction_under(held, record)
    or registry.is_correction_under(held, record)
}

claim before Registry.save_new(_, held, record) { registry.is_new_under(held, record) }

// Whatever else a save changes, the record keeps the retractions that it had, and only `correct`
// changes its sighting.
claim before Registry.save(_, held, record) {
  registry.loses_only_judgments(record)
    or (Herd.correct called and registry.is_correction_under(held, record))
}

claim never uses Herd.correct except [Registry.correct]

// No command overwrites its own change with what it read before. Only a retraction saves a record
// twice, and it saves each as its latest step left it.
claim before Registry.save(_, held, record) {
  registry.is_retraction_under(held, record)
    or every Registry.save(_, _, earlier) returned _ { earlier.id != record.id }
}

// A command only learns the time once it has its turn, and waits for no lock after that. So nothing
// is dated before the judgments that it read.
claim before Clock.now { Registry.read_animals returned some(_) }
claim before locks.on_records { not Clock.now called }

claim never uses files except [
  files.read,
  registry.create,
  registry.open,
  Registry.save,
  Registry.save_new,
  Registry.settle,
  locks.enter_turnstile,
  locks.Turnstile.make_lock_file,
  locks.on_records,
  locks.on_everything,
]

// Counts giraffes from sightings that several reviewers match at once.
data Options {
  registry: cli.File?,  // the folder that reviewers share (default: giraffes)
  wait: Duration?,      // give up on a lock after this long, such as 30s (default: keep waiting)
  command: Command,
}

type Command =
  | init                                         // make an empty registry
  | add(id: Id, Seen)                            // open a record for a sighting
  | correct(id: Id, Details)                     // change a sighting's date, place or note
  | same(first: Id, second: Id, Signature)       // merge two records as one animal
  | different(first: Id, second: Id, Signature)  // declare two records different animals
  | retract(first: Id, second: Id, Signature)    // take back the judgment that compared two records
  | count                                        // print the head count
  | history(id: Id?)                             // list the sightings of one animal, or of each
  | why(first: Id, second: Id)                   // show the judgments that relate two records
  | judgments(id: Id)                            // list the judgments about an animal

data Seen {
  date: time.Date,  // the day of the sighting, such as 2027-01-05
  place: Name,      // where it was
  note: Text = "",  // anything else, such as a photo's name
}

data Details {
  date: time.Date?,  // the right day, such as 2027-01-05
  place: Name?,      // the right place
  note: Text?,       // the right note, or "" to clear it
}
  where date is not none or place is not none or note is not none,
    "give at least one of --date, --place and --note"

data Signature {
  reviewer: Name,   // who is making the judgment or the retraction
  note: Text = "",  // what it's based on
}

Options is cli.Cli { registry as "-r --registry FOLDER", command as "COMMAND" }
Seen is cli.Cli
Details is cli.Cli
Signature is cli.Cli { reviewer as "--by NAME" }

const exit_refused: u8 = 1
const exit_mistake: u8 = 2
const exit_failed: u8 = 3
const exit_busy: u8 = 4

// Every lock has been released when this returns, so a slow reader of the output holds nobody up.
fn run(options: Options) -> Report {
  folder = options.registry?.path() else "giraffes"
  if options.command is :init { registry.create(folder) }
  shared_records = registry.open(folder, options.wait else forever)
  match options.command {
    :init => Report { text: "The registry is ready.\n" }
    :add(id, seen) => {
      sighting = Sighting { date: seen.date, place: seen.place, note: seen.note }
      report.addition(id, shared_records.add(id, sighting))
    }
    :correct(id, details) => {
      correction = Correction { date: details.date, place: details.place, note: details.note }
      (was, now) = shared_records.correct(id, correction)
      report.correction(id, was, now)
    }
    :same(first, second, signature) => {
      (outcome, animals) = shared_records.merge(first, second, signature.reviewer, signature.note)
      report.merge(animals, first, second, outcome)
    }
    :different(first, second, signature) => {
      (outcome, animals) =
        shared_records.declare_different(first, second, signature.reviewer, signature.note)
      report.difference(animals, first, second, outcome)
    }
    :retract(first, second, signature) => {
      (outcome, animals) = shared_records.retract(first, second, signature.reviewer, signature.note)
      report.retraction(animals, first, second, outcome)
    }
    :count => report.head_count(shared_records.whole_herd())
    :history(some(id)) => Report { text: report.histories(shared_records.herd_of(id, id)) }
    :history(none) => Report { text: report.histories(shared_records.whole_herd()) }
    :why(first, second) => Report {
      text: report.relation(shared_records.herd_of(first, second), first, second),
    }
    :judgments(id) => {
      (animal, records) = shared_records.animal_and_all_records(id)
      Report { text: report.judgments(animal, id, records) }
    }
  }
}

fn complain(exit_code: u8, message: Str) -> u8 {
  io.report(exit_code, "giraffe: {system.unquoted_line(message)}")
}

fn main() -> u8 {
  options = cli.read<Options>("giraffe") catch e { return cli.report(e) }
  answer = run(options) catch e {
    return match e {
      NoRegistry(missing) =>
        complain(exit_mistake, "there's no registry in {missing.folder}. To make one, run init")
      NoSuchRecord(unknown) => complain(exit_mistake, "there's no record {unknown.id}")
      Damage(damage) =>
        complain(exit_failed, "the registry is damaged: record {damage.id} {damage.problem}")
      io.Error(failure) if failure.reason is :busy =>
        complain(exit_busy, "gave up waiting for another command to release {failure.path}")
      io.Error(failure) => complain(exit_failed, failure.unquoted())
    }
  }

  io.with_stdout(add => add(answer.text)) catch e {
    return complain(exit_failed, "the output is incomplete: {e}")
  }

  if answer.is_refusal { exit_refused } else { 0 }
}
