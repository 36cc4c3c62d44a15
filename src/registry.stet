// The folder that reviewers share, and the locks that let them work in it at once.
//
//     records/ID.json   one record, which is only ever replaced whole
//     locks/ID          an empty file, whose flock guards the animal while ID is its current record
//
// Locks are always taken in this order, so nobody deadlocks: the folder locks/, the folder
// records/, and then records by identifier. The kernel releases those of a process that dies.
import io
import json
import ./herd { Damage, Herd }
import ./record { Id, Record, Sighting }

// `wait` is how long to wait for any one lock.
pub type Registry { folder: Path, wait: Duration }

pub data NoRegistry { folder: Text }

// Leaves a registry that's already there as it is.
pub fn create(folder: Path) {
  io.make_folders("{folder}/locks")
  io.make_folders("{folder}/records")
}

pub fn open(folder: Path, wait: Duration) -> Registry {
  if not (io.exists("{folder}/locks") and io.exists("{folder}/records")) {
    fail NoRegistry { folder: folder.display() }
  }

  Registry { folder, wait }
}

pub type Addition = added | already_added | taken(by: Sighting)

// Opens a record for a sighting. Adding the same one again changes nothing.
pub fn Registry.add(self, id: Id, sighting: Sighting) -> Addition {
  _records = @lock_records(shared: true)
  _record = @lock_record(id)
  if @find(id) is some(record) {
    @settle()
    return if record.sighting == sighting { :already_added } else { :taken(record.sighting) }
  }

  @save(Record { id, sighting })
  :added
}

// Reads every record as it is at one moment, while other commands wait.
pub fn Registry.whole_herd(self) -> Herd {
  _records = @lock_records(shared: false)
  var found = List<Record>()
  for name in io.list_names("{@folder}/records") {
    // This skips what an interrupted save or an editor has left behind.
    if name.starts_with(".") { continue }
    stem = name.strip_suffix(".json") else continue
    id = Id.of(stem) else fail io.error("{@folder}/records/{name}", :invalid)
    found.push(@find(id) else fail Damage { id, problem: "disappeared while it was being read" })
  }

  Herd.of(found)
}

// Commands about one or two animals share this lock, and one that reads them all holds it alone.
fn Registry.lock_records(self, shared: Bool) -> io.Lock {
  // Everyone passes through this turnstile. A head count stands in it while it waits, so a steady
  // stream of overlapping merges can't keep it out.
  _turnstile = io.lock("{@folder}/locks/", @wait)
  io.lock("{@folder}/records/", @wait, shared: shared)
}

// The lock lasts until the file is dropped. `io.lock` would make a file that only this user could
// open, and the record's own file won't do, since each save replaces it.
fn Registry.lock_record(self, id: Id) -> io.File {
  file = io.open_to_write("{@folder}/locks/{id}", durable: false)
  file.lock(@wait)
  file
}

// A command that was killed may have left a save that can be read, but that a power cut would undo.
// This makes it durable, before anything is built on it or reported as done.
fn Registry.settle(self) { io.sync("{@folder}/records") }

fn Registry.find(self, id: Id) -> Record? {
  saved = io.read(@path_of(id)) catch io.Error { reason: :missing, .. } { return none }
  record = json.decode_saved<Record>(saved) catch e {
    fail Damage { id, problem: "can't be read: {e}" }
  }

  if record.id != id {
    fail Damage { id, problem: "has the contents of record {record.id}" }
  }

  record
}

fn Registry.save(self, record: Record) { io.save(@path_of(record.id), json.encode(record) + "\n") }

fn Registry.path_of(self, id: Id) -> Path { "{@folder}/records/{id}.json" }
