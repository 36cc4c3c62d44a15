// Reading, listing and saving the files in records/.
part of registry

fn Registry.read_if_present(self, id: Id) -> Record? {
  // A file that can't be read is never taken for one that isn't there.
  claim if succeeds and result is none {
    any io.read(path, _) failed io.Error { reason: :missing, .. } { path == @path_of(id) }
  }

  saved = io.read(@path_of(id)) catch io.Error { reason: :missing, .. } { return none }
  record = json.decode_saved<Record>(saved) catch e {
    fail Damage { id, problem: "can't be read: {e}" }
  }

  if record.id != id {
    fail Damage { id, problem: "has the contents of record {record.id}" }
  }

  record
}

// A record that this doesn't find stays missing while the lock is held, unless that's deleted.
fn Registry.read_if_present_under(self, held: Locks, id: Id) -> Record? {
  proved require held.ids.has(id)
  claim if succeeds and result is none { Registry.read_if_present(id: id) returned none }

  @read_if_present(id)
}

// Reads a record that's known to have existed. No command removes one.
fn Registry.read_required(self, id: Id) -> Record {
  claim if succeeds { result.id == id }

  @read_if_present(id) else fail missing(id)
}

fn Registry.has_file(self, id: Id) -> Bool { io.exists(@path_of(id)) }

// What a file in records/ is, going by its name.
type FileKind =
  | record(Id)
  | misnamed(stem: Text)  // It looks like a record's file, but no identifier has that name.
  | leftover              // An interrupted save or an editor may have left it behind.

fn kind_of_file(name: Str) -> FileKind {
  if name.starts_with(".") { return :leftover }
  stem = name.strip_suffix(".json") else return :leftover
  id = Id.of(stem) else return :misnamed(stem)
  :record(id)
}

expect kind_of_file("G17.json") == :record("G17")
expect kind_of_file("G17 (copy).json") == :misnamed("G17 (copy)")
expect kind_of_file(each("G17.json~", ".G17.json", ".json")) == :leftover

fn Registry.file_names(self) -> List<Text> { io.list_names("{@folder}/records") }

// This is for commands about particular records, so it passes over a misnamed file, which no
// identifier can lead to. Only `whole_herd` reports one, since it vouches for every sighting.
fn Registry.listed_ids(self) -> Set<Id> {
  var ids = Set<Id>()
  for name in @file_names() {
    if kind_of_file(name) is :record(id) { ids.add(id) }
  }

  ids
}

// This borrows the locks, so that they can't be dropped before the save is done.
fn Registry.save(self, held: Locks, record: Record) {
  proved require held.folder == @folder
  claim if succeeds { io.save returned _ }
  claim before io.save(path, contents, durable) {
    path == @path_of(record.id) and contents == (json.encode(record) + "\n").bytes and durable
  }

  began = Clock.monotonic()
  loop {
    io.save(@path_of(record.id), json.encode(record) + "\n") catch io.Error { reason: :busy, .. } {
      // An `add` whose lock file was deleted has yet to find that the record is there.
      if Clock.monotonic() - began >= @wait { fail @busy(record.id) }
      _ = Timer.sleep(5ms)  // `tasks.sleep` would bring in the whole runtime for tasks.
      continue
    }

    return
  }
}

// Returns false if another `add` saved the record first, as one can if its lock's file is deleted.
fn Registry.save_new(self, held: Locks, record: Record) -> Bool {
  proved require held.folder == @folder
  claim if succeeds { result == (io.save_new returned _) }
  claim never uses files except [io.save_new]
  claim before io.save_new(path, contents, _) {
    path == @path_of(record.id) and contents == (json.encode(record) + "\n").bytes
  }

  io.save_new(@path_of(record.id), json.encode(record) + "\n", @wait) catch e {
    if e.reason is :exists { return false }
    fail if e.reason is :busy { @busy(record.id) } else { e }
  }

  true
}

// People delete the file that they're told is busy, so that mustn't be the record's.
fn Registry.busy(self, id: Id) -> io.Error { io.error(locks.path_of(@folder, id), :busy) }

// A command that was killed may have left a save that can be read, but that a power cut would undo.
// This makes it durable, before anything is built on it or shown.
fn Registry.settle(self) {
  claim never uses files except [io.sync]

  io.sync("{@folder}/records")
}

fn Registry.path_of(self, id: Id) -> Path { "{@folder}/records/{id}.json" }
