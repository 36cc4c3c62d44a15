// The locks that let reviewers work in one registry at once.
//
// They're always taken in this order, so nobody deadlocks: the folder locks/, the folder records/,
// and then records by identifier. The kernel releases those of a process that dies.
//
// Someone may delete a lock's file while a command holds it, and a new file would be a second lock.
// So it's only made again by a command that holds records/ alone, when nobody can have the old one.
import io
import ./record { Id }

// The locks of some records. This can't be copied, and other modules can neither make one nor take
// one apart. So code that has the same value at two moments has held every lock in between.
pub type Locks {
  pub readonly folder: Path,
  pub readonly ids: List<Id>,
  folder_lock: io.Lock,
  files: List<io.File>,
}
  claim @files.size == @ids.size
  claim every i, id in @ids {
    @files.get(i) is some(file) and file.name == path_of(@folder, id).display()
  }

// Keeps out other commands about these records, and those that read the whole registry.
pub fn on_records(folder: Path, ids: [Id], wait: Duration) -> Locks {
  proved require is_in_order(ids)
  claim never uses io.File.unlock
  claim if succeeds { result.folder == folder and result.ids == ids }
  claim if succeeds {
    every file in result.files { is_locked(file) }
  }

  lock_in_order(folder, ids, wait, is_alone: false) catch io.Error { reason: :missing, .. } {
    lock_in_order(folder, ids, wait, is_alone: true)
  }
}

// Fails if a lock's file is missing, unless it's to wait until it has the registry to itself.
fn lock_in_order(folder: Path, ids: [Id], wait: Duration, is_alone: Bool) -> Locks {
  proved require is_in_order(ids)
  claim if succeeds { result.folder == folder and result.ids == ids }
  claim if succeeds {
    every file in result.files { is_locked(file) }
  }

  claim before io.File.lock(_, _, shared) { not shared }
  claim before lock_record(_, id, _, _) {
    lock_folder returned _ and every lock_record(_, earlier, _, _) returned _ { earlier < id }
  }

  claim before io.open_to_write(_, create, _) {
    not create or lock_folder(shared: false) returned _
  }

  folder_lock = lock_folder(folder, wait, shared: not is_alone)
  var files = List<io.File>()
  for at, id in ids {
    invariant files.size == at
    invariant every i in 0..at { files[i].name == path_of(folder, ids[i]).display() }
    invariant every lock_record(_, earlier, _, _) returned _ {
      every j in at..ids.size { earlier < ids[j] }
    }

    files.push(lock_record(folder, id, wait, create: is_alone))
  }

  Locks { folder, ids, folder_lock, files }
}

pub spec fn is_in_order(ids: [Id]) -> Bool {
  every j in 0..ids.size {
    every i in 0..j { ids[i] < ids[j] }
  }
}

spec fn is_locked(file: io.File) -> Bool {
  any io.File.lock(locked, _, _) returned _ { identical(locked, file) }
}

// Keeps out every other command.
pub fn on_everything(folder: Path, wait: Duration) -> io.Lock {
  lock_folder(folder, wait, shared: false)
}

// Commands about one or two animals share this lock, and one that reads them all holds it alone.
fn lock_folder(folder: Path, wait: Duration, shared: Bool) -> io.Lock {
  _turnstile = enter_turnstile(folder, wait)
  io.lock("{folder}/records/", wait, shared: shared)
}

// Everyone passes through this, one at a time. A head count stands in it while it waits, so a
// steady stream of overlapping merges can't keep it out.
pub type Turnstile { folder: Path, lock: io.Lock }

pub fn enter_turnstile(folder: Path, wait: Duration) -> Turnstile {
  Turnstile { folder, lock: io.lock("{folder}/locks/", wait) }
}

// Call this before `on_records`, which enters the turnstile itself.
pub fn Turnstile.leave(take self) {}

// Makes the lock file of a new record, without waiting for other animals. The caller has to have
// found the record missing since it entered.
//
// Any command but `add` sees a record before it passes the turnstile to lock it. So if the record
// is missing while we stand here, only another `add` can hold a deleted file of this name.
pub fn Turnstile.make_lock_file(self, id: Id) {
  _ = io.open_to_write(path_of(@folder, id), durable: false)
}

// The lock lasts until the file is dropped. `io.lock` would make a file that only this user could
// open, and the record's own file won't do, since each save replaces it.
fn lock_record(folder: Path, id: Id, wait: Duration, create: Bool) -> io.File {
  file = io.open_to_write(path_of(folder, id), create, durable: false)
  file.lock(wait)
  file
}

pub fn has_file(folder: Path, id: Id) -> Bool { io.exists(path_of(folder, id)) }

pub fn path_of(folder: Path, id: Id) -> Path { "{folder}/locks/{id}" }
