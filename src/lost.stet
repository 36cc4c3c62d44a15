// Tells a lost record from an identifier that was never added.
//
// A record is lost if its file is gone and another record names it. It takes a read of every record
// to find that out, so that's only done if the identifier has left a trace, such as its lock file.
// A trace alone isn't enough, since an `add` that was killed leaves one too.
part of registry

// Reads a record that a reviewer asked for. Returns none if it's unknown, and fails if it's lost.
fn Registry.read_unless_unknown(self, id: Id) -> Record? {
  @read_if_present(id) else @fail_if_lost(id, has_trace: locks.has_file(@folder, id))
}

// Decides why a record's file wasn't there. Returns none if the identifier is unknown, or the
// record if it has been added and judged since the caller looked.
fn Registry.fail_if_lost(self, id: Id, has_trace: Bool) -> Record? {
  if not (has_trace and @is_named(id)) { return none }
  @read_if_present(id) else fail missing(id)
}

// This may read every record. They needn't be locked, as none names a record before it's saved.
fn Registry.is_named(self, id: Id) -> Bool {
  // A listing may miss a file that's being replaced just then, so this takes two.
  @listed_ids().union(@listed_ids()).any(other => @read_required(other).named().has(id))
}

// A command that has read every record needs no trace to see that one is lost.
fn check_none_missing(herd: Herd) {
  claim succeeds == has_all_named(herd)

  for _, record in herd.records {
    for id in record.named() {
      if not herd.records.has(id) { fail missing(id) }
    }
  }
}

fn missing(id: Id) -> Damage { Damage { id, problem: "is missing" } }
