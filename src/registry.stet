// The folder that reviewers share. This makes and opens it, and the parts read and save in it.
//
//     records/ID.json   one record, which is only ever replaced whole
//     locks/ID          an empty file, whose flock guards the animal while ID is its current record
//
// A lock file with no record was left by an `add` that didn't finish, or by a record that's lost.
import io
import json
import ./chain
import ./herd {
  Damage, DifferenceOutcome, Herd, MergeOutcome, has_id, means_same_chains, search_finds,
}
import ./locks { Locks }
import ./plan
import ./record { Correction, Id, Judgment, Match, Name, Record, Retraction, Review, Sighting }

part changes, queries, turn, lost, record_files, save_rules, read_rules

// `wait` is how long to wait for any one lock.
pub type Registry { folder: Path, wait: Duration }

pub data NoRegistry { folder: Text }
pub data NoSuchRecord { id: Id }

// Leaves a registry that's already there as it is.
pub fn create(folder: Path) {
  io.make_folders("{folder}/locks")
  io.make_folders("{folder}/records")
}

pub fn open(folder: Path, wait: Duration) -> Registry {
  claim never uses files except [files.read, io.sync]

  if not (io.exists("{folder}/locks") and io.exists("{folder}/records")) {
    fail NoRegistry { folder: folder.display() }
  }

  // An init that was killed may have left folders that a power cut would undo, with all in them.
  io.sync(folder)
  Registry { folder, wait }
}
