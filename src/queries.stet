// The reads behind the commands that change nothing.
part of registry

// Reads the animals of two records as they are at one moment.
pub fn Registry.herd_of(self, first: Id, second: Id) -> Herd { @take_turn(first, second).herd }

// Reads a record's animal, and every record that may hold a judgment about it. That's all of them,
// since the first release didn't list a difference in its second record. Other animals needn't be
// locked, since only our lock's holder can change what they say about ours.
pub fn Registry.animal_and_all_records(self, id: Id) -> (Herd, List<Record>) {
  turn = @take_turn(id, id)
  var others = @listed_ids()

  // A listing may miss a file that's being replaced, so this doesn't rely on it for the rest.
  for _, record in turn.herd.records {
    others.add_all(record.opposed_by.union(record.retracted_in))
  }

  others.retain(other => not turn.herd.records.has(other))
  records = turn.herd.records.values() + others.map(other => @read_required(other))
  (turn.herd, records)
}

// Reads every record as it is at one moment, while other commands wait.
pub fn Registry.whole_herd(self) -> Herd {
  claim if succeeds {
    every Registry.read_required returned record { result.holds(record) }
  }

  // No record's file is passed over.
  claim if succeeds {
    any io.list_names returned names {
      every name in names {
        not is_record_file(name) or any id, _ in result.records { name == "{id}.json" }
      }
    }
  }

  // Nor is a record whose file is gone, if any other still names it.
  claim if succeeds { has_all_named(result) }

  _lock = locks.on_everything(@folder, @wait)
  @settle()
  var found = List<Record>()
  names = @file_names()
  for at, name in names {
    invariant every Registry.read_required returned record {
      any other in found { identical(other, record) }
    }

    invariant every done in names[..at] {
      not is_record_file(done) or any record in found { done == "{record.id}.json" }
    }

    match kind_of_file(name) {
      :record(id) => found.push(@read_required(id))
      // It may be a sighting's only file, which the answer would then leave out.
      :misnamed(stem) => fail Damage {
        id: stem,
        problem: "has a file whose name isn't an identifier",
      }
      :leftover => {}
    }
  }

  herd = Herd.of(found)
  check_none_missing(herd)
  chain.check_links_are_explained(herd)
  herd
}
