// How a command locks one or two animals, and reads them whole.
part of registry

// One or two animals, which no other command can change until this is dropped.
type Turn { herd: Herd, held: Locks }

// Locks and reads the animals of two records, and fails if their judgments don't join them.
fn Registry.take_turn(self, first: Id, second: Id) -> Turn {
  claim if succeeds { result.held.folder == @folder }

  turn = @take_unchecked_turn(first, second)
  chain.check_links_are_explained(turn.herd)
  turn
}

// Only a merge takes its turn this way, since it may mend what `take_turn` would report.
fn Registry.take_unchecked_turn(self, first: Id, second: Id) -> Turn {
  claim if succeeds { result.held.folder == @folder }

  // The wrong locks are dropped before the next try, since the right ones may come earlier in the
  // order. Each time around, some other command has finished, so together they never stall.
  loop {
    held = locks.on_records(@folder, @ids_to_lock(first, second), @wait)
    if @read_if_locks_fit(held, first, second) is some(herd) { return Turn { herd, held } }
  }
}

// The records that two identifiers led to a moment ago, in the order that they have to be locked.
fn Registry.ids_to_lock(self, first: Id, second: Id) -> List<Id> {
  claim if succeeds { locks.is_in_order(result) }

  // Both are read first, so that an unknown one doesn't hide that the other is lost.
  (one, other) = (@read_unless_unknown(first), @read_unless_unknown(second))
  var ids: List<Id> = [
    @follow_links(one else fail NoSuchRecord { id: first }),
    @follow_links(other else fail NoSuchRecord { id: second }),
  ]
  ids.sort()
  ids.dedup()
  ids
}

// Reads the locked animals. Returns none if they changed while we waited for the locks, so that
// they're no longer just the animals of these two records.
fn Registry.read_if_locks_fit(self, held: Locks, first: Id, second: Id) -> Herd? {
  // A backup was restored that doesn't have a locked record.
  if not held.ids.all(id => @has_file(id)) { return none }

  // A locked record was merged into another.
  herd = try @read_animals(held)

  // One of the two was split off, unless it's damage that left it out of the herd.
  for id in [first, second] {
    if not herd.records.has(id) { @check_has_left(held, id) }
  }

  ends = [try herd.current.get(first), try herd.current.get(second)]

  // Both are now in one of the locked animals. The other has nothing to do with this command, and
  // mustn't show in its answer.
  if not held.ids.all(id => ends.has(id)) { return none }
  herd
}

// A record that wasn't found among the locked animals can't still lead to one of them.
fn Registry.check_has_left(self, held: Locks, id: Id) {
  if held.ids.has(@follow_links(@read_required(id))) {
    fail Damage { id, problem: "leads to a record that doesn't list it" }
  }
}

// Reads the animals of the locked records, or returns none if one of those is no longer current.
fn Registry.read_animals(self, held: Locks) -> Herd? {
  claim never uses files except [files.read, Registry.settle]
  claim every whole: Herd {
    if succeeds and result is some(herd) and reads_agree(whole, held.ids) {
      herd.is_part_of(whole, held.ids)
    }
  }

  currents = held.ids.map(id => @read_required(id))
  if currents.any(record => record.link is not none) { return none }

  @settle()
  prove every whole: Herd {
    if reads_agree(whole, held.ids) { are_members(whole, held.ids, currents) }
  }

  found = @with_absorbed(held, currents)
  prove every whole: Herd {
    if are_members(whole, held.ids, found) and is_searched(whole, found, []) {
      every id, _ in whole.records {
        if whole.leads_to(id, held.ids) { has_id(found, id) }
      }
    }
  } by {
    prove every id, _ in whole.records {
      if whole.leads_to(id, held.ids) { has_id(found, id) }
    } by {
      search_finds(whole, held.ids, found, id)
    }
  }

  Herd.of(found)
}

// Follows forwarding links to a record that was current a moment ago. This takes no lock, so a
// merge or a split may make that the wrong one. But it can't lead into a locked animal from
// outside.
fn Registry.follow_links(self, take record: Record) -> Id {
  while record.link is some(link) {
    target = @read_required(link.to)
    if not target.precedes(record) {
      fail Damage { id: record.id, problem: "forwards to {link.to}, which isn't an earlier record" }
    }

    record = target
  }

  record.id
}

// Adds every record that forwards to one of these, directly or not.
fn Registry.with_absorbed(self, held: Locks, currents: [Record]) -> List<Record> {
  claim every whole: Herd {
    if succeeds and reads_agree(whole, held.ids) and are_members(whole, held.ids, currents) {
      are_members(whole, held.ids, result) and is_searched(whole, result, [])
    }
  }

  claim if succeeds {
    every record in currents { has_id(result, record.id) }
  }

  var found = List<Record>(), waiting = copy currents
  while waiting.pop() is some(record) {
    invariant every first in currents { has_id(found, first.id) or has_id(waiting, first.id) }
    invariant every whole: Herd {
      if reads_agree(whole, held.ids) and are_members(whole, held.ids, currents) {
        are_members(whole, held.ids, found)
          and are_members(whole, held.ids, waiting)
          and is_searched(whole, found, waiting)
      }
    }

    waiting.append(@forwarding_to(held, record))
    found.push(record)
  }

  found
}

// Reads the records that forward straight to this one.
fn Registry.forwarding_to(self, held: Locks, record: Record) -> List<Record> {
  claim every whole: Herd {
    if succeeds and reads_agree(whole, held.ids) and whole.leads_to(record.id, held.ids) {
      are_members(whole, held.ids, result)
        and every id in record.absorbed { has_id(result, id) or not whole.forwards(id, record.id) }
    }
  }

  var found = List<Record>()
  for id in record.absorbed {
    invariant every whole: Herd {
      if reads_agree(whole, held.ids) and whole.leads_to(record.id, held.ids) {
        are_members(whole, held.ids, found) and every other in record.absorbed {
          _rest.has(other) or has_id(found, other) or not whole.forwards(other, record.id)
        }
      }
    }

    listed = @read_required(id)
    if listed.link is some(link) and link.to == record.id { found.push(listed) }
  }

  found
}
