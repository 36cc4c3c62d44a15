// The rules about records, with no files or locks. A Herd holds whole animals: every one in the
// registry for a head count, or just the two that a judgment is about.
import ./record { Id, Record }

pub type Herd {
  pub readonly records: Map<Id, Record>,
  // The current record that each identifier leads to.
  pub readonly current: Map<Id, Id>,
}
  claim links_are_sound(@records, @current)
  claim differences_are_kept(@records, @current)

// Every identifier leads to a record that has no link, and `current` agrees with each link on the
// way. A link leads to an earlier record, which lists it.
spec fn links_are_sound(records: Map<Id, Record>, current: Map<Id, Id>) -> Bool {
  (every id, end in current {
    records.has(id) and records.has(end) and records[end].link is none
  })
    and every id, record in records {
      record.id == id
        and current.has(id)
        and if record.link is some(link) {
          records.get(link.to) is some(target)
            and target.precedes(record)
            and target.absorbed.has(id)
            and current.get(link.to) == current.get(id)
        } else {
          current.get(id) == id
        }
    }
}

// Records that were declared different never lead to the same current record.
spec fn differences_are_kept(records: Map<Id, Record>, current: Map<Id, Id>) -> Bool {
  every id, record in records {
    every other, _ in record.differences { current.get(other) != current.get(id) }
  }
}

// Files that this program can't have left behind, even by crashing.
pub data Damage { id: Id, problem: Text }

// Checks records that were read from files, and follows their links.
pub fn Herd.of(take found: List<Record>) -> Herd {
  found.sort_by(record => (record.sighting.date, record.id[..]))
  var records = Map<Id, Record>(), current = Map<Id, Id>()
  for record in take found {
    invariant links_are_sound(records, current)

    admit(edit records, edit current, record)
  }

  check_differences(records, current)
  Herd { records, current }
}

// Adds a record, after all those that precede it.
fn admit(edit records: Map<Id, Record>, edit current: Map<Id, Id>, take record: Record) {
  proved require links_are_sound(records, current)
  claim links_are_sound(records, current)

  id = copy record.id
  if records.has(id) { fail Damage { id, problem: "was found twice" } }
  var end = copy id
  if record.link is some(link) {
    if not (records.get(link.to) is some(target) and target.precedes(record)) {
      fail Damage { id, problem: "forwards to {link.to}, which isn't an earlier record" }
    }

    if not records[link.to].absorbed.has(id) {
      fail Damage { id, problem: "forwards to {link.to}, which doesn't list it" }
    }

    end = current[link.to]
  }

  current[id] = end
  records[id] = record
}

fn check_differences(records: Map<Id, Record>, current: Map<Id, Id>) {
  claim succeeds == differences_are_kept(records, current)

  for id, record in records {
    for other, _ in record.differences {
      if current.get(other) == current.get(id) {
        fail Damage { id, problem: "is merged with {other}, which was declared different" }
      }
    }
  }
}

pub fn Herd.head_count(self) -> Int { @records.count((_, record) => record.link is none) }

// Following one or more links never comes back to where it began, and never changes which current
// record lies at the end.
pub proof fn links_never_loop(herd: Herd, path: [Id]) {
  require path.size >= 2
  require every id in path { herd.records.has(id) }
  require every i in 1..path.size {
    herd.records[path[i - 1]].link is some(link) and link.to == path[i]
  }

  claim path[path.size - 1] != path[0]
  claim herd.records[path[path.size - 1]].precedes(herd.records[path[0]])
  claim herd.current.get(path[path.size - 1]) == herd.current.get(path[0])

  if path.size > 2 { links_never_loop(herd, path[..path.size - 1]) }
}
