// The head count and the histories.
part of herd

pub fn Herd.head_count(self) -> Int {
  // One giraffe for each current record.
  claim every names: List<Id> {
    if @is_roll_call(names) { result == names.size }
  }

  prove every names: List<Id> {
    if @is_roll_call(names) {
      names.size == @records.entry_list().count(entry => entry.value.link is none)
    }
  } by {
    counts_current_records(self, names)
  }

  @records.count((_, record) => record.link is none)
}

// The names are the records that the identifiers lead to, once each.
pub spec fn Herd.is_roll_call(self, names: [Id]) -> Bool {
  names.all_distinct(name => name)
    and (every _, end in @current { names.has(end) })
    and every name in names { @current.get(name) == name }
}

proof fn counts_current_records(herd: Herd, names: [Id]) {
  require herd.is_roll_call(names)
  claim names.size == herd.records.entry_list().count(entry => entry.value.link is none)

  unlinked = herd.records.entry_list().filter(entry => entry.value.link is none)
  pigeonhole(unlinked, entry => entry.key, names)
  keys = unlinked.map(entry => entry.key)
  prove every name in names {
    any entry in herd.records.entry_list() { entry.key == name and entry.value.link is none }
  }

  pigeonhole(names, name => name, keys)
}

// The identifier that answers give to a record's animal, which is that of its earliest sighting.
pub fn Herd.name_of(self, id: Id) -> Id {
  require @records.has(id)
  claim @records.has(result) and @are_one(result, id)
  claim every other, record in @records {
    not (@are_one(other, id) and record.is_seen_before(@records[result]))
  }

  end = @current[id]
  var name = copy id
  for other, record in @records {
    if @current[other] == end and record.is_seen_before(@records[name]) { name = other }
  }

  name
}

// Returns each animal's records, earliest first, so the one that names it leads. The animals are in
// the order of those.
pub fn Herd.histories(self) -> List<List<Record>> {
  // Each sighting is there once, under its own animal, and each animal is there once.
  claim every animal in result { @is_history(animal) }
  claim @is_roll_call(result.map(animal => @current[animal[0].id]))

  records = @by_date()
  groups = records.group_by(record => copy @current[record.id])
  prove every end, group in groups { @is_history(group) and @current[group[0].id] == end } by {
    group_is_history(self, records, end, group)
  }

  prove every _, end in @current { groups.has(end) }
  prove groups.values().map(animal => @current[animal[0].id]) == groups.keys()
  groups.values()
}

// These are all the records of the first one's animal and no others, once each, earliest first.
pub spec fn Herd.is_history(self, animal: [Record]) -> Bool {
  animal.size > 0
    and is_in_order(animal)
    and (every record in animal { @holds(record) and @are_one(record.id, animal[0].id) })
    and every id, _ in @current {
      not @are_one(id, animal[0].id) or any record in animal { record.id == id }
    }
}

spec fn is_in_order(records: [Record]) -> Bool {
  every j in 0..records.size {
    every i in 0..j { records[i].is_seen_before(records[j]) }
  }
}

// These are all the herd's records and no others, once each, earliest first.
spec fn Herd.is_by_date(self, records: [Record]) -> Bool {
  is_in_order(records)
    and (every record in records { @holds(record) })
    and every id, _ in @records {
      any record in records { record.id == id }
    }
}

fn Herd.by_date(self) -> List<Record> {
  claim @is_by_date(result)

  var records = @records.values()
  records.sort_by(record => (record.sighting.date, record.id[..]))
  records
}

proof fn group_is_history(herd: Herd, records: [Record], end: Id, group: [Record]) {
  require herd.is_by_date(records), group.size > 0
  require identical(group, records.filter(record => herd.current.get(record.id) == end))
  claim herd.is_history(group) and herd.current[group[0].id] == end

  prove is_in_order(group)
}
