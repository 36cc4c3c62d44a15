// Why a command need only read two animals. Here `whole` is every record in the registry, and
// `ends` are the current records of the animals that were read. None of this runs.
part of herd

pub spec fn Herd.leads_to(self, id: Id, ends: [Id]) -> Bool {
  @current.get(id) is some(end) and ends.has(end)
}

// This has all the records that lead to one of `ends`, just as they are, and no others.
pub spec fn Herd.is_part_of(self, whole: Herd, ends: [Id]) -> Bool {
  (every id, record in @records { whole.holds(record) and whole.leads_to(id, ends) })
    and every id, _ in whole.records { @records.has(id) or not whole.leads_to(id, ends) }
}

pub spec fn has_id(records: [Record], id: Id) -> Bool {
  any record in records { record.id == id }
}

pub spec fn Herd.forwards(self, id: Id, to: Id) -> Bool {
  @records.get(id) is some(record) and record.link is some(link) and link.to == to
}

// The number of records that are earlier than this one, which falls along each link.
spec fn rank(records: [MapEntry<Id, Record>], record: Record) -> Int {
  records.count(entry => entry.value.precedes(record))
}

proof fn rank_falls(records: [MapEntry<Id, Record>], earlier: Record, later: Record) {
  require earlier.precedes(later)
  claim rank(records, earlier) <= rank(records, later)
  claim if any entry in records { identical(entry.value, earlier) } {
    rank(records, earlier) < rank(records, later)
  }

  if records.size > 0 { rank_falls(records[..records.size - 1], earlier, later) }
}

// A search that starts from `ends`, and takes each listed record that really forwards, finds all.
pub proof fn search_finds(whole: Herd, ends: [Id], found: [Record], id: Id) {
  require every end in ends { has_id(found, end) }
  require every record in found { whole.holds(record) }
  require every record in found {
    every listed in record.absorbed {
      has_id(found, listed) or not whole.forwards(listed, record.id)
    }
  }

  require whole.leads_to(id, ends)
  claim has_id(found, id)
  decreases rank(whole.records.entry_list(), whole.records[id])

  if whole.records[id].link is some(link) {
    // A link leads to an earlier record, which is why this ends.
    rank_falls(whole.records.entry_list(), whole.records[link.to], whole.records[id])
    search_finds(whole, ends, found, link.to)
  }
}

proof fn part_leads_alike(animals: Herd, whole: Herd, ends: [Id], id: Id) {
  require animals.is_part_of(whole, ends), animals.records.has(id)
  claim animals.current.get(id) == whole.current.get(id)
  decreases rank(animals.records.entry_list(), animals.records[id])

  if animals.records[id].link is some(link) {
    // Here too, it ends because a link leads to an earlier record.
    rank_falls(animals.records.entry_list(), animals.records[link.to], animals.records[id])
    part_leads_alike(animals, whole, ends, link.to)
  }
}

// Whole animals say of their records just what the whole registry would.
pub proof fn part_decides_alike(animals: Herd, whole: Herd, ends: [Id], first: Id, second: Id) {
  require animals.is_part_of(whole, ends), animals.records.has(first), animals.records.has(second)
  claim animals.are_one(first, second) == whole.are_one(first, second)
  claim animals.stand_apart(first, second) == whole.stand_apart(first, second)

  prove every id, _ in animals.records { animals.current.get(id) == whole.current.get(id) } by {
    part_leads_alike(animals, whole, ends, id)
  }
}
