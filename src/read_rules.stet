// The terms in which the reads claim to find every record that they should. None of this runs.
part of registry

// What the locks of `ends` are for: while they're held, those animals' records stay as they are in
// `whole`, and no record joins them. Other animals may change between any two reads.
spec fn reads_agree(whole: Herd, ends: [Id]) -> Bool {
  every Registry.read_required(_, id) returned record { agrees(whole, ends, id, record) }
}

spec fn agrees(whole: Herd, ends: [Id], id: Id, record: Record) -> Bool {
  if ends.has(id) or whole.leads_to(id, ends) {
    whole.holds(record)
  } else {
    not (record.link is some(link) and whole.leads_to(link.to, ends))
  }
}

spec fn are_members(whole: Herd, ends: [Id], records: [Record]) -> Bool {
  every record in records { whole.holds(record) and whole.leads_to(record.id, ends) }
}

// Whatever forwards to a record that's been found has been found too, or is waiting.
spec fn is_searched(whole: Herd, found: [Record], waiting: [Record]) -> Bool {
  every record in found {
    every id in record.absorbed {
      has_id(found, id) or has_id(waiting, id) or not whole.forwards(id, record.id)
    }
  }
}

spec fn is_record_file(name: Str) -> Bool { name.ends_with(".json") and not name.starts_with(".") }

spec fn has_all_named(herd: Herd) -> Bool {
  every _, record in herd.records {
    every other: Id { not record.names(other) or herd.records.has(other) }
  }
}
