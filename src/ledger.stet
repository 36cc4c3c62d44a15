// Lists the judgments about one animal, for a reviewer who is looking for a mistake.
import ./herd { Herd }
import ./record { Judgment, Record, Retraction, Review }

pub data Entry { judgment: Judgment, retracted_by: Review? }

spec fn is_in(record: Record, entry: Entry) -> Bool {
  if entry.retracted_by is some(review) {
    record.retractions.has(Retraction { judgment: entry.judgment, review })
  } else {
    record.holds(entry.judgment)
  }
}

// Returns the judgments in these records that name one of the animal's, oldest first.
pub fn about(animal: Herd, records: [Record]) -> List<Entry> {
  claim every entry: Entry {
    result.has(entry)
      == ((animal.records.has(entry.judgment.from) or animal.records.has(entry.judgment.to))
        and any record in records { is_in(record, entry) })
  }

  // A match may be in two records, and is listed once.
  claim every entry in result {
    entry.retracted_by is not none or result.count(other => other == entry) == 1
  }

  standing = Set.of(records.flat_map(record => record.judgments())).keys()
  retractions = records.flat_map(record => record.retractions)
  prove every judgment: Judgment {
    standing.has(judgment) == any record in records { record.holds(judgment) }
  }

  prove every past: Retraction {
    retractions.has(past) == any record in records { record.retractions.has(past) }
  }

  all = retractions.map(past => Entry { judgment: past.judgment, retracted_by: past.review })
    + standing.map(judgment => Entry { judgment, retracted_by: none })
  prove every entry: Entry {
    all.has(entry)
      == if entry.retracted_by is some(review) {
        retractions.has(Retraction { judgment: entry.judgment, review })
      } else {
        standing.has(entry.judgment)
      }
  }

  prove every entry: Entry {
    all.has(entry) == any record in records { is_in(record, entry) }
  }

  prove every entry: Entry {
    entry.retracted_by is not none or all.count(other => other == entry) <= 1
  }

  var entries = all.filter(entry => {
    animal.records.has(entry.judgment.from) or animal.records.has(entry.judgment.to)
  })

  entries.sort_by(
    entry => (entry.judgment.review.at, entry.judgment.from[..], entry.judgment.to[..])
  )
  entries
}
