// Lists the judgments about one animal, for a reviewer who is looking for a mistake.
import ./herd { Herd }
import ./record { Judgment, Record }

pub spec fn is_about(animal: Herd, judgment: Judgment) -> Bool {
  animal.records.has(judgment.from) or animal.records.has(judgment.to)
}

// Returns the judgments in these records that name one of the animal's, oldest first.
pub fn about(animal: Herd, records: [Record]) -> List<Judgment> {
  claim every judgment: Judgment {
    result.has(judgment)
      == (is_about(animal, judgment) and any record in records { record.holds(judgment) })
  }

  claim result.all_distinct(judgment => judgment)

  held = Set.of(records.flat_map(record => record.judgments()))
  var judgments = held.keys().filter(judgment => {
    animal.records.has(judgment.from) or animal.records.has(judgment.to)
  })

  judgments.sort_by(judgment => (judgment.review.at, judgment.from[..], judgment.to[..]))
  judgments
}
