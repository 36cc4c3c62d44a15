// Records for the tests to share.
import time
import ./record { Id, Record, Review, Sighting }

pub fn review() -> Review { Review { reviewer: "Ndapewa", at: Moment.epoch() } }

// A current record, whose sighting was on this day of January.
pub fn seen(id: Id, day: Int) -> Record {
  date = time.Date.of(2027, 1, day) else panic("that day isn't in January")
  Record { id, sighting: Sighting { date, place: "Hoanib" } }
}
