// The terms in which main and the commands claim what may be saved, and when. None of this runs.
part of registry

// The record was found to be missing while its lock was held, and that lock still is.
pub spec fn is_new_under(held: Locks, record: Record) -> Bool {
  held.ids.has(record.id)
    and any Registry.read_if_present_under(_, read_under, id) returned none {
      identical(read_under, held) and id == record.id
    }
}

// The record was read with its animal while these locks were held, and they still are. It keeps all
// that it had then.
pub spec fn is_update_under(held: Locks, record: Record) -> Bool {
  any Registry.read_animals(_, read_under) returned some(herd) {
    identical(read_under, held) and herd.records.get(record.id) is some(was) and record.keeps(was)
  }
}

// The record's animal was read while these locks were held, and they still are. Since then, moves
// have changed no answer, and the record is as they left it or as the retraction after them did.
pub spec fn is_retraction_under(held: Locks, record: Record) -> Bool {
  any Registry.read_animals(_, read_under) returned some(was) {
    identical(read_under, held)
      and ((any Herd.rearrange(herd, _) returned _ { herd.means_same(was) and herd.holds(record) })
        or any Herd.with_retraction(herd, _, _, _) returned now {
          herd.means_same(was) and now.holds(record)
        })
  }
}

pub spec fn loses_only_judgments(record: Record) -> Bool {
  any Registry.read_animals returned some(herd) {
    herd.records.get(record.id) is some(was) and record.keeps_all_but_judgments(was)
  }
}

// The record was read with its animal while these locks were held, and they still are. Only its
// sighting's details have changed since.
pub spec fn is_correction_under(held: Locks, record: Record) -> Bool {
  any Registry.read_animals(_, read_under) returned some(herd) {
    identical(read_under, held)
      and herd.records.get(record.id) is some(was)
      and record.keeps_all_but_details(was)
  }
}

// When their animals were read under these locks, this judgment of the two records would have been
// neither a contradiction nor a repeat.
spec fn is_new_judgment_under(held: Locks, first: Id, second: Id, is_same: Bool) -> Bool {
  any Registry.read_animals(_, read_under) returned some(herd) {
    identical(read_under, held)
      and herd.records.has(first)
      and herd.records.has(second)
      and first != second
      and if herd.are_one(first, second) {
        is_same and not herd.are_compared(first, second)
      } else if herd.stand_apart(first, second) {
        not is_same and not herd.are_compared(first, second)
      } else {
        true
      }
  }
}

// The record's link is the one that it had when it was read.
spec fn has_old_link(record: Record) -> Bool {
  any Registry.read_animals returned some(herd) {
    herd.records.get(record.id) is some(was) and was.link == record.link
  }
}

// The review is this reviewer's, and has a time that this command read from the clock.
spec fn is_signed(review: Review, reviewer: Name, note: Str) -> Bool {
  any Clock.now returned at { review == Review { reviewer, at, note } }
}
