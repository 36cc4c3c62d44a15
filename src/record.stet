// A record, as it's saved in its file. It holds the sighting that opened it, which never moves or
// changes. An animal is a current record together with all the records that forward to it.
import json { Json }
import time

// An identifier is also a file's name, so it has to leave room for a suffix within 255 bytes.
pub type Id = Text
  where is_id(it),
    "has to be 1 to 200 letters, digits, dots, dashes or underscores, led by a letter or a digit"

pub type Name = Text where not it.is_blank(), "can't be blank"

pub data Sighting { date: time.Date, place: Name, note: Text = "" }

// Who made a judgment, when and why.
pub data Review { reviewer: Name, at: Moment, note: Text = "" }

// A forwarding link. `first` and `second` are the records that the reviewer compared, which may
// have been retired long before.
pub data Link { to: Id, first: Id, second: Id, review: Review }

pub data Record {
  id: Id,
  sighting: Sighting,
  // A record is current until it has a link.
  link: Link? = none,
  // The records that may forward to this one. A merge lists one here before it writes the link, so
  // after a crash an entry may name a record that doesn't.
  absorbed: Set<Id> = Set(),
  // The records that a reviewer declared different from this one. Only one of the pair says so.
  differences: Map<Id, Review> = Map(),
  // The records that may hold a difference from this one, so that it can be found from either end.
  // As with `absorbed`, the entry is saved first, and a crash may leave it with nothing behind it.
  opposed_by: Set<Id> = Set(),
}

pub Record is Json { is_saved = true }

fn is_id(text: Str) -> Bool {
  first = text.get(0) else return false
  text.size <= 200
    and (first.is_letter() or first.is_digit())
    and text.bytes.all(byte => byte.is_letter() or byte.is_digit() or byte is '.' | '-' | '_')
}

// Records are ordered by the date of their sighting, and then by identifier. A link always leads to
// an earlier record, which is why links can't loop.
pub fn Record.precedes(self, other: Record) -> Bool {
  claim if @sighting.date < other.sighting.date { result }
  claim if other.sighting.date < @sighting.date { not result }

  if @sighting.date == other.sighting.date {
    @id < other.id
  } else {
    @sighting.date < other.sighting.date
  }
}

// This still has the sighting, the judgments and the entries that the record had before.
pub spec fn Record.keeps(self, was: Record) -> Bool {
  opaque

  @id == was.id
    and @sighting == was.sighting
    and (was.link is none or @link == was.link)
    and (every other, review in was.differences { @differences.get(other) == review })
    and (every other in was.absorbed { @absorbed.has(other) })
    and every other in was.opposed_by { @opposed_by.has(other) }
}

// This record's file shows that the other one was added, since no command names an unknown record.
pub spec fn Record.names(self, other: Id) -> Bool {
  @absorbed.has(other)
    or @differences.has(other)
    or @opposed_by.has(other)
    or (@link is some(link) and (link.to == other or link.first == other or link.second == other))
}

pub fn Record.named(self) -> List<Id> {
  claim every other: Id { result.has(other) == @names(other) }

  var ids = @absorbed.keys() + @differences.keys() + @opposed_by.keys()
  if @link is some(link) { ids.append([link.to, link.first, link.second]) }
  ids
}

expect Id.of("DSC_0412.b-2") is not none
expect Id.of(each("", ".hidden", "-x", "a/b", "a b", "é", "x".repeat(201))) is none
