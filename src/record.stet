// A record, as it's saved in its file. It holds the sighting that opened it, which may be corrected
// but never moves. An animal is a current record together with all the records that forward to it.
import json { Json }
import time

// An identifier is also a file's name, so it has to leave room for a suffix within 255 bytes.
pub type Id = Text
  where is_id(it),
    "has to be 1 to 200 letters, digits, dots, dashes or underscores, led by a letter or a digit"

pub type Name = Text where not it.is_blank(), "can't be blank"

pub data Sighting { date: time.Date, place: Name, note: Text = "" }

// The details to change in a sighting. Those that are none stay as they are.
pub data Correction { date: time.Date? = none, place: Name? = none, note: Text? = none }

pub fn Sighting.corrected(self, correction: Correction) -> Sighting {
  Sighting {
    date: correction.date else @date,
    place: correction.place else @place,
    note: correction.note else @note,
  }
}

// Who made a judgment, when and why.
pub data Review { reviewer: Name, at: Moment, note: Text = "" }

// A judgment that two records are the same animal. They may have been retired long before.
pub data Match { first: Id, second: Id, review: Review }

// A judgment of either kind. The reviewer named `from` first, though a chain may turn it around.
pub data Judgment { from: Id, to: Id, is_same: Bool, review: Review }

pub fn Match.judgment(self) -> Judgment {
  Judgment { from: @first, to: @second, is_same: true, review: @review }
}

pub fn Judgment.turned(self) -> Judgment { Judgment { ..self, from: @to, to: @from } }

pub fn Judgment.compares(self, first: Id, second: Id) -> Bool {
  (@from == first and @to == second) or (@from == second and @to == first)
}

// A judgment that no longer stands, and who took it back.
pub data Retraction { judgment: Judgment, review: Review }

// A forwarding link. It's the matches that say why the two records are one animal.
pub data Link { to: Id }

pub data Record {
  id: Id,
  sighting: Sighting,
  // The date that the sighting was added with, if a correction has given it another.
  mistyped_date: time.Date? = none,
  // A record is current until it has a link.
  link: Link? = none,
  // The records that may forward to this one. A merge lists one here before it writes the link, so
  // after a crash an entry may name a record that doesn't.
  absorbed: Set<Id> = Set(),
  // Standing judgments about any records of this animal. A merge saves its match along with its
  // link. A retraction that was interrupted may have left a match in two records.
  matches: Set<Match> = Set(),
  // The records that a reviewer declared different from this one. Only one of the pair says so.
  differences: Map<Id, Review> = Map(),
  // The records that may hold a difference from this one, so that it can be found from either end.
  // As with `absorbed`, the entry is saved first, and a crash may leave it with nothing behind it.
  opposed_by: Set<Id> = Set(),
  // These never move, so after a later split they may be about another animal.
  retractions: List<Retraction> = [],
  // The other records that may hold a retraction which names this one. This too is saved first.
  retracted_in: Set<Id> = Set(),
}

pub Record is Json {
  is_saved = true
  version = 2

  fn upgrade(take old: RecordV1) -> Record {
    var record = Record {
      id: old.id,
      sighting: old.sighting,
      absorbed: old.absorbed,
      differences: old.differences,
      opposed_by: old.opposed_by,
    }

    if old.link is some(link) {
      record.link = Link { to: link.to }
      record.matches.add(Match { first: link.first, second: link.second, review: link.review })
    }

    record
  }
}

// Earlier releases kept a merge's judgment inside its link.
data LinkV1 { to: Id, first: Id, second: Id, review: Review }

data RecordV1 {
  id: Id,
  sighting: Sighting,
  link: LinkV1? = none,
  absorbed: Set<Id> = Set(),
  differences: Map<Id, Review> = Map(),
  opposed_by: Set<Id> = Set(),
}

pub RecordV1 is Json

fn is_id(text: Str) -> Bool {
  first = text.get(0) else return false
  text.size <= 200
    and (first.is_letter() or first.is_digit())
    and text.bytes.all(byte => byte.is_letter() or byte.is_digit() or byte is '.' | '-' | '_')
}

// Answers order records by the date of their sighting, and then by identifier.
pub fn Record.is_seen_before(self, other: Record) -> Bool {
  claim if @sighting.date < other.sighting.date { result }
  claim if other.sighting.date < @sighting.date { not result }

  if @sighting.date == other.sighting.date {
    @id < other.id
  } else {
    @sighting.date < other.sighting.date
  }
}

// The sighting's date as it was first typed, which never changes.
pub fn Record.original_date(self) -> time.Date { @mistyped_date else @sighting.date }

// A link always leads to a record that precedes it, which is why links can't loop. This goes by the
// original dates, so that a correction has no link to turn around, and happens in one file.
pub fn Record.precedes(self, other: Record) -> Bool {
  claim if @original_date() < other.original_date() { result }
  claim if other.original_date() < @original_date() { not result }
  claim result == (@link_order() < other.link_order())

  if @original_date() == other.original_date() {
    @id < other.id
  } else {
    @original_date() < other.original_date()
  }
}

// The key that sorts records so that each comes after any that it could forward to.
pub fn Record.link_order(self) -> (time.Date, Str) { (@original_date(), @id[..]) }

pub fn Record.correct(edit self, correction: Correction) {
  claim @is_corrected(old self, correction)

  original = @original_date()
  @sighting = @sighting.corrected(correction)
  @mistyped_date = if @sighting.date == original { none } else { original }
}

// This has each detail that the correction gives, and all else is as it was.
pub spec fn Record.is_corrected(self, was: Record, correction: Correction) -> Bool {
  @sighting.date == (correction.date else was.sighting.date)
    and @sighting.place == (correction.place else was.sighting.place)
    and @sighting.note == (correction.note else was.sighting.note)
    and @keeps_all_but_details(was)
}

// Only the sighting may have changed, and the record's place in the order of links hasn't.
pub spec fn Record.keeps_all_but_details(self, was: Record) -> Bool {
  @original_date() == was.original_date()
    and identical(self, Record { ..was, sighting: @sighting, mistyped_date: @mistyped_date })
}

pub fn Record.holds(self, judgment: Judgment) -> Bool {
  if judgment.is_same {
    @matches.has(Match { first: judgment.from, second: judgment.to, review: judgment.review })
  } else {
    @id == judgment.from and @differences.get(judgment.to) == judgment.review
  }
}

pub fn Record.judgments(self) -> List<Judgment> {
  claim every judgment: Judgment { result.has(judgment) == @holds(judgment) }

  @matches.map(made => made.judgment())
    + @differences.map((to, review) => Judgment { from: @id, to, is_same: false, review })
}

pub fn Record.retract(edit self, retraction: Retraction) {
  require @holds(retraction.judgment)
  claim every judgment: Judgment {
    @holds(judgment) == ((old self).holds(judgment) and judgment != retraction.judgment)
  }

  claim @keeps_all_but_judgments(old self) and @retractions == old @retractions + [retraction]

  Judgment { from, to, is_same, review } = retraction.judgment
  if is_same {
    _ = @matches.swap_remove(Match { first: from, second: to, review })
  } else {
    _ = @differences.swap_remove(to)
  }

  @retractions.push(retraction)
}

// This still has the sighting, the retractions and the entries that the record had before. It may
// have lost standing judgments, and the link that goes with them.
pub spec fn Record.keeps_all_but_judgments(self, was: Record) -> Bool {
  opaque

  @id == was.id
    and @sighting == was.sighting
    and @mistyped_date == was.mistyped_date
    and (every retraction in was.retractions { @retractions.has(retraction) })
    and (every other in was.absorbed { @absorbed.has(other) })
    and (every other in was.opposed_by { @opposed_by.has(other) })
    and every other in was.retracted_in { @retracted_in.has(other) }
}

// It still has its link and its standing judgments, too.
pub spec fn Record.keeps(self, was: Record) -> Bool {
  opaque

  @keeps_all_but_judgments(was)
    and (was.link is none or @link == was.link)
    and (every made in was.matches { @matches.has(made) })
    and every other, review in was.differences { @differences.get(other) == review }
}

// This record's file shows that the other one was added, since no command names an unknown record.
pub spec fn Record.names(self, other: Id) -> Bool {
  @absorbed.has(other)
    or @differences.has(other)
    or @opposed_by.has(other)
    or @retracted_in.has(other)
    or @link?.to == other
    or (any made in @matches { made.first == other or made.second == other })
    or any past in @retractions { past.judgment.from == other or past.judgment.to == other }
}

pub fn Record.named(self) -> List<Id> {
  claim every other: Id { result.has(other) == @names(other) }

  var ids = @absorbed.keys() + @differences.keys() + @opposed_by.keys() + @retracted_in.keys()
  if @link is some(link) { ids.push(link.to) }
  matches = @matches.keys()
  ids.append(matches.map(made => made.first) + matches.map(made => made.second))
  ids + @retractions.map(past => past.judgment.from) + @retractions.map(past => past.judgment.to)
}

expect Id.of("DSC_0412.b-2") is not none
expect Id.of(each("", ".hidden", "-x", "a/b", "a b", "é", "x".repeat(201))) is none

test "an earlier release's link is read as a link and a match, and saved as those" {
  review = `"review":{"reviewer":"Uapi","at":"2026-12-23T08:00:00Z","note":"torn ear"}`
  record = json.decode_saved<Record>(
    `{"id":"C","sighting":{"date":"2026-12-20","place":"Purros"},`
      + `"link":{"to":"A","first":"D","second":"B",`
      + review
      + `},"absorbed":["D"]}`
  )
  expect record.link == Link { to: "A" } and record.absorbed.keys() == ["D"]
  expect record.matches.map(made => "{made.first} {made.second} {made.review.note}")
    == ["D B torn ear"]
  expect json.decode_saved<Record>(json.encode(record)) == record
}
