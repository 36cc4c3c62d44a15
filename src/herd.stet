// The rules about records, with no files or locks. A Herd holds whole animals: every one in the
// registry for a head count, or just the two that a judgment is about.
import ./record { Correction, Id, Judgment, Link, Match, Record, Retraction, Review }

part census, moves, whole

pub type Herd {
  pub readonly records: Map<Id, Record>,
  // The current record that each identifier leads to.
  pub readonly current: Map<Id, Id>,
}
  claim links_are_sound(@records, @current)
  claim differences_are_kept(@records, @current)
  // A move may take a link or a match to another record, and a correction changes a sighting. Each
  // has its own claims.
  claim every method except [rearrange, correct] {
    every id, was in old @records { @records.get(id) is some(now) and now.keeps(was) }
  }

// Every identifier leads to a record that has no link, and `current` agrees with each link on the
// way. A link leads to a record that precedes its own, and lists it.
spec fn links_are_sound(records: Map<Id, Record>, current: Map<Id, Id>) -> Bool {
  (every id, end in current {
    records.has(id) and records.has(end) and records[end].link is none
  })
    and every id, record in records {
      record.id == id
        and current.has(id)
        and if record.link is some(link) {
          records.get(link.to) is some(target)
            and target.precedes(record)
            and target.absorbed.has(id)
            and current.get(link.to) == current.get(id)
        } else {
          current.get(id) == id
        }
    }
}

// Records that were declared different never lead to the same current record.
spec fn differences_are_kept(records: Map<Id, Record>, current: Map<Id, Id>) -> Bool {
  every id, record in records {
    every other, _ in record.differences { current.get(other) != current.get(id) }
  }
}

pub spec fn Herd.holds(self, record: Record) -> Bool {
  identical(@records.get(record.id), some(record))
}

// Files that this program can't have left behind, even by crashing.
pub data Damage { id: Text, problem: Text }

// Checks records that were read from files, and follows their links.
pub fn Herd.of(take found: List<Record>) -> Herd {
  // It holds each record exactly as it was read, and no others.
  claim if succeeds { result.records.size == (old found).size }
  claim if succeeds {
    every record in old found { result.holds(record) }
  }

  claim if succeeds {
    every _, record in result.records {
      any other in old found { identical(other, record) }
    }
  }

  found.sort_by(record => record.link_order())
  var records = Map<Id, Record>(), current = Map<Id, Id>()
  for record in take found { admit(edit records, edit current, record) }

  check_differences(records, current)
  Herd { records, current }
}

// Adds a record, after all those that precede it.
fn admit(edit records: Map<Id, Record>, edit current: Map<Id, Id>, take record: Record) {
  proved require links_are_sound(records, current)
  claim links_are_sound(records, current)
  claim if succeeds { records.size == (old records).size + 1 }
  claim if succeeds {
    not (old records).has((old record).id)
      and identical(records.get((old record).id), some(old record))
  }

  claim every id: Id {
    id == (old record).id or identical(records.get(id), (old records).get(id))
  }

  id = copy record.id
  if records.has(id) { fail Damage { id, problem: "was found twice" } }
  var end = copy id
  if record.link is some(link) {
    if not (records.get(link.to) is some(target) and target.precedes(record)) {
      fail Damage { id, problem: "forwards to {link.to}, which isn't an earlier record" }
    }

    if not records[link.to].absorbed.has(id) {
      fail Damage { id, problem: "forwards to {link.to}, which doesn't list it" }
    }

    end = current[link.to]
  }

  current[id] = end
  records[id] = record
}

fn check_differences(records: Map<Id, Record>, current: Map<Id, Id>) {
  claim succeeds == differences_are_kept(records, current)

  for id, record in records {
    for other, _ in record.differences {
      if current.get(other) == current.get(id) {
        fail Damage { id, problem: "is merged with {other}, which was declared different" }
      }
    }
  }
}

pub type Relation = same | different | undecided

// What the judgments so far say about two records, directly or through others.
pub fn Herd.relation(self, first: Id, second: Id) -> Relation {
  require @records.has(first), @records.has(second)
  claim (result == :same) == (@current[first] == @current[second])
  claim (result == :different) == @stand_apart(first, second)

  one = @current[first]
  other = @current[second]
  if one == other { return :same }
  if @holds_difference(one, other) or @holds_difference(other, one) {
    :different
  } else {
    :undecided
  }
}

pub spec fn Herd.are_one(self, first: Id, second: Id) -> Bool {
  @current.get(first) == @current.get(second)
}

// Some record of the one animal was declared different from some record of the other.
pub spec fn Herd.stand_apart(self, first: Id, second: Id) -> Bool {
  any id, record in @records {
    any other, _ in record.differences {
      (@current.get(id) == @current.get(first) and @current.get(other) == @current.get(second))
        or (@current.get(id) == @current.get(second) and @current.get(other) == @current.get(first))
    }
  }
}

fn Herd.holds_difference(self, holder: Id, against: Id) -> Bool {
  claim result == any id, record in @records {
    any other, _ in record.differences {
      @current.get(id) == holder and @current.get(other) == against
    }
  }

  for id, record in @records {
    for other, _ in record.differences {
      if @current.get(id) == holder and @current.get(other) == against { return true }
    }
  }

  false
}

pub spec fn Herd.stands(self, judgment: Judgment) -> Bool {
  any _, record in @records { record.holds(judgment) }
}

// A standing judgment names just these two identifiers, in either order.
pub spec fn Herd.are_compared(self, first: Id, second: Id) -> Bool {
  any judgment: Judgment { @stands(judgment) and judgment.compares(first, second) }
}

pub fn Herd.judgment_of(self, first: Id, second: Id) -> Judgment? {
  claim (result is not none) == @are_compared(first, second)
  claim if result is some(judgment) { @stands(judgment) and judgment.compares(first, second) }

  for _, record in @records {
    for judgment in record.judgments() {
      if judgment.compares(first, second) { return judgment }
    }
  }

  none
}

// A confirmation already follows from other judgments, but is saved all the same. A repeat isn't.
pub type MergeOutcome = merged(kept: Id, retired: Id) | confirmed | repeated | refused

// Declares that two records are one animal.
pub fn Herd.merge(edit self, first: Id, second: Id, review: Review) -> MergeOutcome {
  require @records.has(first), @records.has(second)
  claim (result is :refused) == (old self).stand_apart(first, second)
  claim (result is :confirmed | :repeated) == (old self).are_one(first, second)
  claim if (old self).are_one(first, second) {
    (result is :repeated) == (first == second or (old self).are_compared(first, second))
  }

  claim if result is :repeated | :refused { identical(self, old self) }

  // A confirmation adds its match to the first record, and changes nothing else.
  claim if result is :confirmed {
    identical(@current, old @current) and every id, was in old @records {
      @records.get(id) is some(now)
        and identical(now, Record { ..was, matches: now.matches })
        and every made: Match {
          now.matches.has(made)
            == (was.matches.has(made) or (id == first and made == Match { first, second, review }))
        }
    }
  }

  // It joins these two animals, and no others.
  claim if result is :merged(kept, retired) {
    ((kept == (old @current)[first] and retired == (old @current)[second])
        or (kept == (old @current)[second] and retired == (old @current)[first]))
      and every id, end in old @current {
        @current.get(id) == if end == retired { kept } else { end }
      }
  }

  // No sighting or judgment is added, lost or moved, apart from the one new match. The kept record
  // only lists the retired one, so it's harmless to save that and then crash.
  claim @records.size == (old @records).size
  claim if result is :merged(kept, retired) {
    every id, was in old @records {
      @records.get(id) is some(now)
        and if id == kept {
          identical(now, Record { ..was, absorbed: now.absorbed }) and every other: Id {
            now.absorbed.has(other) == (was.absorbed.has(other) or other == retired)
          }
        } else if id == retired {
          identical(now, Record { ..was, link: Link { to: kept }, matches: now.matches })
            and every made: Match {
              now.matches.has(made)
                == (was.matches.has(made)
                  or (made == Match { first, second, review }
                    and not (old self).are_compared(first, second)))
            }
        } else {
          identical(now, was)
        }
    }
  }

  is_new = first != second and @judgment_of(first, second) is none
  match @relation(first, second) {
    :same if is_new => {
      @records[first].matches.add(Match { first, second, review })
      return :confirmed
    }
    :same => return :repeated
    :different => return :refused
    :undecided => {}
  }

  var kept = copy @current[first], retired = copy @current[second]
  if @records[retired].precedes(@records[kept]) { swap(edit kept, edit retired) }
  @records[kept].absorbed.add(retired)
  @records[retired].link = Link { to: kept }

  // The pair can only have a match already if this is mending a link that was lost in a restore.
  if is_new {
    @records[retired].matches.add(Match { first, second, review })
  }

  redirect(edit @current, retired, kept)
  :merged(kept, retired)
}

fn redirect(edit current: Map<Id, Id>, retired: Id, kept: Id) {
  claim every id: Id {
    current.get(id) == if (old current).get(id) == retired { kept } else { (old current).get(id) }
  }

  for _, edit end in current {
    if end == retired { end = kept }
  }
}

pub type DifferenceOutcome = recorded | confirmed | repeated | refused

// Declares that two records are different animals. `first` holds that, and `second` lists `first`.
pub fn Herd.declare_different(
  edit self,
  first: Id,
  second: Id,
  review: Review,
) -> DifferenceOutcome {
  require @records.has(first), @records.has(second)
  claim (result is :refused) == ((old @current)[first] == (old @current)[second])
  claim (result is :confirmed | :repeated) == (old self).stand_apart(first, second)
  claim if (old self).stand_apart(first, second) {
    (result is :repeated) == (old self).are_compared(first, second)
  }

  claim result is :refused or @stand_apart(first, second)
  claim if result is :repeated | :refused { identical(self, old self) }
  claim identical(@current, old @current) and @records.size == (old @records).size

  // No sighting or judgment is added, lost or moved, apart from the one new difference.
  claim every id, was in old @records {
    @records.get(id) is some(now)
      and identical(now, Record { ..was, differences: now.differences, opposed_by: now.opposed_by })
      and (every other: Id {
        now.opposed_by.has(other)
          == (was.opposed_by.has(other)
            or (result is :recorded | :confirmed and id == second and other == first))
      })
      and every other: Id {
        now.differences.get(other)
          == if result is :recorded | :confirmed and id == first and other == second {
            review
          } else {
            was.differences.get(other)
          }
      }
  }

  outcome: DifferenceOutcome = match @relation(first, second) {
    :same => return :refused
    :different if @judgment_of(first, second) is not none => return :repeated
    :different => :confirmed
    :undecided => :recorded
  }

  prove if @records[first].differences.get(second) is some(earlier) {
    @stands(Judgment { from: first, to: second, is_same: false, review: earlier })
  }

  prove not @records[first].differences.has(second)
  @records[second].opposed_by.add(first)
  @records[first].differences[second] = review
  outcome
}

// Changes the given details of one record's sighting.
pub fn Herd.correct(edit self, id: Id, correction: Correction) {
  require @records.has(id)
  claim @records.get(id) is some(now) and now.is_corrected((old @records)[id], correction)

  // No other sighting changes, and no animal, judgment or retraction does.
  claim @differs_only_in(old self, id) and identical(@current, old @current)
  claim every judgment: Judgment { @stands(judgment) == (old self).stands(judgment) }
  claim @records[id].retractions == (old @records)[id].retractions

  @records[id].correct(correction)
}

// Following one or more links never comes back to where it began, and never changes which current
// record lies at the end.
pub proof fn links_never_loop(herd: Herd, path: [Id]) {
  require path.size >= 2
  require every id in path { herd.records.has(id) }
  require every i in 1..path.size {
    herd.records[path[i - 1]].link is some(link) and link.to == path[i]
  }

  claim path[path.size - 1] != path[0]
  claim herd.records[path[path.size - 1]].precedes(herd.records[path[0]])
  claim herd.current.get(path[path.size - 1]) == herd.current.get(path[0])

  if path.size > 2 { links_never_loop(herd, path[..path.size - 1]) }
}
