// A retraction has to happen in one rename, though the links and matches that it affects may be in
// many files. So those are first moved, a record at a time, in ways that change no answer.
part of herd

// A match, and another record of the same animal that holds it.
pub data SavedMatch { made: Match, holder: Id }

pub type Change =
  | absorb(List<Id>)                // list records that may forward to this one
  | relink(to: Id)                  // forward to another record of the animal, which lists this one
  | add_matches(List<SavedMatch>)   // copy matches from their holders
  | drop_matches(List<SavedMatch>)  // leave matches to their other holders
  | cite(keeper: Id)                // say where a retraction that names this record may be found

pub data Move { id: Id, change: Change }

pub fn Herd.allows(self, move: Move) -> Bool {
  record = @records.get(move.id) else return false
  match move.change {
    :absorb(ids) => ids.all(id => @records.has(id))
    :relink(to) => record.link is not none
      and @records.get(to) is some(target)
      and target.precedes(record)
      and target.absorbed.has(move.id)
      and @current[to] == @current[move.id]
    :add_matches(matches) | :drop_matches(matches) => matches.all(saved => {
      saved.holder != move.id
        and @records.get(saved.holder) is some(holder)
        and holder.matches.has(saved.made)
        and @current[saved.holder] == @current[move.id]
    })
    :cite(keeper) => @records.has(keeper)
  }
}

// The animals, the standing judgments and the retractions are the same as they were.
pub spec fn Herd.means_same(self, was: Herd) -> Bool {
  opaque

  identical(@current, was.current)
    and (every judgment: Judgment { @stands(judgment) == was.stands(judgment) })
    and every id, earlier in was.records {
      @records.get(id) is some(now)
        and now.keeps_all_but_judgments(earlier)
        and now.retractions == earlier.retractions
        and identical(now.differences, earlier.differences)
    }
}

pub proof fn means_same_chains(first: Herd, second: Herd, third: Herd) {
  require second.means_same(first), third.means_same(second)
  claim third.means_same(first)
}

// Only this record differs, so one rename takes the files from the one herd to the other.
pub spec fn Herd.differs_only_in(self, was: Herd, changed: Id) -> Bool {
  every id: Id {
    id == changed or identical(@records.get(id), was.records.get(id))
  }
}

pub fn Herd.rearrange(edit self, move: Move) {
  require @allows(move)
  claim @means_same(old self)
  claim @differs_only_in(old self, move.id)

  spec was = self
  apply(edit @records[move.id], move.change)
  prove every judgment: Judgment {
    if was.stands(judgment) { @stands(judgment) }
  }

  prove every judgment: Judgment {
    if @stands(judgment) { was.stands(judgment) }
  }
}

fn apply(edit record: Record, change: Change) {
  claim record.keeps_all_but_judgments(old record)
    and record.retractions == (old record).retractions
  claim record.id == (old record).id and record.sighting == (old record).sighting
  claim identical(record.differences, (old record).differences)
  claim every id in (old record).absorbed { record.absorbed.has(id) }
  claim record.link == if change is :relink(to) { Link { to } } else { (old record).link }
  claim every made: Match {
    record.matches.has(made) == match change {
      :add_matches(matches) => (old record).matches.has(made)
        or any saved in matches { saved.made == made }
      :drop_matches(matches) => (old record).matches.has(made)
        and not any saved in matches { saved.made == made }
      else => (old record).matches.has(made)
    }
  }

  match change {
    :absorb(ids) => record.absorbed.extend(ids)
    :relink(to) => record.link = Link { to }
    :add_matches(matches) => record.matches.extend(matches.map(saved => saved.made))
    :drop_matches(matches) => {
      record.matches = record.matches.difference(Set.of(matches.map(saved => saved.made)))
    }
    :cite(keeper) => { record.retracted_in.add(keeper) }
  }
}

// Only the keeper holds the judgment, and the records that it names say where to look for it.
pub fn Herd.is_ready(self, keeper: Id, judgment: Judgment) -> Bool {
  @records.has(keeper)
    and @records.all((id, record) => record.holds(judgment) == (id == keeper))
    and [judgment.from, judgment.to].all(id => {
      id == keeper or (@records.get(id) is some(named) and named.retracted_in.has(keeper))
    })
}

// Returns the herd as it is once the keeper has swapped the judgment for its retraction. In a split
// the keeper also loses its link, and so takes with it all the records that forward to it.
pub fn Herd.with_retraction(self, retraction: Retraction, keeper: Id, is_split: Bool) -> Herd {
  require @is_ready(keeper, retraction.judgment)
  claim if succeeds {
    every judgment: Judgment {
      result.stands(judgment) == (@stands(judgment) and judgment != retraction.judgment)
    }
  }

  claim if succeeds {
    result.differs_only_in(self, keeper)
      and result.records.get(keeper) is some(now)
      and now.keeps_all_but_judgments(@records[keeper])
      and now.retractions == @records[keeper].retractions + [retraction]
  }

  var records = copy @records
  records[keeper].retract(retraction)
  if is_split { records[keeper].link = none }
  Herd.of(records.values())
}
