// The commands that change a registry: what each one saves, and in what order.
part of registry

pub type AdditionOutcome = added | already_added | taken(by: Sighting)

// Opens a record for a sighting. Adding the same one again changes nothing.
pub fn Registry.add(self, id: Id, sighting: Sighting) -> AdditionOutcome {
  claim never uses Registry.save
  claim if succeeds { (result is :added) == (Registry.save_new returned true) }
  claim before Registry.save_new(_, held, record) {
    record == Record { id, sighting }
      and is_new_under(held, record)
      and not Registry.save_new called
  }

  // A new lock file could otherwise stand in for a deleted one that another command still holds.
  claim before locks.Turnstile.make_lock_file {
    after locks.enter_turnstile returned _ { Registry.has_file(id: id) returned false }
  }

  // The lock file that this makes would be a trace too, so it looks for one first.
  turnstile = locks.enter_turnstile(@folder, @wait)
  has_trace = @has_file(id) or locks.has_file(@folder, id)
  if not has_trace { turnstile.make_lock_file(id) }
  turnstile.leave()

  held = locks.on_records(@folder, [id], @wait)
  found = @read_if_present_under(held, id) else @fail_if_lost(id, has_trace)
  if found is none and @save_new(held, Record { id, sighting }) { return :added }

  record = @read_required(id)
  @settle()
  if record.sighting == sighting { :already_added } else { :taken(record.sighting) }
}

// Changes details of the sighting that was added as `id`. Returns it as it was, and as it is now.
pub fn Registry.correct(self, id: Id, correction: Correction) -> (Sighting, Sighting) {
  // It saves just this record, once, with just these details changed.
  claim before Registry.save(_, held, record) {
    Herd.correct called and is_correction_under(held, record) and not Registry.save called
  }

  claim before Registry.save(_, _, record) {
    any Registry.read_animals returned some(herd) {
      herd.records.get(id) is some(was) and record.is_corrected(was, correction)
    }
  }

  // It answers with the sighting that it read and the one that it saved. If the details were
  // already right, it saves nothing.
  claim if succeeds {
    any Registry.read_animals returned some(herd) {
      herd.records.get(id) is some(was)
        and result.0 == was.sighting
        and result.1 == was.sighting.corrected(correction)
    }
  }

  claim if succeeds and result.0 == result.1 { Registry.save never called }
  claim if succeeds and result.0 != result.1 {
    any Registry.save(_, _, record) returned _ { record.sighting == result.1 }
  }

  var turn = @take_turn(id, id)
  was = copy turn.herd.records[id].sighting
  turn.herd.correct(id, correction)
  record = turn.herd.records[id]
  if record.sighting != was { @save(turn.held, record) }
  (was, record.sighting)
}

// Declares that two records are one animal. Returns their animals as it found them, too.
pub fn Registry.merge(
  self,
  first: Id,
  second: Id,
  reviewer: Name,
  note: Str,
) -> (MergeOutcome, Herd) {
  // The answer is the one that the animals give, as they were read under the locks.
  claim if succeeds {
    any Registry.read_animals returned some(herd) {
      herd.records.has(first)
        and herd.records.has(second)
        and (result.0 is :refused) == herd.stand_apart(first, second)
        and (result.0 is :confirmed | :repeated) == herd.are_one(first, second)
        and if result.0 is :repeated { first == second or herd.are_compared(first, second) }
    }
  }

  // A saved record keeps its sighting and its earlier judgments, and is only saved once.
  claim before Registry.save(_, held, record) { is_update_under(held, record) }
  claim before Registry.save(_, _, record) {
    every Registry.save(_, _, earlier) returned _ { earlier.id != record.id }
  }

  // A judgment that's refused or repeated saves nothing, even if the command then fails.
  claim if succeeds and result.0 is :refused | :repeated { Registry.save never called }
  claim before Registry.save(_, held, _) { is_new_judgment_under(held, first, second, true) }

  // A record is only saved as this judgment left it, and in a merge only once the animals' rivals
  // have been checked.
  claim before Registry.save(_, _, record) {
    any Herd.merge(herd, one, other, by) returned _ {
      (one, other) == (first, second) and is_signed(by, reviewer, note) and herd.holds(record)
    }
  }

  claim before Registry.save {
    Registry.check_rivals returned _ or Herd.merge returned :confirmed
  }

  // A new link is only saved once the record that it leads to has been saved with it listed.
  claim before Registry.save(_, _, record) {
    if record.link is some(link) and not has_old_link(record) {
      any Registry.save(_, _, kept) returned _ {
        kept.id == link.to and kept.absorbed.has(record.id)
      }
    }
  }

  claim if succeeds and result.0 is :merged(kept, retired) {
    any Registry.save(_, _, record) returned _ {
      record.id == retired and record.link is some(link) and link.to == kept
    }
  }

  claim if succeeds and result.0 is :confirmed {
    any Registry.save(_, _, record) returned _ {
      any Clock.now returned at {
        record.matches.has(Match { first, second, review: Review { reviewer, at, note } })
      }
    }
  }

  // Unlike any other command, a merge is checked by its result, so that making a lost judgment
  // again mends the animal.
  turn = @take_unchecked_turn(first, second)
  var herd = copy turn.herd
  outcome = herd.merge(first, second, Review { reviewer, at: Clock.now(), note })
  chain.check_links_are_explained(if outcome is :merged(..) { herd } else { turn.herd })
  match outcome {
    :merged(kept, retired) => {
      @check_rivals(herd)
      @save(turn.held, herd.records[kept])

      // The merge happens when this file is renamed into place. No sighting moves, so a crash
      // before then leaves nothing to repair.
      @save(turn.held, herd.records[retired])
    }
    :confirmed => @save(turn.held, herd.records[first])
    :repeated | :refused => {}
  }

  (outcome, turn.herd)
}

// Declares that two records are different animals. Returns their animals as it found them, too.
pub fn Registry.declare_different(
  self,
  first: Id,
  second: Id,
  reviewer: Name,
  note: Str,
) -> (DifferenceOutcome, Herd) {
  // The answer is the one that the animals give, as they were read under the locks.
  claim if succeeds {
    any Registry.read_animals returned some(herd) {
      herd.records.has(first)
        and herd.records.has(second)
        and (result.0 is :refused) == herd.are_one(first, second)
        and (result.0 is :confirmed | :repeated) == herd.stand_apart(first, second)
        and if result.0 is :repeated { herd.are_compared(first, second) }
    }
  }

  // A saved record keeps its sighting and its earlier judgments, and is only saved once.
  claim before Registry.save(_, held, record) { is_update_under(held, record) }
  claim before Registry.save(_, _, record) {
    every Registry.save(_, _, earlier) returned _ { earlier.id != record.id }
  }

  // A judgment that's refused or repeated saves nothing, even if the command then fails.
  claim if succeeds and result.0 is :refused | :repeated { Registry.save never called }
  claim before Registry.save(_, held, _) { is_new_judgment_under(held, first, second, false) }

  // A record is only saved as this judgment left it.
  claim before Registry.save(_, _, record) {
    any Herd.declare_different(herd, one, other, by) returned _ {
      (one, other) == (first, second) and is_signed(by, reviewer, note) and herd.holds(record)
    }
  }

  // A difference is only saved once the other record has been saved with it listed.
  claim before Registry.save(_, _, record) {
    if record.id == first {
      any Registry.save(_, _, other) returned _ {
        other.id == second and other.opposed_by.has(first)
      }
    }
  }

  claim if succeeds and result.0 is :recorded | :confirmed {
    any Registry.save(_, _, record) returned _ {
      record.id == first and record.differences.has(second)
    }
  }

  turn = @take_turn(first, second)
  var herd = copy turn.herd
  outcome = herd.declare_different(first, second, Review { reviewer, at: Clock.now(), note })
  if outcome is :recorded | :confirmed {
    prove herd.records[first].id == first and herd.records[first].differences.has(second)
    @save(turn.held, herd.records[second])

    // As in a merge, it's the last rename that makes the judgment.
    @save(turn.held, herd.records[first])
  }

  (outcome, turn.herd)
}

pub type RetractionOutcome = retracted(Judgment) | already_retracted | never_judged

// Retracts the judgment that compared two identifiers. Returns their animals as it left them, too.
pub fn Registry.retract(
  self,
  first: Id,
  second: Id,
  reviewer: Name,
  note: Str,
) -> (RetractionOutcome, Herd) {
  // It retracts a judgment whenever the pair has one, and otherwise saves nothing.
  claim if succeeds {
    any Registry.read_animals returned some(herd) {
      (result.0 is :retracted(_)) == herd.are_compared(first, second)
    }
  }

  claim before Registry.save {
    any Registry.read_animals returned some(herd) { herd.are_compared(first, second) }
  }

  // The pair's judgment no longer stands, and every other still does.
  claim if succeeds and result.0 is :retracted(retracted) {
    retracted.compares(first, second)
      and any Registry.read_animals returned some(was) {
        was.stands(retracted) and every judgment: Judgment {
          result.1.stands(judgment) == (was.stands(judgment) and judgment != retracted)
        }
      }
  }

  claim if succeeds and result.0 is :retracted(judgment) {
    any Registry.save(_, _, record) returned _ {
      any Clock.now returned at {
        record.retractions.has(Retraction { judgment, review: Review { reviewer, at, note } })
      }
    }
  }

  claim before Registry.save(_, _, record) { loses_only_judgments(record) }

  // The files follow the herd one change at a time, and the retraction itself comes last.
  claim before Registry.save(_, held, record) { is_retraction_under(held, record) }
  claim before Registry.save(_, _, record) {
    if Herd.with_retraction called {
      last Herd.with_retraction(_, _, keeper, _) returned now
        and record.id == keeper
        and now.holds(record)
    } else {
      last Herd.rearrange(now, move) returned _ and record.id == move.id and now.holds(record)
    }
  }

  claim before Herd.rearrange { Registry.save.calls.size == Herd.rearrange.calls.size }
  claim before Herd.with_retraction { Registry.save.calls.size == Herd.rearrange.calls.size }
  claim before Registry.save {
    Registry.save.calls.size < Herd.rearrange.calls.size + Herd.with_retraction.calls.size
  }

  claim if succeeds { Registry.save never failed }

  var turn = @take_turn(first, second)
  review = Review { reviewer, at: Clock.now(), note }
  judgment = turn.herd.judgment_of(first, second) else {
    was_retracted = @has_retraction(turn.herd.records[first], second)
    return (if was_retracted { :already_retracted } else { :never_judged }, turn.herd)
  }

  steps = plan.to_retract(turn.herd, judgment)
  spec was = turn.herd
  for move in steps.moves {
    invariant turn.herd.means_same(was)

    spec before = turn.herd

    // allow(slow-guard): the check only reads what the move names, and the plan isn't proved.
    turn.herd.rearrange(move)
    proof means_same_chains(was, before, turn.herd)
    prove was.records.has(move.id) and turn.herd.records[move.id].id == move.id
    prove turn.herd.records[move.id].keeps_all_but_judgments(was.records[move.id])
    prove turn.herd.means_same(was) and turn.herd.holds(turn.herd.records[move.id])
    @save(turn.held, turn.herd.records[move.id])
  }

  herd = turn.herd.with_retraction(Retraction { judgment, review }, steps.keeper, steps.is_split)
  chain.check_links_are_explained(herd)

  prove was.records.has(steps.keeper)
    and turn.herd.records[steps.keeper].keeps_all_but_judgments(was.records[steps.keeper])
  prove herd.records[steps.keeper].keeps_all_but_judgments(was.records[steps.keeper])
  prove herd.holds(herd.records[steps.keeper])

  // The retraction happens when this file is renamed into place. It has to come last, since in a
  // split the keeper is then a current record, whose lock we don't hold.
  @save(turn.held, herd.records[steps.keeper])
  (:retracted(judgment), herd)
}

// The keeper may have left the animal since. It needn't be locked, as it never drops a retraction.
fn Registry.has_retraction(self, record: Record, other: Id) -> Bool {
  keepers = [record] + record.retracted_in.map(id => @read_required(id))
  keepers.any(keeper => keeper.retractions.any(past => past.judgment.compares(record.id, other)))
}

// An old copy of a file, put back by hand, doesn't list the records that have forwarded to it
// since, so they're missing from the herd. This fails if one of those was declared different from a
// record that's in it. Other animals needn't be locked, since only our locks' holder can link them
// to ours.
fn Registry.check_rivals(self, herd: Herd) {
  var waiting = List<Id>(), checked = Set<Id>()
  for _, record in herd.records {
    waiting.append(record.differences.keys() + record.opposed_by.keys())
  }

  while waiting.pop() is some(id) {
    if herd.records.has(id) or checked.has(id) { continue }
    checked.add(id)
    link = @read_required(id).link else continue
    if herd.records.has(link.to) {
      fail Damage { id, problem: "forwards to {link.to}, which doesn't list it" }
    }

    waiting.push(link.to)
  }
}
