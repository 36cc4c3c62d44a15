// The folder that reviewers share, and the commands' reads and saves in it.
//
//     records/ID.json   one record, which is only ever replaced whole
//     locks/ID          an empty file, whose flock guards the animal while ID is its current record
//
// A lock file with no record was left by an `add` that didn't finish, or by a record that's lost.
import io
import json
import ./chain
import ./herd { Damage, Herd, Merge, Separation, has_id, means_same_chains, search_finds }
import ./locks { Locks }
import ./plan
import ./record { Correction, Id, Judgment, Match, Name, Record, Retraction, Review, Sighting }

// `wait` is how long to wait for any one lock.
pub type Registry { folder: Path, wait: Duration }

pub data NoRegistry { folder: Text }
pub data NoSuchRecord { id: Id }

// Leaves a registry that's already there as it is.
pub fn create(folder: Path) {
  io.make_folders("{folder}/locks")
  io.make_folders("{folder}/records")
}

pub fn open(folder: Path, wait: Duration) -> Registry {
  claim never uses files except [files.read, io.sync]

  if not (io.exists("{folder}/locks") and io.exists("{folder}/records")) {
    fail NoRegistry { folder: folder.display() }
  }

  // An init that was killed may have left folders that a power cut would undo, with all in them.
  io.sync(folder)
  Registry { folder, wait }
}

// The record was found to be missing while its lock was held, and that lock still is.
pub spec fn is_new_under(held: Locks, record: Record) -> Bool {
  held.ids.has(record.id)
    and any Registry.find_locked(_, read_under, id) returned none {
      identical(read_under, held) and id == record.id
    }
}

// The record was read with its animal while these locks were held, and they still are. It keeps all
// that it had then.
pub spec fn is_update_under(held: Locks, record: Record) -> Bool {
  any Registry.read_animals(_, read_under) returned some(herd) {
    identical(read_under, held) and herd.records.get(record.id) is some(was) and record.keeps(was)
  }
}

// The record's animal was read while these locks were held, and they still are. Since then, moves
// have changed no answer, and the record is as they left it or as the retraction after them did.
pub spec fn is_retraction_under(held: Locks, record: Record) -> Bool {
  any Registry.read_animals(_, read_under) returned some(was) {
    identical(read_under, held)
      and ((any Herd.rearrange(herd, _) returned _ { herd.means_same(was) and herd.holds(record) })
        or any Herd.after(herd, _, _, _) returned now {
          herd.means_same(was) and now.holds(record)
        })
  }
}

pub spec fn follows_what_was_read(record: Record) -> Bool {
  any Registry.read_animals returned some(herd) {
    herd.records.get(record.id) is some(was) and record.follows(was)
  }
}

// The record was read with its animal while these locks were held, and they still are. Only its
// sighting's details have changed since.
pub spec fn is_correction_under(held: Locks, record: Record) -> Bool {
  any Registry.read_animals(_, read_under) returned some(herd) {
    identical(read_under, held)
      and herd.records.get(record.id) is some(was)
      and record.keeps_all_but_details(was)
  }
}

// When their animals were read under these locks, this judgment of the two records would have been
// neither a contradiction nor a repeat.
spec fn is_new_judgment_under(held: Locks, first: Id, second: Id, is_same: Bool) -> Bool {
  any Registry.read_animals(_, read_under) returned some(herd) {
    identical(read_under, held)
      and herd.records.has(first)
      and herd.records.has(second)
      and first != second
      and if herd.are_one(first, second) {
        is_same and not herd.are_compared(first, second)
      } else if herd.stand_apart(first, second) {
        not is_same and not herd.are_compared(first, second)
      } else {
        true
      }
  }
}

// The record's link is the one that it had when it was read.
spec fn has_old_link(record: Record) -> Bool {
  any Registry.read_animals returned some(herd) {
    herd.records.get(record.id) is some(was) and was.link == record.link
  }
}

// The review is this reviewer's, and has a time that this command read from the clock.
spec fn is_signed(review: Review, reviewer: Name, note: Str) -> Bool {
  any Clock.now returned at { review == Review { reviewer, at, note } }
}

pub type Addition = added | already_added | taken(by: Sighting)

// Opens a record for a sighting. Adding the same one again changes nothing.
pub fn Registry.add(self, id: Id, sighting: Sighting) -> Addition {
  claim never uses Registry.save
  claim if succeeds { (result is :added) == (Registry.save_new returned true) }
  claim before Registry.save_new(_, held, record) {
    record == Record { id, sighting }
      and is_new_under(held, record)
      and not Registry.save_new called
  }

  is_unused = locks.prepare(@folder, id, @path_of(id), @wait)
  held = locks.on_records(@folder, [id], @wait)
  is_new = @find_locked(held, id) is none and (is_unused or not @is_named(id))
  if is_new and @save_new(held, Record { id, sighting }) { return :added }

  record = @load(id)
  @settle()
  if record.sighting == sighting { :already_added } else { :taken(record.sighting) }
}

// Changes details of the sighting that was added as `id`. Returns it as it was, and as it is now.
pub fn Registry.correct(self, id: Id, correction: Correction) -> (Sighting, Sighting) {
  // It saves just this record, once, with just these details changed.
  claim before Registry.save(_, held, record) {
    Herd.correct called and is_correction_under(held, record) and not Registry.save called
  }

  claim before Registry.save(_, _, record) {
    any Registry.read_animals returned some(herd) {
      herd.records.get(id) is some(was) and record.is_corrected(was, correction)
    }
  }

  // It answers with the sighting that it read and the one that it saved. If the details were
  // already right, it saves nothing.
  claim if succeeds {
    any Registry.read_animals returned some(herd) {
      herd.records.get(id) is some(was)
        and result.0 == was.sighting
        and result.1 == was.sighting.corrected(correction)
    }
  }

  claim if succeeds and result.0 == result.1 { Registry.save never called }
  claim if succeeds and result.0 != result.1 {
    any Registry.save(_, _, record) returned _ { record.sighting == result.1 }
  }

  var turn = @take_turn(id, id)
  chain.check_links_are_explained(turn.herd)
  was = copy turn.herd.records[id].sighting
  turn.herd.correct(id, correction)
  record = turn.herd.records[id]
  if record.sighting != was { @save(turn.held, record) }
  (was, record.sighting)
}

// Declares that two records are one animal. Returns their animals as it found them, too.
pub fn Registry.merge(self, first: Id, second: Id, reviewer: Name, note: Str) -> (Merge, Herd) {
  // The answer is the one that the animals give, as they were read under the locks.
  claim if succeeds {
    any Registry.read_animals returned some(herd) {
      herd.records.has(first)
        and herd.records.has(second)
        and (result.0 is :refused) == herd.stand_apart(first, second)
        and (result.0 is :confirmed | :repeated) == herd.are_one(first, second)
        and if result.0 is :repeated { first == second or herd.are_compared(first, second) }
    }
  }

  // A saved record keeps its sighting and its earlier judgments, and is only saved once.
  claim before Registry.save(_, held, record) { is_update_under(held, record) }
  claim before Registry.save(_, _, record) {
    every Registry.save(_, _, earlier) returned _ { earlier.id != record.id }
  }

  // A judgment that's refused or repeated saves nothing, even if the command then fails.
  claim if succeeds and result.0 is :refused | :repeated { Registry.save never called }
  claim before Registry.save(_, held, _) { is_new_judgment_under(held, first, second, true) }

  // A record is only saved as this judgment left it, and in a merge only once the animals' rivals
  // have been checked.
  claim before Registry.save(_, _, record) {
    any Herd.merge(herd, one, other, by) returned _ {
      (one, other) == (first, second) and is_signed(by, reviewer, note) and herd.holds(record)
    }
  }

  claim before Registry.save {
    Registry.check_rivals returned _ or Herd.merge returned :confirmed
  }

  // A new link is only saved once the record that it leads to has been saved with it listed.
  claim before Registry.save(_, _, record) {
    if record.link is some(link) and not has_old_link(record) {
      any Registry.save(_, _, kept) returned _ {
        kept.id == link.to and kept.absorbed.has(record.id)
      }
    }
  }

  claim if succeeds and result.0 is :merged(kept, retired) {
    any Registry.save(_, _, record) returned _ {
      record.id == retired and record.link is some(link) and link.to == kept
    }
  }

  claim if succeeds and result.0 is :confirmed {
    any Registry.save(_, _, record) returned _ {
      any Clock.now returned at {
        record.matches.has(Match { first, second, review: Review { reviewer, at, note } })
      }
    }
  }

  turn = @take_turn(first, second)
  var herd = copy turn.herd
  outcome = herd.merge(first, second, Review { reviewer, at: Clock.now(), note })

  // A merge is checked by its result, so that making a lost judgment again mends the animal.
  chain.check_links_are_explained(if outcome is :merged(..) { herd } else { turn.herd })
  match outcome {
    :merged(kept, retired) => {
      @check_rivals(herd)
      @save(turn.held, herd.records[kept])

      // The merge happens when this file is renamed into place. No sighting moves, so a crash
      // before then leaves nothing to repair.
      @save(turn.held, herd.records[retired])
    }
    :confirmed => @save(turn.held, herd.records[first])
    :repeated | :refused => {}
  }

  (outcome, turn.herd)
}

// Declares that two records are different animals. Returns their animals as it found them, too.
pub fn Registry.separate(
  self,
  first: Id,
  second: Id,
  reviewer: Name,
  note: Str,
) -> (Separation, Herd) {
  // The answer is the one that the animals give, as they were read under the locks.
  claim if succeeds {
    any Registry.read_animals returned some(herd) {
      herd.records.has(first)
        and herd.records.has(second)
        and (result.0 is :refused) == herd.are_one(first, second)
        and (result.0 is :confirmed | :repeated) == herd.stand_apart(first, second)
        and if result.0 is :repeated { herd.are_compared(first, second) }
    }
  }

  // A saved record keeps its sighting and its earlier judgments, and is only saved once.
  claim before Registry.save(_, held, record) { is_update_under(held, record) }
  claim before Registry.save(_, _, record) {
    every Registry.save(_, _, earlier) returned _ { earlier.id != record.id }
  }

  // A judgment that's refused or repeated saves nothing, even if the command then fails.
  claim if succeeds and result.0 is :refused | :repeated { Registry.save never called }
  claim before Registry.save(_, held, _) { is_new_judgment_under(held, first, second, false) }

  // A record is only saved as this judgment left it.
  claim before Registry.save(_, _, record) {
    any Herd.separate(herd, one, other, by) returned _ {
      (one, other) == (first, second) and is_signed(by, reviewer, note) and herd.holds(record)
    }
  }

  // A difference is only saved once the other record has been saved with it listed.
  claim before Registry.save(_, _, record) {
    if record.id == first {
      any Registry.save(_, _, other) returned _ {
        other.id == second and other.opposed_by.has(first)
      }
    }
  }

  claim if succeeds and result.0 is :separated | :confirmed {
    any Registry.save(_, _, record) returned _ {
      record.id == first and record.differences.has(second)
    }
  }

  turn = @take_turn(first, second)
  chain.check_links_are_explained(turn.herd)
  var herd = copy turn.herd
  outcome = herd.separate(first, second, Review { reviewer, at: Clock.now(), note })
  if outcome is :separated | :confirmed {
    prove herd.records[first].id == first and herd.records[first].differences.has(second)
    @save(turn.held, herd.records[second])

    // As in a merge, it's the last rename that makes the judgment.
    @save(turn.held, herd.records[first])
  }

  (outcome, turn.herd)
}

pub type Withdrawal = retracted(Judgment) | already_retracted | never_judged

// Retracts the judgment that compared two identifiers. Returns their animals as it left them, too.
pub fn Registry.retract(
  self,
  first: Id,
  second: Id,
  reviewer: Name,
  note: Str,
) -> (Withdrawal, Herd) {
  // It retracts a judgment whenever the pair has one, and otherwise saves nothing.
  claim if succeeds {
    any Registry.read_animals returned some(herd) {
      (result.0 is :retracted(_)) == herd.are_compared(first, second)
    }
  }

  claim before Registry.save {
    any Registry.read_animals returned some(herd) { herd.are_compared(first, second) }
  }

  // The pair's judgment no longer stands, and every other still does.
  claim if succeeds and result.0 is :retracted(retracted) {
    retracted.compares(first, second)
      and any Registry.read_animals returned some(was) {
        was.stands(retracted) and every judgment: Judgment {
          result.1.stands(judgment) == (was.stands(judgment) and judgment != retracted)
        }
      }
  }

  claim if succeeds and result.0 is :retracted(judgment) {
    any Registry.save(_, _, record) returned _ {
      any Clock.now returned at {
        record.retractions.has(Retraction { judgment, review: Review { reviewer, at, note } })
      }
    }
  }

  claim before Registry.save(_, _, record) { follows_what_was_read(record) }

  // The files follow the herd one change at a time, and the retraction itself comes last.
  claim before Registry.save(_, held, record) { is_retraction_under(held, record) }
  claim before Registry.save(_, _, record) {
    if Herd.after called {
      last Herd.after(_, _, keeper, _) returned now and record.id == keeper and now.holds(record)
    } else {
      last Herd.rearrange(now, move) returned _ and record.id == move.id and now.holds(record)
    }
  }

  claim before Herd.rearrange { Registry.save.calls.size == Herd.rearrange.calls.size }
  claim before Herd.after { Registry.save.calls.size == Herd.rearrange.calls.size }
  claim before Registry.save {
    Registry.save.calls.size < Herd.rearrange.calls.size + Herd.after.calls.size
  }

  claim if succeeds { Registry.save never failed }

  var turn = @take_turn(first, second)
  review = Review { reviewer, at: Clock.now(), note }
  chain.check_links_are_explained(turn.herd)
  judgment = turn.herd.judgment_of(first, second) else {
    was_retracted = @has_retraction(turn.herd.records[first], second)
    return (if was_retracted { :already_retracted } else { :never_judged }, turn.herd)
  }

  steps = plan.to_retract(turn.herd, judgment)
  spec was = turn.herd
  for move in steps.moves {
    invariant turn.herd.means_same(was)

    spec before = turn.herd

    // allow(slow-guard): the check only reads what the move names, and the plan isn't proved.
    turn.herd.rearrange(move)
    proof means_same_chains(was, before, turn.herd)
    prove was.records.has(move.id) and turn.herd.records[move.id].id == move.id
    prove turn.herd.records[move.id].follows(was.records[move.id])
    @save(turn.held, turn.herd.records[move.id])
  }

  herd = turn.herd.after(Retraction { judgment, review }, steps.keeper, steps.is_split)
  chain.check_links_are_explained(herd)

  prove was.records.has(steps.keeper)
    and turn.herd.records[steps.keeper].follows(was.records[steps.keeper])
  prove herd.records[steps.keeper].follows(was.records[steps.keeper])

  // The retraction happens when this file is renamed into place. It has to come last, since in a
  // split the keeper is then a current record, whose lock we don't hold.
  @save(turn.held, herd.records[steps.keeper])
  (:retracted(judgment), herd)
}

// The keeper may have left the animal since. It needn't be locked, as it never drops a retraction.
fn Registry.has_retraction(self, record: Record, other: Id) -> Bool {
  keepers = [record] + record.retracted_in.map(id => @load(id))
  keepers.any(keeper => keeper.retractions.any(past => past.judgment.compares(record.id, other)))
}

// Reads the animals of two records as they are at one moment.
pub fn Registry.animals(self, first: Id, second: Id) -> Herd {
  turn = @take_turn(first, second)
  chain.check_links_are_explained(turn.herd)
  turn.herd
}

// Reads a record's animal, and every record that may hold a judgment about it. That's all of them,
// since the first release didn't list a difference in its second record. Other animals needn't be
// locked, since only our lock's holder can change what they say about ours.
pub fn Registry.animal_and_all_records(self, id: Id) -> (Herd, List<Record>) {
  turn = @take_turn(id, id)
  chain.check_links_are_explained(turn.herd)
  var others = @listed_ids()

  // A listing may miss a file that's being replaced, so this doesn't rely on it for the rest.
  for _, record in turn.herd.records {
    others.add_all(record.opposed_by.union(record.retracted_in))
  }

  others.retain(other => not turn.herd.records.has(other))
  records = turn.herd.records.values() + others.map(other => @load(other))
  (turn.herd, records)
}

fn Registry.listed_ids(self) -> Set<Id> {
  names = io.list_names("{@folder}/records")
  Set.of(names.filter_map(name => Id.of(try name.strip_suffix(".json"))))
}

// Reads every record as it is at one moment, while other commands wait.
pub fn Registry.whole_herd(self) -> Herd {
  claim if succeeds {
    every Registry.load returned record { result.holds(record) }
  }

  // No record's file is passed over.
  claim if succeeds {
    any io.list_names returned names {
      every name in names {
        not is_record_file(name) or any id, _ in result.records { name == "{id}.json" }
      }
    }
  }

  // Nor is a record whose file is gone, if any other still names it.
  claim if succeeds { has_all_named(result) }

  _lock = locks.on_everything(@folder, @wait)
  @settle()
  var found = List<Record>()
  names = io.list_names("{@folder}/records")
  for at, name in names {
    invariant every Registry.load returned record {
      any other in found { identical(other, record) }
    }

    invariant every done in names[..at] {
      not is_record_file(done) or any record in found { done == "{record.id}.json" }
    }

    // This skips what an interrupted save or an editor has left behind.
    if name.starts_with(".") { continue }
    stem = name.strip_suffix(".json") else continue
    id = Id.of(stem)
      else fail Damage { id: stem, problem: "has a file whose name isn't an identifier" }
    found.push(@load(id))
  }

  herd = Herd.of(found)
  check_none_missing(herd)
  chain.check_links_are_explained(herd)
  herd
}

spec fn is_record_file(name: Str) -> Bool { name.ends_with(".json") and not name.starts_with(".") }

spec fn has_all_named(herd: Herd) -> Bool {
  every _, record in herd.records {
    every other: Id { not record.names(other) or herd.records.has(other) }
  }
}

fn check_none_missing(herd: Herd) {
  claim succeeds == has_all_named(herd)

  for _, record in herd.records {
    for id in record.named() {
      if not herd.records.has(id) { fail Damage { id, problem: "is missing" } }
    }
  }
}

// One or two animals, which no other command can change until this is dropped.
type Turn { herd: Herd, held: Locks }

fn Registry.take_turn(self, first: Id, second: Id) -> Turn {
  claim if succeeds { result.held.folder == @folder }

  loop {
    // Both are looked up first, so that an unknown one doesn't hide that the other is lost.
    (one, other) = (@look_up(first), @look_up(second))
    var ids: List<Id> = [
      @follow(one else fail NoSuchRecord { id: first }),
      @follow(other else fail NoSuchRecord { id: second }),
    ]
    ids.sort()
    ids.dedup()
    held = locks.on_records(@folder, ids, @wait)

    // A backup that was restored while we waited may not have these records.
    if not ids.all(id => io.exists(@path_of(id))) { continue }

    // If either was merged elsewhere or split off before we got its lock, then we hold the wrong
    // lock. It has to be dropped first, since the right one may come earlier in the order. Each
    // time around, some other merge or retraction has finished, so the commands as a whole never
    // stall.
    herd = @read_animals(held) else continue
    for id in [first, second] {
      if not herd.records.has(id) and ids.has(@follow(@load(id))) {
        fail Damage { id, problem: "leads to a record that doesn't list it" }
      }
    }

    ends = [herd.current.get(first) else continue, herd.current.get(second) else continue]
    if ids.all(id => ends.has(id)) { return Turn { herd, held } }
  }
}

// Reads the animals of the locked records, or returns none if one of those is no longer current.
fn Registry.read_animals(self, held: Locks) -> Herd? {
  claim never uses files except [files.read, Registry.settle]
  claim every whole: Herd {
    if succeeds and result is some(herd) and reads_agree(whole, held.ids) {
      herd.is_part_of(whole, held.ids)
    }
  }

  currents = held.ids.map(id => @load(id))
  if currents.any(record => record.link is not none) { return none }

  @settle()
  prove every whole: Herd {
    if reads_agree(whole, held.ids) { are_members(whole, held.ids, currents) }
  }

  found = @with_absorbed(held, currents)
  prove every whole: Herd {
    if are_members(whole, held.ids, found) and is_searched(whole, found, []) {
      every id, _ in whole.records {
        if whole.leads_to(id, held.ids) { has_id(found, id) }
      }
    }
  } by {
    prove every id, _ in whole.records {
      if whole.leads_to(id, held.ids) { has_id(found, id) }
    } by {
      search_finds(whole, held.ids, found, id)
    }
  }

  Herd.of(found)
}

// What the locks of `ends` are for: while they're held, those animals' records stay as they are in
// `whole`, and no record joins them. Other animals may change between any two reads.
spec fn reads_agree(whole: Herd, ends: [Id]) -> Bool {
  every Registry.load(_, id) returned record { agrees(whole, ends, id, record) }
}

spec fn agrees(whole: Herd, ends: [Id], id: Id, record: Record) -> Bool {
  if ends.has(id) or whole.leads_to(id, ends) {
    whole.holds(record)
  } else {
    not (record.link is some(link) and whole.leads_to(link.to, ends))
  }
}

// Follows forwarding links to a record that was current a moment ago. This takes no lock, so a
// merge or a split may make that the wrong one. But it can't lead into a locked animal from
// outside.
fn Registry.follow(self, take record: Record) -> Id {
  while record.link is some(link) {
    target = @load(link.to)
    if not target.precedes(record) {
      fail Damage { id: record.id, problem: "forwards to {link.to}, which isn't an earlier record" }
    }

    record = target
  }

  record.id
}

// Adds every record that forwards to one of these, directly or not.
fn Registry.with_absorbed(self, held: Locks, currents: [Record]) -> List<Record> {
  claim every whole: Herd {
    if succeeds and reads_agree(whole, held.ids) and are_members(whole, held.ids, currents) {
      are_members(whole, held.ids, result) and is_searched(whole, result, [])
    }
  }

  claim if succeeds {
    every record in currents { has_id(result, record.id) }
  }

  var found = List<Record>(), waiting = copy currents
  while waiting.pop() is some(record) {
    invariant every first in currents { has_id(found, first.id) or has_id(waiting, first.id) }
    invariant every whole: Herd {
      if reads_agree(whole, held.ids) and are_members(whole, held.ids, currents) {
        are_members(whole, held.ids, found)
          and are_members(whole, held.ids, waiting)
          and is_searched(whole, found, waiting)
      }
    }

    waiting.append(@forwarding_to(held, record))
    found.push(record)
  }

  found
}

// Reads the records that forward straight to this one.
fn Registry.forwarding_to(self, held: Locks, record: Record) -> List<Record> {
  claim every whole: Herd {
    if succeeds and reads_agree(whole, held.ids) and whole.leads_to(record.id, held.ids) {
      are_members(whole, held.ids, result)
        and every id in record.absorbed { has_id(result, id) or not whole.forwards(id, record.id) }
    }
  }

  var found = List<Record>()
  for id in record.absorbed {
    invariant every whole: Herd {
      if reads_agree(whole, held.ids) and whole.leads_to(record.id, held.ids) {
        are_members(whole, held.ids, found) and every other in record.absorbed {
          _rest.has(other) or has_id(found, other) or not whole.forwards(other, record.id)
        }
      }
    }

    listed = @load(id)
    if listed.link is some(link) and link.to == record.id { found.push(listed) }
  }

  found
}

spec fn are_members(whole: Herd, ends: [Id], records: [Record]) -> Bool {
  every record in records { whole.holds(record) and whole.leads_to(record.id, ends) }
}

// Whatever forwards to a record that's been found has been found too, or is waiting.
spec fn is_searched(whole: Herd, found: [Record], waiting: [Record]) -> Bool {
  every record in found {
    every id in record.absorbed {
      has_id(found, id) or has_id(waiting, id) or not whole.forwards(id, record.id)
    }
  }
}

// An old copy of a file, put back by hand, doesn't list the records that have forwarded to it
// since, so they're missing from the herd. This fails if one of those was declared different from a
// record that's in it. Other animals needn't be locked, since only our locks' holder can link them
// to ours.
fn Registry.check_rivals(self, herd: Herd) {
  var waiting = List<Id>(), checked = Set<Id>()
  for _, record in herd.records {
    waiting.append(record.differences.keys() + record.opposed_by.keys())
  }

  while waiting.pop() is some(id) {
    if herd.records.has(id) or checked.has(id) { continue }
    checked.add(id)
    link = @load(id).link else continue
    if herd.records.has(link.to) {
      fail Damage { id, problem: "forwards to {link.to}, which doesn't list it" }
    }

    waiting.push(link.to)
  }
}

// A command that was killed may have left a save that can be read, but that a power cut would undo.
// This makes it durable, before anything is built on it or shown.
fn Registry.settle(self) {
  claim never uses files except [io.sync]

  io.sync("{@folder}/records")
}

fn Registry.find(self, id: Id) -> Record? {
  // A file that can't be read is never taken for one that isn't there.
  claim if succeeds and result is none {
    any io.read(path, _) failed io.Error { reason: :missing, .. } { path == @path_of(id) }
  }

  saved = io.read(@path_of(id)) catch io.Error { reason: :missing, .. } { return none }
  record = json.decode_saved<Record>(saved) catch e {
    fail Damage { id, problem: "can't be read: {e}" }
  }

  if record.id != id {
    fail Damage { id, problem: "has the contents of record {record.id}" }
  }

  record
}

// Reads a record that a reviewer asked for. Returns none if it's unknown, and fails if it's lost.
fn Registry.look_up(self, id: Id) -> Record? {
  if @find(id) is some(record) { return record }

  // It may have been added and judged since we looked, so it's only lost if it's still not there.
  if io.exists(locks.path_of(@folder, id)) and @is_named(id) { @load(id) } else { none }
}

// This may read every record. They needn't be locked, as none names a record before it's saved.
fn Registry.is_named(self, id: Id) -> Bool {
  // A listing may miss a file that's being replaced just then, so this takes two.
  @listed_ids().union(@listed_ids()).any(other => @load(other).named().has(id))
}

// A record that this doesn't find stays missing while the lock is held, unless that's deleted.
fn Registry.find_locked(self, held: Locks, id: Id) -> Record? {
  proved require held.ids.has(id)
  claim if succeeds and result is none { Registry.find(id: id) returned none }

  @find(id)
}

// Reads a record that's known to have existed. No command removes one.
fn Registry.load(self, id: Id) -> Record {
  claim if succeeds { result.id == id }

  @find(id) else fail Damage { id, problem: "is missing" }
}

// This borrows the locks, so that they can't be dropped before the save is done.
fn Registry.save(self, held: Locks, record: Record) {
  proved require held.folder == @folder
  claim if succeeds { io.save returned _ }
  claim before io.save(path, contents, durable) {
    path == @path_of(record.id) and contents == (json.encode(record) + "\n").bytes and durable
  }

  began = Clock.monotonic()
  loop {
    io.save(@path_of(record.id), json.encode(record) + "\n") catch io.Error { reason: :busy, .. } {
      // An `add` whose lock file was deleted has yet to find that the record is there.
      if Clock.monotonic() - began >= @wait { fail @busy(record.id) }
      _ = Timer.sleep(5ms)  // `tasks.sleep` would bring in the whole runtime for tasks.
      continue
    }

    return
  }
}

// Returns false if another `add` saved the record first, as one can if its lock's file is deleted.
fn Registry.save_new(self, held: Locks, record: Record) -> Bool {
  proved require held.folder == @folder
  claim if succeeds { result == (io.save_new returned _) }
  claim never uses files except [io.save_new]
  claim before io.save_new(path, contents, _) {
    path == @path_of(record.id) and contents == (json.encode(record) + "\n").bytes
  }

  io.save_new(@path_of(record.id), json.encode(record) + "\n", @wait) catch e {
    if e.reason is :exists { return false }
    fail if e.reason is :busy { @busy(record.id) } else { e }
  }

  true
}

// People delete the file that they're told is busy, so that mustn't be the record's.
fn Registry.busy(self, id: Id) -> io.Error { io.error(locks.path_of(@folder, id), :busy) }

fn Registry.path_of(self, id: Id) -> Path { "{@folder}/records/{id}.json" }
