# Reviews

## 2027-01-08, at 64ea0ad: no bug found
All of this was run on the built program, and the drawn commands were compared with a new model.
- 60,000 drawn commands, with many tied and corrected dates. Over 5,000 were cut short by a kill or
  a disk error at a write, a sync or a rename. Each happened whole or not at all.
- 1,280 rounds of four commands at once, with their system calls delayed. Each round's answers
  fitted some order of the four, leaving aside the order of the rows in `judgments` (see 4 below).
- 100 registries that were written by three earlier releases in turn, and then by this one.
- Over 3,000 restores of one old file, with each pair then merged in turn. No merge overrode a
  difference that was still in the files.
- Years 0000 and 9999, leap days, identifiers of 200 characters or like `A.json`, text that's blank,
  invalid or 130 KB long, files cut short or copied, links, a registry inside another, a full
  output, and `--wait`.
- 50,000 sightings, with animals of 10,000. The slowest command took 3.5 s. A correction waited up
  to 3.6 s behind four loops of `count`.

Not tried: a real power cut, and reviewers with separate accounts.

### For the owner to decide
Each starts with sightings A, B and C, added on successive days. Worst first.

1. **Should `add` refuse an identifier whose file was lost?** Run `same A B` and `different B C`,
   and delete records/B.json. `count` reports that B is missing, but `correct B` says "there's no
   record B", which invites adding it again. `add B` then prints `Added B.`, `count` passes with 3
   giraffes, and `same B C` merges them. Both judgments are gone, and so is the warning. README.md
   advises against adding it again, but the program doesn't.
2. **How is a registry mended when an old file brings back a difference?** Run `same B A` and
   `different B C`, and copy B.json. Run `retract B C` and `same A C`, and put the copy back.
   `count` says "record B is merged with C, which was declared different". So do `history A`,
   `retract B C` and `retract A C`. README.md's table has no row for this message. It came up in 24
   of the drawn restores. The owner accepted having no repair command before there were retractions.
3. **Is it clear enough that a passing `count` doesn't vouch for a restore?** Copy B.json, run
   `correct B --date 2025-01-01` and `different B C`, and put the copy back. `count` passes, the old
   date is back, and `same B C` merges them. Likewise an old file can undo a retraction, and erase
   it from `judgments`. NOTES.md says that the owner accepts this, but "Restoring files" in
   README.md can be read as saying that all is well once `count` passes.
4. **Is a judgment made when it's typed, or when it's saved?** Run `same A B`, and hold locks/A with
   `flock`. Start `same A C`, then `same B C`, and let go. In 11 of 20 tries the second merged C,
   and the first printed `Already known`, with the second in its chain. Yet `judgments A` listed the
   confirmation before the merge that it relied on. Commands run one after another never give that
   (rule 6 in NOTES.md), but it is the order in which they were typed. No count or refusal is wrong.
