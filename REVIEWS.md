# Reviews

## 2027-01-08, at 64ea0ad: no bug found
All of this was run on the built program, and the drawn commands were compared with a new model.
- 60,000 drawn commands, with many tied and corrected dates. Over 5,000 were cut short by a kill or
  a disk error at a write, a sync or a rename. Each happened whole or not at all.
- 1,280 rounds of four commands at once, with their system calls delayed. Each round's answers
  fitted some order of the four, leaving aside the order of the rows in `judgments` (see 4 below).
- 100 registries that were written by three earlier releases in turn, and then by this one.
- Over 3,000 restores of one old file, with each pair then merged in turn. No merge overrode a
  difference that was still in the files.
- Years 0000 and 9999, leap days, identifiers of 200 characters or like `A.json`, text that's blank,
  invalid or 130 KB long, files cut short or copied, links, a registry inside another, a full
  output, and `--wait`.
- 50,000 sightings, with animals of 10,000. The slowest command took 3.5 s. A correction waited up
  to 3.6 s behind four loops of `count`.

Not tried: a real power cut, and reviewers with separate accounts.

### For the owner to decide
Each starts with sightings A, B and C, added on successive days. Worst first.

1. **Should `add` refuse an identifier whose file was lost?** Run `same A B` and `different B C`,
   and delete records/B.json. `count` reports that B is missing, but `correct B` says "there's no
   record B", which invites adding it again. `add B` then prints `Added B.`, `count` passes with 3
   giraffes, and `same B C` merges them. Both judgments are gone, and so is the warning. README.md
   advises against adding it again, but the program doesn't.
2. **How is a registry mended when an old file brings back a difference?** Run `same B A` and
   `different B C`, and copy B.json. Run `retract B C` and `same A C`, and put the copy back.
   `count` says "record B is merged with C, which was declared different". So do `history A`,
   `retract B C` and `retract A C`. README.md's table has no row for this message. It came up in 24
   of the drawn restores. The owner accepted having no repair command before there were retractions.
3. **Is it clear enough that a passing `count` doesn't vouch for a restore?** Copy B.json, run
   `correct B --date 2025-01-01` and `different B C`, and put the copy back. `count` passes, the old
   date is back, and `same B C` merges them. Likewise an old file can undo a retraction, and erase
   it from `judgments`. NOTES.md says that the owner accepts this, but "Restoring files" in
   README.md can be read as saying that all is well once `count` passes.
4. **Is a judgment made when it's typed, or when it's saved?** Run `same A B`, and hold locks/A with
   `flock`. Start `same A C`, then `same B C`, and let go. In 11 of 20 tries the second merged C,
   and the first printed `Already known`, with the second in its chain. Yet `judgments A` listed the
   confirmation before the merge that it relied on. Commands run one after another never give that
   (rule 6 in NOTES.md), but it is the order in which they were typed. No count or refusal is wrong.

## 2027-01-08, a second review, at b0a5d5d: no bug found
This looked where the review above didn't, mostly with the build from `stet release`.
- Registries named by `.`, `..`, a link or odd bytes. Values that look like options, identifiers
  like `help` and `null`, other date formats, click letters, control characters and time zones.
- Closed standard streams, limits on open files and file size, a copy made of hard links, and a
  registry that has lost locks/.
- 600 retractions sent SIGINT, SIGTERM or SIGHUP, which ended 216. Each happened whole or not at
  all, and running it again finished it and left no temporary file.
- The system calls of each command that saves. A file is synced before its rename, and the folder
  before the next save or the answer.
- 1,500 registries whose five files came from different moments, with 45,000 judgments and
  retractions. None panicked. `count` failed in 628, and README.md's table mended all but 5, which
  are question 2 above.
- 1,800 sightings with 820,000 judgments among them. The slowest command took 0.6 s.
- `judgments` while a file with a first release's difference was being corrected, 880 times on ext4
  and tmpfs. It never left the difference out.
- README.md's setup for a shared group gives the right modes and group, and a save keeps them.

Not tried: a real power cut, commands run from separate accounts, and other file systems.

### For the owner to decide
Worst first.

1. **Should staff be told never to delete a lock file?** While `same A B` is stalled just before its
   first rename, `--wait 200ms different A B` says "gave up waiting for another command to release
   giraffes/locks/A". Delete that file, as one might a stale lock, and then locks/B, which the next
   try names. `different A B` now prints `Recorded`, and the stalled command then prints `Merged`.
   A and B are one animal, the difference is gone from `judgments`, and `count` passes. Neither
   README.md nor the message warns against this.
2. **How should a backup be made?** README.md only says how to restore one. Of 20 copies of 5,000
   sightings, made by `cp -a` while one reviewer merged, 6 failed `count` with "forwards to …, which
   doesn't list it". All 20 made by `flock giraffes/records cp -a giraffes backup` passed. Also,
   "Restore the whole folder" doesn't say to move the present one away first. Copying a backup over
   it leaves the records that were added since, and `count` then fails in the same way if one of
   those was merged with an older record.
3. **Is it fast enough to undo a long run of wrong merges?** Join 1,000 sightings by `same` on the
   first and second, the second and third, and so on. Retracting those 999 judgments oldest first,
   as `judgments` lists them, took 203 s, and newest first took 7 s. No one command took over 1.7 s,
   which is within what README.md says. Retracting and remaking each judgment of such an animal of
   400, as to mend a misspelled `--by`, took 248 s, and its `history` then took 0.46 s, up from
   under 0.01 s.
4. **May one suspended `count` hold up everyone?** Suspend a `count`, as Ctrl-Z would, while it's
   waiting for a merge. The merge finishes, but even an `add` of a new sighting then waits until
   the `count` is resumed or ended. README.md says that `count` holds up everyone, but the message
   names only giraffes/locks/, so nobody can tell from it whose command that is.
