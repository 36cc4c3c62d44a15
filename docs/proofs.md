# What's proved and what's tested
The proofs are about what a command works out and saves. They assume that the registry is undamaged,
and that the locks keep others out. A command that fails or is killed gives no answer, so what they
say about answers doesn't cover it. Crashes, the locks themselves, the files' JSON, the command line
and the printed text are only tested.

**Proved of a judgment:**
- It never puts two records with a standing difference into one animal.
- Afterward, every identifier still leads to exactly one current record, with no loops.
- A merge joins just the two animals, and no judgment adds, loses or changes a sighting.
- It's refused exactly when it contradicts the standing ones. Reading just its two animals gives the
  same answer as reading the whole registry would.

**Proved of a retraction:**
- It retracts a judgment exactly when the two identifiers have a standing one. Afterward that
  judgment no longer stands, and every other one in those animals still does.
- It takes effect in its last save, which changes one record. The saves before that leave the
  animals and their standing judgments as they were. This relies on a check of each step as it runs.

**Proved of a correction:**
- It changes just the details that were given, in one save of that record, before it's reported. If
  they were already right, it saves nothing.
- It changes no other sighting, no link, and no judgment or retraction.

**Proved of reading and saving:**
- Having locked an animal, a command reads all of its records, unchanged, and takes in no others.
- A command locks records in order of identifier. It holds those locks from the read that a save is
  based on until its last save.
- No save drops a retraction, and only `correct` changes a sighting. Only `retract` changes a link
  that's already there, or takes a standing judgment out of a record.
- A file that can't be read is never taken for a missing one, and `add` never replaces a record.
- A judgment or a retraction is dated after its command has locked and read its animals.
- A judgment that's refused, repeats its pair's standing one or names one record twice saves
  nothing. Any other is saved before it's reported. A `retract` that finds no standing judgment
  saves nothing.
- Before a merge or a difference is saved in one record, the other record is saved with a mention of
  it. Each save asks for a write that will survive a power cut.

**Proved of the answers:**
- `count` and a full `history` read every record that's in the folder's listing, and give no answer
  if one of those names a record whose file is gone.
- The head count has one giraffe for each current record.
- The histories have each animal once, and each sighting once, under its own animal. An animal's
  sightings are in order of date. The order of the animals is only tested.
- An animal is named after a sighting with its earliest date, as corrected. Which one wins a tie,
  and that each answer uses this name, are only tested.
- A chain runs unbroken between the two records, by standing judgments. It has one difference
  if they're different animals and none if they're the same, and no such chain is shorter.
- `judgments` takes just the judgments that name the animal from the files that it reads, retracted
  or not, and a standing one only once. Finding those files, and the order, are only tested.

**Checked as it runs:** If a check fails, the command stops, and no sighting or judgment changes.
- Whenever an animal is read: that its identifiers lead to one current record with no loops, that
  the standing judgments join just its records, and that it has no difference within it.
- Before a retraction's last save: the same, of the animals that it would leave. So a split is
  checked on every call, and isn't proved to be right beforehand.
- Before a merge: that an old copy of one file, put back by hand, isn't hiding a difference that's
  saved in another file. Old copies of several files can get past this check. So can one, if the
  difference dates from the first release.
- In `count`: that the links, merges and differences of the whole registry agree with each other.
  That doesn't show that nothing was lost. It can pass after an old file has undone a judgment, a
  retraction or a correction, or after the loss of a file that no other names.

**Only tested:**
- That the locks really keep others out and never deadlock, and that `count` and a full `history`
  hold theirs. Pairs of commands are interleaved at each file operation, three race in simulation,
  and eight real processes race while some are killed.
- That deleting lock files is harmless, with drawn pairs of commands and among the real processes.
- That every command reports a lost record which another names, after drawn judgments.
- README.md's examples, and the [steps](upkeep.md) for finding a lock's holder, backing up,
  restoring and mending. test/readme.py runs them as they're written, and mends drawn registries
  with lost and old files.
- That no sighting, judgment, retraction or correction is lost or doubled by a crash, even one in
  `init`. A kill, a power cut and a failing disk are simulated at each file operation.
- That every answer after a correction is the one that typing it correctly would have given. Drawn
  commands are run on a corrected registry and on a correctly typed one, and have to print the same.
- That the check before a merge finds what it should, and that a `count` which passes agrees with
  the judgments that are left, with drawn judgments and any one file put back.
- That a retraction's steps always pass their checks, and that `retract` tells a pair whose judgment
  was retracted from one that never had one.
- That a record reads back from its JSON, even an earlier release's, that a command ends, and that
  it reports no damage in a sound registry.
- Reading the command line, choosing which animals to lock, and printing the answers. Exit codes,
  counts, histories, splits and lists of judgments are compared with a plain model.

Power cuts are only simulated, and no test runs reviewers under separate accounts.
