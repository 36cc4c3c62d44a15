# One Giraffe, One Record

`giraffe` counts giraffes from sightings. Each sighting opens a record, and reviewers declare that
two records are the same animal or different ones. Any number of them can work at once. A judgment
that contradicts standing ones is refused, with the chain of judgments that rules it out. A wrong
one can be retracted, and a mistyped sighting can be corrected.

## Using it
Build it with `stet release -o out/giraffe`, and put out/ on your PATH. It runs on Linux.

    $ giraffe init
    The registry is ready.
    $ giraffe add Twiga --date 2026-11-02 --place "Hoanib river"
    Added Twiga.
    $ giraffe add G17 --date 2026-11-02 --place "Hoanib river" --note "beside Twiga"
    Added G17.
    $ giraffe add G52 --date 2026-12-19 --place Purros
    Added G52.
    $ giraffe different Twiga G17 --by Uapi --note "in one photo"
    Recorded: Twiga and G17 are different animals.
    $ giraffe same G52 Twiga --by Ndapewa --note "star on the neck"
    Merged: G52 now forwards to Twiga.
    $ giraffe same G52 G17 --by Tangeni
    Refused: G52 and G17 are different animals.
      G52 is the same as Twiga     Ndapewa  2027-01-07  star on the neck
      Twiga is different from G17  Uapi     2027-01-07  in one photo
    $ giraffe count
    2 giraffes in 3 sightings
    $ giraffe history G52
    Twiga: 2 sightings
      2026-11-02  Twiga  Hoanib river
      2026-12-19  G52    Purros

Records that nobody has merged count as separate animals, so the head count falls as review goes on.
A judgment carries the day that it's made, in UTC, so you'll see today's date for 2027-01-07.

`history` alone lists every animal, and `why G52 G17` shows a chain without making a judgment. A
retired identifier works wherever a current one does. After a crash or a failure, run the command
again: nothing is done twice, and there's nothing to repair.

To find a mistake, list the judgments about an animal. Then retract it, by the two identifiers that
it compared, in either order. Everything is then as if it had never been made, except that it's
still listed.

    $ giraffe retract Twiga G52 --by Uapi --note "the star is mud"
    Retracted: Twiga is the same as G52.
    Split into Twiga (1 sighting) and G52 (1 sighting).
    $ giraffe judgments Twiga
    Twiga: 2 judgments
      Twiga is different from G17  Uapi     2027-01-07  in one photo
      G52 is the same as Twiga     Ndapewa  2027-01-07  star on the neck
      retracted                    Uapi     2027-01-07  the star is mud

A judgment that already follows from others is a confirmation. It prints `Already known`, but it's
saved like any other, and still stands if those are retracted. Confirmations that were made before
`retract` was added weren't kept, so make them again if they should count. The other judgments in an
older registry can be listed and retracted.

To correct a sighting, give the identifier that it was added as, merged or not, and any of `--date`,
`--place` and `--note`. The details that you leave out stay, and `--note ""` clears the note.

    $ giraffe correct G52 --place "Purros canyon" --note "photo 0412"
    Corrected G52.
      was  2026-12-19  Purros
      now  2026-12-19  Purros canyon  photo 0412

Every answer is then as if it had been typed that way, and `add` compares with the new details. An
animal goes by the identifier of its earliest sighting, so a corrected date may rename it.

The registry is the folder `giraffes`, or the one given by `--registry`. Everyone who uses it needs
to write its files, so reviewers with their own accounts need a shared group and a umask of 002.
Make the folder before `init`, as in `install -d -g GROUP -m 2775 giraffes`, so that new files get
that group.
Keep it on a disk of the machine where they run the commands. A command waits for the locks that it
needs, or with `--wait 30s` gives up on one after that long.
Have everyone use the same release, since an earlier one may report a later one's files as damaged.

| Exit code | Meaning |
|-|-|
| 0 | Done, or already known, retracted or correct |
| 1 | Refused |
| 2 | A mistake in the command, or an unknown record or registry |
| 3 | The disk or the output failed, or the registry is damaged |
| 4 | It gave up waiting for a lock |

## When a command waits
No lock is ever stale, since it ends with the command that holds it. Deleting files in locks/ is
harmless at any moment, but releases nothing. The next command that needs a deleted one waits for
all the commands under way, even those about other animals, and `--wait` applies as usual. Deleting
the folder locks/ itself isn't covered, and nor is making files in it by hand while people work:
either can let two commands save over each other. Never delete records/, even if a message names it.

To see who holds the registry's locks, run this, with `sudo` if reviewers have their own accounts:

    lslocks --notruncate --output PID,COMMAND,PATH | grep -F "$(realpath giraffes)/"

A command that's at work holds records/, and its animals' files in locks/. One that's waiting for
the whole registry, such as `count`, holds the folder locks/. Set `PID` to the number that begins a
line, to see whose command it is:

    ps -o user,stat,args -p "$PID"

A `T` under STAT means that it's suspended, as by Ctrl-Z. `kill -CONT "$PID"` resumes it, and
`kill -KILL "$PID"` ends it, which is safe at any moment.

## Backing up
This copies the registry as it is at one moment into a new folder, `backup`. People can go on
working, and their commands wait while it copies. A plain `cp` may mix files from different moments.

    mkdir backup && mkdir backup/locks &&
      flock giraffes/locks/ flock giraffes/records/ cp -a giraffes/records/ backup/unfinished &&
      ls giraffes/locks/ | (cd backup/locks && xargs -r touch) &&
      sync -f backup && mv backup/unfinished backup/records &&
      giraffe -r backup count

It has worked if it prints a head count. It never overwrites a backup, so move the last one away
first. One that was cut short isn't a registry, and can't be restored by mistake.

## Restoring a backup
This replaces the registry with the folder `backup`. All that was done since is lost, so keep a copy
of `giraffes` if you may want it. Have everyone stop first: a command that overlaps the restore does
no harm, but may fail to read its records. If a shared registry's folder is gone, first make it with
`install`, as above.

    giraffe -r backup count &&
      giraffe init &&
      flock giraffes/locks/ flock giraffes/records/ sh -c '
        find giraffes/records/ giraffes/locks/ -mindepth 1 -delete &&
        cp -R --no-preserve=mode backup/records backup/locks giraffes/ && sync -f giraffes' &&
      echo "The backup is restored."

If the backup fails `count`, nothing is changed. If the restore is cut short, run it again before
anyone works, since a half-filled registry may still pass `count`.

## Mending
Restore a whole backup if you can. If you put back single files, run `count` before anything else.
Other commands read only some records, so until `count` passes, they may leave out a sighting or
accept a judgment that they should refuse. Even once it passes, an old file may have brought back a
retracted judgment, lost a later one, or undone a correction of its sighting.

There's no repair command. To mend a registry, have everyone stop, and keep a copy of it. Then paste
these two functions into your shell, in the folder that has `giraffes`. The steps need `jq`.

    all_records() { find giraffes/records/ -name '[!.]*.json' -exec cat {} +; }
    edit_record() {
      file=giraffes/records/$1.json && shift &&
        jq -c "$@" "$file" > "$file~" && sync "$file~" && mv "$file~" "$file"
    }

Run `count`, and find its message below. Set `X` and `Y` to the identifiers in it, as in
`export X=B Y=C`, and take that row's step. It reports one fault at a time, so repeat that until it
passes. Every sighting that still has a file is kept.

| If `count` says | See |
|-|-|
| `record Y is missing` | [A lost file](#a-lost-file) |
| `record X forwards to Y, which isn't an earlier record`, and Y's file is gone | [A lost file](#a-lost-file) |
| `record X forwards to Y, which isn't an earlier record` | [Merges that don't add up](#merges-that-dont-add-up) |
| `record X forwards to Y, which doesn't list it` | [A record that isn't listed](#a-record-that-isnt-listed) |
| `record X is merged with Y, which was declared different` | [A merge and a difference that clash](#a-merge-and-a-difference-that-clash) |
| `record X was merged by a judgment about Y, another animal` | [Merges that don't add up](#merges-that-dont-add-up) |
| `record X isn't joined to Y by the saved judgments` | [Merges that don't add up](#merges-that-dont-add-up) |

If a record can't be read, or has the contents of another, move its file out of records/ and treat
it as lost. Move out any file whose name isn't an identifier, too.

### A lost file
While another record names a lost one, every command that's given its identifier, even `add`, says
that it's missing. That relies on its file in locks/. If that's gone too, they take it for an
unknown identifier, and `add` opens a new record with none of its judgments.

Put the file back if you have a copy. If not, set `DATE` and `PLACE` from the field notes, and enter
the sighting again, with any `--note`. The first date lets any record forward to it, and no answer
shows that one once it's corrected.

    rm -f "giraffes/locks/$Y" &&
      giraffe add "$Y" --date 0000-01-01 --place "$PLACE" &&
      giraffe correct "$Y" --date "$DATE"

The judgments and retractions that were saved in the file are lost. This lists the judgments that
the other files hint at, though some of those may have been retracted, or never finished:

    all_records | jq -r '
      (select(.absorbed[]? == env.Y) | "same \(env.Y) \(.id)"),
      (select(.opposed_by[]? == env.Y) | "different \(env.Y) \(.id)")'

Go on with `count`. Before anyone else works, have a reviewer make the right ones again.

### A record that isn't listed
This lists in Y all the records that forward to it, and changes no judgment:

    all_records | edit_record "$Y" --slurpfile all /dev/stdin '
      .absorbed = (.absorbed + [$all[] | select(.link.to == env.Y) | .id] | unique)'

### A merge and a difference that clash
An old file has brought back a difference or a merge that was retracted. Whichever it was, begin by
setting the difference aside in a file:

    jq -ce '.differences[env.Y] // empty' "giraffes/records/$X.json" >> "$X+$Y.difference" &&
      edit_record "$X" 'del(.differences[env.Y])'

Once `count` passes, choose. That file has who declared the difference, and `giraffe why "$X" "$Y"`
shows the merges. If the merges are right, you're done. If the difference is, `retract` a wrong
merge that `why` shows, and repeat that until the two are no longer the same animal. Then put the
difference back, with its own reviewer, date and note:

    giraffe different "$X" "$Y" --by mending &&
      edit_record "$X" --slurpfile saved "$X+$Y.difference" '.differences[env.Y] = $saved[-1]'

### Merges that don't add up
A lost or old file has taken with it a merge that others relied on. If you know which, try making it
again with `same`. Otherwise, set X's merges aside in a file:

    jq '{link, matches}' "giraffes/records/$X.json" >> "$X.merges" &&
      edit_record "$X" 'del(.link, .matches)'

Once `count` passes, run `same` on each `first` and `second` in that file that are really one animal.

## How it works
Each record is a JSON file. A merge follows the links from both identifiers, and takes an `flock` on
both current records, in order of identifier. If either has just been merged or split, it lets go
and starts again. It then reads both animals whole, and looks for a difference between them. If
there's none, it lists the retired record in the kept one, and then saves the forwarding link and
the judgment. That last rename is the merge, and no sighting ever moves. A difference is saved in
the same way: the second record lists the first, and then the first is saved with the judgment.

A retraction takes the same locks. It first moves links and judgments between the animal's files, in
ways that change no answer, until one record holds both the judgment and the only link between the
two parts. It then saves that record with the retraction in their place. That last rename is the
retraction, so a crash before it leaves nothing to undo. At worst it saves every record that leaves,
which took 3 seconds for 10,000.

A correction locks and reads its animal, and saves one record. Links are ordered by the dates as
they were first typed, so it has none to turn around: a record whose date is corrected keeps the old
one as `mistyped_date`, which no answer shows. An animal's current record, which has its lock, may
then not be the one that it goes by. `Merged: X now forwards to Y` gives the two animals' names.

A deleted lock file is only made again by a command that has the whole registry to itself, when
nobody can still hold the old one. That command keeps everyone out until it ends. `add` makes a new
sighting's without waiting for other animals, and its rename never replaces a file.

Otherwise, commands about other animals go on. Only `count` and a full `history` hold up everyone,
while they wait for the commands under way and read the registry. That takes about half a second
for 50,000 sightings. `judgments` locks just its own animal, but reads every file too, since the
first release listed a difference in only one of its records. So it fails if any can't be read.
A command also reads them if it's given an identifier that has a lock file but no record, to tell a
lost record from an `add` that was killed. If it meets a file that can't be read, it reports that
damage and doesn't guess. A new identifier has no lock file, so adding it reads none.

## What's proved and what's tested
The proofs are about what a command works out and saves. They assume that the registry is undamaged,
and that the locks keep others out. A command that fails or is killed gives no answer, so what they
say about answers doesn't cover it. Crashes, the locks themselves, the files' JSON, the command line
and the printed text are only tested.

**Proved of a judgment:**
- It never puts two records with a standing difference into one animal.
- Afterward, every identifier still leads to exactly one current record, with no loops.
- A merge joins just the two animals, and no judgment adds, loses or changes a sighting.
- It's refused exactly when it contradicts the standing ones. Reading just its two animals gives the
  same answer as reading the whole registry would.

**Proved of a retraction:**
- It retracts a judgment exactly when the two identifiers have a standing one. Afterward that
  judgment no longer stands, and every other one in those animals still does.
- It takes effect in its last save, which changes one record. The saves before that leave the
  animals and their standing judgments as they were. This relies on a check of each step as it runs.

**Proved of a correction:**
- It changes just the details that were given, in one save of that record, before it's reported. If
  they were already right, it saves nothing.
- It changes no other sighting, no link, and no judgment or retraction.

**Proved of reading and saving:**
- Having locked an animal, a command reads all of its records, unchanged, and takes in no others.
- A command locks records in order of identifier. It holds those locks from the read that a save is
  based on until its last save.
- No save drops a retraction, and only `correct` changes a sighting. Only `retract` changes a link
  that's already there, or takes a standing judgment out of a record.
- A file that can't be read is never taken for a missing one, and `add` never replaces a record.
- A judgment or a retraction is dated after its command has locked and read its animals.
- A judgment that's refused, repeats its pair's standing one or names one record twice saves
  nothing. Any other is saved before it's reported. A `retract` that finds no standing judgment
  saves nothing.
- Before a merge or a difference is saved in one record, the other record is saved with a mention of
  it. Each save asks for a write that will survive a power cut.

**Proved of the answers:**
- `count` and a full `history` read every record that's in the folder's listing, and give no answer
  if one of those names a record whose file is gone.
- The head count has one giraffe for each current record.
- The histories have each animal once, and each sighting once, under its own animal. An animal's
  sightings are in order of date. The order of the animals is only tested.
- An animal is named after a sighting with its earliest date, as corrected. Which one wins a tie,
  and that each answer uses this name, are only tested.
- A chain runs unbroken between the two records, by standing judgments. It has one difference
  if they're different animals and none if they're the same, and no such chain is shorter.
- `judgments` takes just the judgments that name the animal from the files that it reads, retracted
  or not, and a standing one only once. Finding those files, and the order, are only tested.

**Checked as it runs:** If a check fails, the command stops, and no sighting or judgment changes.
- Whenever an animal is read: that its identifiers lead to one current record with no loops, that
  the standing judgments join just its records, and that it has no difference within it.
- Before a retraction's last save: the same, of the animals that it would leave. So a split is
  checked on every call, and isn't proved to be right beforehand.
- Before a merge: that an old copy of one file, put back by hand, isn't hiding a difference that's
  saved in another file. Old copies of several files can get past this check. So can one, if the
  difference dates from the first release.
- In `count`: that the links, merges and differences of the whole registry agree with each other.
  That doesn't show that nothing was lost. It can pass after an old file has undone a judgment, a
  retraction or a correction, or after the loss of a file that no other names.

**Only tested:**
- That the locks really keep others out and never deadlock, and that `count` and a full `history`
  hold theirs. Pairs of commands are interleaved at each file operation, three race in simulation,
  and eight real processes race while some are killed.
- That deleting lock files is harmless, with drawn pairs of commands and among the real processes.
- That every command reports a lost record which another names, after drawn judgments.
- The commands on this page for finding a lock's holder, backing up, restoring and mending, which
  test/readme.py runs as they're written. It mends drawn registries with lost and old files.
- That no sighting, judgment, retraction or correction is lost or doubled by a crash, even one in
  `init`. A kill, a power cut and a failing disk are simulated at each file operation.
- That every answer after a correction is the one that typing it correctly would have given. Drawn
  commands are run on a corrected registry and on a correctly typed one, and have to print the same.
- That the check before a merge finds what it should, and that a `count` which passes agrees with
  the judgments that are left, with drawn judgments and any one file put back.
- That a retraction's steps always pass their checks, and that `retract` tells a pair whose judgment
  was retracted from one that never had one.
- That a record reads back from its JSON, even an earlier release's, that a command ends, and that
  it reports no damage in a sound registry.
- Reading the command line, choosing which animals to lock, and printing the answers. Exit codes,
  counts, histories, splits and lists of judgments are compared with a plain model.
