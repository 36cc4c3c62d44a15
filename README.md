# One Giraffe, One Record

`giraffe` counts giraffes from sightings. Each sighting opens a record, and reviewers declare that
two records are the same animal or different ones. Any number of them can work at once. A judgment
that contradicts earlier ones is refused, with the chain of judgments that rules it out.

## Using it
Build it with `stet release -o out/giraffe`, and put out/ on your PATH. It runs on Linux.

    $ giraffe init
    The registry is ready.
    $ giraffe add Twiga --date 2026-11-02 --place "Hoanib river"
    Added Twiga.
    $ giraffe add G17 --date 2026-11-02 --place "Hoanib river" --note "beside Twiga"
    Added G17.
    $ giraffe add G52 --date 2026-12-19 --place Purros
    Added G52.
    $ giraffe different Twiga G17 --by Uapi --note "in one photo"
    Recorded: Twiga and G17 are different animals.
    $ giraffe same G52 Twiga --by Ndapewa --note "star on the neck"
    Merged: G52 now forwards to Twiga.
    $ giraffe same G52 G17 --by Tangeni
    Refused: G52 and G17 are different animals.
      G52 is the same as Twiga     Ndapewa  2027-01-07  star on the neck
      Twiga is different from G17  Uapi     2027-01-07  in one photo
    $ giraffe count
    2 giraffes in 3 sightings
    $ giraffe history G52
    Twiga: 2 sightings
      2026-11-02  Twiga  Hoanib river
      2026-12-19  G52    Purros

`history` alone lists every animal, and `why G52 G17` shows a chain without making a judgment. A
retired identifier works wherever a current one does. After a crash or a failure, run the command
again: nothing is done twice, and there's nothing to repair.

The registry is the folder `giraffes`, or the one given by `--registry`. Everyone who uses it needs
to write its files, so reviewers with their own accounts need a shared group and a umask of 002.
Keep it on a disk of the machine where they run the commands. A command waits for the locks that it
needs, or with `--wait 30s` gives up on one after that long.

| Exit code | Meaning |
|-|-|
| 0 | Done, or already known |
| 1 | Refused |
| 2 | A mistake in the command, or an unknown record or registry |
| 3 | The disk or the output failed, or the registry is damaged |
| 4 | It gave up waiting for a lock |

## How it works
Each record is a JSON file. A merge follows the links from both identifiers, and takes an `flock` on
both current records, in order of identifier. If either has just been merged elsewhere, it lets go
and starts again. It then reads both animals whole, and looks for a difference between them. If
there's none, it lists the retired record in the kept one, and then saves the forwarding link. That
last rename is the merge, and no sighting ever moves.

Commands about other animals go on meanwhile. Only `count` and a full `history` hold up everyone,
while they wait for the commands under way and read the registry. That takes about half a second
for 50,000 sightings.

## What's proved and what's tested
**Proved,** of the records that a command has read:
- A judgment never puts two records that were declared different into one animal.
- After a judgment, every identifier still leads to exactly one current record, with no loops.
- A merge joins just the two animals, and no judgment adds, loses or changes a sighting.
- A judgment is refused exactly when it contradicts the earlier ones.
- A merge saves its link only after saving the kept record with the retired one listed. A merge or a
  difference counts as recorded only once it has been saved.

**Checked whenever an animal is read:** that its records keep the first two rules. If they don't,
the command reports damage and changes nothing. `count` checks the whole registry in this way, so
run it after restoring files by hand.

**Only tested:**
- That a command finds all of an animal's records, and that the locks keep others out and never
  deadlock. Pairs of commands are interleaved at each file operation, three race in simulation, and
  eight real processes race while some are killed.
- That no sighting or recorded judgment is lost or doubled by a crash. A kill, a power cut and a
  failing disk are simulated at each file operation.
- The head count, the histories and the chains, which are compared with a plain model.
