# One Giraffe, One Record

`giraffe` is a Linux command that helps a conservancy count its giraffes. Staff enter each sighting
as a record, and reviewers compare the coat patterns and judge two records to be the same animal or
different ones. Any number of reviewers can work at once. A judgment that contradicts the others is
refused, with the chain of judgments that rules it out.

## Counting giraffes
Build the command with `stet release -o out/giraffe`, and put out/ on your PATH. Then try this in an
empty folder. `init` makes the registry, which is the folder that holds the records. A judgment
carries the day that it's made, in UTC, so you'll see today's date in place of 2027-01-07.

    $ giraffe init
    The registry is ready.
    $ giraffe add Twiga --date 2026-11-02 --place "Hoanib river"
    Added Twiga.
    $ giraffe add G17 --date 2026-11-02 --place "Hoanib river" --note "beside Twiga"
    Added G17.
    $ giraffe add G52 --date 2026-12-19 --place Purros
    Added G52.
    $ giraffe different Twiga G17 --by Uapi --note "in one photo"
    Recorded: Twiga and G17 are different animals.
    $ giraffe same G52 Twiga --by Ndapewa --note "star on the neck"
    Merged: G52 now forwards to Twiga.
    $ giraffe same G52 G17 --by Tangeni
    Refused: G52 and G17 are different animals.
      G52 is the same as Twiga     Ndapewa  2027-01-07  star on the neck
      Twiga is different from G17  Uapi     2027-01-07  in one photo
    $ giraffe count
    2 giraffes in 3 sightings
    $ giraffe history G52
    Twiga: 2 sightings
      2026-11-02  Twiga  Hoanib river
      2026-12-19  G52    Purros

A merged record forwards to the one that's kept, which is called the current record, and its own
identifier still works in every command. Records that nobody has merged count as separate animals,
so the head count falls as review goes on. `history` alone lists every animal, and `why G52 G17`
shows a chain without making a judgment.

## Fixing a mistake
A judgment stands until it's retracted. To find a wrong one, list the judgments about an animal.
Then retract it, by the two identifiers that it compared, in either order. Everything is then as if
it had never been made, except that it's still listed.

    $ giraffe retract Twiga G52 --by Uapi --note "the star is mud"
    Retracted: Twiga is the same as G52.
    Split into Twiga (1 sighting) and G52 (1 sighting).
    $ giraffe judgments Twiga
    Twiga: 2 judgments
      Twiga is different from G17  Uapi     2027-01-07  in one photo
      G52 is the same as Twiga     Ndapewa  2027-01-07  star on the neck
      retracted                    Uapi     2027-01-07  the star is mud

A judgment that already follows from others is a confirmation. It prints `Already known`, but it's
saved like any other, and still stands if those are retracted.

To correct a sighting, give the identifier that it was added as, merged or not, and any of `--date`,
`--place` and `--note`. The details that you leave out stay, and `--note ""` clears the note.

    $ giraffe correct G52 --place "Purros canyon" --note "photo 0412"
    Corrected G52.
      was  2026-12-19  Purros
      now  2026-12-19  Purros canyon  photo 0412

Every answer is then as if it had been typed that way, and `add` compares with the new details. An
animal goes by the identifier of its earliest sighting, so a corrected date may rename it.

## Working together
The registry is named `giraffes`, unless `--registry` gives another folder. Reviewers share it on
one machine, and need [a little setup](docs/upkeep.md#sharing-it) if they have their own accounts.
A command locks the animals that it's about, and waits if another command has them. With
`--wait 30s`, it gives up on a lock after that long. After a crash or a failure, run the command
again: nothing is done twice, and there's nothing to repair.

| Exit code | Meaning |
|-|-|
| 0 | Done, or already known, retracted or correct |
| 1 | Refused |
| 2 | A mistake in the command, or an unknown record or registry |
| 3 | The disk or the output failed, or the registry is damaged |
| 4 | It gave up waiting for a lock |

## What's proved and what's tested
The compiler proves these, assuming that the registry is undamaged and the locks keep others out:
- No judgment puts two records into one animal while a difference between them stands.
- After a judgment, every identifier still leads to exactly one current record, with no loops, and
  no sighting has been added, lost or changed.
- A judgment is refused exactly when it contradicts the standing ones. The chain that explains it is
  unbroken, and is as short as any.
- A correction changes just the given details of that one sighting.
- The head count has one giraffe for each current record, and the histories have each sighting once,
  under its own animal.

A retraction is checked on every call: it stops unless it takes back just the one judgment and
leaves the animals that the others give. That it always passes those checks is only tested.

Surviving a crash or a power cut is only tested too. So are the locks really keeping others out and
never deadlocking, the files' format, reading the command line and printing the answers.
[The full list](docs/proofs.md) gives these and the other guarantees, with their limits.

## Reading more
- [Looking after a registry](docs/upkeep.md) has the steps for sharing one, finding out why a
  command waits, backing up, restoring and mending. It also covers earlier releases.
- [How it works](docs/how-it-works.md) explains the files, the locks and what commands cost.
- [NOTES.md](NOTES.md) has the rules that must always hold, and the finer points of each command.
