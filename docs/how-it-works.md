# How it works
Each record is a JSON file. A merge follows the links from both identifiers, and takes an `flock` on
both current records, in order of identifier. If either has just been merged or split, it lets go
and starts again. It then reads both animals whole, and looks for a difference between them. If
there's none, it lists the retired record in the kept one, and then saves the forwarding link and
the judgment. That last rename is the merge, and no sighting ever moves. A difference is saved in
the same way: the second record lists the first, and then the first is saved with the judgment.

A retraction takes the same locks. It first moves links and judgments between the animal's files, in
ways that change no answer, until one record holds both the judgment and the only link between the
two parts. It then saves that record with the retraction in their place. That last rename is the
retraction, so a crash before it leaves nothing to undo. At worst it saves every record that leaves,
which took 3 seconds for 10,000.

A correction locks and reads its animal, and saves one record. Links are ordered by the dates as
they were first typed, so it has none to turn around: a record whose date is corrected keeps the old
one as `mistyped_date`, which no answer shows. An animal's current record, which has its lock, may
then not be the one that it goes by. `Merged: X now forwards to Y` gives the two animals' names.

A deleted lock file is only made again by a command that has the whole registry to itself, when
nobody can still hold the old one. That command keeps everyone out until it ends. `add` makes a new
sighting's without waiting for other animals, and its rename never replaces a file.

Otherwise, commands about other animals go on. Only `count` and a full `history` hold up everyone,
while they wait for the commands under way and read the registry. That takes about half a second
for 50,000 sightings. `judgments` locks just its own animal, but reads every file too, since the
first release listed a difference in only one of its records. So it fails if any can't be read.
A command also reads them if it's given an identifier that has a lock file but no record, to tell a
lost record from an `add` that was killed. If it meets a file that can't be read, it reports that
damage and doesn't guess. A new identifier has no lock file, so adding it reads none.

## Limits that the owner accepts
[Looking after a registry](upkeep.md) says how to work within these.
- Putting back an old copy of a file takes back what was saved in that file since. A merge doesn't
  read the whole registry to look for that, and there's no repair command.
- The search for a lost record reports any file that it can't read.
- A command that gives up after `--wait` may name the folder records/.
- A restore needs everyone to stop.
- Lock files that are made by hand while people work aren't covered.
- `judgments` doesn't list what was set aside in mending.
