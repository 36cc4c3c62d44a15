# Notes

## Open questions
None.

## Rules that must always hold
1. Two animals with a standing difference never end up in one record, however indirect or
   simultaneous the merges are.
2. Every identifier that was ever added leads to exactly one current record, with no loops.
3. No sighting is lost or shown twice, even if a command is killed or the power fails.
4. No judgment or retraction that was reported as saved is ever erased.
5. A judgment is refused only if standing ones contradict it, and the refusal shows their chain.
6. Reviewers never deadlock, and commands that run at once act as if they ran one after another,
   even if files in locks/ are deleted meanwhile.
7. The animals, counts, histories, chains and refusals are just what the standing judgments give, as
   if the retracted ones had never been made.
8. A retraction happens whole or not at all, even amid other commands, a kill or a power cut, and
   leaves nothing to repair. So does a correction.
9. After a correction, every answer is the one that typing the sighting correctly in the first place
   would have given.
10. A correction changes no other sighting, and no judgment or retraction.
11. A sound registry is never reported as damaged.
12. README.md's steps for backing up, restoring and mending work as written.

## Other rules
- Each sighting opens one record. Every answer names an animal by its earliest sighting, after a
  merge, a split or a correction. Of two on the same day, it's the identifier that sorts first.
- An animal's links end at its current record, which has its lock. That's the earliest by the dates
  as they were first added, so after a correction it may not be the one that names the animal.
- An identifier is case-sensitive, and has 1 to 200 ASCII letters, digits, dots, dashes or
  underscores, led by a letter or a digit, since it names a file.
- Adding a sighting again with the details that it has now changes nothing. With other details, it's
  refused, even if it had those before a correction.
- `correct` changes just the details that are given, of the sighting that was added as that
  identifier, merged or not. If it has them already, nothing changes. Giving none is a mistake.
- Nobody signs a correction, and no answer shows the old details afterward.
- A judgment that already follows from others shows the chain from before it, and is saved like any
  other. It isn't saved if that very pair has a standing judgment, or is one record named twice.
- A refused judgment is never saved, so a retraction doesn't revive it.
- Any reviewer may retract the standing judgment that compared exactly two identifiers, in either
  order. The pair can then be judged afresh. If it has none, nothing changes: that succeeds if it
  ever had one, and is refused if it never did.
- When an animal comes apart, a difference stays with the two records that it named.
- `judgments` lists each judgment that names a record of the animal once, retracted or not. They're
  in order of their saved times, and then of the first identifier and the second.
- A record is the same animal as itself, so declaring it different from itself is refused.
- Records that nobody has merged count as separate animals, so the head count falls as review goes
  on.
- If several chains would explain a refusal, a shortest one is shown. Which one depends only on the
  standing judgments.
- A refusal and its chain go to standard output.
- A judgment or a retraction is dated when it gets its turn, after any waiting, by the machine's
  clock in UTC. A saved date never changes.
- A merge reports damage, and changes nothing, if a record that was declared different from either
  animal is missing or unreadable, or forwards to one of the two without being listed there.
- An animal whose standing judgments don't join just its records is reported as damaged, by every
  command that reads it but a merge that leaves them all joined again.
- Putting back an old copy of a file takes back what was saved in that file since. The owner accepts
  the limits on this that README.md gives, so a merge doesn't read the whole registry, and there's
  no repair command.
- A command that needs a deleted lock file waits until it has the registry to itself, makes the file
  again, and keeps everyone out until it ends. Adding a new sighting doesn't wait for other animals.
- A record is lost if its file is gone, its lock file isn't, and another record names it in any
  field. Each command that's given its identifier says that it's missing and changes no record, even
  if its other identifier is unknown.
- For a lock file with no record, as after a killed `add`, a command reads the other records to see
  whether it's lost. If it meets one that can't be read, it reports that damage and doesn't guess.
- In records/, hidden files and those that don't end in .json are ignored.
