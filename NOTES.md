# Notes

## Rules that must always hold
1. Two animals with a standing difference never end up in one record, however indirect or
   simultaneous the merges are.
2. Every identifier that was ever added leads to exactly one current record, with no loops.
3. No sighting is lost or shown twice, even if a command is killed or the power fails.
4. No judgment or retraction that was reported as saved is ever erased.
5. The animals, counts, histories and chains are just what the standing judgments give, as if the
   retracted ones had never been made. A judgment is refused only if standing ones contradict it,
   and the refusal shows their chain.
6. Reviewers never deadlock, and commands that run at once act as if they ran one after another,
   even if files in locks/ are deleted meanwhile.
7. A retraction or a correction happens whole or not at all, even amid other commands, a kill or a
   power cut, and leaves nothing to repair.
8. After a correction, every answer is the one that typing the sighting correctly in the first place
   would have given. No other sighting changes, and no judgment or retraction does.
9. A sound registry is never reported as damaged.
10. The steps in docs/upkeep.md for backing up, restoring and mending work as written.

## Other rules
- An identifier is case-sensitive, and has 1 to 200 ASCII letters, digits, dots, dashes or
  underscores, led by a letter or a digit, since it names a file.
- If an animal's earliest sightings share a day, it goes by the identifier that sorts first.
- Adding a sighting again with the details that it has now changes nothing. With any others, it's
  refused.
- Nobody signs a correction. One that gives no detail is a mistake, and one whose details are
  already right changes nothing.
- A record is the same animal as itself, so declaring it different from itself is refused.
- A judgment isn't saved if it's refused, names one record twice, or repeats that very pair's
  standing one. So a retraction never revives a refused judgment.
- A chain is a shortest one, and which one depends only on the standing judgments. A confirmation
  shows the chain from before it. A refusal and its chain go to standard output.
- Any reviewer may retract a pair's standing judgment, and the pair can then be judged afresh. If it
  has none, nothing changes: that succeeds if it ever had one, and is refused if it never did.
- When an animal comes apart, a difference stays with the two records that it named.
- A judgment or a retraction is dated when it gets its turn, after any waiting, by the machine's
  clock. A saved date never changes.
- `judgments` lists each judgment that names a record of the animal once, retracted or not. They're
  in order of their saved times, and then of the first identifier and the second.
- A merge reports damage, and changes nothing, if a record that was declared different from either
  animal is missing or unreadable, or forwards to one of the two without being listed there.
- An animal whose standing judgments don't join just its records is reported as damaged, by every
  command that reads it but a merge that leaves them all joined again.
- A mention in any field of another record shows that a record is lost. A command that's given its
  identifier says so and changes no record, even if its other identifier is unknown.
- In records/, hidden files and those that don't end in .json are ignored.
