# Notes

## Open questions
- **Can a wrong judgment be taken back?** SPEC.md doesn't say. Here it can't, and nor can a sighting
  be corrected: the first of two contradictory judgments stands, and the second is refused.
- **Does a record begin with more than one sighting?** Here each sighting opens a record of its own,
  so every later sighting of an animal is backed by a reviewer's judgment.
- **Which record does a merge keep?** Here it's the one with the earlier sighting, so a well-known
  animal keeps its identifier, and the order of the merges doesn't matter.
- **What should putting back an old copy of a file do?** Here it takes back the judgments that were
  saved in that file since: the record's link, and the differences that named it first. If another
  record was merged by way of that link, the animal that it joined is reported as damaged. Otherwise
  it's just what a crash before each of them leaves, so no command can notice it.
- **Should a merge read the whole registry?** Here it reads its two animals and their rivals, so that
  reviewers don't hold each other up. If nobody runs `count` after a restore, a merge can then join
  animals that the saved judgments keep apart. That takes several restored files, or one that has
  lost its link, or a difference from a release that didn't list it in both records. Reading
  everything would stop that, and add about half a second to a merge at 50,000 sightings.
- **Should there be a repair command, or a list of all records?** Here there's neither. Most damage
  is mended by hand, as README.md says. If a record that no other names loses its file, the head
  count just falls.

## Rules that must always hold
1. Two animals that were declared different never end up in one record, however indirect or
   simultaneous the merges are.
2. Every identifier that was ever added leads to exactly one current record, with no loops.
3. No sighting is lost or shown twice, even if a merge is killed or the power fails.
4. A judgment that was reported as recorded is never forgotten.
5. A judgment is refused only if earlier ones contradict it, and the refusal shows their chain.
6. Reviewers never deadlock, and commands that run at once act as if they ran one after another.

## Other rules
- Of two records with sightings on the same day, a merge keeps the identifier that sorts first.
- An identifier is case-sensitive, and has 1 to 200 ASCII letters, digits, dots, dashes or
  underscores, led by a letter or a digit, since it names a file.
- Adding a sighting again with the same details changes nothing. With other details, it's refused.
- A judgment that already follows from earlier ones succeeds and shows their chain, but isn't saved.
- A record is the same animal as itself, so declaring it different from itself is refused.
- Records that nobody has merged count as separate animals, so the head count falls as review goes on.
- If several chains would explain a refusal, a shortest one is shown.
- A refusal and its chain go to standard output. Judgments are dated in UTC.
- A merge reports damage, and changes nothing, if a record that was declared different from either
  animal is missing or unreadable, or forwards to one of the two without being listed there.
- An animal whose saved judgments don't join just its records is reported as damaged, by every
  command that reads it but a merge that leaves them all joined again.
- In records/, hidden files and those that don't end in .json are ignored.
