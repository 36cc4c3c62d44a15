# Notes

## Open questions
- **Can a wrong judgment be taken back?** SPEC.md doesn't say. Here it can't, and nor can a sighting
  be corrected: the first of two contradictory judgments stands, and the second is refused.
- **Does a record begin with more than one sighting?** Here each sighting opens a record of its own,
  so every later sighting of an animal is backed by a reviewer's judgment.
- **Which record does a merge keep?** Here it's the one with the earlier sighting, so a well-known
  animal keeps its identifier, and the order of the merges doesn't matter.

## Rules that must always hold
1. Two animals that were declared different never end up in one record, however indirect or
   simultaneous the merges are.
2. Every identifier that was ever added leads to exactly one current record, with no loops.
3. No sighting is lost or shown twice, even if a merge is killed or the power fails.
4. A judgment that was reported as recorded is never forgotten.
5. A judgment is refused only if earlier ones contradict it, and the refusal shows their chain.
6. Reviewers never deadlock, and commands that run at once act as if they ran one after another.
