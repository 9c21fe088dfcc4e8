# Notes

## Open questions
- **How far does "ignored" reach?** SPEC.md says that ignored combinations never affect the score.
  We take that at its word: an observation that holds one counts toward no goal at all, not even
  those of its own bins, and the sequences that are goals go on as if it hadn't been submitted. The
  other reading, in which only the combination itself is left out, would let it raise the score.
- **Does a low score fail a run?** SPEC.md only says that a forbidden case does. So a low score
  fails only if the caller asks for a minimum.

## Rules that must always hold
1. Every combination that missed its goal is in a reported hole.
2. No reported hole includes a combination that met its goal.
3. Ignored combinations never affect my score.
4. A forbidden case always fails my run, even if it's also ignored, and whatever is merged in.
5. A sequence never starts in one test and ends in another.
6. Merged counts equal the sums of their parts.
7. A hit is counted once, and only for what a test really observed.
