# Notes

## Open questions
- **How far does "ignored" reach?** SPEC.md says that ignored combinations never affect the score.
  We take that at its word: an observation that holds one counts toward no goal at all, not even
  those of its own bins, and the sequences that are goals go on as if it hadn't been submitted. The
  other reading, in which only the combination itself is left out, would let it raise the score.
- **Should an ignored observation break a sequence?** Today it doesn't. With "cancel" ignored, a
  test that does pay, cancel, refund meets the goal "pay, then refund", which no test tried back to
  back. Refund, cancel, refund likewise adds a hit to "refund, then refund", yet passes a rule that
  forbids that sequence, since rules see the cancel. Breaking the sequence would end both, but then
  an ignored observation could lower the score.
- **May a hole reach across what's ignored or forbidden?** Today it may, which keeps holes few. So
  "never tried: any action and any currency" can take in a forbidden yen refund, or an ignored
  combination that was tried, and only the hole's size leaves them out. Stopping at them would make
  more holes.
- **Should a value that's in no bin fail a run?** Today it's only reported, so a refund in "jpy"
  gets past a rule that forbids one in "JPY". `check` could fail on strays, always or on request.
- **Should a merge refuse a run that it already has?** Today it adds it again, so one hit that's
  merged twice meets a goal of 2. To notice that, each run would need a name or an id.
- **Should a plan have a limit on its size?** Today 12 points of 10 bins can be combined, and
  `Run.new` then ends the program, out of memory. A limit that callers can raise would make that a
  `Mistake`, but SPEC.md gives none.
- **Does a low score fail a run?** SPEC.md only says that a forbidden case does. So a low score
  fails only if the caller asks for a minimum.

## Rules that must always hold
1. Every combination that missed its goal is in a reported hole.
2. No reported hole includes a combination that met its goal.
3. Ignored combinations never affect my score.
4. A forbidden case always fails my run, even if it's also ignored, and whatever is merged in.
5. A sequence never starts in one test and ends in another.
6. Merged counts equal the sums of their parts.
7. A hit is counted once, and only for what a test really observed.

## Other rules that a user would notice
- Every goal weighs the same in the score, so a large set of combinations outweighs a point. The
  percentage rounds down, and a plan with no goals scores 100%.
- A range includes both of its ends, and a text has to match exactly.
- A value that's in no bin is reported as a stray, and doesn't fail the run. It meets no rule, and
  breaks its point's sequences. The observation's other values still count.
- An observation that names an unknown point, or one point twice, is refused with a failure. None
  of it is counted, not even a forbidden case.
- A sequence is of one point's successive values, so it goes on past observations that leave that
  point out. Its matches may overlap.
- Forbidden sequences are looked for in all that a test observed, including what's ignored.
- Ignoring a sequence takes away the goal of every sequence that contains it. The observations that
  make it up still count toward their own bins and combinations.
- A rule applies to the whole plan, wherever it comes among the declarations. It takes away a goal
  only if that goal can't be hit without meeting the rule.
- A forbidden observation that isn't also ignored still counts toward its other goals.
- A hole may reach across ignored and forbidden combinations, which its size leaves out. It never
  lists a bin for their sake alone.
- A description puts a name in quotes if it could be misread: if it's empty, or has one of the
  description's own words (such as "or" and "any"), a comma, a quote, a control character, or any
  spacing but single spaces between words. A hole's sides have the names as they were declared.
- A test can go on in another run of the same plan, such as one that was saved and loaded, and its
  sequences go on with it.
- Two plans are the same only if they make the same declarations in the same order, groups included.
- A merge doesn't notice that it has been given the same run before. It keeps the receiving run's
  first example of a finding, and refuses a count over 2^62. Loading a saved run refuses one too.
- One declaration can have at most 2^48 combinations, or steps, which is all that a list can hold.
  Memory runs out well before that.
