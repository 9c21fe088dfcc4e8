# Notes

## Rules that must always hold
1. The reported holes include every combination that missed its goal, and none that met it.
2. Ignored combinations never affect my score.
3. A forbidden case always fails my run, even if it's also ignored, and whatever is merged in or
   discarded. So does any observation that adds a hit to a sequence that I forbade.
4. A hit is counted once, and only for what one test really observed, so no sequence starts in one
   test and ends in another.
5. Merged counts equal the sums of their parts.
6. If I submit the suggestions as given, I get exactly the promised score, and nothing that I submit
   is ignored, forbidden, refused or a stray.
7. Without a limit, every unmet goal is either met by the suggestions or listed as blocked, and
   never both. None is listed as blocked that a test could hit while giving every point a bin and
   keeping clear of all that's ignored or forbidden.
8. After I discard a test from a run that holds it, every count of hits is exactly what the other
   tests alone would have given. A refused discard changes neither the run nor the test, and no
   count is ever negative.

## Other rules, which neither SPEC.md nor README.md gives
### Plans
- A range includes both of its ends, and a text has to match exactly.
- A rule applies to the whole plan, wherever it comes among the declarations. It takes away a goal
  only if that goal can't be hit without meeting the rule.
- Ignoring a sequence takes away the goal of every sequence that contains it. The observations that
  make it up still count toward their own bins and combinations.
- Two plans are the same only if they make the same declarations in the same order, groups included.
- A declaration doesn't get slower with the number of points, goals or rules that came before it.
- A plan has no limit on its size, except that one declaration can have at most 2^48 combinations,
  or steps, which is all that a list can hold. Memory runs out well before that, in `Run.new`.

### Counting
- A stray meets no rule, and breaks its point's sequences. The observation's other values still
  count.
- A sequence is of one point's successive values, so it goes on past observations that leave that
  point out. Its matches may overlap.
- A forbidden observation that isn't also ignored still counts toward its other goals. One that
  completes a forbidden sequence in both of README.md's ways counts once.
- A test can go on in another run of the same plan, such as one that was saved and loaded, and its
  sequences go on with it.
- A merge keeps the receiving run's first example of a finding. One that's refused changes nothing.

### Discarding
- A discard is refused if any of the run's counts is lower than what the test added to it: tests,
  observations that were ignored, those that weren't, hits, strays, or the times a rule was met.
- Observing with a discarded test is refused in every run. A test of another plan is refused for
  that reason first, whether it's observed with or discarded.
- A discard lasts through its run's merges, saves and loads, but takes back only one copy of the
  test. Merging in another run that still holds the test adds its hits again.
- Starting and discarding a short test stay cheap in a large plan.

### Reports
- Every goal weighs the same in the score, so a large set of combinations outweighs a point. The
  percentage rounds down, and a plan with no goals scores 100%.
- A hole may reach across ignored and forbidden combinations, which its size leaves out.
- Holes' descriptions, blocked goals and printed suggestions put a name in quotes if it could be
  misread: if it's empty, or has one of their own words (such as "or" and "any"), a comma, a quote,
  a control character, or any spacing but single spaces between words. A hole's sides have the names
  as they were declared.
- A hole calls a point's only bin "any" of that point, while a blocked goal names the bin.

### Suggestions
- A suggestion is no longer than the longest sequence that's declared as a goal, or is one
  observation if there's none. It neither begins nor ends with an observation that does nothing for
  its goals.
- A suggestion is run just often enough to meet every unmet goal that it hits, of which it has at
  least one.
- A suggested value is a range's number nearest to zero, or a list's first text. For the bin for
  other values it's a free number, if the other bins are all ranges and leave one, and else a text.
  It's printed in parentheses after its bin, unless it's a text that's the same as the bin's name.
- Blocked goals come in the order of their declarations, and then of their bins.
