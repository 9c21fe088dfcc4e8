# Notes

## Rules that must always hold
1. Every combination that missed its goal is in a reported hole.
2. No reported hole includes a combination that met its goal.
3. Ignored combinations never affect my score.
4. A forbidden case always fails my run, even if it's also ignored, and whatever is merged in or
   discarded. So does any observation that adds a hit to a sequence that I forbade.
5. A sequence never starts in one test and ends in another.
6. Merged counts equal the sums of their parts.
7. A hit is counted once, and only for what a test really observed.
8. If I submit the suggestions as given, I get exactly the promised score, and nothing that I submit
   is ignored, forbidden, refused or a stray.
9. Without a limit, every unmet goal is either met by the suggestions or listed as blocked, and
   never both.
10. No goal is listed as blocked that a test could hit while giving every point a bin and keeping
    clear of all that's ignored or forbidden.
11. After I discard a test from a run that holds it, every count of hits is exactly what the other
    tests alone would have given.
12. A refused discard changes neither the run nor the test, and no count is ever negative.

## Other rules that a user would notice
- Every goal weighs the same in the score, so a large set of combinations outweighs a point. The
  percentage rounds down, and a plan with no goals scores 100%.
- A low score fails a run only if the caller asks for a minimum.
- An observation that holds an ignored combination counts toward no goal at all, not even those of
  its own bins.
- An ignored observation doesn't break a sequence that's a goal, which goes on as if it hadn't been
  submitted. So with "cancel" ignored, pay, cancel, refund meets the goal "pay, then refund".
- A range includes both of its ends, and a text has to match exactly.
- A value that's in no bin is reported as a stray, and doesn't fail the run. It meets no rule, and
  breaks its point's sequences. The observation's other values still count.
- An observation that names an unknown point, or one point twice, is refused with a failure. None
  of it is counted, not even a forbidden case.
- A sequence is of one point's successive values, so it goes on past observations that leave that
  point out. Its matches may overlap.
- A loaded run has the counts that were saved. Its forbidden cases aren't worked out again from its
  hits.
- Ignoring a sequence takes away the goal of every sequence that contains it. The observations that
  make it up still count toward their own bins and combinations.
- A rule applies to the whole plan, wherever it comes among the declarations. It takes away a goal
  only if that goal can't be hit without meeting the rule.
- A forbidden observation that isn't also ignored still counts toward its other goals.
- A hole may reach across ignored and forbidden combinations, which its size leaves out. It never
  lists a bin for their sake alone.
- A description puts a name in quotes if it could be misread: if it's empty, or has one of the
  description's own words (such as "or" and "any"), a comma, a quote, a control character, or any
  spacing but single spaces between words. A hole's sides have the names as they were declared.
- A test can go on in another run of the same plan, such as one that was saved and loaded, and its
  sequences go on with it.
- Two plans are the same only if they make the same declarations in the same order, groups included.
- A run that's merged twice counts twice. A merge keeps the receiving run's first example of a
  finding, and refuses a count over 2^62. Loading a saved run refuses one too.
- A discard takes the test out of the report's numbers of tests, observations and ignored
  observations. Its forbidden cases and strays stay listed, with their counts and first examples.
- A discarded test is over in every run: observing with it, or discarding it again, is refused. A
  test of another plan is refused for that reason first.
- A discard is refused if any of the run's counts is lower than what the test added to it: tests,
  observations that were ignored, those that weren't, hits, strays, or the times a rule was met.
- A discard changes only the run that it's called on, and lasts through that run's merges, saves and
  loads. Merging in another run that still holds the test adds its hits again.
- Starting and discarding a short test stay cheap in a large plan, and a run doesn't grow as tests
  go on.
- A declaration doesn't get slower with the number of points, goals or rules that came before it.
- A plan has no limit on its size, except that one declaration can have at most 2^48 combinations,
  or steps, which is all that a list can hold. Memory runs out well before that, in `Run.new`.
- A suggestion is one test, no longer than the longest sequence that's declared as a goal, or of one
  observation if there's none. Each observation gives every point a bin, in declared order.
- A suggested value is a range's number nearest to zero, or a list's first text. For the bin for
  other values it's a free number, if the other bins are all ranges and leave one, and else a text.
- A suggestion is run just often enough to meet every unmet goal that it hits, of which it has at
  least one. Each time is a separate test.
- No suggestion meets more goals than the one before it, and none begins or ends with an observation
  that does nothing for its goals.
- A limit takes suggestions from the front of the full list, and the promised score is for those
  alone. It doesn't change the blocked goals.
- Blocked goals come in the order of their declarations, and then of their bins. They stay in the
  score and the holes. The search for a test never gives up, however long it takes.
- Printed suggestions and blocked goals quote names as a description does. A value follows its bin
  in parentheses, unless it's a text that's the same as the bin's name.
- Suggestions depend only on the plan and the hits, and asking for them changes nothing in the run.
