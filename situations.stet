// Counts which declared situations, combinations and sequences a test run exercised, and condenses
// everything that it missed into a few readable holes.

pub module

// A panic would take a user's tests down with it, so every index and contract has to be proved.
must only panic explicitly

import ./core/advice
import ./core/mistake
import ./core/plan
import ./core/points
import ./core/readings
import ./core/report
import ./core/run
import ./core/saved
import ./core/scores
import ./core/sections
import ./core/sums
import ./core/tables

// Declaring what matters.
pub type Plan = plan.Plan
pub type Bin = points.Bin
pub type Goal = tables.Goal
pub type Selection = plan.Selection
pub type Mistake = mistake.Mistake

// Counting what happens.
pub type Run = run.Run
pub type Test = run.Test
pub type Reading = readings.Reading
pub type Value = points.Value
pub type MergeError = sums.MergeError
pub type LoadError = saved.LoadError

// Reading the result.
pub type Report = report.Report
pub type Finding = report.Finding
pub type Failure = report.Failure
pub type Percent = report.Percent
pub type Score = scores.Score
pub type Section = sections.Section
pub type Hole = sections.Hole

// Asking what to test next.
pub type Advice = advice.Advice
pub type Suggestion = advice.Suggestion
pub type Observation = advice.Observation
pub type BlockedGoal = advice.BlockedGoal
pub type Limit = advice.Limit

// Some of a point's bins, for a rule.
pub fn when(point: Str, bins: [Text]) -> Selection { Selection { point, bins: copy bins } }

// A number that was observed at a point.
pub fn number(point: Str, value: Int) -> Reading { Reading { point, value: :number(value) } }

// A text that was observed at a point.
pub fn text(point: Str, value: Str) -> Reading { Reading { point, value: :text(value) } }
