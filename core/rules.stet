// What a plan ignores or forbids.
import json { Json }
import ./conditions { Pattern, Scene }

// A pattern that has no goal. A plan's fingerprint encodes this, so see `fingerprint_of` before you
// change it or `Effect`.
pub data Rule is Json { pattern: Pattern, effect: Effect }

// What happens to an observation that meets a rule. Ignoring is of two kinds because they do
// different things: an ignored combination keeps its observation from counting toward any goal,
// while the observations of an ignored sequence all still count. Forbidding does the same for a
// combination as for a sequence, which is to fail the run, so it needs only one case.
pub type Effect = ignore | ignore_sequence | forbid(name: Text)

// Whether an observation holds an ignored combination, and so counts toward no goal.
pub fn is_ignored_by(rules: [Rule], scene: Scene) -> Bool {
  rules.any(rule => rule.effect is :ignore and scene.meets(rule.pattern))
}
