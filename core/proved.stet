// Rules about several calls. Each function makes the calls that a user would, and is only here for
// its claims.
import ./run { Run }
import ./sums { can_add, is_sum }

// Saving a run, loading it and merging it in is as good as merging the run itself.
pub fn merge_through_json(edit total: Run, shard: Run) {
  claim if total.plan == shard.plan and can_add(old total.counts, shard.counts) {
    succeeds and is_sum(total.counts, old total.counts, shard.counts)
  }

  // Whatever the counts are, a forbidden case never gets lost on the way without a failure.
  claim if succeeds and total.plan == shard.plan and shard.counts.has_forbidden(shard.plan) {
    total.counts.has_forbidden(total.plan)
  }

  total.merge(Run.from_json(total.plan, shard.to_json()))
}
