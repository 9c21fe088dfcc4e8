// Compares the package with the model on drawn plans.
import random
import situations { Run }
import ./agreement { expect_agreement, real_plan }
import ./draws
import ./model { Model, Script }

test "a report agrees with the model on a drawn plan" (seed: u64) {
  var rng = random.new(seed)
  declarations = draws.declarations(edit rng)
  slow = Model.of(declarations)
  var run = Run.new(real_plan(declarations)), scripts = List<Script>()
  for _ in 0..rng.below(4) {
    var player = run.start_test("script"), script = Script()
    for _ in 0..rng.below(60) {
      readings = draws.readings(edit rng, slow)
      run.observe(edit player, readings)
      script.push(slow.sorted_into_bins(readings))
    }

    scripts.push(script)
  }

  expect_agreement(run, slow, scripts)
}
