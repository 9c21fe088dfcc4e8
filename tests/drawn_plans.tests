// Compares the package with the model on drawn plans.
import random { Rng }
import situations { Plan, Run, Test }
import ./agreement { declare, expect_agreement, real_plan }
import ./draws
import ./model { Model, Script, indexes }

test "a report agrees with the model on a drawn plan" (seed: u64) {
  var rng = random.new(seed)
  declarations = draws.declarations(edit rng)
  slow = Model.of(declarations)
  var run = Run.new(real_plan(declarations)), scripts = List<Script>()
  for _ in 0..rng.below(4) {
    var player = run.start_test("script"), script = Script()
    for _ in 0..rng.below(60) {
      readings = draws.readings(edit rng, slow)
      run.observe(edit player, readings)
      script.push(slow.sorted_into_bins(readings))
    }

    scripts.push(script)
  }

  expect_agreement(run, slow, scripts)
}

// A run, and all that the model knows of it, which includes the tests of runs that were merged in.
type Shard { run: Run, scripts: List<Script> = [], discarded: Set<Int> = Set() }

// A test that's under way, and where its script is.
type Player { test: Test, shard: Int, script: Int, is_over: Bool = false }

fn Shard.observe(edit self, edit player: Player, slow: Model, edit rng: Rng) {
  readings = if rng.chance(0.1) {
    draws.bad_readings(edit rng, slow)
  } else {
    draws.readings(edit rng, slow)
  }

  var refusal: situations.Mistake? = none
  @run.observe(edit player.test, readings) catch e { refusal = e }
  expect refusal == if player.is_over { :test_discarded } else { slow.mistake_in(readings) }
  if refusal is none {
    @scripts[player.script].push(slow.sorted_into_bins(readings))
  }
}

fn Shard.discard(edit self, edit player: Player) {
  if player.is_over {
    expect @run.discard(edit player.test) fails :test_discarded
  } else {
    @run.discard(edit player.test)
    @discarded.add(player.script)
    player.is_over = true
  }
}

fn Shard.scripts_where(self, is_discarded: Bool) -> List<Script> {
  indexes(@scripts.size).filter(at => @discarded.has(at) == is_discarded).map(at => @scripts[at])
}

test "it agrees when tests take turns, are refused or discarded, and go on after merges and saves" (
  seed: u64,
) {
  var rng = random.new(seed)
  declarations = draws.declarations(edit rng)
  plan = real_plan(declarations)
  slow = Model.of(declarations)
  var shards = List.filled_by(2, _ => Shard { run: Run.new(plan) }), players = List<Player>()
  discard_chance = if rng.chance(0.5) { 0.03 } else { 0.0 }
  for _ in 0..rng.below(120) {
    at = rng.below(shards.size)
    if players.is_empty() or rng.chance(0.05) {
      // They share a name, which mustn't make them one test.
      started = shards[at].run.start_test("player")
      players.push(Player { test: started, shard: at, script: shards[at].scripts.size })
      shards[at].scripts.push([])
    } else if rng.chance(0.02) {
      other = copy shards[rng.below(shards.size)]
      shards[at].run.merge(other.run)
      for script in other.discarded { shards[at].discarded.add(shards[at].scripts.size + script) }
      shards[at].scripts.extend(other.scripts)
    } else if rng.chance(0.03) {
      shards[at].run = Run.from_json(real_plan(declarations), shards[at].run.to_json())
    } else if rng.chance(discard_chance) {
      edit player = players[rng.below(players.size)]
      shards[player.shard].discard(edit player)
    } else {
      edit player = players[rng.below(players.size)]
      shards[player.shard].observe(edit player, slow, edit rng)
    }
  }

  for shard in shards {
    expect_agreement(shard.run, slow, shard.scripts_where(false), shard.scripts_where(true))
  }
}

// Returns a test that has made a few observations, and all that it observed.
fn short_test(edit run: Run, slow: Model, edit rng: Rng) -> (Test, Script) {
  var player = run.start_test("short"), script = Script()
  for _ in 0..rng.below(4) {
    readings = draws.readings(edit rng, slow)
    run.observe(edit player, readings)
    script.push(slow.sorted_into_bins(readings))
  }

  (player, script)
}

test "a run that never had a test refuses to discard it just if a count is too low" (seed: u64) {
  var rng = random.new(seed)
  declarations = draws.tangled_declarations(edit rng)
  slow = Model.of(declarations)
  var home = Run.new(real_plan(declarations)), other = Run.new(real_plan(declarations))
  scripts = List.filled_by(rng.below(30), _ => short_test(edit other, slow, edit rng).1)
  var (player, script) = short_test(edit home, slow, edit rng)

  if slow.could_hold(scripts, script) {
    expect other.discard(edit player) succeeds
  } else {
    before = other.to_json()
    expect other.discard(edit player) fails :test_not_in_run
    expect other.to_json() == before
    home.discard(edit player)
    expect_agreement(home, slow, [], [script])
  }
}

test "declarations that are refused leave no trace in a plan" (seed: u64) {
  var rng = random.new(seed), plan = Plan.new(), slow = Model {}
  declarations = draws.declarations(edit rng)
  for declaration in declarations {
    declare(edit plan, declaration)
    slow.declare(declaration)
    expect declare(edit plan, draws.bad_declaration(edit rng, slow)) fails _
  }

  expect Run.new(real_plan(declarations)).merge(Run.new(plan)) succeeds
}

test "a saved run is read by a plan with the same declarations, and by no other" (seed: u64) {
  var rng = random.new(seed)
  declarations = draws.declarations(edit rng)
  saved = Run.new(real_plan(declarations)).to_json()
  expect Run.from_json(real_plan(declarations), saved) succeeds

  // Groups and rules add no hits, so the shape of the counts wouldn't always tell these apart.
  for size in 0..declarations.size {
    expect Run.from_json(real_plan(declarations[..size]), saved) fails :different_plan
  }
}
