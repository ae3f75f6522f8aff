import shading { vec2 }
import ./bonds { Bonds }
import ./chart { Bar }
import ./helpers {
  add_bridged_loop, add_molecule, growing_ends, outcome_of, run_to_result, world_in_trial,
}
import ./recipes { Recipe }
import ./settings { first_settings }
import ./tank
import ./tools { Tool }
import ./world { World }

// Few beads are much quicker to test.
const small = Settings { ..first_settings, plain: 120, starters: 4, branchers: 6, seconds: 5 }

fn run_steps(edit world: World, steps: Int) {
  for _ in 0..steps { expect world.step() is none }
}

test "a trial of 5 seconds has its result at step 300, and at no other" {
  var world = world_in_trial(Settings { ..first_settings, plain: 100, starters: 0, seconds: 5 })
  expect world.trial?.seconds_left(world.bath) == 5
  run_steps(edit world, 299)
  expect world.trial?.seconds_left(world.bath) == 1

  outcome = world.step() else panic("there was no result")
  expect outcome.tally
    == Tally { molecules: 0, linked_percent: 0, average_tenths: none, longest: 1 }
  expect outcome.material == :drip and outcome.chart.beads_in_bar(Bar.one) == 100
  expect world.trial is none and world.is_paused()
  world.toggle_pause()
  run_steps(edit world, 400)
  expect world.bath.steps == 700
}

// A class compares new results with stored ones, so a change to the program mustn't move these.
test "an undisturbed trial gives the result that it always has" {
  set_time_limit(120s)
  first = outcome_of(first_settings)
  expect first.tally
    == Tally { molecules: 7, linked_percent: 69, average_tenths: some(850), longest: 101 }
  expect first.material == :fiber
  expect Bar.all.map(bar => first.chart.beads_in_bar(bar)) == [262, 0, 0, 0, 0, 151, 444, 0, 0]

  mixed = outcome_of(Settings {
    ..first_settings,
    plain: 400,
    starters: 12,
    stoppers: 20,
    branchers: 40,
    seconds: 10,
    shuffle: 7,
  })

  expect mixed.tally
    == Tally { molecules: 12, linked_percent: 55, average_tenths: some(218), longest: 36 }
  expect Bar.all.map(bar => mixed.chart.beads_in_bar(bar)) == [210, 0, 0, 46, 216, 0, 0, 0, 0]
}

test "more starters make shorter chains" {
  set_time_limit(120s)
  few = outcome_of(Settings { ..first_settings, starters: 5 })
  many = outcome_of(Settings { ..first_settings, starters: 80, shuffle: 2 })
  expect few.chart.total() == 855 and many.chart.total() == 930
  expect few.tally.average_tenths is some(long)
    and many.tally.average_tenths is some(short)
    and 2 * short < long
}

test "a trial gives the same result whatever came before, even a tool that's still held" {
  var world = World(:net)
  world.refill(:net)
  world.set_warmth(100)
  world.dip(vec2(0, 38))
  world.tool = each(Tool.all)
  world.press(vec2(-20, 38), :keys)
  run_steps(edit world, 90)

  world.start_trial(small)
  world.pointer = vec2(20, 38)
  run_steps(edit world, 60)
  world.release()
  expect run_to_result(edit world) == outcome_of(small)
}

test "every tool but the lens disturbs a trial, once it's pressed" {
  var world = world_in_trial(small)
  world.tool = each(Tool.all)
  world.pointer = vec2(0, 38)
  run_steps(edit world, 60)
  expect world.trial?.is_disturbed == false

  world.press(vec2(0, 38), :keys)
  expect world.trial?.is_disturbed == (world.tool != :lens)
  world.pointer = vec2(30, 38)
  run_steps(edit world, 60)
  world.release()

  outcome = run_to_result(edit world)
  expect world.bath.steps == 300 and outcome.settings == small
  expect outcome.chart.total() == world.bath.bodies.size
  expect if world.tool == :lens { outcome == outcome_of(small) } else { outcome.is_disturbed }
}

test "stopping a tip disturbs a trial, and adds no bead to its settings or its chart" {
  set_time_limit(120s)
  var world = world_in_trial(first_settings)
  run_steps(edit world, 600)
  tip = growing_ends(world)[0]
  world.tool = :stoppers
  world.press(world.bath.bodies[tip].at, :keys)
  world.release()
  expect world.bath.bonds.beads[tip].kind == :stopper

  outcome = run_to_result(edit world)
  expect outcome.is_disturbed and outcome.settings.stoppers == 0 and outcome.chart.total() == 857
}

test "a dial disturbs a trial, even if it's turned back" {
  var world = world_in_trial(small)
  is_warmth = each(true, false)
  for percent in [100, if is_warmth { 50 } else { 10 }] {
    if is_warmth { world.set_warmth(percent) } else { world.set_coiling(percent) }
  }

  expect run_to_result(edit world).is_disturbed
}

test "a new bath abandons a trial, and another trial starts undisturbed" {
  var world = world_in_trial(small)
  world.set_warmth(100)
  run_steps(edit world, 100)
  world.start_trial(small)
  expect world.trial == Trial { settings: small, is_disturbed: false }
  world.refill(:only_beads)
  run_steps(edit world, 400)
}

test "the largest molecule decides a result's material, and a net decides a tie" {
  (net, chain, material) = each(
    (45, 45, Material.lump),
    (45, 46, :fiber),
    (39, 39, :drip),
    (40, 2, :lump),
    (39, 40, :fiber),
  )
  var bonds = Bonds()
  is_net_first = each(true, false)
  if is_net_first { add_bridged_loop(edit bonds, net) }
  add_molecule(edit bonds, chain)
  if not is_net_first { add_bridged_loop(edit bonds, net) }
  expect Outcome(Trial { settings: small }, Census(bonds)).material == material
}

test "the largest and the smallest trials run to their end, and chart every bead" {
  set_time_limit(10m)
  (plain, starters, stoppers, branchers) =
    each((1400, 60, 20, 20), (0, 1500, 0, 0), (0, 1, 0, 1499), (0, 0, 1, 0))
  settings = Settings {
    plain,
    starters,
    stoppers,
    branchers,
    warmth: 100,
    coiling: 100,
    seconds: 120,
    shuffle: 9999,
  }

  var world = world_in_trial(settings)
  expect run_to_result(edit world).chart.total() == settings.beads() and world.bath.steps == 7200
  expect world.bath.bodies.all(body => tank.is_in_liquid(body.at))
}

// It's the second bath of a visit, and so has the seed of a shuffle of 2.
fn first_recipe_mixed(recipe: Recipe, steps: Int) -> Bath {
  var world = World(:long_chains)
  world.refill(recipe)
  run_steps(edit world, steps)
  copy world.bath
}

test "a trial with the amounts of A net grows that recipe's bath, bead for bead" {
  set_time_limit(120s)
  var world = world_in_trial(Settings {
    ..first_settings,
    starters: 4,
    branchers: 110,
    coiling: 20,
    shuffle: 2,
  })

  outcome = run_to_result(edit world)
  expect outcome.tally
    == Tally { molecules: 3, linked_percent: 74, average_tenths: some(2397), longest: 317 }
  expect outcome.material == :lump
  expect Bar.all.map(bar => outcome.chart.beads_in_bar(bar)) == [245, 0, 0, 0, 0, 0, 0, 719, 0]

  recipe = first_recipe_mixed(:net, 1800)
  expect recipe.bodies == world.bath.bodies and recipe.bonds == world.bath.bonds
}

test "a trial with the amounts of Loops grows that recipe's bath, bead for bead" {
  set_time_limit(120s)
  var world = world_in_trial(Settings { ..first_settings, starters: 30, coiling: 90, shuffle: 2 })
  _ = run_to_result(edit world)
  recipe = first_recipe_mixed(:loops, 1800)
  expect recipe.bodies == world.bath.bodies and recipe.bonds == world.bath.bonds
}
