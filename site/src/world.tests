import math { tau }
import shading { direction, vec2 }
import ./bath { bath_of, middle_of_bond }
import ./bonds { Bead, Bonds }
import ./census { Molecule, Shape }
import ./chart { Chart }
import ./helpers {
  add_bridged_loop, add_molecule, carried_end, growing_ends, molecules_and_singles,
}
import ./sample { Material }
import ./tank

fn run_seconds(edit world: World, seconds: Int) {
  for _ in 0..seconds * 60 { world.step() }
}

// A world with few beads is much quicker to test.
fn small_world() -> World {
  var world = World { bath: Bath(1) }
  world.bath.scatter(:plain, 150)
  world
}

test "the findings of the last four dips are kept, even when there's a new bath" {
  var world = small_world()
  for _ in 0..5 {
    world.dip(world.bath.thickest_spot())
    run_seconds(edit world, 14)
  }

  world.refill(:loops)
  expect world.findings.latest.map(finding => finding.number) == [5, 4, 3, 2]
  expect world.findings.latest.all(finding => finding.sketch.size == finding.sample.stuck.size > 0)
}

test "a second dip is ignored while the rod is out" {
  var world = small_world()
  world.dip(vec2(-30, 30))
  world.dip(vec2(30, 30))
  expect world.rod?.tip.x == -30
}

type Move = press(Tool, i8, i8) | drag(i8, i8) | lift | pause | warm(Percent) | coil(Percent)

fn play(edit world: World, move: Move) {
  match move {
    :press(tool, x, y) => {
      world.tool = tool
      world.press(vec2(F32(x), F32(y) + 38), :keys)
    }
    :drag(x, y) => world.pointer = vec2(F32(x), F32(y) + 38)
    :lift => world.release()
    :pause => world.toggle_pause()
    :warm(percent) => world.set_warmth(percent)
    :coil(percent) => world.set_coiling(percent)
  }
}

test "whatever a pupil does, every bead is charted and ends up back in the liquid" (
  moves: [Move; 12],
) {
  set_time_limit(120s)
  var world = small_world()
  world.bath.scatter(:starter, 3)
  for move in moves {
    play(edit world, move)
    run_seconds(edit world, 1)
    expect Chart(world.bath.census).total() == world.bath.bodies.size
    if world.verdict() is some(sample) { expect sample.largest.size == largest_carried(world).size }
  }

  world.release()
  if world.is_paused() { world.toggle_pause() }
  while world.rod is not none { world.step() }
  run_seconds(edit world, 4)
  for id, body in world.bath.bodies {
    expect tank.is_in_liquid(body.at)
    expect world.bath.bonds.beads[id].partners.all(
      other => (world.bath.bodies[other].at - body.at).length() < 3
    )
  }
}

test "the tool that was pressed goes on working along a drag, until it's released" {
  var world = World { bath: Bath(1), tool: :snip }
  for x in [F32(-20), 20] { world.bath.add(:starter, [vec2(x, 38), vec2(x + 1.5, 38)]) }
  run_seconds(edit world, 1)

  world.press(vec2(0, 5), :keys)
  world.tool = :beads
  world.pointer = world.bath.bodies[0].at
  world.step()
  world.release()
  world.pointer = world.bath.bodies[2].at
  world.step()
  expect world.bath.bonds.beads.map(bead => bead.partners.size) == [0, 0, 1, 1]
}

test "the lens picks out the nearest bead, if one is close to the pointer" {
  var world = World { bath: Bath(1) }
  world.bath.add(:plain, [vec2(0, 30), vec2(2, 30)])
  expect world.bead_under_pointer() is none
  for (x, expected) in [(0.9, some(0)), (1.1, some(1)), (4.9, some(1)), (5.1, none)] {
    world.pointer = vec2(F32(x), 30)
    expect world.bead_under_pointer() == expected
  }
}

// This goes by the beads, and not by what the rod says of them.
fn largest_carried(world: World) -> Molecule {
  var largest = Molecule {}
  for id, body in world.bath.bodies {
    molecule = world.bath.census.molecule_of(id)
    if body.is_carried and molecule.size > largest.size { largest = molecule }
  }

  largest
}

// The rod has just begun to show what it drew from a bath of this age.
fn showing(recipe: Recipe, seconds: Int) -> World {
  var world = World(recipe)
  run_seconds(edit world, seconds)
  world.dip(world.bath.thickest_spot())
  while world.findings.latest.is_empty() { world.step() }
  world
}

test "a chain that grows inside a drop is reported at its new length" {
  world = showing(:net, 1)
  expect world.verdict()?.largest == largest_carried(world)
  expect world.findings.latest[0].sample.largest == largest_carried(world)
}

test "a lump that's snipped off the rod is no longer reported as a lump" {
  set_time_limit(120s)
  var world = showing(:net, 8)
  expect world.verdict()?.material == :lump

  world.tool = :snip
  for _ in 0..120 {
    tip = world.rod?.tip else panic("the rod has gone")
    world.press(tip, :keys)
    world.release()
    world.step()
    expect world.rod is some(rod) and (rod.tip - tip).length() < 4  // The rod doesn't leap.
  }

  expect largest_carried(world).size < 40
  expect world.verdict()?.material == :drip
  expect world.verdict()?.largest == largest_carried(world)
}

// Thirty pairs of beads that have stopped growing, spread over the tank.
fn world_of_pairs() -> World {
  var world = World { bath: Bath(1) }
  for pair in 0..30 {
    at = vec2(F32(pair % 6) * 20 - 50, F32(pair / 6) * 14 + 10)
    world.bath.add(:starter, [at, at + vec2(1.5, 0)])
  }

  run_seconds(edit world, 1)
  world
}

// How many beads there are, and which of those pairs still hold hands.
fn marks_left(world: World) -> (Int, List<Bool>) {
  beads = world.bath.bonds.beads
  (beads.size, List.filled_by(30, pair => beads[2 * pair].partners.has(2 * pair + 1)))
}

test "a drag paints and cuts the same, whether a step or the release comes next" (
  tool: Tool,
  from: (i8, i8),
  to: (i8, i8),
  held_steps: u8,
) {
  var hasty = world_of_pairs()
  play(edit hasty, :press(tool, from.0, from.1))
  for _ in 0..held_steps % 30 { hasty.step() }
  play(edit hasty, :drag(to.0, to.1))

  var patient = copy hasty
  patient.step()
  hasty.release()
  expect marks_left(hasty) == marks_left(patient)
}

// The beads start in a circle, and have had time to find their places.
fn world_of(bonds: Bonds) -> World {
  turn = tau / F32(bonds.beads.size)
  places = List.filled_by(bonds.beads.size, id => vec2(0, 38) + direction(F32(id) * turn) * 14)
  var world = World { bath: bath_of(bonds, places) }
  run_seconds(edit world, 3)
  world
}

// The bath's one molecule has this shape in the chart, the history and its color.
fn expect_shape(world: World, shape: Shape) {
  for chart in [Chart(world.bath.census), world.history.charts[world.history.charts.size - 1]] {
    expect Shape.all.map(other => chart.beads_of_shape(other))
      == Shape.all.map(other => if other == shape { Int(world.bath.bodies.size) } else { 0 })
  }

  wanted = colors.of_molecule(shape, world.bath.census.members[0].root)
  expect world.dyes.all(dye => (dye.r - wanted.r).abs() + (dye.b - wanted.b).abs() < 0.01)
}

fn dip_and_show(edit world: World) -> Material? {
  world.dip(world.bath.thickest_spot())
  while world.verdict() is none { world.step() }
  world.verdict()?.material
}

test "a loop with four forks is branched, and gives a fiber" {
  var bonds = Bonds()
  add_molecule(edit bonds, 44, forks: 4, is_closed: true)
  var world = world_of(bonds)
  expect molecules_and_singles(world.bath.census)
    == [Molecule { size: 44, held_hands: 2 * 44, forks: 4 }]
  expect_shape(world, :branched)
  expect dip_and_show(edit world) == :fiber
}

test "a loop with four forks and a bridge is a net, and gives a lump until the bridge is cut" {
  var bonds = Bonds()
  add_bridged_loop(edit bonds, 45)
  var world = world_of(bonds)
  expect molecules_and_singles(world.bath.census)
    == [Molecule { size: 45, held_hands: 2 * 46, forks: 4 }]
  expect_shape(world, :net)
  expect dip_and_show(edit world) == :lump

  bridge = middle_of_bond(world.bath.bodies, 42, 43)
  world.bath.snip(middle => (middle - bridge).length() < 0.01)
  expect molecules_and_singles(world.bath.census)
    == [Molecule { size: 45, held_hands: 2 * 45, forks: 4 }]
  expect world.verdict()?.material == :fiber
  expect Chart(world.bath.census).beads_of_shape(:branched) == 45
}

test "only the press stops a tip, and the brush then paints as it's held and dragged" {
  var world = World(:long_chains)
  run_seconds(edit world, 3)
  first = growing_ends(world)[0]
  world.tool = :stoppers
  world.press(world.bath.bodies[first].at, :keys)
  expect world.bath.bonds.beads[first].kind == :stopper and world.bath.bodies.size == 857
  run_seconds(edit world, 1)
  expect world.bath.bodies.size == 865

  kinds = world.bath.bonds.beads.map(bead => bead.kind)
  for end in growing_ends(world) {
    world.pointer = world.bath.bodies[end].at
    world.step()
  }

  world.pointer = world.bath.bodies[growing_ends(world)[0]].at
  world.release()
  expect world.bath.bodies.size > 865
  expect world.bath.bonds.beads[..865].map(bead => bead.kind) == kinds
}

test "a tip that the rod is carrying is stopped, and stays on the rod" {
  var world = showing(:long_chains, 14)
  tip = carried_end(world)
  before = copy world

  world.tool = :stoppers
  world.press(world.bath.bodies[tip].at, :keys)
  world.release()
  expect world.bath.bonds.beads[tip]
    == Bead { ..before.bath.bonds.beads[tip], kind: :stopper, is_tip: false }
  expect world.bath.bodies == before.bath.bodies and world.verdict() == before.verdict()
  run_seconds(edit world, 1)
  expect world.bath.bodies[tip].is_carried and world.verdict()?.material == :fiber
}
