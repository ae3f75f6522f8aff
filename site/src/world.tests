import shading { vec2 }

fn run(edit world: World, seconds: Int) {
  for _ in 0..seconds * 60 { world.step() }
}

// A world with few beads is much quicker to test.
fn small_world() -> World {
  var world = World { bath: Bath(1) }
  world.bath.scatter(:plain, 150)
  world
}

test "the notebook keeps the last four dips, even when there's a new bath" {
  var world = small_world()
  for _ in 0..5 {
    world.dip(world.bath.thickest_spot())
    run(edit world, 14)
  }

  world.refill(:loops)
  expect world.notebook.entries.map(entry => entry.number) == [5, 4, 3, 2]
  expect world.notebook.entries.all(entry => entry.sketch.size == entry.sample.stuck.size > 0)
}

test "a second dip is ignored while the rod is out" {
  var world = small_world()
  world.dip(vec2(-30, 30))
  world.dip(vec2(30, 30))
  expect world.rod?.tip.x == -30
}
