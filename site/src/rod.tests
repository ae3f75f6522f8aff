import ./helpers { run_seconds }
import ./recipes { Recipe }

fn dip_until(edit rod: Rod, edit bath: Bath, age: F32) {
  while rod.age < age {
    rod.step(edit bath)
    bath.step()
  }
}

test "a rod holds up what each bath has made, and then gives it all back" {
  set_time_limit(120s)
  (recipe, material) =
    each((Recipe.short_chains, Material.drip), (:long_chains, :fiber), (:net, :lump))
  var bath = recipe.mix(1), rod = Rod(vec2(10, 35))
  run_seconds(edit bath, 20)
  count = bath.bodies.size

  dip_until(edit rod, edit bath, 9)
  expect rod.is_showing() and rod.sample(bath.census)?.material == material
  aloft = bath.bodies.filter(body => body.at.y < -5)
  trailing = bath.bodies.count(body => body.is_carried and body.at.y > 0)
  width = aloft.map(body => (body.at.x - rod.tip.x).abs() * 2).max() else 0
  expect aloft.all(body => body.is_carried)
  match material {
    :drip => expect aloft.size >= 20 and trailing == 0 and width < 22
    :fiber => expect aloft.size >= 20 and trailing > 0 and width < 16
    :lump => expect aloft.size >= 100 and trailing == 0 and width > 16
  }

  dip_until(edit rod, edit bath, 15)
  expect rod.is_gone() and bath.bodies.size == count
  expect bath.bodies.all(body => tank.is_in_liquid(body.at) and not body.is_carried)
}

test "a rod that's aimed outside an empty tank comes up with an empty drip" {
  var bath = Bath(1), rod = Rod(vec2(900, -900))
  dip_until(edit rod, edit bath, 2)
  expect tank.is_in_liquid(rod.tip)
  expect rod.sample(bath.census) is some(sample)
    and sample.material == :drip
    and sample.stuck.is_empty()
}

test "a rod touches the beads along its wet end, and the nearest to its tip come first" {
  inside = [vec2(10, 16.1), vec2(17.9, 25), vec2(10, 47.9), vec2(11, 40)]
  outside = [vec2(10, 15.9), vec2(18.1, 25), vec2(1.9, 40), vec2(10, 48.1)]
  bodies = (outside[..] + inside).map(at => Body { at, heading: vec2(1, 0) })
  expect Rod(vec2(10, 40)).touched(bodies) == [7, 6, 5, 4]
}

test "a piece that's snipped from a fiber is no longer carried" {
  var bath = Recipe.long_chains.mix(1)
  run_seconds(edit bath, 4)
  var rod = Rod(bath.thickest_spot())
  dip_until(edit rod, edit bath, 5)
  before = bath.bodies.count(body => body.is_carried)

  bath.snip(middle => (middle.y - rod.tip.y - 10).abs() < 1.6)
  rod.step(edit bath)
  expect 0 < bath.bodies.count(body => body.is_carried) < before
}
