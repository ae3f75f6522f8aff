import math { tau }
import shading { direction, vec2 }
import ../bath { bath_of }
import ../bonds { Bonds }
import ../helpers { add_molecule }
import ../recipes { Recipe }
import ../world { World }

// Gold is mostly red and green. Each molecule's color has more blue than that, or less red.
fn gold_places(bath: Bath, dyes: [Rgb]) -> List<Vec2> {
  glow = Glow(bath, dyes)
  gold = glow.halos.items().filter(halo => halo.color.r > halo.color.g > 4 * halo.color.b)
  gold.map(halo => halo.at)
}

test "the ends of a chain glow gold, and starters that have stopped don't" {
  var bonds = Bonds()
  add_molecule(edit bonds, 12, is_closed: true)
  bonds.add(:starter)
  for tip in [12, 12, 13, 14] {
    bonds.add(:plain)
    _ = bonds.touch(tip, bonds.beads.size - 1)
  }

  circle = List.filled_by(12, id => vec2(-40, 38) + direction(F32(id) * tau / 12) * 4)
  chain = [vec2(40, 38), vec2(38, 38), vec2(42, 38), vec2(36, 38), vec2(44, 38)]
  dyes = List.filled_by(17, id => colors.of_molecule(if id < 12 { :loop } else { :chain }, id))
  expect gold_places(bath_of(bonds, circle + chain), dyes) == [vec2(36, 38), vec2(44, 38)]
}

test "as any bath grows and is snipped, the gold glow is on its active tips and nowhere else" {
  set_time_limit(120s)
  var world = World(each(Recipe.all))
  world.tool = :snip
  for step in 0..300 {
    if step == 200 { world.press(world.bath.thickest_spot(), :keys) }
    world.step()
    var tips = List<Vec2>()
    for id, bead in world.bath.bonds.beads {
      if bead.is_tip { tips.push(world.bath.bodies[id].at) }
    }

    expect gold_places(world.bath, world.dyes) == tips
  }
}
