import random
import ./bonds { Bonds }
import ./conditions { Level, Percent }
import ./helpers { chain_of, joined }

fn settled(bonds: Bonds, places: [Vec2], steps: Int, warmth: Percent = 50) -> List<Body> {
  var bodies = places.map(at => Body { at, heading: vec2(1, 0) }), rng = random.new(1)
  for _ in 0..steps {
    step(
      edit bodies,
      bonds.beads,
      Neighbors(bodies),
      Conditions { warmth: Level(warmth) },
      0,
      edit rng,
    )
  }

  bodies
}

test "a stretched chain pulls its bonds to their length" {
  bodies = settled(chain_of(20), List.filled_by(20, id => vec2(F32(id) * 3 - 30, 30)), 120)
  for id in 1..20 {
    expect ((bodies[id].at - bodies[id - 1].at).length() - bond_length).abs() < 0.1
  }
}

test "beads in the very same place move apart" {
  bodies = settled(joined([:plain, :plain], []), [vec2(0, 30), vec2(0, 30)], 120)
  expect (bodies[0].at - bodies[1].at).length() > 2 * bead_radius
}

test "a bead falls from the air into the liquid, and the walls keep it there" {
  bodies = settled(joined([:plain, :plain], []), [vec2(10, -30), vec2(63, 75)], 600, warmth: 100)
  expect bodies.all(body => tank.is_in_liquid(body.at))
}

test "a warm bath is livelier than a cold one" {
  (bonds, places) = (chain_of(30), List.filled_by(30, id => vec2(F32(id) * 2 - 30, 30)))
  cold = settled(bonds, places, 200, warmth: 0).sum(body => body.velocity.length())
  warm = settled(bonds, places, 200, warmth: 100).sum(body => body.velocity.length())
  expect warm > 4 * cold
}
