import ./conditions { Level }
import ./helpers { molecules_and_singles, run_seconds }
import ./recipes { Recipe }

test "nothing links without a starter" {
  var bath = Bath(1)
  bath.add(:plain, List.filled_by(30, id => vec2(F32(id % 6), 30 + F32(id / 6))))
  run_seconds(edit bath, 5)
  expect bath.bonds.beads.all(bead => bead.is_loose())
}

test "one starter gathers the beads around it into one chain" {
  var bath = Bath(1)
  bath.add(:starter, [vec2(0, 38)])
  bath.scatter(:plain, 400)
  run_seconds(edit bath, 8)
  grown = molecules_and_singles(bath.census).filter(molecule => molecule.size > 1)
  expect grown.size == 1 and grown[0].size >= 10
}

test "two tips that bump both stop, and take nothing afterward" {
  var bath = Bath(1)
  bath.add(:starter, [vec2(0, 38), vec2(1.5, 38)])
  bath.step()
  bath.add(:plain, List.filled_by(12, id => vec2(0, 38) + direction(F32(id)) * 3))
  run_seconds(edit bath, 3)
  expect bath.census.molecule_of(0).size == 2
  expect not bath.bonds.beads.any(bead => bead.is_tip)
}

test "a bead that two tips reach at once goes to one of them" {
  var bath = Bath(1)
  bath.add(:starter, [vec2(-2, 38), vec2(2, 38)])
  bath.add(:plain, [vec2(0, 38)])
  (bath.bodies[0].heading, bath.bodies[1].heading) = (vec2(1, 0), vec2(-1, 0))
  bath.step()
  expect bath.bonds.beads[2].partners == [0]
}

test "a full bath takes no more beads" {
  var bath = Recipe.net.mix(1)
  bath.scatter(:plain, 2000)
  expect bath.bodies.size == 1500
}

test "chains grow faster in a warm bath" {
  var cold = Recipe.long_chains.mix(1), warm = Recipe.long_chains.mix(1)
  (cold.conditions.warmth, warm.conditions.warmth) = (Level(0), Level(100))
  run_seconds(edit cold, 4)
  run_seconds(edit warm, 4)
  expect warm.census.largest_size() >= 2 * cold.census.largest_size()
}

test "the thickest spot is on the largest molecule, though others are nearer to the middle" {
  var bath = Bath(1)
  expect bath.thickest_spot() == vec2(0, 38)
  bath.add(:plain, [vec2(0, 38)])
  bath.add(:starter, [vec2(31.5, 38), vec2(30, 38)])
  bath.step()
  expect bath.thickest_spot() == bath.bodies[2].at
}

test "the nearest tip is found, though a loose bead is nearer, but none beyond the radius" {
  var bath = Bath(1)
  expect bath.nearest_tip(vec2(0, 38), 6) is none
  bath.add(:plain, [vec2(0, 38)])
  bath.add(:starter, [vec2(5, 38), vec2(-4, 38), vec2(0, 43.5)])
  expect bath.nearest_tip(vec2(0, 38), 6) == 2
  expect bath.nearest_tip(vec2(0.5, 38), 6) is some(1 | 2)
  expect bath.nearest_tip(vec2(0, 38), 3.9) is none

  bath.stop(2)
  expect bath.nearest_tip(vec2(0, 38), 6) == 1
}

test "the clock and the motion go on, however long a bath has been left" {
  seconds = each(1, 7, 400) * 86_400 - 1
  var bath = Bath { ..Bath(1), steps: seconds * 60, time: 86_399 }
  run_seconds(edit bath, 2)
  expect bath.whole_seconds() == seconds + 2
  expect (bath.time - 1).abs() < 0.001
}

// A bath that has these bonds, with each bead at its place. It's here, and not in helpers.tests,
// since it sets fields that only this module may.
pub fn bath_of(bonds: Bonds, places: [Vec2]) -> Bath {
  bodies = places.map(at => Body { at, heading: vec2(1, 0), age: 10 })
  Bath { ..Bath(1), bonds, bodies, census: Census(bonds) }
}
