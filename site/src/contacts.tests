import shading { Vec2, direction, vec2 }
import ./bonds { Kind }

// A starter, which is bead 0, and then other beads at these distances and angles from its heading.
fn starter_among(kind: Kind, places: [(F32, F32)]) -> Bath {
  var bath = Bath(1)
  bath.add(:starter, [vec2(0, 38)])
  heading = bath.bodies[0].heading
  bath.add(kind, places.map(((far, angle)) => vec2(0, 38) + heading.rotate(direction(angle)) * far))
  bath
}

fn touches(bath: Bath) -> List<(BeadId, BeadId)> { find(bath, Neighbors(bath.bodies)) }

test "a tip reaches the nearest loose bead that's in front of it" {
  expect touches(starter_among(:plain, [(2.6, 0)])) == [(0, 1)]
  expect touches(starter_among(:plain, [(2.8, 0)])).is_empty()
  expect touches(starter_among(:plain, [(2, 1.2)])) == [(0, 1)]
  expect touches(starter_among(:plain, [(2, 1.35)])).is_empty()
  expect touches(starter_among(:plain, [(2.5, 0), (1, 3), (1.5, 0.5), (2, -0.5)])) == [(0, 3)]
}

test "tips have to bump to meet, but may face any way" {
  expect touches(starter_among(:starter, [(2, 3)])) == [(0, 1), (1, 0)]
  expect touches(starter_among(:starter, [(2.2, 0)])).is_empty()
}

test "a tip that has just reacted takes no bead, but can still be met" {
  (kind, count) = each((Kind.plain, 0), (:starter, 2))
  var bath = starter_among(kind, [(2, 0)])
  bath.carry([0, 1], (_, edit body) => body.rested = 0.1)
  expect touches(bath).size == count
}

test "two beads bond only if the rod is carrying both of them, or neither" {
  kind = each(Kind.plain, :starter)
  stuck: List<BeadId> = each([], [0], [1], [0, 1])
  var bath = starter_among(kind, [(2, 0)])
  bath.carry(stuck, (_, edit _body) => {})
  bath.step()
  expect bath.bonds.beads[0].partners.has(1) == (stuck.size != 1)
}
