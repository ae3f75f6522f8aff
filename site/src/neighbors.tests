import shading { vec2 }

test "the grid finds the beads that a look at all of them does" (
  places: List<(i8, i8)>,
  x: i8,
  y: i8,
  radius: u8,
) {
  bodies = places.map(place => Body { at: vec2(F32(place.0), F32(place.1)), heading: vec2(1, 0) })
  (center, reach) = (vec2(F32(x), F32(y)), F32(radius) + 0.5)
  var found = List<BeadId>(), expected = List<BeadId>()
  Neighbors(bodies).visit_near(center, reach, (id, _) => found.push(id))
  for id, body in bodies {
    if (body.at - center).length() <= reach { expected.push(id) }
  }

  expect found.sorted() == expected
}

test "the nearest is the closest of the wanted beads in reach" (
  places: List<(i8, i8)>,
  radius: u8,
) {
  bodies = places.map(place => Body { at: vec2(F32(place.0), F32(place.1)), heading: vec2(1, 0) })
  reach = F32(radius) + 0.5
  var distances = List<F32>()
  for id in 0..bodies.size by 2 { distances.push(bodies[id].at.length()) }

  found = Neighbors(bodies).nearest(vec2(0, 0), reach, id => id % 2 == 0)
  expect found.map(id => bodies[id].at.length()) == distances.filter(far => far < reach).min()
}
