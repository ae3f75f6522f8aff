import shading { vec2 }
import ./tank

fn kinds(bath: Bath) -> List<Kind> { bath.bonds.beads.map(bead => bead.kind) }

test "a tap with each brush puts its own kind under the pointer" {
  (tool, kind, count) = each(
    (Tool.starters, Kind.starter, 1),
    (:stoppers, :stopper, 4),
    (:branchers, :brancher, 2),
    (:beads, :plain, 12),
  )
  var bath = Bath(1)
  _ = Stroke.begin(tool, vec2(20, 30), edit bath)
  expect kinds(bath) == List.filled(count, kind)
  expect bath.bodies[0].at == vec2(20, 30)
}

test "a drag leaves a trail along its way" {
  var bath = Bath(1)
  var stroke = Stroke.begin(:starters, vec2(-50, 30), edit bath)
  for x in -49..=50 { stroke.extend(vec2(F32(x), 30), edit bath) }
  expect bath.bodies.size == 13
  expect bath.bodies[12].at.x > 35 and bath.bodies.all(body => (body.at.y - 30).abs() <= 7)
}

test "paint lands in the liquid, wherever the pointer is" (x: i16, y: i16) {
  var bath = Bath(1)
  _ = Stroke.begin(:beads, vec2(F32(x), F32(y)), edit bath)
  expect bath.bodies.all(body => tank.is_in_liquid(body.at))
}

test "stirring sweeps the nearby beads along, and adds none" {
  var bath = Bath(1)
  bath.add(:plain, [vec2(0, 30), vec2(40, 30)])
  var stroke = Stroke.begin(:stir, vec2(-1, 30), edit bath)
  stroke.extend(vec2(0, 30), edit bath)
  expect bath.bodies.map(body => body.velocity.x > 5) == [true, false]
}
