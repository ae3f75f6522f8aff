import shading { vec2 }

test "a falling bead dents the surface, and the waves spread and die away" {
  var waves = Waves()
  waves.step([Body { at: vec2(-32, 0), velocity: vec2(0, 60), heading: vec2(1, 0) }])
  expect waves.levels[32] > 0 and waves.levels[60] == 0

  for _ in 0..60 { waves.step([]) }
  expect waves.levels[60].abs() > 0.005

  for _ in 0..900 { waves.step([]) }
  expect waves.levels.all(level => level.abs() < 0.001)
}
