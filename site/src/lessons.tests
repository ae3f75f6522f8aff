test "one round of lessons dips once in each, and shows a fiber, a lump and a drip" {
  set_time_limit(240s)
  var world = World(Lesson.growing.recipe)
  for lesson in Lesson.all {
    while lesson.teach(edit world) == lesson { world.step() }
  }

  materials = world.findings.latest.reversed().map(finding => finding.sample.material)
  expect world.findings.latest[0].number == 4

  // Loops give a drip or a fiber, according to how large they happen to grow.
  expect materials is [:fiber, :lump, :drip | :fiber, :drip]
}
