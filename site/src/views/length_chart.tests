test "the clock keeps time through a school day" {
  set_time_limit(10m)
  var bath = Bath(1), faces = List<Text>()
  for step in 1..=1_728_000 {
    bath.step()
    if step is 3_599 | 3_600 | 216_000 | 1_728_000 { faces.push(clock_face(bath)) }
  }

  expect faces == ["0:59", "1:00", "60:00", "480:00"]
}
