import shading { vec2 }

test "a sketch has one line for each bond or lone bead that the rod has lifted out" {
  var bath = Bath(1)
  bath.add(:starter, [vec2(0, 38), vec2(1.5, 38), vec2(30, 38), vec2(31.5, 38)])
  bath.add(:plain, [vec2(-30, 38)])
  bath.step()

  // The second pair is carried too, but is still in the liquid.
  bath.carry(
    [0, 2, 4],
    (id, edit body) => body.at = vec2(F32(id), if id is 2 | 3 { 5 } else { -9 }),
  )
  expect sketch(bath, vec2(1, -20)) == [
    Line { from: vec2(-1, 11), to: vec2(0, 11), shape: :chain },
    Line { from: vec2(3, 11), to: vec2(3, 11), shape: :single },
  ]
}
