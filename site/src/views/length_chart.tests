import ../helpers { add_bridged_ring, add_molecule, chains_of, singles_chains_and_a_loop }

fn legend_of(census: Census) -> List<Text> {
  Shape.all.map(shape => legend_line(shape, census, Chart(census)))
}

test "the legend gives the molecules and the beads of each linked shape" {
  expect legend_of(Census(singles_chains_and_a_loop())) == [
    "3 single beads",
    "2 chains with 7 beads",
    "1 loop with 12 beads",
    "0 branched chains with 0 beads",
    "0 nets with 0 beads",
  ]

  var bonds = chains_of([1, 2])
  add_molecule(edit bonds, 9, forks: 2)
  add_bridged_ring(edit bonds, 45)
  add_bridged_ring(edit bonds, 20)
  expect legend_of(Census(bonds)) == [
    "1 single bead",
    "1 chain with 2 beads",
    "0 loops with 0 beads",
    "1 branched chain with 9 beads",
    "2 nets with 65 beads",
  ]
}

test "the clock keeps time through a school day" {
  set_time_limit(10m)
  var bath = Bath(1), faces = List<Text>()
  for step in 1..=1_728_000 {
    bath.step()
    if step is 3_599 | 3_600 | 216_000 | 1_728_000 { faces.push(clock_face(bath)) }
  }

  expect faces == ["0:59", "1:00", "60:00", "480:00"]
}
