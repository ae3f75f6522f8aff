import ./bonds { Bonds, Kind }
import ./helpers { chain_of, tangle }

expect Chart(Census(Bonds())).total() == 0

expect [1, 2, 4, 5, 39, 40, 319, 320, 9000].map(length => bar_for(length).shortest)
  == [1, 2, 2, 5, 20, 40, 160, 320, 320]

test "each label gives the lengths that its bar holds" {
  expect Bar.one.label == "1" and Bar.from_320.label == "320 or more"
  for at in 1..Bar.all.size - 1 {
    expect Bar.all[at].label == "{Bar.all[at].shortest} to {Bar.all[at + 1].shortest - 1}"
  }
}

test "a loop, a pair and a spare bead are counted by their beads" {
  var bonds = chain_of(12)
  _ = bonds.touch(0, 11)
  for kind in [Kind.starter, :plain, :stopper] { bonds.add(kind) }
  _ = bonds.touch(12, 13)

  chart = Chart(Census(bonds))
  expect Bar.all.map(bar => chart.beads_in_bar(bar)) == [1, 2, 0, 12, 0, 0, 0, 0, 0]
  expect Shape.all.map(shape => chart.beads_of_shape(shape)) == [1, 2, 12, 0, 0]
}

test "the bars add up to all the beads, and so do the shapes" (
  kinds: List<Kind>,
  touches: List<(u8, u8)>,
) {
  bonds = tangle(kinds, touches)
  chart = Chart(Census(bonds))
  expect Bar.all.sum(bar => chart.beads_in_bar(bar)) == bonds.beads.size
  expect Shape.all.sum(shape => chart.beads_of_shape(shape)) == bonds.beads.size
}
