import ./bonds { Bonds }

test "a long history is thinned evenly, and still starts at the start" {
  var history = History(), bonds = Bonds()
  for step in 0..3000 {
    history.step(Census(bonds))
    if step % 60 == 59 { bonds.add(:plain) }
  }

  expect history.charts.map(chart => chart.total()) == List.filled_by(50, second => Int(second))
  expect history.span() == 49 * 60
}
