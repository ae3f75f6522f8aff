import ../census { Census }
import ../helpers { joined }

test "a band rises as its shape takes half of the beads" {
  before = joined([:starter, :plain, :plain, :plain], [])
  after = joined([:starter, :plain, :plain, :plain], [(0, 1)])
  charts = [Chart(Census(before)), Chart(Census(after))]
  expect outline(charts, :single) == "M0 100 L0.0 0.0 L100.0 0.0 V100 Z"
  expect outline(charts, :chain) == "M0 100 L0.0 100.0 L100.0 50.0 V100 Z"
  expect outline(charts, :loop) == "M0 100 L0.0 100.0 L100.0 100.0 V100 Z"
}

test "the axis has a few round times, each at its own place in the history" {
  expect ticks(0).keys() == [0] and ticks(0).values() == [0.0]
  expect ticks(150).keys() == [0, 1, 2] and ticks(150).values() == [0.0, 40.0, 80.0]
  expect ticks(2400).keys() == [0, 10, 20, 30, 40]
  expect ticks(2400).values() == [0.0, 25.0, 50.0, 75.0, 100.0]
  expect ticks(1_728_000).keys() == [0, 7680, 15_360, 23_040]
}

test "however long the history is, its axis has from two to five times" (steps: u32) {
  expect 2 <= ticks(60 + Int(steps)).size <= 5
}
