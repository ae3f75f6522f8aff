import ../census { Census }
import ../helpers { joined }

test "a band rises as its shape takes half of the beads" {
  before = joined([:starter, :plain, :plain, :plain], [])
  after = joined([:starter, :plain, :plain, :plain], [(0, 1)])
  charts = [Chart(Census(before)), Chart(Census(after))]
  expect outline(charts, :single) == "M0 100 L0.0 0.0 L100.0 0.0 V100 Z"
  expect outline(charts, :chain) == "M0 100 L0.0 100.0 L100.0 50.0 V100 Z"
  expect outline(charts, :ring) == "M0 100 L0.0 100.0 L100.0 100.0 V100 Z"
}
