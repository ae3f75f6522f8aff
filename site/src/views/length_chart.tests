import test_tabs { css, open_tab, wait }
import ../helpers {
  add_bridged_loop, add_molecule, chains_of, molecules_and_singles, singles_chains_and_a_loop,
}
import ../page_helpers { Figures, ShownTally, figures, tally }
import ../picture_helpers { grow, open_small_lab, watch }

fn legend_of(census: Census) -> List<Text> {
  Shape.all.map(shape => legend_line(shape, census, Chart(census)))
}

test "the legend gives the molecules and the beads of each linked shape" {
  expect legend_of(Census(singles_chains_and_a_loop())) == [
    "3 single beads",
    "2 chains with 7 beads",
    "1 loop with 12 beads",
    "0 branched chains with 0 beads",
    "0 nets with 0 beads",
  ]

  var bonds = chains_of([1, 2])
  add_molecule(edit bonds, 9, forks: 2)
  add_bridged_loop(edit bonds, 45)
  add_bridged_loop(edit bonds, 20)
  expect legend_of(Census(bonds)) == [
    "1 single bead",
    "1 chain with 2 beads",
    "0 loops with 0 beads",
    "1 branched chain with 9 beads",
    "2 nets with 65 beads",
  ]
}

test "the clock keeps time through a school day" {
  set_time_limit(10m)
  var bath = Bath(1), faces = List<Text>()
  for step in 1..=1_728_000 {
    bath.step()
    if step is 3_599 | 3_600 | 216_000 | 1_728_000 { faces.push(clock_face(bath)) }
  }

  expect faces == ["0:59", "1:00", "60:00", "480:00"]
}

test "a new bath's chart has every bead in its first bar" with test_tabs {
  tab = open_tab("/")
  tab.click("A net")
  expect tab.texts(css(".bars b")) == ["964", "0", "0", "0", "0", "0", "0", "0", "0"]
  expect tab.texts(css(".legend li")) == [
    "964 single beads",
    "0 chains with 0 beads",
    "0 loops with 0 beads",
    "0 branched chains with 0 beads",
    "0 nets with 0 beads",
  ]
  expect figures(tab) == Figures { beads: 964, tips: 4, longest: 1, time: "0:00" }
  expect tally(tab) == ShownTally { molecules: 0, linked: "0%", average: "–" }
}

test "the chart follows the bath, and stands still while that's paused" with test_tabs {
  set_time_limit(20m)
  tab = open_small_lab()
  twin = grow(tab, :loops, 6)
  watch(tab, 2s)
  chart = Chart(twin.bath.census)
  tips = twin.bath.bonds.beads.count(bead => bead.is_tip)
  expect tab.texts(css(".bars span")) == Bar.all.map(bar => "{bar.label}")
  expect tab.texts(css(".bars b")) == Bar.all.map(bar => "{chart.beads_in_bar(bar)}")
  loops = molecules_and_singles(twin.bath.census).count(molecule => molecule.shape() == :loop)
  expect tab.texts(css(".legend .shape-loop"))
    == ["{loops} loops with {chart.beads_of_shape(:loop)} beads"]

  molecules = molecules_and_singles(twin.bath.census).count(molecule => molecule.size > 1)
  linked = 880 - chart.beads_of_shape(:single)
  average = (F64(linked) / F64(molecules)).to_fixed(1)
  expect tally(tab) == ShownTally { molecules, linked: "{linked * 100 / 880}%", average }
  shown = figures(tab)
  expect shown.beads == 880 and shown.tips == tips
  expect shown.longest == twin.bath.census.largest_size()

  // The history may be up to a quarter of a second behind.
  band =
    tab.bounding_box(css(".history .shape-chain")).height / tab.bounding_box(css(".history")).height
  expect (band * 880.0 - F64(880 - chart.beads_of_shape(:single))).abs() < 20.0

  expect tab.texts(css(".axis li"))[..3] == ["0:00", "0:02", "0:04"]
  (history, tick) =
    (tab.bounding_box(css(".history")), tab.bounding_box(css(".axis li", text: "0:04")))
  along = (tick.x + tick.width / 2.0 - history.x) / history.width
  expect (along * F64(twin.history.span()) - 4.0 * 60.0).abs() < 2.0

  track = tab.bounding_box(css(".bars li:nth-child(4) .track"))
  block = tab.bounding_box(css(".bars li:nth-child(4) .shape-chain"))
  expect (block.width / track.width * 880.0 - F64(chart.beads_in_block(:from_10, :chain))).abs()
    < 2.0
}

test "the clock counts whole seconds, stops for a pause, and starts again with a new bath"
    with test_tabs {
  set_time_limit(20m)
  tab = open_small_lab()
  tab.click("Only beads")
  wait(2700ms)
  expect figures(tab).time == "0:02"

  tab.click("Pause")
  wait(5s)
  expect figures(tab).time == "0:02"
  tab.click("Resume")
  wait(600ms)
  expect figures(tab).time == "0:03"

  tab.click("Loops")
  expect figures(tab).time == "0:00"
  wait(1200ms)
  expect figures(tab).time == "0:01"
}
