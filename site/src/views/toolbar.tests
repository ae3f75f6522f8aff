import shading { vec2 }
import test_tabs { css, open_tab }
import ../bonds { Bonds }
import ../census { Census }
import ../helpers { add_bridged_loop, add_molecule, chain_with_one_end_stopped, joined }
import ../page_helpers { Figures, figures, tap }

test "the lens gives a bead's kind, its molecule and its hands" {
  bonds =
    joined([:starter, :brancher, :stopper, :plain, :plain, :starter], [(0, 1), (1, 2), (1, 3)])
  census = Census(bonds)
  expect List.filled_by(6, id => describe(bonds.beads[id], census.molecule_of(id))) == [
    "A starter in a branched chain of 4, with 1 of 2 hands held. It's an active tip.",
    "A brancher in a branched chain of 4, with 3 of 3 hands held.",
    "A stopper in a branched chain of 4, with 1 of 1 hand held.",
    "A bead in a branched chain of 4, with 1 of 2 hands held. It's an active tip.",
    "A bead on its own, with 0 of 2 hands held.",
    "A starter on its own, with 0 of 2 hands held. It's an active tip.",
  ]
}

test "the lens calls a molecule a net only if it has two loops" {
  var bonds = Bonds()
  add_molecule(edit bonds, 44, forks: 4, is_closed: true)
  add_bridged_loop(edit bonds, 45)
  expect [0, 44].map(id => describe(bonds.beads[id], Census(bonds).molecule_of(id))) == [
    "A starter in a branched chain of 44, with 2 of 2 hands held.",
    "A starter in a net of 45, with 2 of 2 hands held.",
  ]
}

test "the lens calls a tip that was stopped a stopper" {
  bath = chain_with_one_end_stopped()
  expect describe(bath.bonds.beads[11], bath.census.molecule_of(11))
    == "A stopper in a chain of 12, with 1 of 1 hand held."
}

test "the chosen brush paints, until the bath says that it's full" with test_tabs {
  set_time_limit(20m)
  tab = open_tab("/")
  tab.click("Short chains")
  tab.click("Beads")
  expect tab.attribute("Beads", "aria-pressed") == "true"
  expect tab.is_visible("Paint in more two-handed beads, to feed the chains.")
  _ = tap(tab, vec2(0, 70))
  expect figures(tab).beads == 1192
  for _ in 0..27 { _ = tap(tab, vec2(0, 70)) }
  expect figures(tab).beads == 1500
  expect tab.is_visible("The bath is full. Mix a new one to paint some more.")
}

test "the stopper brush's hint tells of stopping a tip, which works in a full bath too"
    with test_tabs {
  set_time_limit(20m)
  tab = open_tab("/")
  tab.click("Stoppers")
  expect tab.has_text(css(".hint"), "Tap a glowing tip to stop it, or paint")

  tab.click("Only beads")
  tab.click("Starters")
  _ = tap(tab, vec2(0, 15))
  tab.click("Beads")
  for _ in 0..55 { _ = tap(tab, vec2(0, 70)) }
  tab.click("Stoppers")
  expect tab.is_visible("The bath is full, but you can still tap a glowing tip to stop it.")
  _ = tap(tab, vec2(0, 70))
  expect figures(tab) is Figures { beads: 1500, tips: 1, .. }
  _ = tap(tab, vec2(0, 15))
  expect figures(tab) is Figures { beads: 1500, tips: 0, .. }
}

test "the stopper brush's long hint doesn't make the tank smaller, or move the page on a phone"
    with test_tabs {
  tab = open_tab("/")
  tab.resize(each(1280, 390), 720)
  before = tab.bounding_box(css(".toolbar")).height
  tab.click("Stoppers")
  expect tab.bounding_box(css(".toolbar")).height == before
}
