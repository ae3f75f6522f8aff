// The demonstration, and what ends it.
import shading { vec2 }
import test_tabs { becomes_true, css, open_tab, wait }
import ./page_helpers { clock_stamp, figures, open_lab, tap }
import ./picture_helpers { open_small_lab, watch }

with test_tabs

test "the demonstration runs until a pupil paints, and can be started again" {
  tab = open_tab("/")
  expect tab.has_text(css(".caption"), "A few starters share all the beads")
  _ = tap(tab, vec2(0, 70))
  expect not tab.is_checked("Demonstrate them in turn") and figures(tab).beads == 858
  tab.click("Demonstrate them in turn")
  expect tab.is_checked("Demonstrate them in turn") and figures(tab).beads == 857
}

test "a page that's left alone goes on to the next lesson" {
  set_time_limit(20m)
  tab = open_small_lab()
  watch(tab, 57s)
  expect tab.texts(css(".findings b")) == ["A fiber"]
  expect tab.has_text(css(".caption"), "tie a net") and figures(tab).beads == 964
}

test "a bath that a pupil is steering by a dial isn't replaced by the next lesson" {
  set_time_limit(20m)
  tab = open_small_lab()
  tab.type("Coiling", "100")
  watch(tab, 57s)
  expect tab.value("Coiling") == "100" and figures(tab).beads == 857
}

test "every way to steer the bath ends the demonstration, and just looking doesn't" {
  set_time_limit(20m)
  tab = open_tab("/")
  switch = "Demonstrate them in turn"
  dials = tab.texts(css("label:has(input[type=range])"))
  expect dials.size >= 2
  for dial in dials {
    tab.type(dial, "77")
    expect not tab.is_checked(switch)
    tab.click(switch)
  }

  for recipe in tab.texts(css(".recipes button")) {
    tab.click(recipe)
    expect not tab.is_checked(switch)
    tab.click(switch)
  }

  for tool in tab.texts(css(".tools button")) {
    tab.click(tool)
    tab.click("Pause")
    tab.click("Resume")
    expect tab.is_checked(switch)
    _ = tap(tab, vec2(0, 70))
    expect tab.is_checked(switch) == (tool == "Lens")
    if tool != "Lens" { tab.click(switch) }
  }
}

test "switching the demonstration off leaves its bath to go on, with no dip and no next lesson" {
  set_time_limit(20m)
  tab = open_lab()
  wait(5s)
  before = clock_stamp(tab)
  tab.click("Demonstrate them in turn")
  expect clock_stamp(tab) == before and figures(tab).time == "0:05"

  wait(53s)
  expect becomes_true(3s, () => figures(tab).time == "0:59") and figures(tab).beads == 857
  expect tab.is_visible("Nothing yet. Let some chains grow, and then dip the rod.")
}
