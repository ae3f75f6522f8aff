// These run trials on the page. Nothing is drawn in the tank, since drawing is slow here.
import test_tabs { BrowserTab, becomes_true, css, open_tab, wait }
import ../page_helpers { clock_stamp, fields, figures, open_lab, press_in_tank, start_with, status }
import ../tools { Tool }

with test_tabs

test "the settings start as long chains" {
  expect fields(open_tab("/")) == ["850", "7", "0", "0", "50", "10", "30", "1"]
}

test "a refused trial says what's allowed, and the demonstration carries on in the same bath" {
  set_time_limit(20m)
  tab = open_lab()
  wait(1s)
  before = clock_stamp(tab)
  expect before != "PT0.000S"

  start_with(tab, [(:plain, "1400"), (:starters, "60"), (:stoppers, "41")])
  expect tab.texts(css("form [role=alert]"))
    == ["The four kinds of bead must add up to between 1 and 1,500. These make 1,501."]
  start_with(tab, [(:stoppers, "0"), (:starters, "2.5")])
  expect tab.texts(css("form [role=alert]")) == ["Starters must be a whole number from 0 to 1,500."]
  expect tab.attribute("Starters in the trial", "aria-invalid") == "true"
  start_with(tab, [(:starters, "60"), (:stoppers, "")])
  expect tab.texts(css("form [role=alert]")) == ["Stoppers must be a whole number from 0 to 1,500."]
  start_with(tab, [(:stoppers, "0"), (:seconds, "4")])
  expect tab.texts(css("form [role=alert]")) == ["Seconds must be a whole number from 5 to 120."]
  start_with(tab, [(:seconds, "30"), (:plain, "0"), (:starters, "0")])
  expect tab.texts(css("form [role=alert]"))
    == ["The four kinds of bead must add up to between 1 and 1,500. These make 0."]

  expect clock_stamp(tab) == before and figures(tab).beads == 857 and status(tab) == ""
  wait(1s)
  expect clock_stamp(tab) != before and tab.is_checked("Demonstrate them in turn")

  start_with(tab, [(:plain, "1400"), (:starters, "60"), (:stoppers, "40")])
  expect figures(tab).beads == 1500 and not tab.has_text(css("form"), "must")
}

test "starting by the keys sets the dials, and ends the pause and the demonstration" {
  tab = open_tab("/")
  tab.click("Pause")
  tab.type("Warmth in the trial", "90")
  tab.type("Coiling in the trial", "33")
  tab.type("Seconds in the trial", "75")
  tab.press_in("Shuffle in the trial", "enter")
  expect tab.texts(css(".dial b")) == ["90", "33"]
  expect tab.is_visible("Pause") and not tab.is_checked("Demonstrate them in turn")
  expect status(tab) == "Trial: 1:15 left"
}

test "a trial counts down and pauses at its very last step, however slowly the page draws" {
  set_time_limit(20m)
  tab = open_lab(frames_a_second: each(7, 50))
  start_with(tab, [(:plain, "100"), (:starters, "0"), (:seconds, "5")])
  expect becomes_true(10s, () => figures(tab).time == "0:02")
  expect status(tab) == "Trial: 0:03 left"
  wait(10s)
  expect clock_stamp(tab) == "PT5.000S" and figures(tab).time == "0:05"

  tab.click("Resume")
  expect becomes_true(10s, () => figures(tab).time == "0:06")
  expect status(tab) == "" and tab.is_visible("Pause")
}

test "a dial or any tool but the lens shows a trial as disturbed at once, and a new bath ends it" {
  set_time_limit(20m)
  tab = open_tab("/")
  tab.resize(1280, 720)
  for tool in Tool.all {
    start_with(tab, [])
    tab.click("Pause")
    tab.click(tool.label)
    expect status(tab) == "Trial: 0:30 left"
    press_in_tank(tab, tool)
    expect status(tab)
      == if tool == :lens { "Trial: 0:30 left" } else { "Trial: 0:30 left | Disturbed" }
  }

  for (dial, new_bath) in [("Warmth", "Loops"), ("Coiling", "Demonstrate them in turn")] {
    start_with(tab, [])
    tab.type(dial, "77")
    expect status(tab) == "Trial: 0:30 left | Disturbed"
    tab.click(new_bath)
    expect status(tab) == ""
  }
}

fn is_in_view(tab: BrowserTab, selector: Str, width: F64, height: F64) -> Bool {
  box = tab.bounding_box(css(selector))
  box.x >= 0 and box.y > -1 and box.x + box.width <= width and box.y + box.height <= height
}

test "at 1280 by 720, the tank, its chart, the settings and the time left are all in view" {
  tab = open_tab("/")
  tab.resize(1280, 720)
  start_with(tab, [])
  for part in ["canvas", ".chart", "form", ".trial-status"] {
    expect is_in_view(tab, part, 1280, 720)
  }

  expect tab.bounding_box(css("canvas")).height > 500
}

test "on a phone that's held either way, starting a trial brings the tank back into view" {
  (width, height) = each((390, 500), (844, 390))
  tab = open_tab("/")
  tab.resize(width, height)
  start_with(tab, [])
  for part in ["canvas", ".trial-status"] { expect is_in_view(tab, part, F64(width), F64(height)) }
  expect tab.bounding_box(css("canvas")).height > 250
  expect not tab.overflows_horizontally(css("html"))
}
