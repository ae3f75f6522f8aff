import test_tabs { BrowserTab, css, open_tab, wait }
import ../helpers { table_of }
import ../page_helpers {
  Figures, figures, finish_trial, open_lab, rows, run_trial_of, start_with, status, store,
}
import ../recipes { Recipe }
import ../tools { Tool }

with test_tabs

// Clicks or taps a place in the window, whatever is there by now.
fn press_window(tab: BrowserTab, x: F64, y: F64, by_finger: Bool = false) {
  page = tab.bounding_box(css("main"))
  if by_finger {
    tab.finger_down(css("main"), x - page.x, y - page.y)
    tab.finger_up()
  } else {
    tab.point_at(css("main"), x - page.x, y - page.y)
    tab.pointer_down()
    tab.pointer_up()
  }
}

// Scrolls until the target is this far from the top of the window, or as near to that as it goes.
fn scroll_until(tab: BrowserTab, target: Str, y: F64) {
  tab.hover(target)
  tab.scroll_by(target, 0, tab.bounding_box(target).y - y)
}

fn middle_of(tab: BrowserTab, target: Str) -> (F64, F64) {
  box = tab.bounding_box(target)
  (box.x + box.width / 2.0, box.y + box.height / 2.0)
}

fn press_twice(tab: BrowserTab, target: Str, by_finger: Bool = false) {
  (x, y) = middle_of(tab, target)
  press_window(tab, x, y, by_finger: by_finger)
  wait(150ms)
  press_window(tab, x, y, by_finger: by_finger)
}

test "a double click or tap on Start gives an undisturbed repeat" {
  set_time_limit(20m)
  by_finger = each(false, true)
  tab = open_lab()
  if by_finger { tab.resize(390, 740) }
  start_with(tab, [])
  finish_trial(tab)
  tab.click("See the results")
  if by_finger { scroll_until(tab, "Start the trial", 0) }
  press_twice(tab, "Start the trial", by_finger: by_finger)
  expect figures(tab).beads == 857 and status(tab) == "Trial: 0:30 left"

  finish_trial(tab)
  expect rows(tab)
    == [2, 1].map(number => "{number}, 850, 7, 0, 0, 50, 10, 30, 1, 7, 69%, 85.0, 101, A fiber")
  for number in [1, 2] { tab.press_in("Select {number}", "space") }
  expect tab.texts(css(".comparison h3")) == ["A repeat"]
}

test "a double click on See the results leaves the bath as its trial ended" {
  set_time_limit(20m)
  tab = open_lab()
  start_with(tab, [])
  finish_trial(tab)
  press_twice(tab, "See the results")
  wait(1s)
  expect figures(tab) == Figures { beads: 857, tips: 14, longest: 101, time: "0:30" }
    and tab.is_visible("Resume")
  row = tab.bounding_box(css(".results tbody tr"))
  expect row.y > 0 and row.y + row.height < 720 and tab.is_focused(css(".results"))
}

test "a press a second after Start, or a double click straight after choosing a tool, paints" {
  set_time_limit(20m)
  tab = open_lab()
  start_with(tab, [])
  finish_trial(tab)
  tab.click("See the results")
  (x, y) = middle_of(tab, "Start the trial")
  press_window(tab, x, y)
  wait(1s)
  press_window(tab, x, y)
  expect figures(tab).beads == 858 and status(tab).ends_with("Disturbed")

  tab.click("Only beads")
  expect figures(tab).beads == 850
  tab.click("Starters")
  tab.double_click(css("canvas"))
  expect figures(tab).beads == 852
}

// A first click may scroll the page or change its layout, and so bring the tank under the second.
// No step comes without a GPU, so only a tool could add a bead or disturb the trial.
test "no button's second click or tap uses a tool, in any window and however it's scrolled" {
  set_time_limit(20m)
  (width, height, by_finger) = each((1280, 720, false), (900, 600, false), (390, 740, true))
  tab = open_tab("/")
  tab.resize(width, height)
  store(tab, table_of(20))
  buttons = Tool.all.map(tool => "{tool.label}")
    + Recipe.all.map(recipe => "{recipe.label}")
    + ["Pause", "Start the trial", "Copy trial 20 into the settings", "Delete trial 19"]

  var culprits = List<Text>()
  for button in buttons {
    tab.press_in("Stoppers", "enter")  // Its hint is the longest.
    tab.press_in("Start the trial", "enter")
    scroll_until(tab, button, 100)
    box = tab.bounding_box(button)
    (x, y) = (box.x + box.width / 2.0, box.y + 2.0)
    press_window(tab, x, y, by_finger: by_finger)
    once = (figures(tab), status(tab))

    // A hand is never quite still.
    wait(450ms)
    press_window(tab, x + 9.0, y, by_finger: by_finger)
    if (figures(tab), status(tab)) != once { culprits.push(button) }
    wait(1s)
  }

  expect culprits == []
}

test "nor does Start's second click turn a dial or mix a bath, in a window that's tall enough" {
  set_time_limit(20m)
  control = each("Coiling", "Loops", "Demonstrate them in turn")
  by_finger = each(false, true)
  tab = open_tab("/")
  tab.resize(700, 1450)
  store(tab, table_of(20))
  tab.press_in("Select 20", "space")  // This makes the page long enough to scroll that far.
  tab.press_in("Start the trial", "enter")
  (x, y) = middle_of(tab, control)
  scroll_until(tab, "Start the trial", y - 15.0)
  if by_finger {
    for _ in 0..2 { press_window(tab, x, y, by_finger: true) }
  } else {
    start = tab.bounding_box("Start the trial")
    tab.point_at("Start the trial", x - start.x, y - start.y)
    tab.double_click("Start the trial")
  }

  expect middle_of(tab, control) == (x, y)
  expect status(tab) == "Trial: 0:30 left" and tab.value("Coiling") == "10"

  wait(1s)
  press_window(tab, x, y, by_finger: by_finger)
  expect status(tab) != "Trial: 0:30 left"
}

test "a second click is ignored only within three quarters of a second and 40 pixels" {
  set_time_limit(20m)
  (delay, leftward, is_ignored) =
    each((700ms, 0.0, true), (100ms, 35.0, true), (800ms, 0.0, false), (100ms, 45.0, false))
  tab = open_lab()
  run_trial_of(tab, 100)
  tab.click("See the results")
  wait(1s)
  (x, y) = middle_of(tab, "Start the trial")
  press_window(tab, x, y)
  wait(delay)
  press_window(tab, x - leftward, y)
  expect figures(tab).beads == if is_ignored { 100 } else { 101 }
  expect status(tab) == if is_ignored { "Trial: 0:05 left" } else { "Trial: 0:05 left | Disturbed" }
}

test "two quick presses on a dial both turn it" {
  tab = open_tab("/")
  (x, y) = middle_of(tab, css(".dial:last-child input"))
  press_window(tab, x, y)
  once = tab.value("Coiling")
  wait(100ms)
  press_window(tab, x + 30.0, y)
  expect once != "10" and tab.value("Coiling") != once
}
