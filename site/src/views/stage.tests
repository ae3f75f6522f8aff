// Which presses use a tool, and where. Nothing is drawn in the tank, since drawing is slow here.
import test_tabs { BrowserTab, becomes_true, css, open_tab, wait }
import ../helpers { logbook_of }
import ../page_helpers {
  figures, finish_trial, open_lab, point, rows, start_with, status, store, tally,
}
import ../recipes { Recipe }
import ../tools { Tool }

with test_tabs

// Clicks or taps a place in the window, whatever is there by now.
fn press_window(tab: BrowserTab, x: F64, y: F64, by_finger: Bool = false) {
  page = tab.bounding_box(css("main"))
  if by_finger {
    tab.finger_down(css("main"), x - page.x, y - page.y)
    tab.finger_up()
  } else {
    tab.point_at(css("main"), x - page.x, y - page.y)
    tab.pointer_down()
    tab.pointer_up()
  }
}

// Scrolls until the target is this far from the top of the window, or as near to that as it goes.
fn scroll_until(tab: BrowserTab, target: Str, y: F64) {
  tab.hover(target)
  tab.scroll_by(target, 0, tab.bounding_box(target).y - y)
}

fn middle_of(tab: BrowserTab, target: Str) -> (F64, F64) {
  box = tab.bounding_box(target)
  (box.x + box.width / 2.0, box.y + box.height / 2.0)
}

fn press_twice(tab: BrowserTab, target: Str, by_finger: Bool = false) {
  (x, y) = middle_of(tab, target)
  press_window(tab, x, y, by_finger: by_finger)
  wait(150ms)
  press_window(tab, x, y, by_finger: by_finger)
}

test "a double click or tap on Start gives an undisturbed repeat" {
  set_time_limit(20m)
  by_finger = each(false, true)
  tab = open_lab()
  if by_finger { tab.resize(390, 740) }
  start_with(tab, [])
  finish_trial(tab)
  tab.click("See the results")
  if by_finger { scroll_until(tab, "Start the trial", 0) }
  press_twice(tab, "Start the trial", by_finger: by_finger)
  expect figures(tab)[0] == "857" and status(tab) == "Trial: 0:30 left"

  finish_trial(tab)
  expect rows(tab)
    == [2, 1].map(number => "{number}, 850, 7, 0, 0, 50, 10, 30, 1, 7, 69%, 85.0, 101, A fiber")
  for number in [1, 2] { tab.press_in("Select {number}", "space") }
  expect tab.texts(css(".comparison h3")) == ["A repeat"]
}

test "a double click on See the results leaves the bath as its trial ended" {
  set_time_limit(20m)
  tab = open_lab()
  start_with(tab, [])
  finish_trial(tab)
  press_twice(tab, "See the results")
  wait(1s)
  expect figures(tab) == ["857", "14", "101", "0:30"] and tab.is_visible("Resume")
  row = tab.bounding_box(css(".results tbody tr"))
  expect row.y > 0 and row.y + row.height < 720 and tab.is_focused(css(".results"))
}

test "a press a second after Start, or a double click straight after choosing a tool, paints" {
  set_time_limit(20m)
  tab = open_lab()
  start_with(tab, [])
  finish_trial(tab)
  tab.click("See the results")
  (x, y) = middle_of(tab, "Start the trial")
  press_window(tab, x, y)
  wait(1s)
  press_window(tab, x, y)
  expect figures(tab)[0] == "858" and status(tab).ends_with("Disturbed")

  tab.click("Only beads")
  expect figures(tab)[0] == "850"
  tab.click("Starters")
  tab.double_click(css("canvas"))
  expect figures(tab)[0] == "852"
}

// A first click may scroll the page or change its layout, and so bring the tank under the second.
// No step comes without a GPU, so only a tool could add a bead or disturb the trial.
test "no button's second click or tap uses a tool, in any window and however it's scrolled" {
  set_time_limit(20m)
  (width, height, by_finger) = each((1280, 720, false), (900, 600, false), (390, 740, true))
  tab = open_tab("/")
  tab.resize(width, height)
  store(tab, logbook_of(20))
  buttons = Tool.all.map(tool => "{tool.label}")
    + Recipe.all.map(recipe => "{recipe.label}")
    + ["Pause", "Start the trial", "Copy trial 20 into the settings", "Delete trial 19"]

  var culprits = List<Text>()
  for button in buttons {
    tab.press_in("Stoppers", "enter")  // Its hint is the longest.
    tab.press_in("Start the trial", "enter")
    scroll_until(tab, button, 100)
    box = tab.bounding_box(button)
    (x, y) = (box.x + box.width / 2.0, box.y + 2.0)
    press_window(tab, x, y, by_finger: by_finger)
    once = (figures(tab), status(tab))

    // A hand is never quite still.
    wait(450ms)
    press_window(tab, x + 9.0, y, by_finger: by_finger)
    if (figures(tab), status(tab)) != once { culprits.push(button) }
    wait(1s)
  }

  expect culprits == []
}

test "nor does Start's second click turn a dial or mix a bath, in a window that's tall enough" {
  set_time_limit(20m)
  control = each("Coiling", "Loops", "Demonstrate them in turn")
  by_finger = each(false, true)
  tab = open_tab("/")
  tab.resize(700, 1450)
  store(tab, logbook_of(20))
  tab.press_in("Select 20", "space")  // This makes the page long enough to scroll that far.
  tab.press_in("Start the trial", "enter")
  (x, y) = middle_of(tab, control)
  scroll_until(tab, "Start the trial", y - 15.0)
  if by_finger {
    for _ in 0..2 { press_window(tab, x, y, by_finger: true) }
  } else {
    start = tab.bounding_box("Start the trial")
    tab.point_at("Start the trial", x - start.x, y - start.y)
    tab.double_click("Start the trial")
  }

  expect middle_of(tab, control) == (x, y)
  expect status(tab) == "Trial: 0:30 left" and tab.value("Coiling") == "10"

  wait(1s)
  press_window(tab, x, y, by_finger: by_finger)
  expect status(tab) != "Trial: 0:30 left"
}

fn drag_through(tab: BrowserTab, places: [Vec2]) {
  for at in places {
    _ = point(tab, at)
    wait(70ms)
  }
}

test "scissors that are held as a trial ends cut nothing, until they're pressed again" {
  set_time_limit(20m)
  (left, right) = (vec2(-66, 38), vec2(66, 38))
  path: List<Vec2> = each([vec2(-66, -10), vec2(66, -10), right], [right, vec2(0, 38), left])
  tab = open_lab()
  tab.click("Snip")
  start_with(tab, [(:seconds, "10")])
  expect becomes_true(12s, () => figures(tab)[3] == "0:09")
  _ = point(tab, left)
  tab.pointer_down()
  finish_trial(tab)
  drag_through(tab, path)
  tab.pointer_up()
  expect tab.is_visible("Resume") and figures(tab)[1] == "14"
  expect tally(tab)[0] == "7" and tally(tab)[2] == "37.3"
  expect rows(tab)[0].contains(", 10, 1, 7, {tally(tab)[1]}, 37.3, ")

  _ = point(tab, left)
  tab.pointer_down()
  expect tab.is_visible("Pause")
  drag_through(tab, [right])
  tab.pointer_up()
  expect tally(tab)[0].to_int() is some(molecules) and molecules > 7
}

test "a brush that's held over a pause paints no more, whether it's let go or the bath resumes" {
  set_time_limit(20m)
  tab = open_lab()
  tab.click("Only beads")
  _ = point(tab, vec2(-30, 38))
  tab.pointer_down()
  wait(100ms)
  tab.press_in("Pause", "enter")
  expect figures(tab)[0] == "851"

  if each("let go", "resume") == "resume" {
    tab.press_in("Resume", "enter")
    wait(2s)
    expect figures(tab)[0] == "851" and figures(tab)[3] == "0:02"
  }

  drag_through(tab, [vec2(30, 20)])
  tab.pointer_up()
  expect figures(tab)[0] == "851"
}

test "a pause frees the tool for another hand, and the first hand's release doesn't end that" {
  tab = open_tab("/")
  tab.click("Only beads")
  tab.finger_down(css("canvas"), 200, 300, finger: 1)
  tab.press_in("Pause", "enter")
  tab.finger_down(css("canvas"), 400, 300, finger: 2)
  expect figures(tab)[0] == "852" and tab.is_visible("Pause")

  tab.finger_up(finger: 1)
  tab.finger_move(css("canvas"), 600, 300, finger: 2)
  tab.finger_up(finger: 2)
  expect figures(tab)[0] == "853"
}
