import test_tabs { css, wait }
import ../page_helpers {
  figures, finish_trial, open_lab, press_in_tank, rows, run_trial_of, start_with, status,
}

with test_tabs

test "the tank says that a trial is recorded until that very result is deleted" {
  set_time_limit(20m)
  tab = open_lab()
  for _ in 0..2 { run_trial_of(tab, 850) }
  tab.click("Delete trial 1")
  expect status(tab) == "Trial 2 is recorded. See the results"

  tab.click("Delete trial 2")
  wait(1s)
  expect status(tab) == "" and tab.is_visible("Resume") and figures(tab).time == "0:05"
  expect tab.texts(css(".caption")) == ["No tip is active. Paint in a starter, or snip a chain."]
}

test "a dial and the lens leave the bath paused at its result, and resuming ends that" {
  set_time_limit(20m)
  tab = open_lab()
  start_with(tab, [(:seconds, "10")])
  finish_trial(tab)
  tab.type("Warmth", "90")
  press_in_tank(tab, :lens)
  wait(1s)
  expect tab.is_visible("Resume") and figures(tab).time == "0:10"
  expect status(tab) == "Trial 1 is recorded. See the results"
  expect rows(tab)[0].starts_with("1, 850, 7, 0, 0, 50, 10, 10, 1, 7, 30%, 37.3, ")

  tab.click("Resume")
  expect status(tab) == ""
  tab.click("Pause")
  expect status(tab) == ""
}

test "a tool, a recipe or the demonstration also ends the line about a result" {
  set_time_limit(20m)
  tab = open_lab()
  run_trial_of(tab, 10)
  match each("Stir", "Loops", "Demonstrate them in turn") {
    "Stir" => press_in_tank(tab, :stir)
    button => tab.click(button)
  }

  expect status(tab) == "" and tab.is_visible("Pause")
}
