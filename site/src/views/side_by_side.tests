import test_tabs { BrowserTab, becomes_true, css, open_tab, wait }
import ../census { Census }
import ../helpers { chains_of, table_of, outcome_of, outcome_with, singles_chains_and_a_loop }
import ../page_helpers {
  clock_stamp, figures, finish_trial, open_lab, press_in_tank, rows, start_with, status, store,
  tally,
}
import ../result_table { ResultTable }
import ../settings { Setting, Settings, first_settings }
import ../trial { Outcome, Trial }

fn reason_for(raised: [Setting], disturbed: [Int] = []) -> Text {
  reason(
    Record { number: 1, outcome: outcome_with([], is_disturbed: disturbed.has(1)) },
    Record { number: 5, outcome: outcome_with(raised, is_disturbed: disturbed.has(5)) },
  )
}

test "a repeat or a fair test says what differs" {
  expect reason_for([]) == "No setting differs."
  expect reason_for([:shuffle]) == "Only the shuffle differs."
  expect reason_for([:plain, :shuffle]) == "It tests the plain beads."
}

test "a test that isn't fair gives every reason" {
  expect reason_for([:starters, :shuffle], disturbed: [1]) == "Trial 1 was disturbed."
  expect reason_for([], disturbed: [1, 5]) == "Trial 1 was disturbed. Trial 5 was disturbed."
  expect reason_for([:starters, :warmth, :shuffle])
    == "Several settings differ: the starters and the warmth."
  expect reason_for([:stoppers, :coiling, :seconds], disturbed: [5])
    == "Trial 5 was disturbed. Several settings differ: the stoppers, the coiling and the seconds."
}

// Chooses just these two rows, by the keys, and returns what the page says of them.
fn compare(tab: BrowserTab, a: Int, b: Int) -> List<Text> {
  for number in tab.texts(css("tbody tr:has(:checked) b")) {
    tab.press_in("Select {number}", "space")
  }

  for number in [a, b] { tab.press_in("Select {number}", "space") }
  tab.texts(css(".comparison h3, .reason, .differences li"))
}

fn bars_of(tab: BrowserTab, side: Int) -> List<Text> {
  tab.texts(css(".side:nth-of-type({side}) .bars b"))
}

// Trial 1 had 22 beads, and trial 2 had 88.
fn open_two_results() -> BrowserTab {
  var results = ResultTable()
  for (plain, bonds) in [(15, singles_chains_and_a_loop()), (81, chains_of([1, 1, 1, 85]))] {
    results.add(Outcome(Trial { settings: Settings { ..first_settings, plain } }, Census(bonds)))
  }

  tab = open_tab("/")
  store(tab, results)
  tab
}

test "two results show their own figures and charts" with test_tabs {
  tab = open_two_results()
  expect compare(tab, 2, 1)
    == ["A fair test", "It tests the plain beads.", "Plain beads: 15 and 81"]
  expect tab.texts(css(".side h4")) == ["Trial 1", "Trial 2"]
  expect tab.texts(css(".side dd"))
    == ["3", "86%", "6.3", "12", "22", "A drip", "1", "96%", "85.0", "85", "88", "A fiber"]
  expect bars_of(tab, 1) == ["3", "2", "5", "12", "0", "0", "0", "0", "0"]
  expect bars_of(tab, 2) == ["3", "0", "0", "0", "0", "0", "85", "0", "0"]
}

test "the charts are side by side and on one scale, on a phone too" with test_tabs {
  tab = open_two_results()
  tab.resize(each(1280, 390), 720)
  _ = compare(tab, 1, 2)
  [left, right] = tab.bounding_boxes(css(".side li:first-child .track")) else panic("two charts")
  expect left.y == right.y and left.x + left.width < right.x and left.width > 60
  expect tab.bounding_boxes(css(".side li:first-child .shape-single"))
    .all(block => (block.width - left.width * 3.0 / 88.0).abs() < 0.1)
  expect not tab.overflows_horizontally(css("html"))
}

test "there's a judgment only while just two rows are chosen" with test_tabs {
  tab = open_tab("/")
  store(tab, table_of(4))
  expect tab.is_visible("Choose two rows to compare them.")
  tab.click("Select 4")
  expect tab.is_visible("Choose another row to compare with this one.")
  expect tab.texts(css(".comparison :is(h3, h4)")) == ["Trial 4"]

  tab.click("Select 2")
  tab.click("Select 1")
  expect tab.is_visible("3 rows are chosen. Choose just two to compare them.")
  expect tab.texts(css(".comparison :is(h3, h4)")).is_empty()

  tab.click("Delete trial 2")
  expect tab.texts(css(".comparison :is(h3, h4)")) == ["Not a fair test", "Trial 1", "Trial 4"]
}

test "rows that have survived a reload can be compared" with test_tabs {
  tab = open_tab("/")
  store(tab, table_of(21))
  tab.click("Delete trial 7")
  tab.reload()
  for (a, b) in [(2, 21), (6, 8)] {
    expect compare(tab, a, b)[2..]
      == ["Plain beads: {100 - a} and {100 - b}", "Starters: {a} and {b}"]
  }
}

// The rest follow a class through its trials, at their real size.
const five_starters = Settings { ..first_settings, starters: 5 }

fn open_after_trial_1() -> BrowserTab {
  var results = ResultTable()
  results.add(outcome_of(five_starters))
  tab = open_lab()
  store(tab, results)
  tab.click("Copy trial 1 into the settings")
  tab
}

fn beads_charted(tab: BrowserTab, side: Int) -> Int {
  bars_of(tab, side).sum(text => text.to_int() else panic("a bar has no number"))
}

test "a trial repeats, whatever came before, however it's paused and at another frame rate"
    with test_tabs {
  set_time_limit(20m)
  tab = open_lab()
  start_with(tab, [(:starters, "5")])
  finish_trial(tab)
  (bars, first) = (tab.texts(css(".chart .bars b")), tally(tab))

  tab.click("A net")
  tab.type("Warmth", "100")
  press_in_tank(tab, :stir)
  press_in_tank(tab, :rod)
  wait(3s)
  tab.set_frame_rate(11)
  start_with(tab, [])
  for _ in 0..2 {
    wait(3s)
    tab.click("Pause")
    press_in_tank(tab, :lens)
    wait(2s)
    tab.click("Resume")
    press_in_tank(tab, :lens)
  }

  finish_trial(tab)
  expect rows(tab)[0] == "2" + rows(tab)[1][1..]
  expect compare(tab, 1, 2) == ["A repeat", "No setting differs."]
  expect bars_of(tab, 1) == bars and bars_of(tab, 2) == bars and beads_charted(tab, 2) == 855
  expect tab.texts(css(".side:nth-of-type(2) dd"))[..3]
    == ["{first.molecules}", first.linked, first.average]
}

test "one change is a fair test, and two aren't" with test_tabs {
  set_time_limit(20m)
  tab = open_after_trial_1()
  start_with(tab, [(:starters, "80"), (:shuffle, "2")])
  finish_trial(tab)
  start_with(tab, [(:warmth, "90")])
  finish_trial(tab)

  expect compare(tab, 1, 2)
    == ["A fair test", "It tests the starters.", "Starters: 5 and 80", "Shuffle: 1 and 2"]
  expect beads_charted(tab, 2) == 930
  averages = tab.texts(css(".side .tally > :nth-child(3) dd")).filter_map(text => text.to_float())
  expect averages[1] < averages[0] / 2.0

  expect compare(tab, 2, 3) == ["A fair test", "It tests the warmth.", "Warmth: 50 and 90"]
  expect compare(tab, 1, 3) == [
    "Not a fair test",
    "Several settings differ: the starters and the warmth.",
    "Starters: 5 and 80",
    "Warmth: 50 and 90",
    "Shuffle: 1 and 2",
  ]
}

test "a disturbed trial is recorded as it was, and an abandoned one isn't recorded" with test_tabs {
  set_time_limit(20m)
  tab = open_after_trial_1()
  start_with(tab, [])
  expect becomes_true(12s, () => figures(tab).time == "0:10")
  expect status(tab) == "Trial: 0:20 left"
  press_in_tank(tab, :starters)
  expect status(tab) == "Trial: 0:20 left | Disturbed"
  finish_trial(tab)
  expect clock_stamp(tab) == "PT30.000S"
  expect rows(tab)[0].starts_with("Disturbed 2, 850, 5, 0, 0, 50, 10, 30, 1, ")
  expect compare(tab, 1, 2) == ["Not a fair test", "Trial 2 was disturbed."]
  expect beads_charted(tab, 2) == 856

  shown = tab.texts(css(".results"))
  molecules = tally(tab).molecules
  tab.click("Snip")
  tab.point_at(css("canvas"), 20, 300)
  tab.pointer_down()
  tab.point_at(css("canvas"), 820, 300)
  tab.pointer_up()
  expect tally(tab).molecules != molecules

  start_with(tab, [])
  expect becomes_true(12s, () => figures(tab).time == "0:10")
  tab.click("Loops")
  wait(31s)
  expect tab.texts(css(".results")) == shown and tab.is_visible("Pause")
}
