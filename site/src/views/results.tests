import json
import random
import test_tabs { BrowserTab, css, open_tab, wait }
import ../helpers { table_of, outcome_of }
import ../page_helpers {
  clock_stamp, fields, figures, finish_trial, open_lab, quick_trial, rows, run_trial_of, start_with,
  status, store,
}
import ../result_table { ResultTable }
import ../settings { first_settings }
import ../trial { Outcome }

with test_tabs

fn numbers(tab: BrowserTab) -> List<Text> { tab.texts(css(".results tbody b")) }

test "an empty table says how to fill it" {
  expect open_tab("/").is_visible("No results yet. Start a trial, and let it run to its end.")
}

test "a trial leaves one row, and no second one when its bath goes on" {
  set_time_limit(20m)
  tab = open_lab(frames_a_second: 7)
  start_with(tab, quick_trial)
  finish_trial(tab)
  expect clock_stamp(tab) == "PT5.000S" and status(tab) == "Trial 1 is recorded. See the results"
  expect rows(tab) == ["1, 100, 0, 0, 0, 50, 10, 5, 1, 0, 0%, –, 1, A drip"]
  tab.click("See the results")
  expect tab.is_focused(css(".results"))

  tab.click("Resume")
  wait(12s)
  expect figures(tab).time == "0:10" and numbers(tab) == ["1"] and status(tab) == ""
}

test "a row shows each of its settings and figures, and can be copied into the settings" {
  tab = open_tab("/")
  text =
    json.encode(table_of(45)).replace(`"stoppers":0,"branchers":0`, `"stoppers":2,"branchers":3`)
  store(tab, json.decode<ResultTable>(text))
  expect rows(tab)[0] == "45, 55, 45, 2, 3, 50, 10, 30, 1, 1, 46%, 46.0, 46, A fiber"

  start_with(tab, [(:seconds, "4"), (:shuffle, "8"), (:warmth, "0")])
  tab.press_in("Copy trial 44 into the settings", "enter")
  expect fields(tab) == ["56", "44", "2", "3", "50", "10", "30", "1"]
  expect tab.is_focused(css("form")) and not tab.has_text(css("form"), "must") and status(tab) == ""
}

test "the latest 20 rows survive a reload, a deleted row stays gone, and the numbers go on" {
  set_time_limit(20m)
  tab = open_lab()
  store(tab, table_of(20))
  start_with(tab, quick_trial)
  finish_trial(tab)
  expect numbers(tab) == List.filled_by(20, at => "{21 - at}")

  kept = rows(tab).filter(row => not row.starts_with("7, "))
  tab.press_in("Delete trial 7", "enter")
  start_with(tab, quick_trial)
  wait(2s)
  tab.reload()
  wait(4s)
  expect kept.size == 19 and rows(tab) == kept and status(tab) == ""

  start_with(tab, quick_trial)
  finish_trial(tab)
  expect numbers(tab)[0] == "22" and rows(tab)[1..] == kept
}

test "if the browser can't store the results, trials still work and the page says so" {
  set_time_limit(20m)
  warning = "This browser can't store the results, so they'll last only until the page is reloaded."
    + " Until a result is stored, its number may change, or be given to another trial."
  tab = open_lab()
  store(tab, table_of(2))
  expect not tab.is_visible(warning)
  tab.set_storage_full(true)
  for _ in 0..2 {
    start_with(tab, quick_trial)
    finish_trial(tab)
  }

  tab.click("Delete trial 1")
  expect numbers(tab) == ["4", "3", "2"] and tab.is_visible(warning)

  // Once there's room, the next change stores them all.
  tab.set_storage_full(false)
  tab.click("Delete trial 3")
  expect not tab.is_visible(warning)
  tab.reload()
  expect numbers(tab) == ["4", "2"]
}

test "trials that run in two tabs at once each get a row and a number" {
  set_time_limit(20m)
  (first, second) = (open_lab(), open_lab())
  start_with(first, quick_trial)
  start_with(second, quick_trial + [(:plain, "99")])
  finish_trial(first)
  finish_trial(second)
  wait(1s)
  expect numbers(first) == ["2", "1"] and rows(first) == rows(second)
}

// A bath that's running is slow to test, so each tab waits with its own paused.
fn open_paused_lab() -> BrowserTab {
  tab = open_lab()
  tab.click("Pause")
  tab
}

fn numbers_and_beads(tab: BrowserTab) -> List<(Int, Int)> {
  rows(tab).map(row => {
    [number, beads, ..] =
      row.split_text(", ").filter_map(cell => cell.to_int()) else panic("no row")
    (number, beads)
  })
}

fn warnings(tab: BrowserTab) -> List<Text> { tab.texts(css(".results .alert")) }

test "once there's room, a tab stores its waiting result beside another tab's" {
  set_time_limit(20m)
  (a, b) = (open_paused_lab(), open_paused_lab())
  run_trial_of(a, 11)
  a.set_storage_full(true)
  run_trial_of(a, 12)
  expect warnings(a).size == 1
  a.set_storage_full(false)
  run_trial_of(b, 21)
  expect numbers_and_beads(b) == [(2, 21), (1, 11)]
  run_trial_of(a, 13)

  all = [(4, 13), (3, 12), (2, 21), (1, 11)]
  for tab in [a, b] {
    expect numbers_and_beads(tab) == all and warnings(tab).is_empty()
  }

  for tab in [a, b] {
    tab.reload()
    expect numbers_and_beads(tab) == all
  }
}

fn stored_table(tab: BrowserTab) -> ResultTable {
  json.decode<ResultTable>(tab.stored(:local, "results") else "\{}")
}

fn stored_rows(tab: BrowserTab) -> List<(Int, Int)> {
  stored_table(tab).records.map(record => (record.number, Int(record.outcome.settings.plain)))
}

fn quick_outcome(beads: Int) -> Outcome {
  outcome_of(Settings { ..first_settings, plain: beads, starters: 0, seconds: 5 })
}

type Event = trial_here | delete_here | trial_there | delete_there | fill_or_free

// The test plays the other tab, by writing to the storage.
test "however two tabs and a full store take turns, no result is lost or stored under two numbers" {
  set_time_limit(20m)
  var rng = random.new(each(1..=4)), events = Event.all[..] + Event.all + Event.all
  rng.shuffle(edit events)
  tab = open_paused_lab()
  tab.set_storage_full(true)

  var is_full = true, kept = List<Int>(), stored_as = Map<Int, Int>()
  for turn, event in [Event.trial_here, :trial_there][..] + events + [Event.trial_here] {
    beads = turn + 1
    var results = stored_table(tab)
    match event {
      :trial_here => run_trial_of(tab, beads)
      :trial_there => results.add(quick_outcome(beads))
      :delete_here | :delete_there => {
        choices = if event == :delete_here { numbers_and_beads(tab) } else { stored_rows(tab) }
        if choices.is_empty() { continue }
        (number, deleted) = choices[rng.below(choices.size)]
        if event == :delete_here {
          tab.press_in("Delete trial {number}", "enter")
        } else {
          results.delete(number)
        }

        kept.retain(other => other != deleted)
      }
      :fill_or_free => {
        is_full = not is_full
        tab.set_storage_full(is_full)
      }
    }

    if event is :trial_here | :trial_there { kept.push(beads) }
    if event is :trial_there | :delete_there { store(tab, results) }

    shown = numbers_and_beads(tab)
    expect shown.map(row => row.1).sorted() == kept
    for (number, result) in stored_rows(tab) {
      expect stored_as.get_or_insert(number, result) == result
      expect shown.has((number, result)) == kept.has(result)
    }

    if event is :trial_here | :delete_here {
      expect warnings(tab).is_empty() != is_full and (is_full or stored_rows(tab) == shown)
    }
  }

  expect Set.of(stored_as.values()).size == stored_as.size
}

test "a waiting result gives way to a stored one, even unheard of, and its status follows it" {
  set_time_limit(20m)
  tab = open_paused_lab()
  store(tab, table_of(1))
  tab.set_storage_full(true)
  run_trial_of(tab, 12)
  expect status(tab) == "Trial 2 is recorded. See the results"
  store(tab, table_of(2))
  expect status(tab) == "Trial 3 is recorded. See the results"

  tab.set_storage_full(false)
  tab.store(:local, "results", json.encode(table_of(3)), is_heard: false)
  tab.click("Delete trial 1")
  expect stored_rows(tab) == [(4, 12), (3, 97), (2, 98)] and warnings(tab).is_empty()

  var results = stored_table(tab)
  results.add(quick_outcome(21))
  store(tab, results)
  expect numbers(tab) == ["5", "4", "3", "2"]
  expect status(tab) == "Trial 4 is recorded. See the results"
}

const unread = "The earlier results couldn't be read, so the numbers start again."

test "damaged results are reported for the rest of that visit, and the numbers start again" {
  set_time_limit(20m)
  tab = open_paused_lab()
  expect warnings(tab).is_empty()
  var results = ResultTable()
  for beads in 1..=3 { results.add(quick_outcome(beads)) }
  store(tab, results)
  text = json.encode(results)
  damaged = text[..text.size - 40]
  tab.store(:local, "results", damaged)
  tab.reload()
  expect rows(tab).is_empty() and warnings(tab) == [unread]

  run_trial_of(tab, 11)
  expect numbers_and_beads(tab) == [(1, 11)] and warnings(tab) == [unread]
  expect tab.stored(:local, "results.unread") == damaged
  tab.reload()
  expect numbers_and_beads(tab) == [(1, 11)] and warnings(tab).is_empty()
}

type Damage = cut_short(by: u16) | lose_byte(at: u16) | replace_with(Text)

test "whatever happens to the stored text, the page shows its results or says that it can't" (
  damage: Damage,
  is_page_open: Bool,
) {
  set_time_limit(20m)
  good = json.encode(table_of(3))
  text = match damage {
    :cut_short(by) => good[..good.size - by % good.size]
    :lose_byte(at) => good[..at % good.size] + good[at % good.size + 1..]
    :replace_with(other) => other
  }

  tab = open_tab("/")
  tab.store(:local, "results", text)
  if is_page_open { wait(300ms) } else { tab.reload() }
  if json.try_decode<ResultTable>(text) is some(results) {
    expect numbers(tab) == results.records.map(record => "{record.number}")
      and warnings(tab).is_empty()
  } else {
    expect numbers(tab).is_empty() and warnings(tab) == [unread]

    // It goes on saying so after another tab has begun a new table.
    store(tab, table_of(1))
    expect numbers(tab) == ["1"] and warnings(tab) == [unread]
  }
}

test "a tab that read the results before they were damaged keeps them, and stores them again" {
  tab = open_tab("/")
  store(tab, table_of(3))
  tab.store(:local, "results", "damaged")
  wait(300ms)
  tab.click("Delete trial 2")
  expect stored_rows(tab) == [(3, 97), (1, 99)] and warnings(tab).is_empty()
}

test "stored text that's cut down to nothing is damaged, unlike a first visit's" {
  tab = open_tab("/")
  expect warnings(tab).is_empty()
  tab.store(:local, "results", "")
  tab.reload()
  expect warnings(tab) == [unread]
}

test "damage that a tab only finds as it saves is reported too" {
  set_time_limit(20m)
  tab = open_paused_lab()
  tab.store(:local, "results", "damaged", is_heard: false)
  expect warnings(tab).is_empty()
  run_trial_of(tab, 11)
  expect numbers_and_beads(tab) == [(1, 11)] and warnings(tab) == [unread]
}

test "a tick stays with its number when a waiting result's number moves up" {
  set_time_limit(20m)
  tab = open_paused_lab()
  tab.set_storage_full(true)
  run_trial_of(tab, 12)
  tab.press_in("Select 1", "space")
  store(tab, table_of(1))
  expect numbers_and_beads(tab) == [(2, 12), (1, 99)]
  expect tab.is_checked("Select 1") and not tab.is_checked("Select 2")
}
