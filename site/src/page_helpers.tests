// How the tests open the page, read it and work it. picture_helpers.tests looks in the tank.
import json
import shading { Vec2, vec2 }
import test_tabs { BrowserTab, css, open_blank_tab, wait }
import ./camera
import ./result_table { ResultTable }
import ./settings { Setting }
import ./tools { Tool }

// A tab that has a GPU, so that the bath runs. With `open_tab` it has none, and no step ever comes.
// Drawing is slow here, so nothing is drawn in the tank until a test calls `watch`.
pub fn open_lab(width: Int = 1280, height: Int = 720, frames_a_second: Int = 15) -> BrowserTab {
  tab = open_blank_tab()
  tab.add_gpu()
  tab.set_gpu_drawing(false)
  tab.resize(width, height)
  tab.set_frame_rate(frames_a_second)
  tab.visit("/")
  wait(300ms)
  tab
}

// The two rows of figures under the chart.
pub data Figures { beads: Int, tips: Int, longest: Int, time: Text }
pub data ShownTally { molecules: Int, linked: Text, average: Text }

pub fn figures(tab: BrowserTab) -> Figures {
  [beads, tips, longest, time] = tab.texts(css(".figures dd")) else panic("there are four figures")
  Figures { beads: number_in(beads), tips: number_in(tips), longest: number_in(longest), time }
}

pub fn tally(tab: BrowserTab) -> ShownTally {
  [molecules, linked, average] =
    tab.texts(css(".chart .tally dd")) else panic("there are three figures")
  ShownTally { molecules: number_in(molecules), linked, average }
}

fn number_in(text: Str) -> Int { text.to_int() else panic("a figure isn't a whole number") }

// The clock's time to the very step, such as "PT5.000S".
pub fn clock_stamp(tab: BrowserTab) -> Text? { tab.attribute(css("time"), "datetime") }

// What the tank says of a trial.
pub fn status(tab: BrowserTab) -> Text {
  tab.texts(css(".trial-status > *")).filter(text => not text.is_empty()).join(" | ")
}

pub fn pixel_of(tab: BrowserTab, at: Vec2, rise: F32 = 0) -> (F64, F64) {
  box = tab.bounding_box(css("canvas"))
  shown = camera.framing(F32(box.width / box.height), rise)
  uv = ((at - shown.top_left) / shown.size).to_f64()
  (uv.x * box.width, uv.y * box.height)
}

// Points at the nearest whole pixel, and returns exactly where that is. A twin needs to know, since
// the least difference soon grows.
pub fn point(tab: BrowserTab, at: Vec2) -> Vec2 {
  (x, y) = pixel_of(tab, at)
  tab.point_at(css("canvas"), x.round(), y.round())
  box = tab.bounding_box(css("canvas"))
  size = vec2(F32(box.width), F32(box.height))
  shown = camera.framing(size.x / size.y, 0)
  shown.top_left + vec2(F32(x.round()), F32(y.round())) / size * shown.size
}

pub fn tap(tab: BrowserTab, at: Vec2) -> Vec2 {
  tapped = point(tab, at)
  tab.pointer_down()
  tab.pointer_up()
  tapped
}

pub fn touch(tab: BrowserTab, at: Vec2, finger: Int) {
  (x, y) = pixel_of(tab, at)
  tab.finger_down(css("canvas"), x, y, finger: finger)
}

pub fn slide(tab: BrowserTab, to: Vec2, finger: Int) {
  (x, y) = pixel_of(tab, to)
  tab.finger_move(css("canvas"), x, y, finger: finger)
}

pub fn press_in_tank(tab: BrowserTab, tool: Tool) {
  tab.click(tool.label)
  tab.point_at(css("canvas"), 400, 300)
  tab.pointer_down()
  tab.pointer_up()
}

pub fn fields(tab: BrowserTab) -> List<Text> {
  Setting.all.map(setting => tab.value("{setting.label} in the trial"))
}

pub fn start_with(tab: BrowserTab, changes: [(Setting, Str)]) {
  for (setting, text) in changes { tab.type("{setting.label} in the trial", text) }
  tab.click("Start the trial")
}

pub const quick_trial: List<(Setting, Str)> = [(:plain, "100"), (:starters, "0"), (:seconds, "5")]

pub fn finish_trial(tab: BrowserTab) {
  while status(tab).contains("left") { wait(1s) }
}

// Each row's cells, from its number to its material.
pub fn rows(tab: BrowserTab) -> List<Text> {
  cells = tab.texts(css(".results tbody td:not(:has(input, button))"))
  List.filled_by(cells.size / 14, row => cells[14 * row..14 * row + 14].join(", "))
}

// Stores these results, as another tab would.
pub fn store(tab: BrowserTab, results: ResultTable) {
  tab.store(:local, "results", json.encode(results))
  wait(300ms)
}

// A test can tell its trials apart by the number of beads.
pub fn run_trial_of(tab: BrowserTab, beads: Int) {
  start_with(tab, quick_trial + [(:plain, "{beads}")])
  finish_trial(tab)
}
