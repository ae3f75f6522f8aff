// How the keys aim and press a tool. stage.tests has the mouse and fingers.
import shading { Vec2, vec2 }
import test_tabs { BrowserTab, becomes_true, css, open_tab, wait }
import ../camera
import ../page_helpers { Figures, figures, open_lab, tap }
import ../picture_helpers { catch_up, grow, is_ring_at, open_small_lab, watch }
import ../settings { first_settings }
import ../tools { Tool }
import ../world { World }

with test_tabs

test "a pupil who has only a keyboard can paint a starter" {
  tab = open_tab("/")
  tab.click("Only beads")
  tab.focus("Starters")
  tab.press("shift+tab")
  expect tab.is_focused(css("canvas"))
  tab.press("space")
  expect figures(tab) is Figures { beads: 851, tips: 1, .. }
}

fn expect_figures_of(twin: World, tab: BrowserTab) {
  (shown, beads) = (figures(tab), twin.bath.bonds.beads)
  expect shown.beads == beads.size and shown.tips == beads.count(bead => bead.is_tip)
  expect shown.longest == twin.bath.census.largest_size()
}

test "every tool does by the keys what it does by a drag" {
  set_time_limit(20m)
  tab = open_small_lab()
  var twin = grow(tab, :long_chains, 3), at = vec2(-56, 36)
  tab.set_gpu_drawing(false)
  tab.focus(css("canvas"))
  for key in ["up", "up", "down"] { tab.press(key) }
  for _ in 0..7 { tab.press("shift+left") }

  // Each tool is dragged across the tank, and the next is dragged back.
  for tool in Tool.all {
    tab.press_in(tool.label, "enter")
    tab.focus(css("canvas"))
    tab.key_down("space")
    tab.key_repeat("space")
    for _ in 0..14 {
      tab.press(if at.x < 0 { "shift+right" } else { "shift+left" })
    }

    tab.key_up("space")

    twin.tool = tool
    twin.press(at, :keys)
    at.x = -at.x
    twin.pointer = at
    twin.release()
    expect_figures_of(twin, tab)
    if tool == :lens { expect tab.has_text(css(".hint"), " held.") }
  }

  watch(tab, 8s)
  catch_up(edit twin, tab)
  expect_figures_of(twin, tab)
  expect tab.texts(css(".verdict h2")) == [twin.verdict()?.material.label else "no verdict"]
}

test "a tool that's held by a key is let go when the tank loses the focus" {
  tab = open_tab("/")
  tab.click("Only beads")
  tab.focus(css("canvas"))
  tab.key_down("space")
  _ = tap(tab, vec2(0, 70))
  expect figures(tab).beads == 851

  tab.focus("Pause")
  _ = tap(tab, vec2(0, 70))
  expect figures(tab).beads == 852
}

test "while the rod is up in a tall window, Space stops the tip in its ring, low in the tank" {
  set_time_limit(20m)
  tab = open_lab(width: 820, height: 1180)
  tab.click("Start the trial")
  expect becomes_true(40s, () => tab.is_visible("See the results"))
  var twin = World(:long_chains)
  twin.start_trial(first_settings)
  catch_up(edit twin, tab)

  tab.click("Dip the rod")
  tab.press_in(css("canvas"), "space")
  for key in ["down", "down", "left", "left"] { tab.press("shift+{key}") }
  tab.click("Stoppers")
  wait(7s)
  tab.click("Pause")
  twin.tool = :rod
  twin.press(vec2(0, 38), :keys)
  catch_up(edit twin, tab)
  watch(tab, 200ms)
  expect is_ring_at(tab, vec2(-16, 54), twin.camera_rise)
    and figures(tab) is Figures { beads: 857, tips: 14, .. }

  tab.press_in(css("canvas"), "space")
  expect figures(tab) is Figures { beads: 857, tips: 13, .. }
  tab.press_in("Pause", "enter")
  watch(tab, 200ms)
  expect is_ring_at(tab, vec2(-16, 54), twin.camera_rise)

  for _ in 0..5 { tab.press_in(css("canvas"), "shift+down") }
  watch(tab, 200ms)
  expect is_ring_at(tab, vec2(-16, 76), twin.camera_rise) and tab.is_visible("A fiber")
}

// Dips the rod in a bath of loose beads by the keys, and leaves the stopper brush at the floor.
fn dip_by_keys(tab: BrowserTab) -> World {
  for button in ["Only beads", "Dip the rod"] { tab.press_in(button, "enter") }
  for key in ["space"][..] + List.filled(5, "shift+down") { tab.press_in(css("canvas"), key) }
  tab.press_in("Stoppers", "enter")

  var twin = World(:long_chains)
  twin.refill(:only_beads)
  twin.dip(vec2(0, 38))
  twin
}

fn shows_ring_at(tab: BrowserTab, at: Vec2, rise: F32) -> Bool {
  watch(tab, 140ms)
  is_ring_at(tab, at, rise)
}

// The lens is the tool that leaves the bath paused, and so the camera still.
fn press_lens(tab: BrowserTab, key: Str) {
  tab.press_in("Lens", "enter")
  tab.press_in(css("canvas"), key)
  tab.press_in("Stoppers", "enter")
}

test "in a window of any shape, a key never moves a ring that it presses, and the arrows reach all of the tank in view" {
  set_time_limit(20m)
  (width, height) = each((1280, 600), (960, 800), (820, 1000), (390, 740))
  tab = open_lab(width: width, height: height)
  var twin = dip_by_keys(tab)
  wait(7s)
  tab.press_in("Pause", "enter")
  catch_up(edit twin, tab)

  (box, rise) = (tab.bounding_box(css("canvas")), twin.camera_rise)
  shown = camera.framing(F32(box.width / box.height), rise)
  lowest = min(76, shown.top_left.y + shown.size.y)
  expect rise > 40 and shows_ring_at(tab, vec2(0, lowest), rise)
  press_lens(tab, "space")
  expect shows_ring_at(tab, vec2(0, lowest), rise)

  // The mouse can leave the ring anywhere in the picture, even outside the tank.
  for (uv, key) in [(vec2(0.12, 0.1), "space"), (vec2(0.6, 0.9), "enter")] {
    tab.point_at(css("canvas"), F64(uv.x) * box.width, F64(uv.y) * box.height)
    press_lens(tab, key)
    expect shows_ring_at(tab, shown.top_left + uv * shown.size, rise)
  }

  for _ in 0..20 { tab.press_in(css("canvas"), "shift+down") }
  expect shows_ring_at(tab, vec2(shown.top_left.x + 0.6 * shown.size.x, lowest), rise)
}

test "a tool that a key is holding is let go as the camera leaves it behind, and its ring comes back" {
  set_time_limit(20m)
  tab = open_small_lab()
  var twin = dip_by_keys(tab)
  tab.focus(css("canvas"))
  tab.key_down("space")
  wait(6s)
  painted = figures(tab).beads
  wait(1s)
  expect painted != 854 and figures(tab).beads == painted
  tab.key_up("space")
  expect figures(tab).beads == painted

  wait(8s)
  tab.press_in("Pause", "enter")
  catch_up(edit twin, tab)
  expect shows_ring_at(tab, vec2(0, 76), twin.camera_rise)
}

test "Space or Enter uses no tool with Ctrl, Alt or Meta" {
  tab = open_tab("/")
  tab.resize(1280, 720)
  tab.click("Only beads")
  for key in ["ctrl+space", "alt+enter", "meta+space"] { tab.press_in(css("canvas"), key) }
  expect figures(tab).beads == 850
  tab.press("enter")
  expect figures(tab).beads == 851
}
