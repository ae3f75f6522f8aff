// Which presses of a mouse or a finger use a tool, and where. keys.tests has the keyboard.
import test_tabs { BrowserTab, becomes_true, css, open_tab, wait }
import ../camera
import ../helpers { carried_end, growing_ends }
import ../page_helpers {
  Figures, figures, finish_trial, open_lab, pixel_of, point, quick_trial, rows, slide, start_with,
  status, tally, tap, touch,
}
import ../picture_helpers {
  catch_up, glows_gold, grow, hue_at, is_ring_at, open_small_lab, places_of, watch,
}
import ../world { World }

with test_tabs

test "a brush paints along a drag, and stops when it's let go outside the tank" {
  set_time_limit(20m)
  tab = open_small_lab()
  tab.click("Only beads")
  tab.click("Stoppers")
  _ = point(tab, vec2(-30, 40))
  tab.pointer_down()
  _ = point(tab, vec2(30, 40))
  watch(tab, 200ms)
  expect figures(tab).beads == 858

  // The way out of the tank is part of the drag, and makes one last dab.
  tab.point_at(css("h1"), 5, 5)
  tab.pointer_up()
  expect figures(tab).beads == 862
  _ = point(tab, vec2(0, 40))
  watch(tab, 1s)
  expect figures(tab).beads == 862
}

test "a slash cuts, though it's let go before the next frame" {
  set_time_limit(20m)
  tab = open_small_lab()
  twin = grow(tab, :long_chains, 3)
  tab.click("Snip")
  tips = twin.bath.bonds.beads.count(bead => bead.is_tip)
  y = twin.bath.bodies[0].at.y
  _ = point(tab, vec2(-66, y))
  tab.pointer_down()
  _ = point(tab, vec2(66, y))
  tab.pointer_up()
  expect figures(tab).tips >= tips + 2
}

// The end of a chain that has no other tip near it.
fn lone_end(twin: World) -> Vec2 {
  tips = places_of(twin, bead => bead.is_tip)
  ends = growing_ends(twin).map(id => twin.bath.bodies[id].at)
  ends.first_where(at => tips.count(tip => (tip - at).length() < 12) == 1)
    else panic("it's crowded")
}

test "the mouse, a finger or the keys can stop a tip, which turns red and loses its glow" {
  set_time_limit(20m)
  tab = open_small_lab()
  twin = grow(tab, :long_chains, 4)
  at = lone_end(twin)
  chart = tab.texts(css(".bars b, .legend li"))
  expect figures(tab) is Figures { beads: 857, tips: 12, .. } and glows_gold(tab, at)

  tab.click("Stoppers")
  match each("mouse", "finger", "keys") {
    "mouse" => _ = tap(tab, at)
    "finger" => {
      touch(tab, at, 1)
      tab.finger_up(finger: 1)
    }
    else => {
      tab.focus(css("canvas"))
      (across, down) =
        ((at.x / 2).round().to_int_clamped(-32, 32), (at.y / 2).round().to_int_clamped(0, 38) - 19)
      for _ in 0..across.abs() {
        tab.press(if across < 0 { "left" } else { "right" })
      }

      for _ in 0..down.abs() {
        tab.press(if down < 0 { "up" } else { "down" })
      }

      tab.press("space")
    }
  }

  expect figures(tab) is Figures { beads: 857, tips: 11, .. }
    and tab.texts(css(".bars b, .legend li")) == chart

  // The press ended the pause.
  tab.click("Pause")
  watch(tab, 200ms)
  expect hue_at(tab, at) == :red and not glows_gold(tab, at)
  tab.click("Lens")
  _ = point(tab, at)
  expect tab.has_text(css(".hint"), "A stopper in a chain of")
  expect tab.has_text(css(".hint"), "with 1 of 1 hand held.")
}

test "a tap can stop a tip on the rod, while the camera has risen to follow it" {
  set_time_limit(20m)
  tab = open_small_lab()
  var twin = grow(tab, :net, 8)
  tab.set_gpu_drawing(false)
  tab.click("Dip the rod")
  twin.dip(tap(tab, twin.bath.thickest_spot()))
  wait(8s)
  catch_up(edit twin, tab)
  at = twin.bath.bodies[carried_end(twin)].at
  expect at.y < 0 and twin.camera_rise > 12

  tab.click("Stoppers")
  (x, y) = pixel_of(tab, at, twin.camera_rise)
  tab.point_at(css("canvas"), x, y)
  tab.pointer_down()
  tab.pointer_up()
  expect figures(tab).beads == 964
  expect figures(tab).tips == twin.bath.bonds.beads.count(bead => bead.is_tip) - 1
  tab.click("Lens")
  tab.point_at(css("canvas"), x, y)
  expect tab.has_text(css(".hint"), "A stopper in a ")
}

test "the scissors don't cut what lies between two fingers" {
  set_time_limit(20m)
  tab = open_small_lab()
  twin = grow(tab, :long_chains, 3)
  tab.click("Snip")
  tips = twin.bath.bonds.beads.count(bead => bead.is_tip)
  y = twin.bath.bodies[0].at.y
  touch(tab, vec2(-66, y), 1)
  touch(tab, vec2(66, y), 2)
  slide(tab, vec2(-66, y + 1), 1)
  watch(tab, 200ms)
  expect figures(tab).tips <= tips
}

type Intrusion = finger_rests | finger_taps | finger_drags | mouse_passes | mouse_clicks

fn intrude(tab: BrowserTab, intrusion: Intrusion) {
  match intrusion {
    :finger_rests => touch(tab, vec2(40, 60), 2)
    :finger_taps | :finger_drags => {
      touch(tab, vec2(40, 60), 2)
      if intrusion == :finger_drags { slide(tab, vec2(40, 20), 2) }
      tab.finger_up(finger: 2)
    }
    :mouse_passes => {
      _ = point(tab, vec2(40, 60))
      tab.point_at(css("h1"), 5, 5)
    }
    :mouse_clicks => _ = tap(tab, vec2(40, 60))
  }
}

// No step comes without a GPU, so a stroke makes one dab, and a second at its end if it has moved.
test "a stroke is the same, whatever another finger or the mouse does meanwhile" {
  set_time_limit(20m)
  (intrusion, moment) = (each(Intrusion.all), each("still", "before moving", "after moving"))
  tab = open_tab("/")
  tab.click("Only beads")
  tab.click("Beads")
  touch(tab, vec2(-40, 60), 1)
  if moment == "after moving" { slide(tab, vec2(-20, 60), 1) }
  intrude(tab, intrusion)
  if moment == "before moving" { slide(tab, vec2(-20, 60), 1) }
  expect figures(tab).beads == 862

  tab.finger_up(finger: 1)
  expect figures(tab).beads == if moment == "still" { 862 } else { 874 }

  // The tool is then free for anyone.
  touch(tab, vec2(0, 60), 3)
  expect figures(tab).beads == if moment == "still" { 874 } else { 886 }
}

fn drag_through(tab: BrowserTab, places: [Vec2]) {
  for at in places {
    _ = point(tab, at)
    wait(70ms)
  }
}

test "scissors that are held as a trial ends cut nothing, until they're pressed again" {
  set_time_limit(20m)
  (left, right) = (vec2(-66, 38), vec2(66, 38))
  path: List<Vec2> = each([vec2(-66, -10), vec2(66, -10), right], [right, vec2(0, 38), left])
  tab = open_lab()
  tab.click("Snip")
  start_with(tab, [(:seconds, "10")])
  expect becomes_true(12s, () => figures(tab).time == "0:09")
  _ = point(tab, left)
  tab.pointer_down()
  finish_trial(tab)
  drag_through(tab, path)
  tab.pointer_up()
  expect tab.is_visible("Resume") and figures(tab).tips == 14
  expect tally(tab).molecules == 7 and tally(tab).average == "37.3"
  expect rows(tab)[0].contains(", 10, 1, 7, {tally(tab).linked}, 37.3, ")

  _ = point(tab, left)
  tab.pointer_down()
  expect tab.is_visible("Pause")
  drag_through(tab, [right])
  tab.pointer_up()
  expect tally(tab).molecules > 7
}

test "a brush that's held over a pause paints no more, whether it's let go or the bath resumes" {
  set_time_limit(20m)
  tab = open_lab()
  tab.click("Only beads")
  _ = point(tab, vec2(-30, 38))
  tab.pointer_down()
  wait(100ms)
  tab.press_in("Pause", "enter")
  expect figures(tab).beads == 851

  if each("let go", "resume") == "resume" {
    tab.press_in("Resume", "enter")
    wait(2s)
    expect figures(tab).beads == 851 and figures(tab).time == "0:02"
  }

  drag_through(tab, [vec2(30, 20)])
  tab.pointer_up()
  expect figures(tab).beads == 851
}

test "a pause frees the tool for another hand, and the first hand's release doesn't end that" {
  tab = open_tab("/")
  tab.click("Only beads")
  tab.finger_down(css("canvas"), 200, 300, finger: 1)
  tab.press_in("Pause", "enter")
  tab.finger_down(css("canvas"), 400, 300, finger: 2)
  expect figures(tab).beads == 852 and tab.is_visible("Pause")

  tab.finger_up(finger: 1)
  tab.finger_move(css("canvas"), 600, 300, finger: 2)
  tab.finger_up(finger: 2)
  expect figures(tab).beads == 853
}

fn tap_by_second_finger(tab: BrowserTab) {
  touch(tab, vec2(30, 38), 2)
  tab.finger_up(finger: 2)
}

test "a finger that pressed the lens keeps the tool from another, until the trial ends" {
  set_time_limit(20m)
  tab = open_lab()
  tab.click("Lens")
  start_with(tab, quick_trial)
  touch(tab, vec2(-30, 38), 1)
  tab.press_in("Starters", "enter")
  tap_by_second_finger(tab)
  expect figures(tab).beads == 100 and status(tab) == "Trial: 0:05 left"

  finish_trial(tab)
  expect tab.is_visible("Resume")
  touch(tab, vec2(30, 38), 2)
  expect figures(tab).beads == 101 and tab.is_visible("Pause")
  expect rows(tab) == ["1, 100, 0, 0, 0, 50, 10, 5, 1, 0, 0%, –, 1, A drip"]
}

test "a finger that's down as a trial starts paints no more, but has the tool until it's lifted" {
  set_time_limit(20m)
  tab = open_lab()
  tab.click("Only beads")
  touch(tab, vec2(-30, 38), 1)
  tab.press_in("Start the trial", "enter")
  wait(1s)
  tap_by_second_finger(tab)
  expect figures(tab).beads == 857 and status(tab).ends_with(" left")
  tab.finger_up(finger: 1)
  expect figures(tab).beads == 857 and status(tab).ends_with(" left")

  tap_by_second_finger(tab)
  expect figures(tab).beads == 858 and status(tab).ends_with("Disturbed")
}

test "a right click uses no tool" {
  set_time_limit(20m)
  tab = open_lab()
  start_with(tab, [])
  tab.right_click(css("canvas"))
  expect figures(tab).beads == 857 and status(tab) == "Trial: 0:30 left"
}

test "the ring stays under a mouse that's still, while the camera rises with the rod" {
  set_time_limit(20m)
  tab = open_small_lab()
  var twin = grow(tab, :only_beads, 1)
  tab.set_gpu_drawing(false)
  tab.click("Dip the rod")
  dipped = tap(tab, vec2(0, 60))
  twin.dip(dipped)
  tab.press_in("Stoppers", "enter")
  wait(7s)
  tab.press_in("Pause", "enter")
  catch_up(edit twin, tab)
  watch(tab, 200ms)

  box = tab.bounding_box(css("canvas"))
  aspect = F32(box.width / box.height)
  (before, now) = (camera.framing(aspect, 0), camera.framing(aspect, twin.camera_rise))
  under_mouse = now.top_left + (dipped - before.top_left) / before.size * now.size
  expect twin.camera_rise > 20 and is_ring_at(tab, under_mouse, twin.camera_rise)
}
