import shading { Vec2, vec2 }
import test_tabs { BrowserTab, becomes_true, css, open_tab, wait }
import ./camera
import ./census { Shape }
import ./chart { Bar, Chart }
import ./helpers { carried_end, growing_ends }
import ./page_helpers { figures, open_lab, pixel_of, point, slide, tap, touch }
import ./picture_helpers {
  Hue, catch_up, glows_gold, grow, hue_at, hue_of_beads, hue_of_shape, open_small_lab, places_of,
  watch,
}
import ./recipes { Recipe }
import ./settings { first_settings }
import ./tools { Tool }
import ./world { World }

with test_tabs

fn figures_of(twin: World) -> List<Text> {
  beads = twin.bath.bonds.beads
  ["{beads.size}", "{beads.count(bead => bead.is_tip)}", "{twin.bath.census.largest_size()}"]
}

test "a browser with no GPU is told so" {
  expect open_tab("/").is_visible("This page needs a browser that has WebGPU.")
}

test "loose beads, chains, their bonds and their tips are drawn where they are" {
  set_time_limit(20m)
  tab = open_small_lab()
  twin = grow(tab, :long_chains, 4)
  expect hue_of_shape(tab, twin, :single) == :gray
  expect hue_of_shape(tab, twin, :chain) == :blue
  expect hue_of_beads(tab, twin, (bead, _) => bead.is_tip and bead.kind == :plain) == :gold
  expect hue_of_beads(tab, twin, (bead, _) => bead.kind == :starter) == :gold
  expect hue_at(tab, vec2(-40, -4)) == :dark

  bodies = twin.bath.bodies
  first = twin.bath.bonds.beads[0].partners[0]
  second = twin.bath.bonds.beads[first].partners[1]
  expect hue_at(tab, bodies[first].at.mix(bodies[second].at, 0.5)) == :blue
}

test "stoppers, branchers, loops, branches and nets each have their color" {
  set_time_limit(20m)
  tab = open_small_lab()
  match each(Shape.chain, :ring, :branched, :net) {
    :ring => expect hue_of_shape(tab, grow(tab, :loops, 8), :ring) == :pink
    :branched => expect hue_of_shape(tab, grow(tab, :net, 5), :branched) == :green
    :net => {
      twin = grow(tab, :net, 14)
      expect hue_of_shape(tab, twin, :net) == :violet
      expect hue_of_beads(tab, twin, (bead, _) => bead.partners.size == 3) == :white
    }
    else => {
      twin = grow(tab, :short_chains, 2)
      expect hue_of_beads(tab, twin, (bead, _) => bead.kind == :stopper) == :red
    }
  }
}

test "a new bath's chart has every bead in its first bar" {
  tab = open_tab("/")
  tab.click("A net")
  expect tab.texts(css(".bars b")) == ["964", "0", "0", "0", "0", "0", "0", "0", "0"]
  expect tab.texts(css(".legend li")) == [
    "964 single beads",
    "0 chains with 0 beads",
    "0 loops with 0 beads",
    "0 branched chains with 0 beads",
    "0 nets with 0 beads",
  ]
  expect figures(tab) == ["964", "4", "1", "0:00"]
  expect tab.texts(css(".tally dd")) == ["0", "0%", "–"]
}

test "the chart follows the bath, and stands still while that's paused" {
  set_time_limit(20m)
  tab = open_small_lab()
  twin = grow(tab, :loops, 6)
  watch(tab, 2s)
  chart = Chart(twin.bath.census)
  tips = twin.bath.bonds.beads.count(bead => bead.is_tip)
  expect tab.texts(css(".bars span")) == Bar.all.map(bar => "{bar.label}")
  expect tab.texts(css(".bars b")) == Bar.all.map(bar => "{chart.beads_in_bar(bar)}")
  loops = twin.bath.census.molecules().count(molecule => molecule.shape() == :ring)
  expect tab.texts(css(".legend .shape-ring"))
    == ["{loops} loops with {chart.beads_of_shape(:ring)} beads"]

  molecules = twin.bath.census.molecules().count(molecule => molecule.size > 1)
  linked = 880 - chart.beads_of_shape(:single)
  expect tab.texts(css(".tally dd"))
    == ["{molecules}", "{linked * 100 / 880}%", (F64(linked) / F64(molecules)).to_fixed(1)]
  expect figures(tab)[..3] == ["880", "{tips}", "{twin.bath.census.largest_size()}"]

  // The history may be up to a quarter of a second behind.
  band =
    tab.bounding_box(css(".history .shape-chain")).height / tab.bounding_box(css(".history")).height
  expect (band * 880.0 - F64(880 - chart.beads_of_shape(:single))).abs() < 20.0

  expect tab.texts(css(".axis li"))[..3] == ["0:00", "0:02", "0:04"]
  (history, tick) =
    (tab.bounding_box(css(".history")), tab.bounding_box(css(".axis li", text: "0:04")))
  along = (tick.x + tick.width / 2.0 - history.x) / history.width
  expect (along * F64(twin.history.span()) - 4.0 * 60.0).abs() < 2.0

  track = tab.bounding_box(css(".bars li:nth-child(4) .track"))
  block = tab.bounding_box(css(".bars li:nth-child(4) .shape-chain"))
  expect (block.width / track.width * 880.0 - F64(chart.beads_in_block(:from_10, :chain))).abs()
    < 2.0
}

test "each dial sets its own condition of the bath" {
  tab = open_tab("/")
  tab.type("Warmth", "30")
  tab.type("Coiling", "5")
  expect tab.value("Warmth") == "30" and tab.value("Coiling") == "5"
  expect tab.texts(css(".dial b")) == ["30", "5"]
}

test "a new bath keeps the warmth, and has its own coiling" {
  tab = open_tab("/")
  tab.type("Warmth", "80")
  tab.type("Coiling", "40")
  tab.click("Loops")
  expect tab.value("Warmth") == "80" and tab.value("Coiling") == "90"
  expect tab.texts(css(".dial b")) == ["80", "90"]
}

test "the bath is still there after the GPU is lost" {
  set_time_limit(20m)
  tab = open_small_lab()
  twin = grow(tab, :long_chains, 3)
  tab.lose_gpu(missing_for: 1s)
  watch(tab, 3s)
  expect hue_of_shape(tab, twin, :chain) == :blue
}

test "a painted starter appears under the pointer, and grows a chain" {
  set_time_limit(20m)
  tab = open_small_lab()
  tab.click("Only beads")
  tapped = tap(tab, vec2(30, 20))
  watch(tab, 600ms)

  var twin = World(:long_chains)
  twin.refill(:only_beads)
  twin.press(tapped)
  twin.release()
  catch_up(edit twin, tab)
  expect hue_of_beads(tab, twin, (bead, _) => bead.kind == :starter) == :gold
  expect hue_at(tab, vec2(37, 20)) == :gold  // This is the brush's ring.

  watch(tab, 3s)
  expect figures(tab)[..2] == ["851", "2"]
  expect figures(tab)[2].to_int() is some(longest) and longest >= 6
}

test "a brush paints along a drag, and stops when it's let go outside the tank" {
  set_time_limit(20m)
  tab = open_small_lab()
  tab.click("Only beads")
  tab.click("Stoppers")
  _ = point(tab, vec2(-30, 40))
  tab.pointer_down()
  _ = point(tab, vec2(30, 40))
  watch(tab, 200ms)
  expect figures(tab)[0] == "858"

  // The way out of the tank is part of the drag, and makes one last dab.
  tab.point_at(css("h1"), 5, 5)
  tab.pointer_up()
  expect figures(tab)[0] == "862"
  _ = point(tab, vec2(0, 40))
  watch(tab, 1s)
  expect figures(tab)[0] == "862"
}

test "the chosen brush paints, until the bath says that it's full" {
  set_time_limit(20m)
  tab = open_tab("/")
  tab.click("Short chains")
  tab.click("Beads")
  expect tab.attribute("Beads", "aria-pressed") == "true"
  expect tab.is_visible("Paint in more two-handed beads, to feed the chains.")
  _ = tap(tab, vec2(0, 70))
  expect figures(tab)[0] == "1192"
  for _ in 0..27 { _ = tap(tab, vec2(0, 70)) }
  expect figures(tab)[0] == "1500"
  expect tab.is_visible("The bath is full. Mix a new one to paint some more.")
}

test "the rod draws out a drip, a fiber or a lump, and the page says which" {
  set_time_limit(20m)
  (recipe, seconds, verdict, hue) = each(
    (Recipe.only_beads, 1, "A drip", Hue.blue),
    (:long_chains, 14, "A fiber", :blue),
    (:net, 14, "A rubbery lump", :violet),
  )
  tab = open_small_lab()
  var twin = grow(tab, recipe, seconds)
  tab.click("Dip the rod")
  twin.dip(tap(tab, twin.bath.thickest_spot()))
  watch(tab, 10s)
  catch_up(edit twin, tab)

  rod = twin.rod else panic("the rod has gone")
  largest = twin.verdict()?.largest else panic("the rod has no sample")
  expect tab.texts(css(".verdict h2")) == [verdict]
  expect tab.texts(css(".findings b")) == [verdict]
  expect tab.texts(css(".findings span"))
    == ["Longest {twin.notebook.entries[0].sample.largest.size}"]
  expect tab.texts(css(".verdict p")) == [
    match recipe {
      :only_beads => "Nothing here has linked up, so it runs like water."
      :net => "A net of {largest.size} beads, tied at {largest.forks} forks, springs back."
      else => "A chain of {largest.size} beads is long enough to spin a thread."
    },
  ]

  expect hue_at(tab, rod.tip + vec2(-1.4, -8), twin.camera_rise) == :gray
  expect hue_at(tab, rod.tip + vec2(-4, -8), twin.camera_rise) == :dark
  if rod.hanging_drop(twin.bath.census) is some(drop) {
    expect hue_at(tab, rod.tip.mix(drop, 0.5), twin.camera_rise) == hue
  } else {
    // A recipe adds its plain beads last, and only those take their molecule's color.
    aloft = twin.bath.bodies.filter(body => body.at.y < -12).reversed()[..9]
    expect aloft.count(body => hue_at(tab, body.at, twin.camera_rise) == hue) >= 5
  }
}

test "the lens enlarges a bead and describes it, and leaves the bath paused" {
  set_time_limit(20m)
  tab = open_small_lab()
  twin = grow(tab, :long_chains, 3)
  tab.click("Lens")
  center = tap(tab, twin.bath.bodies[0].at)
  watch(tab, 200ms)

  size = twin.bath.census.molecule_of(0).size
  expect tab.is_visible("A starter in a chain of {size}, with 2 of 2 hands held.")
  expect tab.is_visible("Resume")
  expect hue_at(tab, center + vec2(2, 0)) == :gold and hue_at(tab, center - vec2(2, 0)) == :gold
  expect hue_at(tab, center + vec2(0.6, -0.8) * 21.45) == :gold  // This is the brass rim.
}

test "the demonstration runs until a pupil paints, and can be started again" {
  tab = open_tab("/")
  expect tab.has_text(css(".caption"), "A few starters share all the beads")
  _ = tap(tab, vec2(0, 70))
  expect not tab.is_checked("Demonstrate them in turn") and figures(tab)[0] == "858"
  tab.click("Demonstrate them in turn")
  expect tab.is_checked("Demonstrate them in turn") and figures(tab)[0] == "857"
}

test "a page that's left alone goes on to the next lesson" {
  set_time_limit(20m)
  tab = open_small_lab()
  watch(tab, 57s)
  expect tab.texts(css(".findings b")) == ["A fiber"]
  expect tab.has_text(css(".caption"), "tie a net") and figures(tab)[0] == "964"
}

test "a bath that has no tips says what it needs" {
  tab = open_tab("/")
  tab.click("Only beads")
  expect tab.is_visible("No tip is active. Paint in a starter, or snip a chain.")
}

test "the page fits a phone" {
  tab = open_tab("/")
  tab.resize(390, 800)
  expect not tab.overflows_horizontally(css("html"))
  expect tab.bounding_box(css("canvas")).height > 300.0
}

test "the liquid has a surface, and the hot plate glows only while it's warm" {
  set_time_limit(20m)
  tab = open_small_lab()
  _ = grow(tab, :only_beads, 1)
  expect hue_at(tab, vec2(0, 78.4)) == :gold
  expect [F32(-0.3), 0, 0.3].any(y => hue_at(tab, vec2(0, y)) == :gray)
  tab.type("Warmth", "0")
  watch(tab, 200ms)
  expect hue_at(tab, vec2(0, 78.4)) == :dark
}

test "a slash cuts, though it's let go before the next frame" {
  set_time_limit(20m)
  tab = open_small_lab()
  twin = grow(tab, :long_chains, 3)
  tab.click("Snip")
  tips = twin.bath.bonds.beads.count(bead => bead.is_tip)
  y = twin.bath.bodies[0].at.y
  _ = point(tab, vec2(-66, y))
  tab.pointer_down()
  _ = point(tab, vec2(66, y))
  tab.pointer_up()
  expect figures(tab)[1].to_int() is some(now) and now >= tips + 2
}

test "the scissors don't cut what lies between two fingers" {
  set_time_limit(20m)
  tab = open_small_lab()
  twin = grow(tab, :long_chains, 3)
  tab.click("Snip")
  tips = twin.bath.bonds.beads.count(bead => bead.is_tip)
  y = twin.bath.bodies[0].at.y
  touch(tab, vec2(-66, y), 1)
  touch(tab, vec2(66, y), 2)
  slide(tab, vec2(-66, y + 1), 1)
  watch(tab, 200ms)
  expect figures(tab)[1].to_int() is some(now) and now <= tips
}

type Intrusion = finger_rests | finger_taps | finger_drags | mouse_passes | mouse_clicks

fn intrude(tab: BrowserTab, intrusion: Intrusion) {
  match intrusion {
    :finger_rests => touch(tab, vec2(40, 60), 2)
    :finger_taps | :finger_drags => {
      touch(tab, vec2(40, 60), 2)
      if intrusion == :finger_drags { slide(tab, vec2(40, 20), 2) }
      tab.finger_up(finger: 2)
    }
    :mouse_passes => {
      _ = point(tab, vec2(40, 60))
      tab.point_at(css("h1"), 5, 5)
    }
    :mouse_clicks => _ = tap(tab, vec2(40, 60))
  }
}

// No step comes without a GPU, so a stroke makes one dab, and a second at its end if it has moved.
test "a stroke is the same, whatever another finger or the mouse does meanwhile" {
  set_time_limit(20m)
  (intrusion, moment) = (each(Intrusion.all), each("still", "before moving", "after moving"))
  tab = open_tab("/")
  tab.click("Only beads")
  tab.click("Beads")
  touch(tab, vec2(-40, 60), 1)
  if moment == "after moving" { slide(tab, vec2(-20, 60), 1) }
  intrude(tab, intrusion)
  if moment == "before moving" { slide(tab, vec2(-20, 60), 1) }
  expect figures(tab)[0] == "862"

  tab.finger_up(finger: 1)
  expect figures(tab)[0] == if moment == "still" { "862" } else { "874" }

  // The tool is then free for anyone.
  touch(tab, vec2(0, 60), 3)
  expect figures(tab)[0] == if moment == "still" { "874" } else { "886" }
}

test "a bath that a pupil is steering by a dial isn't replaced by the next lesson" {
  set_time_limit(20m)
  tab = open_small_lab()
  tab.type("Coiling", "100")
  watch(tab, 57s)
  expect tab.value("Coiling") == "100" and figures(tab)[0] == "857"
}

test "every way to steer the bath ends the demonstration, and just looking doesn't" {
  set_time_limit(20m)
  tab = open_tab("/")
  switch = "Demonstrate them in turn"
  dials = tab.texts(css("label:has(input[type=range])"))
  expect dials.size >= 2
  for dial in dials {
    tab.type(dial, "77")
    expect not tab.is_checked(switch)
    tab.click(switch)
  }

  for recipe in tab.texts(css(".recipes button")) {
    tab.click(recipe)
    expect not tab.is_checked(switch)
    tab.click(switch)
  }

  for tool in tab.texts(css(".tools button")) {
    tab.click(tool)
    tab.click("Pause")
    tab.click("Resume")
    expect tab.is_checked(switch)
    _ = tap(tab, vec2(0, 70))
    expect tab.is_checked(switch) == (tool == "Lens")
    if tool != "Lens" { tab.click(switch) }
  }
}

test "a pupil who has only a keyboard can paint a starter" {
  tab = open_tab("/")
  tab.click("Only beads")
  tab.focus("Starters")
  tab.press("shift+tab")
  expect tab.is_focused(css("canvas"))
  tab.press("space")
  expect figures(tab)[..2] == ["851", "1"]
}

test "every tool does by the keys what it does by a drag" {
  set_time_limit(20m)
  tab = open_small_lab()
  var twin = grow(tab, :long_chains, 3), at = vec2(-56, 36)
  tab.set_gpu_drawing(false)
  tab.focus(css("canvas"))
  for key in ["up", "up", "down"] { tab.press(key) }
  for _ in 0..7 { tab.press("shift+left") }

  // Each tool is dragged across the tank, and the next is dragged back.
  for tool in Tool.all {
    tab.press_in(tool.label, "enter")
    tab.focus(css("canvas"))
    tab.key_down("space")
    tab.key_repeat("space")
    for _ in 0..14 {
      tab.press(if at.x < 0 { "shift+right" } else { "shift+left" })
    }

    tab.key_up("space")

    twin.tool = tool
    twin.press(at)
    at.x = -at.x
    twin.pointer = at
    twin.release()
    expect figures(tab)[..3] == figures_of(twin)
    if tool == :lens { expect tab.has_text(css(".hint"), " held.") }
  }

  watch(tab, 8s)
  catch_up(edit twin, tab)
  expect figures(tab)[..3] == figures_of(twin)
  expect tab.texts(css(".verdict h2")) == [twin.verdict()?.material.label else "no verdict"]
}

test "a tool that's held by a key is let go when the tank loses the focus" {
  tab = open_tab("/")
  tab.click("Only beads")
  tab.focus(css("canvas"))
  tab.key_down("space")
  _ = tap(tab, vec2(0, 70))
  expect figures(tab)[0] == "851"

  tab.focus("Pause")
  _ = tap(tab, vec2(0, 70))
  expect figures(tab)[0] == "852"
}

test "the clock counts whole seconds, stops for a pause, and starts again with a new bath" {
  set_time_limit(20m)
  tab = open_small_lab()
  tab.click("Only beads")
  wait(2700ms)
  expect figures(tab)[3] == "0:02"

  tab.click("Pause")
  wait(5s)
  expect figures(tab)[3] == "0:02"
  tab.click("Resume")
  wait(600ms)
  expect figures(tab)[3] == "0:03"

  tab.click("Loops")
  expect figures(tab)[3] == "0:00"
  wait(1200ms)
  expect figures(tab)[3] == "0:01"
}

test "the picture has a gold glow round a tip, and none round a starter that has stopped" {
  set_time_limit(20m)
  tab = open_small_lab()
  twin = grow(tab, :long_chains, 4)
  tips = places_of(twin, bead => bead.is_tip)
  stopped = places_of(twin, bead => bead.kind == :starter and not bead.is_tip)
    .filter(at => tips.all(tip => (tip - at).length() > 7))
  expect tips[..2].all(at => glows_gold(tab, at))
  expect not stopped[..2].any(at => glows_gold(tab, at))
}

// Holds the lens over a bead, and looks between its eyes and its smile, where an open mouth is.
fn has_open_mouth(tab: BrowserTab, bead: Vec2) -> Bool {
  center = point(tab, bead)
  watch(tab, 200ms)
  enlarged = 21 / Tool.lens.radius
  expect hue_at(tab, center + (bead + vec2(0, -0.35) - center) * enlarged) != :dark  // Its brow.
  hue_at(tab, center + (bead + vec2(0, 0.17) - center) * enlarged) == :dark
}

test "under the lens a tip's mouth is open, and that of a bead in the middle of a chain isn't" {
  set_time_limit(20m)
  tab = open_small_lab()
  twin = grow(tab, :long_chains, 4)
  tab.click("Lens")
  tips = places_of(twin, bead => bead.kind == :plain and bead.is_tip)
  middles = places_of(twin, bead => bead.kind == :plain and bead.partners.size == 2)
  expect has_open_mouth(tab, tips[0])
  expect not has_open_mouth(tab, middles[0])
}

test "at 1280 by 720 the whole of a sketch's label is in view" {
  set_time_limit(20m)
  tab = open_small_lab()
  twin = grow(tab, :net, 14)
  tab.set_gpu_drawing(false)
  tab.resize(1280, 720)
  tab.click("Dip the rod")
  _ = tap(tab, twin.bath.thickest_spot())
  wait(7s)
  expect tab.texts(css(".findings b")) == ["A rubbery lump"]

  (material, length) =
    (tab.bounding_box(css(".findings b")), tab.bounding_box(css(".findings span")))
  expect tab.bounding_box(css("h1")).y >= 0.0 and length.y + length.height <= 720.0
  expect not material.overlaps(length) and not tab.overflows_horizontally(css(".findings li"))
}

// The end of a chain that has no other tip near it.
fn lone_end(twin: World) -> Vec2 {
  tips = places_of(twin, bead => bead.is_tip)
  ends = growing_ends(twin).map(id => twin.bath.bodies[id].at)
  ends.first_where(at => tips.count(tip => (tip - at).length() < 12) == 1)
    else panic("it's crowded")
}

test "the mouse, a finger or the keys can stop a tip, which turns red and loses its glow" {
  set_time_limit(20m)
  tab = open_small_lab()
  twin = grow(tab, :long_chains, 4)
  at = lone_end(twin)
  chart = tab.texts(css(".bars b, .legend li"))
  expect figures(tab)[..2] == ["857", "12"] and glows_gold(tab, at)

  tab.click("Stoppers")
  match each("mouse", "finger", "keys") {
    "mouse" => _ = tap(tab, at)
    "finger" => {
      touch(tab, at, 1)
      tab.finger_up(finger: 1)
    }
    else => {
      tab.focus(css("canvas"))
      (across, down) =
        ((at.x / 2).round().to_int_clamped(-32, 32), (at.y / 2).round().to_int_clamped(0, 38) - 19)
      for _ in 0..across.abs() {
        tab.press(if across < 0 { "left" } else { "right" })
      }

      for _ in 0..down.abs() {
        tab.press(if down < 0 { "up" } else { "down" })
      }

      tab.press("space")
    }
  }

  expect figures(tab)[..2] == ["857", "11"] and tab.texts(css(".bars b, .legend li")) == chart

  // The press ended the pause.
  tab.click("Pause")
  watch(tab, 200ms)
  expect hue_at(tab, at) == :red and not glows_gold(tab, at)
  tab.click("Lens")
  _ = point(tab, at)
  expect tab.has_text(css(".hint"), "A stopper in a chain of")
  expect tab.has_text(css(".hint"), "with 1 of 1 hand held.")
}

test "a tap can stop a tip on the rod, while the camera has risen to follow it" {
  set_time_limit(20m)
  tab = open_small_lab()
  var twin = grow(tab, :net, 8)
  tab.set_gpu_drawing(false)
  tab.click("Dip the rod")
  twin.dip(tap(tab, twin.bath.thickest_spot()))
  wait(8s)
  catch_up(edit twin, tab)
  at = twin.bath.bodies[carried_end(twin)].at
  expect at.y < 0 and twin.camera_rise > 12

  tab.click("Stoppers")
  (x, y) = pixel_of(tab, at, twin.camera_rise)
  tab.point_at(css("canvas"), x, y)
  tab.pointer_down()
  tab.pointer_up()
  expect figures(tab)[..2] == ["964", "{twin.bath.bonds.beads.count(bead => bead.is_tip) - 1}"]
  tab.click("Lens")
  tab.point_at(css("canvas"), x, y)
  expect tab.has_text(css(".hint"), "A stopper in a ")
}

test "the stopper brush's hint tells of stopping a tip, which works in a full bath too" {
  set_time_limit(20m)
  tab = open_tab("/")
  tab.click("Stoppers")
  expect tab.has_text(css(".hint"), "Tap a glowing tip to stop it, or paint")

  tab.click("Only beads")
  tab.click("Starters")
  _ = tap(tab, vec2(0, 15))
  tab.click("Beads")
  for _ in 0..55 { _ = tap(tab, vec2(0, 70)) }
  tab.click("Stoppers")
  expect tab.is_visible("The bath is full, but you can still tap a glowing tip to stop it.")
  _ = tap(tab, vec2(0, 70))
  expect figures(tab)[..2] == ["1500", "1"]
  _ = tap(tab, vec2(0, 15))
  expect figures(tab)[..2] == ["1500", "0"]
}

test "the stopper brush's long hint doesn't make the tank smaller, or move the page on a phone" {
  tab = open_tab("/")
  tab.resize(each(1280, 390), 720)
  before = tab.bounding_box(css(".toolbar")).height
  tab.click("Stoppers")
  expect tab.bounding_box(css(".toolbar")).height == before
}

// Whether the stopper brush's red ring is drawn round this place. Its line is thin, so this looks
// a pixel either way.
fn is_ring_at(tab: BrowserTab, at: Vec2, rise: F32) -> Bool {
  [F32(-1), 1].all(side => {
    (x, y) = pixel_of(tab, at + vec2(side * Tool.stoppers.radius, 0), rise)
    [-1.0, 0.0, 1.0].any(nudge => {
      color = tab.color_at(css("canvas"), x + nudge, y - 1.0)
      color.r > color.g + 40 and color.r > color.b + 40
    })
  })
}

test "while the rod is up in a tall window, Space stops the tip in its ring, low in the tank" {
  set_time_limit(20m)
  tab = open_lab(width: 820, height: 1180)
  tab.click("Start the trial")
  expect becomes_true(40s, () => tab.is_visible("See the results"))
  var twin = World(:long_chains)
  twin.start_trial(first_settings)
  catch_up(edit twin, tab)

  tab.click("Dip the rod")
  tab.press_in(css("canvas"), "space")
  for key in ["down", "down", "left", "left"] { tab.press("shift+{key}") }
  tab.click("Stoppers")
  wait(7s)
  tab.click("Pause")
  twin.tool = :rod
  twin.press(vec2(0, 38))
  catch_up(edit twin, tab)
  watch(tab, 200ms)
  expect is_ring_at(tab, vec2(-16, 54), twin.camera_rise) and figures(tab)[..2] == ["857", "14"]

  tab.press_in(css("canvas"), "space")
  expect figures(tab)[..2] == ["857", "13"]
  tab.press_in("Pause", "enter")
  watch(tab, 200ms)
  expect is_ring_at(tab, vec2(-16, 54), twin.camera_rise)

  for _ in 0..5 { tab.press_in(css("canvas"), "shift+down") }
  watch(tab, 200ms)
  expect is_ring_at(tab, vec2(-16, 76), twin.camera_rise) and tab.is_visible("A fiber")
}

// Dips the rod in a bath of loose beads by the keys, and leaves the stopper brush at the floor.
fn dip_by_keys(tab: BrowserTab) -> World {
  for button in ["Only beads", "Dip the rod"] { tab.press_in(button, "enter") }
  for key in ["space"][..] + List.filled(5, "shift+down") { tab.press_in(css("canvas"), key) }
  tab.press_in("Stoppers", "enter")

  var twin = World(:long_chains)
  twin.refill(:only_beads)
  twin.dip(vec2(0, 38))
  twin
}

fn shows_ring_at(tab: BrowserTab, at: Vec2, rise: F32) -> Bool {
  watch(tab, 140ms)
  is_ring_at(tab, at, rise)
}

// The lens is the tool that leaves the bath paused, and so the camera still.
fn press_lens(tab: BrowserTab, key: Str) {
  tab.press_in("Lens", "enter")
  tab.press_in(css("canvas"), key)
  tab.press_in("Stoppers", "enter")
}

test "in a window of any shape, a key never moves a ring that it presses, and the arrows reach all of the tank in view" {
  set_time_limit(20m)
  (width, height) = each((1280, 600), (960, 800), (820, 1000), (390, 740))
  tab = open_lab(width: width, height: height)
  var twin = dip_by_keys(tab)
  wait(7s)
  tab.press_in("Pause", "enter")
  catch_up(edit twin, tab)

  (box, rise) = (tab.bounding_box(css("canvas")), twin.camera_rise)
  shown = camera.framing(F32(box.width / box.height), rise)
  lowest = min(76, shown.top_left.y + shown.size.y)
  expect rise > 40 and shows_ring_at(tab, vec2(0, lowest), rise)
  press_lens(tab, "space")
  expect shows_ring_at(tab, vec2(0, lowest), rise)

  // The mouse can leave the ring anywhere in the picture, even outside the tank.
  for (uv, key) in [(vec2(0.12, 0.1), "space"), (vec2(0.6, 0.9), "enter")] {
    tab.point_at(css("canvas"), F64(uv.x) * box.width, F64(uv.y) * box.height)
    press_lens(tab, key)
    expect shows_ring_at(tab, shown.top_left + uv * shown.size, rise)
  }

  for _ in 0..20 { tab.press_in(css("canvas"), "shift+down") }
  expect shows_ring_at(tab, vec2(shown.top_left.x + 0.6 * shown.size.x, lowest), rise)
}

test "a tool that a key is holding is let go as the camera leaves it behind, and its ring comes back" {
  set_time_limit(20m)
  tab = open_small_lab()
  var twin = dip_by_keys(tab)
  tab.focus(css("canvas"))
  tab.key_down("space")
  wait(6s)
  painted = figures(tab)[0]
  wait(1s)
  expect painted != "854" and figures(tab)[0] == painted
  tab.key_up("space")
  expect figures(tab)[0] == painted

  wait(8s)
  tab.press_in("Pause", "enter")
  catch_up(edit twin, tab)
  expect shows_ring_at(tab, vec2(0, 76), twin.camera_rise)
}
