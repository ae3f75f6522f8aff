// What's drawn in the tank.
import shading { Vec2, vec2 }
import test_tabs { BrowserTab, css }
import ../census { Shape }
import ../page_helpers { Figures, figures, point, tap }
import ../picture_helpers {
  Hue, catch_up, glows_gold, grow, hue_at, hue_of_beads, hue_of_shape, open_small_lab, places_of,
  watch,
}
import ../recipes { Recipe }
import ../tools { Tool }
import ../world { World }

with test_tabs

test "loose beads, chains, their bonds and their tips are drawn where they are" {
  set_time_limit(20m)
  tab = open_small_lab()
  twin = grow(tab, :long_chains, 4)
  expect hue_of_shape(tab, twin, :single) == :gray
  expect hue_of_shape(tab, twin, :chain) == :blue
  expect hue_of_beads(tab, twin, (bead, _) => bead.is_tip and bead.kind == :plain) == :gold
  expect hue_of_beads(tab, twin, (bead, _) => bead.kind == :starter) == :gold
  expect hue_at(tab, vec2(-40, -4)) == :dark

  bodies = twin.bath.bodies
  first = twin.bath.bonds.beads[0].partners[0]
  second = twin.bath.bonds.beads[first].partners[1]
  expect hue_at(tab, bodies[first].at.mix(bodies[second].at, 0.5)) == :blue
}

test "stoppers, branchers, loops, branches and nets each have their color" {
  set_time_limit(20m)
  tab = open_small_lab()
  match each(Shape.chain, :loop, :branched, :net) {
    :loop => expect hue_of_shape(tab, grow(tab, :loops, 8), :loop) == :pink
    :branched => expect hue_of_shape(tab, grow(tab, :net, 5), :branched) == :green
    :net => {
      twin = grow(tab, :net, 14)
      expect hue_of_shape(tab, twin, :net) == :violet
      expect hue_of_beads(tab, twin, (bead, _) => bead.partners.size == 3) == :white
    }
    else => {
      twin = grow(tab, :short_chains, 2)
      expect hue_of_beads(tab, twin, (bead, _) => bead.kind == :stopper) == :red
    }
  }
}

test "the liquid has a surface, and the hot plate glows only while it's warm" {
  set_time_limit(20m)
  tab = open_small_lab()
  _ = grow(tab, :only_beads, 1)
  expect hue_at(tab, vec2(0, 78.4)) == :gold
  expect [F32(-0.3), 0, 0.3].any(y => hue_at(tab, vec2(0, y)) == :gray)
  tab.type("Warmth", "0")
  watch(tab, 200ms)
  expect hue_at(tab, vec2(0, 78.4)) == :dark
}

test "the bath is still there after the GPU is lost" {
  set_time_limit(20m)
  tab = open_small_lab()
  twin = grow(tab, :long_chains, 3)
  tab.lose_gpu(missing_for: 1s)
  watch(tab, 3s)
  expect hue_of_shape(tab, twin, :chain) == :blue
}

test "a painted starter appears under the pointer, and grows a chain" {
  set_time_limit(20m)
  tab = open_small_lab()
  tab.click("Only beads")
  tapped = tap(tab, vec2(30, 20))
  watch(tab, 600ms)

  var twin = World(:long_chains)
  twin.refill(:only_beads)
  twin.press(tapped, :keys)
  twin.release()
  catch_up(edit twin, tab)
  expect hue_of_beads(tab, twin, (bead, _) => bead.kind == :starter) == :gold
  expect hue_at(tab, vec2(37, 20)) == :gold  // This is the brush's ring.

  watch(tab, 3s)
  expect figures(tab) is Figures { beads: 851, tips: 2, .. }
  expect figures(tab).longest >= 6
}

test "the picture has a gold glow round a tip, and none round a starter that has stopped" {
  set_time_limit(20m)
  tab = open_small_lab()
  twin = grow(tab, :long_chains, 4)
  tips = places_of(twin, bead => bead.is_tip)
  stopped = places_of(twin, bead => bead.kind == :starter and not bead.is_tip)
    .filter(at => tips.all(tip => (tip - at).length() > 7))
  expect tips[..2].all(at => glows_gold(tab, at))
  expect not stopped[..2].any(at => glows_gold(tab, at))
}

test "the rod draws out a drip, a fiber or a lump, and the page says which" {
  set_time_limit(20m)
  (recipe, seconds, verdict, hue) = each(
    (Recipe.only_beads, 1, "A drip", Hue.blue),
    (:long_chains, 14, "A fiber", :blue),
    (:net, 14, "A rubbery lump", :violet),
  )
  tab = open_small_lab()
  var twin = grow(tab, recipe, seconds)
  tab.click("Dip the rod")
  twin.dip(tap(tab, twin.bath.thickest_spot()))
  watch(tab, 10s)
  catch_up(edit twin, tab)

  rod = twin.rod else panic("the rod has gone")
  largest = twin.verdict()?.largest else panic("the rod has no sample")
  expect tab.texts(css(".verdict h2")) == [verdict]
  expect tab.texts(css(".findings b")) == [verdict]
  expect tab.texts(css(".findings span"))
    == ["Longest {twin.findings.latest[0].sample.largest.size}"]
  expect tab.texts(css(".verdict p")) == [
    match recipe {
      :only_beads => "Nothing here has linked up, so it runs like water."
      :net => "A net of {largest.size} beads, tied at {largest.forks} forks, springs back."
      else => "A chain of {largest.size} beads is long enough to spin a thread."
    },
  ]

  expect hue_at(tab, rod.tip + vec2(-1.4, -8), twin.camera_rise) == :gray
  expect hue_at(tab, rod.tip + vec2(-4, -8), twin.camera_rise) == :dark
  if rod.hanging_drop(twin.bath.census) is some(drop) {
    expect hue_at(tab, rod.tip.mix(drop, 0.5), twin.camera_rise) == hue
  } else {
    // A recipe adds its plain beads last, and only those take their molecule's color.
    aloft = twin.bath.bodies.filter(body => body.at.y < -12).reversed()[..9]
    expect aloft.count(body => hue_at(tab, body.at, twin.camera_rise) == hue) >= 5
  }
}

test "the lens enlarges a bead and describes it, and leaves the bath paused" {
  set_time_limit(20m)
  tab = open_small_lab()
  twin = grow(tab, :long_chains, 3)
  tab.click("Lens")
  center = tap(tab, twin.bath.bodies[0].at)
  watch(tab, 200ms)

  size = twin.bath.census.molecule_of(0).size
  expect tab.is_visible("A starter in a chain of {size}, with 2 of 2 hands held.")
  expect tab.is_visible("Resume")
  expect hue_at(tab, center + vec2(2, 0)) == :gold and hue_at(tab, center - vec2(2, 0)) == :gold
  expect hue_at(tab, center + vec2(0.6, -0.8) * 21.45) == :gold  // This is the brass rim.
}

// Holds the lens over a bead, and looks between its eyes and its smile, where an open mouth is.
fn has_open_mouth(tab: BrowserTab, bead: Vec2) -> Bool {
  center = point(tab, bead)
  watch(tab, 200ms)
  enlarged = 21 / Tool.lens.radius
  expect hue_at(tab, center + (bead + vec2(0, -0.35) - center) * enlarged) != :dark  // Its brow.
  hue_at(tab, center + (bead + vec2(0, 0.17) - center) * enlarged) == :dark
}

test "under the lens a tip's mouth is open, and that of a bead in the middle of a chain isn't" {
  set_time_limit(20m)
  tab = open_small_lab()
  twin = grow(tab, :long_chains, 4)
  tab.click("Lens")
  tips = places_of(twin, bead => bead.kind == :plain and bead.is_tip)
  middles = places_of(twin, bead => bead.kind == :plain and bead.partners.size == 2)
  expect has_open_mouth(tab, tips[0])
  expect not has_open_mouth(tab, middles[0])
}
