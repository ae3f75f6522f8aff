// How the tests look at what's drawn in the tank. A bath always grows the same way from its seed,
// so a test learns where to look by running a twin of the page's world.
import shading { Vec2, direction, vec2 }
import test_tabs { BrowserTab, css, wait }
import ./bonds { Bead }
import ./census { Shape }
import ./page_helpers { clock_stamp, open_lab, pixel_of }
import ./recipes { Recipe }
import ./tools { Tool }
import ./world { World }

// A smaller tank is quicker to draw.
pub fn open_small_lab() -> BrowserTab { open_lab(width: 1100, height: 730) }

// Lets time pass, and draws only the last two frames, since drawing is slow here.
pub fn watch(tab: BrowserTab, time: Duration) {
  tab.set_gpu_drawing(false)
  wait(time - 140ms)
  tab.set_gpu_drawing(true)
  wait(140ms)
}

// Mixes a bath and pauses it after a while. The result is a twin of the page's world.
pub fn grow(tab: BrowserTab, recipe: Recipe, seconds: Int) -> World {
  tab.click(recipe.label)
  watch(tab, 1s * seconds)
  tab.click("Pause")
  var twin = World(:long_chains)
  twin.refill(recipe)
  catch_up(edit twin, tab)
  twin
}

// Steps the twin until its clock agrees with the page's.
pub fn catch_up(edit twin: World, tab: BrowserTab) {
  stamp = clock_stamp(tab) else ""
  seconds = stamp.replace("PT", "").replace("S", "").to_float() else panic("there's no clock")
  while F64(twin.bath.steps) / 60.0 < seconds - 0.005 { twin.step() }
}

pub fn places_of(twin: World, is_wanted: fn(Bead) -> Bool) -> List<Vec2> {
  var places = List<Vec2>()
  for id, bead in twin.bath.bonds.beads {
    if is_wanted(bead) { places.push(twin.bath.bodies[id].at) }
  }

  places
}

pub type Hue = dark | gray | white | gold | red | pink | violet | green | blue

pub fn hue_at(tab: BrowserTab, at: Vec2, rise: F32 = 0) -> Hue {
  (x, y) = pixel_of(tab, at, rise)
  color = tab.color_at(css("canvas"), x, y)
  hue_of(Int(color.r), Int(color.g), Int(color.b))
}

fn hue_of(red: Int, green: Int, blue: Int) -> Hue {
  (most, least) = (max(red, max(green, blue)), min(red, min(green, blue)))
  if most < 100 { return :dark }
  if least > 180 and most - least < 30 { return :white }
  if most - least < 65 { return :gray }
  if red == least and blue == most { return :blue }
  if blue == most { return :violet }
  if green == most { return :green }
  if blue > green { return :pink }
  if green > red / 2 { :gold } else { :red }
}

// The commonest hue at the first few such beads, since one of them may be behind another.
pub fn hue_of_beads(tab: BrowserTab, twin: World, is_wanted: fn(Bead, Shape) -> Bool) -> Hue? {
  var hues = List<Hue>()
  for id, bead in twin.bath.bonds.beads {
    if hues.size < 3 and is_wanted(bead, twin.bath.census.molecule_of(id).shape()) {
      hues.push(hue_at(tab, twin.bath.bodies[id].at, twin.camera_rise))
    }
  }

  hues.max_by(hue => hues.count(other => other == hue))
}

pub fn hue_of_shape(tab: BrowserTab, twin: World, wanted: Shape) -> Hue? {
  hue_of_beads(
    tab,
    twin,
    (bead, shape) => shape == wanted and bead.kind == :plain and not bead.is_tip,
  )
}

// Whether the liquid is lit gold on most sides of this place.
pub fn glows_gold(tab: BrowserTab, at: Vec2) -> Bool {
  lit = [F32(0), 1.3, 2.5, 3.8, 5].count(angle => {
    (x, y) = pixel_of(tab, at + direction(angle) * 2)
    color = tab.color_at(css("canvas"), x, y)
    color.r > color.b and color.g > color.b
  })

  lit >= 3
}

// Whether the stopper brush's red ring is drawn round this place. Its line is thin, so this looks
// a pixel either way.
pub fn is_ring_at(tab: BrowserTab, at: Vec2, rise: F32) -> Bool {
  [F32(-1), 1].all(side => {
    (x, y) = pixel_of(tab, at + vec2(side * Tool.stoppers.radius, 0), rise)
    [-1.0, 0.0, 1.0].any(nudge => {
      color = tab.color_at(css("canvas"), x + nudge, y - 1.0)
      color.r > color.g + 40 and color.r > color.b + 40
    })
  })
}
