// These open the page in a tab that has a GPU. A bath always grows the same way from its seed, so a
// test learns where to look by running a twin of the page's world.
import shading { Vec2, vec2 }
import test_tabs { BrowserTab, css, open_blank_tab, open_tab, wait }
import ./bonds { Bead }
import ./camera
import ./world { World }

with test_tabs

fn open_lab() -> BrowserTab {
  tab = open_blank_tab()
  tab.add_gpu()
  tab.resize(1100, 640)
  tab.set_frame_rate(15)
  tab.visit("/")
  tab
}

// Lets time pass, and draws only the last two frames, since drawing is slow here.
fn watch(tab: BrowserTab, time: Duration) {
  tab.set_gpu_drawing(false)
  wait(time - 140ms)
  tab.set_gpu_drawing(true)
  wait(140ms)
}

type Hue = dark | gray | white | gold | red | pink | violet | green | blue_green

fn hue_at(tab: BrowserTab, at: Vec2) -> Hue {
  box = tab.bounding_box(css("canvas"))
  shown = camera.framing(F32(box.width / box.height))
  uv = ((at - shown.top_left) / shown.size).to_f64()
  color = tab.color_at(css("canvas"), uv.x * box.width, uv.y * box.height)
  hue_of(Int(color.r), Int(color.g), Int(color.b))
}

fn hue_of(red: Int, green: Int, blue: Int) -> Hue {
  (most, least) = (max(red, max(green, blue)), min(red, min(green, blue)))
  if most < 100 { return :dark }
  if least > 180 and most - least < 30 { return :white }
  if most - least < 65 { return :gray }
  if red == least { return :blue_green }
  if blue == most { return :violet }
  if green == most { return :green }
  if blue > green { return :pink }
  if green > red / 2 { :gold } else { :red }
}

fn place_of(twin: World, is_wanted: fn(Bead) -> Bool) -> Vec2 {
  twin.bath.bodies[
    twin.bath.bonds.beads.find_last_where(is_wanted) else panic("there's no such bead")
  ].at
}

test "a browser with no GPU is told so" {
  expect open_tab("/").is_visible("This page needs a browser that has WebGPU.")
}

test "loose beads, chains and tips are drawn where they are" {
  set_time_limit(120s)
  tab = open_lab()
  watch(tab, 4s)
  var twin = World(:long_chains, 1)
  for _ in 0..236 { twin.step() }
  expect hue_at(tab, place_of(twin, bead => bead.is_loose())) == :gray
  expect hue_at(tab, place_of(twin, bead => bead.partners.size == 2)) == :blue_green
  expect hue_at(tab, place_of(twin, bead => bead.is_tip)) == :gold
  expect hue_at(tab, vec2(-40, -4)) == :dark
}
