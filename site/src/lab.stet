// The page's state, and all the ways to change it.
import shading { Vec2 }
import ./camera
import ./tools { Tool }
import ./chart { Chart }
import ./recipes { Recipe }
import ./world { World }

// `uv` runs from (0, 0) to (1, 1) across a picture, whose width over its height is `aspect`.
pub data Pointer { uv: Vec2, aspect: F32 }

pub var world = World(:long_chains)
pub var is_paused = false
var pointer: Pointer? = none

pub live lengths = Chart(@world.bath.census)

pub fn step() {
  if @is_paused { return }
  @world.step()

  // The camera may have moved under a pointer that's still.
  if @pointer is some(seen) { point(seen) }
}

pub fn toggle_pause() { @is_paused = not @is_paused }

pub fn refill(recipe: Recipe) {
  @is_paused = false
  @world.refill(recipe)
}

pub fn set_warmth(percent: Int) { @world.bath.conditions.warmth = F32(percent) / 100 }

pub fn set_coiling(percent: Int) { @world.bath.conditions.coiling = F32(percent) / 100 }

pub fn choose(tool: Tool) { @world.tool = tool }

pub fn point(seen: Pointer) {
  @pointer = seen
  @world.pointer = place_of(seen)
}

pub fn press(seen: Pointer) {
  @pointer = seen

  // Only the lens is of any use on a bath that's standing still.
  if @world.tool != :lens { @is_paused = false }
  @world.press(place_of(seen))
}

pub fn release() { @world.release() }

pub fn leave() { (@pointer, @world.pointer) = (none, none) }

fn place_of(seen: Pointer) -> Vec2 {
  shown = camera.framing(seen.aspect, @world.camera_rise)
  shown.top_left + seen.uv * shown.size
}
