// The page's state, and all the ways to change it.
import shading { Vec2 }
import ./camera
import ./tools { Tool }
import ./chart { Chart }
import ./recipes { Recipe }
import ./world { World }

pub var world = World(:long_chains)
pub var is_paused = false

pub live lengths = Chart(@world.bath.census)

pub fn step() {
  if not @is_paused { @world.step() }
}

pub fn toggle_pause() { @is_paused = not @is_paused }

pub fn refill(recipe: Recipe) {
  @is_paused = false
  @world.refill(recipe)
}

pub fn set_warmth(percent: Int) { @world.bath.conditions.warmth = F32(percent) / 100 }

pub fn set_coiling(percent: Int) { @world.bath.conditions.coiling = F32(percent) / 100 }

pub fn choose(tool: Tool) { @world.tool = tool }

// Here and below, a pixel is counted from the top left of a picture of this size.
pub fn point(pixel: Vec2, size: Vec2) { @world.pointer = place_of(pixel, size) }

pub fn press(pixel: Vec2, size: Vec2) {
  @is_paused = false
  @world.press(place_of(pixel, size))
}

pub fn release() { @world.release() }

pub fn leave() { @world.pointer = none }

fn place_of(pixel: Vec2, size: Vec2) -> Vec2 {
  shown = camera.framing(size.x / size.y)
  shown.top_left + pixel / size * shown.size
}
