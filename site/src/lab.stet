// The page's state, and all the ways to change it.
import ./chart { Chart }
import ./recipes { Recipe }
import ./world { World }

pub var world = World(:long_chains)
pub var is_paused = false

pub live lengths = Chart(@world.bath.census)

pub fn step() {
  if not @is_paused { @world.step() }
}

pub fn toggle_pause() { @is_paused = not @is_paused }

pub fn refill(recipe: Recipe) {
  @is_paused = false
  @world.refill(recipe)
}

pub fn set_warmth(percent: Int) { @world.bath.conditions.warmth = F32(percent) / 100 }

pub fn set_coiling(percent: Int) { @world.bath.conditions.coiling = F32(percent) / 100 }
