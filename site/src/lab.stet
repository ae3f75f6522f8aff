// The page's state, and all the ways to change it.
import shading { Vec2 }
import ./camera
import ./chart { Chart }
import ./lessons { Lesson }
import ./recipes { Recipe }
import ./tools { Tool }
import ./world { World }

// `uv` runs from (0, 0) to (1, 1) across a picture, whose width over its height is `aspect`.
// Each finger, pen or mouse has its own `id`.
pub data Pointer { id: Int, uv: Vec2, aspect: F32 }

pub var world = World(Lesson.growing.recipe)
pub var lesson: Lesson? = Lesson.growing
pub var is_paused = false
var pointer: Pointer? = none

// There's one tool. Whoever presses it has it until they let go, and the others are ignored.
var holder: Int? = none

pub live lengths = Chart(@world.bath.census)

pub live is_changing_bath =
  not @is_paused and @lesson is some(current) and current.seconds_left(@world) < 0.5

pub fn step() {
  if @is_paused { return }
  if @lesson is some(current) { @lesson = current.teach(edit @world) }
  @world.step()

  // The camera may have moved under a pointer that's still.
  if @pointer is some(seen) { point(seen) }
}

pub fn toggle_pause() { @is_paused = not @is_paused }

pub fn refill(recipe: Recipe) {
  (@is_paused, @lesson) = (false, none)
  @world.refill(recipe)
}

pub fn set_demonstrating(is_on: Bool) {
  if is_on { refill(Lesson.growing.recipe) }
  @lesson = if is_on { Lesson.growing } else { none }
}

// A pupil who turns a dial has taken over, but may want to set both before resuming.
pub fn set_warmth(percent: Int) {
  @lesson = none
  @world.set_warmth(F32(percent) / 100)
}

pub fn set_coiling(percent: Int) {
  @lesson = none
  @world.set_coiling(F32(percent) / 100)
}

pub fn choose(tool: Tool) { @world.tool = tool }

pub fn point(seen: Pointer) {
  if not may_use_tool(seen.id) { return }
  @pointer = seen
  @world.pointer = place_of(seen)
}

pub fn press(seen: Pointer) {
  if not may_use_tool(seen.id) { return }
  (@holder, @pointer) = (seen.id, seen)

  // A pupil who does more than look has taken over, and will want to see what happens.
  if @world.tool != :lens { (@is_paused, @lesson) = (false, none) }
  @world.press(place_of(seen))
}

pub fn release(id: Int) {
  if @holder != id { return }
  @holder = none
  @world.release()
}

pub fn leave(id: Int) {
  if may_use_tool(id) { (@pointer, @world.pointer) = (none, none) }
}

fn may_use_tool(id: Int) -> Bool { @holder is none or @holder == id }

fn place_of(seen: Pointer) -> Vec2 {
  shown = camera.framing(seen.aspect, @world.camera_rise)
  shown.top_left + seen.uv * shown.size
}
