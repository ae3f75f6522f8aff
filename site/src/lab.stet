// The page's state, and all the ways to change it.
import shading { Vec2, vec2 }
import ./camera
import ./chart { Chart }
import ./conditions { Percent }
import ./lessons { Lesson }
import ./recipes { Recipe }
import ./result_store
import ./settings { Settings }
import ./tank
import ./tools { Input, Tool }
import ./world { World }

// `uv` runs from (0, 0) to (1, 1) across a picture, whose width over its height is `aspect`.
pub data Pointer { input: Input, uv: Vec2, aspect: F32 }

// A pointer aims at a place in the picture, and the keys at a place in the world.
type Aim = pointer(Pointer) | keys(at: Vec2)

pub var world = World(Lesson.growing.recipe)
pub var lesson: Lesson? = Lesson.growing
var aim: Aim? = none

// The number of the result that the bath has paused at, until it goes on or is replaced.
var is_at_result = false
pub live just_recorded: Int? = if @is_at_result { result_store.latest_number } else { none }

pub live lengths = Chart(@world.bath.census)

pub live is_changing_bath =
  not @world.is_paused and @lesson is some(current) and current.seconds_left(@world) < 0.5

pub fn step() {
  if @world.is_paused { return }
  if @lesson is some(current) { @lesson = current.teach(edit @world) }
  if @world.step() is some(outcome) {
    @is_at_result = true
    result_store.add(outcome)
  }

  // The camera may have moved under a pointer that's still.
  if @aim is some(:pointer(seen)) { point(seen) }
}

pub fn toggle_pause() {
  @world.toggle_pause()
  @is_at_result = false
}

fn take_over() { (@lesson, @is_at_result) = (none, false) }

pub fn refill(recipe: Recipe) {
  take_over()
  @world.refill(recipe)
}

pub fn start_trial(settings: Settings) {
  take_over()
  @world.start_trial(settings)
}

pub fn delete_result(number: Int) {
  if @just_recorded == number { @is_at_result = false }
  result_store.delete(number)
}

pub fn set_demonstrating(is_on: Bool) {
  if is_on { refill(Lesson.growing.recipe) }
  @lesson = if is_on { Lesson.growing } else { none }
}

// A pupil who turns a dial has taken over, but may want to set both before resuming.
pub fn set_warmth(percent: Percent) {
  @lesson = none
  @world.set_warmth(percent)
}

pub fn set_coiling(percent: Percent) {
  @lesson = none
  @world.set_coiling(percent)
}

pub fn choose(tool: Tool) { @world.tool = tool }

pub fn point(seen: Pointer) {
  if not may_use_tool(seen.input) { return }
  @aim = :pointer(seen)
  @world.pointer = place_of(seen)
}

pub fn point_by_keys(aspect: F32) {
  aim_keys(camera.nearest_in_view(ring_or_middle(), aspect, @world.camera_rise))
}

pub fn move_by_keys(offset: Vec2, aspect: F32) {
  aim_keys(camera.nearest_in_reach(ring_or_middle() + offset, aspect, @world.camera_rise))
}

// The keys take the tool on from where it is, or else from the middle of the tank.
fn ring_or_middle() -> Vec2 { @world.pointer else vec2(0, tank.depth / 2) }

fn aim_keys(at: Vec2) {
  if may_use_tool(:keys) { (@aim, @world.pointer) = (:keys(at), at) }
}

// While the keys' place is out of view, the ring waits at the picture's edge, to show where a press
// would act. A tool that's held is let go, since nobody aimed it there.
pub fn keep_ring_in_view(aspect: F32) {
  some(:keys(at)) = @aim else return
  shown = camera.nearest_in_view(at, aspect, @world.camera_rise)
  if shown != at { release(:keys) }
  @world.pointer = shown
}

// Presses the tool where this input has just put it.
pub fn press(input: Input) {
  if not may_use_tool(input) { return }
  at = @world.pointer else panic("an input points before it presses")
  if @world.tool != :lens { take_over() }
  @world.press(at, input)
}

pub fn release(input: Input) {
  if @world.holder == input { @world.release() }
}

pub fn leave(input: Input) {
  if may_use_tool(input) { (@aim, @world.pointer) = (none, none) }
}

// While one input has the tool, the others are ignored.
fn may_use_tool(input: Input) -> Bool { @world.holder is none or @world.holder == input }

fn place_of(seen: Pointer) -> Vec2 {
  shown = camera.framing(seen.aspect, @world.camera_rise)
  shown.top_left + seen.uv * shown.size
}
