// The page's world and its demonstration, and all the ways to change them.
import shading { Vec2 }
import ./chart { Chart }
import ./conditions { Percent }
import ./lessons { Lesson }
import ./recipes { Recipe }
import ./result_store
import ./settings { Settings }
import ./tools { Input, Tool }
import ./world { World }

pub var world = World(Lesson.growing.recipe)
pub var lesson: Lesson? = Lesson.growing

// The number of the result that the bath is paused at, unless this tab has deleted that.
pub live just_recorded: Int? = if @world.paused_by == :trial_end {
  result_store.latest_number
} else {
  none
}

pub live lengths = Chart(@world.bath.census)

pub live is_changing_bath =
  not @world.is_paused() and @lesson is some(current) and current.seconds_left(@world) < 0.5

pub fn step() {
  if @world.is_paused() { return }
  if @lesson is some(current) { @lesson = current.teach(edit @world) }
  if @world.step() is some(outcome) { result_store.add(outcome) }
}

pub fn toggle_pause() { @world.toggle_pause() }

// Whatever a pupil does to steer the bath ends the demonstration.
fn take_over() { @lesson = none }

pub fn refill(recipe: Recipe) {
  take_over()
  @world.refill(recipe)
}

pub fn start_trial(settings: Settings) {
  take_over()
  @world.start_trial(settings)
}

pub fn set_demonstrating(is_on: Bool) {
  if is_on { refill(Lesson.growing.recipe) }
  @lesson = if is_on { Lesson.growing } else { none }
}

// A dial leaves the bath paused, since a pupil may want to set both before resuming.
pub fn set_warmth(percent: Percent) {
  take_over()
  @world.set_warmth(percent)
}

pub fn set_coiling(percent: Percent) {
  take_over()
  @world.set_coiling(percent)
}

pub fn choose(tool: Tool) { @world.tool = tool }

// inputs.stet decides who may call these three.
pub fn move_tool(at: Vec2?) { @world.pointer = at }

pub fn press_tool(at: Vec2, input: Input) {
  if @world.tool != :lens { take_over() }
  @world.press(at, input)
}

pub fn release_tool() { @world.release() }
