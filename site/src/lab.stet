// The page's world and its demonstration, and all the ways to change them.
import shading { Vec2 }
import ./chart { Chart }
import ./conditions { Percent }
import ./lessons { Lesson }
import ./recipes { Recipe }
import ./result_store
import ./settings { Settings }
import ./tools { Input, Tool }
import ./world { World }

pub var world = World(Lesson.growing.recipe)
pub var lesson: Lesson? = Lesson.growing

// The number of the result that the bath has paused at, until it goes on or is replaced.
var is_at_result = false
pub live just_recorded: Int? = if @is_at_result { result_store.latest_number } else { none }

pub live lengths = Chart(@world.bath.census)

pub live is_changing_bath =
  not @world.is_paused and @lesson is some(current) and current.seconds_left(@world) < 0.5

pub fn step() {
  if @world.is_paused { return }
  if @lesson is some(current) { @lesson = current.teach(edit @world) }
  if @world.step() is some(outcome) {
    @is_at_result = true
    result_store.add(outcome)
  }
}

pub fn toggle_pause() {
  @world.toggle_pause()
  @is_at_result = false
}

fn take_over() { (@lesson, @is_at_result) = (none, false) }

pub fn refill(recipe: Recipe) {
  take_over()
  @world.refill(recipe)
}

pub fn start_trial(settings: Settings) {
  take_over()
  @world.start_trial(settings)
}

pub fn delete_result(number: Int) {
  if @just_recorded == number { @is_at_result = false }
  result_store.delete(number)
}

pub fn set_demonstrating(is_on: Bool) {
  if is_on { refill(Lesson.growing.recipe) }
  @lesson = if is_on { Lesson.growing } else { none }
}

// A pupil who turns a dial has taken over, but may want to set both before resuming.
pub fn set_warmth(percent: Percent) {
  @lesson = none
  @world.set_warmth(percent)
}

pub fn set_coiling(percent: Percent) {
  @lesson = none
  @world.set_coiling(percent)
}

pub fn choose(tool: Tool) { @world.tool = tool }

// inputs.stet decides who may call these three.
pub fn move_tool(at: Vec2?) { @world.pointer = at }

pub fn press_tool(at: Vec2, input: Input) {
  if @world.tool != :lens { take_over() }
  @world.press(at, input)
}

pub fn release_tool() { @world.release() }
