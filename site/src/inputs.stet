// Which input may use the tool, and where it's aimed.
import shading { Vec2, vec2 }
import ./camera
import ./lab
import ./tank
import ./tools { Input }

// `uv` runs from (0, 0) to (1, 1) across a picture, whose width over its height is `aspect`.
pub data Pointer { input: Input, uv: Vec2, aspect: F32 }

// A pointer aims at a place in the picture, and the keys at a place in the world.
type Aim = pointer(Pointer) | keys(at: Vec2)

var aim: Aim? = none

// While one input has the tool, the others are ignored.
fn may_use_tool(input: Input) -> Bool { lab.world.holder is none or lab.world.holder == input }

pub fn point(seen: Pointer) {
  if not may_use_tool(seen.input) { return }
  @aim = :pointer(seen)
  lab.move_tool(place_of(seen))
}

// A step may move the camera under a pointer that's still.
pub fn follow_camera() {
  if @aim is some(:pointer(seen)) and place_of(seen) != lab.world.pointer { point(seen) }
}

fn place_of(seen: Pointer) -> Vec2 {
  shown = camera.framing(seen.aspect, lab.world.camera_rise)
  shown.top_left + seen.uv * shown.size
}

pub fn point_by_keys(aspect: F32) {
  aim_keys(camera.nearest_in_view(ring_or_middle(), aspect, lab.world.camera_rise))
}

pub fn move_by_keys(offset: Vec2, aspect: F32) {
  aim_keys(camera.nearest_in_reach(ring_or_middle() + offset, aspect, lab.world.camera_rise))
}

// The keys take the tool on from where it is, or else from the middle of the tank.
fn ring_or_middle() -> Vec2 { lab.world.pointer else vec2(0, tank.depth / 2) }

fn aim_keys(at: Vec2) {
  if not may_use_tool(:keys) { return }
  @aim = :keys(at)
  lab.move_tool(at)
}

// While the keys' place is out of view, the ring waits at the picture's edge, to show where a press
// would act. A tool that's held is let go, since nobody aimed it there.
pub fn keep_ring_in_view(aspect: F32) {
  some(:keys(at)) = @aim else return
  shown = camera.nearest_in_view(at, aspect, lab.world.camera_rise)
  if shown != at { release(:keys) }
  lab.move_tool(shown)
}

// Presses the tool where this input has just put it.
pub fn press(input: Input) {
  if not may_use_tool(input) { return }
  at = lab.world.pointer else panic("an input points before it presses")
  lab.press_tool(at, input)
}

pub fn release(input: Input) {
  if lab.world.holder == input { lab.release_tool() }
}

pub fn leave(input: Input) {
  if not may_use_tool(input) { return }
  @aim = none
  lab.move_tool(none)
}
