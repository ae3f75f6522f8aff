// Which part of the world the picture shows.
import shading { Camera2d, Vec2, clamp, vec2 }
import ./tank

// The top of the picture, when the camera is at rest.
pub const resting_top = tank.rim_y - 7

// At rest the whole tank fits, whatever the picture's width over its height. To follow a rod, the
// camera looks higher by `rise`, and draws back a little.
pub fn framing(aspect: F32, rise: F32) -> Camera2d {
  (top, bottom) = top_and_bottom(rise)
  height = max(bottom - top, (2 * tank.half_width + 10) / aspect)
  size = vec2(height * aspect, height)
  Camera2d { top_left: vec2(0, (top + bottom) / 2) - size / 2, size }
}

// The nearest place that's in or over the tank, and that a picture of any shape shows.
pub fn nearest_in_view(at: Vec2, rise: F32) -> Vec2 {
  (top, bottom) = top_and_bottom(rise)
  vec2(clamp(at.x, -tank.half_width, tank.half_width), clamp(at.y, top, min(bottom, tank.depth)))
}

expect nearest_in_view(vec2(99, 99), 0) == vec2(64, 76)
expect nearest_in_view(vec2(-99, -99), 0) == vec2(-64, -14)
expect nearest_in_view(vec2(0, 99), 40) == vec2(0, 53)
expect nearest_in_view(vec2(0, -99), 40) == vec2(0, -54)

fn top_and_bottom(rise: F32) -> (F32, F32) { (resting_top - rise, tank.depth + 7 - rise * 0.75) }
