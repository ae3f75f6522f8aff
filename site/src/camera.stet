// Which part of the world the picture shows.
import shading { Camera2d, Vec2, clamp, vec2 }
import ./tank

// The top of the picture, when the camera is at rest.
pub const resting_top = tank.rim_y - 7

// At rest the whole tank fits, whatever the picture's width over its height. To follow a rod, the
// camera looks higher by `rise`, and draws back a little.
pub fn framing(aspect: F32, rise: F32) -> Camera2d {
  (top, bottom) = (resting_top - rise, tank.depth + 7 - rise * 0.75)
  height = max(bottom - top, (2 * tank.half_width + 10) / aspect)
  size = vec2(height * aspect, height)
  Camera2d { top_left: vec2(0, (top + bottom) / 2) - size / 2, size }
}

pub fn nearest_in_view(at: Vec2, aspect: F32, rise: F32) -> Vec2 {
  shown = framing(aspect, rise)
  at.max(shown.top_left).min(shown.top_left + shown.size)
}

// The nearest place that's in view, and in the tank or as high over it as the rod's sample goes.
pub fn nearest_in_reach(at: Vec2, aspect: F32, rise: F32) -> Vec2 {
  x = clamp(at.x, -tank.half_width, tank.half_width)
  nearest_in_view(vec2(x, clamp(at.y, resting_top - rise, tank.depth)), aspect, rise)
}

expect nearest_in_reach(vec2(99, 99), 2, 0) == vec2(64, 76)
expect nearest_in_reach(vec2(-99, -99), 2, 0) == vec2(-64, -14)
expect nearest_in_reach(vec2(0, 99), 2, 40) == vec2(0, 53)
expect nearest_in_reach(vec2(0, -99), 2, 40) == vec2(0, -54)
expect nearest_in_reach(vec2(0, 99), 1, 40) == vec2(0, 68.5)
expect nearest_in_reach(vec2(0, 99), 0.5, 40) == vec2(0, 76)
