// Which part of the world the picture shows.
import shading { Camera2d, vec2 }
import ./tank

// The top of the picture, when the camera is at rest.
pub const resting_top = tank.rim_y - 7

// At rest the whole tank fits, whatever the picture's width over its height. To follow a rod, the
// camera looks higher by `rise`, and draws back a little.
pub fn framing(aspect: F32, rise: F32) -> Camera2d {
  (top, bottom) = (resting_top - rise, tank.depth + 7 - rise * 0.75)
  height = max(bottom - top, (2 * tank.half_width + 10) / aspect)
  size = vec2(height * aspect, height)
  Camera2d { top_left: vec2(0, (top + bottom) / 2) - size / 2, size }
}
