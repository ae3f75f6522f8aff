// Which part of the world the picture shows.
import shading { Camera2d, vec2 }
import ./tank

// The whole tank fits, whatever the picture's width over its height.
pub fn framing(aspect: F32) -> Camera2d {
  (top, bottom) = (tank.rim_y - 9, tank.depth + 7)
  height = max(bottom - top, (2 * tank.half_width + 10) / aspect)
  size = vec2(height * aspect, height)
  Camera2d { top_left: vec2(0, (top + bottom) / 2) - size / 2, size }
}
