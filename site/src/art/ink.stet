// The shapes that the shaders are made of. A shape is given by the distance to its edge, which is
// negative inside it.
import shading { Camera2d, Vec2, exp, saturate }

// The part of the world that a picture shows, and the size of one of its pixels there.
pub data Viewpoint { camera: Camera2d, pixel_size: F32 }

// How much of a pixel a shape covers.
pub fn Viewpoint.cover(self, distance: F32) -> F32 { saturate(0.5 - distance / @pixel_size) }

pub fn rounded_box(at: Vec2, top_left: Vec2, bottom_right: Vec2, radius: F32) -> F32 {
  past = (at - (top_left + bottom_right) / 2).abs() - (bottom_right - top_left) / 2 + radius
  past.max(Vec2.zero()).length() + min(max(past.x, past.y), 0) - radius
}

// A soft bump, which is 1 at no distance and fades over about this width.
pub fn bump(distance: F32, width: F32) -> F32 { exp(-(distance * distance) / (width * width)) }
