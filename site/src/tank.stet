// The tank's measurements, and the current in it. The origin is the middle of the liquid's surface,
// and y runs down, so anything with a negative y is in the air.
import math { pi }
import shading { Vec2, clamp, cos, sin, vec2 }

pub const half_width: F32 = 64
pub const depth: F32 = 76
pub const rim_y: F32 = -7

pub const bead_radius: F32 = 0.72
pub const bond_length: F32 = 2.1

pub fn is_in_liquid(at: Vec2) -> Bool { at.x.abs() <= half_width and 0 <= at.y <= depth }

// The nearest place that's in the liquid, and at least `margin` from its edges.
pub fn nearest_inside(at: Vec2, margin: F32) -> Vec2 {
  vec2(clamp(at.x, margin - half_width, half_width - margin), clamp(at.y, margin, depth - margin))
}

// Three patterns of convection wax and wane, so the flow never repeats.
pub fn current(at: Vec2, time: F32) -> Vec2 {
  rolls(at, 2, 1) * cos(time * 0.071)
    + rolls(at, 3, 2) * sin(time * 0.113) * 0.7
    + rolls(at, 5, 3) * sin(time * 0.19 + 1) * 0.45
}

// A grid of whirls. None flows through a wall, or heaps the beads up anywhere.
fn rolls(at: Vec2, columns: F32, rows: F32) -> Vec2 {
  frequency = vec2(columns / (2 * half_width), rows / depth) * pi
  phase = vec2(at.x + half_width, at.y) * frequency
  vec2(sin(phase.x) * cos(phase.y) * frequency.y, -cos(phase.x) * sin(phase.y) * frequency.x)
    / frequency.length()
}
