// Geometry that both the world and its shaders use.
import shading { Vec2, saturate, vec2 }

pub fn distance_to_segment(at: Vec2, from: Vec2, to: Vec2) -> F32 {
  span = to - from
  along = saturate((at - from).dot(span) / max(span.length_squared(), 0.0001))
  (at - from - span * along).length()
}

expect distance_to_segment(vec2(2, 3), vec2(0, 0), vec2(4, 0)) == 3
expect distance_to_segment(vec2(8, 3), vec2(0, 0), vec2(4, 0)) == 5
expect distance_to_segment(vec2(4, 3), vec2(0, 0), vec2(0, 0)) == 5
