// The rod.
import gpu
import graphics { RenderPass }
import shading { Quad, Rgba, Vec2, rgb, saturate, vec2 }
import ../geometry { distance_to_segment }
import ./ink { Viewpoint, bump }

const radius: F32 = 1.7
const shaft = vec2(0, -300)

pub fn draw(edit pass: RenderPass, tip: Vec2, viewpoint: Viewpoint) {
  pass.draw_quads(
    gpu.Buffer.of([tip]),
    :alpha,
    end => Quad.stroke(end, end + shaft, radius + 1),
    (pixel, end) => color_at(pixel.position_2d() - end, viewpoint),
  )
}

// Glass is clear in the middle and bright at its edges, with a streak where it mirrors the lamp.
fn color_at(from_tip: Vec2, viewpoint: Viewpoint) -> Rgba {
  from_core = distance_to_segment(from_tip, Vec2.zero(), shaft)
  streak = bump(distance_to_segment(from_tip + vec2(0.7, 0), Vec2.zero(), shaft), 0.2)
  shine = saturate(0.12 + (from_core / radius).powi(5) * 0.55 + streak * 0.7)
  rgb(0.6, 0.85, 0.95).with_alpha(shine * viewpoint.cover(from_core - radius))
}
