// A ring that shows how far the tool in hand reaches.
import gpu
import graphics { RenderPass }
import shading { Quad, Rgb, Vec2, abs, gray }
import ../colors
import ../tools { Tool }
import ./ink { Viewpoint }

data Ring { at: Vec2, radius: F32, color: Rgb }

pub fn draw(edit pass: RenderPass, tool: Tool, at: Vec2, viewpoint: Viewpoint) {
  color = tool.paints.map(kind => colors.of_bead(kind, colors.loose)) else gray(0.8)
  pass.draw_quads(
    gpu.Buffer.of([Ring { at, radius: tool.radius, color }]),
    :alpha,
    ring => Quad.square(ring.at, ring.radius + 1),
    (pixel, ring) => {
      past_rim = (pixel.position_2d() - ring.at).length() - ring.radius
      line = viewpoint.cover(abs(past_rim) - viewpoint.pixel_size)
      ring.color.with_alpha(line * 0.5 + viewpoint.cover(past_rim) * 0.015)
    },
  )
}
