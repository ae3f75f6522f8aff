// Bubbles that rise from the hot plate. They have no state, since the time says where each one is.
import gpu
import graphics { RenderPass }
import shading { Quad, Vec2, fract, random, rgb, sin, smoothstep, vec2 }
import ../tank
import ./ink { Viewpoint }

const most_bubbles: F32 = 110

data Bubble { at: Vec2, radius: F32 }

fn Bubble.new(index: Int, time: F32) -> Bubble {
  trips = time * (0.1 + random(index) * 0.12) + random(index + 500)
  risen = fract(trips)
  across = random(index + trips.to_int_clamped(0, 1_000_000) * 1000) * 2 - 1
  sway = sin(risen * 20 + F32(index)) * 0.6
  Bubble {
    at: vec2(across * (tank.half_width - 3) + sway, tank.depth * (1 - risen * risen)),
    radius: (0.25 + random(index + 900) * 0.6) * smoothstep(-0.1, 0.5, risen),
  }
}

pub fn draw(edit pass: RenderPass, time: F32, warmth: F32, viewpoint: Viewpoint) {
  count = (most_bubbles * warmth.powi(3)).to_int_clamped(0, 1000)
  pass.draw_quads(
    gpu.Buffer.of(List.filled_by(count, index => Bubble(index, time))),
    :add,
    bubble => Quad.square(bubble.at, bubble.radius + 0.5),
    (pixel, bubble) => {
      past_skin = (pixel.position_2d() - bubble.at).length() - bubble.radius
      shine = smoothstep(bubble.radius * -0.6, 0, past_skin)
      rgb(0.1, 0.2, 0.26).with_alpha(shine * viewpoint.cover(past_skin))
    },
  )
}
