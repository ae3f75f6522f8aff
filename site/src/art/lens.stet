// A magnifying glass. The scene is painted again, from closer up, and shown inside a brass rim.
import gpu
import graphics { Frame, RenderPass, Texture }
import shading { Camera2d, Quad, Rgba, Vec2, black, rgb, smoothstep, vec2, white }
import ../tools { Tool }
import ./ink { Viewpoint, bump }

const radius: F32 = 21
const rim_width: F32 = 0.9
const texture_size = 640
const brass = rgb(0.62, 0.4, 0.12)

pub type Lens { at: Vec2, close_up: Texture }

pub fn Lens.new(at: Vec2, edit frame: Frame, paint: fn(edit RenderPass, Viewpoint)) -> Lens {
  seen = 2 * Tool.lens.radius
  camera = Camera2d { top_left: at - seen / 2, size: vec2(seen, seen) }

  // On most screens the texture is shrunk, so its edges are smoothed over two of its pixels.
  closer = Viewpoint { camera, pixel_size: 2 * seen / F32(texture_size) }
  close_up = frame.render_to_texture(texture_size, texture_size, black.opaque(), (edit pass) => {
    paint(edit pass, closer)
  })

  Lens { at, close_up }
}

pub fn Lens.draw(self, edit pass: RenderPass, viewpoint: Viewpoint) {
  pass.draw_quads(
    gpu.Buffer.of([@at]),
    :alpha,
    center => Quad.square(center, radius + 5),
    (pixel, center) => @color_at(pixel.position_2d() - center, viewpoint),
  )
}

fn Lens.color_at(self, offset: Vec2, viewpoint: Viewpoint) -> Rgba {
  past_glass = offset.length() - radius
  toward_lamp = smoothstep(-1, 1, offset.dot(vec2(-0.6, -0.8)) / radius)
  gleam = bump(past_glass + 1.5, 1) * toward_lamp.powi(40) * 0.08
  glass = @close_up.sample(offset / (2 * radius) + 0.5).rgb() + white * gleam
  color = (brass * (0.2 + toward_lamp)).mix(glass, viewpoint.cover(past_glass))
  solid = viewpoint.cover(past_glass - rim_width)
  shadow = smoothstep(5, 0, past_glass) * 0.6
  (color * solid).with_alpha(max(solid, shadow))
}
