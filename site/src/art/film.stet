// The film of liquid that clings to whatever is lifted out. Each bead in the air adds a soft blot
// to a texture, and the film is wherever the blots add up to enough, so drops merge and pinch off.
import gpu
import graphics { Frame, RenderPass, Texture }
import shading {
  Camera2d, Quad, Rgb, Rgba, Vec2, Vec3, exp, mix, rgb, smoothstep, transparent, vec2, vec3, white,
}
import ../world { World }
import ./ink { Viewpoint }

// The texture covers the air above the tank.
const area = Camera2d { top_left: vec2(-70, -110), size: vec2(140, 112) }
const texels_per_unit = 4

const liquid = rgb(0.04, 0.5, 1)
const enough: F32 = 0.5

data Blot { at: Vec2, radius: F32, color: Rgb }

// A texel's alpha is how much liquid is there, and its color is scaled by that.
pub type Film { blots: Texture }

// There's no film unless something is in the air.
pub fn Film.of(world: World, edit frame: Frame) -> Film? {
  blots = bead_blots(world) + neck_blots(world)
  if blots.is_empty() { return none }
  texture = frame.render_to_texture(
    140 * texels_per_unit,
    112 * texels_per_unit,
    transparent,
    (edit pass) => {
      pass.camera = area
      pass.draw_quads(
        gpu.Buffer.of(blots),
        :sum,
        blot => Quad.square(blot.at, blot.radius),
        (pixel, blot) => {
          blot.color.opaque() * smoothstep(blot.radius, 0, (pixel.position_2d() - blot.at).length())
        },
      )
    },
  )

  Film { blots: texture }
}

fn bead_blots(world: World) -> List<Blot> {
  var blots = List<Blot>()
  for id, dye in world.dyes {
    body = world.bath.bodies[id]
    if body.at.y < (if body.is_carried { 4 } else { 0 }) {
      blots.push(Blot { at: body.at, radius: 3.8, color: dye.mix(liquid, 0.3) })
    }
  }

  blots
}

// A drop hangs from the rod by a neck, which thins as it stretches.
fn neck_blots(world: World) -> List<Blot> {
  rod = world.rod else return []
  drop = rod.hanging_drop(world.bath.census) else return []
  waist = mix(3.2, 0.8, smoothstep(6, 20, drop.y - rod.tip.y))
  List.filled_by(24, index => {
    along = F32(index) / 23
    radius = waist + (3.6 - waist) * smoothstep(0.35, 0, along) + (11 - waist) * along.powi(4)
    Blot { at: rod.tip.mix(drop, along), radius, color: liquid }
  })
}

pub fn Film.draw(self, edit pass: RenderPass, viewpoint: Viewpoint) {
  pass.draw_quads(
    gpu.Buffer.of([area]),
    :alpha,
    covered => Quad.rectangle(covered.top_left + covered.size / 2, covered.size, 0),
    (pixel, _) => @color_at(pixel.position_2d(), viewpoint),
  )
}

// Liquid counts for more near the bath, so that a fiber flares where it leaves the surface.
fn Film.amount_at(self, at: Vec2) -> Rgba {
  @blots.sample((at - area.top_left) / area.size) * (1 + 12 * exp(min(at.y, 0) * 0.6))
}

fn Film.color_at(self, at: Vec2, viewpoint: Viewpoint) -> Rgba? {
  here = @amount_at(at)
  if here.a < enough / 2 { return none }
  slope = (vec2(@amount_at(at + vec2(0.3, 0)).a, @amount_at(at + vec2(0, 0.3)).a) - here.a) / 0.3
  past_edge = (enough - here.a) / max(slope.length(), 0.01)

  // The film is shaded as a dome that's steepest at its edge.
  normal = Vec3.of(slope * (-1.6 / here.a), 1).normalize_or_zero()
  shine = max(normal.dot(vec3(-0.5, -0.45, 0.74)), 0).powi(30)
  rim = smoothstep(1.3, enough, here.a)
  color = (here.rgb() / here.a * (0.55 + rim * 0.6)).mix(white, shine * 0.8)
  opacity = min(0.4 + rim * 0.4 + shine * 0.5, 1) * smoothstep(1.5, -1, at.y)
  color.with_alpha(opacity * viewpoint.cover(past_edge))
}
