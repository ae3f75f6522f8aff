// The light that chains and their tips shed into the liquid.
import gpu
import graphics { RenderPass }
import shading { Quad, Rgb, Vec2, exp, sin, smoothstep }
import ../bath { Bath }
import ../colors

data Halo { at: Vec2, radius: F32, color: Rgb }

pub type Glow { halos: gpu.Buffer<Halo> }

pub fn Glow.new(bath: Bath, dyes: [Rgb]) -> Glow {
  var halos = List<Halo>()
  for id, dye in dyes {
    bead = bath.bonds.beads[id]
    at = bath.bodies[id].at
    if bead.is_tip {
      halos.push(Halo {
        at,
        radius: 5 + sin(bath.time * 6 + F32(id)) * 0.6,
        color: colors.tip * 0.32,
      })
    } else if not bead.is_loose() {
      // A bead that has just joined hands flares for a moment.
      flare = exp(-bath.bodies[id].rested * 3)
      halos.push(Halo { at, radius: 4 + flare * 2, color: dye * (0.045 + flare * 0.15) })
    }
  }

  Glow { halos: gpu.Buffer.of(halos) }
}

pub fn Glow.draw(self, edit pass: RenderPass) {
  pass.draw_quads(
    @halos,
    :add,
    halo => Quad.square(halo.at, halo.radius),
    (pixel, halo) => {
      halo.color.with_alpha(
        smoothstep(halo.radius, 0, (pixel.position_2d() - halo.at).length()).powi(2)
      )
    },
  )
}
