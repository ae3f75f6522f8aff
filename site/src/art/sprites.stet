// The beads, with their arms and hands.
import gpu
import graphics { RenderPass }
import math { tau }
import shading {
  Quad, Rgb, Rgba, Vec2, cos, direction, mix, saturate, sin, smoothstep, sqrt, vec2, white,
}
import ../bath { Bath }
import ../bonds { BeadId, Kind }
import ../colors
import ../geometry { distance_to_segment }
import ../tank { bead_radius }
import ./ink { Viewpoint, bump }

// `lobes` and `lobe_depth` give each kind its own outline, so that color isn't the only clue.
data Sprite {
  at: Vec2,
  heading: Vec2,
  radius: F32,
  color: Rgb,
  lobes: F32,
  lobe_depth: F32,
  is_tip: Bool,
}

data Arm { shoulder: Vec2, hand: Vec2, thickness: F32, color: Rgb }

pub type Sprites { beads: gpu.Buffer<Sprite>, arms: gpu.Buffer<Arm> }

// The size, the number of lobes and their depth.
table outline(kind: Kind) -> (F32, F32, F32) {
  :plain    => (1, 0, 0)
  :starter  => (1.45, 5, 0.16)
  :stopper  => (1.25, 4, -0.08)
  :brancher => (1.25, 3, 0.14)
}

pub fn Sprites.new(bath: Bath, dyes: [Rgb]) -> Sprites {
  var beads = List<Sprite>(), arms = List<Arm>()

  // The loose beads go first, since they slip behind the chains.
  for are_loose in [true, false] {
    for id, dye in dyes {
      if bath.bonds.beads[id].is_loose() != are_loose { continue }
      sprite = sprite_of(bath, id, dye)
      beads.push(sprite)
      add_held_arms(edit arms, bath, id, dye)
      add_free_arms(edit arms, bath, id, sprite)
    }
  }

  Sprites { beads: gpu.Buffer.of(beads), arms: gpu.Buffer.of(arms) }
}

fn sprite_of(bath: Bath, id: BeadId, dye: Rgb) -> Sprite {
  bead = bath.bonds.beads[id]
  body = bath.bodies[id]
  (size, lobes, lobe_depth) = outline(bead.kind)
  swell = if bead.is_loose() { 0.7 } else { 1 + bump(body.rested - 0.1, 0.12) * 0.3 }
  radius = bead_radius * size * swell * smoothstep(-0.05, 0.4, body.age)
  color = colors.of_bead(bead.kind, if bead.is_tip { colors.tip } else { dye })
  Sprite {
    at: body.at,
    heading: body.heading,
    radius,
    color,
    lobes,
    lobe_depth,
    is_tip: bead.is_tip,
  }
}

// Each partner draws its own half of a bond, and their hands meet in the middle.
fn add_held_arms(edit arms: List<Arm>, bath: Bath, id: BeadId, color: Rgb) {
  shoulder = bath.bodies[id].at
  for other in bath.bonds.beads[id].partners {
    arms.push(Arm {
      shoulder,
      hand: shoulder.mix(bath.bodies[other].at, 0.5),
      thickness: 0.12,
      color,
    })
  }
}

// Free hands fan out around the heading and wave, and a tip's wave hardest.
fn add_free_arms(edit arms: List<Arm>, bath: Bath, id: BeadId, sprite: Sprite) {
  bead = bath.bonds.beads[id]
  eagerness: F32 = if bead.is_tip { 1 } else { 0 }
  for hand in 0..bead.free_hands() {
    fan = (F32(hand) - F32(bead.free_hands() - 1) / 2) * tau / F32(bead.kind.hands)
    wave = sin(bath.time * mix(2.5, 9, eagerness) + F32(id + 2 * hand)) * 0.35
    reach =
      sprite.heading.rotate(direction(fan + wave)) * (sprite.radius * mix(1.85, 2.1, eagerness))
    arms.push(Arm {
      shoulder: sprite.at,
      hand: sprite.at + reach,
      thickness: sprite.radius * 0.17,
      color: sprite.color,
    })
  }
}

pub fn Sprites.draw(self, edit pass: RenderPass, viewpoint: Viewpoint) {
  margin = viewpoint.pixel_size
  pass.draw_quads(
    @arms,
    :alpha,
    arm => Quad.stroke(arm.shoulder, arm.hand, arm.thickness * 2 + margin),
    (pixel, arm) => arm.color_at(pixel.position_2d(), viewpoint),
  )
  pass.draw_quads(
    @beads,
    :alpha,
    sprite => Quad.square(sprite.at, sprite.radius * 1.2 + margin),
    (pixel, sprite) => sprite.color_at(pixel.position_2d(), viewpoint),
  )
}

fn Arm.color_at(self, at: Vec2, viewpoint: Viewpoint) -> Rgba {
  limb = distance_to_segment(at, @shoulder, @hand) - @thickness
  mitten = (at - @hand).length() - @thickness * 1.8
  (@color * mix(0.55, 1, viewpoint.cover(mitten))).with_alpha(viewpoint.cover(min(limb, mitten)))
}

// A glossy bead, lit from the upper left.
fn Sprite.color_at(self, at: Vec2, viewpoint: Viewpoint) -> Rgba {
  offset = (at - @at) / @radius
  angle = @heading.cross(offset).atan2(@heading.dot(offset) + 0.0001)
  extent = offset.length() / (1 + cos(angle * @lobes) * @lobe_depth)
  bulge = sqrt(saturate(1 - extent * extent))
  light = 0.25 + saturate(bulge * 0.7 - offset.dot(vec2(0.3, 0.42))) * 0.9
  shine = bump((offset + vec2(0.35, 0.48)).length(), 0.2) * 0.6

  // A face would be only a smudge on a bead that's a few pixels wide.
  ink = viewpoint.cover(face(offset, @is_tip) * @radius)
    * smoothstep(9, 12, @radius / viewpoint.pixel_size)
  lit = (@color * light).mix(white, shine) * (1 - ink * 0.97)
  lit.with_alpha(viewpoint.cover((extent - 1) * @radius))
}

// Two eyes and a smile, or a hungry mouth for a tip. It's measured in the bead's radius.
fn face(at: Vec2, is_hungry: Bool) -> F32 {
  eyes = (vec2(at.x.abs(), at.y) - vec2(0.3, -0.12)).length() - 0.11
  open_mouth = (at - vec2(0, 0.32)).length() - 0.2
  smile = max((at.length() - 0.42).abs() - 0.05, 0.28 - at.y)
  min(eyes, if is_hungry { open_mouth } else { smile })
}
