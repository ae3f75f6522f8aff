// How beads move. Each step lets them drift freely, and then nudges them until their bonds are the
// right length and they don't overlap. A bead's new velocity is whatever movement that came to.
import random { Rng }
import shading { Vec2, clamp, direction, mix, sin, smoothstep, vec2 }
import ./body { Body }
import ./bonds { Bead, BeadId }
import ./conditions { Conditions }
import ./neighbors { Neighbors }
import ./tank { bead_radius, bond_length }

pub const steps_per_second = 60
pub const step_seconds: F32 = 1 / F32(steps_per_second)
pub const gravity: F32 = 70

// How near two beads can come before they push each other away.
const elbow_room: F32 = 2
const loose_spacing: F32 = 3.6
const chain_spacing: F32 = 4.6

pub fn step(
  edit bodies: [Body],
  beads: [Bead],
  near: Neighbors,
  conditions: Conditions,
  time: F32,
  edit rng: Rng,
) {
  before = bodies.map(body => body.at)
  for id, edit body in bodies {
    drift(edit body, beads[id].is_loose(), conditions.warmth.fraction, time, edit rng)
  }

  make_room(edit bodies, beads, near)
  straighten(edit bodies, beads, mix(0.14, 0.06, conditions.coiling.fraction))
  for _ in 0..4 { tighten(edit bodies, beads) }

  for id, edit body in bodies {
    body.at = confined(body.at, before[id].y >= 0 and not body.is_carried)
    body.velocity = (body.at - before[id]) / step_seconds
    body.age += step_seconds
    body.rested += step_seconds
  }

  for id, bead in beads { bodies[id].heading = next_heading(bodies, id, bead) }
}

// In the liquid a bead is carried by the current and jostled by heat, and in the air it falls.
// Chains keep farther from the walls than loose beads do, or they'd lie flat along them.
fn drift(edit body: Body, is_loose: Bool, warmth: F32, time: F32, edit rng: Rng) {
  if body.at.y < 0 {
    body.velocity.y += gravity * step_seconds
  } else {
    (x, y) = rng.float32_pair()
    off_the_walls = (tank.nearest_inside(body.at, if is_loose { 4 } else { 6 }) - body.at) * 1.5
    flow = tank.current(body.at, time) * mix(0.3, 4.5, warmth) + off_the_walls
    body.velocity = body.velocity.mix(flow, 0.05) + (vec2(x, y) - 0.5) * mix(0.5, 5, warmth)
  }

  body.at += body.velocity * step_seconds
}

// The walls stop every bead, and the skin of the liquid stops those that are under it.
fn confined(at: Vec2, is_under_skin: Bool) -> Vec2 {
  inside = tank.nearest_inside(at, bead_radius)
  if is_under_skin { inside } else { vec2(inside.x, min(at.y, inside.y)) }
}

// A real bath is deep enough for things to pass each other, so a bead bumps only those in its own
// layer. Otherwise each chain would be a fence, which starved the tips behind it.
type Layer = loose | linked | carried

fn layer_of(body: Body, bead: Bead) -> Layer {
  if body.is_carried { :carried } else if bead.is_loose() { :loose } else { :linked }
}

// Beads in the liquid spread out gently, and all but the loose ones keep each other out firmly.
fn make_room(edit bodies: [Body], beads: [Bead], near: Neighbors) {
  layers = List.filled_by(beads.size, id => layer_of(bodies[id], beads[id]))
  for id, layer in layers {
    at = bodies[id].at
    spacing = if layer == :carried or at.y < 0 {
      elbow_room
    } else if layer == :loose {
      loose_spacing
    } else {
      chain_spacing
    }

    near.visit_near(at, spacing, (other, _) => {
      if other <= id or layers[other] != layer { return }
      nudge(edit bodies, id, other, spacing, 0.009)
      if layer != :loose and (bodies[other].at - at).length() < elbow_room {
        nudge(edit bodies, id, other, elbow_room, 0.4)
      }
    })
  }
}

// A bead moves toward the middle of its partners, and they move the other way. That spreads its
// hands evenly around it.
fn straighten(edit bodies: [Body], beads: [Bead], stiffness: F32) {
  for id, bead in beads {
    if bead.partners.size < 2 { continue }
    shift = (middle_of(bodies, bead.partners) - bodies[id].at) * (stiffness * 0.25)
    bodies[id].at += shift
    for other in bead.partners { bodies[other].at -= shift / F32(bead.partners.size) }
  }
}

fn tighten(edit bodies: [Body], beads: [Bead]) {
  for id, bead in beads {
    for other in bead.partners {
      if other > id { nudge(edit bodies, id, other, bond_length, 0.9) }
    }
  }
}

// Moves two beads part of the way to being this far apart.
fn nudge(edit bodies: [Body], a: BeadId, b: BeadId, distance: F32, strength: F32) {
  gap = bodies[b].at - bodies[a].at
  length = max(gap.length(), 0.001)
  shift = gap * ((length - distance) / length * strength / 2)
  bodies[a].at += shift
  bodies[b].at -= shift
}

fn middle_of(bodies: [Body], ids: [BeadId]) -> Vec2 {
  var sum = Vec2.zero()
  for id in ids { sum += bodies[id].at }
  sum / F32(ids.size)
}

// A bead that's alone tumbles, and any other faces away from its partners.
fn next_heading(bodies: [Body], id: BeadId, bead: Bead) -> Vec2 {
  body = bodies[id]
  turned = if bead.partners.is_empty() {
    body.heading + body.heading.perpendicular() * (sin(body.age * 0.4 + F32(id)) * 0.03)
  } else {
    body.heading + (body.at - middle_of(bodies, bead.partners)) * 0.2
  }

  turned.normalize() else body.heading
}
