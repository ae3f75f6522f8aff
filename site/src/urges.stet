// How chains move of their own accord: they coil, they wriggle, and their tips hunt.
import shading { Vec2, direction, mix, sin, smoothstep }
import ./bath { Bath }
import ./bonds { BeadId }
import ./neighbors { Neighbors }

const sight: F32 = 10

// The acceleration of each bead.
pub fn of_beads(bath: Bath, near: Neighbors) -> List<Vec2> {
  middles = middles_by_root(bath)
  List.filled_by(bath.bodies.size, id => {
    urge = coil(bath, id, middles[bath.census.members[id].root]) + wriggle(bath, id)
    if bath.bonds.beads[id].is_tip { urge + hunt(bath, id, near) } else { urge }
  })
}

fn middles_by_root(bath: Bath) -> List<Vec2> {
  var middles = List.filled(bath.bodies.size, Vec2.zero())
  for id, member in bath.census.members {
    middles[member.root] += bath.bodies[id].at / F32(bath.census.molecule_of(id).size)
  }

  middles
}

// A chain that dislikes the liquid shrinks toward its own middle. Its tips turn inward most of all,
// and that's how they find each other and close a loop.
fn coil(bath: Bath, id: BeadId, middle: Vec2) -> Vec2 {
  pull: F32 = if bath.bonds.beads[id].is_tip { 130 } else { 5 }
  (middle - bath.bodies[id].at).normalize_or_zero() * (pull * coiling_of(bath, id).powi(2))
}

// A chain of only a few beads is too stiff to coil.
fn coiling_of(bath: Bath, id: BeadId) -> F32 {
  bath.conditions.coiling.fraction * smoothstep(4, 14, F32(bath.census.molecule_of(id).size))
}

// Waves run along each chain, as they do along an eel.
fn wriggle(bath: Bath, id: BeadId) -> Vec2 {
  [a, b] = bath.bonds.beads[id].partners else return Vec2.zero()
  side = (bath.bodies[b].at - bath.bodies[a].at).perpendicular()
  wave = sin(F32(bath.census.members[id].steps) * 0.6 + bath.time * 3)
  side * (wave * 16 * bath.conditions.warmth.fraction)
}

// A tip weaves from side to side, and heads for the nearest loose bead. It shies away from other
// tips, or most would stop before they had grown. But a coiling chain is drawn to its own.
fn hunt(bath: Bath, tip: BeadId, near: Neighbors) -> Vec2 {
  body = bath.bodies[tip]
  food = near.nearest(body.at, sight, other => bath.bonds.reaction(tip, other) == :takes)
  rival = near.nearest(body.at, sight / 2, other => bath.bonds.reaction(tip, other) == :meets)

  var way = body.heading.rotate(direction(sin(bath.time * 3 + F32(tip)) * 1.2)) * 0.6
  if food is some(other) { way += (bath.bodies[other].at - body.at).normalize_or_zero() }
  if rival is some(other) {
    is_own = bath.census.members[tip].root == bath.census.members[other].root
    liking = if is_own { mix(-0.6, 2, coiling_of(bath, tip)) } else { -1.2 }
    way += (bath.bodies[other].at - body.at).normalize_or_zero() * liking
  }

  way * 70
}
