// Finds what each tip's hand is touching. The rules in bonds.stet decide what comes of it.
import shading { mix }
import ./bath { Bath }
import ./bonds { BeadId }
import ./neighbors { Neighbors }

// Two tips meet when they bump, but a tip can stretch a little farther for a loose bead.
const meeting_distance: F32 = 2.1
const taking_distance: F32 = 2.7

// Each pair is a tip, and the nearest bead that it touches.
pub fn find(bath: Bath, near: Neighbors) -> List<(BeadId, BeadId)> {
  claim every touch in result { is_possible(bath, touch.0, touch.1) }

  var touches = List<(BeadId, BeadId)>()
  for tip, bead in bath.bonds.beads {
    if not bead.is_tip { continue }
    touched =
      near.nearest(bath.bodies[tip].at, taking_distance, other => can_touch(bath, tip, other))
    if touched is some(other) { touches.push((tip, other)) }
  }

  touches
}

// A tip takes only what's in front of it, and has to rest between one bead and the next. What the
// rod is carrying passes in front of everything else, and so touches none of it.
fn can_touch(bath: Bath, tip: BeadId, other: BeadId) -> Bool {
  body = bath.bodies[tip]
  if body.is_carried != bath.bodies[other].is_carried { return false }
  gap = bath.bodies[other].at - body.at
  rest_seconds = mix(1.0, 0.15, bath.conditions.warmth.fraction.sqrt())
  match bath.bonds.reaction(tip, other) {
    some(:meets) => gap.length() < meeting_distance
    some(:takes) => body.rested > rest_seconds and gap.dot(body.heading) > gap.length() * 0.3
    none => false
  }
}

// The first bead is a tip, and the rod is carrying both of them or neither.
pub spec fn is_possible(bath: Bath, tip: BeadId, other: BeadId) -> Bool {
  tip < bath.bodies.size
    and other < bath.bodies.size
    and bath.bonds.beads[tip].is_tip
    and bath.bodies[tip].is_carried == bath.bodies[other].is_carried
}
