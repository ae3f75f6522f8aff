// The bath brings the rules and the motion together: tips swim, and react with what they touch.
import math { tau }
import random { Rng }
import shading { Vec2, direction, mix, sin, smoothstep, vec2 }
import ./body { Body }
import ./bonds { BeadId, Bonds, Kind }
import ./census { Census }
import ./motion { Conditions, step_seconds }
import ./neighbors { Neighbors }
import ./tank

// Any more beads than this would have no room to move.
pub const capacity = 1500

// Two tips meet when they bump, but a tip can stretch a little farther for a loose bead.
const meeting_distance: F32 = 2.1
const taking_distance: F32 = 2.7
const sight: F32 = 10

const fastest_stir: F32 = 70

pub type Bath {
  pub readonly bonds: Bonds,
  pub readonly bodies: List<Body>,
  pub readonly census: Census,
  pub readonly time: F32 = 0,
  pub conditions: Conditions = Conditions {},
  rng: Rng,
}
  // Every bead has a body, and the census is never out of date.
  claim @bodies.size == @bonds.beads.size <= capacity
  claim identical(@census, Census(@bonds))

pub fn Bath.new(seed: Int) -> Bath {
  Bath { bonds: Bonds(), bodies: [], census: Census(Bonds()), rng: random.new(seed) }
}

// Puts a bead in each place, or as near to it as the liquid goes, until the bath is full.
pub fn Bath.add(edit self, kind: Kind, places: [Vec2]) {
  for place in places {
    invariant @bodies.size == @bonds.beads.size <= capacity

    if @bodies.size == capacity { break }
    @bonds.add(kind)
    @bodies.push(Body {
      at: tank.nearest_inside(place, 1),
      heading: direction(F32(@rng.float()) * tau),
    })
  }

  @census = Census(@bonds)
}

// Adds beads all over the bath.
pub fn Bath.scatter(edit self, kind: Kind, count: Size) {
  var places = List<Vec2>()
  for _ in 0..count {
    (x, y) = @rng.float32_pair()
    places.push(vec2((2 * x - 1) * tank.half_width, y * tank.depth))
  }

  @add(kind, places)
}

pub fn Bath.is_full(self) -> Bool { @bodies.size == capacity }

// Where the largest molecule comes nearest to the middle of the tank.
pub fn Bath.thickest_spot(self) -> Vec2 {
  middle = vec2(0, tank.depth / 2)
  largest = @census.largest_size()
  var places = List<Vec2>()
  for id, body in @bodies {
    if @census.molecule_of(id).size == largest { places.push(body.at) }
  }

  places.min_by(at => (at - middle).length()) else middle
}

// A spoon sweeps the beads near it along, and swirls them round itself.
pub fn Bath.stir(edit self, at: Vec2, radius: F32, velocity: Vec2) {
  sweep = velocity / max(1, velocity.length() / fastest_stir)
  for edit body in @bodies {
    offset = body.at - at
    grip = smoothstep(radius * 1.4, 0, offset.length()) * 0.2
    body.velocity = body.velocity.mix(sweep + offset.perpendicular() * 3 - offset, grip)
  }
}

// Cuts each bond whose middle is under the blade. A bead that has only just gained or lost a bond
// is spared, so that one snip makes one cut and doesn't shred the chain.
pub fn Bath.snip(edit self, is_under_blade: fn(Vec2) -> Bool) {
  for id in 0..@bodies.size {
    invariant @bodies.size == @bonds.beads.size == old @bodies.size

    found = @bonds.beads[id].partners.first_where(partner => {
      min(@bodies[id].rested, @bodies[partner].rested) > 0.5
        and is_under_blade(@bodies[id].at.mix(@bodies[partner].at, 0.5))
    })

    other = found else continue
    @bonds.cut(id, other)

    // The ends spring apart, or they'd join again at once.
    gap = @bodies[other].at - @bodies[id].at
    recoil = gap * 0.3 + gap.perpendicular() * 0.6
    @bodies[id].spring_back(-recoil)
    @bodies[other].spring_back(recoil)
  }

  @census = Census(@bonds)
}

// Lets a rod pull on each bead of the molecules that are stuck to it. Those are found afresh each
// time, so a piece that's snipped off falls, and a bead that joins on is carried too.
pub fn Bath.carry(edit self, stuck: [BeadId], pull: fn(BeadId, edit Body)) {
  roots = Set.of(stuck.map(id => @census.members[id].root))
  for id, edit body in @bodies {
    body.is_carried = roots.has(@census.members[id].root)
    if body.is_carried { pull(id, edit body) }
  }
}

pub fn Bath.drop_all(edit self) {
  for edit body in @bodies { body.is_carried = false }
}

pub fn Bath.step(edit self) {
  @time += step_seconds
  near = Neighbors(@bodies)
  @coil()
  @wriggle()
  for id in 0..@bodies.size {
    if @bonds.beads[id].is_tip { @swim(id, near) }
  }

  @react(near)
  motion.step(edit @bodies, @bonds.beads, near, @conditions, @time, edit @rng)
}

// A chain that dislikes the liquid shrinks toward its own middle. Its tips turn inward most of all,
// and that's how they find each other and close a loop.
fn Bath.coil(edit self) {
  var sums = List.filled(@bodies.size, Vec2.zero())
  for id, member in @census.members { sums[member.root] += @bodies[id].at }

  for id, member in @census.members {
    middle = sums[member.root] / F32(@census.by_root[member.root].size)
    pull: F32 = if @bonds.beads[id].is_tip { 130 } else { 5 }
    inward = (middle - @bodies[id].at).normalize_or_zero()
    @bodies[id].velocity += inward * (pull * @coiling_of(id).powi(2) * step_seconds)
  }
}

// A chain of only a few beads is too stiff to coil.
fn Bath.coiling_of(self, id: BeadId) -> F32 {
  @conditions.coiling * smoothstep(4, 14, F32(@census.molecule_of(id).size))
}

// Waves run along each chain, as they do along an eel.
fn Bath.wriggle(edit self) {
  for id, bead in @bonds.beads {
    [a, b] = bead.partners else continue
    side = (@bodies[b].at - @bodies[a].at).perpendicular()
    wave = sin(F32(@census.members[id].steps) * 0.6 + @time * 3)
    @bodies[id].velocity += side * (wave * 16 * @conditions.warmth * step_seconds)
  }
}

// A tip weaves from side to side, and heads for the nearest loose bead. It shies away from other
// tips, or most would stop before they had grown. But a coiling chain is drawn to its own.
fn Bath.swim(edit self, tip: BeadId, near: Neighbors) {
  var way = @bodies[tip].heading.rotate(direction(sin(@time * 3 + F32(tip)) * 1.2)) * 0.6
  if @nearest(tip, near, sight, other => @bonds.reaction(tip, other) == :takes) is some(loose) {
    way += @toward(tip, loose)
  }

  if @nearest(tip, near, sight / 2, other => @bonds.reaction(tip, other) == :meets) is some(rival) {
    is_own = @census.members[tip].root == @census.members[rival].root
    way += @toward(tip, rival) * (if is_own { mix(-0.6, 2, @coiling_of(tip)) } else { -1.2 })
  }

  @bodies[tip].velocity += way * (70 * step_seconds)
}

fn Bath.toward(self, from: BeadId, to: BeadId) -> Vec2 {
  (@bodies[to].at - @bodies[from].at).normalize_or_zero()
}

fn Bath.react(edit self, near: Neighbors) {
  var touches = List<(BeadId, BeadId)>()
  for id, bead in @bonds.beads {
    if not bead.is_tip { continue }
    if @nearest(id, near, taking_distance, other => @can_touch(id, other)) is some(touched) {
      touches.push((id, touched))
    }
  }

  if touches.is_empty() { return }
  for (tip, other) in touches {
    invariant @bodies.size == @bonds.beads.size <= capacity

    // When two tips want the same bead, the first gets it.
    if @bodies[tip].rested == 0 or @bodies[other].rested == 0 { continue }
    _ = @bonds.touch(tip, other)
    (@bodies[tip].rested, @bodies[other].rested) = (0, 0)
  }

  @census = Census(@bonds)
}

// A tip takes only what's in front of it, and has to rest between one bead and the next. What
// the rod is carrying passes in front of everything else, and so touches none of it.
fn Bath.can_touch(self, tip: BeadId, other: BeadId) -> Bool {
  body = @bodies[tip]
  if body.is_carried != @bodies[other].is_carried { return false }
  gap = @bodies[other].at - body.at
  match @bonds.reaction(tip, other) {
    some(:meets) => gap.length() < meeting_distance
    some(:takes) => body.rested > mix(1.0, 0.15, @conditions.warmth.sqrt())
      and gap.dot(body.heading) > gap.length() * 0.3
    none => false
  }
}

fn Bath.nearest(
  self,
  id: BeadId,
  near: Neighbors,
  radius: F32,
  is_wanted: fn(BeadId) -> Bool,
) -> BeadId? {
  at = @bodies[id].at
  var best: BeadId? = none, best_distance = radius
  near.visit_near(at, radius, other => {
    distance = (@bodies[other].at - at).length()
    if distance < best_distance and is_wanted(other) { (best, best_distance) = (other, distance) }
  })

  best
}
