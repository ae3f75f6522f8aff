// The bath brings the rules and the motion together: tips swim, and react with what they touch.
import math { tau }
import random { Rng }
import shading { Vec2, direction, smoothstep, vec2 }
import ./body { Body }
import ./bonds { BeadId, Bonds, Kind }
import ./census { Census }
import ./changes {
  carries_nothing, carries_the_same, has_only_been_cut, has_only_gained_beads, has_only_grown,
  has_cut_sparingly, has_only_stopped, keeps_carried_apart, only_tips_have_bonded,
  was_cut_in_last_half_second,
}
import ./conditions { Conditions }
import ./contacts
import ./motion { step_seconds, steps_per_second }
import ./neighbors { Neighbors }
import ./tank
import ./urges

// Any more beads than this would have no room to move.
pub const capacity = 1500

const fastest_stir: F32 = 70

const steps_per_day = 24 * 60 * 60 * steps_per_second

// The step at which each bead was last cut, if it ever was.
pub type CutSteps = Map<BeadId, Int>

// The clock goes by `steps`. `time` is in rough seconds, for whatever sways or flows. It starts
// over each day, since an F32 that grew for a week would be too large for a step to change it.
pub type Bath {
  pub readonly bonds: Bonds,
  pub readonly bodies: List<Body>,
  pub readonly census: Census,
  pub readonly steps: Int = 0,
  pub readonly time: F32 = 0,
  pub conditions: Conditions = Conditions {},
  cut_at: CutSteps = Map(),
  rng: Rng,
}
  // Every bead has a body, and the census is never out of date.
  claim @bodies.size == @bonds.beads.size <= 1500
  claim identical(@census, Census(@bonds))
  claim @census.members.size == @bonds.beads.size
  // Only a step, a snip or a stop changes a bead, and only adding beads makes more of them.
  claim every pub method except [step, snip, stop] {
    has_only_gained_beads(old @bonds.beads, @bonds.beads)
  }
  claim every pub method except [add, scatter] { @bonds.beads.size == old @bonds.beads.size }
  // Only a snip counts a bead as cut.
  claim every pub method except [snip] { identical(@cut_at, old @cut_at) }
  // Time passes only by steps.
  claim @steps >= 0
  claim every pub method except [step] { @steps == old @steps }
  // Only the rod picks beads up.
  claim every pub method except [carry] {
    if carries_nothing(old @bodies) { carries_nothing(@bodies) }
  }

pub fn Bath.new(seed: Int) -> Bath {
  claim result.steps == 0 and result.cut_at.size == 0

  Bath { bonds: Bonds(), bodies: [], census: Census(Bonds()), rng: random.new(seed) }
}

// Puts a bead in each place, or as near to it as the liquid goes, until the bath is full.
pub fn Bath.add(edit self, kind: Kind, places: [Vec2]) {
  claim @bonds.beads.size == min(old @bonds.beads.size + places.size, 1500)
  claim every id in old @bonds.beads.size..@bonds.beads.size { @bonds.beads[id].kind == kind }

  for place in places {
    if @bodies.size == capacity { break }
    @bonds.add(kind)
    @bodies.push(Body {
      at: tank.nearest_inside(place, 1),
      heading: direction(F32(@rng.float()) * tau),
    })
  }

  @census = Census(@bonds)
}

// Adds beads all over the bath.
pub fn Bath.scatter(edit self, kind: Kind, count: Size) {
  claim @bonds.beads.size == min(old @bonds.beads.size + count, 1500)
  claim every id in old @bonds.beads.size..@bonds.beads.size { @bonds.beads[id].kind == kind }

  var places = List<Vec2>()
  for _ in 0..count {
    (x, y) = @rng.float32_pair()
    places.push(vec2((2 * x - 1) * tank.half_width, y * tank.depth))
  }

  @add(kind, places)
}

// What the clock shows.
pub fn Bath.whole_seconds(self) -> Int {
  claim 60 * result <= @steps < 60 * (result + 1)

  @steps / steps_per_second
}

pub fn Bath.is_full(self) -> Bool { @bodies.size == capacity }

// Where the largest molecule comes nearest to the middle of the tank.
pub fn Bath.thickest_spot(self) -> Vec2 {
  middle = vec2(0, tank.depth / 2)
  largest = @census.largest_size()
  var places = List<Vec2>()
  for id, body in @bodies {
    if @census.molecule_of(id).size == largest { places.push(body.at) }
  }

  places.min_by(at => (at - middle).length()) else middle
}

// Of the active tips that are within `radius` of a place, the nearest.
pub fn Bath.nearest_tip(self, at: Vec2, radius: F32) -> BeadId? {
  claim (result is none)
    == not any id, bead in @bonds.beads { bead.is_tip and @distance_to(id, at) < radius }
  claim if result is some(tip) {
    tip < @bodies.size
      and @bonds.beads[tip].is_tip
      and @distance_to(tip, at) < radius
      and not any id, bead in @bonds.beads {
        bead.is_tip and @distance_to(id, at) < @distance_to(tip, at)
      }
  }

  var nearest: BeadId? = none, least = radius
  for id, bead in @bonds.beads {
    invariant every seen in 0..id {
      not (@bonds.beads[seen].is_tip and @distance_to(seen, at) < least)
    }

    invariant if nearest is some(tip) {
      tip < id
        and @bonds.beads[tip].is_tip
        and identical(least, @distance_to(tip, at))
        and least < radius
    } else {
      identical(least, radius)
    }

    distance = @distance_to(id, at)
    if bead.is_tip and distance < least { (nearest, least) = (id, distance) }
  }

  nearest
}

fn Bath.distance_to(self, id: BeadId, at: Vec2) -> F32 { (@bodies[id].at - at).length() }

// Ends a tip's growth where it is.
pub fn Bath.stop(edit self, tip: BeadId) {
  require tip < @bonds.beads.size and @bonds.beads[tip].is_tip
  claim has_only_stopped(tip, old @bonds.beads, @bonds.beads)
  claim identical(@bodies, old @bodies)

  @bonds.stop(tip)
  @census = Census(@bonds)
}

// A spoon sweeps the beads near it along, and swirls them round itself.
pub fn Bath.stir(edit self, at: Vec2, radius: F32, velocity: Vec2) {
  sweep = velocity / max(1, velocity.length() / fastest_stir)
  for edit body in @bodies {
    offset = body.at - at
    grip = smoothstep(radius * 1.4, 0, offset.length()) * 0.2
    body.velocity = body.velocity.mix(sweep + offset.perpendicular() * 3 - offset, grip)
  }
}

// Cuts each bond whose middle is under the blade. A bead that was cut in the last half second is
// spared, so that one snip makes one cut and doesn't shred the chain.
pub fn Bath.snip(edit self, is_under_blade: fn(Vec2) -> Bool) {
  claim has_only_been_cut(old @bonds.beads, @bonds.beads)
  claim has_cut_sparingly(old @bonds.beads, @bonds.beads, old @cut_at, @cut_at, @steps)

  // A bond that was under the blade is left only if one of its beads was cut in the last half
  // second, which may have been by this snip.
  claim every id, bead in @bonds.beads {
    every other in bead.partners {
      not is_under_blade(middle_of_bond(old @bodies, id, other))
        or was_cut_in_last_half_second(@cut_at, @steps, id)
        or was_cut_in_last_half_second(@cut_at, @steps, other)
    }
  }

  for id in 0..@bodies.size {
    invariant has_only_been_cut(old @bonds.beads, @bonds.beads)
    invariant has_cut_sparingly(old @bonds.beads, @bonds.beads, old @cut_at, @cut_at, @steps)
    invariant every bead, body in @bodies {
      identical(body, (old @bodies)[bead]) or was_cut_in_last_half_second(@cut_at, @steps, bead)
    }

    invariant every done in 0..id {
      every other in @bonds.beads[done].partners {
        not is_under_blade(middle_of_bond(old @bodies, done, other))
          or was_cut_in_last_half_second(@cut_at, @steps, done)
          or was_cut_in_last_half_second(@cut_at, @steps, other)
      }
    }

    found = @bonds.beads[id].partners.first_where(partner => {
      not is_spared(@cut_at, @steps, id)
        and not is_spared(@cut_at, @steps, partner)
        and is_under_blade(middle_of_bond(@bodies, id, partner))
    })

    other = found else continue
    @bonds.cut(id, other)
    @cut_at[id] = @steps
    @cut_at[other] = @steps

    // The ends spring apart, or they'd join again at once.
    gap = @bodies[other].at - @bodies[id].at
    recoil = gap * 0.3 + gap.perpendicular() * 0.6
    @bodies[id].spring_back(-recoil)
    @bodies[other].spring_back(recoil)
  }

  @census = Census(@bonds)
}

fn is_spared(cut_at: CutSteps, now: Int, id: BeadId) -> Bool {
  cut_at.get(id) is some(step) and now - step < steps_per_second / 2
}

pub fn middle_of_bond(bodies: [Body], a: BeadId, b: BeadId) -> Vec2 {
  bodies[a].at.mix(bodies[b].at, 0.5)
}

// Lets a rod pull on each bead of the molecules that are stuck to it. Those are found afresh each
// time, so a piece that's snipped off falls, and a bead that joins on is carried too.
pub fn Bath.carry(edit self, stuck: [BeadId], pull: fn(BeadId, edit Body)) {
  roots = Set.of(stuck.map(id => @census.members[id].root))
  for id, edit body in @bodies {
    body.is_carried = roots.has(@census.members[id].root)
    if body.is_carried { pull(id, edit body) }
  }
}

pub fn Bath.drop_all(edit self) {
  for edit body in @bodies { body.is_carried = false }
}

pub fn Bath.step(edit self) {
  claim @steps == old @steps + 1
  claim has_only_grown(old @bonds.beads, @bonds.beads)
  claim only_tips_have_bonded(old @bonds.beads, @bonds.beads)
  claim keeps_carried_apart(old @bonds.beads, @bonds.beads, @bodies)
  claim carries_the_same(old @bodies, @bodies)

  @steps += 1
  @time = if @steps % steps_per_day == 0 { 0 } else { @time + step_seconds }
  near = Neighbors(@bodies)
  for id, urge in urges.of_beads(self, near) { @bodies[id].velocity += urge * step_seconds }

  @react(contacts.find(self, near))
  motion.step(edit @bodies, @bonds.beads, near, @conditions, @time, edit @rng)
}

fn Bath.react(edit self, touches: [(BeadId, BeadId)]) {
  proved require every touch in touches { contacts.is_possible(self, touch.0, touch.1) }
  claim has_only_grown(old @bonds.beads, @bonds.beads)
  claim only_tips_have_bonded(old @bonds.beads, @bonds.beads)
  claim keeps_carried_apart(old @bonds.beads, @bonds.beads, old @bodies)
  claim carries_the_same(old @bodies, @bodies)
  claim @steps == old @steps

  if touches.is_empty() { return }
  for (tip, other) in touches {
    // When two tips want the same bead, the first gets it.
    if @bodies[tip].rested == 0 or @bodies[other].rested == 0 { continue }
    _ = @bonds.touch(tip, other)
    (@bodies[tip].rested, @bodies[other].rested) = (0, 0)
  }

  @census = Census(@bonds)
}
