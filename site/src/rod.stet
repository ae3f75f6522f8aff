// A glass rod that dips into the bath, holds up what sticks to it, and lets that fall back.
import shading { Vec2, exp, mix, sin, smoothstep, sqrt, vec2 }
import ./bath { Bath }
import ./body { Body }
import ./bonds { BeadId }
import ./census { Census }
import ./geometry { distance_to_segment }
import ./motion { gravity, step_seconds }
import ./sample { Material, Sample, comes_out }
import ./tank

// When each part of a dip begins, in seconds.
const gathers_at: F32 = 1.1
const lifts_at: F32 = 2.4
const shows_at: F32 = 6.5
const lets_go_at: F32 = 11
const gone_at: F32 = 13.5

const out_of_sight: F32 = -130
const wet_length: F32 = 16
pub const reach: F32 = 8

// `stuck` has one bead of each molecule on the rod, and is none until the rod has reached `spot`.
// `height` is how far it means to lift them.
pub type Rod {
  pub readonly tip: Vec2,
  pub readonly stuck: List<BeadId>? = none,
  spot: Vec2,
  height: F32 = 0,
  age: F32 = 0,
}

pub fn Rod.new(toward: Vec2) -> Rod {
  spot = tank.nearest_inside(toward, 9)
  Rod { tip: vec2(spot.x, out_of_sight), spot }
}

pub fn Rod.is_showing(self) -> Bool { shows_at <= @age < lets_go_at }

pub fn Rod.has_let_go(self) -> Bool { @age >= lets_go_at }

pub fn Rod.is_gone(self) -> Bool { @age >= gone_at }

// What's on the rod goes on growing, and can be snipped, so it's judged afresh each time.
pub fn Rod.sample(self, census: Census) -> Sample? { Sample(census, try @stuck) }

// The middle of the drop, if one is hanging from the rod.
pub fn Rod.hanging_drop(self, census: Census) -> Vec2? {
  sample = try @sample(census)
  if sample.material == :drip and not @has_let_go() { @ball_center(sample) } else { none }
}

pub fn Rod.step(edit self, edit bath: Bath) {
  claim identical(bath.bonds, old bath.bonds)

  // It samples the bath once, and after that keeps those of its molecules that still make a sample.
  claim if old @stuck is some(before) {
    @stuck == Sample(old bath.census, before).stuck
  } else if @stuck is some(taken) {
    taken == Sample(old bath.census, (old self).touched(old bath.bodies)).stuck
  }

  // On its way down it leaves the bath alone.
  claim if @stuck is none { identical(bath, old bath) }

  // Until it lets go, it carries the whole of each molecule that's stuck to it, and nothing else.
  claim if @stuck is some(held) {
    every id, body in bath.bodies {
      body.is_carried == (not @has_let_go() and comes_out(bath.census, held, id))
    }
  }

  @age += step_seconds
  if @age >= gathers_at and @stuck is none { @stuck = @touched(bath.bodies) }
  sample = @sample(bath.census) else {
    @tip = @lowered()
    return
  }

  // The height is eased, so that the rod doesn't leap when its sample changes.
  @stuck = sample.stuck
  @height = mix(@height, lift_height(sample), 0.03)
  velocity = (@place(sample) - @tip) / step_seconds
  @tip = @place(sample)
  if @has_let_go() {
    bath.drop_all()
    return
  }

  bath.carry(sample.stuck, (id, edit body) => {
    @pull(edit body, sample, velocity)
    if sample.material != :drip and sample.stuck.has(id) {
      body.velocity = (@tip - body.at) * mix(3, 50, @grip())
    }
  })
}

// The rod's hold tightens from 0 to 1 as it gathers and begins to lift.
fn Rod.grip(self) -> F32 { smoothstep(gathers_at, lifts_at + 3, @age) }

// The beads along the wet end of the rod, starting with those nearest to its tip.
fn Rod.touched(self, bodies: [Body]) -> List<BeadId> {
  var found = List<BeadId>()
  for id, body in bodies {
    if distance_to_segment(body.at, @spot, @spot - vec2(0, wet_length)) < reach { found.push(id) }
  }

  found.sorted_by(id => (bodies[id].at - @spot).length())
}

fn Rod.lowered(self) -> Vec2 {
  vec2(@spot.x, mix(out_of_sight, @spot.y, smoothstep(-gathers_at, gathers_at, @age)))
}

// Once it's down, the tip circles as it gathers, rises over the middle of the tank, and leaves.
fn Rod.place(self, sample: Sample) -> Vec2 {
  circling = vec2(sin((@age - gathers_at) * 7) * 2 * smoothstep(lifts_at + 1, lifts_at, @age), 0)
  raised = vec2(@spot.x * 0.4, -@height + @shake(sample.material))
  held = (@lowered() + circling).mix(raised, smoothstep(lifts_at, shows_at, @age))
  vec2(held.x, mix(held.y, out_of_sight, smoothstep(lets_go_at + 0.6, gone_at, @age)))
}

// Longer chains spin a longer fiber, and a lump has to clear the liquid.
fn lift_height(sample: Sample) -> F32 {
  match sample.material {
    :drip => 42
    :fiber => min(24 + F32(sample.largest.size) * 0.3, 64)
    :lump => 2 * ball_radius(sample) + 14
  }
}

fn ball_radius(sample: Sample) -> F32 {
  if sample.material == :drip { 3 } else { sqrt(F32(sample.largest.size)) }
}

// A lump gets a few shakes, to show how it bounces.
fn Rod.shake(self, material: Material) -> F32 {
  since = max(@age - shows_at, 0)
  if material == :lump { sin(since * 5.5) * since * exp(-since) * 9 } else { 0 }
}

// The middle of a drop or a lump. A drop sags until it falls.
fn Rod.ball_center(self, sample: Sample) -> Vec2 {
  sag = if sample.material == :drip {
    smoothstep(gathers_at, lets_go_at + 1, @age) * 16
  } else {
    -2
  }

  @tip + vec2(0, ball_radius(sample) + sag)
}

// The film of liquid on a sample bears its weight and shapes it.
fn Rod.pull(self, edit body: Body, sample: Sample, rod_velocity: Vec2) {
  if body.at.y < 0 { body.velocity.y -= gravity * step_seconds }
  match sample.material {
    :fiber => @spin(edit body, rod_velocity)
    :drip | :lump => @ball_up(edit body, sample, rod_velocity)
  }
}

// As a chain leaves the liquid, it's squeezed toward the line below the rod, and drawn taut.
fn Rod.spin(self, edit body: Body, rod_velocity: Vec2) {
  wanted = rod_velocity + vec2((@tip.x - body.at.x) * 5, 12)
  body.velocity = body.velocity.mix(wanted, smoothstep(8, -6, body.at.y) * 0.12)
}

fn Rod.ball_up(self, edit body: Body, sample: Sample, rod_velocity: Vec2) {
  // The liquid drags on a bead, so one that's still in it has to be pulled harder to keep up.
  haul = rod_velocity * (if body.at.y < 0 { 1 } else { 1.5 })
  gap = @ball_center(sample) - body.at
  outside = max(gap.length() - ball_radius(sample), 0)
  inward = gap * ((6 + min(outside * 5, 40)) / max(gap.length(), ball_radius(sample)))
  wobble = vec2(gap.x, -gap.y) * (@shake(sample.material) * 0.3)
  body.velocity = body.velocity.mix(haul + inward + wobble, mix(0.01, 0.1, @grip()))
}
