// Waves on the liquid's surface. They're only for show, and don't move the beads.
import ./body { Body }
import ./motion { step_seconds }
import ./tank

pub const column_count = 129
const highest_wave: F32 = 5

// A level is how far the surface is below where it rests.
pub type Waves { pub readonly levels: List<F32>, speeds: List<F32> }

pub fn Waves.new() -> Waves {
  Waves { levels: List.filled(column_count, 0), speeds: List.filled(column_count, 0) }
}

// The result is fractional, for a place between two columns.
pub fn column_at(x: F32) -> F32 { (x / tank.half_width + 1) / 2 * F32(column_count - 1) }

// Something is passing down through the surface at this speed, or up if that's negative.
pub fn Waves.splash(edit self, x: F32, speed: F32) {
  middle = column_at(x).round().to_int_clamped(3, column_count - 4)
  for offset in -3..=3 {
    @speeds[middle + offset] += speed * 0.004 * F32(4 - offset.abs())
  }
}

pub fn Waves.step(edit self, bodies: [Body]) {
  for body in bodies {
    if -1 < body.at.y < 0.5 { @splash(body.at.x, body.velocity.y) }
  }

  // Each column is pulled toward its neighbors, and more weakly toward its rest.
  for column, edit speed in @speeds {
    beside = @levels[max(column - 1, 0)] + @levels[min(column + 1, column_count - 1)]
    pull = (beside - 2 * @levels[column]) * 900 - @levels[column] * 8
    speed = (speed + pull * step_seconds) * 0.985
  }

  for column, edit level in @levels {
    level = (level + @speeds[column] * step_seconds).clamp(-highest_wave, highest_wave)
  }
}
