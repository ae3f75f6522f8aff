// The wall, the bench, the hot plate and the tank of liquid that stands on it.
import gpu
import shading {
  Rgb, Vec2, abs, exp, fract, mix, noise, rgb, saturate, sin, smoothstep, step, vec2,
}
import ../tank { depth, half_width, rim_y }
import ../waves
import ./ink { Viewpoint, bump, rounded_box }

const glass_thickness: F32 = 1.3
const plate_y = depth + glass_thickness
const bench_y = plate_y + 3.6

const glint = rgb(0.45, 0.75, 0.9)
const ember = rgb(1, 0.24, 0.04)

pub data Room { time: F32, warmth: F32, wave_levels: gpu.Buffer<F32> }

pub fn Room.color_at(self, at: Vec2, viewpoint: Viewpoint) -> Rgb {
  inside = rounded_box(at, vec2(-half_width, -500), vec2(half_width, depth), 1.5)
  meniscus = exp(min(inside, 0) * 0.8) * 0.9
  below_surface = at.y - @surface_at(at.x) + meniscus

  var color = wall(at).mix(@bench(at), viewpoint.cover(bench_y - at.y))
  color = color.mix(@hot_plate(at), viewpoint.cover(plate_edge(at)))
  color = color.mix(@liquid(at, below_surface), viewpoint.cover(max(inside, -below_surface)))
  color + glint * glass(at, inside, viewpoint)
}

fn Room.surface_at(self, x: F32) -> F32 {
  column = waves.column_at(x)
  left = column.to_int_clamped(0, waves.column_count - 2)
  levels = @wave_levels.items()
  mix(levels[left], levels[left + 1], fract(column)) + sin(x * 0.2 + @time * 1.3) * 0.12
}

// Dark tiles, under a lamp that hangs over the tank.
fn wall(at: Vec2) -> Rgb {
  in_tile = ((at / 19).map(fract) - 0.5).abs()
  grout = smoothstep(0.485, 0.497, max(in_tile.x, in_tile.y))
  lamp = bump((at - vec2(0, -35)).length(), 85)
  rgb(0.004, 0.005, 0.009).mix(rgb(0.022, 0.026, 0.042), lamp) * (1 - grout * 0.3)
}

fn Room.bench(self, at: Vec2) -> Rgb {
  lit = bump(at.x, 75) * exp(-abs(at.y - bench_y) * 0.15)
  rgb(0.007, 0.007, 0.01) + (rgb(0.008, 0.022, 0.04) + ember * (@warmth * 0.04)) * lit
}

fn plate_edge(at: Vec2) -> F32 {
  rounded_box(at, vec2(-half_width - 3.5, plate_y), vec2(half_width + 3.5, bench_y + 0.4), 1)
}

fn Room.hot_plate(self, at: Vec2) -> Rgb {
  element = bump(at.y - plate_y - 1.1, 0.45) * smoothstep(half_width, half_width - 8, abs(at.x))
  rgb(0.03, 0.033, 0.042) * (1.2 - saturate((at.y - plate_y) / 4)) + ember * (element * @warmth)
}

fn Room.liquid(self, at: Vec2, below_surface: F32) -> Rgb {
  deepness = saturate(at.y / depth)
  body = rgb(0.005, 0.032, 0.06).mix(rgb(0.003, 0.007, 0.026), deepness.sqrt())
  shafts = noise(vec2(at.x / (8 + deepness * 5), @time * 0.2)).powi(2) * (1 - deepness).powi(3)
  plumes = noise(vec2(at.x * 0.13, at.y * 0.06 + @time * 0.4)) * deepness.powi(7) * @warmth
  surface = bump(below_surface, 0.3) * 0.45 + bump(below_surface, 2.2) * 0.04
  body + glint * (shafts * 0.04 + surface) + ember * (plumes * 0.09)
}

// How brightly the glass shines: its walls, their two edges, and the marks of a measure.
fn glass(at: Vec2, inside: F32, viewpoint: Viewpoint) -> F32 {
  in_wall = abs(inside - glass_thickness / 2) - glass_thickness / 2
  walls = viewpoint.cover(in_wall) * (0.04 + bump(in_wall, 0.25) * 0.2)
  front =
    viewpoint.cover(inside) * (0.002 + bump(at.y - rim_y, 0.3) * 0.14 + bump(inside, 3) * 0.012)
  mark_length = 2 + 2 * step(0.4, abs(fract(at.y / 19) - 0.5))
  marks = viewpoint.cover(abs(fract(at.y / 4.75 + 0.5) - 0.5) * 4.75 - 0.07)
    * step(half_width - mark_length, at.x) * step(inside, 0) * step(2, at.y) * 0.14
  (walls + front + marks) * viewpoint.cover(rim_y - at.y)
}
