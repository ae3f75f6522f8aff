// A grid that finds the beads near a place without looking at all of them.
import shading { Vec2 }
import ./body { Body }
import ./bonds { BeadId }
import ./tank

// The grid covers the tank and the air above it. Anything beyond that goes in the nearest cell.
const cell_size: F32 = 2.5
const top: F32 = -100
const columns = 52
const rows = 72

// The beads in cell c are `ids[starts[c]..starts[c + 1]]`, and `places` is in the same order.
pub type Neighbors { starts: List<Size>, ids: List<BeadId>, places: List<Vec2> }

fn column_at(x: F32) -> Int {
  ((x + tank.half_width) / cell_size).to_int_clamped(0, columns - 1)
}

fn row_at(y: F32) -> Int { ((y - top) / cell_size).to_int_clamped(0, rows - 1) }

pub fn Neighbors.new(bodies: [Body]) -> Neighbors {
  cells = bodies.map(body => row_at(body.at.y) * columns + column_at(body.at.x))

  // Each entry first becomes where its cell ends, and then counts down as the cell is filled.
  var starts: List<Size> = List.filled(columns * rows + 1, 0)
  for cell in cells { starts[cell] += 1 }
  for cell in 1..starts.size { starts[cell] += starts[cell - 1] }

  var ids: List<BeadId> = List.filled(bodies.size, 0)
  var places = List.filled(bodies.size, Vec2.zero())
  for id, cell in cells {
    starts[cell] -= 1
    ids[starts[cell]] = id
    places[starts[cell]] = bodies[id].at
  }

  Neighbors { starts, ids, places }
}

// Visits each bead that was within `radius` of the place when the grid was made, and says where.
pub fn Neighbors.visit_near(self, at: Vec2, radius: F32, visit: fn(BeadId, Vec2)) {
  (left, right) = (column_at(at.x - radius), column_at(at.x + radius))
  for row in row_at(at.y - radius)..=row_at(at.y + radius) {
    for entry in @starts[row * columns + left]..@starts[row * columns + right + 1] {
      if (@places[entry] - at).length_squared() <= radius * radius {
        visit(@ids[entry], @places[entry])
      }
    }
  }
}

pub fn Neighbors.nearest(self, at: Vec2, radius: F32, is_wanted: fn(BeadId) -> Bool) -> BeadId? {
  var best: BeadId? = none, best_distance = radius
  @visit_near(at, radius, (id, place) => {
    distance = (place - at).length()
    if distance < best_distance and is_wanted(id) { (best, best_distance) = (id, distance) }
  })

  best
}
