// A demonstration that runs until a pupil takes over. Each lesson grows a bath and dips the rod.
import ./recipes { Recipe }
import ./world { World }

pub table Lesson | recipe: Recipe | growing_seconds: F32 {
  growing        | :long_chains   | 36
  branching      | :net           | 34
  closing        | :loops         | 24
  stopping       | :short_chains  | 12
}

// This is long enough for a dip, and for its sample to spread out again.
const dipping_seconds: F32 = 19

pub fn Lesson.seconds_left(self, world: World) -> F32 {
  @growing_seconds + dipping_seconds - world.bath.time
}

// Does whatever is due, and returns the lesson that's then under way.
pub fn Lesson.teach(self, edit world: World) -> Lesson {
  // Within a lesson, the demonstration changes no bead or bond.
  claim if result == self { identical(world.bath.bonds, old world.bath.bonds) }

  if @growing_seconds <= world.bath.time < @growing_seconds + 1 {
    world.dip(world.bath.thickest_spot())
  }

  if @seconds_left(world) > 0 { return self }

  next = Lesson.all[(Int(self) + 1) % Lesson.all.size]
  world.refill(next.recipe)
  next
}
