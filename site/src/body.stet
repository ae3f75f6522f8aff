// A bead as a thing in the tank. What it's bonded to is in bonds.stet.
import shading { Vec2 }

// `heading` is a unit vector toward the bead's free hands, and `age` is in seconds.
pub data Body { at: Vec2, velocity: Vec2 = Vec2.zero(), heading: Vec2, age: F32 = 0 }
