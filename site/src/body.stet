// A bead as a thing in the tank. What it's bonded to is in bonds.stet.
import shading { Vec2 }

pub data Body {
  at: Vec2,
  velocity: Vec2 = Vec2.zero(),
  // A unit vector toward the bead's free hands.
  heading: Vec2,
  // Seconds since it was put in the bath.
  age: F32 = 0,
  // Seconds since it last gained or lost a bond.
  rested: F32 = 10,
  // Whether its molecule is stuck to the rod.
  is_carried: Bool = false,
}

pub fn Body.spring_back(edit self, recoil: Vec2) {
  @at += recoil
  @velocity += recoil * 30
  @rested = 0
}
