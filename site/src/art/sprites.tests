import shading { Camera2d }
import ../bath { bath_of }
import ../helpers { chain_of, joined, run_seconds }
import ../recipes { Recipe }

test "each bead is drawn with as many arms as it has hands, whether they're held or free" {
  var bath = each(Recipe.net, :short_chains).mix(1)
  for _ in 0..120 { bath.step() }
  for id, bead in bath.bonds.beads {
    var arms = List<Arm>()
    add_held_arms(edit arms, bath, id, white)
    expect arms.size == bead.partners.size

    add_free_arms(edit arms, bath, id, sprite_of(bath, id, white))
    expect arms.size == match bead.kind {
      :stopper => 1
      :plain | :starter => 2
      :brancher => 3
    }

    // No arm hides another.
    expect arms.all(arm => arms.count(other => (other.hand - arm.hand).length() < 0.01) == 1)
  }
}

// The arms that go to the GPU for the bead at this place.
fn arms_at(sprites: Sprites, at: Vec2) -> Int {
  sprites.arms.items().count(arm => arm.shoulder == at and (arm.hand - at).length() > 0.5)
}

fn sprites_of(bath: Bath) -> Sprites { Sprites(bath, List.filled(bath.bodies.size, white)) }

test "a loose bead, a loose stopper and a loose brancher are drawn with two, one and three hands" {
  places = [vec2(-30, 38), vec2(0, 38), vec2(30, 38)]
  sprites = sprites_of(bath_of(joined([:plain, :stopper, :brancher], []), places))
  expect places.map(at => arms_at(sprites, at)) == [2, 1, 3]
}

test "every hand in a growing bath is drawn" {
  var bath = each(Recipe.net, :loops, :short_chains).mix(1)
  run_seconds(edit bath, 4)
  sprites = sprites_of(bath)
  for id, bead in bath.bonds.beads {
    expect arms_at(sprites, bath.bodies[id].at) == bead.kind.hands
  }
}

// This is as close as the lens gets.
const close_up = Viewpoint {
  camera: Camera2d { top_left: vec2(0, 0), size: vec2(13, 13) },
  pixel_size: 0.04,
}

type Mouth = open | smiling

// An open mouth is inked in its middle, and a smile at its corners.
fn mouth_at(sprites: Sprites, at: Vec2) -> Mouth? {
  sprite = try sprites.beads.items().first_where(drawn => drawn.at == at)
  inked = [vec2(0, 0.22), vec2(-0.25, 0.34), vec2(0.25, 0.34)].map(spot => {
    sprite.color_at(at + spot * sprite.radius, close_up).r < sprite.color.r * 0.25
  })

  match inked {
    [true, false, false] => :open
    [false, true, true] => :smiling
    else => none
  }
}

test "a chain's tips have open mouths, and the bead between them smiles" {
  places = [vec2(-2, 38), vec2(0, 38), vec2(2, 38)]
  sprites = sprites_of(bath_of(chain_of(3), places))
  expect places.map(at => mouth_at(sprites, at)) == [:open, :smiling, :open]
}

test "in a growing bath, a bead of any kind has an open mouth exactly if it's an active tip" {
  var bath = each(Recipe.net, :loops, :short_chains).mix(1)
  run_seconds(edit bath, 4)
  sprites = sprites_of(bath)
  for id, bead in bath.bonds.beads {
    expect mouth_at(sprites, bath.bodies[id].at) == if bead.is_tip { :open } else { :smiling }
  }
}
