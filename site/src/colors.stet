// What the colors mean. style.css has the same ones, for the chart and the tools.
import shading { Rgb, fract, srgb }
import ./bonds { BeadId, Kind }
import ./census { Shape }

pub const loose = srgb(0x6484a3)
pub const tip = srgb(0xffc93c)

const stopper = srgb(0xff5140)
const brancher = srgb(0xf4f1e4)
const chains = (srgb(0x2fdcf5), srgb(0x3a96ff))
const loops = (srgb(0xff5fc0), srgb(0xff94a6))
const branched = (srgb(0x7fdc48), srgb(0xc8e85a))
const nets = (srgb(0x9a86ff), srgb(0xc583ff))

// Each shape has a range of colors, so that molecules which lie together can be told apart.
pub fn of_molecule(shape: Shape, root: BeadId) -> Rgb {
  (from, to) = match shape {
    :single => return loose
    :chain => chains
    :loop => loops
    :branched => branched
    :net => nets
  }

  from.mix(to, fract(F32(root) * 0.618))
}

// A plain bead takes its molecule's color, and the others keep their own.
pub table of_bead(kind: Kind, dye: Rgb) -> Rgb {
  :plain    | _ => dye
  :starter  | _ => tip
  :stopper  | _ => stopper
  :brancher | _ => brancher
}
