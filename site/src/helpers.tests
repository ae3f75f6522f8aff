import ./bath { Bath }
import ./bonds { BeadId, Bonds, Kind }

// Beads of these kinds, after each of the touches has made a bond.
pub fn joined(kinds: [Kind], touches: [(BeadId, BeadId)]) -> Bonds {
  var all = Bonds()
  for kind in kinds { all.add(kind) }
  for (tip, other) in touches {
    _ = all.touch(tip, other) else panic("the touch made no bond")
  }

  all
}

// A starter and then a row of plain beads, with a tip at each end.
pub fn chain_of(size: Size) -> Bonds {
  joined(
    [Kind.starter] + List.filled(size - 1, Kind.plain),
    List.filled_by(size - 1, id => (id, id + 1)),
  )
}

// Any bonds that these touches can make. Most touches make none.
pub fn tangle(kinds: [Kind], touches: [(u8, u8)]) -> Bonds {
  var all = joined([Kind.starter, :starter, :brancher, :plain] + kinds, [])
  for (tip, other) in touches { _ = all.touch(tip % all.beads.size, other % all.beads.size) }
  all
}

// Adds a molecule of this size, whose first bead is a starter. Each fork holds a stopper, and the
// two ends are tips unless they've met.
pub fn add_molecule(edit bonds: Bonds, size: Size, forks: Size = 0, is_closed: Bool = false) {
  first = bonds.beads.size
  bonds.add(:starter)
  var tip = first
  for place in 1..size - forks {
    tip = attach(edit bonds, tip, if place <= forks { :brancher } else { :plain })
    if place <= forks { _ = attach(edit bonds, tip, :stopper) }
  }

  if is_closed {
    _ = bonds.touch(tip, first) else panic("the ends didn't meet")
  }
}

// Adds a ring that has a bridge of three plain beads between its first and last forks. The other
// forks hold a stopper each. Its first bead is a starter, and the last three are the bridge.
pub fn add_bridged_ring(edit bonds: Bonds, size: Size, forks: Size = 4) {
  first = bonds.beads.size
  bonds.add(:starter)
  var tip = first, piers = List<BeadId>()
  for place in 1..size - forks - 1 {
    tip = attach(edit bonds, tip, if place <= forks { :brancher } else { :plain })
    if place == 1 or place == forks {
      piers.push(tip)
    } else if place < forks {
      _ = attach(edit bonds, tip, :stopper)
    }
  }

  _ = bonds.touch(tip, first) else panic("the ends didn't meet")
  tip = piers[0]
  for _ in 0..3 { tip = attach(edit bonds, tip, :plain) }
  _ = bonds.touch(tip, piers[1]) else panic("the bridge didn't meet the ring")
}

// A chain of 1 is a single bead.
pub fn chains_of(sizes: [Size]) -> Bonds {
  var bonds = Bonds()
  for size in sizes { add_molecule(edit bonds, size) }
  bonds
}

pub fn singles_chains_and_a_loop() -> Bonds {
  var bonds = chains_of([1, 1, 1, 2, 5])
  add_molecule(edit bonds, 12, is_closed: true)
  bonds
}

fn attach(edit bonds: Bonds, tip: BeadId, kind: Kind) -> BeadId {
  added = bonds.beads.size
  bonds.add(kind)
  _ = bonds.touch(tip, added) else panic("the touch made no bond")
  added
}

pub fn run(edit bath: Bath, seconds: Int) {
  for _ in 0..seconds * 60 { bath.step() }
}
