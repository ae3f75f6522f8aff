import ./bonds { BeadId, Bonds, Kind }

// Beads of these kinds, after each of the touches has made a bond.
pub fn joined(kinds: [Kind], touches: [(BeadId, BeadId)]) -> Bonds {
  var all = Bonds()
  for kind in kinds { all.add(kind) }
  for (tip, other) in touches {
    _ = all.touch(tip, other) else panic("the touch made no bond")
  }

  all
}
