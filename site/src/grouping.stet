// Finds which beads are joined into one molecule, by following their bonds.
import ./bonds { BeadId, Bonds }

// A molecule is known by one of its beads, the root. `steps` is the length of a path of bonds from
// there to this bead.
pub data Membership { root: BeadId, steps: Int }

// The claims say between them that two beads have the same root exactly when bonds connect them.
pub fn memberships(bonds: Bonds) -> List<Membership> {
  claim result.size == bonds.beads.size
  claim every member in result { member.root < result.size and member.steps >= 0 }

  // No molecule is split: partners have the same root.
  claim every id, bead in bonds.beads {
    every other in bead.partners { result[other].root == result[id].root }
  }

  // No two molecules are merged: each bead is its root, or has a partner that's nearer to it.
  claim every id, bead in bonds.beads {
    result[id].root == id or any other in bead.partners { result[other].steps < result[id].steps }
  }

  var found = List.filled(bonds.beads.size, Membership { root: 0, steps: -1 })
  for root in 0..found.size {
    if not found[root].is_known() { spread(bonds, edit found, root) }
  }

  found
}

fn Membership.is_known(self) -> Bool { @steps >= 0 }

// Gives this root to every bead that it's connected to.
fn spread(bonds: Bonds, edit found: List<Membership>, root: BeadId) {
  proved require leads_to_roots(bonds, found, root)
  proved require root < found.size and not found[root].is_known()
  proved require every id in 0..found.size { is_followed(bonds, found, id) }
  claim leads_to_roots(bonds, found, root + 1) and found[root].is_known()
  claim every id in 0..found.size { is_followed(bonds, found, id) }
  claim every id, member in old found {
    if member.is_known() { found[id].is_known() }
  }

  found[root] = Membership { root, steps: 0 }
  var waiting: List<BeadId> = [root]
  while waiting.pop() is some(next) {
    // Only a waiting bead can have a bond that's still to follow, so none has by the end.
    invariant every id in 0..found.size { waiting.has(id) or is_followed(bonds, found, id) }

    partners = bonds.beads[next].partners
    for done, other in partners {
      invariant leads_to_roots(bonds, found, root + 1) and found[root].is_known()

      invariant every id in waiting {
        id < found.size and found[id].is_known() and found[id].root == root
      }

      invariant found[next].is_known() and found[next].root == root
      invariant every id in partners[..done] { found[id].is_known() and found[id].root == root }
      invariant every id in 0..found.size {
        id == next or waiting.has(id) or is_followed(bonds, found, id)
      }

      if found[other].is_known() { continue }
      found[other] = Membership { root, steps: found[next].steps + 1 }
      waiting.push(other)
    }
  }
}

// Each bead that's known so far has a path of known beads to its root, which is below `root_limit`.
spec fn leads_to_roots(bonds: Bonds, found: [Membership], root_limit: Int) -> Bool {
  found.size == bonds.beads.size and every id, member in found {
    if member.is_known() {
      member.root < root_limit
        and (member.root == id
          or any other in bonds.beads[id].partners { 0 <= found[other].steps < member.steps })
    }
  }
}

// If this bead is known, then all of its bonds have been followed.
spec fn is_followed(bonds: Bonds, found: [Membership], id: Int) -> Bool {
  require 0 <= id < found.size and found.size == bonds.beads.size

  not found[id].is_known() or every other in bonds.beads[id].partners {
    found[other].is_known() and found[other].root == found[id].root
  }
}
