// Who holds hands with whom. These are the rules of the chemistry, and they know nothing of where a
// bead is. Other modules can read the bonds, but can change them only by the methods here.
import ./changes { has_only_gained_beads, has_only_stopped }

pub table Kind | hands: Int {
  plain        | 2
  starter      | 2
  stopper      | 1
  brancher     | 3
}

// A bead's position in the list of beads.
pub type BeadId = Size

// A tip is a bead that's actively reaching for another.
pub data Bead { kind: Kind, partners: List<BeadId>, is_tip: Bool }

// A starter is a tip from the outset, and any other bead waits to be taken.
fn Bead.fresh(kind: Kind) -> Bead { Bead { kind, partners: [], is_tip: kind == :starter } }

pub fn Bead.free_hands(self) -> Int { @kind.hands - @partners.size }

pub fn Bead.is_loose(self) -> Bool { @partners.is_empty() and not @is_tip }

pub type Bonds { pub readonly beads: List<Bead> }
  // No bead has more bonds than it has hands.
  claim every bead in @beads { bead.partners.size <= bead.kind.hands }
  // A tip has a hand to reach with, and is never a stopper.
  claim every bead in @beads {
    if bead.is_tip {
      bead.partners.size < bead.kind.hands and bead.kind != :stopper
    }
  }
  // A bond joins two different beads, and takes a hand of each.
  claim every id, bead in @beads {
    every other in bead.partners {
      other < @beads.size and other != id and @beads[other].partners.has(id)
    }
  }
  // Two beads never share more than one bond.
  claim every bead in @beads {
    every later in 0..bead.partners.size {
      every earlier in 0..later { bead.partners[earlier] != bead.partners[later] }
    }
  }
  // Only a touch, a cut or a stop changes a bead.
  claim every pub method except [touch, cut, stop] { has_only_gained_beads(old @beads, @beads) }

pub fn Bonds.new() -> Bonds { Bonds { beads: [] } }

pub fn Bonds.add(edit self, kind: Kind) {
  claim @beads == old @beads + [Bead { kind, partners: [], is_tip: kind == :starter }]

  @beads.push(Bead.fresh(kind))
}

// A tip can take a loose bead, or meet another tip.
pub type Reaction = takes | meets

// What would happen if `tip` touched `other`.
pub fn Bonds.reaction(self, tip: BeadId, other: BeadId) -> Reaction? {
  require tip < @beads.size and other < @beads.size

  if not @beads[tip].is_tip or tip == other { return none }
  if @beads[other].is_loose() { return :takes }
  if @beads[other].is_tip and not @beads[tip].partners.has(other) { return :meets }
  none
}

// One bead's hand touches another bead. This is the only way that a bond is made.
pub fn Bonds.touch(edit self, tip: BeadId, other: BeadId) -> Reaction? {
  require tip < @beads.size and other < @beads.size
  spec reacher = (old @beads)[tip]
  spec touched = (old @beads)[other]

  // Only an active tip can take a new bead, and it always does.
  claim (result == :takes) == (reacher.is_tip and not touched.is_tip and touched.partners.size == 0)

  // The bead that's taken becomes a tip, unless it's a stopper. The one that took it goes on only
  // if it has another hand.
  claim if result == :takes {
    @beads[other].is_tip == (touched.kind != :stopper)
      and @beads[tip].is_tip == (@beads[tip].partners.size < reacher.kind.hands)
  }

  // Two tips that meet both stop growing, even if one has a hand to spare.
  claim (result == :meets)
    == (reacher.is_tip and touched.is_tip and tip != other and not reacher.partners.has(other))
  claim if result == :meets { not @beads[tip].is_tip and not @beads[other].is_tip }

  // A reaction makes exactly one bond, and nothing else changes.
  claim if result is none {
    identical(self, old self)
  } else {
    @beads[tip].partners == reacher.partners + [other]
      and @beads[other].partners == touched.partners + [tip]
  }

  claim differ_only_at(old @beads, @beads, tip, other)

  reaction = try @reaction(tip, other)
  @beads[tip].hold(other, reaction)
  @beads[other].hold(tip, reaction)
  reaction
}

fn Bead.hold(edit self, partner: BeadId, reaction: Reaction) {
  @partners.push(partner)
  @is_tip = reaction == :takes and @free_hands() > 0
}

// Breaks the bond between two beads. This is the only way that a bond is lost.
pub fn Bonds.cut(edit self, a: BeadId, b: BeadId) {
  require a < @beads.size and @beads[a].partners.has(b)
  claim @beads[a].partners == (old @beads)[a].partners.filter(other => other != b)
  claim @beads[b].partners == (old @beads)[b].partners.filter(other => other != a)
  claim differ_only_at(old @beads, @beads, a, b)

  // A cut end is a tip again, and a bead that's cut free is as it was when it was new.
  claim every end in [@beads[a], @beads[b]] {
    end.is_tip == (end.partners.size > 0 or end.kind == :starter)
  }

  @beads[a].let_go(b)
  @beads[b].let_go(a)
}

fn Bead.let_go(edit self, partner: BeadId) {
  @partners.retain(other => other != partner)
  @is_tip = not @partners.is_empty() or @kind == :starter
}

// Turns a tip into a stopper. This is the only way that a bead changes its kind. A brancher that
// holds two hands can't make do with one, so it stops growing and stays a brancher.
pub fn Bonds.stop(edit self, tip: BeadId) {
  require tip < @beads.size and @beads[tip].is_tip
  claim has_only_stopped(tip, old @beads, @beads)

  edit bead = @beads[tip]
  bead.is_tip = false
  if bead.partners.size <= Kind.stopper.hands { bead.kind = :stopper }
}

// The lists have the same kinds of bead in the same order, and all but two beads are unchanged.
spec fn differ_only_at(before: [Bead], after: [Bead], a: Int, b: Int) -> Bool {
  after.size == before.size and every id, bead in before {
    after[id].kind == bead.kind and (id == a or id == b or identical(after[id], bead))
  }
}
