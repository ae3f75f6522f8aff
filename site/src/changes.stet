// What may happen to the beads from one moment to a later one. These words are only for claims.
import ./bath { CutSteps }
import ./body { Body }
import ./bonds { Bead, BeadId }

// Every bead is just as it was, and any new one holds no hands.
pub spec fn has_only_gained_beads(before: [Bead], after: [Bead]) -> Bool {
  after.size >= before.size and every id, bead in after {
    if id < before.size { identical(bead, before[id]) } else { is_fresh(bead) }
  }
}

spec fn is_fresh(bead: Bead) -> Bool {
  bead.partners.size == 0 and bead.is_tip == (bead.kind == :starter)
}

// No bead has vanished or changed its kind.
pub spec fn keeps_beads(before: [Bead], after: [Bead]) -> Bool {
  after.size >= before.size and every id, bead in before { after[id].kind == bead.kind }
}

// No bead has lost a bond. One that had stopped growing is as it was, and so is one that gained
// none.
pub spec fn has_only_grown(before: [Bead], after: [Bead]) -> Bool {
  keeps_beads(before, after) and every id, bead in before {
    (every other in bead.partners { after[id].partners.has(other) })
      and after[id].partners.size >= bead.partners.size
      and (identical(after[id], bead)
        or ((bead.is_tip or bead.partners.size == 0)
          and after[id].partners.size > bead.partners.size))
  }
}

// No bead has appeared or gained a bond. One that has lost a bond is a tip, unless that left it
// alone and it isn't a starter. The rest are as they were.
pub spec fn has_only_been_cut(before: [Bead], after: [Bead]) -> Bool {
  after.size == before.size and keeps_beads(before, after) and every id, bead in after {
    (every other in bead.partners { before[id].partners.has(other) })
      and (identical(bead, before[id])
        or (bead.partners.size < before[id].partners.size
          and bead.is_tip == (bead.partners.size > 0 or bead.kind == :starter)))
  }
}

// One tip has stopped growing and kept its bonds, and every other bead is as it was. It's now a
// stopper, unless it holds more hands than a stopper has.
pub spec fn has_only_stopped(tip: BeadId, before: [Bead], after: [Bead]) -> Bool {
  after.size == before.size and tip < before.size and every id, bead in before {
    if id == tip {
      bead.is_tip
        and not after[id].is_tip
        and after[id].partners == bead.partners
        and after[id].kind == if bead.partners.size <= 1 { :stopper } else { bead.kind }
    } else {
      identical(after[id], bead)
    }
  }
}

// No chain has been shredded: a bead has lost at most one bond, and none if it had been cut in the
// last half second. Those that lost one are noted as cut now, and no others are.
pub spec fn has_cut_sparingly(
  before: [Bead],
  after: [Bead],
  cut_before: CutSteps,
  cut_after: CutSteps,
  now: Int,
) -> Bool {
  after.size == before.size and every id, bead in before {
    if identical(after[id], bead) {
      cut_after.get(id) == cut_before.get(id)
    } else {
      cut_after.get(id) == now
        and not was_cut_in_last_half_second(cut_before, now, id)
        and every a in bead.partners {
          every b in bead.partners {
            a == b or after[id].partners.has(a) or after[id].partners.has(b)
          }
        }
    }
  }
}

pub spec fn was_cut_in_last_half_second(cut_at: CutSteps, now: Int, id: BeadId) -> Bool {
  cut_at.get(id) is some(step) and now < step + 30
}

// Each new bond was made by a tip, and if it joins two tips, then both have stopped.
pub spec fn only_tips_have_bonded(before: [Bead], after: [Bead]) -> Bool {
  every id, bead in after {
    every other in bead.partners {
      if not were_bonded(before, id, other) {
        (was_tip(before, after, id) or was_tip(before, after, other))
          and not (was_tip(before, after, id) and was_tip(before, after, other) and bead.is_tip)
      }
    }
  }
}

// No new bond joins a bead that the rod is carrying to one that it isn't.
pub spec fn keeps_carried_apart(before: [Bead], after: [Bead], bodies: [Body]) -> Bool {
  bodies.size == after.size and every id, bead in after {
    every other in bead.partners {
      were_bonded(before, id, other)
        or (other < bodies.size and bodies[id].is_carried == bodies[other].is_carried)
    }
  }
}

pub spec fn carries_the_same(before: [Body], after: [Body]) -> Bool {
  after.size == before.size and every id, body in before { after[id].is_carried == body.is_carried }
}

pub spec fn carries_nothing(bodies: [Body]) -> Bool {
  every body in bodies { not body.is_carried }
}

spec fn were_bonded(before: [Bead], id: BeadId, other: BeadId) -> Bool {
  id < before.size and before[id].partners.has(other)
}

// A starter that has been added since counts as a tip.
spec fn was_tip(before: [Bead], after: [Bead], id: BeadId) -> Bool {
  if id < before.size { before[id].is_tip } else { id < after.size and after[id].kind == :starter }
}
