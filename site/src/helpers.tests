// Molecules, baths and results that several files of tests use.
import shading { vec2 }
import ./bath { Bath, bath_of }
import ./bonds { BeadId, Bonds, Kind }
import ./census { Census, Molecule }
import ./result_table { ResultTable }
import ./settings { Setting, Settings, first_settings }
import ./tools { Stroke }
import ./trial { Outcome, Trial }
import ./world { World }

// Beads of these kinds, after each of the touches has made a bond.
pub fn joined(kinds: [Kind], touches: [(BeadId, BeadId)]) -> Bonds {
  var all = Bonds()
  for kind in kinds { all.add(kind) }
  for (tip, other) in touches {
    _ = all.touch(tip, other) else panic("the touch made no bond")
  }

  all
}

// A starter and then a row of plain beads, with a tip at each end.
pub fn chain_of(size: Size) -> Bonds {
  joined(
    [Kind.starter] + List.filled(size - 1, Kind.plain),
    List.filled_by(size - 1, id => (id, id + 1)),
  )
}

// Any bonds that these touches can make. Most touches make none.
pub fn tangle(kinds: [Kind], touches: [(u8, u8)]) -> Bonds {
  var all = joined([Kind.starter, :starter, :brancher, :plain] + kinds, [])
  for (tip, other) in touches { _ = all.touch(tip % all.beads.size, other % all.beads.size) }
  all
}

// Adds a molecule of this size, whose first bead is a starter. Each fork holds a stopper, and the
// two ends are tips unless they've met.
pub fn add_molecule(edit bonds: Bonds, size: Size, forks: Size = 0, is_closed: Bool = false) {
  first = bonds.beads.size
  bonds.add(:starter)
  var tip = first
  for place in 1..size - forks {
    tip = attach(edit bonds, tip, if place <= forks { :brancher } else { :plain })
    if place <= forks { _ = attach(edit bonds, tip, :stopper) }
  }

  if is_closed {
    _ = bonds.touch(tip, first) else panic("the ends didn't meet")
  }
}

// Adds a loop that has a bridge of three plain beads between its first and last forks. The other
// forks hold a stopper each. Its first bead is a starter, and the last three are the bridge.
pub fn add_bridged_loop(edit bonds: Bonds, size: Size, forks: Size = 4) {
  first = bonds.beads.size
  bonds.add(:starter)
  var tip = first, piers = List<BeadId>()
  for place in 1..size - forks - 1 {
    tip = attach(edit bonds, tip, if place <= forks { :brancher } else { :plain })
    if place == 1 or place == forks {
      piers.push(tip)
    } else if place < forks {
      _ = attach(edit bonds, tip, :stopper)
    }
  }

  _ = bonds.touch(tip, first) else panic("the ends didn't meet")
  tip = piers[0]
  for _ in 0..3 { tip = attach(edit bonds, tip, :plain) }
  _ = bonds.touch(tip, piers[1]) else panic("the bridge didn't meet the loop")
}

// A chain of 1 is a single bead.
pub fn chains_of(sizes: [Size]) -> Bonds {
  var bonds = Bonds()
  for size in sizes { add_molecule(edit bonds, size) }
  bonds
}

pub fn singles_chains_and_a_loop() -> Bonds {
  var bonds = chains_of([1, 1, 1, 2, 5])
  add_molecule(edit bonds, 12, is_closed: true)
  bonds
}

fn attach(edit bonds: Bonds, tip: BeadId, kind: Kind) -> BeadId {
  added = bonds.beads.size
  bonds.add(kind)
  _ = bonds.touch(tip, added) else panic("the touch made no bond")
  added
}

pub fn molecules_and_singles(census: Census) -> List<Molecule> {
  census.by_root.filter(molecule => molecule.size > 0)
}

pub fn run_seconds(edit bath: Bath, seconds: Int) {
  for _ in 0..seconds * 60 { bath.step() }
}

pub fn straight_chain(size: Size) -> Bath {
  bath_of(chain_of(size), List.filled_by(size, id => vec2(F32(id) * 2.1 - 20, 38)))
}

// A straight chain of 12, whose last bead has just been tapped.
pub fn chain_with_one_end_stopped() -> Bath {
  var bath = straight_chain(12)
  _ = Stroke.begin(:stoppers, bath.bodies[11].at + vec2(1, 1), edit bath)
  bath
}

// The tips that are at a chain's end.
pub fn growing_ends(world: World) -> List<BeadId> {
  var ends = List<BeadId>()
  for id, bead in world.bath.bonds.beads {
    if bead.is_tip and bead.partners.size == 1 { ends.push(id) }
  }

  ends
}

// The highest of those that the rod is carrying.
pub fn carried_end(world: World) -> BeadId {
  carried = growing_ends(world).filter(id => world.bath.bodies[id].is_carried)
  carried.min_by(id => world.bath.bodies[id].at.y) else panic("the rod has no tip")
}

pub fn world_in_trial(settings: Settings) -> World {
  var world = World(:long_chains)
  world.start_trial(settings)
  world
}

pub fn run_to_result(edit world: World) -> Outcome {
  while world.trial is not none {
    if world.step() is some(outcome) { return outcome }
  }

  panic("there was no result")
}

pub fn outcome_of(settings: Settings) -> Outcome {
  var world = world_in_trial(settings)
  run_to_result(edit world)
}

// A result of the first settings, but with each of these one higher.
pub fn outcome_with(raised: [Setting], is_disturbed: Bool = false) -> Outcome {
  typed = Setting.all.map(setting => "{first_settings.get(setting) + Int(raised.has(setting))}")
  Outcome(Trial { settings: Settings.read(typed), is_disturbed }, Census(chains_of([2])))
}

// Trial n had n starters, and ended with a chain of n + 1 among 100 beads.
pub fn table_of(trials: Size) -> ResultTable {
  var results = ResultTable()
  for n in 1..=trials {
    settings = Settings { ..first_settings, plain: 100 - n, starters: n }
    bonds = chains_of([n + 1] + List.filled(99 - n, 1))
    results.add(Outcome(Trial { settings }, Census(bonds)))
  }

  results
}
