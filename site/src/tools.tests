import shading { vec2 }
import ./bath { bath_of, middle_of_bond }
import ./bonds { BeadId }
import ./chart { Chart }
import ./helpers {
  add_molecule, chain_of, chain_with_one_end_stopped, joined, molecules_and_singles, run_seconds,
  straight_chain,
}
import ./recipes { Recipe }
import ./tank

fn kinds(bath: Bath) -> List<Kind> { bath.bonds.beads.map(bead => bead.kind) }

test "a tap with each brush puts its own kind under the pointer" {
  (tool, kind, count) = each(
    (Tool.starters, Kind.starter, 1),
    (:stoppers, :stopper, 4),
    (:branchers, :brancher, 2),
    (:beads, :plain, 12),
  )
  var bath = Bath(1)
  _ = Stroke.begin(tool, vec2(20, 30), edit bath)
  expect kinds(bath) == List.filled(count, kind)
  expect bath.bodies[0].at == vec2(20, 30)
}

test "a drag leaves a trail along its way" {
  var bath = Bath(1)
  var stroke = Stroke.begin(:starters, vec2(-50, 30), edit bath)
  for x in -49..=50 { stroke.extend(vec2(F32(x), 30), edit bath) }
  expect bath.bodies.size == 13
  expect bath.bodies[12].at.x > 35 and bath.bodies.all(body => (body.at.y - 30).abs() <= 7)
}

test "paint lands in the liquid, wherever the pointer is" (x: i16, y: i16) {
  var bath = Bath(1)
  _ = Stroke.begin(:beads, vec2(F32(x), F32(y)), edit bath)
  expect bath.bodies.all(body => tank.is_in_liquid(body.at))
}

test "stirring sweeps the nearby beads along, and adds none" {
  var bath = Bath(1)
  bath.add(:plain, [vec2(0, 30), vec2(40, 30)])
  var stroke = Stroke.begin(:stir, vec2(-1, 30), edit bath)
  stroke.extend(vec2(0, 30), edit bath)
  expect bath.bodies.map(body => body.velocity.x > 5) == [true, false]
}

test "one snip parts a chain into two, which stay apart" {
  var bath = Recipe.long_chains.mix(1)
  run_seconds(edit bath, 4)
  [left, right] = copy bath.bonds.beads[0].partners else panic("the starter has a free hand")
  (far_left, far_right) = (bath.bonds.beads[left].partners[1], bath.bonds.beads[right].partners[1])
  before = molecules_and_singles(bath.census).size

  _ = Stroke.begin(:snip, bath.bodies[0].at, edit bath)
  expect molecules_and_singles(bath.census).size == before + 1
  run_seconds(edit bath, 1)
  expect bath.census.members[far_left].root != bath.census.members[far_right].root
}

test "a quick slash cuts what lay between two places of the pointer" {
  var bath = Recipe.long_chains.mix(1)
  run_seconds(edit bath, 4)
  (at, before) = (bath.bodies[0].at, bath.census.molecule_of(0).size)
  var stroke = Stroke.begin(:snip, at - vec2(0, 200), edit bath)
  stroke.extend(at + vec2(0, 200), edit bath)
  expect bath.census.molecule_of(0).size < before
}

// Two beads that have held hands for a second, and the middle of their bond.
fn bonded_pair() -> (Bath, Vec2) {
  var bath = Bath(1)
  bath.add(:starter, [vec2(0, 38), vec2(1.5, 38)])
  run_seconds(edit bath, 1)
  middle = bath.bodies[0].at.mix(bath.bodies[1].at, 0.5)
  (bath, middle)
}

test "only the scissors cut the bond that they're dragged over" {
  tool = each(Tool.all)
  (pair, middle) = bonded_pair()
  var bath = pair
  var stroke = Stroke.begin(tool, middle - vec2(0, 4), edit bath)
  for y in -3..=4 { stroke.extend(middle + vec2(0, F32(y)), edit bath) }
  expect bath.bonds.beads[0].partners.has(1) == (tool != :snip)
}

test "the scissors miss a bond whose middle is beyond their reach" {
  (distance, is_cut) = each((1.5, true), (1.7, false))
  (pair, middle) = bonded_pair()
  var bath = pair
  _ = Stroke.begin(:snip, middle + direction(F32(each(0..6))) * F32(distance), edit bath)
  expect bath.bonds.beads[0].partners.is_empty() == is_cut
}

// Each bond is listed once, with its earlier bead first.
fn bonds_in(bath: Bath) -> List<(BeadId, BeadId)> {
  var pairs = List<(BeadId, BeadId)>()
  for id, bead in bath.bonds.beads {
    for other in bead.partners {
      if id < other { pairs.push((id, other)) }
    }
  }

  pairs
}

fn bonds_under_blade(bath: Bath, at: Vec2) -> List<(BeadId, BeadId)> {
  bonds_in(bath).filter(((a, b)) => (middle_of_bond(bath.bodies, a, b) - at).length() < 1.6)
}

fn snip_only(edit bath: Bath, a: BeadId, b: BeadId) {
  middle = middle_of_bond(bath.bodies, a, b)
  expect bonds_under_blade(bath, middle) == [(a, b)]
  _ = Stroke.begin(:snip, middle, edit bath)
}

test "the scissors cut a bond that's a tenth of a second old" {
  var bath = straight_chain(6)
  bath.add(:plain, [bath.bodies[5].at + vec2(2.1, 0)])
  bath.step()
  expect bath.census.molecule_of(0).size == 7 and not bath.bonds.beads[5].is_tip
  for _ in 0..6 { bath.step() }

  snip_only(edit bath, 5, 6)
  expect bath.census.molecule_of(0).size == 6
  expect bath.bonds.beads[6].is_loose() and bath.bonds.beads[5].is_tip
}

test "the scissors spare the other bond of a bead that was cut, for half a second" {
  (steps, is_cut) = each((15, false), (29, false), (30, true))
  var bath = straight_chain(21)
  snip_only(edit bath, 9, 10)
  expect bath.census.molecule_of(0).size == 10

  for _ in 0..steps { bath.step() }
  before = bonds_in(bath)
  snip_only(edit bath, 8, 9)
  expect bonds_in(bath) == before.filter(bond => not is_cut or bond != (8, 9))
  if is_cut { return }

  // A snip that cut nothing doesn't make the wait longer.
  for _ in steps..45 { bath.step() }
  snip_only(edit bath, 8, 9)
  expect bath.census.molecule_of(0).size == 9 and bath.bonds.beads[9].is_loose()
}

// It keeps its own note of when each bead last lost a bond. A small `aim` picks a new bond.
test "in a growing bath, a bond under the blade is cut unless one of its beads just was" (
  seed: u8,
  snips: [(u8, u8); 16],
) {
  set_time_limit(120s)
  var bath = Bath(seed), last_cut = List.filled(156, -99)
  bath.scatter(:starter, 6)
  bath.scatter(:brancher, 30)
  bath.scatter(:plain, 120)
  run_seconds(edit bath, 1)
  for (delay, aim) in snips {
    for _ in 0..delay % 40 { bath.step() }
    before = bonds_in(bath).sorted_by(((a, b)) => max(bath.bodies[a].rested, bath.bodies[b].rested))
    if before.is_empty() { continue }
    aimed = before[aim % before.size]
    at = middle_of_bond(bath.bodies, aimed.0, aimed.1)
    under_blade = bonds_under_blade(bath, at)
    _ = Stroke.begin(:snip, at, edit bath)

    after = bonds_in(bath)
    for (a, b) in before.filter(bond => not after.has(bond)) {
      expect under_blade.has((a, b)) and bath.steps - max(last_cut[a], last_cut[b]) >= 30
      (last_cut[a], last_cut[b]) = (bath.steps, bath.steps)
    }

    for (a, b) in under_blade { expect bath.steps - max(last_cut[a], last_cut[b]) < 30 }
  }
}

fn tap_stoppers(edit bath: Bath, at: Vec2) { _ = Stroke.begin(:stoppers, at, edit bath) }

fn tips(bath: Bath) -> List<Int> {
  List.filled_by(bath.bodies.size, id => Int(id)).filter(id => bath.bonds.beads[id].is_tip)
}

test "a tap of the stopper brush stops one end of a chain, and the other goes on growing" {
  before = straight_chain(12)
  var bath = chain_with_one_end_stopped()
  expect tips(before) == [0, 11] and tips(bath) == [0]
  expect bath.bonds.beads[11] == Bead { kind: :stopper, partners: [10], is_tip: false }
  expect bath.bonds.beads[..11] == before.bonds.beads[..11]
  expect bath.bodies == before.bodies and bath.census == before.census

  bath.scatter(:plain, 400)
  run_seconds(edit bath, 5)
  expect bath.bonds.beads[11].partners == [10] and bath.census.molecule_of(0).size > 15
}

test "with both ends in the ring, a tap stops the nearer, and a second tap stops the other" {
  horseshoe = List.filled_by(12, id => vec2(0, 38) + direction(F32(id) * 0.45) * 4.6)
  var bath = bath_of(chain_of(12), horseshoe)
  (nearer, farther) = each((0, 11), (11, 0))
  at = horseshoe[nearer].mix(horseshoe[farther], 0.4)
  bath.add(:plain, [at])
  loose = copy bath.bonds.beads[12]

  tap_stoppers(edit bath, at)
  expect tips(bath) == [farther] and bath.bonds.beads[nearer].kind == :stopper
  tap_stoppers(edit bath, at)
  expect tips(bath).is_empty() and bath.bonds.beads[farther].kind == :stopper
  expect bath.bonds.beads[12..] == [loose]

  bath.scatter(:plain, 400)
  run_seconds(edit bath, 10)
  expect bath.census.molecule_of(0).size == 12 and bath.census.molecule_of(0).shape() == :chain
}

test "with no tip in the ring a tap paints four stoppers, and changes no bead that was there" {
  var bonds = chain_of(20)
  add_molecule(edit bonds, 12, is_closed: true)
  chain = List.filled_by(20, id => vec2(F32(id) * 2.1 - 20, 38))
  circle = List.filled_by(12, id => vec2(0, 45) + direction(F32(id) * 0.52) * 4)
  var bath = bath_of(bonds, chain + circle)
  bath.add(:plain, [vec2(0, 36), vec2(2, 35)])
  before = copy bath

  tap_stoppers(edit bath, vec2(0, 38))
  expect bath.bonds.beads[..34] == before.bonds.beads and bath.bodies[..34] == before.bodies
  expect bath.bonds.beads[34..]
    == List.filled(4, Bead { kind: :stopper, partners: [], is_tip: false })
}

test "only the stopper brush stops a tip, and only one that's inside its ring" {
  (tool, distance) = (each(Tool.all), each(F32(0), 5.9, 6.1))
  var bath = Bath(1)
  bath.add(:starter, [vec2(0, 38)])
  _ = Stroke.begin(tool, vec2(0, 38) + direction(F32(each(0..6))) * distance, edit bath)
  is_stopped = tool == :stoppers and distance < 6
  expect bath.bonds.beads[0].kind == if is_stopped { :stopper } else { :starter }
  expect bath.bodies.size == if is_stopped { 1 } else { 1 + tool.dab_size }
}

test "a lone starter becomes a loose stopper, which ends the tip that later takes it" {
  var bath = bath_of(chain_of(6), List.filled_by(6, id => vec2(F32(id) * 2.1 - 20, 38)))
  bath.add(:starter, [bath.bodies[5].at + vec2(2.5, 0)])
  tap_stoppers(edit bath, bath.bodies[6].at)
  expect kinds(bath)[6..] == [:stopper] and tips(bath) == [0, 5]
  expect bath.bonds.beads[6].is_loose() and bath.bonds.beads[6].free_hands() == 1
  expect Chart(bath.census).beads_in_bar(:one) == 1

  bath.step()
  expect bath.bonds.beads[6].partners == [5] and tips(bath) == [0]
}

test "in a full bath a tap stops a tip, and with none in the ring it does nothing" {
  var bath = straight_chain(12)
  bath.scatter(:plain, 1488)
  tap_stoppers(edit bath, bath.bodies[11].at)
  expect bath.bonds.beads[11].kind == :stopper and bath.bodies.size == 1500

  before = copy bath
  tap_stoppers(edit bath, bath.bodies[11].at)
  expect bath.bonds == before.bonds and bath.bodies == before.bodies
}

test "a brush that's held after stopping a tip paints just where it would have" {
  var stopping = Bath(1), painting = Bath(1)
  stopping.add(:starter, [vec2(0, 38)])
  var first = Stroke.begin(:stoppers, vec2(0, 38), edit stopping)
  var second = Stroke.begin(:stoppers, vec2(0, 38), edit painting)
  for _ in 0..60 {
    first.extend(vec2(0, 38), edit stopping)
    second.extend(vec2(0, 38), edit painting)
  }

  expect stopping.bodies.size == 9
  expect stopping.bodies[1..].map(body => body.at) == painting.bodies[4..].map(body => body.at)
}

test "a tip that has just been stopped can be snipped free, and its neighbor wakes" {
  var bath = chain_with_one_end_stopped()
  snip_only(edit bath, 10, 11)
  expect bath.bonds.beads[11] == Bead { kind: :stopper, partners: [], is_tip: false }
  expect bath.census.molecule_of(0).size == 11 and tips(bath) == [0, 10]
}

test "a tap on a brancher that holds two hands stops just that tip, and it stays a brancher" {
  bonds = joined([:starter, :brancher, :plain], [(0, 1), (1, 2)])
  var bath = bath_of(bonds, [vec2(-2, 38), vec2(0, 38), vec2(2, 38)])
  tap_stoppers(edit bath, vec2(0, 38))
  expect kinds(bath) == [:starter, :brancher, :plain] and tips(bath) == [0, 2]
  expect bonds_in(bath) == [(0, 1), (1, 2)]
}

test "in a growing net, each tap stops the nearest tip in the ring, or else paints" (
  seed: u8,
  taps: [(u8, i8, i8); 16],
) {
  set_time_limit(120s)
  var bath = Bath(seed)
  bath.scatter(:starter, 12)
  bath.scatter(:brancher, 50)
  bath.scatter(:plain, 90)
  for (aim, x, y) in taps {
    for _ in 0..15 { bath.step() }
    before = copy bath
    active = tips(before)
    if active.is_empty() { return }
    at = before.bodies[active[aim % active.size]].at + vec2(F32(x), F32(y)) / 20
    tap_stoppers(edit bath, at)

    stopped = active.filter(id => not bath.bonds.beads[id].is_tip)
    distances = active.map(id => (before.bodies[id].at - at).length())
    nearest = distances.sorted()[..1].filter(distance => distance < 6)
    expect stopped.map(id => (before.bodies[id].at - at).length()) == nearest
    expect bath.bodies.size == before.bodies.size + (if stopped.is_empty() { 4 } else { 0 })
    expect bonds_in(bath) == bonds_in(before)
    expect bath.bonds.beads.all(bead => bead.free_hands() >= 0)
  }
}
