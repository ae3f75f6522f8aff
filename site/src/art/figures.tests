import ../recipes { Recipe }

test "each bead is drawn with as many arms as it has hands, whether they're held or free" {
  var bath = each(Recipe.net, :short_chains).mix(1)
  for _ in 0..120 { bath.step() }
  for id, bead in bath.bonds.beads {
    var arms = List<Arm>()
    add_held_arms(edit arms, bath, id, white)
    expect arms.size == bead.partners.size

    add_free_arms(edit arms, bath, id, figure_of(bath, id, white))
    expect arms.size == match bead.kind {
      :stopper => 1
      :plain | :starter => 2
      :brancher => 3
    }

    // No arm hides another.
    expect arms.all(arm => arms.count(other => (other.hand - arm.hand).length() < 0.01) == 1)
  }
}
