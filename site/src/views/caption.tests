import test_tabs { open_tab }
import ../bonds { Bonds }
import ../helpers { add_molecule, chain_of, joined }

test "advice is given only when nothing can grow" {
  expect advice(joined([:starter, :plain], []).beads) == ""
  expect advice(joined([:starter, :plain], [(0, 1)]).beads)
    == "The supply has run out. Dip the rod, or paint in more beads."
  expect advice(joined([:starter, :starter, :plain], [(0, 1)]).beads)
    == "No tip is active. Paint in a starter, or snip a chain."
}

test "a full bath isn't told to take more beads" {
  expect advice(chain_of(1500).beads)
    == "The supply has run out, and the bath is full. Dip the rod, or mix a new bath."
}

test "when nothing can grow, the advice is to paint exactly if there's room" {
  (size, has_tips, has_loose) = (each(1499, 1500), each(true, false), each(true, false))
  var bonds = Bonds()
  add_molecule(edit bonds, if has_loose { size - 1 } else { size }, is_closed: not has_tips)
  if has_loose { bonds.add(:plain) }

  said = advice(bonds.beads).lower_ascii()
  expect said.is_empty() == (has_tips and has_loose)
  if not said.is_empty() { expect said.contains("paint") == (size < 1500) }
}

test "a bath that has no tips says what it needs" with test_tabs {
  tab = open_tab("/")
  tab.click("Only beads")
  expect tab.is_visible("No tip is active. Paint in a starter, or snip a chain.")
}
