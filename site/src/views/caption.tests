import ../helpers { chain_of, joined }

test "advice is given only when nothing can grow" {
  expect advice(joined([:starter, :plain], []).beads) == ""
  expect advice(joined([:starter, :plain], [(0, 1)]).beads)
    == "The supply has run out. Dip the rod, or paint in more beads."
  expect advice(joined([:starter, :starter, :plain], [(0, 1)]).beads)
    == "No tip is active. Paint in a starter, or snip a chain."
}

test "a full bath isn't told to take more beads" {
  expect advice(chain_of(1500).beads)
    == "The supply has run out, and the bath is full. Dip the rod, or mix a new bath."
}
