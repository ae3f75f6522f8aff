test "whichever bead a chain is known by, it's blue or cyan, and a branched one is green" {
  for root in 0..1500 {
    chain = of_molecule(:chain, root)
    expect chain.b > chain.g * 1.2 and chain.g > chain.r * 4

    forked = of_molecule(:branched, root)
    expect forked.g > forked.r > forked.b
  }
}
