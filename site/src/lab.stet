// The page's state, and all the ways to change it.
import ./world { World }

pub var world = World(:long_chains, 1)

pub fn step() { @world.step() }
