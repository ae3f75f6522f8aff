import ./census { Shape }
import ./chart { Chart }
import ./helpers { run_seconds }
import ./tank

// The shape that has the most beads, apart from the single ones.
fn main_shape(grown: Bath) -> Shape? {
  chart = Chart(grown.census)
  Shape.all.filter(shape => shape != :single).max_by(shape => chart.beads_of_shape(shape))
}

test "each recipe grows what it's named for, and keeps it in the tank" {
  set_time_limit(120s)
  recipe = each(Recipe.all)
  var grown = recipe.mix(1)
  run_seconds(edit grown, 15)
  expect grown.bodies.all(body => tank.is_in_liquid(body.at))
  match recipe {
    :long_chains => expect main_shape(grown) == :chain and grown.census.largest_size() >= 50
    :short_chains => expect main_shape(grown) == :chain and grown.census.largest_size() < 40
    :loops => expect main_shape(grown) == :loop
    :net => expect main_shape(grown) == :net
    :only_beads => expect grown.census.largest_size() == 1
  }
}

test "a recipe takes a seed that's past the largest shuffle, as a long demonstration needs" {
  expect Recipe.net.mix(10_000).bodies != Recipe.net.mix(9_999).bodies
}
