// A simulated camera for the other modules' tests, written from README.md's words.
import random
import ./camera { Arrangement, Color, Delays, Direction, Route }

// Returns a camera whose outputs are in a random order, and run in random directions.
pub fn any_camera(zones: Int, zone_width: Int, delays: Delays, seed: Int) -> Arrangement {
  var rng = random.new(seed), outputs = List<Route>()
  for color in Color.all {
    for zone in 0..zones {
      outputs.push(Route { color, zone, direction: Direction.all[rng.below(2)] })
    }
  }

  rng.shuffle(edit outputs)
  Arrangement { zone_width, delays, outputs }
}
