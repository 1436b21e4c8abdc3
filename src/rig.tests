// A simulated camera for the other modules' tests, written from README.md's words.
import random
import ./camera { Arrangement, Color, Delays, Direction, Route }

// Returns a camera whose outputs are in a random order, and run in random directions.
pub fn any_camera(zones: Int, zone_width: Int, delays: Delays, seed: Int) -> Arrangement {
  var rng = random.new(seed), outputs = List<Route>()
  for color in Color.all {
    for zone in 0..zones {
      outputs.push(Route { color, zone, direction: Direction.all[rng.below(2)] })
    }
  }

  rng.shuffle(edit outputs)
  Arrangement { zone_width, delays, outputs }
}

// A moving tape. It returns the brightness of a color at a place along it and a column across it.
pub fn noise_tape(place: Int, column: Int, color: Color) -> u8 {
  mixed = (u32.wrap(place) *% 0x9e37_79b1) ^ (u32.wrap(3 * column + Int(color)) *% 0x85eb_ca6b)
  u8.wrap(((mixed ^ (mixed >> 15)) *% 0xc2b2_ae35) >> 24)
}

// Returns the samples that the camera sends on a line. A row with no delay sees the place `line`.
pub fn read_line(camera: Arrangement, line: Int, tape: fn(Int, Int, Color) -> u8) -> List<u8> {
  var samples = List<u8>()
  for clock in 0..camera.zone_width {
    for route in camera.outputs {
      left = route.zone * camera.zone_width
      column = match route.direction {
        :forward => left + clock
        :backward => left + camera.zone_width - 1 - clock
      }

      delay = [camera.delays.red, camera.delays.green, camera.delays.blue][Int(route.color)]
      samples.push(tape(line - delay, column, route.color))
    }
  }

  samples
}
