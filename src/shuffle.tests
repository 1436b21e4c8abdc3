import random
import ./camera { Color, Delays }
import ./rig

// The plain version. It goes through the picture's pixels, and looks for each one's sample.
fn plain_split(samples: [u8], routes: [Route], zone_width: Int) -> List<u8> {
  var planes = List<u8>()
  for color in Color.all {
    for zone in 0..routes.size / 3 {
      output = routes.find_where(route => route.color == color and route.zone == zone)
        else panic("every zone has an output")
      read = List.filled_by(zone_width, clock => samples[clock * routes.size + output])
      planes.append(if routes[output].direction is :forward { read } else { read.reversed() })
    }
  }

  planes
}

fn matches_plain(zones: Int, zone_width: Int, seed: Int) -> Bool {
  routes = rig.any_camera(zones, zone_width, Delays { red: 0, green: 0, blue: 0 }, seed).outputs
  var rng = random.new(seed)
  samples = rng.bytes(routes.size * zone_width)
  var planes = rng.bytes(samples.size)
  split(samples, routes, zone_width, edit planes)
  planes == plain_split(samples, routes, zone_width)
}

test "a line, worked by hand" {
  routes = [
    Route { color: :blue, zone: 0, direction: :backward },
    Route { color: :red, zone: 0, direction: :forward },
    Route { color: :green, zone: 0, direction: :backward },
  ]

  var planes = [u8(0); 6]
  split([31, 10, 21, 30, 11, 20], routes, 2, edit planes)
  expect planes == [10, 11, 20, 21, 30, 31]
}

test "split matches the plain version" (zones: u8, zone_width: u8, seed: Int) {
  expect matches_plain(1 + zones % 18, 1 + zone_width % 130, seed)
}

// These have fewer outputs than a tile, a few more, and an exact multiple.
test "split matches the plain version at every width around a tile's edges" {
  zones = each(1, 2, 3, 5, 6, 16)
  for zone_width in 1..=72 { expect matches_plain(zones, zone_width, zone_width) }
}

test "pixels, worked by hand" {
  var pixels = [u8(0); 8]
  weave([1, 2], [3, 4], [5, 6], 255, edit pixels)
  expect pixels == [1, 3, 5, 255, 2, 4, 6, 255]
}
