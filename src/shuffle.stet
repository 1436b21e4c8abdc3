// The vector code that moves samples: out of the camera's order into one plane for each color, and
// out of those planes into the picture's pixels.
part proofs/shuffle

import ./camera { Route, ZoneWidth }

const tile_outputs = 16
const tile_clocks = 32

// A vector is two halves of 16 bytes, since AVX2's byte shuffles stay within a half.
type Vector = [u8; tile_clocks]
type Tile = [Vector; tile_outputs]

// The column that an output reads on a clock.
pub spec fn column_of(route: Route, clock: Int, zone_width: Int) -> Int {
  route.zone * zone_width + if route.direction is :forward { clock } else { zone_width - 1 - clock }
}

// Where that sample belongs among the planes.
pub spec fn place(route: Route, clock: Int, zones: Int, zone_width: Int) -> Int {
  Int(route.color) * (zones * zone_width) + column_of(route, clock, zone_width)
}

// No two samples share a place. There are as many places as samples, so each is there just once.
pub proof fn no_place_is_shared(
  routes: [Route],
  zone_width: ZoneWidth,
  a: Size,
  a_clock: Size,
  b: Size,
  b_clock: Size,
) {
  require routes.size <= 65_535, camera.reads_each_zone_once(routes)
  require a < routes.size, b < routes.size, a_clock < zone_width, b_clock < zone_width

  spec zones = routes.size / 3
  claim 0 <= place(routes[a], a_clock, zones, zone_width) < routes.size * zone_width
  claim (place(routes[a], a_clock, zones, zone_width)
      == place(routes[b], b_clock, zones, zone_width))
    == (a == b and a_clock == b_clock)
}

// Whether each sample is in its output's color and zone, at the column that its clock gives.
pub spec fn is_split(samples: [u8], routes: [Route], zone_width: Int, planes: [u8]) -> Bool {
  every output, route in routes {
    every clock in 0..zone_width {
      samples.get(clock * routes.size + output) is some(sample)
        and planes.get(place(route, clock, routes.size / 3, zone_width)) == sample
    }
  }
}

// Sorts a line's samples into `planes`, which gets the red row from left to right, then the green
// and then the blue. On each of `zone_width` clocks, every output in `routes` gave one sample.
pub simd fn split(samples: [u8], routes: [Route], zone_width: ZoneWidth, edit planes: [u8]) {
  require 0 < routes.size <= 65_535
  require samples.size == routes.size * zone_width, planes.size == samples.size
  proved require camera.reads_each_zone_once(routes)
  claim is_split(samples, routes, zone_width, planes)

  spec line = Sent { samples, routes, zone_width }
  prove line.has_own_zones()
  outputs = routes.size
  if outputs == 3 and zone_width >= tile_clocks { return split_three(samples, routes, edit planes) }
  width = outputs / 3 * zone_width

  // A tile always loads 16 samples of a clock. Near the end of the line that would run past it.
  overhang = (outputs.round_up(tile_outputs) - outputs).ceil_div(outputs)
  tiled_clocks = if zone_width - overhang >= tile_clocks { zone_width - overhang } else { 0 }

  for next_clock in 0..tiled_clocks by tile_clocks {
    // Every output's samples are in place up to this clock.
    invariant line.are_placed(planes, 0, 0, next_clock)

    // The last tile may overlap the one before.
    clock = min(next_clock, tiled_clocks - tile_clocks)
    for first_output in 0..outputs by tile_outputs {
      invariant line.are_placed(planes, first_output, clock + tile_clocks, clock)

      tile = transposed(load_tile(samples[clock * outputs + first_output..], outputs))
      for i in 0..tile_outputs {
        invariant line.are_placed(planes, first_output + i, clock + tile_clocks, clock)

        if first_output + i < outputs {
          spec before = planes
          route = routes[first_output + i]
          start = zone_start(route, width, zone_width)
          match route.direction {
            :forward => store(tile[i], start + clock, edit planes)
            :backward => store_reversed(tile[i], start + zone_width - clock, edit planes)
          }

          prove every k in 0..32 {
            tile[i][k] == samples[(clock + k) * outputs + first_output + i]
          }

          proof placed_more(line, before, planes, first_output + i, clock, clock + tile_clocks)
        }
      }
    }
  }

  for output, route in routes {
    // The tiles did every output's first clocks, and this does the rest.
    invariant line.are_placed(planes, output, zone_width, tiled_clocks)

    start = zone_start(route, width, zone_width)
    spec before = planes
    for clock in tiled_clocks..zone_width {
      invariant line.has_stored(before, planes, output, tiled_clocks, clock)

      column = if route.direction is :forward { clock } else { zone_width - 1 - clock }
      planes[start + column] = samples[clock * outputs + output]
    }

    proof placed_more(line, before, planes, output, tiled_clocks, zone_width)
  }
}

// Three outputs would leave most of a tile empty.
simd fn split_three(samples: [u8], routes: [Route], edit planes: [u8]) {
  require routes.size == 3, samples.size >= 3 * tile_clocks
  proved require camera.reads_each_zone_once(routes) and samples.size % 3 == 0
  claim is_split(samples, routes, samples.size / 3, planes)

  width = samples.size / 3
  spec line = Sent { samples, routes, zone_width: width }
  for next_clock in 0..width by tile_clocks {
    clock = min(next_clock, width - tile_clocks)
    sent = samples[3 * clock..][..3 * tile_clocks]
    var vectors = [[u8(0); tile_clocks]; 3]
    for k in 0..tile_clocks {
      vectors[0][k] = sent[3 * k]
      vectors[1][k] = sent[3 * k + 1]
      vectors[2][k] = sent[3 * k + 2]
    }

    for i in 0..3 {
      // The outputs before this one are a vector further on.
      invariant line.are_placed(planes, i, clock + tile_clocks, clock)

      spec before = planes
      start = Int(routes[i].color) * width
      match routes[i].direction {
        :forward => store(vectors[i], start + clock, edit planes)
        :backward => store_reversed(vectors[i], start + width - clock, edit planes)
      }

      proof placed_more(line, before, planes, i, clock, clock + tile_clocks)
    }
  }
}

inline fn zone_start(route: Route, width: Int, zone_width: ZoneWidth) -> Int {
  Int(route.color) * width + route.zone * zone_width
}

// Vector i gets 16 outputs' samples for clock i in its low half, and for clock i + 16 in its high.
inline fn load_tile(samples: [u8], stride: Size) -> Tile {
  require stride <= 65_535, samples.size >= (tile_clocks - 1) * stride + tile_outputs
  claim every i in 0..16 {
    every k in 0..16 {
      result[i][k] == samples[i * stride + k]
        and result[i][k + 16] == samples[(i + 16) * stride + k]
    }
  }

  var tile = [[u8(0); tile_clocks]; tile_outputs]
  for i in 0..16 {
    for k in 0..16 { tile[i][k] = samples[i * stride + k] }
    for k in 0..16 { tile[i][k + 16] = samples[(i + 16) * stride + k] }
  }

  tile
}

// Transposes each half as a square of 16 by 16, so that vector i has 32 clocks of output i. Four
// bits pick a byte's vector and four its lane, and each round rotates those eight bits by one.
inline fn transposed(tile: Tile) -> Tile {
  claim every i in 0..16 {
    every k in 0..16 {
      result[i][k] == tile[k][i] and result[i][k + 16] == tile[k][i + 16]
    }
  }

  riffled(riffled(riffled(riffled(tile))))
}

inline fn riffled(tile: Tile) -> Tile {
  claim every i in 0..16 {
    every k in 0..32 {
      result[i][k] == tile[i / 2 + k % 2 * 8][k / 16 * 16 + i % 2 * 8 + k % 16 / 2]
    }
  }

  var result = [[u8(0); tile_clocks]; tile_outputs]
  for i in 0..8 {
    result[2 * i] = zipped(tile[i], tile[i + 8], 0)
    result[2 * i + 1] = zipped(tile[i], tile[i + 8], 8)
  }

  result
}

// In each half, takes bytes from a and b in turn, starting at `from`. This is one instruction.
inline fn zipped(a: Vector, b: Vector, from: Int) -> Vector {
  require from == 0 or from == 8

  var result = [u8(0); tile_clocks]
  for k in 0..tile_clocks {
    at = k / 16 * 16 + from + k % 16 / 2
    result[k] = if k % 2 == 0 { a[at] } else { b[at] }
  }

  result
}

inline fn store(vector: Vector, start: Int, edit planes: [u8]) {
  edit to = planes[start..start + tile_clocks]
  for k in 0..tile_clocks { to[k] = vector[k] }
}

inline fn store_reversed(vector: Vector, end: Int, edit planes: [u8]) {
  edit to = planes[end - tile_clocks..end]
  for k in 0..tile_clocks { to[k] = vector[tile_clocks - 1 - k] }
}

// Weaves three planes into pixels of four bytes: red, green, blue and alpha.
pub simd fn weave(red: [u8], green: [u8], blue: [u8], alpha: u8, edit pixels: [u8]) {
  require green.size == red.size, blue.size == red.size, pixels.size == 4 * red.size
  claim every x in 0..red.size {
    pixels[4 * x] == red[x]
      and pixels[4 * x + 1] == green[x]
      and pixels[4 * x + 2] == blue[x]
      and pixels[4 * x + 3] == alpha
  }

  for x in 0..red.size {
    pixels[4 * x] = red[x]
    pixels[4 * x + 1] = green[x]
    pixels[4 * x + 2] = blue[x]
    pixels[4 * x + 3] = alpha
  }
}
