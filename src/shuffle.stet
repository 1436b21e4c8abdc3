// The vector code that moves samples: out of the camera's order into one plane for each color, and
// out of those planes into the picture's pixels.
import ./camera { Route, ZoneWidth }

const tile_outputs = 16
const tile_clocks = 32

// A vector is two halves of 16 bytes, since AVX2's byte shuffles stay within a half.
type Vector = [u8; tile_clocks]
type Tile = [Vector; tile_outputs]

// Sorts a line's samples into `planes`, which gets the red row from left to right, then the green
// and then the blue. On each of `zone_width` clocks, every output in `routes` gave one sample.
pub simd fn split(samples: [u8], routes: [Route], zone_width: ZoneWidth, edit planes: [u8]) {
  require 0 < routes.size <= 65_535
  require samples.size == routes.size * zone_width, planes.size == samples.size

  outputs = routes.size
  if outputs == 3 and zone_width >= tile_clocks { return split_three(samples, routes, edit planes) }
  width = outputs / 3 * zone_width

  // A tile always loads 16 samples of a clock. Near the end of the line that would run past it.
  overhang = (outputs.round_up(tile_outputs) - outputs).ceil_div(outputs)
  tiled_clocks = if zone_width - overhang >= tile_clocks { zone_width - overhang } else { 0 }

  for next_clock in 0..tiled_clocks by tile_clocks {
    // The last tile may overlap the one before.
    clock = min(next_clock, tiled_clocks - tile_clocks)
    for first_output in 0..outputs by tile_outputs {
      tile = transposed(load_tile(samples[clock * outputs + first_output..], outputs))
      for i in 0..tile_outputs {
        if first_output + i < outputs {
          route = routes[first_output + i]
          start = zone_start(route, width, zone_width)
          match route.direction {
            :forward => store(tile[i], start + clock, edit planes)
            :backward => store_reversed(tile[i], start + zone_width - clock, edit planes)
          }
        }
      }
    }
  }

  for output, route in routes {
    start = zone_start(route, width, zone_width)
    for clock in tiled_clocks..zone_width {
      column = if route.direction is :forward { clock } else { zone_width - 1 - clock }
      planes[start + column] = samples[clock * outputs + output]
    }
  }
}

// Three outputs would leave most of a tile empty.
simd fn split_three(samples: [u8], routes: [Route], edit planes: [u8]) {
  require routes.size == 3, samples.size >= 3 * tile_clocks

  width = samples.size / 3
  for next_clock in 0..width by tile_clocks {
    clock = min(next_clock, width - tile_clocks)
    sent = samples[3 * clock..][..3 * tile_clocks]
    var vectors = [[u8(0); tile_clocks]; 3]
    for k in 0..tile_clocks {
      vectors[0][k] = sent[3 * k]
      vectors[1][k] = sent[3 * k + 1]
      vectors[2][k] = sent[3 * k + 2]
    }

    for i in 0..3 {
      start = Int(routes[i].color) * width
      match routes[i].direction {
        :forward => store(vectors[i], start + clock, edit planes)
        :backward => store_reversed(vectors[i], start + width - clock, edit planes)
      }
    }
  }
}

inline fn zone_start(route: Route, width: Int, zone_width: ZoneWidth) -> Int {
  Int(route.color) * width + route.zone * zone_width
}

// Vector i gets 16 outputs' samples for clock i in its low half, and for clock i + 16 in its high.
inline fn load_tile(samples: [u8], stride: Size) -> Tile {
  require stride <= 65_535, samples.size >= (tile_clocks - 1) * stride + tile_outputs

  var tile = [[u8(0); tile_clocks]; tile_outputs]
  for i in 0..16 {
    for k in 0..16 { tile[i][k] = samples[i * stride + k] }
    for k in 0..16 { tile[i][k + 16] = samples[(i + 16) * stride + k] }
  }

  tile
}

// Transposes each half as a square of 16 by 16, so that vector i has 32 clocks of output i. Four
// bits pick a byte's vector and four its lane, and each round rotates those eight bits by one.
inline fn transposed(tile: Tile) -> Tile { riffled(riffled(riffled(riffled(tile)))) }

inline fn riffled(tile: Tile) -> Tile {
  var result = [[u8(0); tile_clocks]; tile_outputs]
  for i in 0..8 {
    result[2 * i] = zipped(tile[i], tile[i + 8], 0)
    result[2 * i + 1] = zipped(tile[i], tile[i + 8], 8)
  }

  result
}

// In each half, takes bytes from a and b in turn, starting at `from`. This is one instruction.
inline fn zipped(a: Vector, b: Vector, from: Int) -> Vector {
  require from == 0 or from == 8

  var result = [u8(0); tile_clocks]
  for k in 0..tile_clocks {
    at = k / 16 * 16 + from + k % 16 / 2
    result[k] = if k % 2 == 0 { a[at] } else { b[at] }
  }

  result
}

inline fn store(vector: Vector, start: Int, edit planes: [u8]) {
  edit to = planes[start..start + tile_clocks]
  for k in 0..tile_clocks { to[k] = vector[k] }
}

inline fn store_reversed(vector: Vector, end: Int, edit planes: [u8]) {
  edit to = planes[end - tile_clocks..end]
  for k in 0..tile_clocks { to[k] = vector[tile_clocks - 1 - k] }
}

// Weaves three planes into pixels of four bytes: red, green, blue and alpha.
pub simd fn weave(red: [u8], green: [u8], blue: [u8], alpha: u8, edit pixels: [u8]) {
  require green.size == red.size, blue.size == red.size, pixels.size == 4 * red.size
  claim every x in 0..red.size {
    pixels[4 * x] == red[x]
      and pixels[4 * x + 1] == green[x]
      and pixels[4 * x + 2] == blue[x]
      and pixels[4 * x + 3] == alpha
  }

  for x in 0..red.size {
    pixels[4 * x] = red[x]
    pixels[4 * x + 1] = green[x]
    pixels[4 * x + 2] = blue[x]
    pixels[4 * x + 3] = alpha
  }
}
