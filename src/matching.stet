// Scores each output against each part of the target, on each line of the scan. The score is a
// correlation, so an output's gain and black level don't matter.
import parallel
import ./calibration { Fit, Refusal, Score }
import ./camera { Arrangement, Color, Direction, Layout, Route }
import ./picture { Picture }
import ./shuffle

// A scan of the target, held whole. Each of `streams` has one output's samples, line after line.
pub type Recording { layout: Layout, as_sent: List<Route>, streams: List<List<u8>>, lines: Size }

pub fn Recording.new(layout: Layout) -> Recording {
  Recording {
    layout,
    as_sent: all_routes(layout).filter(route => route.direction is :forward),
    streams: List.filled(layout.outputs(), List<u8>()),
    lines: 0,
  }
}

// With part of the target missing, a look-alike could win, so a lost line is a refusal.
pub fn Recording.add(edit self, number: u32, samples: [u8]) {
  if number != @lines { fail Refusal.lost_line(@lines) }

  // These routes leave the outputs in their own order, one after another.
  var sorted = List.filled(samples.size, u8(0))
  shuffle.split(samples, @as_sent, @layout.zone_width, edit sorted)
  for output, edit stream in @streams {
    stream.extend(sorted[output * @layout.zone_width..(output + 1) * @layout.zone_width])
  }

  @lines += 1
}

pub fn Recording.calibrate(self, target: Picture) -> Arrangement {
  require target.width == @layout.width()

  // `locate` needs a line to spare on each side of the target.
  if @lines < target.height + 2 { fail Refusal.short_scan(@lines, target.height + 2) }
  last_start = @lines - target.height
  templates = all_routes(@layout).map(route => template(target, route, @layout.zone_width))

  var winners = List<Fit>()
  for output, stream in @streams {
    fits = all_fits(stream, templates, @layout.zone_width, target.height)
    winners.push(calibration.locate(output, fits, last_start))
  }

  calibration.combine(winners, @layout.zone_width)
}

fn all_routes(layout: Layout) -> List<Route> {
  var routes = List<Route>()
  for color in Color.all {
    for zone in 0..layout.zones {
      for direction in Direction.all { routes.push(Route { color, zone, direction }) }
    }
  }

  routes
}

// What an output with this route would send while the target passed, if it had no noise.
type Template { route: Route, samples: List<u8>, sums: Sums }

fn template(target: Picture, route: Route, zone_width: Size) -> Template {
  left = route.zone * zone_width
  var samples = List<u8>()
  for row in 0..target.height {
    for clock in 0..zone_width {
      column = if route.direction is :forward { clock } else { zone_width - 1 - clock }
      samples.push(target.value(left + column, row, route.color))
    }
  }

  sums = sums_of(samples)
  if sums.scatter() == 0 { fail Refusal.blank_zone(route.color, route.zone) }
  Template { route, samples, sums }
}

fn all_fits(stream: [u8], templates: [Template], zone_width: Size, height: Size) -> List<Fit> {
  require zone_width > 0

  window_size = height * zone_width
  starts = stream.size / zone_width - height + 1
  window_sums =
    parallel.filled_by(starts, start => sums_of(stream[start * zone_width..][..window_size]))
  parallel.filled_by(templates.size * starts, i => {
    expected = templates[i / starts]
    start = i % starts
    products = dot(stream[start * zone_width..][..window_size], expected.samples)
    Fit {
      route: expected.route,
      start,
      score: correlation(window_sums[start], expected.sums, products),
    }
  })
}

data Sums { count: Size, values: Int, squares: Int }

fn sums_of(samples: [u8]) -> Sums {
  Sums { count: samples.size, values: total(samples), squares: dot(samples, samples) }
}

// The variance, times the square of the count. It's exact, so it's 0 just when all values are
// equal.
fn Sums.scatter(self) -> i128 {
  i128(@count) * i128(@squares) - i128(@values) * i128(@values)
}

// Samples that never vary fit nothing.
fn correlation(a: Sums, b: Sums, products: Int) -> Score {
  if a.scatter() == 0 or b.scatter() == 0 { return 0 }
  covariance = i128(a.count) * i128(products) - i128(a.values) * i128(b.values)
  ratio = F64(covariance) / (F64(a.scatter()) * F64(b.scatter())).sqrt()
  (10_000.0 * ratio).round().to_int(-10_000, 10_000) else panic("a correlation is from -1 to 1")
}

simd fn total(samples: [u8]) -> Int {
  var sum = 0
  for sample in samples { sum += sample }
  sum
}

// This many products of two bytes fit in an i32, which keeps the vectors' lanes narrow.
const dot_block = 32_768

simd fn dot(a: [u8], b: [u8]) -> Int {
  require a.size == b.size

  var sum = 0
  for start in 0..a.size by dot_block {
    var block_sum: i32 = 0
    for i in start..min(start + dot_block, a.size) { block_sum +%= i32(a[i]) * i32(b[i]) }
    sum += block_sum
  }

  sum
}
