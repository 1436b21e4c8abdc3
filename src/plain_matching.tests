// The plain version of search and matching, which the tests compare them with. It holds the whole
// scan, and scores every guess a sample at a time.
import ./calibration { Fit, Refusal, Score, Time, one_line }
import ./camera { Color, Direction, Layout, Route }
import ./picture { Picture }
import ./shuffle

// A scan of the target, held whole. Each of `streams` has one output's samples, line after line.
pub data Recording { layout: Layout, as_sent: List<Route>, streams: List<List<u8>>, lines: Size }

pub fn Recording.new(layout: Layout) -> Recording {
  Recording {
    layout,
    as_sent: all_routes(layout).filter(route => route.direction is :forward),
    streams: List.filled(layout.outputs(), List<u8>()),
    lines: 0,
  }
}

// With part of the target missing, a look-alike could win, so a lost line is a refusal.
pub fn Recording.add(edit self, number: u32, samples: [u8]) {
  if number != @lines { fail Refusal.lost_line(@lines) }

  // These routes leave the outputs in their own order, one after another.
  var sorted = List.filled(samples.size, u8(0))
  shuffle.split(samples, @as_sent, @layout.zone_width, edit sorted)
  for output, edit stream in @streams {
    stream.extend(sorted[output * @layout.zone_width..(output + 1) * @layout.zone_width])
  }

  @lines += 1
}

pub fn Recording.winners(self, target: Picture) -> List<Fit> {
  require target.width == @layout.width()

  // `locate` needs a line to spare on each side of the target.
  if @lines < target.height + 2 { fail Refusal.short_scan(@lines, target.height + 2) }
  last_start = @lines - target.height
  templates = all_routes(@layout).map(route => template(target, route, @layout.zone_width))

  var winners = List<Fit>(), all_fits = List<List<Fit>>()
  for output, stream in @streams {
    var fits = fits_on_lines(stream, templates, @layout.zone_width, target.height)
    between = fits_between_lines(stream, templates, fits)
    for found in between { fits.extend([found.fit, found.rival]) }
    winner = calibration.locate(output, fits, last_start)
    expected = templates.first_where(one => one.route == winner.route) else panic("it was scored")
    if expected.likeness() < -7200 {
      fail Refusal.rows_cancel(winner.route.color, winner.route.zone)
    }

    winners.push(refine(winner, expected, between))
    all_fits.push(fits)
  }

  for output, fits in all_fits {
    calibration.check_same_pass(winners[output], fits, winners, target.height)
  }

  winners
}

fn all_routes(layout: Layout) -> List<Route> {
  var routes = List<Route>()
  for color in Color.all {
    for zone in 0..layout.zones {
      for direction in Direction.all { routes.push(Route { color, zone, direction }) }
    }
  }

  routes
}

// What an output with this route would send while the target passed, if it had no noise.
type Template {
  route: Route,
  width: Size,
  height: Size,
  padded: List<u8>,      // the target's rows, with a row of their mean gray before and after
  sums: Sums,            // of the target's rows
  telling: List<Lines>,  // the lines that show where between two lines the target begins
}

fn Template.samples(self) -> [u8] { @padded[@width..@padded.size - @width] }

// A target that begins between two lines covers one more line than it has rows. What those lines
// see is a blend of these two.
fn Template.on_line(self) -> [u8] { @padded[@width..] }
fn Template.on_next_line(self) -> [u8] { @padded[..@padded.size - @width] }

// How well it fits itself a line later.
fn Template.likeness(self) -> Score {
  later = @on_next_line()[..@sums.count]
  correlation(sums_of(later), @sums, dot(later, @samples()))
}

fn template(target: Picture, route: Route, zone_width: Size) -> Template {
  left = route.zone * zone_width
  var samples = List<u8>()
  for row in 0..target.height {
    for clock in 0..zone_width {
      column = if route.direction is :forward { clock } else { zone_width - 1 - clock }
      samples.push(target.value(left + column, row, route.color))
    }
  }

  sums = sums_of(samples)
  if sums.scatter() == 0 { fail Refusal.blank_zone(route.color, route.zone) }
  gray = List.filled(zone_width, u8(sums.values / sums.count))
  padded = concat([gray, samples, gray])
  telling = telling_lines(padded, zone_width, target.height)
  Template { route, width: zone_width, height: target.height, padded, sums, telling }
}

// The lines inside the target are best, since they see no tape. But if it's very short, or its rows
// are all alike, its ends are needed too. Those are compared a line at a time, so that the tape's
// brightness drops out.
fn telling_lines(padded: [u8], width: Size, height: Size) -> List<Lines> {
  ends: List<Lines> = [Lines { first: 0, end: 2 }, Lines { first: height - 1, end: height + 1 }]
  if height < 3 { return ends }
  inside: List<Lines> = [Lines { first: 1, end: height }]
  if sharpness(padded, width, inside) > sharpness(padded, width, ends) {
    inside
  } else {
    inside + ends
  }
}

// The lateness of a template that's a whole line late.
fn sharpness(padded: [u8], width: Size, over: [Lines]) -> F64 {
  lateness(padded, padded[width..], width, over)
}

fn fits_on_lines(stream: [u8], templates: [Template], zone_width: Size, height: Size) -> List<Fit> {
  require zone_width > 0

  window_size = height * zone_width
  starts = stream.size / zone_width - height + 1
  window_sums =
    List.filled_by(starts, start => sums_of(stream[start * zone_width..][..window_size]))
  List.filled_by(templates.size * starts, i => {
    expected = templates[i / starts]
    start = i % starts
    products = dot(stream[start * zone_width..][..window_size], expected.samples())
    Fit {
      route: expected.route,
      start: start * one_line,
      score: correlation(window_sums[start], expected.sums, products),
    }
  })
}

// A start that was measured between two lines, and its nearest rival, which is a whole line away.
data Between { fit: Fit, rival: Fit }

// Without glare, a target that fits between two lines gets far more than this on one of them.
// Skipping the other gaps saves most of the work.
const min_near_score = 2500

fn fits_between_lines(stream: [u8], templates: [Template], on_lines: [Fit]) -> List<Between> {
  starts = on_lines.size / templates.size
  (width, height) = (templates[0].width, templates[0].height)
  glares =
    List.filled_by(starts, start => has_glare(stream[start * width..][..height * width], width))
  var between = List<Between>()
  for i in 0..on_lines.size - 1 {
    start = i % starts
    if start + 1 == starts { continue }
    is_near = max(on_lines[i].score, on_lines[i + 1].score) >= min_near_score
    if not (is_near or glares[start] or glares[start + 1]) { continue }
    found = measure(stream, templates[i / starts], start) else continue
    if is_near or found.fit.score >= min_near_score { between.push(found) }
  }

  between
}

// Whether the means of the first and last lines account for over half of the variance.
fn has_glare(window: [u8], width: Size) -> Bool {
  height = window.size / width
  first = i128(height * total(window.first_items(width)) - total(window))
  last = i128(height * total(window.last_items(width)) - total(window))
  2 * (first * first + last * last) > i128(height) * sums_of(window).scatter()
}

// Returns none unless the target seems to begin between `line` and the next.
fn measure(stream: [u8], template: Template, line: Size) -> Between? {
  seen = stream[line * template.width..][..template.on_line().size]
  after = lateness(seen, template.on_line(), template.width, template.telling)
  before = -lateness(seen, template.on_next_line(), template.width, template.telling)
  if after <= 0.0 or before <= 0.0 { return none }
  part = after / (after + before)
  start = line * one_line + to_time(part)
  fit = Fit { route: template.route, start, score: blended_score(stream, template, line, part) }

  // Blended rows are more alike than the target's own. So the rival is scored as it would be if the
  // target began on a line, or a coarse target would be ambiguous just for beginning between two.
  score = fit.score * max(template.likeness(), 0) / 10_000
  Between { fit, rival: Fit { ..fit, start: start + one_line, score } }
}

fn to_time(part_of_line: F64) -> Time {
  (part_of_line * F64(one_line)).round().to_int(0, one_line) else panic("it's from 0 to 1")
}

// Scores hardly tell nearby starts apart, so a whole line can win by chance. This gives the winner
// the start that was measured near it, and is as doubtful as such measurements disagree.
fn refine(winner: Fit, template: Template, between: [Between]) -> Fit {
  least = winner.score - max(10_000 - winner.score, 1)  // Noise could account for this much.
  near = between
    .map(found => found.fit)
    .filter(fit => fit.score >= least and not fit.is_rival_of(winner))
  best = near.max_by(fit => fit.score) else winner
  disagreement = near.map(fit => (fit.start - best.start).abs()).max() else 0
  Fit { ..best, doubt: noise_doubt(best, template) + disagreement }
}

// Two starts' doubts add up to about 4.2 standard errors of the delay between them.
const standard_errors = 3.0

// How far noise may have moved a fit's start.
fn noise_doubt(fit: Fit, template: Template) -> Time {
  slope = sharpness(template.padded, template.width, template.telling)
  if slope <= 0.0 { return one_line }

  // Whatever keeps the score below 100% is taken to be noise. It's compared with rows that blending
  // has made fainter, so between lines it's weaker than the score suggests.
  ratio = F64(fit.score) / 10_000.0
  variance = F64(template.sums.scatter()) / F64(template.sums.count).powi(2)
  noise = variance * (1.0 - ratio * ratio) / (ratio * ratio)
  part = F64(fit.start % one_line) / F64(one_line)
  fading = 1.0 - 2.0 * part * (1.0 - part) * (1.0 - F64(max(template.likeness(), 0)) / 10_000.0)
  to_time(min(standard_errors * fading * (2.0 * noise / slope).sqrt(), 1.0))
}

// Some lines, counted from the one on which the target begins.
data Lines { first: Size, end: Size }

// How much better `seen` matches `expected` a line earlier than a line later. That's 0 when they're
// in step, and grows evenly over the next line. Noise and blur affect both matches alike, so they
// don't pull it to either side.
fn lateness(seen: [u8], expected: [u8], width: Size, over: [Lines]) -> F64 {
  var sum = 0.0
  for lines in over {
    (from, size) = (lines.first * width, (lines.end - lines.first - 1) * width)
    sum += covariance(seen[from + width..][..size], expected[from..][..size])
      - covariance(seen[from..][..size], expected[from + width..][..size])
  }

  sum
}

// Scores the guess that the target begins `part` of the way from `line` to the next, so that each
// line sees a blend of two rows. As for any guess, it compares the lines nearest to the rows.
fn blended_score(stream: [u8], template: Template, line: Size, part: F64) -> Score {
  (width, height) = (template.width, template.height)
  skipped = Int(part > 0.5)
  seen = stream[(line + skipped) * width..][..height * width]
  early = template.on_line()[skipped * width..]
  late = template.on_next_line()[skipped * width..]

  // The first or the last of those lines is partly tape, which may be of any brightness. A line
  // beyond the target shows how bright, so that it can be made as gray as the template's.
  (edge, tape_part) = if skipped == 0 { (0, part) } else { (height - 1, 1.0 - part) }
  after = line + height + 1
  is_before = line > 0 and (edge == 0 or after * width >= stream.size)
  tape = mean(stream[(if is_before { line - 1 } else { after }) * width..][..width])
  gray = mean(seen)

  // That gray has a share of the glare in it, which the division allows for.
  glare = tape_part * (tape - gray) / (1.0 - tape_part / F64(height))

  var x = 0.0, y = 0.0, xx = 0.0, yy = 0.0, xy = 0.0
  for row in 0..height {
    level = if row == edge { gray + glare } else { gray }
    for i in row * width..(row + 1) * width {
      got = F64(seen[i]) - level
      expected = F64(early[i]) + part * F64(Int(late[i]) - early[i]) - F64(template.padded[0])
      x += got
      y += expected
      xx += got * got
      yy += expected * expected
      xy += got * expected
    }
  }

  n = F64(seen.size)
  (x_scatter, y_scatter) = (n * xx - x * x, n * yy - y * y)
  if x_scatter <= 0.0 or y_scatter <= 0.0 { return 0 }
  to_score((n * xy - x * y) / (x_scatter * y_scatter).sqrt())
}

data Sums { count: Size, values: Int, squares: Int }

fn sums_of(samples: [u8]) -> Sums {
  Sums { count: samples.size, values: total(samples), squares: dot(samples, samples) }
}

// The variance, times the square of the count. It's exact, so it's 0 just when all values are
// equal.
fn Sums.scatter(self) -> i128 {
  i128(@count) * i128(@squares) - i128(@values) * i128(@values)
}

// Samples that never vary fit nothing.
fn correlation(a: Sums, b: Sums, products: Int) -> Score {
  if a.scatter() == 0 or b.scatter() == 0 { return 0 }
  shared = i128(a.count) * i128(products) - i128(a.values) * i128(b.values)
  to_score(F64(shared) / (F64(a.scatter()) * F64(b.scatter())).sqrt())
}

fn to_score(ratio: F64) -> Score {
  (10_000.0 * ratio).round().to_int(-10_000, 10_000) else panic("a correlation is from -1 to 1")
}

// The covariance, times the count.
fn covariance(a: [u8], b: [u8]) -> F64 {
  F64(i128(a.size) * i128(dot(a, b)) - i128(total(a)) * i128(total(b))) / F64(a.size)
}

fn mean(samples: [u8]) -> F64 { F64(total(samples)) / F64(samples.size) }

simd fn total(samples: [u8]) -> Int {
  var sum = 0
  for sample in samples { sum += sample }
  sum
}

// This many products of two bytes fit in an i32, which keeps the vectors' lanes narrow.
const dot_block = 32_768

simd fn dot(a: [u8], b: [u8]) -> Int {
  require a.size == b.size

  var sum = 0
  for start in 0..a.size by dot_block {
    var block_sum: i32 = 0
    for i in start..min(start + dot_block, a.size) { block_sum +%= i32(a[i]) * i32(b[i]) }
    sum += block_sum
  }

  sum
}
