// What an output would send while the target passed, if it had no noise, for each route that it may
// have. A row has one value for each strip.
import ./calibration { Refusal, Score }
import ./camera { Color, Direction, Layout, Route }
import ./correlation { Sums, dot, total }
import ./picture { Rows }
import ./spans { Span }
import ./strips { Sum }

// Its lines are counted from the one on which the target begins.
pub data Template {
  route: Route,
  zone_width: Size,
  strips: Size,
  height: Size,
  padded: List<u8>,          // the target's rows, with a row of their mean gray before and after
  row_totals: List<Int>,     // of each of those rows' samples
  sums: Sums,                // of the target's rows
  likeness: Score = 0,       // how well it fits itself a line later
  telling: List<Span> = [],  // the lines that show where between two lines the target begins
  sharpness: F64 = 0.0,      // its lateness over those lines, when it's a whole line late
}

// All that calibration keeps of a target. Each forward template is followed by its mirror image.
pub data Pattern { height: Size, strip_widths: List<u8>, templates: List<Template> }

pub fn Pattern.of(target: Rows, layout: Layout) -> Pattern {
  require target.width == layout.width()

  strip_widths = strips.of(target, layout.zone_width)
  routes = all_routes(layout)
  places = routes.map(route => places_in_row(route, layout.zone_width, strip_widths))
  var samples = List.filled(routes.size, List.filled(target.height * strip_widths.size, u8(0)))
  var at: Size = 0
  target.each_row(row => {
    for i, edit taken in samples {
      for strip, place in places[i] { taken[at + strip] = row[place] }
    }

    at += strip_widths.size
  })

  templates = List.filled_by(routes.size, i => {
    Template.of(routes[i], replace(edit samples[i], []), layout.zone_width, strip_widths)
  })

  Pattern { height: target.height, strip_widths, templates }
}

pub fn Pattern.template_for(self, route: Route) -> read Template {
  @templates.first_where(one => one.route == route) else panic("every route has a template")
}

fn all_routes(layout: Layout) -> List<Route> {
  var routes = List<Route>()
  for color in Color.all {
    for zone in 0..layout.zones {
      for direction in Direction.all { routes.push(Route { color, zone, direction }) }
    }
  }

  routes
}

// Where a route finds each strip's value, in a row of pixels.
fn places_in_row(route: Route, zone_width: Size, widths: [u8]) -> List<Size> {
  var places = List<Size>(), clock = 0
  for width in widths {
    column = if route.direction is :forward { clock } else { zone_width - 1 - clock }
    places.push(3 * (route.zone * zone_width + column) + Int(route.color))
    clock += width
  }

  places
}

fn Template.of(route: Route, samples: [u8], zone_width: Size, widths: [u8]) -> Template {
  height = samples.size / widths.size
  sent = sums_of(samples, widths)
  count = height * zone_width
  sums = Sums { count, values: total(sent), squares: dot(sent, samples) }
  if sums.scatter() == 0 { fail Refusal.blank_zone(route.color, route.zone) }
  gray = List.filled(widths.size, u8(sums.values / count))
  padded = concat([gray, samples, gray])
  padded_sent = sums_of(padded, widths)
  var template = Template {
    route,
    zone_width,
    strips: widths.size,
    height,
    padded,
    row_totals: padded_sent.chunks(widths.size).map(row => total(row)),
    sums,
  }

  later = padded_sent[..samples.size]
  later_sums = Sums { count, values: total(later), squares: dot(later, template.rows(0, height)) }

  template.likeness = correlation.score(later_sums, sums, dot(later, samples))
  template.telling = template.telling_lines(padded_sent)
  template.sharpness = template.lateness(padded_sent, on_line, template.telling)
  template
}

// The strips' sums from an output that sees these rows exactly.
fn sums_of(rows: [u8], widths: [u8]) -> List<Sum> {
  var sums = List<Sum>()
  sums.reserve(rows.size)
  for row in rows.chunks(widths.size) {
    for strip, width in widths { sums.push(Sum(u16(row[strip]) * width)) }
  }

  sums
}

pub fn Template.rows(self, first: Size, count: Size) -> [u8] {
  @padded[first * @strips..][..count * @strips]
}

pub fn Template.samples(self) -> [u8] { @rows(1, @height) }

// A target that begins between two lines covers one more line than it has rows. What those lines
// see is a blend of the padded rows from these two on.
pub const on_line = 1
pub const on_next_line = 0

// What a line sees, counted from the one that the target begins `part` of a line after.
pub fn Template.blended_row(self, line: Size, part: F64) -> List<F64> {
  (early, late) = (@rows(on_line + line, 1), @rows(on_next_line + line, 1))
  List.filled_by(@strips, i => (1.0 - part) * F64(early[i]) + part * F64(late[i]))
}

pub fn Template.is_measured_by_ends(self) -> Bool { @telling.any(lines => lines.start == 0) }

// The lines inside the target are best, since they see no tape. But if it's very short, or its rows
// are all alike, its ends are needed too. Those are compared a line at a time, so that the tape's
// brightness drops out.
fn Template.telling_lines(self, a_line_late: [Sum]) -> List<Span> {
  ends: List<Span> = [Span { start: 0, end: 2 }, Span { start: @height - 1, end: @height + 1 }]
  if @height < 3 { return ends }
  inside: List<Span> = [Span { start: 1, end: @height }]
  if @lateness(a_line_late, on_line, inside) > @lateness(a_line_late, on_line, ends) {
    inside
  } else {
    inside + ends
  }
}

// How much better `seen` matches the rows from `first_row` a line earlier than a line later. That's
// 0 when they're in step, and grows evenly over the next line. Noise and blur affect both matches
// alike, so they don't pull it to either side.
pub fn Template.lateness(self, seen: [Sum], first_row: Size, over: [Span]) -> F64 {
  var sum = 0.0
  for lines in over {
    (line, count) = (lines.start, lines.size() - 1)
    sum += @covariance(seen[(line + 1) * @strips..], first_row + line, count)
      - @covariance(seen[line * @strips..], first_row + line + 1, count)
  }

  sum
}

// The covariance of the start of `seen` and some rows, times their number of samples.
pub fn Template.covariance(self, seen: [Sum], first_row: Size, rows: Size) -> F64 {
  expected = @rows(first_row, rows)
  sums = seen[..expected.size]
  count = rows * @zone_width
  expected_total = @row_totals[first_row..][..rows].sum()
  F64(i128(count) * i128(dot(sums, expected)) - i128(total(sums)) * i128(expected_total))
    / F64(count)
}

// The same for two of the target's own rows.
fn Template.row_covariance(self, row: Size, other: Size, widths: [u8]) -> F64 {
  @covariance(sums_of(@rows(on_line + row, 1), widths), on_line + other, 1)
}

// How much of each row's pattern is also on the row that's this far after it.
pub fn Template.autocovariance(self, apart: Size, widths: [u8]) -> F64 {
  var sum = 0.0
  for row in apart..@height { sum += @row_covariance(row - apart, row, widths) }
  sum
}

// How many times its pattern changes from one row to the next. A change counts as 1 if the rows are
// nothing alike and have its highest contrast, and as 0 if they're the same or one is plain.
pub fn Template.changes(self, widths: [u8]) -> F64 {
  contrasts = List.filled_by(@height, row => @row_covariance(row, row, widths))
  var sum = 0.0, highest = contrasts[0]
  for row in 1..@height {
    shared = max(@row_covariance(row - 1, row, widths), 0.0)
    sum += contrasts[row - 1] * contrasts[row] - shared * shared
    highest = max(highest, contrasts[row])
  }

  if highest > 0.0 { sum / (highest * highest) } else { 0.0 }
}
