// A start is measured by taking each line to be an even blend of two rows. This finds how far it
// may be off where that isn't so. Unlike noise, such a flaw doesn't average out over a wide zone.
part of matching

// `lines` has those that the winner covers, and `lines_around` more on each side if the scan does.
pub fn distortion(
  lines: Summary,
  output: Size,
  winner: Fit,
  pattern: Pattern,
  may_clip: Bool,
) -> Distortion {
  stream = Stream.of(lines, output, pattern.strip_widths)
  template = pattern.template_for(winner.route)
  (line, part) = (winner.start / one_line, F64(winner.start % one_line) / F64(one_line))
  bent = bend(stream, template, line, part)
  pull = pull_of_bend(bent.amount, part) + pull_of_tape(stream, template, line, part)
  hidden = pull_of_spill(stream, template, winner.start)
    + if may_clip { pull_of_clipping(bent, template.changes(stream.widths)) } else { 0.0 }
  Distortion { from_scan: to_time(min(pull, 1.0)), in_all: to_time(min(pull + hidden, 1.0)) }
}

// Once clipping has pushed one kind of edge all the way to a line, the start may be off by the
// whole bend. A gentler curve moves both kinds about equally, so most of it cancels out.
fn pull_of_bend(amount: F64, part: F64) -> F64 {
  to_line = min(part, 1.0 - part)
  if amount >= to_line { amount } else { amount * amount / to_line }
}

// `masked` is the share of a bend that would pass for gain, since the edges are also what's
// lightest or darkest. That's so of scattered dots.
data Bend { amount: F64 = 0.0, masked: F64 = 1.0 }

// If an output clips one way, or its response is curved, a line across an edge is lighter or darker
// than the blend of its rows. Rising edges then seem early and falling ones late, or the reverse.
// The true start is somewhere between those two, so the amount is half their distance, in lines.
fn bend(stream: Stream, template: Template, line: Size, part: F64) -> Bend {
  rows = template.height - 1
  seen = stream.lines(line + 1, rows)
  (early, late) = (template.rows(on_line + 1, rows), template.rows(on_next_line + 1, rows))

  // x is what was seen, y what was expected, and z the height of the edge.
  var x = 0.0, y = 0.0, z = 0.0, xy = 0.0, xz = 0.0, yy = 0.0, yz = 0.0, zz = 0.0
  for i, sum in seen {
    width = F64(stream.widths[i % template.strips])
    step = F64(Int(late[i]) - early[i])
    (expected, edge) = (F64(early[i]) + part * step, step.abs())
    x += F64(sum)
    y += width * expected
    z += width * edge
    xy += F64(sum) * expected
    xz += F64(sum) * edge
    yy += width * expected * expected
    yz += width * expected * edge
    zz += width * edge * edge
  }

  n = F64(rows * template.zone_width)
  if zz == 0.0 or n * yy <= y * y or n * xy <= x * y { return Bend {} }
  gain = (n * xy - x * y) / (n * yy - y * y)
  excess = (n * xz - x * z) / gain - (n * yz - y * z)

  // Where nearly every strip is on an edge, an excess looks like the black level. The floor keeps
  // noise from being taken for one.
  edges = max(n * zz - z * z, n * zz / 2.0)
  masked = (n * yz - y * z).powi(2) / ((n * yy - y * y) * edges)
  Bend { amount: excess.abs() / edges, masked }
}

// If a target is measured by its ends, its first and last lines are partly tape. A pattern on that
// tape can pass for some of the target. This returns how far it could move the start, in lines.
fn pull_of_tape(stream: Stream, template: Template, line: Size, part: F64) -> F64 {
  if not template.is_measured_by_ends() { return 0.0 }
  height = template.height
  seen = stream.lines(line, height + 1)
  slope = template.lateness(seen, on_line, template.telling)
    - template.lateness(seen, on_next_line, template.telling)
  if slope <= 0.0 { return 1.0 }

  // The tape that's blended in is never seen by itself, so the lines beyond stand in for it.
  var most = 0.0
  for beyond in [line - 1, line + height + 1] {
    if not (0 <= beyond < stream.end) { continue }
    tape = stream.lines(beyond, 1)
    at_top = mimicry(tape, stream.widths, template.blended_row(1, part))
    at_bottom = mimicry(tape, stream.widths, template.blended_row(height - 1, part))
    most = max(most, part * at_top + (1.0 - part) * at_bottom)
  }

  most / slope
}

// How large the covariance of a row with tape like this may be, times their number of samples.
fn mimicry(tape: [Sum], widths: [u8], row: [F64]) -> F64 {
  var count = 0.0, row_total = 0.0
  for strip, width in widths {
    count += F64(width)
    row_total += F64(width) * row[strip]
  }

  (tape_mean, row_mean) = (F64(total(tape)) / count, row_total / count)
  var sum = 0.0, squares = 0.0
  for strip, width in widths {
    product = (F64(tape[strip]) - F64(width) * tape_mean) * (row[strip] - row_mean)
    sum += product
    squares += product * product
  }

  max(sum.abs(), standard_errors * squares.sqrt())
}

// A fit is scored on as many lines as the target has rows, so it misses what spills onto the lines
// beyond. If the target is measured by its ends, a whole line can then win in place of the true
// start. This measures again with those lines too, and returns how far away that puts the start.
fn pull_of_spill(stream: Stream, template: Template, start: Time) -> F64 {
  if not template.is_measured_by_ends() { return 0.0 }
  line = calibration.nearest_line(start)
  before = stream.covariance_by_row(template, line - 1)
  on = stream.covariance_by_row(template, line)
  after = stream.covariance_by_row(template, line + 1)
  same = template.autocovariance(0, stream.widths)
  next = template.autocovariance(1, stream.widths)
  second = template.autocovariance(2, stream.widths)

  // A start that's `part` of a line later makes `after - before` that much of `same - second`, and
  // takes that much of `same - next` from `on`. Both are times the gain.
  shift = (after - before) / (same - second)
  gain = (on + shift.abs() * (same - next)) / same
  if gain > 0.0 {
    (F64(line) + shift / gain - F64(start) / F64(one_line)).abs()
  } else {
    1.0
  }
}

// How much of each row's pattern is on its line, if the first row is on this one. The lines'
// brightness drops out, so plain tape adds nothing.
fn Stream.covariance_by_row(self, template: Template, first: Int) -> F64 {
  var sum = 0.0
  for line in max(first, @first)..min(first + template.height, @end) {
    sum += template.covariance(@lines(line, 1), on_line + line - first, 1)
  }

  sum
}

// A bend only shows where one pattern changes to another. With no such change, clipping can move a
// start by half a line unseen. In trials, each change took away about half of that.
fn pull_of_clipping(bent: Bend, changes: F64) -> F64 { 0.5 * max(0.5.pow(changes), bent.masked) }
