// Shrinks a line to the few sums that calibration needs.
//
// A *strip* is a run of clocks over which no row of the target changes, in any zone or direction.
// To compare samples with the target, it's enough to know their sum over each strip, and the sum of
// their squares. The standard target has about 8 strips, and a fine one has one for each clock.
import cpu/simd512
import ./camera { Layout }
import ./picture { Rows }
import ./spans { Span }

pub type Sum = i16 where it >= 0

// The sum of this many samples fits.
const max_width = 128

// Returns the strips' widths, in order.
pub fn of(target: Rows, zone_width: Size) -> List<u8> {
  var is_edge = List.filled(zone_width + 1, false)
  for i, change in changes_across(target) {
    if change == 0 { continue }
    clock = (i / 3 + 1) % zone_width
    is_edge[clock] = true
    is_edge[zone_width - clock] = true
  }

  var widths = List<u8>(), start = 0
  for clock in 1..=zone_width {
    if is_edge[clock] or clock == zone_width or clock - start == max_width {
      widths.push(u8(clock - start))
      start = clock
    }
  }

  widths
}

// For each color of each column, the bits that differ in the next column, on any row.
fn changes_across(target: Rows) -> List<u8> {
  var changes = List.filled(3 * (target.width - 1), u8(0))
  target.each_row(row => add_changes(row[..row.size - 3], row[3..], edit changes))
  changes
}

simd fn add_changes(left: [u8], right: [u8], edit changes: [u8]) {
  require left.size == changes.size, right.size == changes.size

  for i in 0..changes.size { changes[i] |= left[i] ^ right[i] }
}

// The lines from `first` up to `end`, shrunk.
pub data Summary {
  first: Size,
  end: Size,
  outputs: Size,
  strips: Size,
  sums: List<Sum> = [],         // by line, then strip, then output
  moments: List<Moments> = [],  // by line, then output
}

// What an output's samples add up to. These are whole numbers, so their own sums stay exact.
pub data Moments {
  values: F64 = 0.0,
  squares: F64 = 0.0,
  smooth_squares: F64 = 0.0,  // with each sample replaced by its strip's mean, and 1 or 2 over
}

pub fn Summary.moments_on(self, line: Size) -> [Moments] { @moments.chunk(line - @first, @outputs) }

pub fn Summary.reserve(edit self, lines: Size) {
  @sums.reserve(lines * @strips * @outputs)
  @moments.reserve(lines * @outputs)
}

pub fn Summary.empty_at(self, line: Size) -> Summary {
  Summary { first: line, end: line, outputs: @outputs, strips: @strips }
}

// Copies the lines that follow its own, up to `end`.
pub fn Summary.extend_to(edit self, end: Size, source: Summary) {
  (from, to) = (@end - source.first, end - source.first)
  @sums.extend(source.sums[from * @strips * @outputs..to * @strips * @outputs])
  @moments.extend(source.moments[from * @outputs..to * @outputs])
  @end = end
}

// Joins these lines from `parts`, which are in order and have them all.
pub fn excerpt(parts: [Summary], wanted: Span) -> Summary {
  var lines = parts[0].empty_at(wanted.start)
  for part in parts {
    if wanted.start < part.end and part.first < wanted.end {
      lines.extend_to(min(part.end, wanted.end), part)
    }
  }

  lines
}

pub fn Summary.drop_before(edit self, line: Size) {
  @sums.remove_range(0, (line - @first) * @strips * @outputs)
  @moments.remove_range(0, (line - @first) * @outputs)
  @first = line
}

const lanes = 16

// There are three colors, so a round is a multiple of three vectors.
const group = 3 * lanes

// Adds up samples where they lie, without sorting them. A *round* is the fewest clocks that fill
// whole vectors, so from one round to the next each lane stays with the same output.
pub type Adder {
  pub summary: Summary,
  samples_per_line: Size,
  round_clocks: u8,

  // If every strip is one clock, the samples are its sums. They're then added up in wider runs.
  is_fine: Bool,
  widths: List<u8>,

  // Scratch space. Each has room for a vector that begins at its last item.
  lane_sums: List<u16>,
  lane_squares: List<F64>,
  sums: List<Sum>,
}

pub fn Adder.new(layout: Layout, widths: [u8], first_line: Size) -> Adder {
  outputs = layout.outputs()
  round_clocks = lanes / outputs.gcd(lanes)
  is_fine = widths.size == layout.zone_width
  runs: List<u8> = if is_fine { widths.chunks(max_width).map(run => u8(run.size)) } else { widths }
  Adder {
    summary: Summary { first: first_line, end: first_line, outputs, strips: widths.size },
    samples_per_line: layout.samples_per_line(),
    round_clocks: u8(round_clocks),
    is_fine,
    widths: runs,
    lane_sums: List.filled(round_clocks * outputs + lanes, u16(0)),
    lane_squares: List.filled(round_clocks * outputs + lanes, 0.0),
    sums: List.filled(runs.size * outputs + lanes, Sum(0)),
  }
}

pub fn Adder.add(edit self, samples: [u8]) {
  require samples.size == @samples_per_line

  @add_strips(samples)
  @add_moments()
  if @is_fine {
    push_as_sums(samples, edit @summary.sums)
  } else {
    @summary.sums.extend(@sums[..@sums.size - lanes])
  }

  @summary.end += 1
}

simd fn push_as_sums(samples: [u8], edit sums: List<Sum>) {
  for sample in samples { sums.push(Sum(sample)) }
}

simd fn Adder.add_strips(edit self, samples: [u8]) {
  simd512.enable()
  outputs = u16(@summary.outputs)
  round = Int(@round_clocks) * outputs
  for edit square in @lane_squares { square = 0.0 }

  var rest = samples
  for strip, width in @widths {
    sent = rest[..Int(width) * outputs]
    rest = rest[sent.size..]
    pairs = (width / 2) >> @round_clocks.trailing_zeros()
    add_rounds(sent, pairs, edit @lane_sums[..round], edit @lane_squares[..round])
    for first in 0..Int(outputs) by lanes {
      sum = gather(@lane_sums[first..], outputs, min(@round_clocks, width))
      edit sums = @sums[strip * outputs + first..][..lanes]
      for k in 0..lanes { sums[k] = Sum(sum[k]) }
    }
  }
}

// Sets each lane's sum, and adds to its squares. `samples` has this many whole pairs of rounds.
inline fn add_rounds(samples: [u8], pairs: u8, edit sums: [u16], edit squares: [F64]) {
  require 0 < sums.size <= lanes * 65_535, squares.size == sums.size, pairs <= max_width / 2

  round = sums.size
  for first in 0..round by group {
    (sum, square) = add_group(samples, first, round, pairs)
    edit to_sums = sums[first..][..group]
    for k in 0..group { to_sums[k] = u16(sum[k]) }
    edit to_squares = squares[first..][..group]
    for k in 0..group { to_squares[k] += F64(square[k]) }
  }

  for left_over in samples[2 * Int(pairs) * round..].chunks(round) {
    for lane, sample in left_over {
      sums[lane] += sample
      squares[lane] += F64(i32(sample) * sample)
    }
  }
}

type Lanes = [i32; group]

// Two samples' squares are added in one instruction.
inline fn add_group(samples: [u8], first: Size, round: Size, pairs: u8) -> (Lanes, Lanes) {
  var sum = [i32(0); group], square = [i32(0); group], at = first
  for n in 0..Int(pairs) {
    // These bounds keep overflow guards out of the vector code.
    invariant every k in 0..group { are_within(sum[k], square[k], n) }

    sent = samples[at..at + round + group]
    for k in 0..group {
      (a, b) = (i32(sent[k]), i32(sent[round + k]))
      sum[k] += a + b
      square[k] += a * a + b * b
    }

    at += 2 * round
  }

  (sum, square)
}

spec fn are_within(sum: Int, square: Int, pairs: Int) -> Bool {
  0 <= sum <= 2 * 255 * pairs and 0 <= square <= 2 * 255 * 255 * pairs
}

// Adds up the lanes that belong to each of 16 outputs.
inline fn gather(by_lane: [u16], outputs: u16, clocks: u8) -> [u32; lanes] {
  var sum = [u32(0); lanes]
  for clock in 0..Int(clocks) {
    more = by_lane[clock * outputs..][..lanes]
    for k in 0..lanes { sum[k] += more[k] }
  }

  sum
}

simd fn Adder.add_moments(edit self) {
  simd512.enable()
  outputs = u16(@summary.outputs)
  for first in 0..Int(outputs) by lanes {
    var values = [0.0; lanes], squares = [0.0; lanes], smooth = [1.0; lanes]
    for strip, width in @widths {
      sums = @sums[strip * outputs + first..][..lanes]
      share = 1.0 / F64(width)
      var sum = [0.0; lanes]
      for k in 0..lanes { sum[k] = F64(i32(sums[k])) }
      for k in 0..lanes { values[k] += sum[k] }
      for k in 0..lanes { smooth[k] += sum[k] * sum[k] * share }
    }

    for clock in 0..Int(@round_clocks) {
      more = @lane_squares[clock * outputs + first..][..lanes]
      for k in 0..lanes { squares[k] += more[k] }
    }

    for k in 0..lanes {
      smooth[k] = if @is_fine { squares[k] + 1.0 } else { smooth[k].ceil() }
    }

    for k in 0..min(lanes, outputs - first) {
      @summary.moments.push(Moments {
        values: values[k],
        squares: squares[k],
        smooth_squares: smooth[k],
      })
    }
  }
}
