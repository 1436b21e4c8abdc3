// Shrinks a line to the few sums that calibration needs.
//
// A *strip* is a run of clocks over which no row of the target changes, in any zone or direction.
// To compare samples with the target, it's enough to know their sum over each strip, and the sum of
// their squares. The standard target has about 8 strips, and a fine one has one for each clock.
import cpu/simd512
import ./camera { Layout }
import ./picture { Picture }

pub type Sum = i16 where it >= 0

// The sum of this many samples fits.
const max_width = 128

// Returns the strips' widths, in order.
pub fn of(target: Picture, zone_width: Size) -> List<u8> {
  var is_edge = List.filled(zone_width + 1, false)
  for i, change in changes_across(target) {
    if change == 0 { continue }
    clock = (i / 3 + 1) % zone_width
    is_edge[clock] = true
    is_edge[zone_width - clock] = true
  }

  var widths = List<u8>(), start = 0
  for clock in 1..=zone_width {
    if is_edge[clock] or clock == zone_width or clock - start == max_width {
      widths.push(u8(clock - start))
      start = clock
    }
  }

  widths
}

// For each color of each column, the bits that differ in the next column, on any row.
simd fn changes_across(target: Picture) -> List<u8> {
  var changes = List.filled(3 * (target.width - 1), u8(0))
  for row in target.pixels.chunks(3 * target.width) {
    (left, right) = (row[..changes.size], row[3..][..changes.size])
    for i in 0..changes.size { changes[i] |= left[i] ^ right[i] }
  }

  changes
}

// The lines from `first` up to `end`, shrunk.
pub data Summary {
  first: Size,
  end: Size,
  outputs: Size,
  strips: Size,
  sums: List<Sum> = [],     // by line, then strip, then output
  moments: List<u32> = [],  // each line's `Moments`, field after field
}

// What each output's samples add up to, on one line.
pub data Moments {
  values: [u32],
  squares: [u32],
  smooth_squares: [u32],  // with each sample replaced by its strip's mean, and over by 1/2 or more
}

pub fn Summary.sums_on(self, line: Size) -> [Sum] { @sums.chunk(line - @first, @strips * @outputs) }

pub fn Summary.moments_on(self, line: Size) -> Moments {
  all = @moments.chunk(line - @first, 3 * @outputs)
  Moments {
    values: all.chunk(0, @outputs),
    squares: all.chunk(1, @outputs),
    smooth_squares: all.chunk(2, @outputs),
  }
}

pub fn Summary.empty_at(self, line: Size) -> Summary {
  Summary { first: line, end: line, outputs: @outputs, strips: @strips }
}

// Copies the lines that follow its own, up to `end`.
pub fn Summary.extend_to(edit self, end: Size, source: Summary) {
  (from, to) = (@end - source.first, end - source.first)
  @sums.extend(source.sums[from * @strips * @outputs..to * @strips * @outputs])
  @moments.extend(source.moments[from * 3 * @outputs..to * 3 * @outputs])
  @end = end
}

pub fn Summary.drop_before(edit self, line: Size) {
  @sums.remove_range(0, (line - @first) * @strips * @outputs)
  @moments.remove_range(0, (line - @first) * 3 * @outputs)
  @first = line
}

const lanes = 16

// There are three colors, so a round is a multiple of three vectors.
const group = 3 * lanes

// Adds up samples where they lie, with no shuffles. A *round* is the fewest clocks that fill whole
// vectors, so from one round to the next each lane stays with the same output.
pub type Adder {
  pub readonly summary: Summary,
  widths: [u8],
  round_clocks: Size,

  // Scratch space. Each has room for a vector that begins at its last item.
  lane_sums: List<u32>,
  lane_squares: List<u32>,
  sums: List<Sum>,
  values: List<u32>,
  smooth_squares: List<F64>,
}

pub fn Adder.new(layout: Layout, widths: [u8], first_line: Size) -> Adder {
  outputs = layout.outputs()
  round_clocks = lanes / outputs.gcd(lanes)
  Adder {
    summary: Summary { first: first_line, end: first_line, outputs, strips: widths.size },
    widths,
    round_clocks,
    lane_sums: List.filled(round_clocks * outputs + lanes, u32(0)),
    lane_squares: List.filled(round_clocks * outputs + lanes, u32(0)),
    sums: List.filled(widths.size * outputs + lanes, Sum(0)),
    values: List.filled(outputs + lanes, u32(0)),
    smooth_squares: List.filled(outputs + lanes, 0.0),
  }
}

pub simd fn Adder.add(edit self, samples: [u8]) {
  simd512.enable()
  outputs = @summary.outputs
  round = @round_clocks * outputs
  @lane_squares.fill(0)
  @values.fill(0)
  @smooth_squares.fill(1.5)

  var at: Size = 0
  for strip, width in @widths {
    sent = samples[at..][..Int(width) * outputs]
    at += sent.size
    add_rounds(
      sent,
      u8(width >> @round_clocks.trailing_zeros()),
      edit @lane_sums[..round],
      edit @lane_squares[..round],
    )
    share = 1.0 / F64(width)
    for first in 0..outputs by lanes {
      sum = gather(@lane_sums[first..], outputs, min(@round_clocks, width))
      edit sums = @sums[strip * outputs + first..][..lanes]
      for k in 0..lanes { sums[k] = Sum(sum[k]) }
      edit values = @values[first..][..lanes]
      for k in 0..lanes { values[k] += sum[k] }
      edit smooth = @smooth_squares[first..][..lanes]
      for k in 0..lanes { smooth[k] += F64(sum[k]) * F64(sum[k]) * share }
    }
  }

  @summary.sums.extend(@sums[..@widths.size * outputs])
  @summary.moments.extend(@values[..outputs])
  for first in 0..outputs by lanes {
    squares = gather(@lane_squares[first..], outputs, @round_clocks)
    @summary.moments.extend(squares.first_items(outputs - first))
  }

  for smooth in @smooth_squares[..outputs] {
    @summary.moments.push(u32(smooth.to_int() else panic("it's finite")))
  }

  @summary.end += 1
}

// Sets each lane's sum, and adds to its squares.
inline fn add_rounds(samples: [u8], rounds: u8, edit sums: [u32], edit squares: [u32]) {
  require 0 < sums.size <= lanes * 65_535, squares.size == sums.size

  round = sums.size
  end = rounds * round
  for first in 0..round by group {
    (sum, square) = add_group(samples, first, round, rounds)
    edit to_sums = sums[first..][..group]
    for k in 0..group { to_sums[k] = sum[k] }
    edit to_squares = squares[first..][..group]
    for k in 0..group { to_squares[k] += square[k] }
  }

  for lane, sample in samples[end..] {
    sums[lane] += sample
    squares[lane] += u32(sample) * sample
  }
}

inline fn add_group(
  samples: [u8],
  first: Size,
  round: Size,
  rounds: u8,
) -> ([u32; group], [u32; group]) {
  var sum = [u32(0); group], square = [u32(0); group], at = first
  for n in 0..Int(rounds) {
    invariant every k in 0..group { sum[k] <= 255 * n and square[k] <= 255 * 255 * n }

    sent = samples[at..][..group]
    for k in 0..group {
      invariant every j in 0..group {
        sum[j] <= 255 * (n + Int(j < k)) and square[j] <= 255 * 255 * (n + Int(j < k))
      }

      sum[k] += sent[k]
      square[k] += u32(i32(i16(sent[k])) * i16(sent[k]))
    }

    at += round
  }

  (sum, square)
}

// Adds up the lanes that belong to each of 16 outputs.
inline fn gather(by_lane: [u32], outputs: Size, clocks: Size) -> [u32; lanes] {
  var sum = [u32(0); lanes]
  for clock in 0..clocks {
    more = by_lane[clock * outputs..][..lanes]
    for k in 0..lanes { sum[k] += more[k] }
  }

  sum
}
