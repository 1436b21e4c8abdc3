// Watches a scan's lines go by, and keeps only the stretches where the target may be.
//
// A template is level across each strip, so it can't match any variation inside one. A score is
// therefore at most the root of the share of the samples' variance that's between the strips. On
// plain tape nearly all of it is inside them, and so no score there can be near.
import ./camera { Layout }
import ./matching { Stretch, lines_around, min_near_score }
import ./strips { Moments, Summary }
import ./template { Pattern }

// It's a little low, to leave room for rounding.
const min_share = (F64(min_near_score - 1) / 10_000.0).powi(2)

pub type Keep = near_starts | all_starts

pub type Survey {
  keep: Keep,
  height: Size,
  scan_lines: Size,
  next_start: Size = 0,
  recent: Summary,
  window: Window,  // over the lines that the target would cover from the last start
  kept: List<Stretch> = [],
}

pub fn Survey.new(keep: Keep, layout: Layout, scan_lines: Size, pattern: Pattern) -> Survey {
  zeros = List.filled(layout.outputs(), 0.0)
  Survey {
    keep,
    height: pattern.height,
    scan_lines,
    recent: Summary {
      first: 0,
      end: 0,
      outputs: layout.outputs(),
      strips: pattern.strip_widths.size,
    },
    window: Window {
      count: F64(pattern.height * layout.zone_width),
      values: zeros,
      squares: zeros,
      smooth_squares: zeros,
    },
  }
}

// Takes the scan's next lines.
pub fn Survey.add(edit self, lines: Summary) {
  @recent.extend_to(lines.end, lines)
  while @next_start + @height <= @scan_lines and @end_of_lines(@next_start) <= @recent.end {
    @move_window(@next_start)
    if @keep is :all_starts or @window.may_be_near() { @keep_start(@next_start) }
    @next_start += 1
  }

  @recent.drop_before(first_of_lines(@next_start))
}

pub fn Survey.take_stretches(edit self) -> List<Stretch> { replace(edit @kept, []) }

// These bound the lines that are needed to score a start, and to measure on both sides of it.
fn first_of_lines(start: Size) -> Size { max(start - lines_around, 0) }

fn Survey.end_of_lines(self, start: Size) -> Size {
  min(start + @height + lines_around, @scan_lines)
}

fn Survey.move_window(edit self, start: Size) {
  if start == 0 {
    for line in 0..@height { @window.add(@recent.moments_on(line), 1.0) }
  } else {
    @window.add(@recent.moments_on(start - 1), -1.0)
    @window.add(@recent.moments_on(start + @height - 1), 1.0)
  }
}

// Long stretches are cut up, so that the cores can share them.
const starts_per_stretch = 256

fn Survey.keep_start(edit self, start: Size) {
  first_line = first_of_lines(start)
  continues = @kept.last() is some(last)
    and last.lines.end >= first_line
    and start - last.first < starts_per_stretch + @height
  if not continues {
    @kept.push(Stretch { first: start, end: start, lines: @recent.empty_at(first_line) })
  }

  end_line = @end_of_lines(start)
  edit stretch = @kept[@kept.size - 1]
  stretch.end = start + 1
  stretch.lines.extend_to(end_line, @recent)
}

// Each output's moments, added up over `count` samples. They're whole numbers, so they stay exact.
type Window { count: F64, values: List<F64>, squares: List<F64>, smooth_squares: List<F64> }

simd fn Window.add(edit self, line: Moments, sign: F64) {
  add_each(edit @values, line.values, sign)
  add_each(edit @squares, line.squares, sign)
  add_each(edit @smooth_squares, line.smooth_squares, sign)
}

inline fn add_each(edit totals: [F64], more: [u32], sign: F64) {
  require more.size == totals.size

  for i in 0..totals.size { totals[i] += sign * F64(more[i]) }
}

simd fn Window.may_be_near(self) -> Bool {
  require @squares.size == @values.size, @smooth_squares.size == @values.size

  var near = 0
  for i in 0..@values.size {
    level = @values[i] / @count * @values[i]
    variance = @squares[i] - level
    near += Int((variance != 0.0) & (@smooth_squares[i] - level >= min_share * variance))
  }

  near > 0
}
