// Watches a scan's lines go by, and keeps only the stretches where the target may be.
//
// A template is level across each strip, so it can't match any variation inside one. A score is
// therefore at most the root of the share of the samples' variance that's between the strips. On
// plain tape nearly all of it is inside them, and so no score there can be near.
import ./camera { Layout }
import ./matching { Stretch, lines_around, min_near_score }
import ./strips { Moments, Summary }
import ./template { Pattern }

// It's a little low, to leave room for rounding.
const min_share = (F64(min_near_score - 1) / 10_000.0).powi(2)

pub type Keep = near_starts | all_starts

pub type Survey {
  keep: Keep,
  height: Size,
  scan_lines: Size,
  next_start: Size = 0,
  recent: Summary,
  zone_width: Size,
  window: List<Moments>,  // each output's, over the lines that the last start covers
  kept: List<Stretch> = [],
}
  claim every stretch in @kept {
    stretch.first <= @next_start and stretch.end <= @next_start + 1
  }

pub fn Survey.new(keep: Keep, layout: Layout, scan_lines: Size, pattern: Pattern) -> Survey {
  Survey {
    keep,
    height: pattern.height,
    scan_lines,
    recent: Summary {
      first: 0,
      end: 0,
      outputs: layout.outputs(),
      strips: pattern.strip_widths.size,
    },
    zone_width: layout.zone_width,
    window: List.filled(layout.outputs(), Moments {}),
  }
}

// Takes the scan's next lines.
pub fn Survey.add(edit self, lines: Summary) {
  // It judges each start in turn, and keeps every one that isn't ruled out.
  claim every start in old @next_start..@next_start {
    covers(@kept, start) or Survey.is_promising(_, start) returned false
  }

  claim every start: Int {
    if covers(old @kept, start) { covers(@kept, start) }
  }

  @recent.extend_to(lines.end, lines)
  while @next_start + @height <= @scan_lines and @end_of_lines(@next_start) <= @recent.end {
    if @is_promising(@next_start) { @keep_start(@next_start) }
    @next_start += 1
  }

  @recent.drop_before(first_of_lines(@next_start))
}

spec fn covers(stretches: [Stretch], start: Int) -> Bool {
  any stretch in stretches { stretch.first <= start < stretch.end }
}

fn Survey.is_promising(edit self, start: Size) -> Bool {
  claim result or (@keep is :near_starts and may_be_near returned false)

  @move_window(start)
  @keep is :all_starts or may_be_near(@window, F64(@height * @zone_width))
}

pub fn Survey.take_stretches(edit self) -> List<Stretch> {
  claim identical(result, old @kept) and @kept.is_empty()

  replace(edit @kept, [])
}

// Whether every start has been judged, and all that were kept have been taken.
pub fn Survey.is_done(self) -> Bool { @next_start + @height > @scan_lines and @kept.is_empty() }

// These bound the lines that are needed to score a start, and to measure on both sides of it.
fn first_of_lines(start: Size) -> Size { max(start - lines_around, 0) }

fn Survey.end_of_lines(self, start: Size) -> Size {
  min(start + @height + lines_around, @scan_lines)
}

fn Survey.move_window(edit self, start: Size) {
  if start == 0 {
    for line in 0..@height { add_each(edit @window, @recent.moments_on(line), 1.0) }
  } else {
    add_each(edit @window, @recent.moments_on(start - 1), -1.0)
    add_each(edit @window, @recent.moments_on(start + @height - 1), 1.0)
  }
}

// Long stretches are cut up, so that the cores can share them.
const starts_per_stretch = 256

fn Survey.keep_start(edit self, start: Size) {
  proved require start == @next_start
  claim @next_start == start and covers(@kept, start)
  claim every other: Int {
    if covers(old @kept, other) { covers(@kept, other) }
  }

  first_line = first_of_lines(start)
  max_starts = starts_per_stretch + @height
  continues =
    @kept.last() is some(last) and last.lines.end >= first_line and start - last.first < max_starts
  if not continues {
    var lines = @recent.empty_at(first_line)
    lines.reserve(@end_of_lines(start + max_starts) - first_line)
    @kept.push(Stretch { first: start, end: start, lines })
  }

  end_line = @end_of_lines(start)
  edit stretch = @kept[@kept.size - 1]
  stretch.end = start + 1
  stretch.lines.extend_to(end_line, @recent)
}

simd fn add_each(edit totals: [Moments], line: [Moments], sign: F64) {
  require line.size == totals.size

  for i in 0..totals.size {
    totals[i].values += sign * line[i].values
    totals[i].squares += sign * line[i].squares
    totals[i].smooth_squares += sign * line[i].smooth_squares
  }
}

// Whether any output's `count` samples could get a near score.
simd fn may_be_near(window: [Moments], count: F64) -> Bool {
  var near = 0
  for seen in window {
    level = seen.values / count * seen.values
    variance = seen.squares - level
    near += Int((variance != 0.0) & (seen.smooth_squares - level >= min_share * variance))
  }

  near > 0
}
