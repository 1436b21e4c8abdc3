// Searches a scan for the target, on all cores. They shrink its parts' lines as they read them, a
// survey keeps the stretches where the target may be, and only those are scored.
import cores
import parallel
import ./calibration { Fit, Refusal, nearest_line, one_line }
import ./camera { Arrangement, Delays }
import ./clipping { Extremes }
import ./faults { BitMonitor }
import ./matching { Fits, Stretch, lines_around }
import ./picture { Rows }
import ./report
import ./scan_file { Line, Part, Scan }
import ./strips { Adder, Summary }
import ./survey { Keep, Survey }
import ./template { Pattern }

// How the work is divided, which never changes its result. What the survey has kept is scored after
// about `sums_per_batch` sums, which bounds the memory for them.
pub data Portions { samples_per_part: Size = 1 << 20, sums_per_batch: Size = 4 << 20 }

pub fn calibrate(scan: Scan, target: Rows, portions: Portions = Portions {}) -> Arrangement {
  // An arrangement is made of the search's winners, and only once they've passed every check.
  claim if succeeds {
    last Search.winners returned (picked, _)
      and clipping.check(_, picked, _) returned _
      and calibration.combine(picked, _) returned result
      and calibration.check_undistorted(picked, _, result.delays) returned _
      and every output in 0..picked.size {
        calibration.check_not_cut_off(output, _, picked, _) returned _
      }
  }

  // And never if a test sample was wrong, on any line that the search watched.
  claim if succeeds {
    last Search.winners returned (_, watched)
      and every output: Int { not watched.is_faulty(output) }
  }

  search = Search.new(scan, target, portions)
  (winners, monitor) = search.winners()

  // This comes first, since clipped starts can seem to be anywhere.
  extremes = search.check_clipping(winners)
  arrangement = calibration.combine(winners, scan.layout.zone_width)
  search.check_ends(winners)
  search.check_distortion(winners, extremes, arrangement.delays)
  check_test_samples(monitor, arrangement)
  arrangement
}

// A stuck bit changes an output's pixels too, which can move its start.
fn check_test_samples(monitor: BitMonitor, arrangement: Arrangement) {
  found = monitor.finish()
  if found.is_empty() { return }
  fail Refusal.faulty_outputs(found.map(faulty => report.faulty_output(faulty, arrangement)))
}

pub type Search { scan: read Scan, pattern: Pattern, parts: List<Part>, sums_per_batch: Size }

pub fn Search.new(scan: Scan, target: Rows, portions: Portions) -> Search {
  pattern = pattern_for(scan, target) catch refusal {
    each_line(scan, scan.whole(), _ => {})  // A flaw in the scan itself is reported first.
    fail refusal
  }

  Search {
    scan,
    pattern,
    parts: scan.parts(portions.samples_per_part.ceil_div(scan.layout.samples_per_line())),
    sums_per_batch: portions.sums_per_batch,
  }
}

// Returns the fit that's picked for each output, and a monitor that has seen the whole scan.
pub fn Search.winners(self) -> (List<Fit>, BitMonitor) {
  // Each output in turn is judged on all that a search found for it.
  claim before Fits.winner(fits, output, _, _) {
    output == Fits.winner.calls.size
      and any Search.fits(_, _, asked) returned (all, _) {
        any i in 0..min(asked.size, all.size) { asked[i] == output and fits == all[i] }
      }
  }

  claim if succeeds {
    result.0.size == @scan.layout.outputs()
      and every Fits.winner(_, output, _, _) returned winner { result.0.get(output) == winner }
  }

  // Every winner is checked for a second pass.
  claim if succeeds {
    every winner in result.0 {
      calibration.check_same_pass(winner, _, result.0, _) returned _
    }
  }

  var found = List<Fit>()
  (near_fits, monitor) = @fits(:near_starts, List.filled_by(@scan.layout.outputs(), i => i))
  for output, near in near_fits {
    invariant found.size == output and Fits.winner.calls.size == output

    // An output with no near fit is about to be refused, and its best score may be anywhere.
    fits = if near.has_near() { near } else { @fits(:all_starts, [output]).0[0] }
    found.push(fits.winner(output, @pattern, @scan.lines() - @pattern.height))
  }

  for output, near in near_fits {
    calibration.check_same_pass(found[output], near.guesses(), found, @pattern.height)
  }

  (found, monitor)
}

// Returns the fits of each of these outputs. It watches the test samples as it goes, since reading
// the scan again would take nearly as long as the search.
fn Search.fits(self, keep: Keep, outputs: [Size]) -> (List<Fits>, BitMonitor) {
  // It goes through the whole scan, and has what's found in every stretch that the survey kept.
  claim if succeeds {
    result.0.size == outputs.size
      and last Survey.is_done returned true
      and every Survey.take_stretches returned stretches {
        has_fits_in(result.0, stretches, outputs, @pattern)
      }
  }

  var fits = List.filled(outputs.size, Fits {})
  var survey = Survey.new(keep, @scan.layout, @scan.lines(), @pattern)
  var monitor = BitMonitor.new(@scan.layout)
  sums_per_part = @parts[0].end.record * @scan.layout.outputs() * @pattern.strip_widths.size
  for batch in @parts.chunks(@sums_per_batch.ceil_div(sums_per_part)) {
    invariant fits.size == outputs.size
      and every Survey.take_stretches returned stretches {
        has_fits_in(fits, stretches, outputs, @pattern)
      }

    (survey, monitor) = cores.fold(
      batch,
      :in_order,
      (survey, monitor),
      part => @read(part),
      (edit seen, take later) => {
        seen.0.add(later.lines)
        seen.1.append(later.monitor)
      },
    )
    add_fits(edit fits, survey.take_stretches(), outputs, @pattern)
  }

  if not survey.is_done() { panic("the survey has had every line") }
  (fits, monitor)
}

spec fn has_fits_in(fits: [Fits], stretches: [Stretch], outputs: [Size], pattern: Pattern) -> Bool {
  fits.size == outputs.size and every stretch in stretches {
    every i, output in outputs {
      includes(fits[i], matching.fits_in(stretch, output, pattern))
    }
  }
}

spec fn includes(all: Fits, some_of: Fits) -> Bool {
  (every fit in some_of.on_lines { all.on_lines.has(fit) })
    and every found in some_of.between { all.between.has(found) }
}

fn add_fits(edit fits: [Fits], stretches: [Stretch], outputs: [Size], pattern: Pattern) {
  require fits.size == outputs.size
  claim has_fits_in(fits, stretches, outputs, pattern)
  claim every i in 0..fits.size { includes(fits[i], (old fits)[i]) }

  scored = parallel.filled_by(stretches.size * outputs.size, i => {
    matching.fits_in(stretches[i / outputs.size], outputs[i % outputs.size], pattern)
  })

  for i, more in scored {
    invariant every j in 0..i { includes(fits[j % outputs.size], scored[j]) }

    fits[i % outputs.size].append(more)
  }

  prove every s, stretch in stretches {
    every i, output in outputs {
      at = s * outputs.size + i
      0 <= at < scored.size
        and at / outputs.size == s
        and at % outputs.size == i
        and scored[at] == matching.fits_in(stretch, output, pattern)
        and includes(fits[i], scored[at])
    }
  }
}

// Refuses clipping both ways, and returns each output's counts.
fn Search.check_clipping(self, winners: [Fit]) -> List<Extremes> {
  starts = winners.map(winner => nearest_line(winner.start))
  var counts = List.filled(winners.size, Extremes {})
  for part in @parts {
    if not starts.any(start => part.start.line - @pattern.height <= start <= part.end.line) {
      continue
    }

    each_line(@scan, part, line => {
      clipping.count(edit counts, line.number, line.samples, starts, @pattern.height)
    })
  }

  clipping.check(counts, winners, @pattern.height * @scan.layout.zone_width)
  counts
}

// The search only tried the starts that have the whole target in the scan. This tries the others.
fn Search.check_ends(self, winners: [Fit]) {
  // No output is left out: each is checked against the fits of its own samples and route.
  claim before calibration.check_not_cut_off(output, cut_offs, _, _) {
    any ends: matching.Ends {
      cut_offs == ends.fits(output, winners[output].route, @pattern)
    }
  }

  (height, lines) = (@pattern.height, @scan.lines())
  parts = @summarize_where(part => part.start.line < height or lines - height < part.end.line)
  ends = matching.Ends {
    opening: strips.excerpt(parts, 0, height),
    closing: strips.excerpt(parts, lines - height, lines),
  }

  fits = parallel.filled_by(winners.size, i => ends.fits(i, winners[i].route, @pattern))
  for output, cut_offs in fits {
    calibration.check_not_cut_off(output, cut_offs, winners, height)
  }
}

fn Search.check_distortion(self, winners: [Fit], extremes: [Extremes], delays: Delays) {
  spans = winners.map(winner => {
    line = winner.start / one_line
    (max(line - lines_around, 0), min(line + @pattern.height + lines_around, @scan.lines()))
  })

  parts = @summarize_where(part => {
    spans.any(((first, end)) => first < part.end.line and part.start.line < end)
  })

  distortions = parallel.filled_by(winners.size, i => {
    (first, end) = spans[i]
    lines = strips.excerpt(parts, first, end)
    matching.distortion(lines, i, winners[i], @pattern, extremes[i].may_clip)
  })

  calibration.check_undistorted(winners, distortions, delays)
}

fn Search.summarize_where(self, is_wanted: fn(Part) -> Bool) -> List<Summary> {
  cores.map(@parts.filter(is_wanted), part => @read(part).lines)
}

data Reading { lines: Summary, monitor: BitMonitor }

fn Search.read(self, part: Part) -> Reading {
  var adder = Adder.new(@scan.layout, @pattern.strip_widths, part.start.line)
  adder.summary.reserve(part.max_intact_lines())
  var monitor = BitMonitor.new(@scan.layout)
  each_line(@scan, part, line => {
    adder.add(line.samples)
    monitor.see(line)
  })

  Reading { lines: adder.summary, monitor }
}

fn pattern_for(scan: Scan, target: Rows) -> Pattern {
  // `locate` needs a line to spare on each side of the target.
  if scan.lines() < target.height + 2 { fail Refusal.short_scan(scan.lines(), target.height + 2) }
  Pattern.of(target, scan.layout)
}

// With part of the target missing, a look-alike could win, so a gap of any length is a refusal.
fn each_line(scan: Scan, part: Part, visit: fn(Line)) {
  var expected = part.start.line
  _ = scan.each_line(part, 0, u32.max_value(), line => {
    if line.number != expected { fail Refusal.lost_line(expected) }
    if line.number < part.end.line { visit(line) }
    expected += 1
  })
}
