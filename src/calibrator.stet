// Calibrates a camera from a scan of the target. It runs the search, and then each check that can
// still refuse the winners, with the measurements that the check needs.
import parallel
import ./calibration { Distortion, Fit, Refusal, nearest_line, one_line }
import ./camera { Arrangement }
import ./clipping { Extremes }
import ./faults { BitMonitor }
import ./matching { lines_around }
import ./picture { Rows }
import ./scan_file { Scan }
import ./search { Search }
import ./spans { Span }
import ./strips
import ./target_scan { TargetScan }

// How the work is divided, which never changes its result.
pub data Portions { samples_per_part: Size = 1 << 20, sums_per_batch: Size = 4 << 20 }

pub fn calibrate(scan: Scan, target: Rows, portions: Portions = Portions {}) -> Arrangement {
  // The winners are picked from all that the search found.
  claim before Search.winners(_, fits) {
    last Search.first_sweep returned swept and fits == swept.fits
  }

  // An arrangement is made of the search's winners, and only once they've passed every check.
  claim if succeeds {
    last Search.winners returned picked
      and picked.size == scan.layout.outputs()
      and clipping.check(_, picked, _) returned _
      and calibration.combine(picked, _) returned result
      and calibration.check_undistorted(picked, _, result.delays) returned _
      and every output in 0..picked.size {
        calibration.check_not_cut_off(output, _, picked, _) returned _
      }
  }

  // And never if a test sample was wrong, on any line that the search watched.
  claim if succeeds {
    last Search.first_sweep returned swept
      and every output: Int { not swept.monitor.is_faulty(output) }
  }

  source = TargetScan.new(scan, target, portions.samples_per_part)
  search = Search { source, sums_per_batch: portions.sums_per_batch }
  sweep = search.first_sweep()
  winners = search.winners(sweep.fits)

  // This comes first, since clipped starts can seem to be anywhere.
  extremes = count_extremes(source, winners)
  clipping.check(extremes, winners, target.height * scan.layout.zone_width)

  arrangement = calibration.combine(winners, scan.layout.zone_width)
  check_ends(source, winners)
  distortions = measure_distortions(source, winners, extremes)
  calibration.check_undistorted(winners, distortions, arrangement.delays)
  check_test_samples(sweep.monitor, arrangement)
  arrangement
}

fn count_extremes(source: TargetScan, winners: [Fit]) -> List<Extremes> {
  starts = winners.map(winner => nearest_line(winner.start))
  var counts = List.filled(winners.size, Extremes {})
  for part in source.parts {
    if not starts.any(start => part.start.line - source.pattern.height <= start <= part.end.line) {
      continue
    }

    source.each_line(part, line => {
      clipping.count(edit counts, line.number, line.samples, starts, source.pattern.height)
    })
  }

  counts
}

// The search only tried the starts that have the whole target in the scan. This tries the others.
fn check_ends(source: TargetScan, winners: [Fit]) {
  // No output is left out: each is checked against the fits of its own samples and route.
  claim before calibration.check_not_cut_off(output, cut_offs, _, _) {
    any ends: matching.Ends {
      cut_offs == ends.fits(output, winners[output].route, source.pattern)
    }
  }

  (height, lines) = (source.pattern.height, source.scan.lines())
  (opening, closing) = (Span { start: 0, end: height }, Span { start: lines - height, end: lines })
  parts = source.summarize([opening, closing])
  ends = matching.Ends {
    opening: strips.excerpt(parts, opening),
    closing: strips.excerpt(parts, closing),
  }

  fits = parallel.filled_by(winners.size, i => ends.fits(i, winners[i].route, source.pattern))
  for output, cut_offs in fits {
    calibration.check_not_cut_off(output, cut_offs, winners, height)
  }
}

fn measure_distortions(
  source: TargetScan,
  winners: [Fit],
  extremes: [Extremes],
) -> List<Distortion> {
  covered = winners.map(winner => {
    line = winner.start / one_line
    Span {
      start: line - lines_around,
      end: line + source.pattern.height + lines_around,
    }.intersection(source.scan.whole().lines())
  })

  parts = source.summarize(covered)
  parallel.filled_by(winners.size, i => {
    lines = strips.excerpt(parts, covered[i])
    matching.distortion(lines, i, winners[i], source.pattern, extremes[i].may_clip)
  })
}

// A stuck bit changes an output's pixels too, which can move its start.
fn check_test_samples(monitor: BitMonitor, arrangement: Arrangement) {
  found = monitor.finish()
  if not found.is_empty() { fail Refusal.faulty_outputs(found, arrangement) }
}
