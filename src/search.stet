// Searches a scan for the target, on all cores. They shrink its parts' lines as they read them, a
// survey keeps the stretches where the target may be, and only those are scored.
import cores
import parallel
import ./calibration { Fit }
import ./faults { BitMonitor }
import ./matching { Fits, Stretch }
import ./survey { Keep, Survey }
import ./target_scan { TargetScan }
import ./template { Pattern }

// What the survey has kept is scored after about `sums_per_batch` sums, which bounds the memory for
// them.
pub data Search { source: read TargetScan, sums_per_batch: Size }

// Returns the fit that's picked for each output, and a monitor that has seen the whole scan.
pub fn Search.winners(self) -> (List<Fit>, BitMonitor) {
  // Each output in turn is judged on all that a search found for it.
  claim before Fits.winner(fits, output, _, _) {
    output == Fits.winner.calls.size
      and any Search.fits(_, _, asked) returned (all, _) {
        any i in 0..min(asked.size, all.size) { asked[i] == output and fits == all[i] }
      }
  }

  claim if succeeds {
    result.0.size == @source.scan.layout.outputs()
      and every Fits.winner(_, output, _, _) returned winner { result.0.get(output) == winner }
  }

  // Every winner is checked for a second pass.
  claim if succeeds {
    every winner in result.0 {
      calibration.check_same_pass(winner, _, result.0, _) returned _
    }
  }

  var found = List<Fit>()
  (near_fits, monitor) = @fits(:near_starts, List.filled_by(@source.scan.layout.outputs(), i => i))
  for output, near in near_fits {
    invariant found.size == output and Fits.winner.calls.size == output

    // An output with no near fit is about to be refused, and its best score may be anywhere.
    fits = if near.has_near() { near } else { @fits(:all_starts, [output]).0[0] }
    found.push(fits.winner(output, @source.pattern, @source.scan.lines() - @source.pattern.height))
  }

  for output, near in near_fits {
    calibration.check_same_pass(found[output], near.guesses(), found, @source.pattern.height)
  }

  (found, monitor)
}

// Returns the fits of each of these outputs. It watches the test samples as it goes, since reading
// the scan again would take nearly as long as the search.
fn Search.fits(self, keep: Keep, outputs: [Size]) -> (List<Fits>, BitMonitor) {
  // It goes through the whole scan, and has what's found in every stretch that the survey kept.
  claim if succeeds {
    result.0.size == outputs.size
      and last Survey.is_done returned true
      and every Survey.take_stretches returned stretches {
        has_fits_in(result.0, stretches, outputs, @source.pattern)
      }
  }

  var fits = List.filled(outputs.size, Fits {})
  var survey = Survey.new(keep, @source.scan.layout, @source.scan.lines(), @source.pattern)
  var monitor = BitMonitor.new(@source.scan.layout)
  sums_per_part =
    @source.parts[0].end.record * @source.scan.layout.outputs() * @source.pattern.strip_widths.size
  for batch in @source.parts.chunks(@sums_per_batch.ceil_div(sums_per_part)) {
    invariant fits.size == outputs.size
      and every Survey.take_stretches returned stretches {
        has_fits_in(fits, stretches, outputs, @source.pattern)
      }

    (survey, monitor) = cores.fold(
      batch,
      :in_order,
      (survey, monitor),
      part => @source.read(part),
      (edit seen, take later) => {
        seen.0.add(later.lines)
        seen.1.append(later.monitor)
      },
    )
    add_fits(edit fits, survey.take_stretches(), outputs, @source.pattern)
  }

  if not survey.is_done() { panic("the survey has had every line") }
  (fits, monitor)
}

spec fn has_fits_in(fits: [Fits], stretches: [Stretch], outputs: [Size], pattern: Pattern) -> Bool {
  fits.size == outputs.size and every stretch in stretches {
    every i, output in outputs {
      includes(fits[i], matching.fits_in(stretch, output, pattern))
    }
  }
}

spec fn includes(all: Fits, some_of: Fits) -> Bool {
  (every fit in some_of.on_lines { all.on_lines.has(fit) })
    and every found in some_of.between { all.between.has(found) }
}

fn add_fits(edit fits: [Fits], stretches: [Stretch], outputs: [Size], pattern: Pattern) {
  require fits.size == outputs.size
  claim has_fits_in(fits, stretches, outputs, pattern)
  claim every i in 0..fits.size { includes(fits[i], (old fits)[i]) }

  scored = parallel.filled_by(stretches.size * outputs.size, i => {
    matching.fits_in(stretches[i / outputs.size], outputs[i % outputs.size], pattern)
  })

  for i, more in scored {
    invariant every j in 0..i { includes(fits[j % outputs.size], scored[j]) }

    fits[i % outputs.size].append(more)
  }

  prove every s, stretch in stretches {
    every i, output in outputs {
      at = s * outputs.size + i
      0 <= at < scored.size
        and at / outputs.size == s
        and at % outputs.size == i
        and scored[at] == matching.fits_in(stretch, output, pattern)
        and includes(fits[i], scored[at])
    }
  }
}
