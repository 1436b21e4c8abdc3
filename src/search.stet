// Searches a scan for the target, on all cores. They shrink its parts' lines as they read them, a
// survey keeps the stretches where the target may be, and only those are scored.
import cores
import parallel
import ./calibration { Fit }
import ./faults { BitMonitor }
import ./matching { Fits, Stretch }
import ./survey { Keep, Survey }
import ./target_scan { TargetScan }
import ./template { Pattern }

// What the survey has kept is scored after about `sums_per_batch` sums, which bounds the memory for
// them.
pub data Search { source: read TargetScan, sums_per_batch: Size }

// What one reading of the whole scan finds. The test samples are watched as it goes, since reading
// the scan again for them would take nearly as long as the search.
pub data Sweep { fits: List<Fits>, monitor: BitMonitor }

// Looks for every output's near fits.
pub fn Search.first_sweep(self) -> Sweep {
  // It has each output's fits at that output's own index.
  claim if succeeds {
    result.fits.size == @source.scan.layout.outputs()
      and last Search.sweep(_, _, asked) returned swept
      and identical(swept, result)
      and every output in 0..result.fits.size { asked.get(output) == output }
  }

  @sweep(:near_starts, List.filled_by(@source.scan.layout.outputs(), i => i))
}

// Picks a fit for each output, given those that the first sweep found.
pub fn Search.winners(self, near_fits: [Fits]) -> List<Fit> {
  // Each output in turn is judged on its near fits, or on all that another sweep found for it.
  claim before Fits.winner(fits, output, _, _) {
    output == Fits.winner.calls.size
      and (fits == near_fits[output]
        or any Search.sweep(_, _, asked) returned swept {
          any i in 0..min(asked.size, swept.fits.size) {
            asked[i] == output and fits == swept.fits[i]
          }
        })
  }

  claim if succeeds {
    result.size == near_fits.size
      and every Fits.winner(_, output, _, _) returned winner { result.get(output) == winner }
  }

  // Every winner is checked for a second pass.
  claim if succeeds {
    every winner in result { calibration.check_same_pass(winner, _, result, _) returned _ }
  }

  var found = List<Fit>()
  for output, near in near_fits {
    // Each earlier output has been judged once, and has its winner.
    invariant found.size == output and Fits.winner.calls.size == output

    // An output with no near fit is about to be refused, and its best score may be anywhere.
    fits = if near.has_near() { near } else { @sweep(:all_starts, [output]).fits[0] }
    found.push(fits.winner(output, @source.pattern, @source.scan.lines() - @source.pattern.height))
  }

  for output, near in near_fits {
    calibration.check_same_pass(found[output], near.guesses(), found, @source.pattern.height)
  }

  found
}

// Finds the fits of each of these outputs.
fn Search.sweep(self, keep: Keep, outputs: [Size]) -> Sweep {
  // It goes through the whole scan, and has what's found in every stretch that the survey kept.
  claim if succeeds {
    result.fits.size == outputs.size
      and last Survey.is_done returned true
      and every Survey.take_stretches returned stretches {
        has_fits_in(result.fits, stretches, outputs, @source.pattern)
      }
  }

  var fits = List.filled(outputs.size, Fits {})
  var survey = Survey.new(keep, @source.scan.layout, @source.scan.lines(), @source.pattern)
  var monitor = BitMonitor.new(@source.scan.layout)
  sums_per_part =
    @source.parts[0].end.record * @source.scan.layout.outputs() * @source.pattern.strip_widths.size
  for batch in @source.parts.chunks(@sums_per_batch.ceil_div(sums_per_part)) {
    invariant fits.size == outputs.size
      and every Survey.take_stretches returned stretches {
        has_fits_in(fits, stretches, outputs, @source.pattern)
      }

    (survey, monitor) = cores.fold(
      batch,
      :in_order,
      (survey, monitor),
      part => @source.read(part),
      (edit seen, take later) => {
        seen.0.add(later.lines)
        seen.1.append(later.monitor)
      },
    )
    add_fits(edit fits, survey.take_stretches(), outputs, @source.pattern)
  }

  if not survey.is_done() { panic("the survey has had every line") }
  Sweep { fits, monitor }
}

spec fn has_fits_in(fits: [Fits], stretches: [Stretch], outputs: [Size], pattern: Pattern) -> Bool {
  fits.size == outputs.size and every stretch in stretches {
    every i, output in outputs {
      includes(fits[i], matching.fits_in(stretch, output, pattern))
    }
  }
}

spec fn includes(all: Fits, some_of: Fits) -> Bool {
  (every fit in some_of.on_lines { all.on_lines.has(fit) })
    and every found in some_of.between { all.between.has(found) }
}

fn add_fits(edit fits: [Fits], stretches: [Stretch], outputs: [Size], pattern: Pattern) {
  require fits.size == outputs.size
  claim has_fits_in(fits, stretches, outputs, pattern)
  claim every i in 0..fits.size { includes(fits[i], (old fits)[i]) }

  scored = parallel.filled_by(stretches.size * outputs.size, i => {
    matching.fits_in(stretches[i / outputs.size], outputs[i % outputs.size], pattern)
  })

  for i, more in scored {
    invariant every j in 0..i { includes(fits[j % outputs.size], scored[j]) }

    fits[i % outputs.size].append(more)
  }

  prove every s, stretch in stretches {
    every i, output in outputs {
      at = s * outputs.size + i
      0 <= at < scored.size
        and at / outputs.size == s
        and at % outputs.size == i
        and scored[at] == matching.fits_in(stretch, output, pattern)
        and includes(fits[i], scored[at])
    }
  }
}
