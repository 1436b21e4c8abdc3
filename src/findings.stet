// Gathers what's found in each part of a scan into its report.
import ./assembly { IncompleteRows }
import ./camera { Layout }
import ./faults { Monitor, Seen }
import ./report
import ./scan_file { Cut, Losses, Part }

// What there is to report of a stretch of a scan.
pub type Findings {
  pub readonly part: Part,
  losses: Losses,
  incomplete: List<IncompleteRows>,
  pub readonly monitor: Monitor,
}
  // Every line and record of it was either watched for faults, or is among the losses.
  claim @losses.are_of(@part, numbers_of(@monitor.seen))

pub spec fn numbers_of(lines: [Seen]) -> [u32] { lines.map(line => line.number) }

// There's nothing to report before the scan begins.
pub fn Findings.new(layout: Layout) -> Findings {
  start = Cut { record: 0, line: 0 }
  Findings {
    part: Part { start, end: start },
    losses: Losses {},
    incomplete: [],
    monitor: Monitor.new(layout),
  }
}

pub fn Findings.of(
  part: Part,
  take losses: Losses,
  take incomplete: List<IncompleteRows>,
  take monitor: Monitor,
) -> Findings {
  proved require losses.are_of(part, numbers_of(monitor.seen))

  Findings { part, losses, incomplete, monitor }
}

pub fn Findings.append(edit self, later: Findings) {
  require later.part.start == @part.end
  claim @part == Part { start: old @part.start, end: later.part.end }
  claim @monitor.seen == old @monitor.seen + later.monitor.seen

  @part.end = later.part.end
  @losses.append(later.losses)
  for rows in later.incomplete { assembly.note_incomplete(edit @incomplete, rows) }
  @monitor.append(later.monitor)
}

pub fn Findings.report(self, width: Size, height: Size) -> report.Assembly {
  spec seen = @monitor.seen
  spec outputs = @monitor.outputs()

  // It has every loss and every faulty output, and no others.
  claim result.losses.are_of(@part, numbers_of(seen))
  claim faults.are_faults_of(result.faults, seen, outputs)

  // A clean scan had every line, an intact line or its repeat in every record, and no faulty
  // output.
  claim result.is_clean()
    == (seen.size + @losses.repeated_records == @part.end.record - @part.start.record
      and (every number in @part.start.line..@part.end.line {
        any line in seen { line.number == number }
      })
      and every output in 0..outputs {
        not faults.has_bad_bits(seen, output, outputs)
          and not faults.is_frozen(seen, output, outputs)
      })

  prove if @losses.lines.first() is some(lost) {
    @losses.has(lost.start) and not (any line in seen { line.number == lost.start })
  }

  found = @monitor.finish()
  prove if found.first() is some(faulty) {
    faults.has_bad_bits(seen, faulty.output, outputs)
      or faults.is_frozen(seen, faulty.output, outputs)
  }

  report.Assembly { width, height, losses: @losses, incomplete: @incomplete, faults: found }
}
