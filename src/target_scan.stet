// Reads a scan of the target a part at a time, for the search and for the checks that follow it.
// With part of the target missing, a look-alike could win, so any lost line is a refusal.
import cores
import ./calibration { Refusal }
import ./faults { BitMonitor }
import ./picture { Rows }
import ./scan_file { Line, Part, Scan }
import ./spans { Span }
import ./strips { Adder, Summary }
import ./template { Pattern }

pub data TargetScan { scan: read Scan, pattern: Pattern, parts: List<Part> }

pub fn TargetScan.new(scan: Scan, target: Rows, samples_per_part: Size) -> TargetScan {
  claim if succeeds { identical(result.scan, scan) }

  pattern = pattern_for(scan, target) catch refusal {
    // A flaw or a lost line in the scan itself is reported first.
    if scan.first_lost_line() is some(line) { fail Refusal.lost_line(line) }
    fail refusal
  }

  parts = scan.parts(samples_per_part.ceil_div(scan.layout.samples_per_line()))
  TargetScan { scan, pattern, parts }
}

fn pattern_for(scan: Scan, target: Rows) -> Pattern {
  // `locate` needs a line to spare on each side of the target.
  if scan.lines() < target.height + 2 { fail Refusal.short_scan(scan.lines(), target.height + 2) }
  Pattern.of(target, scan.layout)
}

pub fn TargetScan.each_line(self, part: Part, visit: fn(Line)) {
  var expected = part.start.line
  _ = @scan.each_line(part, 0, u32.max_value(), line => {
    if line.number != expected { fail Refusal.lost_line(expected) }
    if line.number < part.end.line { visit(line) }
    expected += 1
  })
}

// A part's lines, shrunk, and a monitor that has seen them.
pub data Reading { lines: Summary, monitor: BitMonitor }

pub fn TargetScan.read(self, part: Part) -> Reading {
  var adder = Adder.new(@scan.layout, @pattern.strip_widths, part.start.line)
  adder.summary.reserve(part.max_intact_lines())
  var monitor = BitMonitor.new(@scan.layout)
  @each_line(part, line => {
    adder.add(line.samples)
    monitor.see(line)
  })

  Reading { lines: adder.summary, monitor }
}

// Shrinks each part that has any of these lines.
pub fn TargetScan.summarize(self, wanted: [Span]) -> List<Summary> {
  parts =
    @parts.filter(part => wanted.any(lines => not lines.intersection(part.lines()).is_empty()))
  cores.map(parts, part => @read(part).lines)
}
