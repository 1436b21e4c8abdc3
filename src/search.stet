// Searches a scan for the target.
import parallel
import ./calibration { Fit, Refusal }
import ./camera { Arrangement }
import ./matching { Stretch }
import ./picture { Picture }
import ./scan_file { Part, Scan }
import ./strips { Adder }
import ./template { Pattern }

pub fn calibrate(scan: Scan, take target: Picture) -> Arrangement {
  calibration.combine(winners(scan, target), scan.layout.zone_width)
}

// Returns the fit that's picked for each output.
pub fn winners(scan: Scan, take target: Picture) -> List<Fit> {
  pattern = pattern_for(scan, target) catch refusal {
    each_line(scan, scan.whole(), _ => {})  // A flaw in the scan itself is reported first.
    fail refusal
  }

  var adder = Adder.new(scan.layout, pattern.strip_widths, 0)
  each_line(scan, scan.whole(), samples => adder.add(samples))
  last_start = scan.lines() - pattern.height
  stretch = Stretch { first: 0, end: last_start + 1, lines: adder.summary }
  parallel.filled_by(scan.layout.outputs(), output => {
    matching.fits_in(stretch, output, pattern).winner(output, pattern, last_start)
  })
}

fn pattern_for(scan: Scan, take target: Picture) -> Pattern {
  // `locate` needs a line to spare on each side of the target.
  if scan.lines() < target.height + 2 { fail Refusal.short_scan(scan.lines(), target.height + 2) }
  Pattern.of(target, scan.layout)
}

// With part of the target missing, a look-alike could win, so a gap of any length is a refusal.
fn each_line(scan: Scan, part: Part, visit: fn([u8])) {
  var expected = part.start.line
  _ = scan.each_line(part, 0, u32.max_value(), line => {
    if line.number != expected { fail Refusal.lost_line(expected) }
    if line.number < part.end.line { visit(line.samples) }
    expected += 1
  })
}
