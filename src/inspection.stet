// Checks a whole scan without drawing it. Each core reads a part at a time.
import cores
import ./assembly
import ./camera { Arrangement }
import ./faults { Monitor }
import ./findings { Findings, numbers_of }
import ./line_index { Index }
import ./report
import ./scan_file { Cut, Part, Reader, Scan }

pub data Inspection { report: report.Assembly, index: Index }

pub data Inspector { scan: read Scan, arrangement: read Arrangement, max_gap: u32 }

pub fn Inspector.inspect(self, parts: [Part]) -> Inspection {
  notes = @read_on_cores(parts)
  height = assembly.picture_height(@scan.lines(), @arrangement.delays)
  var found = notes.findings.report(@scan.layout.width(), height)
  found.incomplete = assembly.incomplete_rows(notes.index.arrived, @arrangement.delays)
  Inspection { report: found, index: notes.index }
}

// What was found in a stretch of the scan.
type Notes { findings: Findings, index: Index }

fn Notes.append(edit self, later: Notes) {
  @findings.append(later.findings)
  @index.append(later.index)
}

fn Inspector.read_on_cores(self, parts: [Part]) -> Notes {
  claim if succeeds { result.findings.part == @scan.whole() }

  total = cores.fold(
    parts,
    :in_order,
    Notes { findings: Findings.new(@scan.layout), index: Index.new() },
    part => @read(part),
    (edit notes, take later) => notes.append(later),
  ) catch scan_file.Invalid(reason) {
    // As in assembly, it's refused for the flaw that one reader would come to first.
    _ = @scan.each_line(@scan.whole(), 0, @max_gap, _ => {})
    fail reason
  }

  if total.findings.part != @scan.whole() { panic("every part was read") }
  total
}

fn Inspector.read(self, part: Part) -> Notes {
  var reader = Reader.new(@scan, part, 0, @max_gap)
  var monitor = Monitor.new(@scan.layout), index = Index.new()
  while reader.advance() {
    invariant reader.part == part and numbers_of(monitor.seen) == reader.intact

    line = reader.line()
    if line.number >= part.end.line { continue }
    monitor.see(line)
    index.add(Cut { record: reader.next.record - 1, line: line.number })
  }

  Notes { findings: Findings.of(part, reader.losses, [], monitor), index }
}
