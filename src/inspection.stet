// Checks a whole scan without drawing it. Each core reads a part at a time.
import cores
import ./assembly
import ./camera { Arrangement, Color }
import ./faults { Monitor }
import ./findings { Findings, numbers_of }
import ./flaws { BadFrames, Flaws }
import ./framing { Framing }
import ./line_index { Index }
import ./report
import ./scan_file { Cut, Part, Reader, Scan }
import ./spans { Span, Spans }

// `lost` has the lines that were lost, and `frozen` has each output's frozen runs.
pub type Inspection {
  pub readonly report: report.Assembly,
  pub readonly index: Index,
  bad_frames: BadFrames,
  lost: Spans,
  frozen: List<Spans>,
}

pub fn Inspection.framing(self) -> Framing { @bad_frames.framing }

pub fn Inspection.flaws(self, frame: Size) -> Flaws {
  var faulty_outputs = List<Size>()
  for output in 0..@frozen.size {
    if @bad_frames.has(output, frame) or @shows_freeze(output, frame) {
      faulty_outputs.push(output)
    }
  }

  has_lost_lines = Color.all.any(color => @lost.meets(@lines_in(frame, color)))
  Flaws { has_lost_lines, faulty_outputs }
}

fn Inspection.shows_freeze(self, output: Size, frame: Size) -> Bool {
  lines = @lines_in(frame, @bad_frames.arrangement.outputs[output].color)
  @frozen[output].meeting(lines).any(run => @index.arrived.meets(run.intersection(lines)))
}

fn Inspection.lines_in(self, frame: Size, color: Color) -> Span {
  assembly.lines_that_saw(@framing().rows(frame), color, @bad_frames.arrangement.delays)
}

pub data Inspector {
  scan: read Scan,
  arrangement: read Arrangement,
  framing: Framing,
  max_gap: u32,
}

pub fn Inspector.inspect(self, parts: [Part]) -> Inspection {
  notes = @read_on_cores(parts)
  var found = notes.findings.report(@scan.layout.width(), @framing.picture_rows)
  found.incomplete = assembly.incomplete_rows(notes.index.arrived, @arrangement.delays)
  Inspection {
    lost: flaws.lost_lines(found.losses),
    frozen: flaws.frozen_lines(found.faults, @arrangement.outputs.size),
    report: found,
    index: notes.index,
    bad_frames: notes.bad_frames,
  }
}

// What was found in a stretch of the scan.
type Notes { findings: Findings, index: Index, bad_frames: BadFrames }

fn Notes.append(edit self, later: Notes) {
  @findings.append(later.findings)
  @index.append(later.index)
  @bad_frames.append(later.bad_frames)
}

fn Inspector.read_on_cores(self, parts: [Part]) -> Notes {
  claim if succeeds { result.findings.part == @scan.whole() }

  total = cores.fold(
    parts,
    :in_order,
    Notes {
      findings: Findings.new(@scan.layout),
      index: Index.new(),
      bad_frames: BadFrames.new(@framing, @arrangement),
    },
    part => @read(part),
    (edit notes, take later) => notes.append(later),
  ) catch scan_file.Invalid(reason) {
    // As in assembly, it's refused for the flaw that one reader would come to first.
    _ = @scan.each_line(@scan.whole(), 0, @max_gap, _ => {})
    fail reason
  }

  if total.findings.part != @scan.whole() { panic("every part was read") }
  total
}

fn Inspector.read(self, part: Part) -> Notes {
  var reader = Reader.new(@scan, part, 0, @max_gap)
  var monitor = Monitor.new(@scan.layout), index = Index.new()
  var bad_frames = BadFrames.new(@framing, @arrangement)
  while reader.advance() {
    invariant reader.part == part and numbers_of(monitor.seen) == reader.intact

    line = reader.line()
    if line.number >= part.end.line { continue }
    monitor.see(line)
    bad_frames.see(line)
    index.add(Cut { record: reader.next.record - 1, line: line.number })
  }

  Notes { findings: Findings.of(part, reader.losses, [], monitor), index, bad_frames }
}
