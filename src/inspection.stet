// Checks a whole scan without drawing it. Each core reads a part at a time.
import cores
import ./assembly
import ./camera { Arrangement, Color }
import ./faults { Monitor, Seen }
import ./findings { Findings, numbers_of }
import ./flaws { BadFrames, Flaws }
import ./framing { Framing }
import ./line_index { Index }
import ./report
import ./scan_file { Part, Reader, Scan }
import ./spans { Span, Spans }

// `lost` has the lines that were lost, and `frozen` has each output's frozen runs.
pub type Inspection {
  pub readonly report: report.Assembly,
  pub readonly index: Index,
  bad_frames: BadFrames,
  lost: Spans,
  frozen: List<Spans>,
}
  claim is_index_of(@index, @bad_frames.seen)
  claim every line: Int { @lost.holds(line) == @report.losses.has(line) }
  claim @frozen.size == @bad_frames.arrangement.outputs.size
  claim every output, runs in @frozen {
    every line: Int {
      runs.holds(line) == flaws.is_in_freeze(@report.faults, output, line)
    }
  }

spec fn is_index_of(index: Index, lines: [Seen]) -> Bool {
  every number: Int {
    index.arrived.holds(number) == any line in lines { line.number == number }
  }
}

pub spec fn Inspection.is_flawed(self, frame: Int) -> Bool {
  opaque

  @shows_loss(frame) or any output: Size { @shows_fault(frame, output) }
}

// Whether one of a frame's rows is where some color of a lost line belongs.
spec fn Inspection.shows_loss(self, frame: Int) -> Bool {
  any color: Color {
    any line: Int {
      @report.losses.has(line)
        and @bad_frames.framing.shows(
          frame,
          assembly.place_seen(line, color, @bad_frames.arrangement.delays),
        )
    }
  }
}

// Whether a frame has an output's pixels from a line on which it sent a wrong test sample, or was
// frozen.
spec fn Inspection.shows_fault(self, frame: Int, output: Int) -> Bool {
  flaws.shows_bad_line(
    frame, output, @bad_frames.seen, @bad_frames.framing, @bad_frames.arrangement,
  ) or @shows_frozen_line(frame, output)
}

spec fn Inspection.shows_frozen_line(self, frame: Int, output: Int) -> Bool {
  any line in @bad_frames.seen {
    flaws.is_in_freeze(@report.faults, output, line.number)
      and flaws.belongs_in(frame, output, line.number, @bad_frames.framing, @bad_frames.arrangement)
  }
}

// Whether these are all of a frame's flaws and no others, with each output once, in rising order.
pub spec fn Inspection.are_flaws_of(self, found: Flaws, frame: Int) -> Bool {
  opaque

  outputs = found.faulty_outputs
  found.has_lost_lines == @shows_loss(frame)
    and (every output: Size { outputs.has(output) == @shows_fault(frame, output) })
    and every i in 1..outputs.size { outputs[i - 1] < outputs[i] }
}

pub fn Inspection.framing(self) -> Framing { @bad_frames.framing }

pub fn Inspection.flaws(self, frame: Size) -> Flaws {
  claim @are_flaws_of(result, frame)
  claim result.is_empty() != @is_flawed(frame)

  var faulty_outputs = List<Size>()
  for output in 0..@frozen.size {
    invariant every i: Size {
      faulty_outputs.has(i) == (i < output and @shows_fault(frame, i))
    }

    if @bad_frames.has(output, frame) or @shows_freeze(output, frame) {
      faulty_outputs.push(output)
    }
  }

  has_lost_lines = Color.all.any(color => @lost.meets(@lines_in(frame, color)))
  Flaws { has_lost_lines, faulty_outputs }
}

fn Inspection.shows_freeze(self, output: Size, frame: Size) -> Bool {
  claim result == @shows_frozen_line(frame, output)

  lines = @lines_in(frame, @bad_frames.arrangement.outputs[output].color)
  @frozen[output].shares_any(@index.arrived, lines)
}

fn Inspection.lines_in(self, frame: Size, color: Color) -> Span {
  claim every line: Int {
    (result.start <= line < result.end) == @bad_frames.framing.shows(
      frame,
      assembly.place_seen(line, color, @bad_frames.arrangement.delays),
    )
  }

  assembly.lines_that_saw(@framing().rows(frame), color, @bad_frames.arrangement.delays)
}

fn Inspection.agrees_with(self, other: Inspection) -> Bool {
  @report == other.report and @bad_frames.agrees_with(other.bad_frames)
}

pub data Inspector {
  scan: read Scan,
  arrangement: read Arrangement,
  framing: Framing,
  max_gap: u32,
}

pub fn Inspector.inspect(self, parts: [Part]) -> Inspection {
  // Every line of the scan was watched or is reported lost, and every faulty output is reported.
  claim if succeeds {
    last Findings.report(whole, _, _) returned _
      and result.report.losses.are_of(@scan.whole(), numbers_of(result.bad_frames.seen))
      and faults.are_faults_of(
        result.report.faults,
        result.bad_frames.seen,
        whole.monitor.outputs(),
      )
  }

  notes = @read_on_cores(parts)
  var found = notes.findings.report(@scan.layout.width(), @framing.picture_rows)
  found.incomplete = assembly.incomplete_rows(notes.index.arrived, @arrangement.delays)
  Inspection {
    lost: flaws.lost_lines(found.losses),
    frozen: flaws.frozen_lines(found.faults, @arrangement.outputs.size),
    report: found,
    index: notes.index,
    bad_frames: notes.bad_frames,
  }
}

// Refuses a scan that no longer has the flaws that were `found` in it. `Scan.unless_changed` passes
// one that was rewritten between its end records, if it also grew. Frames are drawn from a second
// reading, so they could then have flaws that their report doesn't give.
pub fn Inspector.confirm(self, found: Inspection, parts: [Part]) {
  if @scan.is_written_to() and not @inspect(parts).agrees_with(found) {
    fail scan_file.Invalid.changed
  }
}

// What was found in a stretch of the scan.
type Notes { findings: Findings, index: Index, bad_frames: BadFrames }
  claim @bad_frames.seen == @findings.monitor.seen and is_index_of(@index, @bad_frames.seen)

fn Notes.append(edit self, later: Notes) {
  @findings.append(later.findings)
  @index.append(later.index)
  @bad_frames.append(later.bad_frames)
}

fn Inspector.read_on_cores(self, parts: [Part]) -> Notes {
  claim if succeeds { result.findings.part == @scan.whole() }

  empty = Notes {
    findings: Findings.new(@scan.layout),
    index: Index.new(),
    bad_frames: BadFrames.new(@framing, @arrangement),
  }

  total = @scan.naming_first_flaw(
    @max_gap,
    () => cores.fold(
      parts,
      :in_order,
      empty,
      part => @read(part),
      (edit notes, take later) => notes.append(later),
    ),
  )

  if total.findings.part != @scan.whole() { panic("every part was read") }
  total
}

fn Inspector.read(self, part: Part) -> Notes {
  claim if succeeds {
    result.findings.monitor.outputs() == @scan.layout.outputs() and Reader.advance never failed
  }

  claim before Monitor.see(_, line) { last Reader.line returned found and line == found }

  var reader = Reader.new(@scan, part, 0, @max_gap)
  var monitor = Monitor.new(@scan.layout), index = Index.new()
  var bad_frames = BadFrames.new(@framing, @arrangement)
  while reader.advance() {
    invariant reader.part == part and numbers_of(monitor.seen) == reader.intact

    line = reader.line()
    if line.number >= part.end.line { continue }
    monitor.see(line)
    bad_frames.see(line)
    index.add(reader.location())
  }

  Notes { findings: Findings.of(part, reader.losses, [], monitor), index, bad_frames }
}
