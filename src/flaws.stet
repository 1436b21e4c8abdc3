// Keeps a scan's flaws in forms that tell quickly whether a frame has any.
import ./assembly
import ./camera { Arrangement }
import ./faults { FaultyOutput, Seen }
import ./framing { Framing }
import ./scan_file { Line, Losses, test_pattern }
import ./spans { Span, Spans }

// What's wrong with a frame.
pub data Flaws { has_lost_lines: Bool, faulty_outputs: List<Size> }

pub fn Flaws.is_empty(self) -> Bool { not @has_lost_lines and @faulty_outputs.is_empty() }

pub fn lost_lines(losses: Losses) -> Spans {
  var lines = Spans.new()
  for lost in losses.lines { lines.add(Span.inclusive(lost.first, lost.last)) }
  lines
}

// Each output's frozen runs, including any lines that were lost during them.
pub fn frozen_lines(found: [FaultyOutput], outputs: Size) -> List<Spans> {
  var lines = List.filled_by(outputs, _ => Spans.new())
  for faulty in found {
    if faulty.fault is :frozen(run) {
      lines[faulty.output].add(Span.inclusive(run.lines.first, run.lines.last))
    }
  }

  lines
}

// For each output, the frames that have its pixels from a line on which it sent a wrong test
// sample. A list of those lines could be nearly as long as the scan, if the fault comes and goes.
pub type BadFrames {
  pub readonly framing: Framing,
  pub readonly arrangement: Arrangement,
  by_output: List<Spans>,
}

pub fn BadFrames.new(framing: Framing, take arrangement: Arrangement) -> BadFrames {
  by_output = List.filled_by(arrangement.outputs.size, _ => Spans.new())
  BadFrames { framing, arrangement, by_output }
}

pub fn BadFrames.see(edit self, line: Line) {
  outputs = @arrangement.outputs.size
  for output, edit frames in @by_output {
    if [line.test_samples[output], line.test_samples[outputs + output]] != test_pattern {
      color = @arrangement.outputs[output].color
      row = assembly.rows_seen(Span.one(line.number), color, @arrangement.delays)
      frames.add(@framing.frames_with(row))
    }
  }
}

// Takes in what was seen of the lines that came next.
pub fn BadFrames.append(edit self, later: BadFrames) {
  require later.framing == @framing, later.arrangement == @arrangement

  for output, edit frames in @by_output { frames.append(later.by_output[output]) }
}

pub fn BadFrames.has(self, output: Size, frame: Size) -> Bool { @by_output[output].has(frame) }
