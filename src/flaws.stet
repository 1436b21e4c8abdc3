// Keeps a scan's flaws in forms that tell quickly whether a frame has any.
import ./assembly
import ./camera { Arrangement }
import ./faults { FaultyOutput, Seen, seen_of }
import ./framing { Framing }
import ./scan_file { Line, Losses }
import ./spans { Span, Spans }

// What's wrong with a frame.
pub data Flaws { has_lost_lines: Bool, faulty_outputs: List<Size> }

pub fn Flaws.is_empty(self) -> Bool { not @has_lost_lines and @faulty_outputs.is_empty() }

pub fn lost_lines(losses: Losses) -> Spans {
  claim every line: Int { result.holds(line) == losses.has(line) }

  var lines = Spans.new()
  for lost in losses.lines { lines.add(lost) }
  lines
}

// Whether a line is within one of the frozen runs that are reported for an output.
pub spec fn is_in_freeze(found: [FaultyOutput], output: Int, line: Int) -> Bool {
  any faulty in found {
    faulty.output == output
      and faulty.fault is :frozen(run)
      and run.lines.span.start <= line < run.lines.span.end
  }
}

// Each output's frozen runs, including any lines that were lost during them.
pub fn frozen_lines(found: [FaultyOutput], outputs: Size) -> List<Spans> {
  claim result.size == outputs
  claim every output, runs in result {
    every line: Int { runs.holds(line) == is_in_freeze(found, output, line) }
  }

  var lines = List.filled_by(outputs, _ => Spans.new())
  for faulty in found {
    if faulty.fault is :frozen(run) { lines[faulty.output].add(run.lines.span) }
  }

  lines
}

// Whether one of a frame's rows is where an output's pixels from a line belong.
pub spec fn belongs_in(
  frame: Int,
  output: Int,
  line: Int,
  framing: Framing,
  arrangement: Arrangement,
) -> Bool {
  arrangement.outputs.get(output) is some(route)
    and framing.shows(frame, assembly.place_seen(line, route.color, arrangement.delays))
}

// Whether a frame has an output's pixels from one of these lines on which it sent a wrong test
// sample.
pub spec fn shows_bad_line(
  frame: Int,
  output: Int,
  lines: [Seen],
  framing: Framing,
  arrangement: Arrangement,
) -> Bool {
  any line in lines {
    belongs_in(frame, output, line.number, framing, arrangement)
      and (line.test_samples.get(output) != some(0x55)
        or line.test_samples.get(arrangement.outputs.size + output) != some(0xaa))
  }
}

// For each output, the frames that have its pixels from a line on which it sent a wrong test
// sample. A list of those lines could be nearly as long as the scan, if the fault comes and goes.
pub type BadFrames {
  pub readonly framing: Framing,
  pub readonly arrangement: Arrangement,
  by_output: List<Spans>,
  pub readonly seen: ProofOnly<List<Seen>> = proof_only([]),
}
  claim @by_output.size == @arrangement.outputs.size
  claim every output, frames in @by_output {
    are_bad_frames(frames, output, @seen, @framing, @arrangement)
  }

spec fn are_bad_frames(
  frames: Spans,
  output: Int,
  lines: [Seen],
  framing: Framing,
  arrangement: Arrangement,
) -> Bool {
  every frame: Int {
    frames.holds(frame) == shows_bad_line(frame, output, lines, framing, arrangement)
  }
}

pub fn BadFrames.new(framing: Framing, take arrangement: Arrangement) -> BadFrames {
  by_output = List.filled_by(arrangement.outputs.size, _ => Spans.new())
  BadFrames { framing, arrangement, by_output }
}

pub fn BadFrames.see(edit self, line: Line) {
  claim @seen == old @seen + [seen_of(line)]
  claim @framing == old @framing and @arrangement == old @arrangement

  outputs = @arrangement.outputs.size
  spec seen = @seen + [seen_of(line)]
  for output, edit frames in @by_output {
    if faults.bad_bits_on(line, output, outputs) is not none {
      color = @arrangement.outputs[output].color
      row = assembly.rows_seen(Span.one(line.number), color, @arrangement.delays)
      frames.add(@framing.frames_with(row))
    }
  }

  @seen = proof_only(seen)
}

// Takes in what was seen of the lines that came next.
pub fn BadFrames.append(edit self, later: BadFrames) {
  require later.framing == @framing, later.arrangement == @arrangement
  claim @seen == old @seen + later.seen
  claim @framing == old @framing and @arrangement == old @arrangement

  spec seen = @seen + later.seen
  for output, edit frames in @by_output { frames.append(later.by_output[output]) }

  @seen = proof_only(seen)
}

pub fn BadFrames.has(self, output: Size, frame: Size) -> Bool {
  claim result == shows_bad_line(frame, output, @seen, @framing, @arrangement)

  @by_output[output].has(frame)
}

pub fn BadFrames.agrees_with(self, other: BadFrames) -> Bool { @by_output == other.by_output }
