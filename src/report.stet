// What the commands tell the operator.
import ./assembly { IncompleteRows }
import ./camera { Arrangement, Color }
import ./faults { BadBits, Fault, FaultyOutput, Tally }
import ./flaws { Flaws }
import ./scan_file { Losses }
import ./spans { Span }

pub fn calibration(arrangement: Arrangement) -> Text {
  delays = Color.all.map(color => "{color.name} {arrangement.delays.of(color)}")
  var text = "delays in lines: {delays.join(", ")}\n"
  for output, route in arrangement.outputs {
    text.add("{describe_output(output, arrangement)} runs {route.direction.name}\n")
  }

  text
}

pub data Assembly {
  width: Size,
  height: Size,
  losses: Losses = Losses {},
  incomplete: List<IncompleteRows> = [],
  faults: List<FaultyOutput> = [],
}

// Color delays leave incomplete rows at the top and bottom of every picture, so those don't count.
pub fn Assembly.is_clean(self) -> Bool { @losses.is_empty() and @faults.is_empty() }

pub fn Assembly.text(self, arrangement: Arrangement) -> Text {
  // It has a line for each faulty output, each run of lost lines, the damage and the repeats.
  claim every faulty in @faults { result.contains(fault_entry(faulty, arrangement)) }
  claim every lost in @losses.lines { result.contains(loss_entry(lost)) }
  claim if @losses.damaged_records > 0 { result.contains(damage_entry(@losses.damaged_records)) }
  claim if @losses.repeated_records > 0 { result.contains(repeat_entry(@losses.repeated_records)) }

  incomplete_rows = @incomplete.sum(run => run.rows.size())
  counted = incomplete_rows.with_noun("incomplete row", "incomplete rows")
  var text = "picture: {@width} x {@height}, with {counted}\n"
  for faulty in @faults { text.add(fault_entry(faulty, arrangement)) }
  for lost in @losses.lines { text.add(loss_entry(lost)) }
  if @losses.damaged_records > 0 { text.add(damage_entry(@losses.damaged_records)) }
  if @losses.repeated_records > 0 { text.add(repeat_entry(@losses.repeated_records)) }
  for run in @incomplete {
    colors = Color.all.filter(color => run.missing.has(color)).map(color => color.name)
    text.add("incomplete: {describe_span("row", run.rows)}, without {colors.join(", ")}\n")
  }

  text
}

// `incomplete` is how many of its rows are.
pub data Frame { number: Size, rows: Span, incomplete: Size, flaws: Flaws }

pub fn Frame.file_name(self) -> Text { "frame-{@number.zero_pad(6)}.png" }

// `count` includes the frames that weren't chosen.
pub data Frames { assembly: Assembly, count: Size, saved: List<Frame> }

pub fn Frames.text(self, arrangement: Arrangement) -> Text {
  var text = @assembly.text(arrangement)
  text.add("frames: {@saved.size} of {@count} saved\n")
  for frame in @saved { text.add(frame_entry(frame)) }
  text
}

fn frame_entry(frame: Frame) -> Text {
  Frame { rows, incomplete, flaws, .. } = frame
  var text = "{frame.file_name()}: rows {rows.start}-{rows.last()}; {incomplete} incomplete"
  if flaws.has_lost_lines { text.add("; lost lines") }
  if not flaws.faulty_outputs.is_empty() {
    text.add("; faulty outputs {flaws.faulty_outputs.map(output => "{output}").join(",")}")
  }

  text + "\n"
}

fn fault_entry(faulty: FaultyOutput, arrangement: Arrangement) -> Text {
  "faulty: {faulty_output(faulty, arrangement)}\n"
}

pub fn faulty_output(faulty: FaultyOutput, arrangement: Arrangement) -> Text {
  "{describe_output(faulty.output, arrangement)} {describe_fault(faulty.fault)}"
}

fn loss_entry(lost: Span) -> Text { "lost: {describe_span("line", lost)}\n" }

fn damage_entry(records: Size) -> Text { "damaged: {records.with_noun("record", "records")}\n" }

fn repeat_entry(records: Size) -> Text { "repeated: {records.with_noun("record", "records")}\n" }

fn describe_output(output: Size, arrangement: Arrangement) -> Text {
  route = arrangement.outputs[output]
  left = route.zone * arrangement.zone_width
  columns = Span { start: left, end: left + arrangement.zone_width }
  "output {output} ({route.color.name}, {describe_span("column", columns)})"
}

fn describe_fault(fault: Fault) -> Text {
  match fault {
    :bad_bits(bits) => "has {describe_bits(bits)} on {describe_lines(bits.lines)}"
    :frozen(freeze) => "is frozen at {freeze.value} on {describe_lines(freeze.lines)}"
  }
}

fn describe_bits(bits: BadBits) -> Text {
  var parts = List<Text>()
  for (mask, state) in [
    (bits.read_low & ~bits.read_high, "stuck low"),
    (bits.read_high & ~bits.read_low, "stuck high"),
    (bits.read_low & bits.read_high, "flipping"),
  ] {
    numbers = [0, 1, 2, 3, 4, 5, 6, 7].filter(bit => (mask >> bit) & 1 == 1).map(bit => "{bit}")
    if not numbers.is_empty() {
      parts.push("{if numbers.size == 1 { "bit" } else { "bits" }} {numbers.join(",")} {state}")
    }
  }

  parts.join(" and ")
}

fn describe_lines(lines: Tally) -> Text {
  whole = describe_span("line", lines.span)
  if lines.count == lines.span.size() { whole } else { "{lines.count} of {whole}" }
}

fn describe_span(noun: Str, span: Span) -> Text {
  if span.size() == 1 { "{noun} {span.start}" } else { "{noun}s {span.start}-{span.last()}" }
}

expect describe_fault(:bad_bits(BadBits {
  read_low: 0b1000_0101,
  read_high: 0b1000_0010,
  lines: Tally { span: Span.inclusive(7, 90), count: 2 },
})) == "has bits 0,2 stuck low and bit 1 stuck high and bit 7 flipping on 2 of lines 7-90"

expect frame_entry(Frame {
  number: 1_234_567,
  rows: Span.inclusive(1_234_567, 1_236_566),
  incomplete: 2000,
  flaws: Flaws { has_lost_lines: true, faulty_outputs: [2, 1000] },
})
  == "frame-1234567.png: rows 1234567-1236566; 2000 incomplete; lost lines; faulty outputs 2,1000\n"

expect repeat_entry(1200) == "repeated: 1,200 records\n"
