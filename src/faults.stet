// Watches a scan for faulty outputs. The test samples show a fault between an output and the file,
// such as a broken wire. A fault in the sensor leaves those right, but freezes the pixels.
part proofs/faults

import ./camera { Layout }
import ./scan_file { Line, test_pattern }
import ./spans { Span }

// A working output is never this steady for this long, since its noise alone changes some sample.
const min_frozen_lines = 64

// `count` of the lines in `span`, including its first and its last.
pub data Tally { span: Span, count: Size }

fn Tally.one(number: u32) -> Tally { Tally { span: Span.one(number), count: 1 } }

fn joined(lines: Tally?, later: Tally) -> Tally {
  earlier = lines else return later
  Tally { span: Span { ..earlier.span, end: later.span.end }, count: earlier.count + later.count }
}

// The masks have the bits of the test samples that were 0 in place of 1, and 1 in place of 0.
pub data BadBits { read_low: u8, read_high: u8, lines: Tally }

// Every sample of these lines had this one value.
pub data Freeze { value: u8, lines: Tally }

pub type Fault = bad_bits(BadBits) | frozen(Freeze)
pub data FaultyOutput { output: Size, fault: Fault }

// A copy of a line, for claims.
pub spec data Seen { number: u32, test_samples: List<u8>, samples: List<u8> }

pub spec fn seen_of(line: Line) -> Seen {
  Seen { number: line.number, test_samples: copy line.test_samples, samples: copy line.samples }
}

// Whether an output sent a wrong test sample on any of these lines.
pub spec fn has_bad_bits(lines: [Seen], output: Int, outputs: Int) -> Bool {
  any line in lines {
    line.test_samples.get(output) != some(0x55)
      or line.test_samples.get(outputs + output) != some(0xaa)
  }
}

// Whether all of an output's samples had one value, on 64 of these lines in a row.
pub spec fn is_frozen(lines: [Seen], output: Int, outputs: Int) -> Bool {
  has_long_run(levels_of(lines, output, outputs), 0, lines.size)
}

spec fn levels_of(lines: [Seen], output: Int, outputs: Int) -> [u8?] {
  lines.map(line => level_of(line.samples, output, outputs))
}

spec fn level_of(samples: [u8], output: Int, outputs: Int) -> u8? {
  opaque

  first = try samples.get(output)
  is_level = outputs > 0
    and every at, sample in samples { at % outputs != output or sample == first }
  if is_level { some(first) } else { none }
}

spec fn has_long_run(levels: [u8?], from: Int, to: Int) -> Bool {
  any start in from..to - 63 { is_long_run(levels, start) }
}

spec fn is_long_run(levels: [u8?], start: Int) -> Bool {
  levels.get(start) is some(some(value)) and is_run(levels, start, start + 64, value)
}

spec fn is_run(levels: [u8?], from: Int, to: Int, value: u8) -> Bool {
  0 <= from and to <= levels.size and every i in from..to { levels[i] == some(value) }
}

// Compares an output's test samples on a line with the pattern. Returns none if both are right.
pub inline fn bad_bits_on(line: Line, output: Size, outputs: Size) -> BadBits? {
  claim (result is none)
    == (line.test_samples.get(output) == some(0x55)
      and line.test_samples.get(outputs + output) == some(0xaa))

  (first, second) = (line.test_samples[output], line.test_samples[outputs + output])
  if first == test_pattern[0] and second == test_pattern[1] { return none }
  BadBits {
    read_low: (test_pattern[0] & ~first) | (test_pattern[1] & ~second),
    read_high: (first & ~test_pattern[0]) | (second & ~test_pattern[1]),
    lines: Tally.one(line.number),
  }
}

fn add_bad_bits(edit bits: BadBits?, later: BadBits) {
  bits = BadBits {
    read_low: later.read_low | (bits?.read_low else 0),
    read_high: later.read_high | (bits?.read_high else 0),
    lines: joined(bits?.lines, later.lines),
  }
}

// Watches the test samples. Calibration uses one by itself, since plain tape could look frozen.
pub type BitMonitor {
  by_output: List<BadBits?>,
  pub readonly seen: ProofOnly<List<Seen>> = proof_only([]),
}
  claim every output, bits in @by_output {
    (bits is not none) == has_bad_bits(@seen, output, @by_output.size)
  }

pub fn BitMonitor.new(layout: Layout) -> BitMonitor {
  BitMonitor { by_output: List.filled_by(layout.outputs(), _ => none) }
}

pub fn BitMonitor.see(edit self, line: Line) {
  claim @seen == old @seen + [seen_of(line)]

  outputs = @by_output.size
  spec seen = @seen + [seen_of(line)]
  for output, edit bits in @by_output {
    if bad_bits_on(line, output, outputs) is some(more) { add_bad_bits(edit bits, more) }
  }

  @seen = proof_only(seen)
}

// Takes in what another monitor saw of the lines that came next.
pub fn BitMonitor.append(edit self, later: BitMonitor) {
  require later.by_output.size == @by_output.size
  claim @seen == old @seen + later.seen

  spec seen = @seen + later.seen
  for output, edit bits in @by_output {
    if later.by_output[output] is some(more) { add_bad_bits(edit bits, more) }
  }

  @seen = proof_only(seen)
}

// Whether an output sent a wrong test sample on any line that it has seen.
pub spec fn BitMonitor.is_faulty(self, output: Int) -> Bool {
  0 <= output < @by_output.size and has_bad_bits(@seen, output, @by_output.size)
}

fn BitMonitor.fault_of(self, output: Size) -> FaultyOutput? {
  FaultyOutput { output, fault: :bad_bits(try @by_output[output]) }
}

pub fn BitMonitor.finish(self) -> List<FaultyOutput> {
  claim every output: Int {
    @is_faulty(output) == any faulty in result { faulty.output == output }
  }

  var found = List<FaultyOutput>()
  for output in 0..@by_output.size {
    invariant every i: Int {
      (i < output and @is_faulty(i)) == any faulty in found { faulty.output == i }
    }

    if @fault_of(output) is some(faulty) { found.push(faulty) }
  }

  found
}

// One output's steady runs so far. `opening` is the one that began on the first line, once it
// has ended. It's kept however short it is, since it may continue an earlier part of the scan.
type FreezeWatch {
  is_opening: Bool = true,
  opening: Freeze? = none,
  frozen: List<Freeze> = [],
  steady: Freeze? = none,
}

// `only_value` is none if the output's samples on this line weren't all the same.
fn FreezeWatch.see(edit self, only_value: u8?, number: u32) {
  claim every levels: List<u8?> {
    if (old self).has_followed(levels) { @has_followed(levels + [only_value]) }
  }

  value = only_value else return @end_steady_run()
  @add_steady_run(Freeze { value, lines: Tally.one(number) })
}

fn FreezeWatch.add_steady_run(edit self, run: Freeze) {
  if @steady is some(earlier) and earlier.value != run.value { @end_steady_run() }
  @steady = Freeze { ..run, lines: joined(@steady?.lines, run.lines) }
}

inline fn FreezeWatch.end_steady_run(edit self) {
  if @is_opening {
    @opening = @steady.take()
    @is_opening = false
  } else if @steady.take() is some(run) and run.is_long() {
    @frozen.push(run)
  }
}

fn Freeze.is_long(self) -> Bool { @lines.count >= min_frozen_lines }

fn FreezeWatch.append(edit self, later: FreezeWatch) {
  claim every levels: List<u8?> {
    every more: List<u8?> {
      if (old self).has_followed(levels) and later.has_followed(more) {
        @has_followed(levels + more)
      }
    }
  }

  if later.opening is some(run) { @add_steady_run(run) }
  if not later.is_opening { @end_steady_run() }
  @frozen.extend(later.frozen)
  if later.steady is some(run) { @add_steady_run(run) }
}

// Returns all the steady runs that were long enough to report.
fn FreezeWatch.freezes(take self) -> List<Freeze> {
  claim every levels: List<u8?> {
    if (old self).has_followed(levels) { result.is_empty() != has_long_run(levels, 0, levels.size) }
  }

  @end_steady_run()
  if @opening is some(run) and run.is_long() { @frozen.insert(0, run) }
  @frozen
}

// Returns the value of all of an output's samples, or none if they differ. With a working output,
// this stops after a sample or two.
fn only_value(samples: [u8], output: Size, outputs: Size) -> u8? {
  require output < outputs
  claim result == level_of(samples, output, outputs)

  for at in output + outputs..samples.size by outputs {
    invariant at % outputs == output

    if samples[at] != samples[output] { return none }
  }

  samples[output]
}

// Watches for both kinds of fault.
pub type Monitor {
  bits: BitMonitor,
  watches: List<FreezeWatch>,
  pub readonly seen: ProofOnly<List<Seen>> = proof_only([]),
}
  claim @bits.seen == @seen and @bits.by_output.size == @watches.size
  claim every output, watch in @watches { watch.has_seen(@seen, output, @watches.size) }

pub fn Monitor.outputs(self) -> Size { @watches.size }

pub fn Monitor.new(layout: Layout) -> Monitor {
  Monitor {
    bits: BitMonitor.new(layout),
    watches: List.filled_by(layout.outputs(), _ => FreezeWatch {}),
  }
}

pub fn Monitor.see(edit self, line: Line) {
  claim @seen == old @seen + [seen_of(line)] and @outputs() == (old self).outputs()

  @bits.see(line)
  outputs = @watches.size
  spec seen = @seen + [seen_of(line)]
  for output, edit watch in @watches {
    invariant every i, one in @watches {
      one.has_seen(if i < output { seen } else { @seen }, i, outputs)
    }

    watch.see(only_value(line.samples, output, outputs), line.number)
    prove levels_of(seen, output, outputs)
      == levels_of(@seen, output, outputs) + [level_of(line.samples, output, outputs)]
  }

  @seen = proof_only(seen)
}

// Takes in what another monitor saw of the lines that came next.
pub fn Monitor.append(edit self, later: Monitor) {
  require later.watches.size == @watches.size
  claim @seen == old @seen + later.seen and @outputs() == (old self).outputs()

  @bits.append(later.bits)
  spec outputs = @watches.size
  spec seen = @seen + later.seen
  for output, edit watch in @watches {
    // The watches before this one have taken in the later lines.
    invariant every i, one in @watches {
      one.has_seen(if i < output { seen } else { @seen }, i, outputs)
    }

    spec (levels, more) =
      (levels_of(@seen, output, outputs), levels_of(later.seen, output, outputs))
    prove watch.has_followed(levels) and later.watches[output].has_followed(more)
    watch.append(later.watches[output])
    prove watch.has_followed(levels + more)

    // Joining the lines joins their levels.
    prove levels_of(seen, output, outputs) == levels + more
    prove watch.has_seen(seen, output, outputs)
  }

  @seen = proof_only(seen)
}

// Whether `found` names the outputs that were faulty on these lines, and no others, each with the
// right kinds of fault.
pub spec fn are_faults_of(found: [FaultyOutput], lines: [Seen], outputs: Int) -> Bool {
  (every faulty in found { faulty.output < outputs })
    and every output in 0..outputs { names_faults(found, lines, output, outputs) }
}

spec fn names_faults(found: [FaultyOutput], lines: [Seen], output: Int, outputs: Int) -> Bool {
  has_bad_bits(lines, output, outputs)
      == (any faulty in found { faulty.output == output and faulty.fault is :bad_bits(_) })
    and is_frozen(lines, output, outputs)
      == (any faulty in found { faulty.output == output and faulty.fault is :frozen(_) })
}

pub fn Monitor.finish(self) -> List<FaultyOutput> {
  claim are_faults_of(result, @seen, @outputs())

  var found = List<FaultyOutput>()
  for output, watch in @watches {
    invariant every faulty in found { faulty.output < output }
    invariant every i in 0..output { names_faults(found, @seen, i, @watches.size) }

    if @bits.fault_of(output) is some(faulty) { found.push(faulty) }
    found.append((copy watch).freezes().map(run => FaultyOutput { output, fault: :frozen(run) }))
  }

  found
}
