// Watches a scan for faulty outputs. The test samples show a fault between an output and the file,
// such as a broken wire. A fault in the sensor leaves those right, but freezes the pixels.
import ./camera { Layout }
import ./scan_file { Line, test_pattern }

// A working output is never this steady for this long, since its noise alone changes some sample.
const min_frozen_lines = 64

// `count` of the lines from `first` to `last`.
pub data Lines { first: u32, last: u32, count: Size }

fn Lines.one(number: u32) -> Lines { Lines { first: number, last: number, count: 1 } }

fn joined(lines: Lines?, later: Lines) -> Lines {
  earlier = lines else return later
  Lines { first: earlier.first, last: later.last, count: earlier.count + later.count }
}

// The masks have the bits of the test samples that were 0 in place of 1, and 1 in place of 0.
pub data BadBits { read_low: u8, read_high: u8, lines: Lines }

// Every sample of these lines had this one value.
pub data Freeze { value: u8, lines: Lines }

pub type Fault = bad_bits(BadBits) | frozen(Freeze)
pub data FaultyOutput { output: Size, fault: Fault }

// What's known so far of one output. `opening` is the steady run that began on the first line, once
// it has ended. It's kept however short it is, since it may continue an earlier part of the scan.
type Watch {
  bad_bits: BadBits? = none,
  is_opening: Bool = true,
  opening: Freeze? = none,
  frozen: List<Freeze> = [],
  steady: Freeze? = none,
}

fn Watch.see_test_samples(edit self, first: u8, second: u8, number: u32) {
  read_low = (test_pattern[0] & ~first) | (test_pattern[1] & ~second)
  read_high = (first & ~test_pattern[0]) | (second & ~test_pattern[1])
  if read_low == 0 and read_high == 0 { return }
  @add_bad_bits(BadBits { read_low, read_high, lines: Lines.one(number) })
}

fn Watch.add_bad_bits(edit self, later: BadBits) {
  @bad_bits = BadBits {
    read_low: later.read_low | (@bad_bits?.read_low else 0),
    read_high: later.read_high | (@bad_bits?.read_high else 0),
    lines: joined(@bad_bits?.lines, later.lines),
  }
}

// `only_value` is none if the output's samples on this line weren't all the same.
fn Watch.see_pixels(edit self, only_value: u8?, number: u32) {
  value = only_value else return @end_steady_run()
  @add_steady_run(Freeze { value, lines: Lines.one(number) })
}

fn Watch.add_steady_run(edit self, run: Freeze) {
  if @steady is some(earlier) and earlier.value != run.value { @end_steady_run() }
  @steady = Freeze { ..run, lines: joined(@steady?.lines, run.lines) }
}

inline fn Watch.end_steady_run(edit self) {
  if @is_opening {
    @opening = @steady.take()
    @is_opening = false
  } else if @steady.take() is some(run) and run.is_long() {
    @frozen.push(run)
  }
}

fn Freeze.is_long(self) -> Bool { @lines.count >= min_frozen_lines }

fn Watch.append(edit self, later: Watch) {
  if later.bad_bits is some(bits) { @add_bad_bits(bits) }
  if later.opening is some(run) { @add_steady_run(run) }
  if not later.is_opening { @end_steady_run() }
  @frozen.extend(later.frozen)
  if later.steady is some(run) { @add_steady_run(run) }
}

// Returns the value of all of an output's samples, or none if they differ. With a working output,
// this stops after a sample or two.
fn only_value(samples: [u8], output: Size, outputs: Size) -> u8? {
  require output < outputs

  for at in output + outputs..samples.size by outputs {
    if samples[at] != samples[output] { return none }
  }

  samples[output]
}

pub type Monitor { watches: List<Watch> }

pub fn Monitor.new(layout: Layout) -> Monitor {
  Monitor { watches: List.filled_by(layout.outputs(), _ => Watch {}) }
}

pub fn Monitor.see(edit self, line: Line) {
  outputs = @watches.size
  for output, edit watch in @watches {
    watch.see_test_samples(
      line.test_samples[output],
      line.test_samples[outputs + output],
      line.number,
    )
    watch.see_pixels(only_value(line.samples, output, outputs), line.number)
  }
}

// Takes in what another monitor saw of the lines that came next.
pub fn Monitor.append(edit self, later: Monitor) {
  for output, edit watch in @watches { watch.append(later.watches[output]) }
}

pub fn Monitor.finish(take self) -> List<FaultyOutput> {
  var found = List<FaultyOutput>()
  for output, edit watch in @watches {
    watch.end_steady_run()
    if watch.bad_bits is some(bits) { found.push(FaultyOutput { output, fault: :bad_bits(bits) }) }
    if watch.opening is some(run) and run.is_long() { watch.frozen.insert(0, run) }
    for run in watch.frozen { found.push(FaultyOutput { output, fault: :frozen(run) }) }
  }

  found
}
