import ./camera { Delays }
import ./rig

// Watches 200 lines of a camera with six outputs. `spoil` is given each line's number, a clock and
// output 4's sample, and returns what arrives in its place. Clocks 0 and 1 have the test samples.
fn faults_of(spoil: fn(Int, Int, u8) -> u8) -> List<FaultyOutput> {
  arrangement = rig.any_camera(2, 4, Delays { red: 0, green: 1, blue: 2 }, 5)
  var monitor = Monitor.new(arrangement.layout())
  for number in 0..200 {
    var sent = rig.with_test_samples(6, rig.read_line(arrangement, number, rig.noise_tape))
    for clock in 0..6 {
      sent[6 * clock + 4] = spoil(number, clock, sent[6 * clock + 4])
    }

    monitor.see(Line { number: u32(number), test_samples: sent[..12], samples: sent[12..] })
  }

  monitor.finish()
}

fn bad_bits(read_low: u8, read_high: u8, first: u32, last: u32, count: Size) -> FaultyOutput {
  lines = Tally { span: Span.inclusive(first, last), count }
  FaultyOutput { output: 4, fault: :bad_bits(BadBits { read_low, read_high, lines }) }
}

fn frozen(value: u8, first: u32, last: u32) -> FaultyOutput {
  lines = Tally { span: Span.inclusive(first, last), count: last - first + 1 }
  FaultyOutput { output: 4, fault: :frozen(Freeze { value, lines }) }
}

test "a sound camera has no faults, even if the tape is dark or has only two shades" {
  (kept_bits, set_bits) = each((u8(0xff), u8(0)), (u8(0x03), u8(0)), (u8(0x80), u8(0x20)))
  expect faults_of((_, clock, x) => if clock < 2 { x } else { (x & kept_bits) | set_bits }) == []
}

test "any stuck bit is found" {
  bit = u8(1) << each(0..8)
  expect faults_of((_, _, x) => x & ~bit) == [bad_bits(bit, 0, 0, 199, 200)]
  expect faults_of((_, _, x) => x | bit) == [bad_bits(0, bit, 0, 199, 200)]
  expect faults_of((_, _, x) => x ^ bit) == [bad_bits(bit, bit, 0, 199, 200)]
}

test "a fault that comes and goes is found" {
  expect faults_of((line, _, x) => if line == 7 {
    x | 1
  } else if line == 90 {
    x & 0x7f
  } else {
    x
  }) == [bad_bits(0x80, 1, 7, 90, 2)]
}

test "an unplugged output has both faults" {
  expect faults_of((_, _, _) => 0) == [bad_bits(0xff, 0, 0, 199, 200), frozen(0, 0, 199)]
}

test "an output is frozen after 64 lines of one value" {
  expect faults_of((line, clock, x) => if clock >= 2 and 10 <= line < 73 { 9 } else { x }) == []
  expect faults_of((line, clock, x) => if clock >= 2 and 10 <= line < 74 { 9 } else { x })
    == [frozen(9, 10, 73)]
  expect faults_of((line, clock, x) => if clock >= 2 { u8(line / 70) } else { x })
    == [frozen(0, 0, 69), frozen(1, 70, 139)]
}

test "one sample that differs shows that an output is alive" {
  live = each(2..6)
  expect faults_of((_, clock, x) => if clock < 2 { x } else { u8(Int(clock == live)) }) == []
}

// Watches three outputs of two pixels. On each line, output 0 is steady at 0 or 1, or else alive,
// and for a state of 3 it has a bad bit too.
fn watch_lines(states: [u8], first: Int, end: Int) -> Monitor {
  var monitor = Monitor.new(Layout { zones: 1, zone_width: 2 })
  for number in first..end {
    state = states[number]
    test_samples: [u8] = [if state == 3 { 0x54 } else { 0x55 }, 0x55, 0x55, 0xaa, 0xaa, 0xaa]
    samples: [u8] = [state, 1, 1, state % 2, 2, 2]
    monitor.see(Line { number: u32(number), test_samples, samples })
  }

  monitor
}

test "a scan that's watched in parts has the same faults" (runs: List<(u8, u8)>, sizes: List<u8>) {
  states = runs.first_items(8).flat_map(((state, count)) => List.filled(count % 100, state % 4))
  var monitor = watch_lines(states, 0, 0), first = 0
  for size in sizes {
    end = min(first + size % 80, states.size)
    monitor.append(watch_lines(states, first, end))
    first = end
  }

  monitor.append(watch_lines(states, first, states.size))
  expect monitor.finish() == watch_lines(states, 0, states.size).finish()
}

test "64 steady lines are a freeze, wherever they're cut" {
  states = concat([[u8(2)], List.filled(64, u8(1)), List.filled(63, u8(0))])
  for cut in 0..states.size {
    var monitor = watch_lines(states, 0, cut)
    monitor.append(watch_lines(states, cut, cut + 1))
    monitor.append(watch_lines(states, cut + 1, states.size))
    expect monitor.finish() == [FaultyOutput { ..frozen(1, 1, 64), output: 0 }]
  }
}
