import io
import random
import system { FakeDisk }
import ./calibration { Refusal }
import ./calibrator
import ./camera { Arrangement, Color, Delays, Layout }
import ./picture { Picture }
import ./plain_matching
import ./rig { SmallDelay, plant_camera }
import ./scan_file
import ./search { Search }
import ./target
import ./target_scan { TargetScan }

with Fs, Disk, FileInfo, FileControl = FakeDisk.new()

// The lines that arrived, each with its number.
data Recording { layout: Layout, lines: List<(u32, List<u8>)> = [] }

// Saves the lines as a scan for `run`, which may only fail by refusing it.
fn Recording.with_scan<T: Owned>(
  self,
  run: fn(scan_file.Scan, calibrator.Portions) -> T fails Refusal | scan_file.Invalid | io.Error,
) -> T {
  outputs = @layout.outputs()
  Fs.files["scan"] = rig.scan_header(outputs, @layout.zone_width) + @lines.flat_map(
    ((number, samples)) => rig.record(number, rig.with_test_samples(outputs, samples))
  )

  // Even these short scans then have several parts, and most have several batches.
  portions = calibrator.Portions {
    samples_per_part: (3 + @lines.size % 9) * @layout.samples_per_line(),
    sums_per_batch: (1 + @lines.size % 13) * @layout.samples_per_line(),
  }

  run(scan_file.open("scan"), portions) catch failure {
    match failure {
      Refusal(refusal) => fail refusal
      else => panic("the scan can be read")
    }
  }
}

fn Recording.winners(self, print: Picture) -> List<Fit> {
  @with_scan((scan, portions) => {
    rows = print.rows()
    source = TargetScan.new(scan, rows, portions.samples_per_part)
    search = Search { source, sums_per_batch: portions.sums_per_batch }
    search.winners(search.first_sweep().fits)
  })
}

fn Recording.plain_winners(self, print: Picture) -> List<Fit> {
  var plain = plain_matching.Recording.new(@layout)
  for (number, samples) in @lines { plain.add(number, samples) }
  plain.winners(print)
}

type Outcome = found(List<Fit>) | refused(Refusal)

// This also expects the plain version's starts, scores and doubts, or its refusal.
fn Recording.calibrate(self, print: Picture) -> Arrangement {
  outcome = Outcome.found(@winners(print)) catch e { :refused(e) }
  expect outcome == (Outcome.found(@plain_winners(print)) catch e { :refused(e) })
  @with_scan((scan, portions) => calibrator.calibrate(scan, print.rows(), portions))
}

// Records a tape as it passes. Each output has its own gain and black level, and there's noise.
fn record_tape(wiring: Arrangement, lines: [Int], tape: fn(Int, Int, Color) -> u8) -> Recording {
  var recording = Recording { layout: wiring.layout() }, rng = random.new(lines.size)
  for line in lines {
    var samples = rig.read_line(wiring, line, tape)
    for i, edit sample in samples {
      output = i % wiring.outputs.size
      sample = u8(Int(sample) * (4 + output % 5) / 10 + 7 * (output % 4) + rng.below(16))
    }

    recording.lines.push((u32(line - lines[0]), samples))
  }

  recording
}

fn record(wiring: Arrangement, print: Picture, lines: [Int]) -> Recording {
  record_tape(wiring, lines, (y, x, color) => rig.tape_with(print, y, x, color))
}

// Scans a target of 24 by 8 pixels with `plant_camera`, and calibrates from that.
fn calibrate_on(tape: fn(Int, Int, Color) -> u8) -> Arrangement {
  print = rig.picture_of(24, 8, tape)
  record(plant_camera(12), print, rig.lines(-3, 15)).calibrate(print)
}

test "calibration finds any camera's arrangement" (
  delay: SmallDelay,
  other: SmallDelay,
  seed: u16,
) {
  var sorted = [0, delay, other], rng = random.new(seed)
  rng.shuffle(edit sorted)
  wiring = rig.any_camera(
    1 + seed % 3,
    8,
    Delays { red: sorted[0], green: sorted[1], blue: sorted[2] },
    seed,
  )
  print =
    rig.picture_of(wiring.layout().width(), 8, (y, x, color) => rig.noise_tape(y + seed, x, color))
  expect record(wiring, print, rig.lines(-1, 18)).calibrate(print) == wiring
}

test "the standard target calibrates a camera, even with zones narrower than its cells would be" {
  (zones, zone_width) = each((1, 2), (2, 7), (3, 43))
  wiring = rig.any_camera(zones, zone_width, Delays { red: 6, green: 3, blue: 0 }, zones)
  print = target.standard(wiring.layout())
  expect record(wiring, print, rig.lines(-2, 72)).calibrate(print) == wiring
}

test "a gray target can't tell the colors apart" {
  expect calibrate_on((y, x, _) => rig.noise_tape(y, x, :red)) fails :ambiguous(_, _, _)
}

test "a target with a symmetric zone can't tell its direction" {
  expect calibrate_on((y, x, color) => {
    rig.noise_tape(y, if color is :blue and x < 12 { min(x, 11 - x) } else { x }, color)
  }) fails :ambiguous(_, _, _)
}

test "a target with two zones alike can't tell them apart" {
  expect calibrate_on((y, x, color) => rig.noise_tape(y, x % 12, color)) fails :ambiguous(_, _, _)
  expect calibrate_on((y, x, color) => rig.noise_tape(y, min(x, 23 - x), color)) fails :ambiguous(
    _, _, _,
  )
}

test "a target that repeats along the tape can't tell the delays" {
  period = each(1, 4)
  teeth = rig.picture_of(24, 16, (y, x, color) => rig.noise_tape(y % period, x, color))
  print = rig.picture_of(24, 8, (y, x, color) => rig.tape_with(teeth, y, x, color))
  expect record(plant_camera(12), teeth, rig.lines(-3, 23)).calibrate(print) fails :ambiguous(
    _, _, _,
  )
}

// Scans the standard target as a real one would lie: two pixels to the side, and with the green row
// seeing each place this many quarters of a line later than its delay says.
fn calibrate_askew(wiring: Arrangement, quarters: Int) -> Arrangement {
  print = target.standard(wiring.layout())
  seen = rig.picture_of(print.width, print.height + 1, (y, x, color) => {
    late = if color is :green { quarters } else { 0 }
    here = Int(rig.tape_with(print, y, max(x - 2, 0), color))
    before = Int(rig.tape_with(print, y - 1, max(x - 2, 0), color))
    u8((here * (4 - late) + before * late) / 4)
  })

  record(wiring, seen, rig.lines(-2, 70)).calibrate(print)
}

test "a delay goes to the nearest line, and one halfway between two is refused" {
  wiring = rig.any_camera(1, 160, Delays { red: 0, green: 1, blue: 3 }, 4)
  expect calibrate_askew(wiring, 1) == wiring
  expect calibrate_askew(wiring, 2) fails :halfway([calibration.Measured { color: :green, .. }])
  expect calibrate_askew(wiring, 3).delays == Delays { red: 0, green: 2, blue: 3 }
}

// The tests below give times in hundredths of a line.
type Phase = Int where 0 <= it < 100
type TrueDelay = Int where 0 <= it <= 600
type Print = standard | fine | coarse | dim

table Tape | background: rig.Background {
  gray     | :plain(128)
  black    | :plain(0)
  white    | :plain(255)
  woven    | :woven
}

fn draw(print: Print, width: Int, seed: Int) -> Picture {
  rig.picture_of(width, 32, (y, x, color) => match print {
    :standard => if rig.noise_tape(seed + y / 2, x / 2, color) < 128 { 32 } else { 224 }
    :fine => rig.noise_tape(seed + y, x, color)
    :coarse => rig.noise_tape(seed + y / 4, x, color)
    :dim => if rig.noise_tape(seed + y / 2, x, color) < 128 { 0 } else { 110 }
  })
}

fn camera_without_delays(zones: Int, seed: Int) -> Arrangement {
  rig.any_camera(zones, 32, Delays { red: 0, green: 0, blue: 0 }, seed)
}

// Calibrates from a scan on which red, green and blue see the tape's place 0 at `starts`.
fn calibrate_at(
  wiring: Arrangement,
  print: Picture,
  starts: [Int],
  tape: fn(Int, Int, Color) -> u8,
) -> Arrangement {
  lines = rig.lines(0, (starts.max() else 0) / 100 + print.height + 3)
  record_tape(wiring, lines, (y, x, color) => {
    rig.blend(100 * y - starts[Int(color)], place => tape(place, x, color))
  }).calibrate(print)
}

// Expects what README.md promises of a good scan.
fn expect_nearest_delays(
  wiring: Arrangement,
  print: Picture,
  starts: [Int],
  tape: fn(Int, Int, Color) -> u8,
) {
  delays = starts.map(start => start - (starts.min() else 0))
  misses = delays.map(delay => min(delay % 100, 100 - delay % 100))
  found = calibrate_at(wiring, print, starts, tape) catch refusal {
    expect misses.any(miss => miss > 35)
    named = Color.all.filter(color => "{refusal}".contains(color.name))
    expect "{refusal}".contains("halfway") and not named.is_empty()
    expect named.all(color => misses[Int(color)] > 35)
    expect Color.all.all(color => misses[Int(color)] < 45 or named.has(color))
    return
  }

  expect misses.all(miss => miss < 45)
  expect Color.all.map(color => found.delays.of(color)) == delays.map(delay => (delay + 50) / 100)
  expect found.outputs == wiring.outputs
}

test "each delay is the line nearest to the true one, wherever the target begins" (
  phase: Phase,
  delay: TrueDelay,
  other: TrueDelay,
  kind: Print,
  tape: Tape,
  seed: u16,
) {
  wiring = camera_without_delays(1 + seed % 2, seed)
  print = draw(kind, wiring.layout().width(), seed)
  var starts = [0, delay, other].map(late => 100 + phase + late), rng = random.new(seed)
  rng.shuffle(edit starts)
  expect_nearest_delays(
    wiring,
    print,
    starts,
    (y, x, color) => rig.tape_with(print, y, x, color, tape.background),
  )
}

test "0.35 from a line is accepted and 0.45 is refused, wherever the target begins" {
  wiring = camera_without_delays(1, 7)
  print = target.standard(wiring.layout())
  start = 100 + 10 * each(0..10)
  (green, blue) = each((135, 265), (145, 200), (100, 255), (150, 250))
  expect_nearest_delays(wiring, print, [start, start + green, start + blue], (y, x, color) => {
    rig.tape_with(print, y, x, color)
  })
}

test "a lens that blurs the rows together doesn't move a delay" {
  wiring = camera_without_delays(1, 7)
  print = draw(:standard, 32, 0)
  start = 200 + 10 * each(0..10)
  (green, blue) = each((135, 265), (145, 255))
  expect_nearest_delays(wiring, print, [start, start + green, start + blue], (y, x, color) => {
    u8([-1, 0, 0, 1].sum(step => Int(rig.tape_with(print, y + step, x, color))) / 4)
  })
}

test "a target that passes twice is ambiguous, wherever each pass begins" (
  phase: Phase,
  shift: Phase,
  kind: Print,
  tape: Tape,
) {
  wiring = camera_without_delays(1, 7)
  print = draw(kind, 32, 0)
  expect record_tape(wiring, rig.lines(0, 76), (y, x, color) => {
    start = if y < 38 { 200 + phase } else { 4000 + phase + shift }
    rig.blend(100 * y - start, place => rig.tape_with(print, place, x, color, tape.background))
  }).calibrate(print) fails :ambiguous(_, _, _)
}

// Scans a target twice, with 12 lines and `shift` between. Green's delay is 4.35, and blue has
// none.
fn calibrate_from_two_passes(print: Picture, phase: Int, shift: Int, noise: Int) -> Delays {
  wiring = rig.any_camera(1, print.width, Delays { red: 0, green: 0, blue: 0 }, 7)
  apart = print.height + 12
  record_tape(wiring, rig.lines(0, 2 * apart), (y, x, color) => {
    start = 200 + phase + (if color is :green { 435 } else { 0 })
    place = 100 * y - start - (if y < apart { 0 } else { 100 * apart + shift })
    seen = rig.blend(place, row => rig.tape_with(print, row, x, color))
    u8(Int(seen) / 2 + Int(rig.noise_tape(y - 999, x, color)) * noise / 255)
  }).calibrate(print).delays
}

test "a delay is never measured from one pass of the target to another" (
  phase: Phase,
  shift: Phase,
  noise: Noise,
) {
  print = rig.picture_of(256, 8, rig.noise_tape)
  found = calibrate_from_two_passes(print, phase, shift, noise) catch _ { return }
  expect found == Delays { red: 0, green: 4, blue: 0 }
}

// Noise costs a pass more if it begins between lines, so each color prefers a different one.
test "colors that fit different passes best are refused" {
  print = rig.picture_of(256, 8, rig.noise_tape)
  expect calibrate_from_two_passes(print, 0, each(39, 60), 40) fails :two_passes(_)
}

// Such a target has so few pixels that the tape's weave often fits it too.
test "a target that passed once is never told for certain that it passed twice" (seed: u16) {
  wiring = rig.any_camera(1, 12, Delays { red: 0, green: 8, blue: 4 }, seed)
  print = rig.picture_of(12, 2, (y, x, color) => rig.noise_tape(seed + y, x, color))
  _ = record_tape(
    wiring,
    rig.lines(-2, 13),
    (y, x, color) => rig.tape_with(print, y, x, color, :woven),
  ).calibrate(print) catch refusal {
    words = "{refusal}"
    expect words.count("passed twice") == words.count("may have passed twice")
    return
  }
}

// A short target with little contrast, which is dark like the black tape, and unlike the white.
fn faint_print(seed: Int) -> Picture {
  rig.picture_of(64, 6, (y, x, color) => if rig.noise_tape(seed + y, x, color) < 128 {
    0
  } else {
    16
  })
}

// Scans that twice without noise, with 20 lines and `shift` between. Green's delay is 4.35.
fn calibrate_from_faint_passes(
  tape: Tape,
  phase: Int,
  shift: Int,
  lines: Int,
  seed: Int,
) -> Delays {
  wiring = rig.any_camera(1, 64, Delays { red: 0, green: 0, blue: 0 }, seed)
  print = faint_print(seed)
  seen = List.filled_by(lines, line => {
    (
      u32(line),
      rig.read_line(wiring, line, (y, x, color) => {
        start = 200 + phase + (if color is :green { 435 } else { 0 })
        place = 100 * y - start - (if y < 20 { 0 } else { 2000 + shift })
        rig.blend(place, row => rig.tape_with(print, row, x, color, tape.background))
      }),
    )
  })

  Recording { layout: wiring.layout(), lines: seen }.calibrate(print).delays
}

test "white tape doesn't hide a faint pass that begins between two lines" {
  expect calibrate_from_faint_passes(:white, 0, 65, 40, 1) fails :two_passes(:red)
  expect calibrate_from_faint_passes(:white, 0, 65, 20, 1) == Delays { red: 0, green: 4, blue: 0 }
}

test "every pass of a faint target is seen, on any plain tape and wherever it begins" (
  phase: Phase,
  shift: Phase,
  seed: u16,
) {
  tape = [Tape.black, Tape.gray, Tape.white][seed % 3]
  for lines in [20, 40] {
    // With only 16 levels, rounding is noise. It can leave 4.35 in doubt, or give a pass its lead.
    found = calibrate_from_faint_passes(tape, phase, shift, lines, seed) catch refusal {
      is_for_two_passes = refusal is :ambiguous(_, _, _) | :two_passes(_)
      expect refusal is :too_noisy(:green) or (lines == 40 and is_for_two_passes)
      continue
    }

    expect found == Delays { red: 0, green: 4, blue: 0 }
  }
}

// Each row is the negative of the one before, so halfway between two lines the camera sees gray.
fn alternating(row: Int, column: Int, color: Color) -> u8 {
  rig.noise_tape(0, column, color) ^ if row % 2 == 0 { 0 } else { 255 }
}

test "a target whose rows cancel out is refused, since a pass could go unseen" {
  print = rig.picture_of(256, 32, alternating)
  expect calibrate_from_two_passes(print, 15, 35, 0) fails :rows_cancel(_, 0)
}

test "if a target's rows only nearly cancel out, it can be used, and a pass between lines is seen" {
  // Neighboring rows have a correlation of about -68%.
  print = rig.picture_of(256, 32, (y, x, color) => {
    u8((3 * Int(alternating(y, x, color)) + 2 * Int(rig.noise_tape(y + 1, x, color))) / 5)
  })

  expect calibrate_from_two_passes(print, 15, 35, 0) fails :two_passes(_)
  expect calibrate_from_two_passes(print, 0, 25, 0) == Delays { red: 0, green: 4, blue: 0 }
}

test "whether a target is too coarse doesn't depend on where it begins" {
  wiring = camera_without_delays(1, 7)
  start = 200 + 25 * each(0..4)
  starts = [start, start + 100, start + 200]

  // Being a line off costs the first of these about 3.5 points, and the second 1.6.
  coarse = rig.picture_of(32, 72, (y, x, color) => rig.noise_tape(y / 24, x, color))
  expect calibrate_at(
    wiring,
    coarse,
    starts,
    (y, x, color) => rig.tape_with(coarse, y, x, color),
  ).delays == Delays { red: 0, green: 1, blue: 2 }
  stripes = rig.picture_of(32, 32, (_, x, color) => rig.noise_tape(0, x, color))
  expect calibrate_at(wiring, stripes, starts, (y, x, color) => {
    rig.tape_with(stripes, y, x, color)
  }) fails :ambiguous(_, _, _)
}

test "a short target is measured by its ends" {
  print = rig.picture_of(512, 2, rig.noise_tape)
  wiring = rig.any_camera(1, 512, Delays { red: 0, green: 0, blue: 0 }, 7)
  start = 100 + 20 * each(0..5)
  tape = each(Tape.all)
  expect_nearest_delays(wiring, print, [start, start + 130, start + 270], (y, x, color) => {
    rig.tape_with(print, y, x, color, tape.background)
  })
}

test "a target whose rows hardly change is measured by its ends too" {
  wiring = camera_without_delays(1, 7)
  rows_alike = each(6, 12)
  print = rig.picture_of(32, 12, (y, x, color) => rig.noise_tape(y / rows_alike, x, color))
  start = 100 + 10 * each(0..10)
  expect_nearest_delays(wiring, print, [start, start + 110, start + 290], (y, x, color) => {
    rig.tape_with(print, y, x, color)
  })
}

// Scans a target of 8 rows. If it's narrow, it has too few pixels to average out much noise.
fn calibrate_in_noise(width: Int, starts: [Int; 3], noise: Int, seed: Int) -> Delays {
  wiring = rig.any_camera(1, width, Delays { red: 0, green: 0, blue: 0 }, seed)
  print = rig.picture_of(width, 8, (y, x, color) => rig.noise_tape(seed + y, x, color))
  pass = rig.Pass { print, starts }
  record_tape(wiring, rig.lines(0, 20), (y, x, color) => {
    seen = pass.sample(y, x, color)
    u8(Int(seen) / 2 + Int(rig.noise_tape(seed + y - 999, x, color)) * noise / 255)
  }).calibrate(print).delays
}

test "noise doesn't get a delay of 4.55 saved as 4" {
  var saved = List<Int>()
  for seed in 0..200 {
    delays = calibrate_in_noise(4, [230, 685, 930], 40, seed) catch _ { continue }
    saved.push(delays.green)
  }

  expect saved.all(delay => delay == 5)
}

test "a noisy scan is accepted if the target is large enough to average out the noise" {
  (starts, seed) = ([230, 650, 930], each(0..5))
  expect calibrate_in_noise(4, starts, 40, seed) fails _
  expect calibrate_in_noise(128, starts, 40, seed) == Delays { red: 0, green: 4, blue: 7 }
}

test "a target of one row fits two lines alike, and still gets no wrong delay" {
  wiring = rig.any_camera(1, 128, Delays { red: 0, green: 0, blue: 0 }, 7)
  print = rig.picture_of(128, 1, rig.noise_tape)
  var misses = List<Int>()
  for start in 100..200 by 5 {
    for delay in 400..500 by 5 {
      found = calibrate_at(wiring, print, [start, start + delay, start], (y, x, color) => {
        rig.tape_with(print, y, x, color)
      }) catch _ {
        continue
      }

      misses.push((100 * Int(found.delays.green) - delay).abs())
    }
  }

  expect not misses.is_empty() and misses.all(miss => miss < 50)
}

test "a delay of 1.49 is refused, even when noise moves it unusually far" {
  expect calibrate_in_noise(28, [198, 347, 198], 19, 62_633) fails :too_noisy(:green)
}

type Noise = Int where 0 <= it <= 127

test "however noisy the scan, an accepted delay is the line nearest to the true one" (
  phase: Phase,
  delay: TrueDelay,
  noise: Noise,
  seed: u16,
) {
  start = 100 + phase
  found = calibrate_in_noise(
    4 + 12 * (seed % 3),
    [start, start + delay, start],
    noise,
    seed,
  ) catch _ {
    return
  }

  expect (100 * Int(found.green) - delay).abs() < 50
  expect (found.red, found.blue) == (0, 0)
}

type Side = Int where 1 <= it <= 6

test "a tiny target of flat or repeated rows is measured without a crash" (
  height: Side,
  width: Side,
  phase: Phase,
  delay: TrueDelay,
  tape: Tape,
  seed: u16,
) {
  wiring = rig.any_camera(1, width, Delays { red: 0, green: 0, blue: 0 }, seed)
  print = rig.picture_of(width, height, (y, x, color) => {
    if rig.noise_tape(seed + y, x, color) < 128 { 0 } else { 255 }
  })

  start = 100 + phase
  found = calibrate_at(wiring, print, [start, start + delay, start], (y, x, color) => {
    rig.tape_with(print, y, x, color, tape.background)
  }) catch _ {
    return
  }

  // The tape itself can look just like a target of fewer pixels, and then nothing tells them apart.
  if width * height < 16 { return }
  expect found.outputs == wiring.outputs and (100 * Int(found.delays.green) - delay).abs() < 50
}

test "a dead output is named" {
  print = rig.picture_of(24, 8, rig.noise_tape)
  var recording = record(plant_camera(12), print, rig.lines(-3, 15))
  for edit line in recording.lines {
    for clock in 0..12 { line.1[6 * clock + 4] = 0 }
  }

  expect recording.calibrate(print) fails :no_fit(4, 0)
}

test "a target with a blank zone is refused" {
  expect calibrate_on((y, x, color) => if color is :green and x >= 12 {
    9
  } else {
    rig.noise_tape(y, x, color)
  }) fails :blank_zone(:green, 1)
}

test "a scan of something else is refused" {
  other = rig.picture_of(24, 8, (y, x, color) => rig.noise_tape(y + 100, x, color))
  expect record(plant_camera(12), other, rig.lines(-3, 15))
    .calibrate(rig.picture_of(24, 8, rig.noise_tape)) fails :no_fit(0, _)
}

test "a scan that doesn't have the whole target is refused" {
  // Each row of this print is much like the next, so a start that's one line off fits well.
  print = rig.picture_of(24, 16, (y, x, color) => rig.noise_tape(y / 8, x, color))
  expect record(plant_camera(12), print, each(rig.lines(1, 30), rig.lines(-9, 19)))
    .calibrate(print) fails :at_edge(_)
  expect record(plant_camera(12), print, rig.lines(0, 17)).calibrate(print) fails :short_scan(
    17,
    18,
  )
  expect record(plant_camera(12), print, [0, 1, 3]).calibrate(print) fails :lost_line(2)
}

type Scene = passes_once | passes_twice | faint | absent | dead_color

// `calibrate` does the comparing. Wide cells on quiet tape are what let the survey skip a start.
test "skipping plain tape changes no fit and no refusal" (
  scene: Scene,
  tape: Tape,
  is_noisy: Bool,
  seed: u16,
) {
  var rng = random.new(seed)
  (zone_width, cell, height) = (40 + rng.below(60), 12 + rng.below(30), 1 + rng.below(12))
  wiring = rig.any_camera(1, zone_width, Delays { red: 0, green: 1, blue: 2 }, seed)
  print =
    rig.picture_of(zone_width, height, (y, x, color) => rig.noise_tape(seed + y, x / cell, color))
  start = rng.below(4000) - 200
  var recording = Recording { layout: wiring.layout() }
  for line in 0..48 {
    var samples = rig.read_line(wiring, line, (y, x, color) => rig.blend(100 * y - start, place => {
      seen = rig.tape_with(print, place, x, color, tape.background)
      match scene {
        :passes_once => seen
        :passes_twice => rig.tape_with(print, place.floor_mod(27), x, color, tape.background)
        :faint => 128 + seen / 64
        :absent => rig.tape_with(print, place + 99, x, color, tape.background)
        :dead_color => if color is :green { 7 } else { seen }
      }
    }))

    if is_noisy {
      samples = samples.map(sample => sample / 2 + u8(rng.below(8)))
    }

    recording.lines.push((u32(line), samples))
  }

  _ = recording.calibrate(print) catch _ { return }
}
