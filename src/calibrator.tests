import random
import sockets { FakeSignals, Signals }
import system { FakeDisk }
import ./camera { Color, Delays, Layout, Route }
import ./picture_file
import ./rig { Exposure, Pass, small_camera }
import ./target

with Fs, Disk, FileInfo, FileControl = FakeDisk.new()

// Returns the profile or the refusal.
fn calibrate_from_lines(lines: [Int], portions: Portions) -> Text {
  print = rig.picture_of(32, 4, rig.noise_tape)
  Fs.files["scan"] =
    rig.scan(small_camera(32), lines, (y, x, color) => rig.tape_with(print, y - 2, x, color))
  calibrate(scan_file.open("scan"), print.rows(), portions).to_profile() catch Refusal(e) { "{e}" }
}

test "repeats change no profile or refusal, however the work is divided" (
  repeated: List<u8>,
  lines_per_part: u8,
  sums_per_batch: u16,
) {
  portions = Portions {
    samples_per_part: 96 * (1 + Int(lines_per_part) % 6),
    sums_per_batch: 1 + Int(sums_per_batch) % 1000,
  }

  whole = rig.lines(0, 12)
  for lines in [whole, rig.lines(0, 5), rig.lines(0, 8), whole.filter(line => line != 6)] {
    once = calibrate_from_lines(lines, Portions {})
    expect (once == small_camera(32).to_profile()) == (lines == whole)
    repeats = repeated.first_items(20).map(at => lines[Int(at) % lines.size])
    expect calibrate_from_lines((lines + repeats).sorted(), portions) == once
  }
}

test "a scan that's too short is refused for its first flaw or lost line, if it has one" {
  expect calibrate_from_lines([0, 1, 0, 3], Portions {}) fails scan_file.Invalid(
    :out_of_order(1, 0)
  )
  expect calibrate_from_lines([0, 2, 1, 3], Portions {}) == "line 1 of the scan is lost"
  expect calibrate_from_lines([0, 1, 2, 3], Portions {})
    == "the scan has 4 lines, and this target needs at least 6"
}

data Glitch { line: u8, test_sample: u8, bits: u8 }

// The tape is so plain that assembly finds every output frozen, which mustn't count.
test "a good scan is refused just when a test sample is wrong, for all that assembly reports" (
  glitches: List<Glitch>,
  lines_per_part: u8,
  sums_per_batch: u16,
) with Signals = FakeSignals.new() {
  (wiring, print) = (small_camera(32), rig.picture_of(32, 4, rig.noise_tape))
  var sent = List.filled_by(80, line => {
    samples = rig.read_line(wiring, line, (y, x, color) => rig.tape_with(print, y - 2, x, color))
    rig.with_test_samples(3, samples)
  })

  for glitch in glitches {
    sent[glitch.line % 80][glitch.test_sample % 6] ^= glitch.bits
  }

  Fs.files["scan"] =
    rig.scan_header(3, 32) + rig.lines(0, 80).flat_map(line => rig.record(line, sent[line]))
  scan = scan_file.open("scan")
  assembled = picture_file.save(scan, wiring, "picture", 0).text(wiring)
  expect assembled.count("is frozen") == 3
  entries = assembled.lines().filter(entry => entry.contains("has bit"))

  portions = Portions {
    samples_per_part: 96 * (1 + Int(lines_per_part) % 30),
    sums_per_batch: 1 + Int(sums_per_batch),
  }

  outcome = calibrate(scan, print.rows(), portions).to_profile() catch Refusal(e) { "{e}" }
  if sent.all(line => line.starts_with(rig.with_test_samples(3, []))) {
    expect outcome == wiring.to_profile()
  } else {
    expect outcome == entries.map(entry => entry.trim_prefix("faulty: ")).join("; ")
  }
}

// The tests below give times in hundredths of a line.
type Phase = Int where 0 <= it < 100

// Calibrates a camera that has one zone. `seen` gives a color's sample on a line, at a column.
fn delays_from(print: picture.Picture, lines: Int, seen: fn(Int, Int, Color) -> u8) -> Delays {
  wiring = rig.any_camera(1, print.width, Delays { red: 0, green: 0, blue: 0 }, 1)
  Fs.files["scan"] = rig.scan(wiring, rig.lines(0, lines), seen)
  calibrate(scan_file.open("scan"), print.rows()).delays
}

// The scan has `spare_lines` more lines than the target has rows.
fn delays_of(pass: Pass, spare_lines: Int = 16) -> Delays {
  delays_from(
    pass.print,
    pass.print.height + spare_lines,
    (y, x, color) => pass.sample(y, x, color),
  )
}

fn are_nearest(delays: Delays, starts: [Int; 3]) -> Bool {
  first = min(starts[0], min(starts[1], starts[2]))
  Color.all.all(color => (100 * delays.of(color) - (starts[Int(color)] - first)).abs() < 50)
}

fn standard_target() -> picture.Picture { target.standard(small_camera(32).layout()) }

fn cell(row: Int, column: Int, color: Color) -> u8 {
  if rig.noise_tape(row, column / 4, color) < 128 { 32 } else { 224 }
}

// A target of 32 rows that repeats along the tape, as a zipper's teeth do.
fn teeth(period: Int, seed: Int) -> picture.Picture {
  rig.picture_of(32, 32, (y, x, color) => cell(seed + y % period, x, color))
}

// Scans a belt that brings the target round again after `lap` rows.
fn delays_on_belt(print: picture.Picture, lap: Int, starts: [Int; 3], lines: Int) -> Delays {
  delays_from(print, lines, (y, x, color) => {
    rig.blend(
      100 * y - starts[Int(color)],
      row => rig.tape_with(print, row.floor_mod(lap), x, color),
    )
  })
}

test "a row of teeth that's cut off isn't measured from the next tooth" {
  (print, phase) = (teeth(6, 0), each(0, 50))
  whole = [100 + phase, 500 + phase, 900 + phase]
  early = [-300 + phase, 100 + phase, 500 + phase]
  expect delays_on_belt(print, 999, whole, 43) == Delays { red: 0, green: 4, blue: 8 }
  expect delays_on_belt(print, 999, whole, 39) fails Refusal.at_edge(_)
  expect delays_on_belt(print, 999, early, 43) fails Refusal.at_edge(_)
}

test "colors that each saw a different pass whole are refused" {
  expect delays_on_belt(standard_target(), 80, [-200, 200, 600], 144) fails Refusal.at_edge(_)
}

test "wherever a scan begins and ends, an accepted delay is the line nearest to the true one" (
  phase: Phase,
  seed: u16,
) {
  var rng = random.new(seed)
  print = teeth([3, 4, 6, 9, 32][rng.below(5)], seed)
  first = 100 * (rng.below(12) - 8) + phase
  var starts = [first, first + rng.below(900), first + rng.below(900)]
  rng.shuffle(edit starts)
  lines = 34 + rng.below(12) + 44 * rng.below(2)
  found = delays_on_belt(print, 44, starts, lines) catch Refusal(_) { return }
  expect are_nearest(found, starts)
}

test "clipping doesn't get a delay of 4.65 saved as 4" {
  exposure = Exposure { tenths: 50, pivot: each(0, 128, 255) }
  pass = Pass { print: standard_target(), starts: [218, 683, 218], exposures: [exposure; 3] }
  refusal = ("{delays_of(pass)}") catch e { "{e}" }
  expect refusal.starts_with("the scan is too distorted")
}

// The standard target's cells, with other values.
fn target_of(width: Int, dark: u8, light: u8) -> picture.Picture {
  print = target.standard(Layout { zones: 1, zone_width: width })
  picture.Picture { ..print, pixels: print.pixels.map(v => if v == 32 { dark } else { light }) }
}

test "a target of pure black and white doesn't get a delay of 4.35 saved as 5" {
  (print, exposure) = (target_of(64, 0, 255), Exposure { tenths: 40, pivot: 128 })
  pass = Pass { print, starts: [430, 865, 1230], exposures: [exposure; 3] }
  expect delays_of(pass) fails Refusal.distorted(_)
}

test "clipping both ways is refused as distorted, even where it makes a delay of 4.2 seem to be 4.5" {
  print = each(standard_target(), target_of(32, 0, 255))
  exposure = Exposure { tenths: 40, pivot: 128 }
  pass = Pass { print, starts: [430, 850, 1230], exposures: [exposure; 3] }
  expect delays_of(pass) fails Refusal.distorted(_)
}

test "however each color clips, an accepted delay is the line nearest to the true one" (
  phase: Phase,
  seed: u16,
) {
  var rng = random.new(seed)
  exposures = List.filled_by(3, _ => {
    Exposure {
      tenths: 10 + rng.below([6, 50][seed % 2]),
      pivot: [0, 255, rng.below(256)][rng.below(3)],
    }
  })

  for delay in [430, 448, 452, 470] {
    starts = [200 + phase, 200 + phase + delay, 200 + phase]
    pass = Pass { print: standard_target(), starts, exposures }
    found = delays_of(pass) catch Refusal(_) { continue }
    expect are_nearest(found, starts)
  }
}

test "whatever values a clipped target has, an accepted delay is the line nearest to the true one" (
  phase: Phase,
  seed: u16,
) {
  var rng = random.new(seed)
  exposure = Exposure { tenths: 10 + rng.below(70), pivot: 96 + rng.below(64) }
  (dark, light) = (u8(rng.below(40)), u8(255 - rng.below(40)))
  for print in [target_of(32, 0, 255), target_of(32, 0, light), target_of(32, dark, 255)] {
    for delay in [430, 448, 452, 470] {
      starts = [200 + phase, 200 + phase + delay, 200 + phase]
      pass = Pass { print, starts, exposures: [exposure; 3] }
      found = delays_of(pass) catch Refusal(_) { continue }
      expect are_nearest(found, starts)
    }
  }
}

// Sets some of the darks to 0 and some of the lights to 255, at random in one route's zone.
fn with_extremes(
  print: picture.Picture,
  route: Route,
  blacks: Int,
  whites: Int,
  seed: Int,
) -> picture.Picture {
  var pixels = print.pixels, rng = random.new(seed)
  var places = rig.lines(0, pixels.size)
    .filter(i => i % 3 == Int(route.color) and i / 3 % print.width / 32 == route.zone)
  rng.shuffle(edit places)
  for i in places.filter(i => print.pixels[i] < 128)[..blacks] { pixels[i] = 0 }
  for i in places.filter(i => print.pixels[i] > 128)[..whites] { pixels[i] = 255 }
  picture.Picture { ..print, pixels }
}

// Each output sees 512 samples of the target. The extremes are the target's own, so that the scan
// is perfect, or else they're scattered over its cells by the camera.
test "an output is refused just when an eighth of the target is at 0 and an eighth at 255" (
  are_printed: Bool,
  seed: u16,
) {
  wiring = rig.any_camera(2, 32, Delays { red: 0, green: 4, blue: 8 }, seed)
  route = wiring.outputs[seed % 6]
  plain = rig.picture_of(64, 16, (y, x, color) => cell(seed + y / 2, x, color))
  for (blacks, whites) in [(64, 64), (63, 64), (64, 63), (63, 100), (100, 63)] {
    seen = with_extremes(plain, route, blacks, whites, seed)
    Fs.files["scan"] = rig.scan(wiring, rig.lines(-3, 27), (y, x, color) => {
      if 0 <= y < 16 { seen.value(x, y, color) } else { rig.noise_tape(0, x, color) / 128 * 255 }
    })

    print = if are_printed { seen } else { plain }
    portions = Portions { samples_per_part: (1 + seed % 31) * 192 }
    found = calibrate(scan_file.open("scan"), print.rows(), portions) catch Refusal(refusal) {
      expect blacks >= 64 and whites >= 64 and refusal == :distorted(route.color)
      continue
    }

    expect (blacks < 64 or whites < 64) and found == wiring
  }
}

test "slight clipping and a camera's gamma are accepted, wherever the target begins" {
  start = 200 + 10 * each(0..10)
  (starts, nearest) = ([start, start + 425, start + 775], Delays { red: 0, green: 4, blue: 8 })
  pass = Pass { print: standard_target(), starts }
  expect delays_of(Pass { ..pass, exposures: [Exposure { tenths: 12 }; 3] }) == nearest
  expect nearest == delays_from(pass.print, 76, (y, x, color) => {
    seen = pass.sample(y, x, color)
    u8((255 * Int(seen)).isqrt())
  })
}

// The crushing could move a start by half a line, and that color's delay is 0.25.
test "any one of twelve outputs is refused for crushing its blacks" {
  wiring = rig.any_camera(4, 32, Delays { red: 0, green: 0, blue: 0 }, 1)
  (print, crushed) = (target.standard(wiring.layout()), wiring.outputs[each(0..12)])
  Fs.files["scan"] = rig.scan(wiring, rig.lines(0, 70), (y, x, color) => {
    start = if color == crushed.color { 250 } else { 225 }
    seen = rig.blend(100 * y - start, row => rig.tape_with(print, row, x, color))
    is_crushed = color == crushed.color and x / 32 == crushed.zone
    if is_crushed { u8(max(Int(seen) - 200, 0)) } else { seen }
  })

  expect calibrate(scan_file.open("scan"), print.rows()) fails Refusal.distorted(_)
}

// Where the tape has a pattern. Elsewhere it's plain.
type Patterned = before | after | throughout

// Scans a target of 12 rows, in bands of `band` that are alike. So it's measured by its ends. The
// tape has cells too, of `tape_band` rows.
fn delays_on_patterned_tape(
  band: Int,
  tape_band: Int,
  side: Patterned,
  starts: [Int; 3],
  seed: Int,
) -> Delays {
  print = rig.picture_of(32, 12, (y, x, color) => cell(seed + y / band, x, color))
  delays_from(print, 24, (y, x, color) => rig.blend(100 * y - starts[Int(color)], row => {
    if 0 <= row < 12 { return print.value(x, row, color) }
    if (side is :before and row > 0) or (side is :after and row < 0) { return 128 }
    cell(seed + 50 + (row + 50) / tape_band, x, color)
  }))
}

test "stripes along the tape don't get a delay of 4.35 saved as 5" {
  expect delays_on_patterned_tape(
    12,
    999,
    :throughout,
    [220, 655, 220],
    44,
  ) fails Refusal.distorted(_)
}

test "whatever the tape's pattern, an accepted delay is the line nearest to the true one" (
  phase: Phase,
  seed: u16,
) {
  for side in Patterned.all {
    for (band, tape_band) in [(6, 1), (6, 999), (12, 3), (12, 999)] {
      for delay in [430, 448, 452, 470] {
        starts = [200 + phase, 200 + phase + delay, 200 + phase]
        found = delays_on_patterned_tape(band, tape_band, side, starts, seed) catch Refusal(_) {
          continue
        }

        expect are_nearest(found, starts)
      }
    }
  }
}

fn delays_if_accepted(pass: Pass) -> Delays? {
  delays_of(pass, spare_lines: 20) catch Refusal(_) { return none }
}

test "a row and then a plain dark one don't get a delay of 4.2 saved as 5" {
  standard = standard_target()
  print =
    rig.picture_of(32, 2, (y, x, color) => if y == 0 { standard.value(x, 0, color) } else { 32 })
  for start in 400..500 {
    pass = Pass { print, starts: [start, start + 420, start + 800], tape: 20 }
    found = delays_if_accepted(pass) else continue
    expect found == Delays { red: 0, green: 4, blue: 8 }
  }
}

// A target of up to four bands, each of up to `max_rows` rows that are alike. Some bands are plain.
fn banded_target(edit rng: random.Rng, max_rows: Int) -> picture.Picture {
  var pixels = List<u8>()
  bands = 1 + rng.below(4)
  patterned = rng.below(bands)
  for band in 0..bands {
    (place, level) = (rng.below(10_000), u8([32, 128, 224][rng.below(3)]))
    is_plain = band != patterned and rng.below(2) == 0
    pixels.extend(
      rig.picture_of(32, 1 + rng.below(max_rows), (_, x, color) => {
        if is_plain { level } else { cell(place, x, color) }
      }).pixels
    )
  }

  picture.Picture { width: 32, height: pixels.size / 96, pixels }
}

// Wrong delays are rare among these, so it takes more cases than a generated test would get.
// Returns how many of its 120 were accepted.
fn check_banded_targets(max_rows: Int, exposure: fn(edit random.Rng) -> Exposure) -> Int {
  var rng = random.new(each(0..10)), accepted = 0
  for _ in 0..12 {
    print = banded_target(edit rng, max_rows)
    tape = u8([20, 128, 235, rng.below(256)][rng.below(4)])
    exposures = [exposure(edit rng); 3]
    for green in 800..900 by 10 {
      red = 400 + rng.below(100)
      starts = [red, green + rng.below(10), red + 800]
      pass = Pass { print, starts, tape, exposures }
      found = delays_if_accepted(pass) else continue
      expect are_nearest(found, starts)
      accepted += 1
    }
  }

  accepted
}

test "however short or plain the target, an accepted delay is the line nearest to the true one" {
  set_time_limit(120s)
  expect check_banded_targets(each(1, 3), _ => Exposure { tenths: 10 }) > 0
}

test "bars that clip one way don't get a delay of 4.3 or 4.4 saved as 5" {
  (tape, pivot) = (each(u8(20), u8(235)), each(0, 255))
  (tenths, delay) = each((15, 430), (30, 440))
  exposures = [Exposure { tenths, pivot }; 3]
  standard = standard_target()
  print = rig.picture_of(32, 8, (_, x, color) => standard.value(x, 0, color))
  for start in 400..500 {
    starts = [start, start + delay, start + 800]
    pass = Pass { print, starts, tape, exposures }
    found = delays_if_accepted(pass)
    expect found is none or found == Delays { red: 0, green: 4, blue: 8 }
  }
}

test "however a target of few bands clips, an accepted delay is the line nearest to the true one" {
  set_time_limit(120s)
  _ = check_banded_targets(each(1, 8), (edit rng) => {
    Exposure { tenths: 11 + rng.below(30), pivot: 255 * rng.below(2) }
  })
}

test "bars are refused for two samples of 0 or 255 on a line, or an eighth of the line beside them" {
  (place, samples, value) = (each(-2, -1, 0, 7, 8, 9), each(1..5), each(u8(0), u8(255)))
  print = rig.picture_of(32, 8, (_, x, color) => cell(0, 4 * x, color))
  Fs.files["scan"] = rig.scan(small_camera(32), rig.lines(-4, 16), (y, x, color) => {
    is_clipped = y == place and x < samples and color == if place < 0 { :red } else { :blue }
    if is_clipped { value } else { rig.tape_with(print, y, x, color) }
  })

  portions = Portions { samples_per_part: 96 * each(1, 99) }
  if (0 <= place < 8 and samples >= 2) or (-1 <= place <= 8 and samples == 4) {
    expect calibrate(scan_file.open("scan"), print.rows(), portions) fails Refusal.few_changes(_)
  } else {
    expect calibrate(scan_file.open("scan"), print.rows(), portions) == small_camera(32)
  }
}

test "scattered dots that clip get no wrong delay, though every row is different" {
  (seed, delay) = (each(0..4), each(360, 440))
  print = rig.picture_of(64, 12, (y, x, color) => {
    if rig.noise_tape(100 * seed + y, x, color) < 22 { 224 } else { 32 }
  })

  for start in 400..500 by 2 {
    starts = [start, start + delay, start + 800]
    pass = Pass { print, starts, exposures: [Exposure { tenths: 15, black: 85 }; 3] }
    found = delays_if_accepted(pass)
    expect found is none or found == Delays { red: 0, green: 4, blue: 8 }
  }
}
