// A simulated camera for the other modules' tests, written from README.md's words.
import crc
import random
import ./camera { Arrangement, Color, Delays, Direction, Route }
import ./picture { Picture }

// Returns a camera whose outputs are in a random order, and run in random directions.
pub fn any_camera(zones: Int, zone_width: Int, delays: Delays, seed: Int) -> Arrangement {
  var rng = random.new(seed), outputs = List<Route>()
  for color in Color.all {
    for zone in 0..zones {
      outputs.push(Route { color, zone, direction: Direction.all[rng.below(2)] })
    }
  }

  rng.shuffle(edit outputs)
  Arrangement { zone_width, delays, outputs }
}

// Each of `outputs` is a color, a zone and a direction.
pub fn camera_of(
  outputs: [(Color, Int, Direction)],
  zone_width: Int,
  delays: Delays = Delays { red: 0, green: 0, blue: 0 },
) -> Arrangement {
  routes = outputs.map(((color, zone, direction)) => Route { color, zone, direction })
  Arrangement { zone_width, delays, outputs: routes }
}

// Three outputs, with a line between one color and the next.
pub fn small_camera(zone_width: Int = 2) -> Arrangement {
  any_camera(1, zone_width, Delays { red: 0, green: 1, blue: 2 }, 1)
}

// Six outputs, with two lines between one color and the next.
pub fn plant_camera(zone_width: Int = 16) -> Arrangement {
  any_camera(2, zone_width, Delays { red: 0, green: 2, blue: 4 }, 3)
}

pub type SmallDelay = u16 where it <= 9

// A moving tape. It returns the brightness of a color at a place along it and a column across it.
pub fn noise_tape(place: Int, column: Int, color: Color) -> u8 {
  mixed = (u32.wrap(place) *% 0x9e37_79b1) ^ (u32.wrap(3 * column + Int(color)) *% 0x85eb_ca6b)
  u8.wrap(((mixed ^ (mixed >> 15)) *% 0xc2b2_ae35) >> 24)
}

// Returns the samples that the camera sends on a line. A row with no delay sees the place `line`.
pub fn read_line(camera: Arrangement, line: Int, tape: fn(Int, Int, Color) -> u8) -> List<u8> {
  var samples = List<u8>()
  for clock in 0..camera.zone_width {
    for route in camera.outputs {
      left = route.zone * camera.zone_width
      column = match route.direction {
        :forward => left + clock
        :backward => left + camera.zone_width - 1 - clock
      }

      delay = [camera.delays.red, camera.delays.green, camera.delays.blue][Int(route.color)]
      samples.push(tape(line - delay, column, route.color))
    }
  }

  samples
}

pub fn scan_header(outputs: Int, zone_width: Int) -> List<u8> {
  concat(["ZIPSCAN1", u16(outputs).le_bytes(), u16(zone_width).le_bytes()])
}

// Returns all that sound outputs send on a line: their test samples, and then these.
pub fn with_test_samples(outputs: Int, samples: [u8]) -> List<u8> {
  concat([List.filled(outputs, u8(0x55)), List.filled(outputs, u8(0xaa)), samples])
}

pub fn record(counter: Int, sent: [u8]) -> List<u8> {
  var bytes = concat([u32.wrap(counter).le_bytes(), sent])
  bytes.put_le32(crc.crc32(0, bytes))
  bytes
}

// Returns a scan file that has these lines. Line 0 has the counter `first_counter`.
pub fn scan(
  camera: Arrangement,
  arrived: [Int],
  first_counter: Int = 0,
  tape: fn(Int, Int, Color) -> u8,
) -> List<u8> {
  var bytes = scan_header(camera.outputs.size, camera.zone_width)
  for line in arrived {
    sent = with_test_samples(camera.outputs.size, read_line(camera, line, tape))
    bytes.extend(record(first_counter + line, sent))
  }

  bytes
}

pub const header_size = 12
const counter_size = 4
const checksum_size = 4

// The header ends with the number of outputs and the zone width. Each output sends two test
// samples, and then its pixels.
fn record_size(file: [u8]) -> Size {
  (outputs, zone_width) = (Int(file.load_le16(8)), Int(file.load_le16(10)))
  counter_size + outputs * (2 + zone_width) + checksum_size
}

// Flips a bit of a record's last pixel, so that its checksum is wrong.
pub fn damage_record(edit file: [u8], index: Int) {
  file[header_size + (index + 1) * record_size(file) - checksum_size - 1] ^= 1
}

// One output's samples on a line. A sound output's test samples are 0x55 and 0xAA.
pub data Sent { first_test: u8, second_test: u8, pixels: List<u8> }

// Lets `spoil` change what each output sent in a record, and leaves it intact. It's also given the
// line, counted from the first record's.
pub fn spoil_record(edit file: [u8], index: Int, spoil: fn(Int, edit [Sent])) {
  (outputs, size) = (Int(file.load_le16(8)), record_size(file))
  first_counter = file.load_le32(header_size)
  edit bytes = file[header_size + index * size..][..size]
  var samples = copy bytes[counter_size..size - checksum_size]
  var by_output = List.filled_by(outputs, output => {
    own = samples.chunks(outputs).map(clock => clock[output])
    Sent { first_test: own[0], second_test: own[1], pixels: own[2..] }
  })

  counter = bytes.load_le32(0)
  spoil(counter - first_counter, edit by_output)
  for output, sent in by_output {
    for clock, sample in concat([[sent.first_test, sent.second_test], sent.pixels]) {
      samples[clock * outputs + output] = sample
    }
  }

  for i, byte in record(counter, samples) { bytes[i] = byte }
}

// Returns the scan with that done to every record.
pub fn spoiled(take file: List<u8>, spoil: fn(Int, edit [Sent])) -> List<u8> {
  for index in 0..(file.size - header_size) / record_size(file) {
    spoil_record(edit file, index, spoil)
  }

  file
}

// Returns a scan with a record for each event. Most are the next line, and the rest have a trouble.
pub fn troubled_scan(camera: Arrangement, events: [u8]) -> List<u8> {
  var bytes = scan_header(camera.outputs.size, camera.zone_width), line = -3
  for event in events {
    (step, is_damaged) = match event {
      10..=29 => (1, true)
      30..=39 => (0, true)
      40..=69 => (2 + Int(event) % 7, false)
      70 | 100..=139 => (0, false)
      71 => (-4, false)
      72 => (1_000_000, false)
      else => (1, false)
    }

    line += step
    sent = with_test_samples(camera.outputs.size, read_line(camera, line, noise_tape))
    bytes.extend(record(line, sent))
    if is_damaged { bytes[bytes.size - checksum_size - 1] ^= 1 }
  }

  bytes
}

// The tape moves on for `count` lines, while the counter stays at `counter` for `stalled` more of
// them.
pub fn stalled_scan(
  camera: Arrangement,
  count: Int,
  counter: Int,
  stalled: Int,
  tape: fn(Int, Int, Color) -> u8,
) -> List<u8> {
  scan_header(camera.outputs.size, camera.zone_width) + lines(0, count).flat_map(line => {
    sent = with_test_samples(camera.outputs.size, read_line(camera, line, tape))
    record(line - (line - counter).clamp(0, stalled), sent)
  })
}

pub fn lines(first: Int, end: Int) -> List<Int> { List.filled_by(end - first, i => first + i) }

// What a tape looks like where nothing is printed on it.
pub type Background = plain(u8) | woven

// A tape with a picture on it, whose first row is at the place 0.
pub fn tape_with(
  print: Picture,
  place: Int,
  column: Int,
  color: Color,
  background: Background = :plain(128),
) -> u8 {
  if 0 <= place < print.height {
    return print.pixels[3 * (place * print.width + column) + Int(color)]
  }

  match background {
    :plain(brightness) => brightness
    :woven => noise_tape(place - 999, column, color)
  }
}

// What a line sees at a place that's given in hundredths: a blend of the rows on either side.
pub fn blend(hundredths: Int, row: fn(Int) -> u8) -> u8 {
  (place, part) = (hundredths.floor_div(100), hundredths.floor_mod(100))
  u8((Int(row(place)) * (100 - part) + Int(row(place + 1)) * part + 50) / 100)
}

pub fn picture_of(width: Int, height: Int, tape: fn(Int, Int, Color) -> u8) -> Picture {
  pixels =
    List.filled_by(3 * width * height, i => tape(i / 3 / width, i / 3 % width, Color.all[i % 3]))
  Picture { width, height, pixels }
}

// The camera takes `black` from each brightness, multiplies its distance from `pivot` by
// `tenths` / 10, and clips it.
pub data Exposure { tenths: Int = 10, pivot: Int = 0, black: Int = 0 }

// A target's pass on plain tape. `starts` is when red, green and blue see its first row, in
// hundredths of a line, and `exposures` is in that order too.
pub data Pass {
  print: Picture,
  starts: [Int; 3],
  tape: u8 = 128,
  exposures: List<Exposure> = [Exposure {}; 3],
}

// What a color sends on a line, at a column.
pub fn Pass.sample(self, line: Int, column: Int, color: Color) -> u8 {
  seen = blend(100 * line - @starts[Int(color)], row => {
    tape_with(@print, row, column, color, :plain(@tape))
  })

  Exposure { tenths, pivot, black } = @exposures[Int(color)]
  u8((pivot + (Int(seen) - black - pivot) * tenths / 10).clamp(0, 255))
}
