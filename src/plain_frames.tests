// A slow, plain version of cutting and judging frames, written from the rules' words. It looks at
// every row of every frame, and shares no logic with the code that it checks.
import ./camera { Arrangement, Color }
import ./rig

// Each has a first line, and most have a number of lines. Numbers that are too large wrap around.
pub type Trouble =
  | lost(first: u8, lines: u8)
  | damaged(line: u8)
  | repeated(first: u8, lines: u8)
  | bad_sample(output: u8, line: u8, is_second: Bool)
  | steady(output: u8, first: u8, lines: u8)

type Record = intact(List<u8>) | damaged | absent

// What the camera sent on each line. The first and the last are intact. `repeats` has how many
// more times each line is sent if it's intact, which makes no difference to any frame.
pub type Tape { pub readonly camera: Arrangement, lines: List<Record>, repeats: List<Int> }

pub fn Tape.of(camera: Arrangement, lines: Int, troubles: [Trouble]) -> Tape {
  outputs = camera.outputs.size
  var records = List.filled_by(lines, line => {
    Record.intact(rig.with_test_samples(outputs, rig.read_line(camera, line, rig.noise_tape)))
  })

  var repeats = List.filled(lines, 0)
  for trouble in troubles {
    for line, edit record in records {
      is_inner = 0 < line < lines - 1
      match trouble {
        :lost(first, count) => if is_inner and 0 <= line - first % lines < count % 16 {
          record = :absent
        }
        :damaged(at) => if is_inner and line == at % lines { record = :damaged }
        :repeated(first, count) => if 0 <= line - first % lines < count { repeats[line] += 1 }
        :bad_sample(output, at, is_second) => if line == at % lines
            and edit record is :intact(sent) {
          sent[Int(is_second) * outputs + output % outputs] = 7
        }
        :steady(output, first, count) => if 0 <= line - first % lines < count
            and edit record is :intact(sent) {
          for at in 2 * outputs + output % outputs..sent.size by outputs { sent[at] = first % 2 }
        }
      }
    }
  }

  Tape { camera, lines: records, repeats }
}

pub fn Tape.scan(self) -> List<u8> {
  var bytes = rig.scan_header(@camera.outputs.size, @camera.zone_width)
  for line, record in @lines {
    match record {
      :intact(sent) => for _ in 0..=@repeats[line] { bytes.extend(rig.record(line - 20, sent)) }
      :damaged => bytes.grow_by(8 + @camera.outputs.size * (2 + @camera.zone_width), 1)
      :absent => {}
    }
  }

  bytes
}

// The value of all of an output's pixels, if they have just one.
fn Tape.level(self, sent: [u8], output: Int) -> u8? {
  pixels = List.filled_by(@camera.zone_width, x => sent[(2 + x) * @camera.outputs.size + output])
  if pixels.all(pixel => pixel == pixels[0]) { pixels[0] } else { none }
}

fn Tape.faulty_lines(self, output: Int) -> Set<Int> {
  var faulty = Set<Int>(), run = List<Int>(), level: u8? = none
  for line, record in @lines {
    :intact(sent) = record else continue
    if sent[output] != 0x55 or sent[@camera.outputs.size + output] != 0xaa { faulty.add(line) }
    if @level(sent, output) != level { run.clear() }
    level = @level(sent, output)
    run.push(line)
    if level is not none and run.size >= 64 { faulty.extend(run) }
  }

  faulty
}

pub data Frame {
  number: Int,
  first: Int,
  last: Int,
  incomplete: Int = 0,
  has_lost_lines: Bool = false,
  faulty_outputs: List<Size> = [],
}

pub fn Tape.frames(self, height: Int, overlap: Int) -> List<Frame> {
  delays = [Int(@camera.delays.red), @camera.delays.green, @camera.delays.blue]
  (shortest, longest) = (delays.sorted()[0], delays.sorted()[2])
  last_row = @lines.size - 1 + longest - shortest
  faulty = List.filled_by(@camera.outputs.size, output => @faulty_lines(output))
  var frames = List<Frame>()
  while frames.last()?.last != last_row {
    first = frames.size * (height - overlap)
    var frame = Frame { number: frames.size, first, last: min(first + height - 1, last_row) }
    for row in first..=frame.last {
      var is_complete = true
      for output, route in @camera.outputs {
        line = row - longest + delays[Int(route.color)]
        if @lines.get(line) is not some(:intact(_)) { is_complete = false }
        if @lines.get(line) is some(:damaged | :absent) { frame.has_lost_lines = true }
        if faulty[output].has(line) { frame.faulty_outputs.push_unique(output) }
      }

      frame.incomplete += Int(not is_complete)
    }

    frame.faulty_outputs.sort()
    frames.push(frame)
  }

  frames
}

pub fn Frame.is_flawed(self) -> Bool { @has_lost_lines or @faulty_outputs != [] }

// What follows assembly's report.
pub fn report(saved: [Frame], count: Int) -> Text {
  lines = saved.map(frame => {
    var parts: List<Text> = ["rows {frame.first}-{frame.last}", "{frame.incomplete} incomplete"]
    if frame.has_lost_lines { parts.push("lost lines") }
    outputs = frame.faulty_outputs.map(output => "{output}").join(",")
    if outputs != "" { parts.push("faulty outputs {outputs}") }
    "frame-{"{frame.number}".pad_start(6, '0')}.png: {parts.join("; ")}\n"
  })

  "frames: {saved.size} of {count} saved\n" + lines.join("")
}
