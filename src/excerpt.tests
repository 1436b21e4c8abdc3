import io
import sockets { FakeSignals, Signals }
import system { FakeDisk }
import ./framing { Framing }
import ./inspection { Inspector }
import ./picture_file
import ./plain_frames { Tape, Trouble }
import ./rig { small_camera }

fn index_of(scan: Scan, camera: Arrangement) -> Index {
  framing = Framing { picture_rows: scan.lines() + camera.delays.spread(), height: 1, overlap: 0 }
  Inspector { scan, arrangement: camera, framing, max_gap: 100 }.inspect(scan.parts(7)).index
}

fn pixels_of(source: Source, rows: Span) -> List<u8> {
  var pixels = List<u8>()
  source.draw(rows, row => pixels.extend(row))
  pixels
}

type Delay = u16 where it <= 40

test "any rows are those of the assembled picture" (
  delays: (Delay, Delay, Delay),
  troubles: List<Trouble>,
  ends: (u8, u8),
) with Fs, Disk, FileInfo, FileControl = FakeDisk.new(), Signals = FakeSignals.new() {
  (red, green, blue) = delays
  camera = rig.any_camera(2, 2, Delays { red, green, blue }, 1)
  io.save("tape.scan", Tape.of(camera, 30, troubles.first_items(6)).scan())
  scan = scan_file.open("tape.scan")
  height = picture_file.save(scan, camera, "tape.pam", 100).height
  picture = io.read("tape.pam")
  (a, b) = (Int(ends.0) % height, Int(ends.1) % height)
  rows = Span.inclusive(min(a, b), max(a, b))
  index = index_of(scan, camera)
  expect pixels_of(Source { scan, index, arrangement: camera }, rows)
    == picture.last_items(16 * height)[16 * rows.start..16 * rows.end]
}

test "a line that was damaged, moved or cut off since its inspection isn't drawn"
    with Fs, Disk, FileInfo, FileControl = FakeDisk.new() {
  camera = small_camera()
  io.save("tape.scan", rig.scan(camera, [0, 1, 3], rig.noise_tape))
  scan = scan_file.open("tape.scan")
  index = index_of(scan, camera)
  file = io.open_to_write("tape.scan")
  match each(0..3) {
    0 => file.write_at(40, "damage")
    1 => file.write_at(0, rig.scan(camera, [0, 2, 3], rig.noise_tape))
    else => file.resize(52)
  }

  expect pixels_of(
    Source { scan, index, arrangement: camera },
    Span.inclusive(0, 5),
  ) fails scan_file.Invalid(:changed)
}
