import io
import sockets { FakeSignals, Signals }
import system { FakeDisk }
import ./camera { Delays }
import ./picture_file
import ./plain_frames { Tape, Trouble }
import ./rig { SmallDelay, small_camera }

fn inspect_tape(
  camera: Arrangement,
  min_records: Size,
  height: Int = 4,
  overlap: Int = 1,
) -> Inspection {
  scan = scan_file.open("tape.scan")
  framing = Framing { picture_rows: scan.lines() + camera.delays.spread(), height, overlap }
  Inspector { scan, arrangement: camera, framing, max_gap: 100 }.inspect(scan.parts(min_records))
}

test "an inspection has assembly's report or refusal, however the scan is cut" (
  delays: (SmallDelay, SmallDelay, SmallDelay),
  events: List<u8>,
  min_records: u8,
) with Fs, Disk, FileInfo, FileControl = FakeDisk.new(), Signals = FakeSignals.new() {
  (red, green, blue) = delays
  camera = rig.any_camera(2, 2, Delays { red, green, blue }, 1)
  io.save("tape.scan", rig.troubled_scan(camera, events.first_items(60)))
  inspected = inspect_tape(camera, 1 + min_records % 9).report
      .text(camera) catch scan_file.Invalid(e) {
    "{e}"
  }

  assembled = picture_file.save(scan_file.open("tape.scan"), camera, "tape.pam", 100)
      .text(camera) catch scan_file.Invalid(e) {
    "{e}"
  }

  expect inspected == assembled
}

test "the index finds each line again, past damage and gaps" (events: List<u8>, min_records: u8)
    with Fs, Disk, FileInfo, FileControl = FakeDisk.new() {
  camera = small_camera()
  io.save("tape.scan", rig.troubled_scan(camera, events.first_items(60)))
  found = inspect_tape(camera, 1 + min_records % 9) catch scan_file.Invalid(_) { return }
  scan = scan_file.open("tape.scan")
  var rereader = scan_file.Rereader.new(scan), lines = 0
  _ = scan.each_line(scan.whole(), 0, 100, line => {
    expect found.index.arrived.has(line.number)
    rereader.with_line(found.index.find(line.number), again => { expect again == line })
    lines += 1
  })

  expect found.index.arrived.runs.sum(run => run.size()) == lines
}

fn flaws_of(tape: Tape, height: Int, overlap: Int, min_records: Size) -> List<Flaws> {
  io.save("tape.scan", tape.scan())
  found = inspect_tape(tape.camera, min_records, height, overlap)
  List.filled_by(found.bad_frames.framing.count(), frame => found.flaws(frame))
}

test "each frame has the flaws that the plain version finds" (
  delays: (SmallDelay, SmallDelay, SmallDelay),
  troubles: List<Trouble>,
  height: u8,
  overlap: u8,
  min_records: u8,
) with Fs, Disk, FileInfo, FileControl = FakeDisk.new() {
  (red, green, blue) = delays
  tape = Tape.of(rig.any_camera(2, 2, Delays { red, green, blue }, 1), 140, troubles.first_items(6))
  rows = 1 + height % 12
  expect flaws_of(tape, rows, overlap % rows, 5 + min_records % 70)
    == tape.frames(rows, overlap % rows).map(frame => {
      Flaws { has_lost_lines: frame.has_lost_lines, faulty_outputs: frame.faulty_outputs }
    })
}

test "a line that's lost during a freeze isn't frozen, and doesn't count toward the 64"
    with Fs, Disk, FileInfo, FileControl = FakeDisk.new() {
  camera = rig.any_camera(1, 2, Delays { red: 0, green: 0, blue: 0 }, 1)
  lines = each(u8(64), u8(65))
  found = flaws_of(Tape.of(camera, 80, [:steady(2, 5, lines), :lost(30, 1)]), 1, 0, 10)
  for row, flaws in found {
    expect flaws.has_lost_lines == (row == 30)
    expect flaws.faulty_outputs.has(2) == (lines == 65 and 5 <= row < 70 and row != 30)
  }
}
