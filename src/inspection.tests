import io
import sockets { FakeSignals, Signals }
import system { FakeDisk }
import ./camera { Delays }
import ./picture_file
import ./rig

type SmallDelay = u16 where it <= 6

fn inspect_tape(camera: Arrangement, min_records: Size) -> Inspection {
  scan = scan_file.open("tape.scan")
  Inspector { scan, arrangement: camera, max_gap: 100 }.inspect(scan.parts(min_records))
}

test "an inspection has assembly's report or refusal, however the scan is cut" (
  delays: (SmallDelay, SmallDelay, SmallDelay),
  events: List<u8>,
  min_records: u8,
) with Fs, Disk, FileInfo, FileControl = FakeDisk.new(), Signals = FakeSignals.new() {
  (red, green, blue) = delays
  camera = rig.any_camera(2, 2, Delays { red, green, blue }, 1)
  io.save("tape.scan", rig.troubled_scan(camera, events.first_items(60)))
  inspected = inspect_tape(camera, 1 + min_records % 9).report
      .text(camera) catch scan_file.Invalid(e) {
    "{e}"
  }

  assembled = picture_file.save(scan_file.open("tape.scan"), camera, "tape.pam", 100)
      .text(camera) catch scan_file.Invalid(e) {
    "{e}"
  }

  expect inspected == assembled
}

test "the index finds each line again, past damage and gaps" (events: List<u8>, min_records: u8)
    with Fs, Disk, FileInfo, FileControl = FakeDisk.new() {
  camera = rig.any_camera(1, 2, Delays { red: 0, green: 1, blue: 2 }, 1)
  io.save("tape.scan", rig.troubled_scan(camera, events.first_items(60)))
  found = inspect_tape(camera, 1 + min_records % 9) catch scan_file.Invalid(_) { return }
  scan = scan_file.open("tape.scan")
  var rereader = scan_file.Rereader.new(scan), lines = 0
  _ = scan.each_line(scan.whole(), 0, 100, line => {
    expect found.index.arrived.has(line.number)
    rereader.with_line(found.index.find(line.number), again => { expect again == line })
    lines += 1
  })

  expect found.index.arrived.runs.sum(run => run.size()) == lines
}
