import sockets { FakeSignals, Signals }
import system { FakeDisk }
import tasks
import unix { FakeProcess, Process }
import ./plain_frames { Tape, Trouble }
import ./rig { small_camera }

with Fs, Disk, FileInfo, FileControl = FakeDisk.new(),
  Signals = FakeSignals.new(),
  Process = FakeProcess.new()

fn scan_with(lines: Int, troubles: [Trouble]) -> List<u8> {
  Tape.of(small_camera(), lines, troubles).scan()
}

// Saves the frames of "tape.scan", and returns each file's name and contents.
fn save_frames(out: Path) -> List<(Text, List<u8>)> {
  request = Request { height: 4, overlap: 1, choice: Choice {}, max_gap: 100 }
  _ = save(scan_file.open("tape.scan"), small_camera(), out, request)
  io.list_names(out).map(name => (name, io.read("{out}/{name}")))
}

test "the order in which the cores finish doesn't matter" {
  io.save("tape.scan", scan_with(12, [:lost(3, 2), :bad_sample(1, 9, false)]))
  in_order = save_frames("first")
  simulate(only: [], () => { expect save_frames("second") == in_order })
}

test "the library's writer saves the same files, when a name is too long for a draft" {
  io.save("tape.scan", scan_with(12, [:lost(3, 2)]))
  slowly = save_frames("./{"x".repeat(255)}")
  expect Disk.reserve.calls.size == 0  // Only a draft reserves space.
  expect save_frames("frames") == slowly and Disk.reserve.calls.size == 5
}

test "a disk that fills up leaves nothing" {
  io.save("tape.scan", scan_with(12, []))
  Fs.free_bytes = each(0, 600)
  expect save_frames("./{"x".repeat(each(1, 255))}") fails io.Error { reason: :full, .. }
  expect io.list_names(".") == ["tape.scan"]
}

// A sync that fails drops its writes, and says so only once. The library's last sync wouldn't
// notice.
test "a sync that fails before the library's own leaves nothing" {
  io.save("tape.scan", scan_with(12, []))
  Disk.sync_yielding.answer_next(:failed(:full))
  expect save_frames("frames") fails io.Error { reason: :full, .. }
  expect io.list_names(".") == ["tape.scan"]
}

// Saves the frames, and writes over the scan just after it has been inspected.
fn save_while_writing(scan: [u8]) -> List<(Text, List<u8>)> {
  file = io.open_to_write("tape.scan")
  (files, _) = tasks.all(
    () => save_frames("frames"),
    () => {
      while not Fs.files.any((name, _) => name.ends_with(report_name)) { _ = tasks.yield_now() }
      file.write_at(0, scan)
    },
  )

  files
}

test "a scan that gains a fault after its inspection is refused, even if it grows" {
  io.save("tape.scan", scan_with(12, []))
  faulty = scan_with(each(12, 20), [:bad_sample(1, 9, false)])
  expect save_while_writing(faulty) fails scan_file.Invalid(:changed)
  expect io.list_names(".") == ["tape.scan"]
}

test "a scan that grows is cut as far as it went when it was opened" {
  io.save("tape.scan", scan_with(12, []))
  files = save_while_writing(scan_with(20, [:bad_sample(1, 12, false)]))
  io.save("tape.scan", scan_with(12, []))
  expect files == save_frames("again")
}

test "a scan that's overwritten with another clean tape is refused" {
  io.save("tape.scan", rig.scan(small_camera(), rig.lines(0, 12), rig.noise_tape))
  other =
    rig.scan(small_camera(), rig.lines(0, 6), (y, x, color) => rig.noise_tape(y + 99, x, color))
  expect save_while_writing(other) fails scan_file.Invalid(:changed)
  expect io.list_names(".") == ["tape.scan"]
}
