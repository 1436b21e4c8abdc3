import crc
import sockets { FakeSignals, Signals }
import system { FakeDisk }
import server/scenarios { check_all_or_nothing, write_file }
import ./camera { Delays }
import ./rig
import ./stop_rig

// Saves the picture of "tape.scan", and returns its report.
fn save_in_parts(camera: Arrangement, min_records: Size) -> Text {
  scan = scan_file.open("tape.scan")
  job = Job { scan, arrangement: camera, max_gap: 100 }
  job.save(scan.parts(min_records), "tape.pam").text(camera)
}

// Returns the report or the refusal, and the picture.
fn outcome(camera: Arrangement, min_records: Size) -> (Text, List<u8>) {
  io.save("tape.pam", "old")
  text = save_in_parts(camera, min_records) catch scan_file.Invalid(e) { "{e}" }
  expect io.list_names(".") == ["tape.pam", "tape.scan"]
  (text, io.read("tape.pam"))
}

const in_one_part = 1_000_000

type SmallDelay = u16 where it <= 6

test "a scan that's assembled in parts has the same picture and report" (
  delays: (SmallDelay, SmallDelay, SmallDelay),
  events: List<u8>,
  min_records: u8,
) with Fs, Disk, FileInfo, FileControl = FakeDisk.new(), Signals = FakeSignals.new() {
  (red, green, blue) = delays
  camera = rig.any_camera(2, 2, Delays { red, green, blue }, 1)
  io.save("tape.scan", rig.troubled_scan(camera, events.first_items(60)))
  expect outcome(camera, 1 + min_records % 9) == outcome(camera, in_one_part)
}

// Takes the repeats out of a scan, a record at a time, and counts them.
fn without_repeats(scan: [u8], record_size: Size) -> (List<u8>, Int) {
  var kept = copy scan[..12], last_counter: u32? = none, repeats = 0
  for record in scan[12..].chunks(record_size) {
    is_intact = record.le32(record_size - 4) == crc.crc32(0, record[..record_size - 4])
    if is_intact and record.le32(0) == last_counter { repeats += 1 } else { kept.extend(record) }
    if is_intact { last_counter = record.le32(0) }
  }

  (kept, repeats)
}

test "repeats change nothing but their own entry, however the scan is cut" (
  delays: (SmallDelay, SmallDelay, SmallDelay),
  events: List<u8>,
  min_records: u8,
) with Fs, Disk, FileInfo, FileControl = FakeDisk.new(), Signals = FakeSignals.new() {
  (red, green, blue) = delays
  camera = rig.any_camera(1, 2, Delays { red, green, blue }, 1)
  scan = rig.troubled_scan(camera, events.first_items(60))
  (once, repeats) = without_repeats(scan, 20)
  io.save("tape.scan", once)
  (expected_text, expected_picture) = outcome(camera, in_one_part)
  var entries: List<Text> = expected_text.lines().map(line => "{line}")
  if repeats > 0 and expected_text.starts_with("picture:") {
    at = entries.find_where(entry => entry.starts_with("incomplete:")) else entries.size
    entries.insert(at, "repeated: {repeats} {if repeats == 1 { "record" } else { "records" }}")
  }

  io.save("tape.scan", scan)
  (text, drawn) = outcome(camera, 1 + min_records % 9)
  expect text.lines().join("\n") == entries.join("\n") and drawn == expected_picture
}

test "the order in which the cores finish doesn't matter"
    with Fs, Disk, FileInfo, FileControl = FakeDisk.new(), Signals = FakeSignals.new() {
  camera = rig.any_camera(1, 2, Delays { red: 0, green: 2, blue: 4 }, 1)
  io.save(
    "tape.scan",
    rig.scan(camera, rig.lines(0, 70).filter(line => line != 20), (y, x, color) => {
      if color is :green { 9 } else { rig.noise_tape(y, x, color) }
    }),
  )

  whole = outcome(camera, in_one_part)
  expect whole.0.contains("is frozen at 9 on 69 of lines 0-69")
  simulate(only: [], () => { expect outcome(camera, 10) == whole })
}

test "parts that span several of the file's blocks"
    with Fs, Disk, FileInfo, FileControl = FakeDisk.new(), Signals = FakeSignals.new() {
  camera = rig.any_camera(1, 40_000, Delays { red: 0, green: 1, blue: 0 }, 1)
  io.save("tape.scan", rig.scan(camera, rig.lines(0, 4), rig.noise_tape))
  expect outcome(camera, 2) == outcome(camera, in_one_part)
}

fn small_camera() -> Arrangement {
  rig.any_camera(1, 2, Delays { red: 0, green: 1, blue: 2 }, 1)
}

fn assemble_in_parts() -> u8 {
  _ = save_in_parts(small_camera(), 2) catch _ { return 2 }
  0
}

test "whatever fails, a picture that's written in parts is the old one or the whole new one"
    with scenarios {
  scenarios.run(assemble_in_parts, autostart: false, () => {
    write_file("tape.scan", rig.scan(small_camera(), rig.lines(0, 6), rig.noise_tape))
    write_file("tape.pam", "old")
    check_all_or_nothing("")
  })
}

test "whenever it's asked to stop, a picture that's written in parts leaves no other file"
    with scenarios {
  scenarios.run(assemble_in_parts, autostart: false, () => {
    write_file("tape.scan", rig.scan(small_camera(), rig.lines(0, 6), rig.noise_tape))
    stop_rig.check_stops("", "tape.pam")
  })
}

// A sync that fails drops its writes, and says so only once. The last sync wouldn't notice.
test "a sync that fails while the cores are writing keeps the old picture"
    with Fs, Disk, FileInfo, FileControl = FakeDisk.new(), Signals = FakeSignals.new() {
  io.save("tape.scan", rig.scan(small_camera(), rig.lines(0, 6), rig.noise_tape))
  io.save("tape.pam", "old")
  for _ in 0..each(0..3) { Disk.sync_yielding.answer_next(:done) }
  Disk.sync_yielding.answer_next(:failed(:full))
  expect save_in_parts(small_camera(), 2) fails io.Error { reason: :full, .. }
  expect io.read("tape.pam") == "old".bytes and io.list_names(".") == ["tape.pam", "tape.scan"]
}

test "a scan with several flaws is refused for its first, whichever a core reaches first"
    with Fs, Disk, FileInfo, FileControl = FakeDisk.new(), Signals = FakeSignals.new() {
  camera = rig.any_camera(1, 20_000, Delays { red: 0, green: 0, blue: 0 }, 1)
  sent = rig.with_test_samples(3, List.filled(60_000, u8(9)))
  counters = [0, 1, 2, 3, 2, 5, 4, 7, 8, 9, 10, 11, 10, 13, 14]
  io.save("tape.scan", rig.scan_header(3, 20_000) + counters.flat_map(n => rig.record(n, sent)))
  simulate(only: [], () => {
    expect outcome(camera, 6) == ("the line counter goes from 3 to 2, out of order", "old".bytes)
  })
}
