import crc
import sockets { FakeSignals, Signals }
import system { FakeDisk }
import server/scenarios { check_all_or_nothing, write_file }
import ./camera { Delays }
import ./rig { SmallDelay, small_camera }
import ./stop_rig

// Saves the picture of "tape.scan", and returns its report.
fn save_in_parts(camera: Arrangement, min_records: Size) -> Text {
  scan = scan_file.open("tape.scan")
  job = Job { scan, arrangement: camera, max_gap: 100 }
  job.save(scan.parts(min_records), "tape.pam").text(camera)
}

// Returns the report or the refusal, and the picture.
fn outcome(camera: Arrangement, min_records: Size) -> (Text, List<u8>) {
  io.save("tape.pam", "old")
  text = save_in_parts(camera, min_records) catch scan_file.Invalid(e) { "{e}" }
  expect io.list_names(".") == ["tape.pam", "tape.scan"]
  (text, io.read("tape.pam"))
}

const in_one_part = 1_000_000

test "a scan that's assembled in parts has the same picture and report" (
  delays: (SmallDelay, SmallDelay, SmallDelay),
  events: List<u8>,
  min_records: u8,
) with Fs, Disk, FileInfo, FileControl = FakeDisk.new(), Signals = FakeSignals.new() {
  (red, green, blue) = delays
  camera = rig.any_camera(2, 2, Delays { red, green, blue }, 1)
  io.save("tape.scan", rig.troubled_scan(camera, events.first_items(60)))
  expect outcome(camera, 1 + min_records % 9) == outcome(camera, in_one_part)
}

fn is_intact(record: [u8]) -> Bool {
  record.le32(record.size - 4) == crc.crc32(0, record[..record.size - 4])
}

// Takes the repeats out of a scan, a record at a time, and counts them.
fn without_repeats(scan: [u8], record_size: Size) -> (List<u8>, Int) {
  var kept = copy scan[..12], last_counter: u32? = none, repeats = 0
  for record in scan[12..].chunks(record_size) {
    is_repeat = is_intact(record) and record.le32(0) == last_counter
    if is_repeat { repeats += 1 } else { kept.extend(record) }
    if is_intact(record) { last_counter = record.le32(0) }
  }

  (kept, repeats)
}

test "repeats change nothing but their own entry, however the scan is cut" (
  delays: (SmallDelay, SmallDelay, SmallDelay),
  events: List<u8>,
  min_records: u8,
) with Fs, Disk, FileInfo, FileControl = FakeDisk.new(), Signals = FakeSignals.new() {
  (red, green, blue) = delays
  camera = rig.any_camera(1, 2, Delays { red, green, blue }, 1)
  scan = rig.troubled_scan(camera, events.first_items(60))
  (once, repeats) = without_repeats(scan, 20)
  io.save("tape.scan", once)
  (expected_text, expected_picture) = outcome(camera, in_one_part)
  var entries: List<Text> = expected_text.lines().map(line => "{line}")
  if repeats > 0 and expected_text.starts_with("picture:") {
    at = entries.find_where(entry => entry.starts_with("incomplete:")) else entries.size
    entries.insert(at, "repeated: {repeats} {if repeats == 1 { "record" } else { "records" }}")
  }

  io.save("tape.scan", scan)
  (text, drawn) = outcome(camera, 1 + min_records % 9)
  expect text.lines().join("\n") == entries.join("\n") and drawn == expected_picture
}

// Flipping these bits of a record leaves its checksum as it was.
const crc_polynomial: [u8; 5] = [0x41, 0x06, 0x71, 0xdb, 0x01]

data Alteration { record: u8, sample: u8, keeps_checksum: Bool }

// Changes some of a record's 12 samples, and leaves it intact.
fn alter(edit records: [List<u8>], change: Alteration) {
  edit record = records[Int(change.record) % records.size]
  flips = crc_polynomial.first_items(if change.keeps_checksum { 5 } else { 1 })
  var sent = copy record[4..16]
  for i, bits in flips { sent[Int(change.sample) % (13 - flips.size) + i] ^= bits }
  record = rig.record(record.load_le32(0), sent)
}

test "every sample of every intact record is in the picture, unless the scan is refused" (
  delays: (SmallDelay, SmallDelay),
  events: List<u8>,
  sent_again: List<u8>,
  changes: List<Alteration>,
  min_records: u8,
) with Fs, Disk, FileInfo, FileControl = FakeDisk.new(), Signals = FakeSignals.new() {
  camera = rig.any_camera(1, 2, Delays { red: 0, green: delays.0, blue: delays.1 }, 1)
  scan = rig.troubled_scan(camera, concat([[u8(0)], events.first_items(12)]))
  var records = scan[12..].chunks(20).map(record => copy record)
  for at in sent_again.first_items(6) {
    records.insert(Int(at) % records.size, records[Int(at) % records.size])
  }

  for change in changes.first_items(2) { alter(edit records, change) }
  io.save("tape.scan", concat([scan[..12], records.flatten()]))
  (text, drawn) = outcome(camera, 1 + min_records % 9)
  expect (text, drawn) == outcome(camera, in_one_part)

  intact = records.filter(record => is_intact(record))
  if not text.starts_with("picture:") {
    expect not text.contains("stays at") or rig.lines(1, intact.size).any(i => {
      intact[i][..4] == intact[i - 1][..4]
        and intact[i] != intact[i - 1]
        and text.contains("stays at {intact[i].load_le32(0)},")
    })

    return
  }

  (_, some(pixels)) = drawn.cut_bytes("ENDHDR\n") else panic("it's a PAM")
  for record in intact {
    line = record.load_le32(0) -% intact[0].load_le32(0)
    expect record[10..16] == rig.read_line(camera, line, (place, column, color) => {
      pixels[8 * (place + max(delays.0, delays.1)) + 4 * column + Int(color)]
    })

    expect record[4..10] == rig.with_test_samples(3, []) or text.contains("faulty:")
  }
}

test "the order in which the cores finish doesn't matter"
    with Fs, Disk, FileInfo, FileControl = FakeDisk.new(), Signals = FakeSignals.new() {
  camera = rig.any_camera(1, 2, Delays { red: 0, green: 2, blue: 4 }, 1)
  io.save(
    "tape.scan",
    rig.scan(camera, rig.lines(0, 70).filter(line => line != 20), (y, x, color) => {
      if color is :green { 9 } else { rig.noise_tape(y, x, color) }
    }),
  )

  whole = outcome(camera, in_one_part)
  expect whole.0.contains("is frozen at 9 on 69 of lines 0-69")
  simulate(only: [], () => { expect outcome(camera, 10) == whole })
}

test "parts that span several of the file's blocks"
    with Fs, Disk, FileInfo, FileControl = FakeDisk.new(), Signals = FakeSignals.new() {
  camera = rig.any_camera(1, 40_000, Delays { red: 0, green: 1, blue: 0 }, 1)
  io.save("tape.scan", rig.scan(camera, rig.lines(0, 4), rig.noise_tape))
  expect outcome(camera, 2) == outcome(camera, in_one_part)
}

fn assemble_in_parts() -> u8 {
  _ = save_in_parts(small_camera(), 2) catch _ { return 2 }
  0
}

test "whatever fails, a picture that's written in parts is the old one or the whole new one"
    with scenarios {
  scenarios.run(assemble_in_parts, autostart: false, () => {
    write_file("tape.scan", rig.scan(small_camera(), rig.lines(0, 6), rig.noise_tape))
    write_file("tape.pam", "old")
    check_all_or_nothing("")
  })
}

test "whenever it's asked to stop, a picture that's written in parts leaves no other file"
    with scenarios {
  scenarios.run(assemble_in_parts, autostart: false, () => {
    write_file("tape.scan", rig.scan(small_camera(), rig.lines(0, 6), rig.noise_tape))
    stop_rig.check_stops("", "tape.pam")
  })
}

// A sync that fails drops its writes, and says so only once. The last sync wouldn't notice.
test "a sync that fails while the cores are writing keeps the old picture"
    with Fs, Disk, FileInfo, FileControl = FakeDisk.new(), Signals = FakeSignals.new() {
  io.save("tape.scan", rig.scan(small_camera(), rig.lines(0, 6), rig.noise_tape))
  io.save("tape.pam", "old")
  for _ in 0..each(0..3) { Disk.sync_yielding.answer_next(:done) }
  Disk.sync_yielding.answer_next(:failed(:full))
  expect save_in_parts(small_camera(), 2) fails io.Error { reason: :full, .. }
  expect io.read("tape.pam") == "old".bytes and io.list_names(".") == ["tape.pam", "tape.scan"]
}

test "a scan with several flaws is refused for its first, whichever a core reaches first"
    with Fs, Disk, FileInfo, FileControl = FakeDisk.new(), Signals = FakeSignals.new() {
  camera = rig.any_camera(1, 20_000, Delays { red: 0, green: 0, blue: 0 }, 1)
  sent = rig.with_test_samples(3, List.filled(60_000, u8(9)))
  counters = [0, 1, 2, 3, 2, 5, 4, 7, 8, 9, 10, 11, 10, 13, 14]
  io.save("tape.scan", rig.scan_header(3, 20_000) + counters.flat_map(n => rig.record(n, sent)))
  simulate(only: [], () => {
    expect outcome(camera, 6) == ("the line counter goes from 3 to 2, out of order", "old".bytes)
  })
}
