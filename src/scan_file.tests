import file_details
import system { FakeDisk, FileTime }
import ./camera { Delays }
import ./rig

with Fs, Disk, FileInfo, FileControl = FakeDisk.new()

const small_record_size = 4 + 6 + 6 + 4

fn small_scan(counters: [Int]) -> List<u8> {
  rig.scan(rig.any_camera(1, 2, Delays { red: 0, green: 0, blue: 0 }, 1), counters, rig.noise_tape)
}

data Contents { numbers: List<u32>, losses: Losses = Losses {} }

fn contents(bytes: [u8], max_gap: u32 = 100) -> Contents {
  io.save("scan", bytes)
  var numbers = List<u32>()
  scan = open("scan")
  losses = scan.each_line(scan.whole(), 0, max_gap, line => numbers.push(line.number))
  Contents { numbers, losses }
}

test "a record, worked by hand" {
  record: [u8] = [7, 0, 0, 0, 0x55, 0x55, 0x55, 0xaa, 0xaa, 0xaa, 1, 2, 3, 0x80, 0x6a, 0xd2, 0x2c]
  io.save("scan", concat(["ZIPSCAN1", [u8(3), 0, 1, 0], record]))
  scan = open("scan")
  expect scan.layout == Layout { zones: 1, zone_width: 1 } and scan.lines() == 1
  var sent = List<u8>()
  _ = scan.each_line(scan.whole(), 0, 0, line => sent.extend(concat([
    line.samples,
    line.test_samples,
  ])))
  expect sent == [1, 2, 3, 0x55, 0x55, 0x55, 0xaa, 0xaa, 0xaa]
}

test "a gap in the counter is lost lines, even where the counter wraps around" {
  start = each(0, 5000, (1 << 32) - 1, (1 << 32) - 3)
  expect contents(small_scan([0, 1, 4, 6].map(line => start + line))) == Contents {
    numbers: [0, 1, 4, 6],
    losses: Losses { lines: [Span.inclusive(2, 3), Span.one(5)] },
  }
}

test "a record with any one bit flipped is a lost line" {
  for bit in 0..8 * small_record_size {
    var bytes = small_scan([10, 11, 12])
    bytes[header_size + small_record_size + bit / 8] ^= u8(1) << (bit % 8)
    expect contents(bytes)
      == Contents { numbers: [0, 2], losses: Losses { lines: [Span.one(1)], damaged_records: 1 } }
  }
}

test "damaged records at the ends are counted, and have no line numbers" {
  var bytes = small_scan([10, 11, 12, 13, 14])
  bytes[header_size] ^= 1
  bytes[header_size + 3 * small_record_size] ^= 1
  bytes.truncate(bytes.size - each(1, small_record_size - 1))
  expect contents(bytes) == Contents { numbers: [0, 1], losses: Losses { damaged_records: 3 } }
}

test "repeats are passed over and counted, even at the ends and where the counter wraps around" {
  start = each(0, 5000, (1 << 32) - 1, (1 << 32) - 2)
  expect contents(small_scan([0, 0, 1, 1, 1, 2, 3, 3].map(line => start + line)), max_gap: 0)
    == Contents { numbers: [0, 1, 2, 3], losses: Losses { repeated_records: 4 } }
  expect contents(small_scan([start, start]))
    == Contents { numbers: [0], losses: Losses { repeated_records: 1 } }
}

test "a damaged copy of a line is never a repeat, and doesn't lose the line" {
  var bytes = small_scan([10, 11, 11, 11, 12])
  bytes[header_size + each(1..4) * small_record_size + 12] ^= 1
  expect contents(bytes)
    == Contents { numbers: [0, 1, 2], losses: Losses { damaged_records: 1, repeated_records: 1 } }
}

test "the last line that a counter can reach may be repeated, but the first can't follow it" {
  expect contents(small_scan([5, 4, 4]), u32.max_value()).losses.repeated_records == 1
  expect contents(small_scan([5, 4, 5]), u32.max_value()) fails :out_of_order(4, 5)
}

test "a counter that goes back or leaps is refused" {
  expect contents(small_scan([5, 6, 6, 5, 6])) fails :out_of_order(6, 5)
  expect contents(small_scan([5, 8, 7, 9])) fails :out_of_order(8, 7)
  expect contents(small_scan([5, 6, 0, 1])) fails :long_gap(6, 0)
  expect contents(small_scan([5, 107])) fails :long_gap(5, 107)
  expect contents(small_scan([5, 106])).numbers == [0, 101]
}

test "a file with no line to read is refused" {
  expect contents("ZIPSCAN1") fails :not_a_scan
  expect contents("P6 1 1 255 abc") fails :not_a_scan
  expect contents(rig.scan_header(4, 8)) fails :impossible_layout(4, 8)
  expect contents(rig.scan_header(0, 8)) fails :impossible_layout(0, 8)
  expect contents(rig.scan_header(3, 0)) fails :impossible_layout(3, 0)
  expect contents(rig.scan_header(65_535, 65_535) + [0]) fails :no_intact_line
  expect contents(rig.scan_header(3, 2) + List.filled(100, u8(0))) fails :no_intact_line
}

test "a scan that takes several reads" {
  sent = rig.with_test_samples(3, List.filled(3 * 20_000, u8(9)))
  bytes = rig.scan_header(3, 20_000) + rig.lines(0, 11).flat_map(line => rig.record(line, sent))
  expect contents(bytes) == Contents { numbers: List.filled_by(11, i => u32(i)) }
}

test "a scan that's rewritten after it was opened is refused" {
  io.save("scan", small_scan([0, 1, 2]))
  scan = open("scan")
  writer = io.open_to_write("scan")
  if each(true, false) { writer.resize(20) } else { writer.write_at(0, small_scan([0, 1, 3])) }
  expect scan.each_line(scan.whole(), 0, 9, _ => {}) fails :changed
}

fn contents_by_parts(bytes: [u8], min_records: Size, lookahead: Size) -> Contents {
  io.save("scan", bytes)
  scan = open("scan")
  var found = Contents { numbers: [] }
  for part in scan.parts(min_records) {
    losses = scan.each_line(part, lookahead, 100, line => {
      if line.number < part.end.line { found.numbers.push(line.number) }
    })

    found.losses.append(losses)
  }

  found
}

test "a scan that's read in parts has the same lines and losses, or the same refusal" (
  events: List<u8>,
  min_records: u8,
  lookahead: u8,
) {
  bytes = rig.troubled_scan(rig.any_camera(1, 2, Delays { red: 0, green: 0, blue: 0 }, 1), events)
  whole = ("{contents(bytes)}") catch e { "{e}" }
  in_parts = ("{contents_by_parts(bytes, 1 + min_records % 5, lookahead % 4)}") catch e { "{e}" }
  expect in_parts == whole
}

test "a repeat is counted once, wherever the scan is cut" {
  var bytes = small_scan([0, 0, 1, 2, 2, 2, 2, 4, 4, 5, 5, 5])
  bytes[header_size + 4 * small_record_size] ^= 1
  expect contents_by_parts(bytes, each(1..13), each(0..3)) == Contents {
    numbers: [0, 1, 2, 4, 5],
    losses: Losses { lines: [Span.one(3)], damaged_records: 1, repeated_records: 6 },
  }
}

test "a repeat is compared with a record from an earlier read, or an earlier part" {
  var sent = rig.with_test_samples(3, List.filled(3 * 30_000, u8(9)))
  start = rig.scan_header(3, 30_000) + [7, 8, 8].flat_map(counter => rig.record(counter, sent))
  min_records = each(2, 3, 9)
  expect contents_by_parts(start + rig.record(8, sent), min_records, 0).losses.repeated_records == 2
  sent[each(0, sent.size - 1)] = 0
  expect contents_by_parts(start + rig.record(8, sent), min_records, 0) fails :stalled(8)
}

test "a scan isn't cut where its counter has gone back or leapt ahead" {
  io.save("scan", small_scan([0, 1, 2, each(1, -9, 900), 901]))
  expect open("scan").parts(2).map(part => part.start.line) == [0, 2]
}

test "a scan that's mostly repeats isn't cut into parts of a line or two" {
  io.save("scan", small_scan(List.filled_by(120, record => record / 10)))
  expect open("scan").parts(10).map(part => part.max_intact_lines()) == [5, 5, 2]
}

test "a part whose last record has changed since the scan was cut is refused" {
  io.save("scan", small_scan([0, 2, 4, 5]))
  scan = open("scan")
  first = scan.parts(2)[0]
  expect first.end == Cut { record: 2, line: 3 }
  writer = io.open_to_write("scan")
  if each(true, false) {
    writer.write_at(header_size + small_record_size, "damage")
  } else {
    writer.write_at(0, small_scan([0, each(0, 1, 3)]))
  }

  expect scan.each_line(first, 0, 9, _ => {}) fails :changed
}

test "a scan that's caught as it grows, with its new time and its old size, isn't refused" {
  io.save("scan", small_scan([0, 1, 2]))
  scan = open("scan")
  file_details.set_times("scan", FileTime.from_seconds(9), FileTime.from_seconds(9))
  expect tasks.all(
    () => scan.check_unchanged(),
    () => {
      _ = tasks.sleep(100ms)
      io.open_to_write("scan").add("more")
    },
  ) succeeds
}

test "a scan whose name is given to another is still read whole" {
  io.save("scan", small_scan([0, 1, 2]))
  scan = open("scan")
  io.save("scan", small_scan([7, 9]))
  expect scan.unless_changed(() => scan.each_line(scan.whole(), 0, 0, _ => {})) == Losses {}
}
