// Reads a scan file, whose format is in README.md. After a header, it has a record of one size for
// each line that arrived: the camera's counter, test samples, pixel samples and a checksum.
import crc
import io
import ./camera { Layout, ZoneWidth, Zones }

const signature = "ZIPSCAN1"
const header_size = 12
const counter_size = 4
const checksum_size = 4

// Before its pixels, every output sends these samples. Between them, each bit is both 0 and 1.
pub const test_pattern: [u8; 2] = [0x55, 0xaa]

const bytes_per_read = 64 * 1024

pub type Invalid =
  | not_a_scan
  | impossible_layout(outputs: u16, zone_width: u16)
  | no_intact_line
  | out_of_order(before: u32, after: u32)
  | long_gap(before: u32, after: u32)
  | changed

pub Invalid is Shown {
  fn text(self) -> Text {
    match self {
      :not_a_scan => "it isn't a scan, since it doesn't begin with a {signature} header"
      :impossible_layout(outputs, zone_width) =>
        "no three-color camera has {outputs} outputs of {zone_width} pixels"
      :no_intact_line => "it has no intact line"
      :out_of_order(before, after) => "the line counter goes from {before} to {after}, out of order"
      :long_gap(before, after) =>
        "the line counter jumps from {before} to {after}, so the camera may have restarted"
      :changed => "it changed while it was being read"
    }
  }
}

fn parse_header(header: [u8]) -> Layout {
  if header.size != header_size or not header.starts_with(signature) { fail Invalid.not_a_scan }
  outputs = header.load_le16(8)
  zone_width = header.load_le16(10)
  if outputs == 0 or outputs % 3 != 0 or zone_width == 0 {
    fail Invalid.impossible_layout(outputs, zone_width)
  }

  Layout { zones: Zones(outputs / 3), zone_width: ZoneWidth(zone_width) }
}

fn record_size(layout: Layout) -> Size {
  counter_size + test_pattern.size * layout.outputs() + layout.samples_per_line() + checksum_size
}

// Returns the record's line counter, or none if the record is damaged. The checksum covers the
// counter too, since a wrong one would put the line at the wrong place on the tape.
fn intact_counter(record: [u8]) -> u32? {
  require record.size >= counter_size + checksum_size

  end = record.size - checksum_size
  if crc.crc32(0, record[..end]) == record.load_le32(end) { record.load_le32(0) } else { none }
}

// An intact line. `number` counts from the scan's first intact line, and includes lost ones.
pub data Line { number: u32, test_samples: [u8], samples: [u8] }

pub data LostLines { first: u32, last: u32 }

// A damaged record between intact ones is among the lost lines too.
pub data Losses { lines: List<LostLines> = [], damaged_records: Size = 0 }

pub fn Losses.is_empty(self) -> Bool { @lines.is_empty() and @damaged_records == 0 }

pub fn Losses.append(edit self, later: Losses) {
  @lines.extend(later.lines)
  @damaged_records += later.damaged_records
}

pub type Scan {
  file: io.File,
  pub readonly layout: Layout,
  whole_records: Size,
  is_cut_short: Bool,
  first_counter: u32,
  last_counter: u32,
}

// A picture's header needs its height, so this looks ahead to the last intact line.
pub fn open(path: Path) -> Scan {
  file = io.open(path)
  layout = parse_header(file.read_exact(0, header_size) else fail Invalid.not_a_scan)
  body_size = Size.of(file.size() - header_size) else fail Invalid.changed
  whole_records = body_size / record_size(layout)
  first_counter =
    first_intact(file, layout, whole_records, i => i)?.counter else fail Invalid.no_intact_line
  last_counter = first_intact(file, layout, whole_records, i => whole_records - 1 - i)?.counter
    else fail Invalid.no_intact_line
  is_cut_short = body_size % record_size(layout) != 0
  Scan { file, layout, whole_records, is_cut_short, first_counter, last_counter }
}

data Intact { record: Size, counter: u32 }

// Searches the records in the order that `nth` gives.
fn first_intact(file: io.File, layout: Layout, records: Size, nth: fn(Int) -> Int) -> Intact? {
  size = record_size(layout)
  for i in 0..records {
    bytes = file.read_exact(header_size + nth(i) * size, size) else fail Invalid.changed
    if intact_counter(bytes) is some(counter) { return Intact { record: nth(i), counter } }
  }

  none
}

// The camera's counter wraps around at 2^32.
fn Scan.line_number(self, counter: u32) -> u32 { counter -% @first_counter }

// How many lines there are from the first intact one to the last, including those that were lost.
pub fn Scan.lines(self) -> Size { Int(@line_number(@last_counter)) + 1 }

// Where one part of a scan ends and the next begins.
pub data Cut { record: Size, line: Size }

// A stretch of a scan that can be read without the rest.
pub data Part { start: Cut, end: Cut }

pub fn Scan.whole(self) -> Part {
  Part { start: Cut { record: 0, line: 0 }, end: Cut { record: @whole_records, line: @lines() } }
}

// Cuts the scan at intact lines. Every part but the last has at least `min_records`.
pub fn Scan.parts(self, min_records: Size) -> List<Part> {
  require min_records > 0

  var parts = List<Part>(), rest = @whole(), from = min_records
  while from < @whole_records {
    found = first_intact(@file, @layout, @whole_records - from, i => from + i) else break
    cut = Cut { record: found.record, line: @line_number(found.counter) }
    from = cut.record + min_records

    // The counters before this one haven't been checked yet. If it has gone back or leapt ahead,
    // its line mustn't decide where a part's rows are written.
    if 0 < cut.line - rest.start.line <= 2 * (cut.record - rest.start.record) {
      parts.push(Part { ..rest, end: cut })
      rest.start = cut
    }
  }

  parts.push(rest)
  parts
}

// Passes on each intact line of a part, in rising order of their numbers, and goes on for at least
// `overlap` lines after it. Returns what was lost from the part itself. It fails if more than
// `max_gap` lines in a row seem to be lost.
pub fn Scan.each_line<E>(
  self,
  part: Part,
  overlap: Size,
  max_gap: u32,
  visit: fn(Line) fails E,
) -> Losses {
  var losses = Losses { damaged_records: Int(@is_cut_short and part.end.record == @whole_records) }
  var next_number = part.start.line
  var previous_counter = @first_counter +% u32(part.start.line)
  samples_start = counter_size + test_pattern.size * @layout.outputs()

  reached_end = @each_record(part.start.record, (index, record) => {
    some(counter) = intact_counter(record) else {
      if index == part.end.record { fail Invalid.changed }
      losses.damaged_records += Int(index < part.end.record)
      return true
    }

    number = @line_number(counter)
    if number < next_number { fail Invalid.out_of_order(previous_counter, counter) }
    if number - next_number > max_gap { fail Invalid.long_gap(previous_counter, counter) }
    if index == part.end.record and number != part.end.line { fail Invalid.changed }
    if number > next_number and index <= part.end.record {
      losses.lines.push(LostLines { first: u32(next_number), last: number - 1 })
    }

    visit(Line {
      number,
      test_samples: record[counter_size..samples_start],
      samples: record[samples_start..record.size - checksum_size],
    })

    next_number = Int(number) + 1
    previous_counter = counter
    index < part.end.record or next_number < part.end.line + overlap
  })

  if reached_end and next_number != @lines() { fail Invalid.changed }
  losses
}

// Goes on for as long as `visit` returns true, and returns whether it always did.
fn Scan.each_record<E>(self, start: Size, visit: fn(Size, [u8]) -> Bool fails E) -> Bool {
  size = record_size(@layout)
  records_per_read = min(bytes_per_read.ceil_div(size), @whole_records)
  var buffer = List.filled(records_per_read * size, u8(0))
  for first in start..@whole_records by records_per_read {
    count = min(records_per_read, @whole_records - first)
    edit batch = buffer[..count * size]
    if @file.read_at(header_size + first * size, edit batch) < batch.size { fail Invalid.changed }
    for i in 0..count {
      if not visit(first + i, batch.chunk(i, size)) { return false }
    }
  }

  true
}
