// Reads a scan file, whose format is in README.md. After a header, it has a record of one size for
// each line that arrived: the camera's counter, test samples, pixel samples and a checksum.
import crc
import io
import tasks
import ./camera { Layout, ZoneWidth, Zones }
import ./spans { Span }

const signature = "ZIPSCAN1"
const header_size = 12
const counter_size = 4
const checksum_size = 4

// Before its pixels, every output sends these samples. Between them, each bit is both 0 and 1.
pub const test_pattern: [u8; 2] = [0x55, 0xaa]

const bytes_per_read = 64 * 1024

pub type Invalid =
  | not_a_scan
  | impossible_layout(outputs: u16, zone_width: u16)
  | no_intact_line
  | out_of_order(before: u32, after: u32)
  | stalled(counter: u32)
  | long_gap(before: u32, after: u32)
  | changed

pub Invalid is Shown {
  fn text(self) -> Text {
    match self {
      :not_a_scan => "it isn't a scan, since it doesn't begin with a {signature} header"
      :impossible_layout(outputs, zone_width) =>
        "no three-color camera has {outputs} outputs of {zone_width} pixels"
      :no_intact_line => "it has no intact line"
      :out_of_order(before, after) => "the line counter goes from {before} to {after}, out of order"
      :stalled(counter) => "the line counter stays at {counter}, but the samples differ"
      :long_gap(before, after) =>
        "the line counter jumps from {before} to {after}, so the camera may have restarted"
      :changed => "it changed while it was being read"
    }
  }
}

fn parse_header(header: [u8]) -> Layout {
  if header.size != header_size or not header.starts_with(signature) { fail Invalid.not_a_scan }
  outputs = header.load_le16(8)
  zone_width = header.load_le16(10)
  if outputs == 0 or outputs % 3 != 0 or zone_width == 0 {
    fail Invalid.impossible_layout(outputs, zone_width)
  }

  Layout { zones: Zones(outputs / 3), zone_width: ZoneWidth(zone_width) }
}

fn record_size(layout: Layout) -> Size {
  counter_size + test_pattern.size * layout.outputs() + layout.samples_per_line() + checksum_size
}

// Returns the record's line counter, or none if the record is damaged. The checksum covers the
// counter too, since a wrong one would put the line at the wrong place on the tape.
fn intact_counter(record: [u8]) -> u32? {
  require record.size >= counter_size + checksum_size

  end = record.size - checksum_size
  if crc.crc32(0, record[..end]) == record.load_le32(end) { record.load_le32(0) } else { none }
}

// An intact line. `number` counts from the scan's first intact line, and includes lost ones.
pub data Line { number: u32, test_samples: [u8], samples: [u8] }

// A damaged record between intact ones is among the lost lines too.
pub data Losses { lines: List<Span> = [], damaged_records: Size = 0, repeated_records: Size = 0 }

// Repeats don't count, since their lines did arrive.
pub fn Losses.is_empty(self) -> Bool { @lines.is_empty() and @damaged_records == 0 }

pub spec fn Losses.has(self, number: Int) -> Bool {
  any lost in @lines { lost.start <= number < lost.end }
}

// Whether these are all the losses of a part, and no others, if `intact` has the numbers of the
// lines that were found in it. Each of its lines was found or is listed as lost, and each of its
// records held a line that was found or is counted once, as damaged or as a repeat.
pub spec fn Losses.are_of(self, part: Part, intact: [u32]) -> Bool {
  @damaged_records + @repeated_records + intact.size == part.end.record - part.start.record
    and part.start.line <= part.end.line
    and (every number in intact { part.start.line <= number < part.end.line })
    and (every lost in @lines { part.start.line <= lost.start < lost.end <= part.end.line })
    and every number in part.start.line..part.end.line {
      @has(number) != intact.any(found => found == number)
    }
}

pub fn Losses.append(edit self, later: Losses) {
  @lines.extend(later.lines)
  @damaged_records += later.damaged_records
  @repeated_records += later.repeated_records
}

pub type Scan {
  file: io.File,
  pub readonly layout: Layout,
  whole_records: Size,
  records: Size,  // one more, if the file ends partway through a record
  first: Intact,
  last: Intact,
  as_opened: io.Stat,
} where 0 < whole_records <= records

// A picture's header needs its height, so this looks ahead to the last intact line.
pub fn open(path: Path) -> Scan {
  file = io.open(path)
  as_opened = file.stat()
  layout = parse_header(file.read_exact(0, header_size) else fail Invalid.not_a_scan)
  body_size = Size.of(file.size() - header_size) else fail Invalid.changed
  whole_records = body_size / record_size(layout)
  first = first_intact(file, layout, whole_records, i => i) else fail Invalid.no_intact_line
  last = first_intact(file, layout, whole_records, i => whole_records - 1 - i)
    else fail Invalid.no_intact_line
  records = body_size.ceil_div(record_size(layout))
  Scan { file, layout, whole_records, records, first, last, as_opened }
}

// Whether its size or its time has changed since it was opened, if only because it has grown.
pub fn Scan.is_written_to(self) -> Bool { @file.stat() != @as_opened }

// Runs `read`, and then refuses a scan that has been overwritten since it was opened. That replaces
// any other failure, since two sound tapes can seem to have a flaw where they meet.
pub inline fn Scan.unless_changed<R: Owned, E>(self, read: fn() -> R fails E) -> R {
  found = read() catch failure {
    @check_unchanged()
    fail failure
  }

  @check_unchanged()
  found
}

// A write sets a file's time before its size, and a busy disk can hold it up between the two.
const time_to_grow = 250ms

// A scan that has been written to must have grown. So does one that a longer scan is copied over,
// but that copy has to pass through its last record.
fn Scan.check_unchanged(self) {
  if @is_written_in_place() {
    _ = tasks.sleep(time_to_grow)
    if @is_written_in_place() { fail Invalid.changed }
  }

  for end in [@first, @last] {
    if read_intact(@file, @layout, end.record) != end { fail Invalid.changed }
  }
}

fn Scan.is_written_in_place(self) -> Bool {
  now = @file.stat()
  now.modified != @as_opened.modified and now.size <= @as_opened.size
}

fn read_record(file: io.File, layout: Layout, index: Size) -> List<u8> {
  size = record_size(layout)
  file.read_exact(header_size + index * size, size) else fail Invalid.changed
}

data Intact { record: Size, counter: u32, checksum: u32 }

fn read_intact(file: io.File, layout: Layout, record: Size) -> Intact? {
  bytes = read_record(file, layout, record)
  checksum = bytes.load_le32(bytes.size - checksum_size)
  Intact { record, counter: try intact_counter(bytes), checksum }
}

// Searches the records in the order that `nth` gives.
fn first_intact(file: io.File, layout: Layout, records: Size, nth: fn(Int) -> Int) -> Intact? {
  for i in 0..records {
    if read_intact(file, layout, nth(i)) is some(found) { return found }
  }

  none
}

// The camera's counter wraps around at 2^32.
fn Scan.line_number(self, counter: u32) -> u32 {
  claim (Int(@first.counter) + result) % (1 << 32) == counter

  counter -% @first.counter
}

// How many lines there are from the first intact one to the last, including those that were lost.
pub fn Scan.lines(self) -> Size { Int(@line_number(@last.counter)) + 1 }

// A boundary between two records, such as where a part ends or how far a reader has got. It counts
// the records and the lines that come before it.
pub data Cut { record: Size, line: Size }

// A stretch of a scan that can be read without the rest.
pub data Part { start: Cut, end: Cut }

pub fn Part.lines(self) -> Span { Span { start: @start.line, end: @end.line } }

// The most lines that can have arrived in it. Repeats add records but no lines, and the last part's
// end rests on a counter that hasn't been checked.
pub fn Part.max_intact_lines(self) -> Size {
  max(min(@end.line - @start.line, @end.record - @start.record), 0)
}

pub fn Scan.whole(self) -> Part {
  Part { start: Cut { record: 0, line: 0 }, end: Cut { record: @records, line: @lines() } }
}

// A part ends at one of the scan's records, or else where the scan does.
pub fn Scan.has_part(self, part: Part) -> Bool {
  part.start.record < part.end.record and (part.end.record < @records or part.end == @whole().end)
}

// Whether the parts make up the whole scan, with each beginning where the last one ended.
pub spec fn Scan.is_cut_into(self, parts: [Part]) -> Bool {
  parts.size > 0
    and parts[0].start == Cut { record: 0, line: 0 }
    and parts[parts.size - 1].end == @whole().end
    and (every part in parts { @has_part(part) })
    and every i in 1..parts.size {
      parts[i].start == parts[i - 1].end and parts[i].start.line > parts[i - 1].start.line
    }
}

// Cuts the scan just after intact records, so a reader can tell whether its part begins with a
// repeat. Every part but the last has at least `min_records`.
pub fn Scan.parts(self, min_records: Size) -> List<Part> {
  require min_records > 0
  claim if succeeds { @is_cut_into(result) }

  var parts = List<Part>(), rest = @whole(), from = min_records
  while from < @whole_records {
    found = first_intact(@file, @layout, @whole_records - from, i => from - 1 + i) else break
    cut = Cut { record: found.record + 1, line: Int(@line_number(found.counter)) + 1 }
    from = cut.record + min_records

    // A reader's lookahead is counted in lines, so it would span many parts that were mostly
    // repeats.
    lines = cut.line - rest.start.line
    if 2 * lines < min_records { continue }

    // The counters before this one haven't been checked yet. If it has gone back or leapt ahead,
    // its line mustn't decide where a part's rows are written.
    if 0 < lines <= 2 * (cut.record - rest.start.record) {
      parts.push(Part { ..rest, end: cut })
      rest.start = cut
    }
  }

  parts.push(rest)
  parts
}

// Runs `read`, which shares the scan's parts among the cores. If it finds a flaw, there may be an
// earlier one that another core hadn't reached, and the scan is refused for that one instead.
pub inline fn Scan.naming_first_flaw<R: Owned, E>(
  self,
  max_gap: u32,
  read: fn() -> R fails E | Invalid,
) -> R {
  read() catch Invalid(found) {
    @check_records(max_gap)
    fail found
  }
}

// Reads the records in order, and fails at the first flaw.
fn Scan.check_records(self, max_gap: u32) {
  var reader = Reader.new(self, @whole(), 0, max_gap)
  while reader.advance() {}
}

// Reads only as far as that line, and fails at any flaw before it. No gap is too long.
pub fn Scan.first_lost_line(self) -> Size? {
  var reader = Reader.new(self, @whole(), 0, u32.max_value())
  while reader.advance() {
    if reader.losses.lines.first() is some(lost) { return lost.start }
  }

  none
}

// Passes on each line that a `Reader` finds, and returns what was lost.
pub fn Scan.each_line<E>(
  self,
  part: Part,
  lookahead: Size,
  max_gap: u32,
  visit: fn(Line) fails E,
) -> Losses {
  var reader = Reader.new(self, part, lookahead, max_gap)
  while reader.advance() { visit(reader.line()) }
  reader.losses
}

// Finds each intact line of a part, in rising order of their numbers, and goes on for at least
// `lookahead` lines after it. `losses` has what was lost from the part itself. It fails if more
// than `max_gap` lines in a row seem to be lost, or if two different records have the same line.
pub type Reader {
  pub readonly scan: read Scan,
  pub readonly part: Part,
  pub readonly lookahead: Size,
  max_gap: u32,
  batch: Batch,
  pub readonly next: Cut,
  previous_record: Size,  // the last intact one, once there has been one
  previous_counter: u32,
  pub readonly losses: Losses = Losses {},
  pub readonly intact: ProofOnly<List<u32>> = proof_only([]),  // the part's own lines so far
}
  claim @scan.has_part(@part)

  // If a line comes too early in the file for its number, the part's last record will be refused.
  claim if @next.record >= @part.end.record {
    @next.line >= @part.end.line and @losses.are_of(@part, @intact)
  } else if @next.line <= @part.end.line {
    @losses.are_of(Part { start: @part.start, end: @next }, @intact)
  }

pub fn Reader.new(scan: Scan, part: Part, lookahead: Size, max_gap: u32) -> Reader {
  require scan.has_part(part)

  Reader {
    scan,
    part,
    lookahead,
    max_gap,
    batch: Batch.new(scan),
    next: part.start,
    previous_record: max(part.start.record - 1, 0),
    previous_counter: scan.first.counter +% u32(max(part.start.line - 1, 0)),
  }
}

// Moves past any damage and repeats to the next intact line, and returns whether there was one.
pub fn Reader.advance(edit self) -> Bool {
  claim @part == old @part and @lookahead == old @lookahead and identical(@scan, old @scan)

  // It stops at the first record whose checksum is right and whose line is new, and only there.
  claim before intact_counter(_) { not has_read_other_than(old @next.line - 1, old @scan) }
  claim if succeeds { result == has_read_other_than(old @next.line - 1, old @scan) }
  claim if succeeds and result {
    (last intact_counter(_) returned some(counter) and @next.line - 1 == @scan.line_number(counter))
      and @next.line > old @next.line
      and @intact
        == old @intact + if @next.line <= @part.end.line { [u32(@next.line - 1)] } else { [] }
  }

  // A damaged record is never counted as a repeat, nor an intact one as damaged.
  claim before Reader.pass_repeat(reader) {
    last intact_counter(_) returned some(counter)
      and reader.scan.line_number(counter) == reader.next.line - 1
  }

  claim before Reader.pass_damaged(reader) {
    reader.next.record == reader.scan.whole_records or last intact_counter(_) returned none
  }

  // A record is only passed over as a repeat once it has been found to be a copy.
  claim before Reader.pass_repeat(reader) {
    last Reader.is_copy(compared) returned true and compared.next == reader.next
  }

  // It only ends when it's past the lookahead or the scan's last line, and has found every loss.
  claim if succeeds and not result {
    @next.line == old @next.line
      and @intact == old @intact
      and @next.line >= min(@part.end.line + @lookahead, @scan.lines())
      and @losses.are_of(@part, @intact)
  }

  while @is_in_part() or @next.line < @part.end.line + @lookahead {
    if @next.record == @scan.records {
      if @next.line != @scan.lines() { fail Invalid.changed }
      break
    }

    if @next.record == @scan.whole_records {
      @pass_damaged()
      continue
    }

    @batch.load(@scan, @next.record)
    match intact_counter(@batch.record(@next.record)) {
      none => @pass_damaged()
      some(counter) if @is_same_line(counter) => {
        if not @is_copy() { fail Invalid.stalled(counter) }
        @pass_repeat()
      }
      some(counter) => {
        @pass_intact(counter)
        return true
      }
    }
  }

  false
}

spec fn has_read_other_than(line: Int, scan: Scan) -> Bool {
  any intact_counter returned some(counter) { scan.line_number(counter) != line }
}

fn Reader.is_same_line(self, counter: u32) -> Bool { @scan.line_number(counter) == @next.line - 1 }

// Whether the next record has every byte of the last intact one. Equal checksums wouldn't show
// that.
fn Reader.is_copy(self) -> Bool {
  record = @batch.record(@next.record)
  if @batch.has(@previous_record) { return record == @batch.record(@previous_record) }
  record == read_record(@scan.file, @scan.layout, @previous_record)
}

fn Reader.is_in_part(self) -> Bool { @next.record < @part.end.record }

// A part's last record has to lead to the line that it did when the scan was cut.
fn Reader.check_end(self, next_line: Size) {
  if @next.record + 1 == @part.end.record and next_line != @part.end.line { fail Invalid.changed }
}

fn Reader.pass_damaged(edit self) {
  claim @losses.repeated_records == old @losses.repeated_records

  @check_end(@next.line)
  @losses.damaged_records += Int(@is_in_part())
  @next.record += 1
}

fn Reader.pass_repeat(edit self) {
  claim @losses.damaged_records == old @losses.damaged_records

  @check_end(@next.line)
  @losses.repeated_records += Int(@is_in_part())
  @previous_record = @next.record
  @next.record += 1
}

fn Reader.pass_intact(edit self, counter: u32) {
  number = @scan.line_number(counter)
  if number < @next.line { fail Invalid.out_of_order(@previous_counter, counter) }
  if number - @next.line > @max_gap { fail Invalid.long_gap(@previous_counter, counter) }
  @check_end(Int(number) + 1)
  if number > @next.line and @is_in_part() {
    @losses.lines.push(Span { start: @next.line, end: number })
  }

  (@previous_record, @previous_counter) = (@next.record, counter)
  @next = Cut { record: @next.record + 1, line: Int(number) + 1 }
  @intact = proof_only(if number < @part.end.line { @intact + [number] } else { @intact })
}

// The line that `advance` has just found.
pub fn Reader.line(self) -> Line {
  line_in(@batch.record(@next.record - 1), u32(@next.line - 1), @scan.layout)
}

// Which record holds a line.
pub data Location { record: Size, line: Size }

// Where the line that `advance` has just found is.
pub fn Reader.location(self) -> Location {
  Location { record: @next.record - 1, line: @next.line - 1 }
}

inline fn line_in(record: [u8], number: u32, layout: Layout) -> Line {
  samples_start = counter_size + test_pattern.size * layout.outputs()
  Line {
    number,
    test_samples: record[counter_size..samples_start],
    samples: record[samples_start..record.size - checksum_size],
  }
}

// Goes back for lines that a `Reader` has found.
pub type Rereader { scan: read Scan, batch: Batch }

pub fn Rereader.new(scan: Scan) -> Rereader { Rereader { scan, batch: Batch.new(scan) } }

// Fails unless the record is still intact, and still has that line.
pub inline fn Rereader.with_line<E>(edit self, location: Location, visit: fn(Line) fails E) {
  @batch.load(@scan, location.record)
  record = @batch.record(location.record)
  number = @scan.line_number(intact_counter(record) else fail Invalid.changed)
  if number != location.line { fail Invalid.changed }
  visit(line_in(record, number, @scan.layout))
}

// The records from `first` up to `end`, which were read together.
type Batch { record_size: Size, bytes: List<u8>, first: Size = 0, end: Size = 0 }

fn Batch.new(scan: Scan) -> Batch {
  size = record_size(scan.layout)
  records = min(bytes_per_read.ceil_div(size), scan.whole_records)
  Batch { record_size: size, bytes: List.filled(records * size, u8(0)) }
}

fn Batch.has(self, index: Size) -> Bool { @first <= index < @end }

// Reads on from a record, unless it's here already.
fn Batch.load(edit self, scan: Scan, index: Size) {
  if @has(index) { return }
  count = min(@bytes.size / @record_size, scan.whole_records - index)
  edit bytes = @bytes[..count * @record_size]
  if scan.file.read_at(header_size + index * @record_size, edit bytes) < bytes.size {
    fail Invalid.changed
  }

  (@first, @end) = (index, index + count)
}

fn Batch.record(self, index: Size) -> [u8] { @bytes.chunk(index - @first, @record_size) }
