// Turns the camera's lines into the picture's rows, holding only as many lines as the delays span.
import ./camera { Arrangement, Color, Delays }
import ./shuffle
import ./spans { Span, Spans }

pub const bytes_per_pixel = 4
const complete_alpha: u8 = 255
const incomplete_alpha: u8 = 0

// Lines are counted from the scan's first intact one, and the count includes those that were lost.
pub type LineNumber = u32

// The colors that a row lacks.
pub data Missing { red: Bool, green: Bool, blue: Bool }

pub fn Missing.has(self, color: Color) -> Bool {
  match color {
    :red => @red
    :green => @green
    :blue => @blue
  }
}

fn Missing.is_empty(self) -> Bool { not (@red or @green or @blue) }

pub data IncompleteRows { rows: Span, missing: Missing }

// `planes` is the line's red row, then its green and then its blue.
type SplitLine { number: LineNumber, planes: List<u8> }

// A ring of the latest lines. Each keeps its own number, so the stale line in a lost one's slot
// can't be taken for it.
type History { slots: List<SplitLine?> } where slots.size > 0

fn History.get(self, number: Int) -> read SplitLine? {
  if number >= 0 and @slots[number % @slots.size] is some(line) and line.number == number {
    return line
  }

  none
}

spec fn is_made_of(line: SplitLine, samples: [u8], arrangement: Arrangement) -> Bool {
  line.planes.size == samples.size
    and shuffle.is_split(samples, arrangement.outputs, arrangement.zone_width, line.planes)
}

// Puts a line in its slot, and reuses the memory of the line that was there.
fn History.put(edit self, number: LineNumber, samples: [u8], arrangement: Arrangement) {
  claim @get(number) is some(line) and is_made_of(line, samples, arrangement)

  // It only pushes out a line that's a whole ring away.
  claim @slots.size == old @slots.size
  claim every other: Int {
    if other != number {
      if other % @slots.size == Int(number) % @slots.size {
        @get(other) is none
      } else {
        @get(other) == (old self).get(other)
      }
    }
  }

  edit slot = @slots[Int(number) % @slots.size]
  var line = slot.take() else SplitLine { number, planes: List.filled(samples.size, u8(0)) }
  line.number = number
  shuffle.split(samples, arrangement.outputs, arrangement.zone_width, edit line.planes)
  slot = line
}

// Row 0 is the place that the most delayed color saw on line 0, so no sample falls above it.
fn source_line(row: Size, color: Color, delays: Delays) -> Int {
  row - delays.longest() + delays.of(color)
}

// The place on the tape that a color saw on a line, as a row of the picture.
pub spec fn place_seen(line: Int, color: Color, delays: Delays) -> Int {
  match color {
    :red => line - delays.red + delays.longest()
    :green => line - delays.green + delays.longest()
    :blue => line - delays.blue + delays.longest()
  }
}

// Whether `pixels` has one color of a line, with every value unchanged and in its own column.
spec fn shows(pixels: [u8], line: SplitLine, color: Color, width: Int) -> Bool {
  pixels.size == 4 * width and line.planes.size == 3 * width and every x in 0..width {
    pixels[4 * x + Int(color)] == line.planes[Int(color) * width + x]
  }
}

// Returns one color of a line, or `blank` if there's no line.
inline fn plane_or(line: read SplitLine?, color: Color, blank: [u8]) -> [u8] {
  require if line is some(found) { found.planes.size == 3 * blank.size }

  found = line else return blank
  found.planes[Int(color) * blank.size..(Int(color) + 1) * blank.size]
}

// `blank` is a plane of zeros, which stands in for each missing color.
fn History.draw(self, row: Size, delays: Delays, blank: [u8], edit pixels: [u8]) -> Missing {
  require pixels.size == bytes_per_pixel * blank.size

  // Each color that isn't reported missing is a copy from a line that saw this place on the tape.
  claim every color: Color {
    result.has(color)
      or (@get(source_line(row, color, delays)) is some(line)
        and place_seen(line.number, color, delays) == row
        and shows(pixels, line, color, blank.size))
  }

  // A color is only missing if the line that saw this place isn't here.
  claim every color: Color {
    every number: LineNumber {
      if result.has(color) and place_seen(number, color, delays) == row { @get(number) is none }
    }
  }

  // Nothing else stands in for a missing color.
  claim every color: Color {
    if result.has(color) {
      every x in 0..blank.size { pixels[4 * x + Int(color)] == blank[x] }
    }
  }

  // Every pixel is transparent if a color is missing, and otherwise opaque.
  claim every x in 0..blank.size {
    pixels[4 * x + 3] == if result.red or result.green or result.blue { 0 } else { 255 }
  }

  red = @get(source_line(row, :red, delays))
  green = @get(source_line(row, :green, delays))
  blue = @get(source_line(row, :blue, delays))
  missing = Missing { red: red is none, green: green is none, blue: blue is none }
  shuffle.weave(
    plane_or(red, :red, blank),
    plane_or(green, :green, blank),
    plane_or(blue, :blue, blank),
    if missing.is_empty() { complete_alpha } else { incomplete_alpha },
    edit pixels,
  )

  missing
}

// The picture has a row for every place that any color saw, or would have seen on a lost line.
pub fn picture_height(lines: Size, delays: Delays) -> Size {
  claim every line in 0..lines {
    every color: Color { 0 <= place_seen(line, color, delays) < result }
  }

  lines + delays.spread()
}

// The samples of the lines that have arrived, by their numbers.
pub type Arrived = SpecMap<Int, List<u8>>

// Whether `pixels` is this row of the picture. Each color has the samples of the line on which it
// saw that place, unchanged and in their columns, or zeros if that line never arrived. The row is
// opaque if all three did, and otherwise transparent.
pub spec fn is_row(pixels: [u8], row: Int, arrived: Arrived, arrangement: Arrangement) -> Bool {
  opaque

  Arrangement { zone_width, delays, outputs } = arrangement
  width = outputs.size / 3 * zone_width
  is_whole = every color: Color { arrived.has(line_that_saw(row, color, delays)) }
  pixels.size == 4 * width
    and (every x in 0..width {
      pixels[4 * x + 3] == if is_whole { 255 } else { 0 }
    })
    and every output, route in outputs {
      every clock in 0..zone_width {
        pixels.get(4 * shuffle.column_of(route, clock, zone_width) + Int(route.color))
          == match arrived.get(line_that_saw(row, route.color, delays)) {
            some(samples) => samples.get(clock * outputs.size + output)
            none => some(0)
          }
      }
    }
}

pub spec fn line_that_saw(row: Int, color: Color, delays: Delays) -> Int {
  claim place_seen(result, color, delays) == row

  row - place_seen(0, color, delays)
}

// The lines on which a color saw these rows. Some may be beyond the ends of the scan.
pub fn lines_that_saw(rows: Span, color: Color, delays: Delays) -> Span {
  claim place_seen(result.start, color, delays) == rows.start
  claim place_seen(result.end, color, delays) == rows.end

  rows.shifted(source_line(0, color, delays))
}

pub fn rows_seen(lines: Span, color: Color, delays: Delays) -> Span {
  claim result.start == place_seen(lines.start, color, delays)
  claim result.end == place_seen(lines.end, color, delays)

  lines.shifted(-source_line(0, color, delays))
}

// A line adds nothing to the rows above the one with its own number.
pub proof fn earlier_rows_stay(
  arrived: Arrived,
  number: Int,
  samples: [u8],
  arrangement: Arrangement,
) {
  claim every row in 0..number {
    every pixels: List<u8> {
      is_row(pixels, row, arrived.with_entry(number, copy samples), arrangement)
        == is_row(pixels, row, arrived, arrangement)
    }
  }
}

pub type Assembler {
  pub readonly arrangement: Arrangement,
  history: History,
  blank: List<u8>,
  pixels: List<u8>,
  pub readonly next_line: Size = 0,
  pub readonly next_row: Size,
  pub readonly end_row: Size,
  incomplete: List<IncompleteRows> = [],
  pub readonly arrived: ProofOnly<Arrived> = proof_only(SpecMap<Int, List<u8>>()),
}
  claim @history.slots.size == @arrangement.delays.spread() + 1
  claim @blank.size == @arrangement.outputs.size / 3 * @arrangement.zone_width
  claim every value in @blank { value == 0 }
  claim every number: Int {
    if @arrived.has(number) { 0 <= number < @next_line }
  }

  // The ring has no line but those that arrived, and has each one that a row still needs.
  claim every number: Int {
    if @history.get(number) is some(line) {
      @arrived.get(number) is some(samples) and is_made_of(line, samples, @arrangement)
    } else {
      not @arrived.has(number)
        or number < @next_row - @arrangement.delays.spread()
        or @next_row >= @end_row
    }
  }

// It draws the rows from `first_row` up to `end_row`. A row needs the line with its own number, and
// as many before it as the delays span.
pub fn Assembler.new(take arrangement: Arrangement, first_row: Size, end_row: Size) -> Assembler {
  width = arrangement.layout().width()
  Assembler {
    history: History { slots: List.filled_by(arrangement.delays.spread() + 1, _ => none) },
    blank: List.filled(width, u8(0)),
    pixels: List.filled(bytes_per_pixel * width, u8(0)),
    arrangement,
    next_row: first_row,
    end_row,
  }
}

// Takes the next line that arrived, and passes each row that no later line can add to, to `emit`.
pub fn Assembler.add<E>(edit self, number: LineNumber, samples: [u8], emit: fn([u8]) fails E) {
  require number >= @next_line, samples.size == @arrangement.layout().samples_per_line()
  spec arrived = (old @arrived).with_entry(Int(number), copy samples)

  // It emits the next rows in order, and none that a later line could add to.
  claim before emit_row(pixels, _) {
    row = old @next_row + emit_row.calls.size
    row <= number and row < old @end_row and is_row(pixels, row, arrived, old @arrangement)
  }

  claim if succeeds {
    @next_row == old @next_row + emit_row.calls.size
      and @next_row == max(old @next_row, min(Int(number) + 1, @end_row))
      and @next_line == Int(number) + 1
      and identical(@arrived, arrived)
      and emit_row never failed
  }

  claim @end_row == old @end_row and @arrangement == old @arrangement

  // After a gap, the rows above this line may still need the line that it replaces.
  proof earlier_rows_stay(@arrived, number, samples, @arrangement)
  @emit_rows(number, emit)
  @history.put(number, samples, @arrangement)
  @arrived = proof_only(arrived)
  @next_line = Int(number) + 1
  @emit_rows(@next_line, emit)
}

// Emits the rows that are left, such as those that the last color to see the tape never reached.
// Returns all the incomplete rows that it has drawn.
pub fn Assembler.finish<E>(take self, emit: fn([u8]) fails E) -> List<IncompleteRows> {
  claim before emit_row(pixels, _) {
    is_row(pixels, old @next_row + emit_row.calls.size, old @arrived, old @arrangement)
  }

  claim if succeeds {
    emit_row.calls.size == max(old @end_row - old @next_row, 0) and emit_row never failed
  }

  @emit_rows(@end_row, emit)
  @incomplete
}

fn Assembler.emit_rows<E>(edit self, end: Size, emit: fn([u8]) fails E) {
  while @next_row < min(end, @end_row) {
    invariant @next_row == old @next_row + emit_row.calls.size

    @draw_next_row()
    emit_row(@pixels, emit)
    @next_row += 1
  }
}

fn Assembler.draw_next_row(edit self) {
  proved require @next_row < @end_row
  claim is_row(@pixels, @next_row, @arrived, @arrangement)
  claim identical(self, Assembler { ..old self, pixels: @pixels, incomplete: @incomplete })

  missing = @history.draw(@next_row, @arrangement.delays, @blank, edit @pixels)
  if not missing.is_empty() {
    note_incomplete(edit @incomplete, IncompleteRows { rows: Span.one(@next_row), missing })
  }
}

// Every row leaves by this, so that claims can name its calls.
pub inline fn emit_row<E>(pixels: [u8], emit: fn([u8]) fails E) { emit(pixels) }

pub fn note_incomplete(edit runs: List<IncompleteRows>, later: IncompleteRows) {
  if runs.last() is some(run)
      and run.rows.end == later.rows.start
      and run.missing == later.missing {
    runs[runs.size - 1].rows.end = later.rows.end
  } else {
    runs.push(later)
  }
}

// Finds the rows that an `Assembler` would leave incomplete, without drawing any.
pub fn incomplete_rows(arrived: Spans, delays: Delays) -> List<IncompleteRows> {
  // What's missing only changes where a color begins or ends a run of lines.
  var edges = List<Size>()
  for color in Color.all {
    for lines in arrived.runs {
      rows = rows_seen(lines, color, delays)
      edges.extend([rows.start, rows.end])
    }
  }

  edges.sort()
  edges.dedup()
  var runs = List<IncompleteRows>()
  for i in 1..edges.size {
    rows = Span { start: edges[i - 1], end: edges[i] }
    missing = Missing {
      red: not arrived.has(source_line(rows.start, :red, delays)),
      green: not arrived.has(source_line(rows.start, :green, delays)),
      blue: not arrived.has(source_line(rows.start, :blue, delays)),
    }

    if not missing.is_empty() { note_incomplete(edit runs, IncompleteRows { rows, missing }) }
  }

  runs
}
