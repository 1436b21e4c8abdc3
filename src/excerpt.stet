// Draws any stretch of the picture's rows, from a scan that has been inspected.
import ./assembly { Assembler }
import ./camera { Arrangement, Color, Delays }
import ./line_index { Index }
import ./scan_file { Rereader, Scan }
import ./spans { Span }

pub data Source { scan: read Scan, index: read Index, arrangement: read Arrangement }

pub fn Source.draw<E>(self, rows: Span, emit: fn([u8]) fails E) {
  var assembler = Assembler.new(@arrangement, rows.start, rows.end)
  var rereader = Rereader.new(@scan), from: Size = 0
  while next_needed(rows, @arrangement.delays, from) is some(number) {
    if @index.arrived.has(number) {
      rereader.with_line(
        @index.find(number),
        line => assembler.add(line.number, line.samples, emit),
      )
    }

    from = number + 1
  }

  _ = assembler.finish(emit)
}

// The next line on which any color saw one of these rows. With long delays, most of the lines
// between one color's and the next's can be passed over.
inline fn next_needed(rows: Span, delays: Delays, from: Size) -> Size? {
  var next: Size? = none
  for color in Color.all {
    lines = assembly.lines_that_saw(rows, color, delays)
    first = max(lines.start, from)
    if first < lines.end { next = min(first, next else first) }
  }

  next
}
