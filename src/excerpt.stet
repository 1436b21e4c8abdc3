// Draws any stretch of the picture's rows, from a scan that has been inspected.
import ./assembly { Assembler }
import ./camera { Arrangement, Color, Delays }
import ./line_index { Index }
import ./scan_file { Rereader, Scan }
import ./spans { Span }

pub data Source { scan: read Scan, index: read Index, arrangement: read Arrangement }

pub fn Source.draw<E>(self, rows: Span, emit: fn([u8]) fails E) {
  // It draws these rows, each once.
  claim before Assembler.new(arrangement, first, end) {
    arrangement == @arrangement and first == rows.start and end == rows.end
  }

  claim if succeeds {
    assembly.emit_row.calls.size == max(rows.end - rows.start, 0)
  }

  // No line that arrived is passed over if they need it.
  claim before Assembler.add(assembler, number, _, _) { @has_given(assembler, rows, number) }
  claim before Assembler.finish(assembler, _) { @has_given(assembler, rows, rows.end) }

  var assembler = Assembler.new(@arrangement, rows.start, rows.end)
  var rereader = Rereader.new(@scan), from: Size = 0
  while next_needed(rows, @arrangement.delays, from) is some(number) {
    invariant @has_given(assembler, rows, from)
    invariant assembler.end_row == rows.end
      and assembler.next_row == rows.start + assembly.emit_row.calls.size
      and assembler.next_row <= max(rows.start, rows.end)

    if @index.arrived.has(number) {
      rereader.with_line(
        @index.find(number),
        line => assembler.add(line.number, line.samples, emit),
      )
    }

    from = number + 1
  }

  _ = assembler.finish(emit)
}

spec fn Source.has_given(self, assembler: Assembler, rows: Span, end_line: Int) -> Bool {
  every line in 0..end_line {
    if is_needed(line, rows, @arrangement.delays) and @index.arrived.holds(line) {
      assembler.arrived.has(line)
    }
  }
}

spec fn is_needed(line: Int, rows: Span, delays: Delays) -> Bool {
  any color: Color {
    rows.start <= assembly.place_seen(line, color, delays) < rows.end
  }
}

// The next line on which any color saw one of these rows. With long delays, most of the lines
// between one color's and the next's can be passed over.
inline fn next_needed(rows: Span, delays: Delays, from: Size) -> Size? {
  claim every line: Int {
    if line >= from and is_needed(line, rows, delays) { result is some(next) and next <= line }
  }

  var next: Size? = none
  for color in Color.all {
    lines = assembly.lines_that_saw(rows, color, delays)
    first = max(lines.start, from)
    if first < lines.end { next = min(first, next else first) }
  }

  next
}
