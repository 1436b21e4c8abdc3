// Remembers which of a scan's lines arrived, and where they are in its file.
import ./scan_file { Cut }
import ./spans { Span, Spans }

// From each of the `jumps` until the next, lines and records go up together.
pub type Index { pub readonly arrived: Spans, jumps: List<Cut> }

pub fn Index.new() -> Index { Index { arrived: Spans.new(), jumps: [] } }

pub fn Index.add(edit self, place: Cut) {
  @arrived.add(Span.one(place.line))
  @note_jump(place)
}

pub fn Index.append(edit self, later: Index) {
  @arrived.append(later.arrived)
  for place in later.jumps { @note_jump(place) }
}

fn Index.note_jump(edit self, place: Cut) {
  if @jumps.last() is some(jump) and place.record - jump.record == place.line - jump.line { return }
  @jumps.push(place)
}

pub fn Index.find(self, line: Size) -> Cut {
  claim result.line == line

  jump = @jumps[@jumps.partition_point(earlier => earlier.line <= line) - 1]
  Cut { record: jump.record + line - jump.line, line }
}
