// Remembers which of a scan's lines arrived, and where they are in its file.
import ./scan_file { Location }
import ./spans { Span, Spans }

// From each of the `jumps` until the next, lines and records go up together.
pub type Index { pub readonly arrived: Spans, jumps: List<Location> }

pub fn Index.new() -> Index { Index { arrived: Spans.new(), jumps: [] } }

pub fn Index.add(edit self, location: Location) {
  @arrived.add(Span.one(location.line))
  @note_jump(location)
}

pub fn Index.append(edit self, later: Index) {
  @arrived.append(later.arrived)
  for location in later.jumps { @note_jump(location) }
}

fn Index.note_jump(edit self, location: Location) {
  if @jumps.last() is some(jump) and location.record - jump.record == location.line - jump.line {
    return
  }

  @jumps.push(location)
}

pub fn Index.find(self, line: Size) -> Location {
  claim result.line == line

  jump = @jumps[@jumps.partition_point(earlier => earlier.line <= line) - 1]
  Location { record: jump.record + line - jump.line, line }
}
