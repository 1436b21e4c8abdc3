// Assembles a scan into a picture file. Each core draws a part of the scan at a time, and writes
// those rows straight to their place in the file.
import cores
import io
import ./assembly { Assembler, IncompleteRows }
import ./camera { Arrangement, Layout }
import ./draft { Draft, Syncing }
import ./faults { Monitor }
import ./picture
import ./report
import ./scan_file { Losses, Part, Scan }

// One core waits for the disk while two fill the file. More would only queue for the file's lock.
const useful_cores = 3

const samples_per_part = 6 << 20

// A part's last rows need lines from the next one, so it's at least this many times that overlap.
const min_overlaps_per_part = 32

pub fn save(scan: Scan, arrangement: Arrangement, out: Path, max_gap: u32) -> report.Assembly {
  // There are two ways to save, and each writes to a hidden file that then replaces `out`.
  claim never uses files except [
    files.read,
    io.save_with,
    draft.begin,
    Draft.reserve,
    Draft.write_from,
    Draft.keep_disk_busy,
    Draft.save,
  ]
  claim before io.save_with(path, _, _) { path == out }
  claim before draft.begin(path) { path == out }

  // A draft only replaces the old picture if every part was drawn, and it was synced after that.
  claim before draft.Draft.publish(_) {
    Job.draw_on_cores returned _ and after Job.draw_on_cores returned _ { io.File.sync returned _ }
  }

  // No refusal, and no failure to read, write or sync, is passed over.
  claim if succeeds {
    scan_file.Scan.each_line never failed
      and Draft.write_from never failed
      and Draft.keep_disk_busy never failed
      and io.save_with never failed
      and Draft.save never failed
  }

  cores.at_most(useful_cores)
  records = max(
    samples_per_part.ceil_div(scan.layout.samples_per_line()),
    min_overlaps_per_part * arrangement.delays.spread(),
  )

  parts: List<Part> = if cores.count() > 1 { scan.parts(records) } else { [scan.whole()] }
  Job { scan, arrangement, max_gap }.save(parts, out)
}

data Job { scan: read Scan, arrangement: read Arrangement, max_gap: u32 }

fn Job.width(self) -> Size { @scan.layout.width() }
fn Job.height(self) -> Size { assembly.picture_height(@scan.lines(), @arrangement.delays) }
fn Job.header(self) -> Text { picture.pam_header(@width(), @height()) }

fn Job.save(self, parts: [Part], out: Path) -> report.Assembly {
  var found = Findings.new(@scan.layout)
  if parts.size > 1 and draft.begin(out) is some(file) {
    file.save(() => { found = @draw_on_cores(parts, file) })
  } else {
    io.save_with(out, add => {
      add(@header())
      @draw(@scan.whole(), edit found, add)
    })
  }

  Findings { losses, incomplete, monitor } = take found
  report.Assembly {
    width: @width(),
    height: @height(),
    losses,
    incomplete,
    faults: monitor.finish(),
  }
}

fn Job.draw_on_cores(self, parts: [Part], file: Draft) -> Findings {
  header = @header()
  row_size = @width() * assembly.bytes_per_pixel

  // The last part is left out, since its size rests on a counter that hasn't been checked.
  file.reserve(header.size + @first_row(parts[parts.size - 1]) * row_size)
  file.write_from(0, add => add(header))
  with Syncing = draft.Turn {}, Collecting = Collector { found: Findings.new(@scan.layout) } {
    _ = cores.map(parts, part => {
      file.keep_disk_busy()
      var found = Findings.new(@scan.layout)
      file.write_from(
        header.size + @first_row(part) * row_size,
        add => @draw(part, edit found, add),
      )
      Collecting.hand_in(part, found)
      true
    }) catch scan_file.Invalid(reason) {
      // The scan may have an earlier flaw, which another core hadn't reached.
      _ = @scan.each_line(@scan.whole(), 0, @max_gap, _ => {})
      fail reason
    }

    Collecting.total()
  }
}

// A part begins with the first row that needs no earlier line.
fn Job.first_row(self, part: Part) -> Size {
  if part.start.line == 0 { 0 } else { part.start.line + @arrangement.delays.spread() }
}

fn Job.draw(self, part: Part, edit found: Findings, add: fn([u8]) fails io.Error) {
  overlap = @arrangement.delays.spread()
  var assembler = Assembler.new(@arrangement, @first_row(part), part.end.line + overlap)
  found.losses = @scan.each_line(part, overlap, @max_gap, line => {
    if line.number < part.end.line { found.monitor.see(line) }
    assembler.add(line.number, line.samples, add)
  })

  found.incomplete = assembler.finish(add)
}

// What there is to report of some parts of a scan.
data Findings {
  losses: Losses = Losses {},
  incomplete: List<IncompleteRows> = [],
  monitor: Monitor,
}

fn Findings.new(layout: Layout) -> Findings { Findings { monitor: Monitor.new(layout) } }

fn Findings.append(edit self, later: Findings) {
  @losses.append(later.losses)
  for rows in later.incomplete { assembly.note_incomplete(edit @incomplete, rows) }
  @monitor.append(later.monitor)
}

// Joins the parts' findings in order. `cores.fold` would too, but it stops the other cores when
// they get ahead of one that's waiting for the disk.
locked port Collecting = Collector { hand_in, total }

// `found` covers the lines up to `end`. `waiting` has later parts, by their first lines.
type Collector { found: Findings, end: Size = 0, waiting: Map<Size, (Part, Findings)> = Map() }

fn Collector.hand_in(edit self, part: Part, take found: Findings) {
  @waiting[part.start.line] = (part, found)
  while @waiting.swap_remove(@end) is some((next, later)) {
    @found.append(later)
    @end = next.end.line
  }
}

fn Collector.total(self) -> Findings { @found }
