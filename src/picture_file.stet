// Assembles a scan into a picture file. Each core draws a part of the scan at a time, and writes
// those rows straight to their place in the file.
import cores
import io
import ./assembly { Assembler }
import ./camera { Arrangement, Color }
import ./draft { Draft, Syncing, Writer }
import ./faults { Monitor }
import ./findings { Findings, numbers_of }
import ./picture
import ./report
import ./scan_file { Part, Reader, Scan }
import ./stopping

// One core waits for the disk while two fill the file. More would only queue for the file's lock.
const useful_cores = 3

const samples_per_part = 6 << 20

// A part's last rows need lines from the next one, so it's at least this many times as long as
// that lookahead.
const min_lookaheads_per_part = 32

// Asking whether to stop takes about as long as drawing a narrow row.
const rows_between_asking = 256

pub fn save(scan: Scan, arrangement: Arrangement, out: Path, max_gap: u32) -> report.Assembly {
  // There are two ways to save, and each writes to a hidden file that then replaces `out`.
  claim never uses files except [
    files.read,
    io.save_with,
    draft.begin,
    Draft.reserve,
    Writer.add,
    Writer.flush,
    Draft.keep_disk_busy,
    Draft.save,
  ]
  claim before io.save_with(path, _, _) { path == out }
  claim before draft.begin(path) { path == out }

  // A draft only replaces the old picture if every part was drawn, and it was synced after that.
  claim before draft.Draft.publish(_) {
    Job.draw_on_cores returned _ and after Job.draw_on_cores returned _ { io.File.sync returned _ }
  }

  // And only if the scan was found to be unchanged, once it had all been read.
  claim before draft.Draft.publish(_) {
    after Job.draw_on_cores returned _ { scan_file.Scan.check_unchanged returned _ }
  }

  // No refusal, and no failure to read, write or sync, is passed over.
  claim if succeeds {
    Job.draw never failed
      and Writer.flush never failed
      and Draft.keep_disk_busy never failed
      and io.save_with never failed
      and Draft.save never failed
  }

  // Between them, the parts have each row of the picture once.
  claim before Job.save(job, parts, _) { job.has_each_row_once(parts) }

  // Its report is of the whole scan.
  claim if succeeds {
    last Findings.report(found, _, _) returned made
      and found.part == scan.whole()
      and made == result
  }

  cores.at_most(useful_cores)
  records = max(
    samples_per_part.ceil_div(scan.layout.samples_per_line()),
    min_lookaheads_per_part * arrangement.delays.spread(),
  )

  parts: List<Part> = if cores.count() > 1 { scan.parts(records) } else { [scan.whole()] }
  Job { scan, arrangement, max_gap }.save(parts, out)
}

data Job { scan: read Scan, arrangement: read Arrangement, max_gap: u32 }

fn Job.width(self) -> Size { @scan.layout.width() }
fn Job.height(self) -> Size { assembly.picture_height(@scan.lines(), @arrangement.delays) }
fn Job.header(self) -> Text { picture.pam_header(@width(), @height()) }

fn Job.save(self, parts: [Part], out: Path) -> report.Assembly {
  // However it was drawn, the report is of the whole scan.
  claim if succeeds {
    last Findings.report(found, _, _) returned made
      and found.part == @scan.whole()
      and made == result
  }

  stopping.cleanly(() => @write(parts, out)).report(@width(), @height())
}

fn Job.write(self, parts: [Part], out: Path) -> Findings {
  claim if succeeds { result.part == @scan.whole() }
  claim if succeeds { has_drawn_without_failure() }
  claim if succeeds { io.save_with never failed and Draft.save never failed }

  var found = Findings.new(@scan.layout)
  if draft.begin(out) is some(file) {
    file.save(() => {
      found = @scan.unless_changed(() => @draw_on_cores(parts, file))
    })
  } else {
    io.save_with(out, add => {
      add(@header())
      var rows = 0
      found = @scan.unless_changed(() => @draw(@scan.whole(), row => {
        rows += 1
        if rows % rows_between_asking == 0 and stopping.is_asked() { fail io.error(out, :canceled) }
        add(row)
      }))
    })
  }

  found
}

spec fn has_drawn_without_failure() -> Bool {
  Job.draw never failed and Writer.flush never failed and Draft.keep_disk_busy never failed
}

fn Job.draw_on_cores(self, parts: [Part], file: Draft) -> Findings {
  claim if succeeds { result.part == @scan.whole() }
  claim if succeeds { has_drawn_without_failure() }

  last = parts[parts.size - 1]
  file.reserve(@offset(last) + last.max_intact_lines() * @width() * assembly.bytes_per_pixel)
  var writer = file.writer_from(0)
  writer.add(@header())
  writer.flush()
  with Syncing = draft.Turn {}, Collecting = Collector { found: Findings.new(@scan.layout) } {
    if parts.size == 1 {
      return file.while_syncing(() => @draw_in_place(@scan.whole(), file))
    }

    _ = @scan.naming_first_flaw(@max_gap, () => cores.map(parts, part => {
      file.keep_disk_busy()
      Collecting.hand_in(@draw_in_place(part, file))
      true
    }))

    total = Collecting.total()
    if total.part != @scan.whole() { panic("every part was drawn and handed in") }
    total
  }
}

fn Job.draw_in_place(self, part: Part, file: Draft) -> Findings {
  // The part is written from where its first row belongs, and nothing is left in the writer.
  claim before Draft.writer_from(_, start) {
    start == @header().size + 4 * @width() * @first_row(part)
  }

  claim if succeeds {
    Job.draw(_, part, _) returned result
      and result.part == part
      and Job.draw never failed
      and Writer.flush never failed
      and after Job.draw returned _ { Writer.flush returned _ }
  }

  var writer = file.writer_from(@offset(part))
  found = @draw(part, row => writer.add(row))
  writer.flush()
  found
}

fn Job.offset(self, part: Part) -> Size {
  @header().size + @first_row(part) * @width() * assembly.bytes_per_pixel
}

// A part begins with the first row that needs no earlier line.
fn Job.first_row(self, part: Part) -> Size {
  if part.start.line == 0 { 0 } else { part.start.line + @arrangement.delays.spread() }
}

fn Job.end_row(self, part: Part) -> Size { part.end.line + @arrangement.delays.spread() }

spec fn Job.has_each_row_once(self, parts: [Part]) -> Bool {
  parts.size > 0
    and @first_row(parts[0]) == 0
    and @end_row(parts[parts.size - 1]) == @height()
    and every i in 1..parts.size { @first_row(parts[i]) == @end_row(parts[i - 1]) }
}

fn Job.draw(self, part: Part, add: fn([u8]) fails io.Error) -> Findings {
  claim if succeeds {
    result.part == part
      and result.monitor.outputs() == @scan.layout.outputs()
      and Reader.advance never failed
  }

  // Each line that's read goes as it is to the monitor, if it's one of the part's own.
  claim before Monitor.see(_, line) { last Reader.line returned found and line == found }

  // And each goes to the assembler, before the next is read.
  claim before Assembler.add(_, number, samples, _) {
    last Reader.line returned found and number == found.number and samples == found.samples
  }

  claim before Reader.advance(_) { Assembler.add.calls.size == Reader.advance.calls.size }
  claim before Assembler.finish(_, _) { last Reader.advance returned false }

  // The lines that are read include every one of the scan's that the part's rows need.
  claim before Reader.new(_, asked, lookahead, _) {
    every row in @first_row(part)..@end_row(part) {
      every color: Color {
        line = assembly.line_that_saw(row, color, @arrangement.delays)
        line < 0 or asked.start.line <= line < asked.end.line + lookahead
      }
    }
  }

  // It draws the part's rows, each once.
  claim before Assembler.new(arrangement, first, end) {
    arrangement == @arrangement and first == @first_row(part) and end == @end_row(part)
  }

  claim if succeeds {
    assembly.emit_row.calls.size == max(@end_row(part) - @first_row(part), 0)
  }

  var assembler = Assembler.new(@arrangement, @first_row(part), @end_row(part))
  var reader = Reader.new(@scan, part, @arrangement.delays.spread(), @max_gap)
  var monitor = Monitor.new(@scan.layout)
  while reader.advance() {
    invariant reader.part == part and numbers_of(monitor.seen) == reader.intact
    invariant assembler.end_row == @end_row(part)
      and assembler.next_row == @first_row(part) + assembly.emit_row.calls.size
    invariant assembler.next_row <= max(@first_row(part), @end_row(part))

    line = reader.line()
    if line.number < part.end.line { monitor.see(line) }
    assembler.add(line.number, line.samples, add)
  }

  Findings.of(part, reader.losses, assembler.finish(add), monitor)
}

// Joins the parts' findings in order. `cores.fold` would too, but it stops the other cores when
// they get ahead of one that's waiting for the disk.
locked port Collecting = Collector { hand_in, total }

// `waiting` has the parts that came early, by their first lines.
type Collector { found: Findings, waiting: Map<Size, Findings> = Map() }

fn Collector.hand_in(edit self, take found: Findings) {
  @waiting[found.part.start.line] = found
  while @waiting.swap_remove(@found.part.end.line) is some(later) { @found.append(later) }
}

fn Collector.total(self) -> Findings { @found }
