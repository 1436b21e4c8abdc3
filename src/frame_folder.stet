// Saves a scan's frames in a new folder. The whole scan is inspected first, so only the frames that
// are chosen are ever drawn.
import cores
import error
import file_trees { TreeWriter }
import io
import system
import ./assembly
import ./camera { Arrangement }
import ./choosing { Choice }
import ./excerpt { Source }
import ./folder_draft { FolderDraft }
import ./framing { Framing, Height, Overlap }
import ./inspection { Inspector }
import ./png
import ./report
import ./scan_file { Scan }
import ./spans { Span }
import ./stopping

const report_name = "report.txt"

const useful_cores = 4
const samples_per_part = 6 << 20

pub data Request { height: Height, overlap: Overlap, choice: Choice, max_gap: u32 }

pub fn save(scan: Scan, arrangement: Arrangement, out: Path, request: Request) -> report.Frames {
  cores.at_most(useful_cores)
  stopping.cleanly(() => make(scan, arrangement, out, request))
}

fn make(scan: Scan, arrangement: Arrangement, out: Path, request: Request) -> report.Frames {
  // The library's all-or-nothing save makes `out`. It's told to sync, and to replace nothing.
  claim before file_trees.save_tree_with(path, asked, _) {
    path == out and asked.durable and not asked.replace_target and not asked.allow_empty_target
  }

  claim if succeeds { file_trees.save_tree_with returned _ }

  // All else is written to the hidden folder that was found for it.
  claim never uses files except [
    files.read,
    file_trees.save_tree_with,
    TreeWriter.add_file,
    folder_draft.find,
    FolderDraft.add_file,
    io.Folder.sync_tree,
  ]

  options = system.TreeOptions {
    max_total_bytes: Size.largest(),
    max_entries: Size.largest(),
    mode: 0o666,
  }

  var made: report.Frames? = none
  file_trees.save_tree_with(out, options, (edit folder) => {
    made = scan.unless_changed(() => fill(edit folder, out, scan, arrangement, request))
  }) catch error.Error(e) {
    explain(e, out)
  }

  made else panic("the folder was filled")
}

// Another run is saving a folder of this name.
pub data InProgress { path: Text }

fn explain(failure: error.Error, out: Path) -> never {
  if failure.code == "busy" { fail InProgress { path: out.display() } }

  // The library calls a name such as `.` invalid.
  reason = system.fs_error_of(failure) else :other
  is_taken = reason is :invalid and io.stat_no_follow(out) is not none
  fail io.error(out, if is_taken { :exists } else { reason })
}

fn fill(
  edit folder: TreeWriter,
  out: Path,
  scan: Scan,
  arrangement: Arrangement,
  request: Request,
) -> report.Frames {
  Request { height, overlap, choice, max_gap } = request
  picture_rows = assembly.picture_height(scan.lines(), arrangement.delays)
  inspector = Inspector {
    scan,
    arrangement,
    framing: Framing { picture_rows, height, overlap },
    max_gap,
  }

  parts = scan.parts(samples_per_part.ceil_div(scan.layout.samples_per_line()))
  found = inspector.inspect(parts)
  frames = choice.frames(found)
  folder.add_file(report_name, add => add(frames.text(arrangement)))
  source = Source { scan, index: found.index, arrangement }
  if folder_draft.find(out, report_name) is some(draft) {
    draw_on_cores(frames.saved, source, draft)
  } else {
    for frame in frames.saved {
      folder.add_file(frame.file_name(), add => write_png(frame.rows, source, add))
    }
  }

  inspector.confirm(found, parts)
  frames
}

fn draw_on_cores(frames: [report.Frame], source: Source, draft: FolderDraft) {
  draft.while_syncing(() => {
    _ = cores.map(frames, frame => {
      size = png.file_size(source.scan.layout.width(), frame.rows.size())
      draft.add_file(frame.file_name(), size, add => write_png(frame.rows, source, add))
      true
    })
  })
}

fn write_png<E>(rows: Span, source: Source, add: fn([u8]) fails E) {
  var encoder = png.Encoder.begin(source.scan.layout.width(), rows.size(), add)
  source.draw(rows, pixels => encoder.add_row(pixels, add))
  encoder.finish(add)
}
