// The command line, and the files that each command reads and saves.
import cli
import io
import json
import system
import ./calibration
import ./calibrator
import ./camera { Arrangement, Layout, ZoneWidth }
import ./choosing { Choice }
import ./frame_folder
import ./framing { Height, Overlap }
import ./picture
import ./picture_file
import ./report
import ./scan_file
import ./spans { Span }
import ./stopping
import ./target

// Rebuilds true pictures from a line camera's interleaved outputs.
type Command =
  // draw a calibration target for a camera
  | target(TargetOptions)
  // find a camera's arrangement from a scan of a target
  | calibrate(scan: cli.File, CalibrateOptions)
  // turn a scan into a picture
  | assemble(scan: cli.File, AssembleOptions)
  // cut that picture into frames, and say which are flawed
  | frames(scan: cli.File, FramesOptions)

data TargetOptions {
  outputs: Outputs,       // how many outputs the camera has, in all three colors
  zone_width: ZoneWidth,  // how many pixels each output reads on a line
  out: cli.File,          // where to save the target, as a PPM
}

type Outputs = u16 where it > 0 and it % 3 == 0, "must be 3, 6, 9 or another multiple of 3"

data CalibrateOptions {
  target: cli.File,  // the picture that was scanned, as a PPM
  out: cli.File,     // where to save the camera's profile
}

data AssembleOptions {
  profile: cli.File,       // the camera's arrangement
  out: cli.File,           // where to save the picture, as a PAM
  max_gap: u32 = 100_000,  // the most lines in a row that can be taken as lost
}

data FramesOptions {
  profile: cli.File,       // the camera's arrangement
  out: cli.File,           // a new folder for the frames, as PNGs
  height: Height,          // how many rows a frame has
  overlap: Overlap = 0,    // how many of them the next frame has too
  rows: RowsOption?,       // save only the frames that have any of these rows
  flawed: Bool,            // save only the frames that are flawed
  max_gap: u32 = 100_000,  // the most lines in a row that can be taken as lost
} where overlap < height, "--overlap must be less than --height"

// How `--rows` spells a span: its first row and its last.
data RowsOption { span: Span } where span.start < span.end

RowsOption is Shown {
  fn text(self) -> Text { "{@span.start}-{@span.last()}" }
}

RowsOption is FromText {
  misfit = "must be two rows, such as 100-250, with the lower first"

  // A number that's too large to hold is past the end of every picture, as the largest Size is.
  fn read(text: Str) -> RowsOption? {
    (before, after) = text.cut('-')
    (first, last) = (try before.parse_size_clamped(), try (try after).parse_size_clamped())
    if first <= last { RowsOption { span: Span.inclusive(first, last) } } else { none }
  }
}

Command is cli.Cli
TargetOptions is cli.Cli { out as "-o --out" }

CalibrateOptions is cli.Cli { target as "-t --target", out as "-o --out" }

AssembleOptions is cli.Cli {
  profile as "-p --profile", out as "-o --out", max_gap as "--max-gap LINES"
}

FramesOptions is cli.Cli {
  profile as "-p --profile",
  out as "-o --out FOLDER",
  rows as "--rows A-B",
  max_gap as "--max-gap LINES"
}

const exit_clean: u8 = 0
const exit_flawed_scan: u8 = 1
const exit_failed: u8 = 2
const exit_refused: u8 = 3

// An input or an argument that the command can't work with.
data Unusable { message: Text }

fn unusable(file: Path, reason: Str) -> Unusable {
  Unusable { message: "{file.display()}: {reason}" }
}

spec fn are_apart(input: Path, out: Path) -> Bool { io.is_same_file(input, out) returned false }

fn refuse_to_overwrite(input: Path, out: Path) {
  if io.is_same_file(input, out) { fail unusable(out, "--out is one of the inputs") }
}

fn print_report(text: Str, saved: Path) {
  io.write_stdout(text) catch e {
    fail unusable(saved, "it was saved, but its report couldn't be printed: {e.unquoted()}")
  }
}

fn draw_target(layout: Layout, out: Path) -> u8 {
  ppm = target.standard(layout).to_ppm()
  stopping.cleanly(() => io.save(out, ppm))
  exit_clean
}

fn calibrate(scan_path: Path, target_path: Path, out: Path) -> u8 {
  // No file changes until an arrangement has been accepted.
  claim before io.save(_, _) { calibrator.calibrate returned _ }
  claim never uses files except [files.read, io.save]

  // It saves only to `out`, and only once it's known that that isn't an input.
  claim before io.save(path, _) {
    path == out and are_apart(scan_path, out) and are_apart(target_path, out)
  }

  // The profile and the report are both of the arrangement that was accepted.
  claim before io.save(_, profile) {
    last calibrator.calibrate returned found and profile == found.to_profile().bytes
  }

  claim if succeeds {
    io.save returned _
      and last calibrator.calibrate returned found
      and io.printed() == report.calibration(found)
  }

  refuse_to_overwrite(scan_path, out)
  refuse_to_overwrite(target_path, out)
  print = picture.open_ppm(target_path) catch picture.BadPpm(e) {
    fail unusable(target_path, e.message)
  }

  arrangement = find_arrangement(scan_path, print) catch scan_file.Invalid(e) {
    fail unusable(scan_path, "{e}")
  }

  stopping.cleanly(() => io.save(out, arrangement.to_profile()))
  print_report(report.calibration(arrangement), out)
  exit_clean
}

fn find_arrangement(scan_path: Path, print: picture.Rows) -> Arrangement {
  scan = scan_file.open(scan_path)
  if scan.layout.width() != print.width {
    fail unusable(
      scan_path,
      "it's {scan.layout.width()} pixels wide, but the target is {print.width}",
    )
  }

  scan.unless_changed(() => calibrator.calibrate(scan, print))
}

fn assemble(scan_path: Path, profile: Path, out: Path, max_gap: u32) -> u8 {
  // It saves only to `out`, and only once it's known that that isn't an input.
  claim never uses files except [files.read, picture_file.save]
  claim before picture_file.save(_, _, path, _) {
    path == out and are_apart(scan_path, out) and are_apart(profile, out)
  }

  // What was found is printed whole, and decides the exit code.
  claim if succeeds {
    last picture_file.save(_, arrangement, _, _) returned found
      and io.printed() == found.text(arrangement)
      and result == if found.is_clean() { 0 } else { 1 }
  }

  refuse_to_overwrite(scan_path, out)
  refuse_to_overwrite(profile, out)
  arrangement = read_profile(profile)
  found = picture_file.save(
    open_scan(scan_path, arrangement),
    arrangement,
    out,
    max_gap,
  ) catch scan_file.Invalid(e) {
    fail unusable_scan(scan_path, e)
  }

  print_report(found.text(arrangement), out)
  if found.is_clean() { exit_clean } else { exit_flawed_scan }
}

fn cut_frames(scan_path: Path, profile: Path, out: Path, request: frame_folder.Request) -> u8 {
  claim never uses files except [files.read, frame_folder.save]
  claim before frame_folder.save(_, _, path, asked) { path == out and asked == request }

  // The report is printed whole, and the scan decides the exit code, whichever frames were saved.
  claim if succeeds {
    last frame_folder.save(_, arrangement, _, _) returned found
      and io.printed() == found.text(arrangement)
      and result == if found.assembly.is_clean() { 0 } else { 1 }
  }

  arrangement = read_profile(profile)
  found = frame_folder.save(
    open_scan(scan_path, arrangement),
    arrangement,
    out,
    request,
  ) catch scan_file.Invalid(e) {
    fail unusable_scan(scan_path, e)
  }

  print_report(found.text(arrangement), out)
  if found.assembly.is_clean() { exit_clean } else { exit_flawed_scan }
}

fn read_profile(profile: Path) -> Arrangement {
  Arrangement.from_profile(io.read(profile)) catch json.Error(e) {
    fail unusable(profile, "it isn't a valid profile: {e}")
  }
}

fn open_scan(path: Path, arrangement: Arrangement) -> scan_file.Scan {
  scan = scan_file.open(path)
  if scan.layout != arrangement.layout() {
    fail unusable(path, "it has {scan.layout}, but the profile is for {arrangement.layout()}")
  }

  scan
}

fn unusable_scan(path: Path, reason: scan_file.Invalid) -> Unusable {
  hint = if reason is :long_gap(_, _) {
    ". If that many lines were lost, raise --max-gap"
  } else {
    ""
  }

  unusable(path, "{reason}{hint}")
}

fn run(command: Command) -> u8 {
  match command {
    :target(options) => {
      layout = Layout { zones: Int(options.outputs) / 3, zone_width: options.zone_width }
      draw_target(layout, options.out.path())
    }
    :calibrate(scan, options) => calibrate(scan.path(), options.target.path(), options.out.path())
    :assemble(scan, options) =>
      assemble(scan.path(), options.profile.path(), options.out.path(), options.max_gap)
    :frames(scan, options) => {
      FramesOptions { height, overlap, max_gap, .. } = options
      choice = Choice { rows: options.rows?.span, only_flawed: options.flawed }
      request = frame_folder.Request { height, overlap, choice, max_gap }
      cut_frames(scan.path(), options.profile.path(), options.out.path(), request)
    }
  }
}

fn complain(exit_code: u8, message: Str) -> u8 {
  io.report(exit_code, "zipscan: {system.unquoted_line(message)}")
}

fn main() -> u8 {
  // Whatever else goes wrong, a flawed scan never exits with 0.
  claim every picture_file.save(_, _, _, _) returned found { found.is_clean() or result != 0 }
  claim every assemble(_, _, _, _) returned code { result == code }
  claim every frame_folder.save(_, _, _, _) returned found {
    found.assembly.is_clean() or result != 0
  }

  claim every cut_frames(_, _, _, _) returned code { result == code }

  // Nor does a command that failed or was refused.
  claim if run failed _ { result >= 2 }

  command = cli.read<Command>("zipscan") catch e { return cli.report(e) }
  run(command) catch failure {
    match failure {
      Unusable(e) => complain(exit_failed, e.message)
      calibration.Refusal(e) => complain(exit_refused, "calibration refused: {e}")
      choosing.RowsPastEnd(e) =>
        complain(exit_failed, "--rows begins past the picture's last row, which is {e.last_row}")
      frame_folder.InProgress(e) => complain(
        exit_failed,
        "{e.path}: another run's unfinished folder of that name already exists",
      )
      io.Error { reason: :canceled, .. } => exit_failed  // Its signal then ends the command.
      io.Error(e) => complain(exit_failed, e.unquoted())
    }
  }
}
