import io
import system { FakeDisk }
import ./calibration { Refusal }
import ./calibrator { Portions, calibrate }
import ./picture
import ./rig { small_camera }
import ./scan_file

with Fs, Disk, FileInfo, FileControl = FakeDisk.new()

test "a second pass of the target is refused, whichever batches the two are in" {
  print = rig.picture_of(32, 4, rig.noise_tape)
  second = each(12, 13, 14, 15, 40)
  io.save("scan", rig.scan(small_camera(32), rig.lines(0, 50), (y, x, color) => {
    rig.tape_with(print, if y < second { y - 2 } else { y - second }, x, color)
  }))

  for (lines, sums_per_batch) in [(1, 1), (4, 1), (4, 1000), (9, 1000)] {
    portions = Portions { samples_per_part: lines * 96, sums_per_batch }
    expect calibrate(scan_file.open("scan"), print.rows(), portions) fails Refusal.ambiguous(
      0,
      _,
      _,
    )
  }
}

// Each output's fits of 25% or more, on lines and between them.
fn near_fits(print: picture.Picture, keep: Keep) -> List<List<Fit>> {
  scan = scan_file.open("scan")
  rows = print.rows()
  source = TargetScan.new(scan, rows, 7 * scan.layout.samples_per_line())
  search = Search { source, sums_per_batch: 200 }
  search.sweep(keep, [0, 1, 2]).fits.map(fits => {
    (
      fits.on_lines.filter(fit => fit.score >= 2500) + fits.between.map(found => found.fit)
    ).sorted_by(fit => (fit.start, Int(fit.route.color), Int(fit.route.direction)))
  })
}

// A target of two cells to a row.
fn wide_cells(height: Int) -> picture.Picture {
  rig.picture_of(32, height, (y, x, color) => rig.noise_tape(y, x / 16, color))
}

// A faint print on a fine weave. The weave cancels out across each cell, so the print's score is
// just what the survey takes to be the most that it could be.
fn faint(sample: u8, contrast: Int, column: Int) -> u8 {
  u8(128 + (Int(sample) - 128) * contrast / 256 + if column % 2 == 0 { 30 } else { -30 })
}

test "the survey skips no start that scores 25%, however narrowly" {
  print = wide_cells(8)
  var best_scores = List<Int>()
  for contrast in 15..120 {
    io.save("scan", rig.scan(small_camera(32), rig.lines(-3, 14), (y, x, color) => {
      faint(rig.tape_with(print, y, x, color), contrast, x)
    }))

    near = near_fits(print, :all_starts)
    expect near_fits(print, :near_starts) == near
    best_scores.push(near.flatten().map(fit => Int(fit.score)).max() else 0)
  }

  // The contrasts run from too faint to be near, to strong enough to win.
  expect best_scores[0] == 0 and best_scores.any(score => 2500 <= score < 2600)
  expect best_scores.any(score => score >= 7000)
}

test "a faint second pass is a rival, though it couldn't win by itself" {
  print = wide_cells(8)
  io.save("scan", rig.scan(small_camera(32), rig.lines(-3, 40), (y, x, color) => {
    if y < 25 {
      faint(rig.tape_with(print, y, x, color), 96, x)
    } else {
      faint(rig.tape_with(print, y - 25, x, color), 92, x)
    }
  }))

  refusal = ("{calibrate(scan_file.open("scan"), print.rows())}") catch e { "{e}" }
  expect refusal.ends_with(
    "line 3 (70.1%) and red zone 0 backward from line 28 (68.6%) equally well"
  )
}
