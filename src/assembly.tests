import ./rig { SmallDelay }

data Assembled { rows: List<List<u8>>, incomplete: List<IncompleteRows> }

fn assemble(camera: Arrangement, lines: [Int]) -> Assembled {
  height = picture_height(lines[lines.size - 1] + 1, camera.delays)
  var assembler = Assembler.new(camera, 0, height), rows = List<List<u8>>()
  for line in lines {
    assembler.add(
      u32(line),
      rig.read_line(camera, line, rig.noise_tape),
      row => rows.push(copy row),
    )
  }

  incomplete = assembler.finish(row => rows.push(copy row))
  Assembled { rows, incomplete }
}

// The plain version knows nothing of outputs. It copies from the tape whatever was seen of it.
fn expect_true_picture(camera: Arrangement, lines: [Int]) {
  delays = [Int(camera.delays.red), Int(camera.delays.green), Int(camera.delays.blue)]
  top = 0 - delays.sorted()[2]
  bottom = lines[lines.size - 1] - delays.sorted()[0]
  assembled = assemble(camera, lines)
  expect assembled.rows.size == bottom - top + 1

  for row, pixels in assembled.rows {
    seen = delays.map(delay => lines.has(top + row + delay))
    is_complete = seen.all(was_seen => was_seen)
    var expected = List<u8>()
    for column in 0..camera.outputs.size / 3 * camera.zone_width {
      for i, color in Color.all {
        expected.push(if seen[i] { rig.noise_tape(top + row, column, color) } else { 0 })
      }

      expected.push(if is_complete { 255 } else { 0 })
    }

    expect pixels == expected
    listed = assembled.incomplete
      .filter(run => run.rows.start <= row < run.rows.end)
      .map(run => run.missing)
    missing = Missing { red: not seen[0], green: not seen[1], blue: not seen[2] }
    expect if is_complete { listed.is_empty() } else { listed == [missing] }
  }
}

type Lost = Int where 0 <= it <= 15

test "the picture is the tape, whatever the camera and whichever lines are lost" (
  delays: (SmallDelay, SmallDelay, SmallDelay),
  gaps: List<Lost?>,
  seed: u16,
) {
  var lines: List<Int> = [0]
  for lost in gaps.first_items(24) { lines.push(lines[lines.size - 1] + 1 + (lost else 0)) }
  (red, green, blue) = delays
  expect_true_picture(rig.any_camera(1 + seed % 3, 3, Delays { red, green, blue }, seed), lines)
}

test "every way of losing lines from a short scan" {
  delays = each(Delays { red: 0, green: 1, blue: 2 }, Delays { red: 4, green: 1, blue: 1 })
  for arrived in 0..128 {
    lines = List.filled_by(8, i => i).filter(i => i == 0 or (arrived >> (i - 1)) % 2 == 1)
    expect_true_picture(rig.any_camera(1, 2, delays, 1), lines)
  }
}

test "zones wide enough for the vector code" {
  camera = rig.any_camera(6, 70, Delays { red: 4, green: 2, blue: 0 }, 7)
  expect_true_picture(camera, [0, 1, 2, 3, 4, 5, 7, 8])
}

test "lost lines spoil one run of rows for each color" {
  camera = rig.any_camera(1, 1, Delays { red: 0, green: 3, blue: 6 }, 1)
  runs = assemble(camera, List.filled_by(30, i => i).filter(i => i != 10 and i != 11)).incomplete
  expect runs.map(run => (run.rows.start, run.rows.last()))
    == [(0, 2), (3, 5), (10, 11), (13, 14), (16, 17), (30, 32), (33, 35)]
  expect runs[2].missing == Missing { red: false, green: false, blue: true }
}
