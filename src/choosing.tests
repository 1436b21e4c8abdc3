import io
import system { FakeDisk }
import ./camera { Delays }
import ./framing { Framing }
import ./plain_frames { Tape, Trouble }
import ./rig { SmallDelay }
import ./scan_file

test "the frames that are chosen, and their report, are the plain version's" (
  delays: (SmallDelay, SmallDelay, SmallDelay),
  troubles: List<Trouble>,
  sizes: (u8, u8),
  asked: (u8, u8)?,
  only_flawed: Bool,
) with Fs, Disk, FileInfo, FileControl = FakeDisk.new() {
  (red, green, blue) = delays
  camera = rig.any_camera(1, 2, Delays { red, green, blue }, 1)
  tape = Tape.of(camera, 100, troubles.first_items(4))
  height = 1 + Int(sizes.0) % 12
  framing = Framing {
    picture_rows: 100 + camera.delays.spread(),
    height,
    overlap: sizes.1 % height,
  }

  rows = asked.map(((first, more)) => Span.inclusive(first % 110, Int(first % 110) + more))
  io.save("tape.scan", tape.scan())
  scan = scan_file.open("tape.scan")
  found = inspection.Inspector { scan, arrangement: camera, framing, max_gap: 100 }.inspect(
    scan.parts(30)
  )
  choice = Choice { rows, only_flawed }
  if rows is some(range) and range.start >= framing.picture_rows {
    expect choice.frames(found) fails RowsPastEnd { .. }
    return
  }

  all = tape.frames(height, framing.overlap)
  chosen = all
    .filter(frame => frame.is_flawed() or not only_flawed)
    .filter(
      frame => rows.map(range => frame.first < range.end and range.start <= frame.last) else true
    )
  expect choice.frames(found).text(camera)
    == found.report.text(camera) + plain_frames.report(chosen, all.size)
}
