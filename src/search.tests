import io
import system { FakeDisk }
import ./camera { Delays }
import ./rig

with Fs, Disk, FileInfo, FileControl = FakeDisk.new()

fn small_camera() -> Arrangement {
  rig.any_camera(1, 32, Delays { red: 0, green: 1, blue: 2 }, 1)
}

test "a second pass of the target is refused, whichever batches the two are in" {
  print = rig.picture_of(32, 4, rig.noise_tape)
  second = each(12, 13, 14, 15, 40)
  io.save("scan", rig.scan(small_camera(), rig.lines(0, 50), (y, x, color) => {
    rig.tape_with(print, if y < second { y - 2 } else { y - second }, x, color)
  }))

  portions = Portions { samples_per_part: each(1, 4, 9) * 96, sums_per_batch: each(1, 1000) }
  expect winners(scan_file.open("scan"), print.rows(), portions) fails Refusal.ambiguous(0, _, _)
}
