import ./png_rig
import ./rig

fn check_round_trip(width: Int, height: Int) {
  rows = List.filled_by(height, y => List.filled_by(4 * width, x => rig.noise_tape(y, x, :red)))
  var file = List<u8>()
  var encoder = Encoder.begin(width, height, bytes => file.extend(bytes))
  for row in rows { encoder.add_row(row, bytes => file.extend(bytes)) }
  encoder.finish(bytes => file.extend(bytes))
  expect png_rig.decode(file) == png_rig.Decoded { width, rows }
  expect file.size == file_size(width, height)
}

test "a picture reads back" (width: u8, height: u8) {
  check_round_trip(1 + width % 20, 1 + height % 20)
}

test "a row may be longer than a block" { check_round_trip(each(16_383, 16_384, 40_000), 3) }

// 771 rows of 21 pixels fill a block exactly.
test "a picture may end with a full block" { check_round_trip(21, each(770, 771, 772)) }
