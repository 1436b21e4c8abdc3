import ./png_rig
import ./rig

fn check_round_trip(width: Int, band_heights: [Int]) {
  rows = List.filled_by(band_heights.sum(), y => {
    List.filled_by(4 * width, x => rig.noise_tape(y, x, :red))
  })

  var file = head(width, rows.size), sums = Sums {}, first = 0
  for height in band_heights {
    var encoder = Encoder.new(height, 4 * width)
    for row in rows[first..first + height] { encoder.add_row(row) }
    band = encoder.finish()
    file.extend(band.bytes)
    sums.append(band.sums)
    first += height
  }

  expect png_rig.decode(file + tail(sums)) == png_rig.Decoded { width, rows }
}

test "a picture reads back, however it's cut into bands" (width: u8, heights: List<u8>) {
  check_round_trip(1 + width % 20, heights.first_items(6).map(height => Int(height % 5)) + [1])
}

test "a row may be longer than a block" { check_round_trip(each(16_383, 16_384, 40_000), [2, 1]) }

// 771 rows of 21 pixels fill a block exactly.
test "a band may end with a full block" { check_round_trip(21, [each(770, 771, 772), 1]) }
