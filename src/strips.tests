import random
import system { FakeDisk }
import ./rig
import ./target

with Fs, Disk, FileInfo, FileControl = FakeDisk.new()

test "the standard target's strips are its cells" {
  expect of(target.standard(Layout { zones: 2, zone_width: 40 }).rows(), 40)
    == List.filled(8, u8(5))
}

test "a change in any zone, row or color is an edge in both directions" {
  (row, changed) = (each(0..3), each(camera.Color.all))
  print = rig.picture_of(20, 3, (y, x, color) => u8(Int(y == row and color == changed and x >= 13)))
  expect of(print.rows(), 10) == [3, 4, 3]
}

test "a strip is never too wide for its sum" {
  expect of(rig.picture_of(300, 2, (y, _, _) => u8(y)).rows(), 300) == [128, 128, 44]
}

fn expect_plain_sums(zones: Int, widths: [u8], sample: fn() -> u8) {
  layout = Layout { zones, zone_width: widths.sum(width => Int(width)) }
  outputs = layout.outputs()
  var adder = Adder.new(layout, widths, 7)
  for line in 7..9 {
    samples = List.filled_by(layout.samples_per_line(), _ => sample())
    adder.add(samples)
    moments = adder.summary.moments_on(line)
    for output in 0..outputs {
      sent = List.filled_by(layout.zone_width, clock => Int(samples[clock * outputs + output]))
      expect moments[output].values == F64(sent.sum())
      expect moments[output].squares == F64(sent.sum(x => x * x))
      var clock = 0, smooth = 0.0
      for strip, width in widths {
        sum = sent[clock..clock + width].sum()
        expect adder.summary.sums.chunk(line - 7, widths.size * outputs)[strip * outputs + output]
          == sum
        smooth += F64(sum * sum) / F64(width)
        clock += width
      }

      expect 0.999 < moments[output].smooth_squares - smooth < 2.001
    }
  }
}

test "a line's sums are those of a plain version" (zones: u8, widths: (u8, u8, u8), seed: Int) {
  var rng = random.new(seed)
  strips = [widths.0, widths.1, widths.2].map(width => u8(1 + width % 128))
  expect_plain_sums(1 + zones % 18, strips, () => u8(rng.below(256)))
}

test "the widest and brightest line doesn't overflow" {
  expect_plain_sums(1, List.filled(511, u8(128)) + [127], () => 255)
}

test "a fine target's strips are single clocks" (zones: u8, seed: u8) {
  var rng = random.new(seed)
  expect_plain_sums(1 + zones % 6, List.filled(1 + Int(seed), u8(1)), () => u8(rng.below(256)))
}
