import ./camera { Delays }
import ./rig
import ./strips { Adder }

test "of slightly noisy tape, only the starts that overlap the target are kept" {
  wiring = rig.any_camera(1, 256, Delays { red: 0, green: 0, blue: 0 }, 1)
  print = rig.picture_of(256, 8, (y, x, color) => rig.noise_tape(y, x / 64, color))
  pattern = Pattern.of(print.rows(), wiring.layout())
  var survey = Survey.new(:near_starts, wiring.layout(), 50, pattern)
  for line in 0..50 {
    var adder = Adder.new(wiring.layout(), pattern.strip_widths, line)
    adder.add(rig.read_line(wiring, line, (y, x, color) => {
      rig.tape_with(print, y - 20, x, color) / 2 + rig.noise_tape(y, x, color) / 32
    }))

    survey.add(adder.summary)
  }

  kept = survey.take_stretches().map(one => (one.first, one.end, one.lines.first, one.lines.end))
  expect kept == [(13, 28, 11, 37)]
}
