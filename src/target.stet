// The standard calibration target. Each color of each cell is light or dark at random, so no zone
// looks like another, like its own mirror image, or like itself farther along the tape.
import random
import ./camera { Layout }
import ./picture { Picture }

// Wide cells let the printed target sit a little to one side.
const cells_across_a_zone = 8
const cell_height = 2
const rows_of_cells = 32

// These leave room for an output's gain and noise, without clipping.
const dark: u8 = 32
const light: u8 = 224

pub fn standard(layout: Layout) -> Picture {
  width = layout.width()
  cell_width = max(1, layout.zone_width / cells_across_a_zone)
  var rng = random.new(1), pixels = List<u8>()
  for _ in 0..rows_of_cells {
    var row = List<u8>()
    for left in 0..width by cell_width {
      pixel = List.filled_by(3, _ => if rng.below(2) == 0 { dark } else { light })
      for _ in left..min(left + cell_width, width) { row.extend(pixel) }
    }

    for _ in 0..cell_height { pixels.extend(row) }
  }

  Picture { width, height: rows_of_cells * cell_height, pixels }
}
