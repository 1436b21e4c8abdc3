// An output that clips both its darks and its lights has sharp edges wherever the target begins, so
// its scan looks like a perfect one that began on a line. Only its values give it away. A target's
// own black and white can't be told from clipping, so they count too.
import ./calibration { Fit, Refusal }

// Noise or a few extreme cells can clip some samples, without hiding where the edges are.
const samples_per_clipped_one = 8

// How many of an output's samples of the target are 0, and how many are 255. It `may_clip` if a
// line of the target has two such samples, or the line before or after it has an eighth.
pub data Extremes { black: Size = 0, white: Size = 0, may_clip: Bool = false }

// Adds a line's samples to the counts of each output that was on or beside the target then.
// `starts` has the line on which each saw its first row.
pub fn count(edit counts: [Extremes], line: Size, samples: [u8], starts: [Size], height: Size) {
  if samples.find(0) is none and samples.find(255) is none { return }
  for output, edit seen in counts {
    row = line - starts[output]
    if not (-1 <= row <= height) { continue }
    var black: Size = 0, white: Size = 0
    for i in output..samples.size by counts.size {
      black += Int(samples[i] == 0)
      white += Int(samples[i] == 255)
    }

    if 0 <= row < height {
      seen.black += black
      seen.white += white
      if black + white >= 2 { seen.may_clip = true }
    } else if (black + white) * samples_per_clipped_one >= samples.size / counts.size {
      seen.may_clip = true
    }
  }
}

// Refuses if any output clips both ways. Each saw this many `samples` of the target.
pub fn check(counts: [Extremes], winners: [Fit], samples: Size) {
  claim fails == any seen in counts { 8 * seen.black >= samples and 8 * seen.white >= samples }

  for output, seen in counts {
    if min(seen.black, seen.white) * samples_per_clipped_one >= samples {
      fail Refusal.distorted(winners[output].route.color)
    }
  }
}
