// Adler-32, the checksum of a PNG's rows. Pieces can be summed apart, and then joined.

const modulus = 65_521

type Residue = Int where 0 <= it < modulus

// In `weighted`, the last byte counts once, the one before it twice, and so on.
pub data Residues { size: Residue = 0, total: Residue = 0, weighted: Residue = 0 }

pub fn Residues.checksum(self) -> u32 {
  (u32((@weighted + @size) % modulus) << 16) | u32((@total + 1) % modulus)
}

pub fn Residues.append(edit self, later: Residues) {
  @weighted = (@weighted + @total * later.size + later.weighted) % modulus
  @total = (@total + later.total) % modulus
  @size = (@size + later.size) % modulus
}

const lanes = 32

pub simd fn Residues.of(bytes: [u8]) -> Residues {
  require bytes.size <= 65_535  // So no lane reaches 2^30, and nothing wraps.

  // Each lane of `earlier` adds up what that lane's total was before each vector.
  var totals = [u32(0); lanes], earlier = [u32(0); lanes], at: Size = 0
  while at + lanes <= bytes.size {
    for lane in 0..lanes { earlier[lane] +%= totals[lane] }
    for lane in 0..lanes { totals[lane] +%= u32(bytes[at + lane]) }
    at += lanes
  }

  var total = 0, weighted = 0
  for lane in 0..lanes {
    total += totals[lane]
    weighted += total + lanes * Int(earlier[lane])
  }

  for byte in bytes[at..] {
    total += byte
    weighted += total
  }

  Residues { size: bytes.size % modulus, total: total % modulus, weighted: weighted % modulus }
}
