// The sums that scores are made from. They're exact, so their order doesn't matter.
import cpu/simd512
import ./calibration { Score }
import ./strips { Sum }

pub data Sums { count: Size, values: Int, squares: Int }

// The variance, times the square of the count. It's exact, so it's 0 just when all values are
// equal.
pub fn Sums.scatter(self) -> i128 {
  i128(@count) * i128(@squares) - i128(@values) * i128(@values)
}

// Samples that never vary fit nothing.
pub fn score(a: Sums, b: Sums, products: Int) -> Score {
  if a.scatter() == 0 or b.scatter() == 0 { return 0 }
  shared = i128(a.count) * i128(products) - i128(a.values) * i128(b.values)
  to_score(F64(shared) / (F64(a.scatter()) * F64(b.scatter())).sqrt())
}

pub fn to_score(ratio: F64) -> Score {
  (10_000.0 * ratio).round().to_int(-10_000, 10_000) else panic("a correlation is from -1 to 1")
}

pub fn total(sums: [Sum]) -> Int { sums.sum(sum => Int(sum)) }

// This many products fit in a u32, which keeps the vectors' lanes narrow.
const max_products = 512

// Each lane takes two products in a step.
const lanes = 16
const step = 2 * lanes
const block = lanes * max_products

pub fn dot(seen: [Sum], expected: [u8]) -> Int {
  require seen.size == expected.size

  dots<1, 1>(seen, 0, [expected])[0][0]
}

// Multiplies each of `expected` with `seen` from n starts, which are `stride` apart. Doing several
// at once saves loads.
pub simd fn dots<m, n>(seen: [Sum], stride: u16, expected: [[u8]; m]) -> [[Int; n]; m] {
  simd512.enable()
  size = expected[0].size
  whole = size - size % step
  var totals = [[0; n]; m]
  for first in 0..whole by block {
    var sums = [[[u32(0); lanes]; n]; m]
    for done in 0..min(whole - first, block) / step {
      invariant every j in 0..m {
        every i in 0..n {
          every k in 0..lanes { sums[j][i][k] <= done * max_pair }
        }
      }

      at = first + done * step
      for j in 0..m {
        for i in 0..n {
          sums[j][i] = plus_products(
            sums[j][i],
            u8(done),
            seen[at + i * stride..][..step],
            expected[j][at..][..step],
          )
        }
      }
    }

    for j in 0..m {
      for i in 0..n {
        var sum = 0
        for k in 0..lanes { sum += sums[j][i][k] }
        totals[j][i] += sum
      }
    }
  }

  for at in whole..size {
    for j in 0..m {
      for i in 0..n { totals[j][i] += Int(seen[at + i * stride]) * expected[j][at] }
    }
  }

  totals
}

const max_pair = 2 * 32_767 * 255

inline fn plus_products(sums: [u32; lanes], done: u8, a: [Sum], b: [u8]) -> [u32; lanes] {
  require a.size == step, b.size == step
  proved require every k in 0..lanes { sums[k] <= Int(done) * max_pair }
  claim every k in 0..lanes { result[k] <= (Int(done) + 1) * max_pair }

  var more = [u32(0); lanes]
  for k in 0..lanes {
    invariant every j in 0..lanes { more[j] <= (Int(done) + 1) * max_pair }

    more[k] = sums[k] + u32(i32(a[2 * k]) * b[2 * k] + i32(a[2 * k + 1]) * b[2 * k + 1])
  }

  more
}
