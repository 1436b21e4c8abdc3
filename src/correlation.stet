// The sums that scores are made from. They're exact, so their order doesn't matter.
import cpu/simd512
import ./calibration { Score }
import ./strips { Sum }

pub data Sums { count: Size, values: Int, squares: Int }

// The variance, times the square of the count. It's exact, so it's 0 just when all values are
// equal.
pub fn Sums.scatter(self) -> i128 {
  i128(@count) * i128(@squares) - i128(@values) * i128(@values)
}

// Samples that never vary fit nothing.
pub fn score(a: Sums, b: Sums, products: Int) -> Score {
  if a.scatter() == 0 or b.scatter() == 0 { return 0 }
  shared = i128(a.count) * i128(products) - i128(a.values) * i128(b.values)
  to_score(F64(shared) / (F64(a.scatter()) * F64(b.scatter())).sqrt())
}

pub fn to_score(ratio: F64) -> Score {
  (10_000.0 * ratio).round().to_int(-10_000, 10_000) else panic("a correlation is from -1 to 1")
}

pub fn total(sums: [Sum]) -> Int { sums.sum(sum => Int(sum)) }

pub simd fn dot(seen: [Sum], expected: [u8]) -> Int {
  require seen.size == expected.size

  var sum = 0
  for i in 0..seen.size { sum += Int(seen[i]) * expected[i] }
  sum
}

pub const starts_at_once = 4

// In a step, each lane of a vector takes a pair of products. A block's pairs fit in a u32.
const lanes = 16
const step = 2 * lanes
const max_pair = 2 * 32_767 * 255
const block = 256 * step

type Pair = u32 where it <= max_pair

// Multiplies both `a` and `b` with `seen`, from four starts that are `stride` apart. Doing eight at
// once saves loads.
pub simd fn dots(seen: [Sum], stride: u16, a: [u8], b: [u8]) -> [[Int; 2]; starts_at_once] {
  require b.size == a.size, seen.size >= a.size + (starts_at_once - 1) * Int(stride)

  simd512.enable()
  whole = a.size - a.size % step
  var totals = [[0; 2]; starts_at_once]
  for first in 0..whole by block {
    size = min(whole - first, block)
    sums = block_dots(seen[first..], stride, a[first..][..size], b[first..][..size])
    for i in 0..2 * starts_at_once {
      var sum = 0
      for k in 0..lanes { sum += sums[i * lanes + k] }
      totals[i / 2][i % 2] += sum
    }
  }

  if whole == a.size { return totals }
  for i in 0..starts_at_once {
    rest = seen[i * stride..][whole..a.size]
    totals[i][0] += dot(rest, a[whole..])
    totals[i][1] += dot(rest, b[whole..])
  }

  totals
}

const all_lanes = 2 * starts_at_once * lanes

inline fn block_dots(seen: [Sum], stride: u16, a: [u8], b: [u8]) -> [u32; all_lanes] {
  require a.size <= block, b.size == a.size
  require seen.size >= a.size + (starts_at_once - 1) * Int(stride)

  var sums = [u32(0); all_lanes]
  for done in 0..a.size / step {
    at = done * step
    var pairs = [Pair(0); all_lanes]
    for i in 0..starts_at_once {
      part = seen[at + i * stride..][..step]
      for k in 0..lanes { pairs[2 * i * lanes + k] = pair(part, a[at..][..step], k) }
      for k in 0..lanes {
        pairs[(2 * i + 1) * lanes + k] = pair(part, b[at..][..step], k)
      }
    }

    for k in 0..all_lanes { sums[k] += pairs[k] }
  }

  sums
}

inline fn pair(seen: [Sum], expected: [u8], lane: Int) -> Pair {
  Pair(i32(seen[2 * lane]) * expected[2 * lane] + i32(seen[2 * lane + 1]) * expected[2 * lane + 1])
}
