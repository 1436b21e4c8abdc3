fn as_sums(samples: [u8]) -> List<Sum> { samples.map(sample => Sum(sample)) }

fn sums_of(samples: [u8]) -> Sums {
  Sums {
    count: samples.size,
    values: total(as_sums(samples)),
    squares: dot(as_sums(samples), samples),
  }
}

fn score_of(a: [u8], b: [u8]) -> Score { score(sums_of(a), sums_of(b), dot(as_sums(a), b)) }

test "correlations, worked by hand" {
  expect score_of([1, 2, 3], [10, 30, 50]) == 10_000
  expect score_of([1, 2, 3], [9, 8, 7]) == -10_000
  expect score_of([1, 2, 3], [1, 3, 2]) == 5000
  expect score_of([4, 4, 4], [1, 3, 2]) == 0
}

test "the largest products don't overflow a block" {
  bright = List.filled(2 * block + 5, u8(255))
  seen = List.filled(bright.size, Sum(32_767))
  expect dot(seen, bright) == bright.size * 32_767 * 255
}
