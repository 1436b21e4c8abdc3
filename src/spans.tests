test "a set of runs has the numbers that were added, and no others" (steps: List<(u8, u8)>) {
  var set = Spans.new(), plain = Set<Int>(), start = 0
  for (step, size) in steps.first_items(12) {
    start += step % 6
    set.add(Span { start, end: start + size % 5 })
    for number in start..start + size % 5 { plain.add(number) }
  }

  for first in -2..start + 6 {
    expect set.has(first) == plain.has(first)
    for end in first - 1..first + 6 {
      expect set.meets(Span { start: first, end }) == plain.any(number => first <= number < end)
    }
  }
}

test "runs that touch are kept as one" {
  var set = Spans.new()
  for number in 0..1000 { set.add(Span.one(number)) }
  expect set.runs == [Span { start: 0, end: 1000 }]
}
