// Runs of consecutive lines, rows, columns or frames.

// The numbers from `start` up to `end`, which isn't among them. It's empty unless `start` is the
// lower.
pub data Span { start: Int, end: Int }

pub fn Span.inclusive(first: Int, last: Int) -> Span { Span { start: first, end: last + 1 } }
pub fn Span.one(number: Int) -> Span { Span.inclusive(number, number) }

pub fn Span.last(self) -> Int { @end - 1 }
pub fn Span.size(self) -> Int { max(@end - @start, 0) }
pub fn Span.is_empty(self) -> Bool { @end <= @start }
pub fn Span.has(self, number: Int) -> Bool { @start <= number < @end }

pub fn Span.shifted(self, distance: Int) -> Span {
  Span { start: @start + distance, end: @end + distance }
}

pub fn Span.intersection(self, other: Span) -> Span {
  Span { start: max(@start, other.start), end: min(@end, other.end) }
}

// A set of numbers that's filled in rising order. A run takes the same room however long it is.
pub type Spans { pub readonly runs: List<Span> }
  claim every run in @runs { run.start < run.end }
  claim every j in 0..@runs.size {
    every i in 0..j { @runs[i].end < @runs[j].start }
  }

pub fn Spans.new() -> Spans { Spans { runs: [] } }

pub spec fn Spans.holds(self, number: Int) -> Bool {
  any run in @runs { run.start <= number < run.end }
}

pub fn Spans.add(edit self, span: Span) {
  claim every number: Int {
    @holds(number) == ((old self).holds(number) or span.start <= number < span.end)
  }

  if span.is_empty() { return }
  if @runs.last() is some(run) and span.start <= run.end {
    if span.start < run.start { panic("spans are added in rising order") }
    @runs[@runs.size - 1].end = max(run.end, span.end)
  } else {
    @runs.push(span)
  }
}

pub fn Spans.append(edit self, later: Spans) {
  claim every number: Int {
    @holds(number) == ((old self).holds(number) or later.holds(number))
  }

  for run in later.runs { @add(run) }
}

// The runs that have any of a span's numbers.
fn Spans.meeting(self, span: Span) -> [Span] {
  if span.is_empty() { return [] }
  rest = @runs[@runs.partition_point(run => run.end <= span.start)..]
  rest[..rest.partition_point(run => run.start < span.end)]
}

pub fn Spans.meets(self, span: Span) -> Bool {
  claim result == any number in span.start..span.end { @holds(number) }

  found = @meeting(span)
  prove if found.first() is some(run) { @holds(max(run.start, span.start)) }
  not found.is_empty()
}

// Whether some number in the span is in both sets.
pub fn Spans.shares_any(self, other: Spans, span: Span) -> Bool {
  claim result == any number in span.start..span.end { @holds(number) and other.holds(number) }

  @meeting(span).any(run => other.meets(run.intersection(span)))
}

pub fn Spans.has(self, number: Int) -> Bool {
  claim result == @holds(number)

  @meets(Span.one(number))
}
