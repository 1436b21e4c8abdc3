// Cuts frames until one reaches the last row.
fn plain_frames(picture_rows: Int, height: Int, overlap: Int) -> List<Span> {
  var frames = List<Span>()
  while frames.last()?.end != picture_rows {
    start = frames.size * (height - overlap)
    frames.push(Span { start, end: min(start + height, picture_rows) })
  }

  frames
}

test "every small picture is cut as the plain version cuts it" {
  (picture_rows, height) = (each(1..12), each(1..7))
  for overlap in 0..height {
    framing = Framing { picture_rows, height, overlap }
    frames = plain_frames(picture_rows, height, overlap)
    expect List.filled_by(framing.count(), frame => framing.rows(frame)) == frames
    for first in -1..picture_rows + 2 {
      for last in first..first + 3 {
        found = framing.frames_with(Span.inclusive(first, last))
        expect found.end <= frames.size
        for frame, rows in frames {
          expect found.has(frame) == (rows.start <= last and first < rows.end)
        }
      }
    }
  }
}

test "the tallest frames of the tallest picture" {
  framing = Framing { picture_rows: (1 << 32) + 65_535, height: 1_000_000, overlap: 999_999 }
  expect framing.count() == 4_294_032_832
  expect framing.rows(4_294_032_831) == Span.inclusive(4_294_032_831, 4_295_032_830)
}
