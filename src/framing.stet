// Where a picture is cut into frames.
import ./spans { Span }

pub type Height = Int where 1 <= it <= 1_000_000
pub type Overlap = Int where 0 <= it < 1_000_000

pub data Framing { picture_rows: Size, height: Height, overlap: Overlap }
  where picture_rows > 0, overlap < height

fn Framing.step(self) -> Int { @height - @overlap }

// Whether a frame has a row of the picture.
pub spec fn Framing.shows(self, frame: Int, row: Int) -> Bool {
  first = frame * (@height - @overlap)
  0 <= frame < @count() and first <= row < first + @height and row < @picture_rows
}

pub fn Framing.count(self) -> Size {
  // The last frame is the first that reaches the picture's last row.
  claim result > 0 and (result - 1) * (@height - @overlap) + @height >= @picture_rows
  claim every frame in 0..result - 1 { frame * (@height - @overlap) + @height < @picture_rows }

  @first_reaching(@picture_rows - 1) + 1
}

fn Framing.first_reaching(self, row: Size) -> Size {
  if row < @height { 0 } else { (row - @height) / @step() + 1 }
}

pub fn Framing.rows(self, frame: Size) -> Span {
  require frame < @count()
  claim 0 <= result.start < result.end <= @picture_rows
  claim every row: Int { (result.start <= row < result.end) == @shows(frame, row) }

  start = frame * @step()
  Span { start, end: min(start + @height, @picture_rows) }
}

// The frames that have any of these rows.
pub fn Framing.frames_with(self, rows: Span) -> Span {
  claim 0 <= result.start and result.end <= @count()
  claim every frame: Int {
    (result.start <= frame < result.end) == any row in rows.start..rows.end { @shows(frame, row) }
  }

  // No row of the picture is left out of every frame.
  claim every row in 0..@picture_rows {
    if rows.has(row) { not result.is_empty() }
  }

  inside = rows.intersection(Span { start: 0, end: @picture_rows })
  if inside.is_empty() { return Span { start: 0, end: 0 } }
  start = @first_reaching(inside.start)
  end = min((inside.end - 1) / @step() + 1, @count())
  prove every frame in start..end { @shows(frame, max(inside.start, frame * @step())) }
  Span { start, end }
}
