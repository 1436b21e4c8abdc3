// Scores the starts that leave some of the target outside the scan. The lines that are missing are
// taken to be plain tape, so the more that's cut off, the lower the score.
part of matching

// `opening` and `closing` are the scan's first and last lines, as many as the target has rows.
pub data Ends { opening: Summary, closing: Summary }

pub fn Ends.fits(self, output: Size, route: Route, pattern: Pattern) -> List<CutOff> {
  template = pattern.template_for(route)
  opening = Stream.of(@opening, output, pattern.strip_widths)
  closing = Stream.of(@closing, output, pattern.strip_widths)
  cut_off_fits(opening, template, 1 - template.height)
    + cut_off_fits(closing, template, closing.first)
}

// Tries as many lines as the target has rows, and between each of them and the next.
fn cut_off_fits(stream: Stream, template: Template, first_line: Int) -> List<CutOff> {
  var fits = List.filled_by(template.height, i => cut_off_fit(stream, template, first_line + i))
  for i in 1..template.height {
    if best_blend(fits[i - 1], fits[i], template.likeness) is some(fit) { fits.push(fit) }
  }

  fits
}

fn cut_off_fit(stream: Stream, template: Template, line: Int) -> CutOff {
  first = max(line, stream.first)
  rows = min(line + template.height, stream.end) - first
  seen = Spread.of(stream.sums_over(first, rows, template.zone_width))
  shared = template.covariance(stream.lines(first, rows), on_line + first - line, rows)
  lengths = seen.length * Spread.of(template.sums).length
  score = if lengths == 0.0 { 0 } else { correlation.to_score(shared / lengths) }
  CutOff { start: line * one_line, score }
}

// The scores on two lines, and the likeness of their templates, settle which blend of the two fits
// best. Returns none if one of them does by itself.
fn best_blend(early: CutOff, late: CutOff, likeness: Score) -> CutOff? {
  (a, b, alike) = (to_ratio(early.score), to_ratio(late.score), to_ratio(likeness))
  (a_weight, b_weight) = (a - alike * b, b - alike * a)
  if a_weight <= 0.0 or b_weight <= 0.0 { return none }

  // The likeness is of all the rows and not just those in the scan, so this can be a little over 1.
  ratio = ((a * a_weight + b * b_weight) / (1.0 - alike * alike)).sqrt()
  CutOff {
    start: early.start + to_time(b_weight / (a_weight + b_weight)),
    score: correlation.to_score(min(ratio, 1.0)),
  }
}

fn to_ratio(score: Score) -> F64 { F64(score) / 10_000.0 }
