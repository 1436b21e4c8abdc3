// Scores an output against each part of the target, on each line of a stretch and between lines.
// The score is a correlation, so an output's gain and black level don't matter.
part cut_off, distortion

import ./calibration { CutOff, Distortion, Fit, Refusal, Score, Time, one_line }
import ./camera { Route }
import ./correlation { Sums, starts_at_once, total }
import ./strips { Sum, Summary }
import ./template { Pattern, Template, on_line, on_next_line }

// Unless there's glare, a target that fits between two lines gets more than this on one of them,
// and so does any rival of a winner. Lower scores only matter to a refusal, which gives the best.
pub const min_near_score = 2500

// Leaving out the fits that aren't near neither makes a winner nor loses one.
pub proof fn only_near_fits_matter(fit: Fit, fits: [Fit], last_start: Int) {
  spec near = fits.filter(one => one.score >= min_near_score)
  claim (fits.has(fit) and calibration.is_clear_winner(fit, fits, last_start))
    == (near.has(fit) and calibration.is_clear_winner(fit, near, last_start))
}

// That's only so if blending leaves enough of the rows. Halfway between lines, a rival that scores
// 68% gets 68% of the root of (1 + likeness) / 2 on a line, which at this likeness is 25.4%.
const min_likeness = -7200

// Measuring on both sides of a start takes this many lines before the target, and after it.
pub const lines_around = 2

// The starts from `first` up to `end`. `lines` has those around them too, as far as the scan does.
pub data Stretch { first: Size, end: Size, lines: Summary }

// One output's share of a stretch's lines. Zeros follow the sums, to fill the last group of starts.
type Stream {
  first: Size,
  end: Size,
  widths: [u8],
  sums: List<Sum>,
  values: List<Int>,
  squares: List<Int>,
}

fn Stream.of(lines: Summary, output: Size, widths: [u8]) -> Stream {
  count = lines.end - lines.first
  var sums = List.filled((count + starts_at_once) * widths.size, Sum(0))
  for i in 0..count * widths.size { sums[i] = lines.sums[i * lines.outputs + output] }
  Stream {
    first: lines.first,
    end: lines.end,
    widths,
    sums,
    values: running_totals(count, i => lines.moments[i * lines.outputs + output].values),
    squares: running_totals(count, i => lines.moments[i * lines.outputs + output].squares),
  }
}

// Item i is the total of the lines before line i.
fn running_totals(lines: Size, of_line: fn(Int) -> F64) -> List<Int> {
  var totals = List.filled(lines + 1, 0)
  for i in 0..lines {
    totals[i + 1] = totals[i] + (of_line(i).to_int() else panic("it's whole"))
  }

  totals
}

fn Stream.lines(self, first: Size, count: Size) -> [Sum] {
  @sums[(first - @first) * @widths.size..][..count * @widths.size]
}

fn Stream.sums_over(self, first: Size, lines: Size, zone_width: Size) -> Sums {
  (from, to) = (first - @first, first - @first + lines)
  Sums {
    count: lines * zone_width,
    values: @values[to] - @values[from],
    squares: @squares[to] - @squares[from],
  }
}

// A start that was measured between two lines, and its nearest rival, which is a whole line away.
pub data Between { fit: Fit, rival: Fit }

// One output's fits.
pub data Fits { on_lines: List<Fit> = [], between: List<Between> = [] }

pub spec fn Fits.has(self, fit: Fit) -> Bool {
  @on_lines.has(fit) or any found in @between { found.fit == fit or found.rival == fit }
}

pub fn Fits.append(edit self, other: Fits) {
  claim @on_lines == old @on_lines + other.on_lines and @between == old @between + other.between

  @on_lines.extend(other.on_lines)
  @between.extend(other.between)
}

pub fn Fits.has_near(self) -> Bool {
  @on_lines.any(fit => fit.score >= min_near_score)
    or @between.any(found => found.fit.score >= min_near_score)
}

// A refusal names the first rival, so the order mustn't depend on how the scan was cut.
pub fn Fits.guesses(self) -> List<Fit> {
  claim every fit: Fit { result.has(fit) == @has(fit) }

  var fits = @on_lines.sorted_by(fit => order(fit))
  between = @between_in_order()
  for at, found in between {
    invariant every fit: Fit {
      fits.has(fit)
        == (@on_lines.has(fit)
          or any done in between[..at] { done.fit == fit or done.rival == fit })
    }

    fits.extend([found.fit, found.rival])
  }

  fits
}

fn Fits.between_in_order(self) -> List<Between> { @between.sorted_by(found => order(found.fit)) }

pub fn Fits.winner(self, output: Size, pattern: Pattern, last_start: Size) -> Fit {
  // It has the route of a clear winner among all these fits, and a start within a line of that
  // one's.
  claim if succeeds {
    any clear in @guesses() {
      calibration.is_clear_winner(clear, @guesses(), last_start)
        and result.route == clear.route
        and (result.start - clear.start).abs() < 1000
    }
  }

  winner = calibration.locate(output, @guesses(), last_start)
  expected = pattern.template_for(winner.route)
  if expected.likeness < min_likeness {
    fail Refusal.rows_cancel(winner.route.color, winner.route.zone)
  }

  refine(winner, expected, @between_in_order())
}

fn order(fit: Fit) -> (Int, Int, Int, Int) {
  (Int(fit.route.color), fit.route.zone, Int(fit.route.direction), fit.start)
}

// Returns an output's near fits and those between the lines beside them, or else its best.
pub fn fits_in(stretch: Stretch, output: Size, pattern: Pattern) -> Fits {
  // It keeps every fit on a line, and whatever is measured on either side of a near one.
  claim last fits_on_lines(stream, _, _) returned found and every (index, fit) in found {
    line = fit.start / 1000
    result.on_lines.has(fit)
      and if fit.score >= min_near_score {
        (line == 0 or result.has_measured(stream, pattern, index, line - 1))
          and (line + pattern.height >= stream.end
            or result.has_measured(stream, pattern, index, line))
      }
  }

  stream = Stream.of(stretch.lines, output, pattern.strip_widths)
  found = fits_on_lines(stream, stretch, pattern)
  gaps = gaps_beside(found, stream.end - pattern.height)
  between = gaps.filter_map(((index, line)) => measure(stream, pattern.templates[index], line))
  Fits {
    on_lines: found.map(((_, fit)) => fit),
    between: between + fits_in_glare(stream, stretch, pattern),
  }
}

// A faint print that begins between two lines may score little on either, since the tape that's
// blended into its first or last line outshines it. So beside such a start, every route is
// measured. A fit that's found both ways is there twice, which changes no decision.
fn fits_in_glare(stream: Stream, stretch: Stretch, pattern: Pattern) -> List<Between> {
  var near = List<Between>()
  for start in stretch.first..stretch.end {
    if not stream.has_glare(start, pattern.height, pattern.templates[0].zone_width) { continue }
    for line in max(start - 1, 0)..min(start + 1, stream.end - pattern.height) {
      measured = pattern.templates.filter_map(template => measure(stream, template, line))
      near.append(measured.filter(found => found.fit.score >= min_near_score))
    }
  }

  near
}

// Whether most of these lines' variance comes from the brightness of the first and the last.
fn Stream.has_glare(self, first: Size, lines: Size, zone_width: Size) -> Bool {
  all = @sums_over(first, lines, zone_width)
  var glare: i128 = 0
  for edge in [first, first + lines - 1] {
    excess = i128(lines * @sums_over(edge, 1, zone_width).values - all.values)
    glare += excess * excess
  }

  2 * glare > i128(lines) * all.scatter()
}

spec fn Fits.has_measured(self, stream: Stream, pattern: Pattern, index: Int, line: Int) -> Bool {
  pattern.templates.get(index) is some(template)
    and Size.of(line) is some(start)
    and if measure(stream, template, start) is some(found) { @between.has(found) }
}

// Returns the gaps on each side of the near fits, each as a template's index and the line before
// it.
fn gaps_beside(fits: [(Size, Fit)], last_start: Int) -> List<(Size, Size)> {
  claim has_gaps(result, fits, last_start)

  var gaps = List<(Size, Size)>()
  for at, (index, fit) in fits {
    invariant has_gaps(gaps, fits[..at], last_start)

    if fit.score < min_near_score { continue }
    line = fit.start / one_line
    if line > 0 { gaps.push((index, line - 1)) }
    if line < last_start { gaps.push((index, line)) }
  }

  gaps.sort()
  gaps.dedup()
  gaps
}

spec fn has_gaps(gaps: [(Size, Size)], fits: [(Size, Fit)], last_start: Int) -> Bool {
  every (index, fit) in fits {
    line = fit.start / 1000
    if fit.score >= min_near_score {
      (line == 0 or any gap in gaps { gap.0 == index and gap.1 == line - 1 })
        and (line >= last_start or any gap in gaps { gap.0 == index and gap.1 == line })
    }
  }
}

// Whether each near fit that has been scored so far is among these, even if another ties with it.
spec fn has_near_fits(fits: [(Size, Fit)]) -> Bool {
  every Spread.fit returned scored {
    scored.score < min_near_score or any (_, fit) in fits { fit == scored }
  }
}

// Until there's a near fit, only the best is kept. From then on, only near ones are.
spec fn is_pruning(fits: [(Size, Fit)], least: Int) -> Bool {
  least <= min_near_score and every (_, fit) in fits {
    if fit.score >= min_near_score { least == min_near_score } else { fits.size == 1 }
  }
}

// Each fit comes with its template's index.
fn fits_on_lines(stream: Stream, stretch: Stretch, pattern: Pattern) -> List<(Size, Fit)> {
  // No near fit is dropped, and a guess that could be near is never skipped for a better one.
  claim has_near_fits(result)
  claim before Spread.too_few_products(_, _, score) { score <= min_near_score }

  windows = List.filled_by(stretch.end - stretch.first, i => {
    Spread.of(stream.sums_over(stretch.first + i, pattern.height, pattern.templates[0].zone_width))
  })

  strips = stream.widths.size
  seen = stream.sums[(stretch.first - stream.first) * strips..]
  var found = List<(Size, Fit)>(), least = -10_000
  for pair in 0..pattern.templates.size by 2 {
    invariant has_near_fits(found) and is_pruning(found, least)

    both = pattern.templates[pair..][..2]
    (forward, backward) = (both[0].samples(), both[1].samples())
    expected = Spread.of(both[0].sums)  // A mirror image has the same.
    for first in 0..windows.size by starts_at_once {
      products = correlation.dots(seen[first * strips..], u16(strips), forward, backward)
      for i, window in windows[first..].first_items(starts_at_once) {
        too_few = window.too_few_products(expected, least)
        for j in 0..2 {
          invariant has_near_fits(found) and is_pruning(found, least)

          if F64(products[i][j]) < too_few { continue }
          start = (stretch.first + first + i) * one_line
          fit = window.fit(expected, products[i][j], both[j].route, start)
          if fit.score < least { continue }
          if found.first() is some((_, best)) and best.score < min_near_score { found.clear() }
          found.push((pair + j, fit))
          least = min(fit.score + 1, min_near_score)
        }
      }
    }
  }

  found
}

// `length` is the root of the samples' squared distances from their mean.
data Spread { sums: Sums, mean: F64, length: F64 }

fn Spread.of(sums: Sums) -> Spread {
  count = F64(sums.count)
  Spread { sums, mean: F64(sums.values) / count, length: (F64(sums.scatter()) / count).sqrt() }
}

fn Spread.fit(self, expected: Spread, products: Int, route: Route, start: Time) -> Fit {
  Fit { route, start, score: correlation.score(@sums, expected.sums, products) }
}

// A sum of products below this can't reach `score`. It leaves room for rounding, and saves working
// out most scores.
fn Spread.too_few_products(self, other: Spread, score: Int) -> F64 {
  F64(@sums.values) * other.mean + F64(score - 1) * 0.0001 * @length * other.length - 1.0
}

// Returns none unless the target seems to begin between `line` and the next.
fn measure(stream: Stream, template: Template, line: Size) -> Between? {
  seen = stream.lines(line, template.height + 1)
  after = template.lateness(seen, on_line, template.telling)
  before = -template.lateness(seen, on_next_line, template.telling)
  if after <= 0.0 or before <= 0.0 { return none }
  part = after / (after + before)
  start = line * one_line + to_time(part)
  fit = Fit { route: template.route, start, score: blended_score(stream, template, line, part) }

  // Blended rows are more alike than the target's own. So the rival is scored as it would be if the
  // target began on a line, or a coarse target would be ambiguous just for beginning between two.
  score = fit.score * max(template.likeness, 0) / 10_000
  Between { fit, rival: Fit { ..fit, start: start + one_line, score } }
}

fn to_time(part_of_line: F64) -> Time {
  (part_of_line * F64(one_line)).round().to_int(0, one_line) else panic("it's from 0 to 1")
}

// Scores hardly tell nearby starts apart, so a whole line can win by chance. This gives the winner
// the start that was measured near it, and is as doubtful as such measurements disagree.
fn refine(winner: Fit, template: Template, between: [Between]) -> Fit {
  claim result.route == winner.route and (result.start - winner.start).abs() < 1000

  // A start that it takes was measured for that route.
  claim result.start == winner.start or any found in between {
    found.fit.route == winner.route and found.fit.start == result.start
  }

  least = winner.score - max(10_000 - winner.score, 1)  // Noise could account for this much.
  near = between
    .map(found => found.fit)
    .filter(fit => fit.score >= least and not fit.is_rival_of(winner))
  best = near.max_by(fit => fit.score) else winner
  disagreement = near.map(fit => (fit.start - best.start).abs()).max() else 0
  Fit { ..best, doubt: noise_doubt(best, template) + disagreement }
}

// Two starts' doubts add up to about 4.2 standard errors of the delay between them.
const standard_errors = 3.0

// How far noise may have moved a fit's start.
fn noise_doubt(fit: Fit, template: Template) -> Time {
  slope = template.sharpness
  if slope <= 0.0 { return one_line }

  // Whatever keeps the score below 100% is taken to be noise. It's compared with rows that blending
  // has made fainter, so between lines it's weaker than the score suggests.
  ratio = F64(fit.score) / 10_000.0
  variance = F64(template.sums.scatter()) / F64(template.sums.count).powi(2)
  noise = variance * (1.0 - ratio * ratio) / (ratio * ratio)
  part = F64(fit.start % one_line) / F64(one_line)
  fading = 1.0 - 2.0 * part * (1.0 - part) * (1.0 - F64(max(template.likeness, 0)) / 10_000.0)
  to_time(min(standard_errors * fading * (2.0 * noise / slope).sqrt(), 1.0))
}

// Scores the guess that the target begins `part` of the way from `line` to the next, so that each
// line sees a blend of two rows. As for any guess, it compares the lines nearest to the rows.
fn blended_score(stream: Stream, template: Template, line: Size, part: F64) -> Score {
  (strips, height) = (template.strips, template.height)
  skipped = Int(part > 0.5)
  seen = stream.lines(line + skipped, height)
  early = template.rows(on_line + skipped, height)
  late = template.rows(on_next_line + skipped, height)
  n = F64(template.sums.count)

  // The first or the last of those lines is partly tape, which may be of any brightness. A line
  // beyond the target shows how bright, so that it can be made as gray as the template's.
  (edge, tape_part) = if skipped == 0 { (0, part) } else { (height - 1, 1.0 - part) }
  after = line + height + 1
  is_before = line > 0 and (edge == 0 or after >= stream.end)
  beyond = stream.lines(if is_before { line - 1 } else { after }, 1)
  tape = F64(total(beyond)) / F64(template.zone_width)
  gray = F64(total(seen)) / n

  // That gray has a share of the glare in it, which the division allows for.
  glare = tape_part * (tape - gray) / (1.0 - tape_part / F64(height))

  var x = 0.0, y = 0.0, xx = 0.0, yy = 0.0, xy = 0.0
  var within_strips = F64(stream.sums_over(line + skipped, height, template.zone_width).squares)
  for row in 0..height {
    level = if row == edge { gray + glare } else { gray }
    for strip, samples in stream.widths {
      (i, width) = (row * strips + strip, F64(samples))
      mean = F64(seen[i]) / width
      got = mean - level
      expected = F64(early[i]) + part * F64(Int(late[i]) - early[i]) - F64(template.padded[0])
      x += width * got
      y += width * expected
      xx += width * got * got
      yy += width * expected * expected
      xy += width * got * expected
      within_strips -= mean * F64(seen[i])
    }
  }

  (x_scatter, y_scatter) = (n * (xx + within_strips) - x * x, n * yy - y * y)
  if x_scatter <= 0.0 or y_scatter <= 0.0 { return 0 }
  correlation.to_score((n * xy - x * y) / (x_scatter * y_scatter).sqrt())
}
