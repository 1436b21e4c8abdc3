// Decides a camera's arrangement from how well each output fits each part of the target, or
// refuses.
import ./camera { Arrangement, Color, Delays, Route, Zone, ZoneWidth }
import ./faults { FaultyOutput }
import ./report

// A correlation, in ten-thousandths.
pub type Score = Int where -10_000 <= it <= 10_000

// Below this, an output didn't see that part of the target.
const min_score = 7000

// Noise breaks exact ties, so scores that are closer than this count as equal.
const margin = 200

// Neither a target's start nor a delay is ever quite whole, so both are measured in thousandths of
// a line. Only a finished delay is rounded, since two rounded starts can be a line too far apart.
pub type Time = Size
pub const one_line = 1000
const half_line = one_line / 2

// A delay that's farther than this from a whole line is too near halfway.
const max_rounding = 400

pub fn nearest_line(time: Time) -> Size { (time + half_line) / one_line }

// How well an output's samples fit one guess: that it reads `route`, and that it saw the target's
// first row at `start`. For a winner, `doubt` is how far off that start may be.
pub data Fit { route: Route, start: Time, score: Score, doubt: Time = 0 }

Fit is Shown {
  fn text(self) -> Text {
    "{@route} from line {nearest_line(@start)} ({percent(@score)})"
  }
}

fn percent(score: Score) -> Text { "{(F64(score) / 100.0).to_fixed(1)}%" }

// A color's delay, before it's rounded.
pub data Measured { color: Color, delay: Time }

Measured is Shown {
  fn text(self) -> Text { "{@color.name} {(F64(@delay) / F64(one_line)).to_fixed(2)}" }
}

pub type Refusal =
  | lost_line(Size)
  | short_scan(lines: Size, needed: Size)
  | blank_zone(Color, Zone)
  | rows_cancel(Color, Zone)
  | no_fit(output: Size, best: Score)
  | ambiguous(output: Size, best: Fit, rival: Fit)
  | at_edge(output: Size)
  | two_passes(Color)
  | shared_zone
  | uneven_delay(Color)
  | halfway(List<Measured>)
  | too_noisy(Color)
  | distorted(Color)
  | few_changes(Color)
  | delay_too_long
  | faulty_outputs(List<FaultyOutput>, Arrangement)

pub Refusal is Shown {
  fn text(self) -> Text {
    match self {
      :lost_line(line) => "line {line} of the scan is lost"
      :short_scan(lines, needed) =>
        "the scan has {lines} lines, and this target needs at least {needed}"
      :blank_zone(color, zone) =>
        "{color.name} zone {zone} of the target is blank, so it fits both directions equally well"
      :rows_cancel(color, zone) => "the target is ambiguous: the rows of {color.name} zone {zone} cancel out when they blend, so a pass between two lines could go unseen"
      :no_fit(output, best) => "output {output} fits no part of the target: its best is {percent(best)}, and {percent(min_score)} is needed"
      :ambiguous(output, best, rival) =>
        "the target is ambiguous: output {output} fits {best} and {rival} equally well"
      :at_edge(output) => "output {output} saw the target at the very start or end of the scan, so part may be cut off"
      :two_passes(color) => "the target is ambiguous: it may have passed twice, and {color.name} may have been measured on another pass than the rest"
      :shared_zone => "two outputs fit the same zone of the same color"
      :uneven_delay(color) => "the {color.name} outputs saw the target on different lines"
      :halfway(delays) =>
        "a delay is too near halfway between two lines: {delays.map(delay => "{delay}").join(", ")}"
      :too_noisy(color) =>
        "the scan is too noisy to tell the {color.name} delay to the nearest line"
      :distorted(color) => "the scan is too distorted to tell the {color.name} delay to the nearest line: check that nothing is clipped, and that the tape before and after the target is plain"
      :few_changes(color) => "the target has too few different rows to tell the {color.name} delay from this scan: use the one that `zipscan target` draws, or if the scan is clipped, keep the target and the tape from reaching 0 or 255"
      :delay_too_long => "two colors saw the target more than 65,535 lines apart"
      :faulty_outputs(found, arrangement) =>
        found.map(faulty => report.faulty_output(faulty, arrangement)).join("; ")
    }
  }
}

// Picks the guess that an output clearly fits best. `fits` has every route, on every line from 0 to
// `last_start`, and between the lines where that may fit better.
pub fn locate(output: Size, fits: [Fit], last_start: Size) -> Fit {
  require fits.size > 0

  // It picks a clear winner, and refuses only if there's none.
  claim if succeeds {
    fits.has(result) and is_clear_winner(result, fits, last_start)
  }

  claim if fails {
    every fit in fits { not is_clear_winner(fit, fits, last_start) }
  }

  // It never chooses between two different guesses that share the best score.
  claim every a in fits {
    every b in fits {
      if are_different(a, b) and a.score == b.score and every c in fits { c.score <= a.score } {
        fails
      }
    }
  }

  best = fits.max_by(fit => (fit.score, -fit.start)) else panic("there's at least one fit")
  if best.score < min_score { fail Refusal.no_fit(output, best.score) }
  if fits.first_where(fit => fit.is_rival_of(best) and best.score - fit.score < margin)
      is some(rival) {
    fail Refusal.ambiguous(output, best, rival)
  }

  // If the target runs off the scan, its true start wasn't tried, and the nearest one would win.
  if not (0 < nearest_line(best.start) < last_start) { fail Refusal.at_edge(output) }
  best
}

// A target that begins between two lines fits both, so starts that are that close are one guess.
pub fn Fit.is_rival_of(self, other: Fit) -> Bool {
  @route != other.route or @time_from(other) >= one_line
}

spec fn are_different(a: Fit, b: Fit) -> Bool {
  a.route != b.route or a.start + 1000 <= b.start or b.start + 1000 <= a.start
}

// The numbers are README.md's: a fit of 70%, a lead of 2 points, and half a line to spare. Of fits
// with the same score, the earliest is the one that's judged.
pub spec fn is_clear_winner(winner: Fit, fits: [Fit], last_start: Int) -> Bool {
  winner.score >= 7000 and 500 <= winner.start < 1000 * last_start - 500 and every other in fits {
    if are_different(other, winner) {
      other.score + 200 <= winner.score
    } else {
      other.score < winner.score or (other.score == winner.score and other.start >= winner.start)
    }
  }
}

// Noise can take a pass that begins halfway between two lines from 70% down to about 57%.
const min_pass_score = 5000

// If the target passes twice, each color may fit a different pass best, and a delay would then take
// in all the tape between them. So this refuses a winner whose output also saw a target of `height`
// rows at a time that's nearer to another of the `winners`.
pub fn check_same_pass(winner: Fit, fits: [Fit], winners: [Fit], height: Size) {
  claim fails == any fit in fits {
    fit.route == winner.route
      and fit.score >= 5000
      and (fit.start - winner.start).abs() >= 1000 * height
      and any other in winners {
        (fit.start - other.start).abs() < (winner.start - other.start).abs()
      }
  }

  for fit in fits {
    if fit.route == winner.route and is_nearer_pass(fit.start, fit.score, winner, winners, height) {
      fail Refusal.two_passes(winner.route.color)
    }
  }
}

fn is_nearer_pass(start: Int, score: Score, winner: Fit, winners: [Fit], height: Size) -> Bool {
  score >= min_pass_score
    and (start - winner.start).abs() / one_line >= height
    and winners.any(other => (start - other.start).abs() < winner.time_from(other))
}

fn Fit.time_from(self, other: Fit) -> Time { (@start - other.start).abs() }

// How well an output fits its winner's route from a start that leaves some of the target outside
// the scan. The start is negative if it's before the first line.
pub data CutOff { start: Int, score: Score }

// If the true pass is cut off, a repeat within the target can win in its place, and so can another
// pass. So a fit that's cut off is held against the winner just as a whole one is.
pub fn check_not_cut_off(output: Size, cut_offs: [CutOff], winners: [Fit], height: Size) {
  require output < winners.size
  claim fails == any cut in cut_offs {
    picked = winners[output]
    apart = (cut.start - picked.start).abs()
    (apart >= 1000 and cut.score + 200 > picked.score)
      or (apart >= 1000 * height and cut.score >= 5000 and any other in winners {
        (cut.start - other.start).abs() < (picked.start - other.start).abs()
      })
  }

  winner = winners[output]
  for cut in cut_offs {
    is_rival = (cut.start - winner.start).abs() >= one_line and winner.score - cut.score < margin
    if is_rival or is_nearer_pass(cut.start, cut.score, winner, winners, height) {
      fail Refusal.at_edge(output)
    }
  }
}

// Makes one arrangement from the fit that `locate` picked for each output, if they agree.
pub fn combine(fits: [Fit], zone_width: ZoneWidth) -> Arrangement {
  // Each output gets the route that it fits.
  claim if succeeds {
    result.outputs.size == fits.size
      and every output in 0..fits.size { result.outputs[output] == fits[output].route }
  }

  // A color's outputs saw the target within half a line of each other.
  claim if succeeds {
    every a in fits {
      every b in fits {
        if a.route.color == b.route.color { a.start - b.start < 500 }
      }
    }
  }

  // No zone would line up better with another delay, so none has a fringe that could be avoided.
  claim if succeeds {
    is_lined_up(fits, :red, result.delays)
      or is_lined_up(fits, :green, result.delays)
      or is_lined_up(fits, :blue, result.delays)
  }

  outputs = fits.map(fit => fit.route)
  if not camera.reads_each_zone_once(outputs) { fail Refusal.shared_zone }
  for color in Color.all { check_in_step(fits, color) }
  delays = whole_delays(mean_start(fits, :red), mean_start(fits, :green), mean_start(fits, :blue))
  check_each_zone(fits, first_color(fits), delays)
  Arrangement { zone_width, delays, outputs }
}

// How far a winner's start may be off for reasons other than noise. `from_scan` is what the scan
// shows. `in_all` adds what a target with few different rows can hide.
pub data Distortion { from_scan: Time, in_all: Time }

// Refuses the delays that `combine` made of these winners, if moving each start by its distortion
// could change one. The target is only blamed if what the scan shows isn't enough to do that.
pub fn check_undistorted(winners: [Fit], distortions: [Distortion], delays: Delays) {
  require distortions.size == winners.size

  if color_in_doubt(winners, distortions.map(pull => pull.from_scan), delays) is some(color) {
    fail Refusal.distorted(color)
  }

  if color_in_doubt(winners, distortions.map(pull => pull.in_all), delays) is some(color) {
    fail Refusal.few_changes(color)
  }
}

// The first color whose delay could be another, if the winners had these doubts in place of theirs.
fn color_in_doubt(winners: [Fit], doubts: [Time], delays: Delays) -> Color? {
  doubted = List.filled_by(winners.size, i => Fit { ..winners[i], doubt: doubts[i] })
  doubtful_miss(doubted, first_color(winners), delays)?.color
}

// In each zone, every color's delay is the whole line nearest to its distance from `first`,
// wherever the true starts are within their doubts.
spec fn is_lined_up(fits: [Fit], first: Color, delays: Delays) -> Bool {
  every a in fits {
    every b in fits {
      if a.route.color == first and a.route.zone == b.route.zone {
        (b.start + b.doubt) - (a.start - a.doubt) < 1000 * delays.of(b.route.color) + 500
          and (b.start - b.doubt) - (a.start + a.doubt) > 1000 * delays.of(b.route.color) - 500
      }
    }
  }
}

fn starts_of(fits: [Fit], color: Color) -> List<Time> {
  fits.filter(fit => fit.route.color == color).map(fit => fit.start)
}

fn check_in_step(fits: [Fit], color: Color) {
  claim if succeeds {
    every a in fits {
      every b in fits {
        if a.route.color == color and b.route.color == color { a.start - b.start < 500 }
      }
    }
  }

  starts = starts_of(fits, color)
  earliest = starts.min() else panic("every color has an output")
  if starts.any(start => start - earliest >= half_line) { fail Refusal.uneven_delay(color) }
}

// When a color's outputs saw the target, on average.
fn mean_start(fits: [Fit], color: Color) -> Time {
  starts = starts_of(fits, color)
  starts.sum() / starts.size
}

// The color that saw the target first.
fn first_color(fits: [Fit]) -> Color {
  (red, green, blue) = (mean_start(fits, :red), mean_start(fits, :green), mean_start(fits, :blue))
  if red <= min(green, blue) { :red } else if green <= blue { :green } else { :blue }
}

// Turns the times at which the colors saw the target into their delays.
fn whole_delays(red: Time, green: Time, blue: Time) -> Delays {
  spec first = min(red, min(green, blue))

  // Each delay counts from the first color, and is within 0.4 of a line of what was measured.
  claim if succeeds {
    -400 <= red - first - 1000 * result.red <= 400
      and -400 <= green - first - 1000 * result.green <= 400
      and -400 <= blue - first - 1000 * result.blue <= 400
  }

  // It refuses only if there are no such delays that a profile can hold.
  claim succeeds
    == (can_round(red - first) and can_round(green - first) and can_round(blue - first))

  earliest = min(red, min(green, blue))
  halfway = [
    Measured { color: :red, delay: red - earliest },
    Measured { color: :green, delay: green - earliest },
    Measured { color: :blue, delay: blue - earliest },
  ].filter(
    measured => (measured.delay - one_line * nearest_line(measured.delay)).abs() > max_rounding
  )
  if not halfway.is_empty() { fail Refusal.halfway(halfway) }
  Delays {
    red: u16.of(nearest_line(red - earliest)) else fail Refusal.delay_too_long,
    green: u16.of(nearest_line(green - earliest)) else fail Refusal.delay_too_long,
    blue: u16.of(nearest_line(blue - earliest)) else fail Refusal.delay_too_long,
  }
}

spec fn can_round(delay: Int) -> Bool { delay <= 65_535_400 and not (400 < delay % 1000 < 600) }

// An average could hide a zone whose own delay is nearer to another line, or may be. Comparing
// within a zone leaves out the slant of a target that lies askew.
fn check_each_zone(fits: [Fit], first: Color, delays: Delays) {
  claim succeeds == is_lined_up(fits, first, delays)

  miss = doubtful_miss(fits, first, delays) else return
  if miss.distance >= half_line { fail Refusal.uneven_delay(miss.color) }
  fail Refusal.too_noisy(miss.color)
}

// How far a color's delay is from what was measured in one zone.
data Miss { color: Color, distance: Time }

// The first miss that may be half a line or more, given the doubts of the starts on either side.
fn doubtful_miss(fits: [Fit], first: Color, delays: Delays) -> Miss? {
  claim (result is none) == is_lined_up(fits, first, delays)

  for leader in fits {
    if leader.route.color != first { continue }
    for fit in fits {
      if fit.route.zone != leader.route.zone { continue }
      distance = (fit.start - leader.start - one_line * delays.of(fit.route.color)).abs()
      if distance + fit.doubt + leader.doubt >= half_line {
        return Miss { color: fit.route.color, distance }
      }
    }
  }

  none
}
