// Decides a camera's arrangement from how well each output fits each part of the target, or
// refuses.
import ./camera { Arrangement, Color, Delays, Route, Zone, ZoneWidth }

// A correlation, in ten-thousandths.
pub type Score = Int where -10_000 <= it <= 10_000

// Below this, an output didn't see that part of the target.
const min_score = 7000

// Noise breaks exact ties, so scores that are closer than this count as equal.
const margin = 200

// How well an output's samples fit one guess: that it reads `route`, and that it saw the target's
// first row on the line `start`.
pub data Fit { route: Route, start: Size, score: Score }

Fit is Shown {
  fn text(self) -> Text { "{@route} from line {@start} ({percent(@score)})" }
}

fn percent(score: Score) -> Text { "{(F64(score) / 100.0).to_fixed(1)}%" }

pub type Refusal =
  | lost_line(Size)
  | short_scan(lines: Size, needed: Size)
  | blank_zone(Color, Zone)
  | no_fit(output: Size, best: Score)
  | ambiguous(output: Size, best: Fit, rival: Fit)
  | at_edge(output: Size)
  | shared_zone
  | uneven_delay(Color)
  | delay_too_long

pub Refusal is Shown {
  fn text(self) -> Text {
    match self {
      :lost_line(line) => "line {line} of the scan is lost"
      :short_scan(lines, needed) =>
        "the scan has {lines} lines, and this target needs at least {needed}"
      :blank_zone(color, zone) =>
        "{color.name} zone {zone} of the target is blank, so it fits both directions equally well"
      :no_fit(output, best) => "output {output} fits no part of the target: its best is {percent(best)}, and {percent(min_score)} is needed"
      :ambiguous(output, best, rival) =>
        "the target is ambiguous: output {output} fits {best} and {rival} equally well"
      :at_edge(output) => "output {output} saw the target at the very start or end of the scan, so part may be cut off"
      :shared_zone => "two outputs fit the same zone of the same color"
      :uneven_delay(color) => "the {color.name} outputs saw the target on different lines"
      :delay_too_long => "two colors saw the target more than 65,535 lines apart"
    }
  }
}

// Picks the guess that an output clearly fits best. `fits` has every route, with every start from 0
// to `last_start`.
pub fn locate(output: Size, fits: [Fit], last_start: Size) -> Fit {
  require fits.size > 0

  // It picks a clear winner, and refuses only if there's none.
  claim if succeeds {
    fits.has(result) and is_clear_winner(result, fits, last_start)
  }

  claim if fails {
    every fit in fits { not is_clear_winner(fit, fits, last_start) }
  }

  // It never chooses between two guesses that share the best score.
  claim every a in fits {
    every b in fits {
      if a != b and a.score == b.score and every c in fits { c.score <= a.score } { fails }
    }
  }

  best = fits.max_by(fit => fit.score) else panic("there's at least one fit")
  if best.score < min_score { fail Refusal.no_fit(output, best.score) }
  if fits.first_where(fit => fit != best and best.score - fit.score < margin) is some(rival) {
    fail Refusal.ambiguous(output, best, rival)
  }

  // If the target runs off the scan, its true start wasn't tried, and the nearest one would win.
  if best.start == 0 or best.start >= last_start { fail Refusal.at_edge(output) }
  best
}

// The numbers are README.md's: a fit of 70%, and a lead of 2 points.
spec fn is_clear_winner(winner: Fit, fits: [Fit], last_start: Int) -> Bool {
  winner.score >= 7000
    and 0 < winner.start < last_start
    and every other in fits { other == winner or other.score + 200 <= winner.score }
}

// Makes one arrangement from the fit that `locate` picked for each output, if they agree.
pub fn combine(fits: [Fit], zone_width: ZoneWidth) -> Arrangement {
  // Each output gets the route that it fits.
  claim if succeeds {
    result.outputs.size == fits.size
      and every output in 0..fits.size { result.outputs[output] == fits[output].route }
  }

  // Once the delays are taken off, all the outputs saw the target at the same moment.
  claim if succeeds {
    every a in fits {
      every b in fits {
        a.start - result.delays.of(a.route.color) == b.start - result.delays.of(b.route.color)
      }
    }
  }

  outputs = fits.map(fit => fit.route)
  if not camera.reads_each_zone_once(outputs) { fail Refusal.shared_zone }
  red = common_start(fits, :red)
  green = common_start(fits, :green)
  blue = common_start(fits, :blue)
  earliest = min(red, min(green, blue))
  delays = Delays {
    red: u16.of(red - earliest) else fail Refusal.delay_too_long,
    green: u16.of(green - earliest) else fail Refusal.delay_too_long,
    blue: u16.of(blue - earliest) else fail Refusal.delay_too_long,
  }

  Arrangement { zone_width, delays, outputs }
}

fn common_start(fits: [Fit], color: Color) -> Size {
  claim if succeeds {
    every fit in fits {
      if fit.route.color == color { fit.start == result }
    }
  }

  first = fits.first_where(fit => fit.route.color == color) else panic("every color has an output")
  if fits.any(fit => fit.route.color == color and fit.start != first.start) {
    fail Refusal.uneven_delay(color)
  }

  first.start
}
