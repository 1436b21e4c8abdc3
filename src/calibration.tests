fn fit_at(color: Color, zone: Zone, start: Time, score: Score = 9000) -> Fit {
  Fit { route: Route { color, zone, direction: :forward }, start, score }
}

fn fit(color: Color, zone: Zone, line: Size, score: Score = 9000) -> Fit {
  fit_at(color, zone, 1000 * line, score)
}

test "a winner needs a lead of 2 points, wherever it is in the list" {
  winner = fit(:red, 0, 5)
  expect locate(0, [fit(:red, 0, 4, 8800), winner, fit(:blue, 0, 5, 8800)], 9) == winner
  rival = fit(:red, 0, 4, each(8801, 9000))
  expect locate(3, [winner, rival], 9) fails :ambiguous(3, _, _)
  expect locate(3, [rival, winner], 9) fails :ambiguous(3, _, _)
}

test "a winner needs a fit of 70%" {
  expect locate(1, [fit(:red, 0, 5, 7000)], 9).score == 7000
  expect locate(1, [fit(:red, 0, 5, 6999)], 9) fails :no_fit(1, 6999)
  expect locate(1, [fit(:red, 0, 5, -10_000)], 9) fails :no_fit(1, -10_000)
}

test "a winner needs a line of the scan on each side" {
  expect locate(2, [fit(:red, 0, each(0, 9))], 9) fails :at_edge(2)
  expect locate(2, [fit(:red, 0, each(1, 8))], 9).score == 9000
}

test "delays count from the color that saw the target first" {
  arrangement = combine([fit(:green, 0, 14), fit(:blue, 0, 10), fit(:red, 0, 19)], 8)
  expect arrangement.delays == Delays { red: 9, green: 4, blue: 0 }
  expect arrangement.outputs.map(route => route.color) == [:green, :blue, :red]
  expect combine([fit(:red, 0, 1), fit(:green, 0, 1), fit(:blue, 0, 65_536)], 8).delays.blue
    == 65_535
}

test "outputs that disagree are refused" {
  expect combine([fit(:red, 0, 1), fit(:red, 0, 1), fit(:blue, 0, 1)], 8) fails :shared_zone
  expect combine(
    [fit(:red, 0, 1), fit(:green, 0, 1), fit(:blue, 0, 65_537)],
    8,
  ) fails :delay_too_long
  left = Color.all.map(color => fit(color, 0, 5))
  expect combine(
    left + [fit(:red, 1, 5), fit(:green, 1, 6), fit(:blue, 1, 5)],
    8,
  ) fails :uneven_delay(:green)
}

test "starts that are less than a line apart aren't rivals" {
  winner = fit_at(:red, 0, 4500)
  expect locate(0, [fit(:red, 0, 4, 8999), winner, fit(:red, 0, 5, 8999)], 9) == winner
  rival = each(fit_at(:red, 0, 3500, 8801), fit_at(:red, 0, 5500, 8801), fit(:blue, 0, 4, 8801))
  expect locate(0, [winner, rival], 9) fails :ambiguous(0, _, _)
  expect locate(0, [winner, fit(:red, 0, 4), fit(:red, 0, 5)], 9) fails :ambiguous(0, _, _)
}

test "a start between lines is at the edge if its nearest line is" {
  expect locate(2, [fit_at(:red, 0, each(499, 8500))], 9) fails :at_edge(2)
  expect locate(2, [fit_at(:red, 0, each(500, 8499))], 9).score == 9000
}

test "another pass is only refused if it would give a shorter delay" {
  (red, green) = (fit(:red, 0, 10), fit(:green, 0, 50))
  expect check_same_pass(green, [fit(:green, 0, 42, 5000)], [red, green], 8) fails :two_passes(
    :green
  )
  harmless =
    each(fit(:green, 0, 42, 4999), fit(:green, 0, 43), fit(:green, 0, 90), fit(:blue, 0, 12))
  expect check_same_pass(green, [green, harmless], [red, green], 8) succeeds
}

test "a fit that's cut off is refused if it's a rival, or a pass that gives a shorter delay" {
  winners = [fit(:red, 0, 1), fit(:green, 0, 50)]
  expect check_not_cut_off(0, [CutOff { start: -1, score: 8801 }], winners, 8) fails :at_edge(0)
  expect check_not_cut_off(0, [CutOff { start: -7000, score: 8800 }], winners, 8) succeeds
  expect check_not_cut_off(1, [CutOff { start: -7000, score: 5000 }], winners, 8) fails :at_edge(1)
  expect check_not_cut_off(1, [CutOff { start: -7000, score: 4999 }], winners, 8) succeeds
}

test "a delay is rounded if it's within 0.4 of a line" {
  start = each(0, 300, 500, 999)
  expect whole_delays(start + 3600, start, start + 7400) == Delays { red: 4, green: 0, blue: 7 }
  expect whole_delays(start + 3599, start, start + 7401) fails :halfway([
    Measured { color: :red, delay: 3599 },
    Measured { color: :blue, delay: 7401 },
  ])
}

// Two zones, which each color saw at these times.
fn two_zones(red: [Time; 2], green: [Time; 2], blue: [Time; 2]) -> Arrangement {
  combine(
    [0, 1].flat_map(zone => {
      [
        fit_at(:red, zone, red[zone]),
        fit_at(:green, zone, green[zone]),
        fit_at(:blue, zone, blue[zone]),
      ]
    }),
    8,
  )
}

test "a color's outputs may be a little apart, and are averaged" {
  // The target lies askew, so one zone sees it later.
  expect two_zones([1300, 1799], [4950, 5449], [9650, 10_149]).delays
    == Delays { red: 0, green: 4, blue: 8 }
  expect two_zones([1300, 1800], [5300, 5800], [9300, 9800]) fails :uneven_delay(:red)
  expect two_zones([1000, 1000], [5300, 5450], [9000, 9000]).delays.green == 4
  expect two_zones([1000, 1000], [5380, 5450], [9000, 9000]) fails :halfway(_)
  expect two_zones([1000, 1000], [5150, 5550], [9000, 9000]) fails :uneven_delay(:green)
}

test "a delay is refused if noise leaves its nearest line in doubt" {
  red = Fit { ..fit(:red, 0, 1), doubt: 100 }
  green = fit_at(:green, 0, each(4700, 5300))
  blue = fit(:blue, 0, 9)
  expect combine([red, Fit { ..green, doubt: 99 }, blue], 8).delays.green == 4
  expect combine([red, Fit { ..green, doubt: 100 }, blue], 8) fails :too_noisy(:green)
}

test "distortion is blamed on the scan if that's enough, and only otherwise on the target" {
  winners = [fit(:red, 0, 1), fit_at(:green, 0, 5300), fit(:blue, 0, 9)]
  delays = combine(winners, 8).delays
  exact = Distortion { from_scan: 0, in_all: 0 }
  slight = Distortion { from_scan: 199, in_all: 199 }
  hidden = Distortion { from_scan: 199, in_all: 200 }
  shown = Distortion { from_scan: 500, in_all: 500 }
  expect check_undistorted(winners, [exact, slight, exact], delays) succeeds
  expect check_undistorted(winners, [exact, hidden, exact], delays) fails :few_changes(:green)
  expect check_undistorted(winners, [exact, hidden, shown], delays) fails :distorted(:blue)
}
