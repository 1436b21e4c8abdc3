fn fit(color: Color, zone: Zone, start: Size, score: Score = 9000) -> Fit {
  Fit { route: Route { color, zone, direction: :forward }, start, score }
}

test "a winner needs a lead of 2 points, wherever it is in the list" {
  winner = fit(:red, 0, 5)
  expect locate(0, [fit(:red, 0, 4, 8800), winner, fit(:blue, 0, 5, 8800)], 9) == winner
  rival = fit(:red, 0, 4, each(8801, 9000))
  expect locate(3, [winner, rival], 9) fails :ambiguous(3, _, _)
  expect locate(3, [rival, winner], 9) fails :ambiguous(3, _, _)
}

test "a winner needs a fit of 70%" {
  expect locate(1, [fit(:red, 0, 5, 7000)], 9).score == 7000
  expect locate(1, [fit(:red, 0, 5, 6999)], 9) fails :no_fit(1, 6999)
  expect locate(1, [fit(:red, 0, 5, -10_000)], 9) fails :no_fit(1, -10_000)
}

test "a winner needs a line of the scan on each side" {
  expect locate(2, [fit(:red, 0, each(0, 9))], 9) fails :at_edge(2)
  expect locate(2, [fit(:red, 0, each(1, 8))], 9).score == 9000
}

test "delays count from the color that saw the target first" {
  arrangement = combine([fit(:green, 0, 14), fit(:blue, 0, 10), fit(:red, 0, 19)], 8)
  expect arrangement.delays == Delays { red: 9, green: 4, blue: 0 }
  expect arrangement.outputs.map(route => route.color) == [:green, :blue, :red]
  expect combine([fit(:red, 0, 1), fit(:green, 0, 1), fit(:blue, 0, 65_536)], 8).delays.blue
    == 65_535
}

test "outputs that disagree are refused" {
  expect combine([fit(:red, 0, 1), fit(:red, 0, 1), fit(:blue, 0, 1)], 8) fails :shared_zone
  expect combine(
    [fit(:red, 0, 1), fit(:green, 0, 1), fit(:blue, 0, 65_537)],
    8,
  ) fails :delay_too_long
  left = Color.all.map(color => fit(color, 0, 5))
  expect combine(
    left + [fit(:red, 1, 5), fit(:green, 1, 6), fit(:blue, 1, 5)],
    8,
  ) fails :uneven_delay(:green)
}
