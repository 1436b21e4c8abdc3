import ./rig

const profile: Text = [
  `{"zone_width": 4, "delays": {"red": 0, "green": 2, "blue": 4}, "outputs": [`,
  `{"color": "blue", "zone": 0, "direction": "backward"},`,
  `{"color": "red", "zone": 0, "direction": "forward"},`,
  `{"color": "green", "zone": 0, "direction": "forward"}]}`,
].join("\n")

test "a profile written by hand" {
  arrangement = Arrangement.from_profile(profile)
  expect arrangement.layout() == Layout { zones: 1, zone_width: 4 }
  expect arrangement.outputs[0] == Route { color: :blue, zone: 0, direction: :backward }
  expect Color.all.map(color => arrangement.delays.of(color)) == [0, 2, 4]
}

test "a profile reads back as it was written" (zones: u8, delays: Delays, seed: Int) {
  arrangement = rig.any_camera(1 + zones % 8, 640, delays, seed)
  expect Arrangement.from_profile(arrangement.to_profile()) == arrangement
}

test "a profile that no camera could have is refused" {
  (from, to) = each(
    (`"color": "red"`, `"color": "blue"`),
    (`"red", "zone": 0`, `"red", "zone": 1`),
    (`{"color": "red", "zone": 0, "direction": "forward"},`, ""),
    (`"zone_width": 4`, `"zone_width": 0`),
    (`"green": 2`, `"green": -2`),
    (`"green": 2`, `"green": 2.5`),
    ("backward", "reversed"),
  )

  expect Arrangement.from_profile(profile.replace(from, to)) fails json.Error { .. }
}

expect not reads_each_zone_once([])
expect Delays { red: 9, green: 3, blue: 5 }.spread() == 6
