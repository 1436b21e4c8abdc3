// How a camera is wired: what each output reads, and how far apart the three color rows are.
import json { Json }

pub type Color = red | green | blue
pub type Direction = forward | backward

pub Color is Json
pub Direction is Json

// A scan's header has 16 bits for the number of outputs, and 16 for the width of a zone.
pub type Zones = Int where 1 <= it <= 65_535 / 3
pub type Zone = Int where 0 <= it < 65_535 / 3
pub type ZoneWidth = Int where 1 <= it <= 65_535

// Each color row is cut into zones of equal width, and each zone has an output of its own.
pub data Layout { zones: Zones, zone_width: ZoneWidth }

pub fn Layout.outputs(self) -> Size { 3 * @zones }
pub fn Layout.width(self) -> Size { @zones * @zone_width }
pub fn Layout.samples_per_line(self) -> Size { 3 * @width() }

pub Layout is Shown {
  fn text(self) -> Text {
    "{@outputs()} outputs of {@zone_width.with_noun("pixel", "pixels")}"
  }
}

// What one output reads. Zone 0 is at the left, and forward is from left to right.
pub data Route { color: Color, zone: Zone, direction: Direction }

pub Route is Json

pub Route is Shown {
  fn text(self) -> Text { "{@color.name} zone {@zone} {@direction.name}" }
}

// If a row with no delay sees a tooth on line n, a row with delay d sees it on line n + d.
pub data Delays { red: u16, green: u16, blue: u16 }

pub Delays is Json

pub fn Delays.of(self, color: Color) -> Size {
  match color {
    :red => @red
    :green => @green
    :blue => @blue
  }
}

pub fn Delays.longest(self) -> Size { max(@red, max(@green, @blue)) }

// The number of lines between the first row to see a tooth and the last.
pub fn Delays.spread(self) -> Size { @longest() - min(@red, min(@green, @blue)) }

// All that calibration finds, and all that assembly needs. It's saved as the camera's profile.
// `outputs` is in the order in which the outputs take turns in a line.
pub data Arrangement { zone_width: ZoneWidth, delays: Delays, outputs: Routes }

pub Arrangement is Json { is_saved = true }

pub type Routes = List<Route>
  where reads_each_zone_once(it), "must read each zone of each color exactly once"

pub fn reads_each_zone_once(routes: [Route]) -> Bool {
  zones = routes.size / 3
  zones > 0
    and routes.size == 3 * zones
    and routes.all(route => route.zone < zones)
    and Set.of(routes.map(route => (route.color, route.zone))).size == routes.size
}

pub fn Arrangement.layout(self) -> Layout {
  Layout { zones: @outputs.size / 3, zone_width: @zone_width }
}

pub fn Arrangement.to_profile(self) -> Text { json.pretty(json.encode(self)) + "\n" }

pub fn Arrangement.from_profile(profile: [u8]) -> Arrangement {
  json.decode_strict<Arrangement>(profile)
}
