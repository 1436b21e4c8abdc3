// How far `split` has got with a line.
part of shuffle

spec data Sent { samples: [u8], routes: [Route], zone_width: Int }

spec fn Sent.has_own_zones(self) -> Bool {
  every a, one in @routes {
    one.zone < @routes.size / 3
      and every b, other in @routes { a == b or one.color != other.color or one.zone != other.zone }
  }
}

// An output's samples for the clocks `from..to` are in their places.
spec fn Sent.is_placed(self, planes: [u8], output: Int, from: Int, to: Int) -> Bool {
  @routes.get(output) is some(route) and every clock in from..to {
    @samples.get(clock * @routes.size + output) is some(sample)
      and planes.get(place(route, clock, @routes.size / 3, @zone_width)) == sample
  }
}

// The outputs before `output` have `more` samples in their places, and the rest have `fewer`.
spec fn Sent.are_placed(self, planes: [u8], output: Int, more: Int, fewer: Int) -> Bool {
  every each in 0..@routes.size {
    @is_placed(planes, each, 0, if each < output { more } else { fewer })
  }
}

// An output's samples for the clocks `from..to` went to their places, and nothing else changed.
spec fn Sent.has_stored(self, before: [u8], planes: [u8], output: Int, from: Int, to: Int) -> Bool {
  route = @routes.get(output) else return false
  low = place(
    route,
    if route.direction is :forward { from } else { to - 1 },
    @routes.size / 3,
    @zone_width,
  )
  @is_placed(planes, output, from, to)
    and planes.size == before.size
    and every at in 0..planes.size { low <= at < low + to - from or planes[at] == before[at] }
}

// Storing one output's samples disturbs no other's.
proof fn placed_more(line: Sent, before: [u8], planes: [u8], output: Int, from: Int, to: Int) {
  require line.has_own_zones(), 0 <= from <= to <= line.zone_width
  require line.are_placed(before, output, to, from),
    line.has_stored(before, planes, output, from, to)
  claim line.are_placed(planes, output + 1, to, from)

  Sent { routes, zone_width, .. } = line
  prove every other in 0..routes.size {
    line.is_placed(planes, other, 0, if other <= output { to } else { from })
  }
}
