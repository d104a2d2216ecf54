// Puts the steps together: from an arrangement to a plan on the grid, and from that to a drawing.
import ./arrangement { Arrangement }
import ./bundles { Lane }
import ./courses { Course }
import ./markers { Marker, Trouble }
import ./network { Network }
import ./steadiness
import ./strands { Scale, Strand }
import ./streets

// The diagram before it has a size. There's a course and a list of lanes for each route.
pub data Plan { stop_count: Size, courses: List<Course>, lanes: List<List<Lane>> }

// There's a strand for each route, and a marker for each stop.
pub data Drawing {
  scale: Scale,
  strands: List<Strand>,
  markers: List<Marker>,
  troubles: List<Trouble>,
}

// Whether any marker that touches a route which doesn't serve its stop is listed as a trouble.
pub spec fn Drawing.is_honest_about(self, network: Network) -> Bool {
  @markers.size == network.stops.size
    and @strands.size == network.routes.size
    and every stop in 0..@markers.size {
      not @misleads(network, stop) or markers.is_listed(@troubles, stop)
    }
}

pub spec fn Drawing.misleads(self, network: Network, stop: Int) -> Bool {
  marker = @markers.get(stop) else return true
  any at, route in network.routes {
    @strands.get(at) is some(strand)
      and marker.touches(strand, @scale.cell_size())
      and not route.is_due_at(stop)
  }
}

// A route's strand, from the marker of its first stop, which on a ring may have slid either way.
pub fn Drawing.line_of(self, network: Network, route: Size) -> Strand {
  strand = @strands[route]
  dot = @markers[network.routes[route].visits[0].stop].dots.first_where(dot => dot.route == route)
    else panic("a route serves its first stop")
  if strand.is_ring and dot.distance > 0.0 { strand.begun_at(dot.distance) } else { strand }
}

// Whether each course calls at just the stops that its route serves.
pub spec fn Plan.is_for(self, network: Network) -> Bool {
  @stop_count == network.stops.size
    and @courses.size == network.routes.size
    and every at, route in network.routes {
      every stop in 0..network.stops.size { @courses[at].calls_at(stop) == route.is_due_at(stop) }
    }
}

pub fn Plan.new(network: Network, arrangement: Arrangement) -> Plan {
  require streets.are_held(network, arrangement)
  claim result.is_for(network)
  claim every at, route in network.routes { result.courses[at].follows(route, arrangement) }
  claim steadiness.keeps_order(result.courses, result.lanes)

  all = courses.follow_all(network, arrangement)
  prove every at, route in network.routes {
    every stop in 0..network.stops.size { all[at].calls_at(stop) == route.is_due_at(stop) }
  } by {
    courses.calls_are_the_served_stops(all[at], route)
  }

  Plan { stop_count: network.stops.size, courses: all, lanes: bundles.assign_lanes(all) }
}

pub fn Plan.strands(self, scale: Scale) -> List<Strand> {
  List.filled_by(@courses.size, route => strands.draw(@courses[route], @lanes[route], scale))
}

// Everything but the grid is the same size on every exported map.
pub fn export_scale(step: F64) -> Scale {
  Scale { step, pitch: markers.pitch, diagonal_pitch: markers.pitch, rounding: 12.0 }
}

// Draws it for export with a grid step of this length, and with markers for just these stops.
// Those may slide this far from their places.
pub fn Plan.draw(self, step: F64, longest_slide: F64, is_marked: [Bool]) -> Drawing {
  require is_marked.size == @stop_count
  claim result.markers.size == @stop_count and result.strands.size == @courses.size
  claim markers.are_the_troubles(
    result.troubles,
    result.markers,
    result.strands,
    result.scale.cell_size(),
  )
  claim every stop, marker in result.markers {
    every route, course in @courses {
      if marker.touches(result.strands[route], result.scale.cell_size()) {
        course.calls_at(stop) or markers.is_listed(result.troubles, stop)
      }
    }
  }

  scale = export_scale(step)
  lines = @strands(scale)
  (marks, troubles) = markers.draw(is_marked, @courses, lines, scale, longest_slide)
  Drawing { scale, strands: lines, markers: marks, troubles }
}

// Draws it as it's exported if there's no paper. The grid grows with the widest bundle, so that
// bundles on neighboring diagonals, which are 0.7 of a step apart, never overlap, and again if a
// corner needs the room.
pub fn Plan.draw_unfitted(self) -> Drawing {
  claim result.markers.size == @stop_count and result.strands.size == @courses.size
  claim markers.are_the_troubles(
    result.troubles,
    result.markers,
    result.strands,
    result.scale.cell_size(),
  )
  claim every stop, marker in result.markers {
    every route, course in @courses {
      if marker.touches(result.strands[route], result.scale.cell_size()) {
        course.calls_at(stop) or markers.is_listed(result.troubles, stop)
      }
    }
  }

  widest = @lanes.flat_map(lanes => lanes.map(lane => lane.count)).max() else 1
  var scale = export_scale(max(48.0, (1.45 * markers.pitch * F64(widest)).ceil()))
  for route, course in @courses {
    scale.step = strands.least_step(course, @lanes[route], scale).ceil()
  }

  @draw(scale.step, scale.step, List.filled(@stop_count, true))
}
