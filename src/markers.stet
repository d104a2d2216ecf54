// Draws each stop's marker for the exported map, over the strands that serve it and off all others.
part troubles, proofs/markers

import ./courses { Course }
import ./grid { Heading }
import ./network { Network, StopId }
import ./shapes { Index, Shape, Spot }
import ./strands { Neighbors, Scale, Strand }

// Where one route calls at a stop. It may slide between the distances `earliest` and `latest`
// without passing the route's other stops.
pub data Dot {
  route: Size,
  segment: Size,
  spot: Spot,
  distance: F64,
  earliest: F64,
  latest: F64,
  // At a ring's seam, the segment at the strand's other end, which leads to the dot too.
  far_segment: Size? = none,
}

// A marker is one piece, unless a route that skips the stop runs through the middle of it.
// It has no piece on a sheet that doesn't mark the stop.
pub data Marker { dots: List<Dot>, pieces: List<Shape> }

// Something that would mislead a passenger, and that only moving a stop can mend.
pub type Trouble = covered(stop: StopId, route: Size) | crowded(stop: StopId, other: StopId)

pub fn Trouble.stop(self) -> StopId {
  match self {
    :covered(stop, _) | :crowded(stop, _) => stop
  }
}

pub fn Trouble.describe(self, network: Network) -> Text {
  match self {
    :covered(stop, route) =>
      "route {network.routes[route].number} runs over {network.stops[stop]} without stopping"
    :crowded(stop, other) => "{network.stops[stop]} is too close to {network.stops[other]}"
  }
}

pub fn Marker.is_shown(self) -> Bool { not @pieces.is_empty() }

// One shape around all of its pieces.
pub fn Marker.outline(self) -> Shape { piece_over(@dots, @pieces[0].radius) }

// Thin bars that join its pieces. They pass under the strands between them.
pub fn Marker.ties(self) -> List<Shape> {
  var bars = List<Shape>()
  for at, piece in @pieces {
    center = piece.center()
    nearest = @pieces[..at].min_by(other => (other.center() - center).length()) else continue
    bars.push(shapes.capsule(center, nearest.center(), tie_radius))
  }

  bars
}

// In the exported map's pixels. A marker beside a route that skips it is narrow, so that it fits
// between the strands on either side.
pub const line_width = 6.5
pub const pitch = 11.0
const usual_radius = 8.0
pub const transfer_radius = 10.0
const narrow_radius = 6.0
const tie_radius = 1.0

// A dot slides out from under another route in this many tries, unless they'd be under a pixel
// apart.
const most_slide_tries = 40

pub spec fn Marker.touches(self, strand: Strand, cell_size: F64) -> Bool {
  any piece in @pieces {
    any segment in 0..strand.vertices.size { runs_under(strand, segment, piece, cell_size) }
  }
}

pub spec fn has_route(dots: [Dot], route: Int) -> Bool {
  any dot in dots { dot.route == route }
}

// Returns a marker for each stop, and what's wrong with them. `longest_slide` is in pixels.
pub fn draw(
  is_marked: [Bool],
  courses: [Course],
  strands: [Strand],
  scale: Scale,
  longest_slide: F64,
) -> (List<Marker>, List<Trouble>) {
  claim result.0.size == is_marked.size
    and are_the_troubles(result.1, result.0, strands, scale.cell_size())
  claim every stop, marker in result.0 {
    every route, course in courses { has_route(marker.dots, route) == course.calls_at(stop) }
  }

  // A marker that's on a strand with no dot of its own never goes unreported.
  claim every stop, marker in result.0 {
    every route, strand in strands {
      if marker.touches(strand, scale.cell_size()) {
        has_route(marker.dots, route) or is_listed(result.1, stop)
      }
    }
  }

  lines = Lines.new(strands, scale)
  wanted = dots_by_stop(is_marked.size, courses, strands, scale)
  markers = List.filled_by(wanted.size, stop => if is_marked[stop] {
    lines.marker(wanted[stop], longest_slide)
  } else {
    Marker { dots: wanted[stop], pieces: [] }
  })

  troubles = lines.troubles(markers)
  prove every stop in 0..markers.size {
    every route, strand in strands {
      if has_room(markers, stop, strands, scale.cell_size())
          and markers[stop].touches(strand, scale.cell_size()) {
        has_route(markers[stop].dots, route)
      }
    }
  }

  (markers, troubles)
}

pub fn dots_by_stop(
  stop_count: Size,
  courses: [Course],
  strands: [Strand],
  scale: Scale,
) -> List<List<Dot>> {
  claim result.size == stop_count
  claim every stop, dots in result {
    every route, course in courses { has_route(dots, route) == course.calls_at(stop) }
  }

  var dots = List.filled(stop_count, List<Dot>())
  for route, course in courses {
    distances = course.calls.map(call => scale.pixels(call.distance))
    for at, call in course.calls {
      invariant every stop in 0..stop_count {
        every other in 0..courses.size {
          has_route(dots[stop], other)
            == if other == route {
              any done in 0..at { course.calls[done].stop == stop }
            } else {
              other < route and courses[other].calls_at(stop)
            }
        }
      }

      dots[call.stop].push(dot_of(route, strands[route], at, distances))
    }
  }

  dots
}

// `calls` has the distance of each of the route's calls.
fn dot_of(route: Size, strand: Strand, at: Size, calls: [F64]) -> Dot {
  claim result.route == route

  Neighbors { previous, here, next, is_seam } = strand.neighbors_of(at, calls)
  (segment, spot) = strand.locate(here)
  earliest = here - 0.45 * (here - previous)
  latest = here + 0.45 * (next - here)
  far_segment: Size? = if is_seam { strand.segment_across_seam(here) } else { none }
  Dot { route, segment, spot, distance: here, earliest, latest, far_segment }
}

fn piece_over(dots: [Dot], radius: F64) -> Shape {
  shapes.box_around(dots.map(dot => dot.spot), radius)
}

fn Lines.fits(self, dots: [Dot], radius: F64) -> Bool {
  piece = piece_over(dots, radius)

  // On a crowded sheet, it's far quicker to find one route that has no dot than all that are there.
  @index.count_touching(piece, 1, id => not dots.any(dot => dot.route == @owners[id].0)) == 0
    and @intruder(piece, dots) is none
}

fn whole_marker(dots: [Dot], radius: F64) -> Marker {
  Marker { dots, pieces: [piece_over(dots, radius)] }
}

// Returns none if that would take it too near the route's next stop.
pub fn Dot.slid(self, strand: Strand, length: F64) -> Dot? {
  distance = @distance + length
  if not (@earliest <= distance <= @latest) { return none }

  along = strand.wrapped(distance)
  (segment, spot) = strand.locate(along)
  far_segment = @far_segment.map(_ => strand.segment_across_seam(distance))
  Dot { ..self, segment, spot, distance: along, far_segment }
}

// Returns none unless the strand leaves the dot with that heading, forward or backward.
fn moved_down(dot: Dot, strand: Strand, heading: Heading, length: F64) -> Dot? {
  claim if result is some(moved) { moved.route == dot.route }

  for side in [1.0, -1.0] {
    moved = dot.slid(strand, side * length) else continue
    away = strand.direction_of(moved.segment) * side
    if away.dot(shapes.direction_of(heading)) > 0.99 { return moved }
  }

  none
}

fn Lines.marker(self, wanted: [Dot], longest_slide: F64) -> Marker {
  // Dots may slide, but none is lost.
  claim have_same_routes(result.dots, wanted)

  is_transfer = wanted.any(dot => dot.route != wanted[0].route)
  for radius in [
    if is_transfer { transfer_radius } else { usual_radius },
    usual_radius,
    narrow_radius,
  ] {
    if @fits(wanted, radius) { return whole_marker(wanted, radius) }
  }

  // Strands fan out at a junction, but a little way down a street they're side by side.
  for share in [0.3, 0.5] {
    for heading in Heading.all {
      dots = wanted.filter_map(
        dot => moved_down(dot, @strands[dot.route], heading, share * longest_slide)
      )
      if is_transfer and dots.size == wanted.size and @fits(dots, narrow_radius) {
        return whole_marker(dots, narrow_radius)
      }
    }
  }

  dots = wanted.map(dot => @slid_clear(dot, @strands[dot.route], longest_slide))
  var groups = List<List<Dot>>()
  for dot in dots {
    if groups.find_where(group => @fits(group + [dot], narrow_radius)) is some(at) {
      groups[at].push(dot)
    } else {
      groups.push([dot])
    }
  }

  Marker { dots, pieces: groups.map(group => piece_over(group, narrow_radius)) }
}

// Slides a dot along its strand to the nearest place where no other strand crosses it, if any.
fn Lines.slid_clear(self, dot: Dot, strand: Strand, longest_slide: F64) -> Dot {
  claim result.route == dot.route

  // Buses in both directions try the same side first, so that their dots stay together.
  ahead = strand.direction_of(dot.segment)
  first_side = if 2.0 * ahead.x + ahead.y > 0.0 { 1.0 } else { -1.0 }
  slide_tries = min(most_slide_tries, shapes.whole(longest_slide) + 1)
  for attempt in 0..=slide_tries {
    for side in [first_side, -first_side] {
      length = side * longest_slide * F64(attempt) / F64(slide_tries)
      moved = dot.slid(strand, length) else continue
      if @fits([moved], narrow_radius) { return moved }
    }
  }

  dot
}
