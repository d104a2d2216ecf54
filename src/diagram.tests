import ./grid { Heading, Point }
import ./helpers {
  Tangle, arranged, drawing_of, id, is_circular, laps_again, network_of, plan_of, town,
}
import ./shapes { Rect, Spot }

fn drawn(routes: Str, pins: Str) -> Drawing { drawing_of(network_of(routes), pins) }

fn height(marker: Marker) -> F64 { marker.pieces[0].bounds().size().y }

test "a marker widens with each route that serves it" {
  heights = ["ABC", "ABC CBA", "ABC CBA ABC"].map(routes => {
    height(drawn(routes, "A0,0 C4,0").markers[1])
  })

  expect heights == [16.0, 31.0, 42.0]
}

test "a marker is split around an express that has to run down the middle" {
  drawing = drawn("ABCD AbCE ABCF", "A0,0 C4,0 D6,-2 E6,0 F6,2")
  expect drawing.markers.map(marker => marker.pieces.size) == [1, 2, 1, 1, 1, 1]
  expect drawing.troubles.is_empty()
}

test "a transfer at a fork stays in one piece beside an express" {
  drawing = drawn("ABD ABD ABC ABC AbC", "A0,0 B3,0 C6,-3 D6,3")
  expect drawing.markers[1].pieces.size == 1 and drawing.troubles.is_empty()
}

test "a route that only happens to run past a stop gets a strand, and no marker" {
  drawing = drawn("ABC AC", "A0,0 C4,0")
  expect drawing.markers[1].dots.map(dot => dot.route) == [0] and drawing.troubles.is_empty()
}

test "a stop slides out from under a route that crosses it" {
  drawing = drawn("ABC DE", "A-2,0 C2,0 D0,-2 E0,2")
  spot = drawing.markers[1].dots[0].spot
  expect spot.y == 0.0 and 9.25 <= spot.x < 12.0 and drawing.troubles.is_empty()
}

test "a ring's first stop slides as one marker, wherever the list begins and whichever way it runs" {
  network = network_of("{each("ABCDEA", "AEDCBA", "CDEABC", "ABCDEABCDEA")} FG")
  drawing = drawing_of(network, "E0,0 A4,0 B8,0 C8,6 D0,6 F4,-3 G4,3")
  [piece] = drawing.markers[id(network, "A")].pieces else panic("it has one piece")
  expect 9.25 <= piece.center().x - 4.0 * drawing.scale.step < 24.0 and drawing.troubles.is_empty()
  expect stops_met(network, drawing, 0) == network.routes[0].stops()
}

test "stops with no room are reported" {
  expect drawn("ABCDEFGH", "A0,0 H1,0").troubles[0] == :crowded(1, 0)
  expect drawn("ABCDEFG HI HI HI", "A-1,0 G1,0 H0,-2 I0,2").troubles.has(:covered(3, 2))
}

// The stops whose markers someone would meet, who followed a strand with a pencil as wide as it.
fn stops_met(network: Network, drawing: Drawing, route: Size) -> List<Size> {
  var met = List<Size>(), under = List<Size>()
  bounds =
    drawing.markers.map(marker => { Rect.around(marker.pieces.flat_map(piece => piece.corners)) })

  for spot in spots_along(drawing.line_of(network, route)) {
    var now = List<Size>()
    for stop, rect in bounds {
      if spot.x < rect.low.x - 12.0 or spot.x > rect.high.x + 12.0 { continue }
      if spot.y < rect.low.y - 12.0 or spot.y > rect.high.y + 12.0 { continue }
      if drawing.markers[stop].pieces.any(piece => {
        shapes.Shape { ..piece, radius: piece.radius + 3.0 }.contains(spot)
      }) {
        now.push(stop)
      }
    }

    met.append(now.filter(stop => not under.has(stop)))
    under = now
  }

  met.dedup()
  met
}

fn spots_along(strand: Strand) -> List<Spot> {
  var spots = List<Spot>()
  for at in 1..strand.vertices.size {
    (from, to) = (strand.vertices[at - 1].spot, strand.vertices[at].spot)
    parts = shapes.whole((to - from).length() / 2.0) + 1
    for part in 0..=parts { spots.push(from.mix(to, F64(part) / F64(parts))) }
  }

  spots
}

test "following a strand meets just its own stops, in order, or there's trouble" (tangle: Tangle) {
  network = tangle.network()
  drawing = Plan.new(network, tangle.arrangement(network)).draw_unfitted()
  if not drawing.troubles.is_empty() { return }
  for index, route in network.routes {
    var listed = route.stops()
    listed.dedup()
    expect stops_met(network, drawing, index) == listed
  }
}

test "a route that drives past its own later stop isn't shown as serving it yet" {
  network = network_of("ACB")
  drawing = drawn("ACB", "A0,0 B2,0 C4,0")
  expect drawing.troubles.is_empty()
  expect stops_met(network, drawing, 0) == ["A", "C", "B"].map(letter => id(network, letter))
}

// One step of a route, and the middle of it as a distance along the route's strand.
data Stride { route: Size, from: Point, to: Point, heading: Heading, middle: F64 }

fn strides(plan: Plan, scale: Scale) -> List<Stride> {
  var found = List<Stride>()
  for route, course in plan.courses {
    points = grid.points_along(course.start, course.steps)
    var distance = 0
    for at, step in course.steps {
      middle = scale.pixels(distance + step.length / 2)
      found.push(Stride { route, from: points[at], to: points[at + 1], heading: step, middle })
      distance += step.length
    }
  }

  found
}

// The corners of a strand between two distances along it.
fn part_between(strand: Strand, from: F64, to: F64) -> List<Spot> {
  inner = strand.vertices.filter(vertex => from < vertex.distance < to).map(vertex => vertex.spot)
  [strand.locate(from).1] + inner + [strand.locate(to).1]
}

fn do_lines_touch(a: [Spot], b: [Spot]) -> Bool {
  radius = markers.line_width / 2.0
  for i in 1..a.size {
    mine = shapes.capsule(a[i - 1], a[i], radius)
    for j in 1..b.size {
      if mine.touches(shapes.capsule(b[j - 1], b[j], radius)) { return true }
    }
  }

  false
}

fn is_sharp_turn(a: Stride, b: Stride?) -> Bool {
  b is some(other) and a.heading.turn_to(other.heading).abs() == 3
}

// The stride that's this many further along the same route, which may be around a ring.
fn stride_from(all: [Stride], at: Size, steps: Int, network: Network) -> Stride? {
  route = all[at].route
  own = all.filter(stride => stride.route == route)
  next = at - all.count(stride => stride.route < route) + steps
  own.get(if is_circular(network.routes[route]) { next.floor_mod(own.size) } else { next })
}

// The points that two strands reach together and leave together, but where they touch or cross.
fn knots(network: Network, pins: Arrangement) -> List<Point> {
  plan = Plan.new(network, pins)
  drawing = plan.draw_unfitted()
  all = strides(plan, drawing.scale)
  var found = List<Point>(), parts = Map<(Point, Point, Point), List<List<Spot>>>()
  for at, a in all {
    b = stride_from(all, at, 1, network) else continue
    is_closing = b.middle < a.middle
    if is_closing and laps_again(plan.courses[a.route]) { continue }

    // A sharp corner takes up most of a step, and a route that leaves there may cross the others.
    // So next to one, a strand is only followed as far as the point itself.
    half_step = drawing.scale.pixels(a.heading.length / 2)
    is_straight = a.heading == b.heading
    is_near_start = is_straight and is_sharp_turn(a, stride_from(all, at, -1, network))
    is_near_end = is_straight and is_sharp_turn(b, stride_from(all, at, 2, network))
    from = if is_near_start { a.middle + half_step } else { a.middle }
    to = if is_near_end { b.middle - half_step } else { b.middle }

    strand = drawing.strands[a.route]
    part = if is_closing {
      part_between(strand, from, a.middle + half_step) + part_between(strand, 0.0, to)
    } else {
      part_between(strand, from, to)
    }

    for way in Set.of([(a.from, a.to, b.to), (b.to, a.to, a.from)]) {
      edit others = parts.get_or_insert(way, [])
      if others.any(other => do_lines_touch(part, other)) { found.push_unique(a.to) }
      others.push(part)
    }
  }

  found
}

test "strands that go through a point together never touch there" (tangle: Tangle) {
  network = tangle.network()
  expect knots(network, tangle.arrangement(network)) == []
}

test "in a town's wide bundles, strands that go through a point together never touch there" (
  seed: u64,
) {
  (network, pins) = town(seed)
  expect knots(network, pins) == []
}

test "strands that go on together never touch where a ring's list begins" (seed: u64) {
  (network, pins) = town(seed, true)
  expect knots(network, pins) == []
}

test "strands that go on together never touch at sharp corners that are a single step apart" {
  network = network_of("ABCD DCBA ".repeat(each(1..7)))
  pins = each("A0,0 B1,0 C0,1 D1,1", "A0,0 B1,0 C0,1 D0,-1", "A0,0 B5,0 C4,1 D9,1")
  expect knots(network, arranged(network, pins)) == []
}

test "the grid only grows for a sharp corner if the streets beside it are short" {
  routes = "ABC ".repeat(5)
  expect drawn(routes, "A0,0 B3,0 C0,3").scale.step == drawn(routes, "A0,0 C6,0").scale.step
}

test "a marker never slides more than a step from its due place" (tangle: Tangle) {
  network = tangle.network()
  plan = Plan.new(network, tangle.arrangement(network))
  drawing = plan.draw_unfitted()
  for route, course in plan.courses {
    for call in course.calls {
      due = drawing.scale.pixels(call.distance)
      is_closing =
        is_circular(network.routes[route]) and (call.distance == 0 or call == course.calls.last())
      places = if is_closing { [0.0, drawing.strands[route].length()] } else { [due, due] }
      expect drawing.markers[call.stop].dots.any(dot => {
        dot.route == route
          and places.any(place => (dot.distance - place).abs() < drawing.scale.step + 0.001)
      })
    }
  }
}

test "a stop that would have to slide more than a step is reported" {
  // The wide bundles that cross B's street leave no gap within a step and a half of it.
  routes = "ABC " + "DE FG HI JK LM ".repeat(6)
  pins = "A-4,4 C4,-4 D-4,-2 E2,4 F-3,-2 G2,3 H-2,-2 I2,2 J-2,-3 K3,2 L-2,-4 M4,2"
  expect drawn(routes, pins).troubles.any(trouble => trouble is :covered(1, _))
}

test "only the stops that are marked can lack room, and a wider grid gives them some" {
  plan = plan_of("ABCDEFGH", "A0,0 H1,0")
  drawing = plan.draw(48.0, 48.0, List.filled_by(8, stop => stop is 0 | 6 | 7))
  expect drawing.markers.map(marker => marker.pieces.size) == [1, 0, 0, 0, 0, 0, 1, 1]
  expect drawing.troubles == [:crowded(7, 6)]
  expect plan.draw(120.0, 48.0, List.filled(8, true)).troubles == []
}
