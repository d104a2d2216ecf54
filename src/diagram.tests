import ./helpers { Tangle, arranged, id, network_of }
import ./shapes { Spot }

fn printed(routes: Str, pins: Str) -> Drawing {
  network = network_of(routes)
  Plan.new(network, arranged(network, pins)).draw_for_print()
}

fn height(marker: Marker) -> F64 {
  (low, high) = marker.pieces[0].bounds()
  high.y - low.y
}

test "a marker widens with each route that serves it" {
  heights = ["ABC", "ABC CBA", "ABC CBA ABC"].map(routes => {
    height(printed(routes, "A0,0 C4,0").markers[1])
  })

  expect heights == [16.0, 31.0, 42.0]
}

test "a marker is split around an express that has to run down the middle" {
  drawing = printed("ABCD AbCE ABCF", "A0,0 C4,0 D6,-2 E6,0 F6,2")
  expect drawing.markers.map(marker => marker.pieces.size) == [1, 2, 1, 1, 1, 1]
  expect drawing.troubles.is_empty()
}

test "a transfer at a fork stays in one piece beside an express" {
  drawing = printed("ABD ABD ABC ABC AbC", "A0,0 B3,0 C6,-3 D6,3")
  expect drawing.markers[1].pieces.size == 1 and drawing.troubles.is_empty()
}

test "a route that only happens to run past a stop gets a strand, and no marker" {
  drawing = printed("ABC AC", "A0,0 C4,0")
  expect drawing.markers[1].dots.map(dot => dot.route) == [0] and drawing.troubles.is_empty()
}

test "a stop slides out from under a route that crosses it" {
  drawing = printed("ABC DE", "A-2,0 C2,0 D0,-2 E0,2")
  spot = drawing.markers[1].dots[0].spot
  expect spot.y == 0.0 and 9.25 <= spot.x < 12.0 and drawing.troubles.is_empty()
}

test "stops with no room are reported" {
  expect printed("ABCDEFGH", "A0,0 H1,0").troubles[0] == :crowded(1, 0)
  expect printed("ABCDEFG HI HI HI", "A-1,0 G1,0 H0,-2 I0,2").troubles.has(:covered(3, 2))
}

// The stops whose markers someone would meet, who followed a strand with a pencil as wide as it.
fn stops_met(drawing: Drawing, route: Size) -> List<Size> {
  var met = List<Size>(), under = List<Size>()
  bounds = drawing.markers.map(marker => {
    shapes.bounds_of(marker.pieces.flat_map(piece => piece.corners))
  })

  for spot in spots_along(drawing.strands[route]) {
    var now = List<Size>()
    for stop, (low, high) in bounds {
      if spot.x < low.x - 12.0 or spot.x > high.x + 12.0 { continue }
      if spot.y < low.y - 12.0 or spot.y > high.y + 12.0 { continue }
      if drawing.markers[stop].pieces.any(piece => {
        shapes.Shape { ..piece, radius: piece.radius + 3.0 }.contains(spot)
      }) {
        now.push(stop)
      }
    }

    met.append(now.filter(stop => not under.has(stop)))
    under = now
  }

  met.dedup()
  met
}

fn spots_along(strand: Strand) -> List<Spot> {
  var spots = List<Spot>()
  for at in 1..strand.vertices.size {
    (from, to) = (strand.vertices[at - 1].spot, strand.vertices[at].spot)
    parts = shapes.whole((to - from).length() / 2.0) + 1
    for part in 0..=parts { spots.push(from.mix(to, F64(part) / F64(parts))) }
  }

  spots
}

test "following a strand meets just its own stops, in order, or there's trouble" (tangle: Tangle) {
  network = tangle.network()
  drawing = Plan.new(network, tangle.arrangement(network)).draw_for_print()
  if not drawing.troubles.is_empty() { return }
  for index, route in network.routes {
    var listed = route.stops()
    listed.dedup()
    expect stops_met(drawing, index) == listed
  }
}

test "a route that drives past its own later stop isn't shown as serving it yet" {
  network = network_of("ACB")
  drawing = printed("ACB", "A0,0 B2,0 C4,0")
  expect drawing.troubles.is_empty()
  expect stops_met(drawing, 0) == ["A", "C", "B"].map(letter => id(network, letter))
}
