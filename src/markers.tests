// These judge markers that are made by hand, and so try the wording of the claims too.
import vectors { vec2 }

const scale = Scale { step: 48.0, pitch, diagonal_pitch: pitch, rounding: 0.0 }

fn strand(corners: [(Int, Int)]) -> Strand {
  Strand {
    vertices: corners.map(((x, y)) => strands.Vertex { spot: vec2(F64(x), F64(y)), distance: 0.0 }),
  }
}

// A marker for the first segment of route 0, with a round piece at each of these places.
fn marker(places: [(Int, Int)]) -> Marker {
  spots = places.map(((x, y)) => vec2(F64(x), F64(y)))
  dot = Dot { route: 0, segment: 0, spot: spots[0], distance: 0.0, earliest: 0.0, latest: 0.0 }
  Marker { dots: [dot], pieces: spots.map(spot => shapes.box_around([spot], 6.0)) }
}

// Route 0 goes out along y = 0 and comes back along y = 30, and route 1 runs along y = -30.
fn troubles_of(markers: [Marker]) -> List<Trouble> {
  all = [strand([(0, 0), (200, 0), (200, 30), (0, 30)]), strand([(0, -30), (200, -30)])]
  Lines.new(all, scale).troubles(markers)
}

test "any piece that so much as grazes a route that doesn't call is reported" {
  expect troubles_of([marker([(50, 0), (50, -20)])]) == []
  expect troubles_of([marker([(50, 0), (50, -21)])]) == [:covered(0, 1)]
}

test "a route may turn under its marker, but may not come back through it" {
  expect troubles_of([marker([(200, 0)])]) == []
  expect troubles_of([marker([(50, 0), (50, 30)])]) == [:covered(0, 0)]
}

test "markers may not touch by any of their pieces" {
  (first, second) = (marker([(10, 0), (30, 0)]), marker([(60, 0), (90, 0)]))
  expect troubles_of([first, second, marker([(150, 0), (103, 0)])]) == []
  expect troubles_of([first, second, marker([(150, 0), (101, 0)])]) == [:crowded(2, 1)]
}
