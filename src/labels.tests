import ./diagram { Plan }
import ./helpers { drawing_of, first_arrangement, network_of, plan_of, sample }

test "no name in the sample town touches a line, a marker or another name" {
  network = sample()
  drawing = Plan.new(network, first_arrangement(network)).draw_unfitted()
  expect drawing.troubles.is_empty()

  outlines = place(network, drawing).map(label => label.outline())
  ink = drawing.strands.flat_map(strand => strand.segments(markers.line_width))
    + drawing.markers.flat_map(marker => marker.pieces)
  for at, outline in outlines {
    expect not (ink + outlines[..at]).any(shape => shape.touches(outline))
  }
}

test "a name goes beside an upright line, and a route's ends get its badge" {
  network = network_of("ABC CD")
  all = place(network, drawing_of(network, "A0,0 C0,4 D0,6"))
  expect all[1].anchor == :start and all[1].center.y == 96.0
  expect all.map(label => label.badges) == [[0], [], [0, 1], [1]]
}

test "a name is bold where a route ends, even if it has no badge there" {
  network = network_of("NmS MQ")
  drawing = drawing_of(network, "N0,-4 M0,0 S0,4 Q4,0")
  label = place(network, drawing, OnPaper { featured: 0 })[1]
  expect label.is_bold and label.badges == []
}

test "a stop that isn't marked isn't named" {
  network = network_of("ABC CD")
  drawing = plan_of("ABC CD", "A0,0 C0,4 D0,6").draw(48.0, 48.0, [false, false, true, true])
  expect place(network, drawing).map(label => label.stop) == [2, 3]
}

// A level street of 480 pixels, whose right end has this name.
fn label_within(name: Str, size: Spot) -> Label {
  var network = network_of("AB")
  drawing = drawing_of(network, "A0,0 B10,0")
  network.stops[1] = name
  used = Rect { low: vec2(-8.0, -8.0), high: vec2(488.0, 8.0) }
  all = place(network, drawing, OnPaper { limit: Limit { size, used } })
  if all[1].bounds().fits_in(size) {
    expect used.joined(all[0].bounds()).joined(all[1].bounds()).fits_in(size + vec2(0.001, 0.001))
    expect covered(all, drawing) == []
  }

  all[1]
}

test "a name moves inward only if the diagram would be too large" {
  expect label_within("Harbour", vec2(900.0, 99.0)).bounds().low.x > 488.0
  expect label_within("Harbour", vec2(500.0, 99.0)).bounds().low.x < 480.0
  expect label_within("W".repeat(35), vec2(500.0, 99.0)).width > 490.0
}

test "a name that has moved along has its badge at the end that's nearer to its stop" {
  expect label_within("W".repeat(25), vec2(500.0, 99.0)).anchor == :end
}

test "as a last resort, a name lies across its own marker" {
  network = network_of("AB")
  drawing = drawing_of(network, "A0,0 B10,0")
  marker = drawing.markers[0]
  label = best_place(place(network, drawing)[0], marker, none, tried => {
    if tried.box().touches(marker.pieces[0]) { cost_of_an_overlap } else { cost_of_straying }
  })

  expect covered([label], drawing) == [0] and first_stray([label], drawing) is none
}

test "a name that's too large for the limit keeps its size" {
  expect label_within("W".repeat(40), vec2(500.0, 99.0)).width > 500.0
}

test "a line that's been cut off covers no name" {
  network = network_of("AB CD")
  drawing = drawing_of(network, "A0,0 B9,0 C0,2 D9,2")
  label = Label { ..place(network, drawing)[0], center: vec2(200.0, 96.0) }
  expect covered([label], drawing) == [0]
  expect covered([label], drawing, Rect { low: vec2(0.0, 0.0), high: vec2(500.0, 90.0) }) == []
}

test "a name that lies over nothing but a split marker's tie is covered" {
  pieces = [vec2(0.0, -50.0), vec2(0.0, 50.0)].map(spot => shapes.box_around([spot], 6.0))
  drawing = Drawing {
    scale: diagram.export_scale(48.0),
    strands: [],
    markers: [Marker { dots: [], pieces }],
    troubles: [],
  }

  // The tie reaches a pixel to each side of x = 0, and the name 20 to each side of its center.
  over = Label {
    stop: 0,
    center: vec2(20.9, 0.0),
    width: 40.0,
    tilt: 0.0,
    anchor: :start,
    is_bold: false,
    badges: [],
  }

  expect covered([over], drawing) == [0]
  expect covered([Label { ..over, center: vec2(21.1, 0.0) }], drawing) == []
}
