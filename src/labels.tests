import ./diagram { Plan }
import ./helpers { arranged, first_arrangement, network_of, sample }

test "no name in the sample town touches a line, a marker or another name" {
  network = sample()
  drawing = Plan.new(network, first_arrangement(network)).draw_for_print()
  expect drawing.troubles.is_empty()

  outlines = place(network, drawing).map(label => label.outline())
  ink = drawing.strands.flat_map(strand => strand.segments(markers.line_width))
    + drawing.markers.flat_map(marker => marker.pieces)
  for at, outline in outlines {
    expect not (ink + outlines[..at]).any(shape => shape.touches(outline))
  }
}

test "a name goes beside an upright line, and a route's ends get its badge" {
  network = network_of("ABC CD")
  all = place(network, Plan.new(network, arranged(network, "A0,0 C0,4 D0,6")).draw_for_print())
  expect all[1].anchor == :start and all[1].center.y == 96.0
  expect all.map(label => label.badges) == [[0], [], [0, 1], [1]]
}

test "a stop that isn't marked isn't named" {
  network = network_of("ABC CD")
  drawing =
    Plan.new(network, arranged(network, "A0,0 C0,4 D0,6")).draw(48.0, [false, false, true, true])
  expect place(network, drawing).map(label => label.stop) == [2, 3]
}
