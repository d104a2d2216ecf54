import ./helpers { Tangle, arranged, network_of }

test "every key stop gets a pin, no street is closed, and her pins stay" (tangle: Tangle) {
  network = tangle.network()
  after = tangle.arrangement(network)
  for stop, pin in tangle.chosen_pins(network).pins {
    expect pin is none or after.pins[stop] == pin
  }

  for stop, is_key in streets.key_stops(network) { expect after.is_pinned(stop) or not is_key }
  expect not streets.between_pins(network, stop => after.is_pinned(stop)).any(s => s.is_closed())

  var again = copy after
  complete(network, edit again)
  expect again.pins == after.pins
}

test "a lone route is laid out as a level line" {
  network = network_of("ABCDE")
  var pins = arranged(network, "")
  complete(network, edit pins)
  (from, to) = (pins.place_of(0), pins.place_of(4))
  expect from.y == to.y and (from.x - to.x).abs() == 8 and not pins.is_pinned(2)
}

test "a circular route is opened into a ring" {
  network = network_of("ABCDEFGHA")
  var pins = arranged(network, "")
  complete(network, edit pins)
  expect pins.pins.map(pin => pin is not none)
    == [true, false, true, false, true, false, true, false]
}

test "a new stop finds room beside the edge of the grid" {
  network = network_of("AB BC")
  var pins = arranged(network, "A9997,9999 B9999,9999")
  complete(network, edit pins)
  expect pins.is_pinned(2)
}
