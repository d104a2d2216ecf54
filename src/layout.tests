import ./helpers { Tangle, arranged, id, network_of }

test "an arrangement comes back from its file as it was" (tangle: Tangle, bend: Bend) {
  network = tangle.network()
  var before = tangle.arrangement(network)
  before.bends[(0, 1)] = bend
  text = Layout {}.updated(network, before).to_json()
  expect json.decode_saved<Layout>(text).arrange(network) == before
}

test "pins follow their stops' names when the routes change" {
  old_network = network_of("ABC")
  saved = Layout {}.updated(old_network, arranged(old_network, "A0,0 B2,2 C4,0"))
  network = network_of("DC CBA")
  pins = saved.arrange(network)
  expect pins.pins[id(network, "B")] == Point { x: 2, y: 2 } and pins.is_pinned(id(network, "D"))
}

test "a stop that leaves the list gets its pin back when it returns, unless the spot is taken" {
  full = network_of("ABCD")
  reduced = network_of("AD")
  saved = Layout {}.updated(full, arranged(full, "A0,0 B2,2 C4,2 D6,0"))
  pins = saved.updated(reduced, arranged(reduced, "A0,0 D4,2")).arrange(full)
  expect pins == arranged(full, "A0,0 B2,2 D4,2")
}
