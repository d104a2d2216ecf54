import ./helpers { arranged, network_of }

test "a route carries straight on through a stop if it can" {
  network = network_of("ABC")
  expect choose(network, arranged(network, "A-3,0 B0,0 C5,2")).get((1, 2)) == :straight_first
  expect choose(network, arranged(network, "A-3,-3 B0,0 C5,2")).get((1, 2)) == :diagonal_first
}

test "a street keeps off other stops and streets" {
  network = network_of("AB CD")
  expect choose(network, arranged(network, "A0,0 B5,2 C2,0 D2,-4")).get((0, 1)) == :diagonal_first
  expect choose(network, arranged(network, "A0,0 B5,2 C-1,0 D9,0")).get((0, 1)) == :diagonal_first
}

test "a bend that's chosen by hand is kept, from either end" {
  network = network_of("ABC")
  var pins = arranged(network, "A-3,0 B0,0 C5,2")
  pins.bends[(2, 1)] = :straight_first
  expect choose(network, pins).get((1, 2)) == :diagonal_first
}
