import ./helpers { arranged, network_of }

fn letters(network: Network, stops: [StopId]) -> Text {
  stops.map(stop => network.stops[stop]).join("")
}

fn keys_of(routes: Str) -> Text {
  network = network_of(routes)
  is_key = key_stops(network)
  letters(network, List.filled_by(is_key.size, stop => Size(stop)).filter(stop => is_key[stop]))
}

test "a key stop is where streets meet, or a route ends or turns back" {
  expect keys_of("ABCD") == "AD"
  expect keys_of("ABCDE FCG") == "ACEFG"
  expect keys_of("ABCDE ABC") == "ACE"
  expect keys_of("ABCDE ABCBA") == "ACE"
  expect keys_of("ABCDE AbcdE") == "AE"
}

test "a street that several routes drive, either way, is listed once" {
  network = network_of("ABCDE EdcbA CF")
  pins = arranged(network, "A0,0 C2,0 E4,0 F2,2")
  found = between_pins(network, stop => pins.is_pinned(stop))
  expect found.map(street => letters(network, street.stops)) == ["ABC", "CDE", "CF"]
}
