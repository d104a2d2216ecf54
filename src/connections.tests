import ./helpers { network_of }

// The letters of the stops where the first route's sheet numbers the second.
fn numbered(routes: Str) -> Text {
  network = network_of(routes)
  stops = numbered_stops(network.routes[0], network.routes[1])
  stops.map(stop => network.stops[stop].upper_ascii()).sorted().join("")
}

test "a shared stretch is numbered at its two ends, whichever way and however often it's driven" {
  expect numbered("ABCDE {each("FBCDG", "GDCBF", "FBCDCBF")}") == "BD"
  expect numbered("FBCDCBF ABCDE") == "BD"
  expect numbered("ABCDEFG ABCHEFG") == "ACEG"
}

test "a route is numbered where it crosses at a stop, and nowhere if there's none in common" {
  expect numbered("WME NMS") == "M" and numbered("AB CD") == ""
}

test "a route is numbered where either route ends, even if the neighbors there are the same" {
  expect numbered("ABCDA FDABG") == "ABD" and numbered("FDABG ABCDA") == "ABD"
}

test "an express isn't numbered at a stop that it skips, or for skipping it" {
  expect numbered("WME NmS") == "" and numbered("ABCDE FbCDG") == "D"
  expect numbered("ABCDE ABcDE") == "AE" and numbered("ABcDE ABCDE") == "AE"
}

test "a route that would have no badge where one can change to it gets one at the first such stop" {
  expect numbered("ABCDEF GeDCbH") == "C"
  expect numbered("GeDCbH ABCDEF") == "D"
}

test "an express's sheet numbers no route at a stop that the express skips" {
  expect numbered("NmS WME") == "" and numbered("NmS MQ") == ""
}
