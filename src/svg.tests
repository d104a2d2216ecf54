import ./diagram { Plan }
import ./helpers { arranged, network_of }
import ./route_list

fn map_of(network: Network, pins: Str, featured: Size?) -> Text {
  drawing = Plan.new(network, arranged(network, pins)).draw_for_print()
  Sheet.new(network, drawing).map(featured)
}

fn line_with(page: Str, text: Str) -> Text {
  page.lines().first_where(line => line.contains(text)) else panic("there's no {text}")
}

test "the network map has each route's strand in its color, and each stop on the right ones" {
  page = map_of(network_of("ABC AbC"), "A0,0 C4,0", none)
  expect page.contains(`points="0.00,5.50 192.00,5.50" fill="none" stroke="#d7263d"`)
  expect page.contains(`points="0.00,-5.50 192.00,-5.50" fill="none" stroke="#1b6fd1"`)
  expect line_with(page, ">B<").contains("96.00,5.50") and not page.contains("96.00,-5.50")
  expect not page.contains(faded_line) and not page.contains(faded_ink)
}

test "a route's map fades the other routes, and the stops that it skips" {
  page = map_of(network_of("ABC AbC"), "A0,0 C4,0", 1)
  expect page.contains("#1b6fd1") and not page.contains("#d7263d")
  expect page.contains("<title>Bus network: 2</title>")
  expect line_with(page, ">A<").contains(ink) and not line_with(page, ">B<").contains(ink)
}

test "names are escaped" {
  network = route_list.parse("title: <T>\nroute: 1&2 \"R\"\nA\nB\n<script> & Co\nA")
  page = map_of(network, "A0,0 B4,0", none)
  expect page.contains("&lt;script&gt; &amp; Co") and not page.contains("<script")
  expect page.contains("1&amp;2") and not page.contains("<T>")
}
