import vectors { vec2 }
import ./arrangement { Arrangement }
import ./helpers { Tangle, arranged, network_of, town }
import ./network { Network }

test "each strand has its route's color, and a highlighted express fades the stop that it skips" {
  network = network_of("ABC AbC")
  editor = Editor.new(network, arranged(network, "A0,0 C4,0"))
  camera = Camera { center: vec2(2.0, 0.0), level: 7 }
  inks: List<Ink> = [:line(0), :line(1), :solid(1), :solid(2)]
  [local, express] =
    network.routes.map(route => terminal_color(route.color)) else panic("there are two routes")

  whole = Scene.new(editor, camera, none, (20, 3))
  expect inks.map(what => whole.color_of(what)) == [local, express, ink, ink]
  featured = Scene.new(editor, camera, 1, (20, 3))
  expect inks.map(what => featured.color_of(what)) == [faded_line, express, faded_ink, ink]
  expect featured.style_of(1).color == faded_ink and featured.style_of(2).color == ink
}

// Whether the stop is less than three pixels from the next, along a route's line.
fn is_squeezed(editor: Editor, stop: StopId, zoom: F64) -> Bool {
  for index, route in editor.network.routes {
    at = route.visits.find_where(visit => visit.stop == stop) else continue
    distances = editor.plan.courses[index].visits
    return F64(distances[at + 1] - distances[at]) * zoom < 3_000_000.0
  }

  panic("every stop is on a route")
}

// Compares the screen with one that has every marker, at every zoom.
fn check_left_out(network: Network, pins: Arrangement, selected: u8) {
  var editor = Editor.new(network, pins)
  editor.select(selected % network.stops.size)
  window = (80, 30)
  for level in 0..15 {
    camera = Camera { center: editor.spot_of(editor.selected), level }
    is_left_out = List.filled_by(network.stops.size, stop => {
      not pins.is_pinned(stop)
        and stop != editor.selected
        and not editor.unfitted.troubles.any(trouble => trouble.stop() == stop)
        and is_squeezed(editor, stop, camera.zoom())
    })

    scene = Scene.new(editor, camera, none, window)
    for pixel, what in scene.raster.inks {
      (:solid(stop) | :hollow(stop)) = what else continue
      expect not is_left_out[stop]
      passings = scene.raster.passings.get(pixel) else continue
      expect passings.all(passing => network.routes[passing.route].serves(stop))
    }

    for pixel, what in raster.paint(editor.plan.value, pins, camera, window, none).inks {
      if what is :solid(stop) | :hollow(stop) and is_left_out[stop] {
        // The mouse can't pick up a stop that she can't see.
        expect scene.stop_at(pixel.0, pixel.1 / 2) != stop
      } else {
        expect scene.raster.inks.get(pixel) == what
      }
    }

    named = scene.names().map(name => name.stop)
    expect named.has(editor.selected) and not named.any(stop => is_left_out[stop])
  }
}

test "at every zoom, just the minor stops that are too close together are left out" (
  tangle: Tangle,
  selected: u8,
) {
  network = tangle.network()
  check_left_out(network, tangle.arrangement(network), selected)
}

test "in a town, just the minor stops that are too close together are left out" (
  seed: u64,
  selected: u8,
) {
  (network, pins) = town(seed)
  check_left_out(network, pins, selected)
}

test "just the close minor stops are left out by an express, on a diagonal or bend, or in a crowd" {
  network = network_of("ABCDEFG AbCdefG GFEDCBA")
  pins = each("A0,0 G6,0", "A0,0 G6,6", "A0,0 G7,3", "A0,0 C9,0 G12,0", "A0,0 C2,0 G3,0")
  check_left_out(network, arranged(network, pins), each(0, 2))
}
