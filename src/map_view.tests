import vectors { vec2 }
import ./helpers { arranged, network_of }

test "each strand has its route's color, and a highlighted express fades the stop that it skips" {
  network = network_of("ABC AbC")
  editor = Editor.new(network, arranged(network, "A0,0 C4,0"))
  camera = Camera { center: vec2(2.0, 0.0), level: 7 }
  inks: List<Ink> = [:line(0), :line(1), :solid(1), :solid(2)]
  [local, express] =
    network.routes.map(route => terminal_color(route.color)) else panic("there are two routes")

  whole = Scene.new(editor, camera, none, (20, 3))
  expect inks.map(what => whole.color_of(what)) == [local, express, ink, ink]
  featured = Scene.new(editor, camera, 1, (20, 3))
  expect inks.map(what => featured.color_of(what)) == [faded_line, express, faded_ink, ink]
  expect featured.style_of(1).color == faded_ink and featured.style_of(2).color == ink
}
