import ./helpers { Tangle, arranged, network_of }

// A digit is a route, # is a marker, and o is the hollow in one.
fn picture(routes: Str, pins: Str, camera: Camera, window: Window) -> Text {
  network = network_of(routes)
  arrangement = arranged(network, pins)
  raster = paint(Plan.new(network, arrangement), arrangement, camera, window, none)
  List
    .filled_by(
      2 * window.1,
      y => List
        .filled_by(window.0, x => match raster.inks.get((x, y)) {
          some(:line(route)) => "{route + 1}"
          some(:hollow(_)) => "o"
          some(:solid(_)) => "#"
          none => "."
        })
        .join(""),
    )
    .join("\n")
}

test "strands lie side by side, and an express runs unbroken past a stop" {
  camera = Camera { center: vec2(2.0, 0.0), level: 7 }
  expect picture("ABC AbC ABC", "A0,0 C4,0", camera, (20, 3)) == """
    ....................
    .###.............###
    .#o#2222222222222#o#
    .#o#333333#333333#o#
    .#o#111111#111111#o#
    .###.............###
    """
}

test "a stop that's served one way only is marked on that strand alone" {
  camera = Camera { center: vec2(2.0, 0.0), level: 7 }
  expect picture("ABCbA", "A0,0 B2,0 C4,0", camera, (20, 3)) == """
    ....................
    ....................
    .###.....###.....###
    .#o#11111#o#11111#o#
    .#o#1111111111111###
    .###................
    """
}

test "so is one that's close to where its route turns back, whether or not it stops there" {
  camera = Camera { center: vec2(2.0, 0.0), level: 7 }
  (routes, pins) = each(("ABCbA", "A0,0 B3,0 C4,0"), ("ABcbA CD", "A0,0 B3,0 C4,0 D8,0"))
  rows = picture(routes, pins, camera, (20, 3)).lines()
  expect rows[3][..17] == ".#o#111111111#o#1"
  expect rows[4][..17] == ".#o#1111111111111"
}

test "at no zoom does a marker cover a route that doesn't serve it" (tangle: Tangle, level: u8) {
  network = tangle.network()
  pins = tangle.arrangement(network)
  raster = paint(
    Plan.new(network, pins),
    pins,
    Camera { center: vec2(0.0, 0.0), level: level % 15 },
    (60, 30),
    none,
  )
  for pixel, passings in raster.passings {
    if raster.inks.get(pixel) is some(:solid(stop) | :hollow(stop)) {
      expect passings.all(passing => network.routes[passing.route].serves(stop))
    }
  }
}

test "every strand of a bundle has pixels of its own, whichever way the street runs" {
  network = network_of("AB" + " BA".repeat(each(1..5)))
  pins = arranged(network, each("A-4,0 B4,0", "A0,-4 B0,4", "A-4,-4 B4,4", "A-4,4 B4,-4"))
  camera = Camera { center: vec2(0.0, 0.0), level: each(4, 7, 10) }
  raster = paint(Plan.new(network, pins), pins, camera, (60, 30), none)
  for route in 0..network.routes.size { expect raster.inks.any((_, what) => what == :line(route)) }

  for _, passings in raster.passings {
    expect passings.all(passing => passing.route == passings[0].route)
  }
}
