import ./network { Network }
import ./helpers { Tangle, arranged, id, network_of, town }

// A digit is a route, # is a marker, and o is the hollow in one.
fn picture(routes: Str, pins: Str, camera: Camera, window: Window) -> Text {
  network = network_of(routes)
  arrangement = arranged(network, pins)
  raster = paint(Plan.new(network, arrangement), arrangement, camera, window, none)
  List
    .filled_by(
      2 * window.1,
      y => List
        .filled_by(window.0, x => match raster.inks.get((x, y)) {
          some(:line(route)) => "{route + 1}"
          some(:hollow(_)) => "o"
          some(:solid(_)) => "#"
          none => "."
        })
        .join(""),
    )
    .join("\n")
}

test "strands lie side by side, and an express runs unbroken past a stop" {
  camera = Camera { center: vec2(2.0, 0.0), level: 7 }
  expect picture("ABC AbC ABC", "A0,0 C4,0", camera, (20, 3)) == """
    ....................
    .###.............###
    .#o#2222222222222#o#
    .#o#333333#333333#o#
    .#o#111111#111111#o#
    .###.............###
    """
}

test "a stop that's served one way only is marked on that strand alone" {
  camera = Camera { center: vec2(2.0, 0.0), level: 7 }
  expect picture("ABCbA", "A0,0 B2,0 C4,0", camera, (20, 3)) == """
    ....................
    ....................
    .###.....###.....###
    .#o#11111#o#11111#o#
    .#o#1111111111111###
    .###................
    """
}

test "a stop that's served one way, close to a U-turn, is marked on that strand alone" {
  camera = Camera { center: vec2(2.0, 0.0), level: 7 }
  (routes, pins) = each(("ABCbA", "A0,0 B3,0 C4,0"), ("ABcbA CD", "A0,0 B3,0 C4,0 D8,0"))
  rows = picture(routes, pins, camera, (20, 3)).lines()
  expect rows[3][..17] == ".#o#111111111#o#1"
  expect rows[4][..17] == ".#o#1111111111111"
}

test "at no zoom does a marker cover a route that doesn't serve it" (tangle: Tangle, level: u8) {
  network = tangle.network()
  pins = tangle.arrangement(network)
  raster = paint(
    Plan.new(network, pins),
    pins,
    Camera { center: vec2(0.0, 0.0), level: level % 15 },
    (60, 30),
    none,
  )
  for pixel, passings in raster.passings {
    if raster.inks.get(pixel) is some(:solid(stop) | :hollow(stop)) {
      expect passings.all(passing => network.routes[passing.route].serves(stop))
    }
  }
}

// Names, the mouse and the tests of order all go by the bounds.
test "at no zoom does a marker reach outside its bounds" (tangle: Tangle, seed: u64) {
  network = tangle.network()
  for (routes, pins) in [(network, tangle.arrangement(network)), town(seed)] {
    plan = Plan.new(routes, pins)
    for level in 0..15 {
      raster = paint(plan, pins, Camera { center: vec2(0.0, 0.0), level }, (1000, 500), none)
      for (x, y), what in raster.inks {
        (:solid(stop) | :hollow(stop)) = what else continue
        (low, high) = raster.bounds.get(stop) else panic("the stop has a marker")
        expect low.0 <= x <= high.0 and low.1 <= y <= high.1
      }
    }
  }
}

fn Raster.stands_apart(self, stop: StopId) -> Bool {
  (low, high) = @bounds.get(stop) else panic("the stop has a marker")
  1 == @bounds.count((_, (from, to)) => {
    from.0 <= high.0 and low.0 <= to.0 and from.1 <= high.1 and low.1 <= to.1
  })
}

// The markers that someone would meet, who followed a strand across the screen. Those that overlap
// another have no order to read.
fn Raster.stops_along(self, strand: Strand) -> List<StopId> {
  var met = List<StopId>()
  for at in 1..strand.vertices.size {
    (from, to) = (strand.vertices[at - 1].spot, strand.vertices[at].spot)
    pixels = @pixels_between(from, to).sorted_by(((x, y)) => vec2(F64(x), F64(y)).dot(to - from))
    for pixel in pixels {
      if @inks.get(pixel) is some(:solid(stop) | :hollow(stop)) and @stands_apart(stop) {
        met.push(stop)
      }
    }
  }

  met.dedup()
  met
}

// At every zoom. A marker may be hidden, so this only asks that those that show are in order.
fn check_order(network: Network, pins: Arrangement, left_out: Set<StopId> = Set()) {
  plan = Plan.new(network, pins)
  for level in 0..15 {
    camera = Camera { center: vec2(0.0, 0.0), level }
    raster = paint(plan, pins, camera, (1000, 500), none, left_out)
    for route, strand in plan.strands(scale_at(camera)) {
      // With too little room for a corner, an inner strand zigzags, and can't be followed.
      room = strands.least_step(plan.courses[route], plan.lanes[route], scale_at(camera))
      if room > camera.zoom() { continue }

      var ahead = network.routes[route].stops()
      for stop in raster.stops_along(strand) {
        expect ahead.has(stop)
        ahead = ahead[(ahead.find(stop) else panic("it's there")) + 1..]
      }
    }
  }
}

test "on the screen, no strand meets its stops out of order, or once too often" (tangle: Tangle) {
  network = tangle.network()
  check_order(network, tangle.arrangement(network))
}

test "on the screen, strands meet their stops in order in a town's wide bundles" (
  seed: u64,
  has_rings: Bool,
) {
  (network, pins) = town(seed, has_rings)
  check_order(network, pins)
}

fn minor_stops_but_one(pins: Arrangement, selected: u8) -> Set<StopId> {
  stops = List.filled_by(pins.pins.size, stop => Size(stop))
  Set.of(stops.filter(stop => not pins.is_pinned(stop) and stop != selected % stops.size))
}

// Markers that overlapped a minor stop's now stand apart, and so have an order to read.
test "on the screen, strands meet their stops in order when minor stops are left out" (
  tangle: Tangle,
  seed: u64,
  selected: u8,
) {
  network = tangle.network()
  for (routes, pins) in [(network, tangle.arrangement(network)), town(seed)] {
    check_order(routes, pins, minor_stops_but_one(pins, selected))
  }
}

test "on the screen, stops are in order where a slanted marker ends just short of the next" {
  network = network_of("AB DCaCEFA FA FA FA")
  check_order(network, arranged(network, "A4,3 B6,5 C6,2 D3,2 F3,5"), Set.of([id(network, "E")]))
}

test "every strand of a bundle has pixels of its own, whichever way the street runs" {
  network = network_of("AB" + " BA".repeat(each(1..5)))
  pins = arranged(network, each("A-4,0 B4,0", "A0,-4 B0,4", "A-4,-4 B4,4", "A-4,4 B4,-4"))
  camera = Camera { center: vec2(0.0, 0.0), level: each(4, 7, 10) }
  raster = paint(Plan.new(network, pins), pins, camera, (60, 30), none)
  for route in 0..network.routes.size { expect raster.inks.any((_, what) => what == :line(route)) }

  for _, passings in raster.passings {
    expect passings.all(passing => passing.route == passings[0].route)
  }
}
