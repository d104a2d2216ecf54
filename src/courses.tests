import ./helpers { Tangle, arranged, network_of }

fn courses_of(routes: Str, pins: Str) -> List<Course> {
  network = network_of(routes)
  follow_all(network, arranged(network, pins))
}

fn distances(course: Course) -> List<Int> { course.calls.map(call => call.distance) }

test "minor stops are spaced evenly between each two pins" {
  expect distances(courses_of("ABCDEF", "A0,0 D6,0 F7,0")[0])
    == [0, 2_000_000, 4_000_000, 6_000_000, 6_500_000, 7_000_000]
}

test "spacing goes by true length, around a bend" {
  expect distances(courses_of("ABC", "A0,0 C3,1")[0]) == [0, 1_707_107, 3_414_214]
}

test "an express drives the same street, and has no call at a stop that it skips" {
  [local, express] = courses_of("ABCD DcBA", "A0,0 D6,3") else panic("there are two routes")
  expect express.calls.map(call => call.stop) == [3, 1, 0]
  expect grid.points_along(express.start, express.steps).reversed()
    == grid.points_along(local.start, local.steps)
}

test "a route drives past a later stop and comes back, if that's the listed order" {
  course = courses_of("ACB", "A0,0 B1,0 C2,0")[0]
  expect course.steps == [:east, :east, :west] and distances(course) == [0, 2_000_000, 3_000_000]
}

test "every route reaches each of its pinned stops exactly at the pin, in order" (tangle: Tangle) {
  network = tangle.network()
  pins = tangle.arrangement(network)
  for course in follow_all(network, pins) {
    var reached = Map.of_pairs([(0, course.start)]), distance = 0, point = course.start
    for step in course.steps {
      distance += step.length
      point = Point { x: point.x + step.dx, y: point.y + step.dy }
      reached[distance] = point
    }

    for at, call in course.calls {
      if pins.is_pinned(call.stop) { expect reached.get(call.distance) == pins.pins[call.stop] }
      if at > 0 { expect course.calls[at - 1].distance < call.distance }
    }

    expect course.calls.first()?.distance == 0 and course.calls.last()?.distance == distance
  }
}

// The claims let each route choose its own bends, which would put a minor stop in two places.
test "all the routes on a street take the same line, whichever way they drive" (tangle: Tangle) {
  network = tangle.network()
  pins = tangle.arrangement(network)
  var lines = Map<Hop, List<Point>>()
  for index, course in follow_all(network, pins) {
    (visits, points) = (network.routes[index].visits, course.points())
    var last_pin = 0, taken = 0
    for at in 1..visits.size {
      to = pins.pins[visits[at].stop] else continue
      count = points[taken..].find(to) else panic("a course reaches its pins")
      line = copy points[taken..taken + count + 1]
      expect lines.get_or_insert((visits[last_pin].stop, visits[last_pin + 1].stop), line) == line
      back = line.reversed()
      expect lines.get_or_insert((visits[at].stop, visits[at - 1].stop), back) == back
      (last_pin, taken) = (at, taken + count)
    }
  }
}
