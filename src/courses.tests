import ./helpers { arranged, network_of }

fn courses_of(routes: Str, pins: Str) -> List<Course> {
  network = network_of(routes)
  follow_all(network, arranged(network, pins))
}

fn distances(course: Course) -> List<Int> { course.calls.map(call => call.distance) }

test "minor stops are spaced evenly between each two pins" {
  expect distances(courses_of("ABCDEF", "A0,0 D6,0 F7,0")[0])
    == [0, 2_000_000, 4_000_000, 6_000_000, 6_500_000, 7_000_000]
}

test "spacing goes by true length, around a bend" {
  expect distances(courses_of("ABC", "A0,0 C3,1")[0]) == [0, 1_707_107, 3_414_214]
}

test "an express drives the same street, and has no call at a stop that it skips" {
  [local, express] = courses_of("ABCD DcBA", "A0,0 D6,3") else panic("there are two routes")
  expect express.calls.map(call => call.stop) == [3, 1, 0]
  expect grid.points_along(express.start, express.steps).reversed()
    == grid.points_along(local.start, local.steps)
}

test "a route drives past a later stop and comes back, if that's the listed order" {
  course = courses_of("ACB", "A0,0 B1,0 C2,0")[0]
  expect course.steps == [:east, :east, :west] and distances(course) == [0, 2_000_000, 3_000_000]
}
