// What adding one street to a course keeps true.
part of courses

spec fn are_due(pins: [Point?], distances: [Int]) -> Bool {
  every at, distance in distances { is_due(pins, at, distance) }
}

proof fn a_street_is_evenly_spaced(pins: [Point?], behind: [Int], ahead: [Int]) {
  spec from = behind.size - 1
  spec to = from + ahead.size

  require are_due(pins, behind), is_street(pins, from, to)
  require every at in 0..ahead.size {
    ahead[at] == share(distance_to(pins, from), distance_to(pins, to), at + 1, ahead.size)
  }

  require ahead[ahead.size - 1] == distance_to(pins, to)

  claim are_due(pins, behind + ahead)
}

spec fn reaches_all(start: Point, steps: [Heading], pins: [Point?], count: Int) -> Bool {
  every at in 0..min(count, pins.size) {
    if pins[at] is some(point) { reaches(start, steps, point, distance_to(pins, at)) }
  }
}

proof fn a_street_reaches_its_pin(
  start: Point,
  steps: [Heading],
  street: [Heading],
  pins: [Point?],
  at: Int,
  pin: Point,
) {
  require 0 <= at < pins.size, pins[at] == pin, reaches_all(start, steps, pins, at)
  require grid.leads_to(start, steps + street, pin)
  require (steps + street).sum(step => step.length) == distance_to(pins, at)
  claim reaches_all(start, steps + street, pins, at + 1)
}

pub proof fn calls_are_the_served_stops(course: Course, route: Route) {
  require course.calls_in_order(route)
  claim every stop: StopId { course.calls_at(stop) == route.is_due_at(stop) }
}
