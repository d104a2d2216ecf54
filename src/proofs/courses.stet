// What adding one street to a course keeps true.
part of courses

spec fn are_due(pins: [Point?], distances: [Int]) -> Bool {
  every at, distance in distances { is_due(pins, at, distance) }
}

proof fn a_street_is_evenly_spaced(pins: [Point?], behind: [Int], ahead: [Int]) {
  spec from = behind.size - 1
  spec to = from + ahead.size

  require are_due(pins, behind), is_street(pins, from, to)
  require every at in 0..ahead.size {
    ahead[at] == share(distance_to(pins, from), distance_to(pins, to), at + 1, ahead.size)
  }

  require ahead[ahead.size - 1] == distance_to(pins, to)

  claim are_due(pins, behind + ahead)

  prove every at in (from + 1)..to { is_evenly_spaced(pins, at, ahead[at - from - 1]) } by {
    a_minor_stop_has_one_street(pins, from, to, at)
  }
}

proof fn a_minor_stop_has_one_street(pins: [Point?], from: Int, to: Int, at: Int) {
  require is_street(pins, from, to), from < at < to
  claim is_evenly_spaced(
    pins,
    at,
    share(distance_to(pins, from), distance_to(pins, to), at - from, to - from),
  )
}

spec fn reaches_all(start: Point, steps: [Heading], pins: [Point?], count: Int) -> Bool {
  every at in 0..min(count, pins.size) {
    if pins[at] is some(point) { reaches(start, steps, point, distance_to(pins, at)) }
  }
}

proof fn a_street_reaches_its_pin(
  start: Point,
  steps: [Heading],
  street: [Heading],
  pins: [Point?],
  at: Int,
  pin: Point,
) {
  require 0 <= at < pins.size, pins[at] == pin, reaches_all(start, steps, pins, at)
  require grid.leads_to(start, steps + street, pin)
  require (steps + street).sum(step => step.length) == distance_to(pins, at)
  claim reaches_all(start, steps + street, pins, at + 1)

  a_line_reaches_its_end(start, steps + street, pin)
  prove every earlier in 0..at {
    if pins[earlier] is some(point) {
      reaches(start, steps + street, point, distance_to(pins, earlier))
    }
  } by {
    a_longer_line_still_reaches(
      start,
      steps,
      street,
      pins[earlier] else pin,
      distance_to(pins, earlier),
    )
  }
}

proof fn a_line_reaches_its_end(start: Point, steps: [Heading], end: Point) {
  require grid.leads_to(start, steps, end)
  claim reaches(start, steps, end, steps.sum(step => step.length))

  prove steps[..steps.size] == steps
}

proof fn a_longer_line_still_reaches(
  start: Point,
  steps: [Heading],
  more: [Heading],
  point: Point,
  distance: Int,
) {
  require reaches(start, steps, point, distance)
  claim reaches(start, steps + more, point, distance)

  prove every count in 0..=steps.size { (steps + more)[..count] == steps[..count] }
}

pub proof fn calls_are_the_served_stops(course: Course, route: Route) {
  require course.calls_in_order(route)
  claim every stop: StopId { course.calls_at(stop) == route.is_due_at(stop) }

  served = route.visits.filter(visit => visit.is_served)
  prove every stop: StopId {
    course.calls_at(stop) == course.calls.map(call => call.stop).has(stop)
  }

  prove every stop: StopId {
    route.is_due_at(stop) == served.map(visit => visit.stop).has(stop)
  }
}
