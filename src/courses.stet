// Follows each route over the grid, and finds how far along that line each of its stops is.
part proofs/courses

import ./arrangement { Arrangement, Hop }
import ./bends
import ./grid { Bend, Heading, Point }
import ./network { Network, Route, StopId, Visit }

// A route's halt at a stop that it serves. `distance` is measured along its course.
pub data Call { stop: StopId, distance: Int }

pub data Course {
  start: Point,
  steps: List<Heading>,
  calls: List<Call>,
  // The distance to each stop on its way, whether it calls there or drives past.
  visits: List<Int> = [],
  skips_stops: Bool = false,
  // rings.stet says how a ring is held. It may drive just the same line for several laps.
  is_ring: Bool = false,
  laps: Laps = 1,
}

pub type Laps = Int where it >= 1

pub fn Course.first_lap(self) -> [Heading] { @steps[..@steps.size / @laps] }

pub spec fn Course.calls_at(self, stop: Int) -> Bool {
  any call in @calls { call.stop == stop }
}

// Where the course is after this many steps.
pub spec fn Course.place_after(self, count: Int) -> (Int, Int) {
  opaque
  taken = @steps[..count.clamp(0, @steps.size)]
  (@start.x + taken.sum(step => step.dx), @start.y + taken.sum(step => step.dy))
}

pub spec fn Course.runs_through(self, points: [Point]) -> Bool {
  points.size == @steps.size + 1
    and every count in 0..points.size { @place_after(count) == (points[count].x, points[count].y) }
}

pub fn Course.points(self) -> List<Point> {
  claim @runs_through(result)

  grid.points_along(@start, @steps)
}

// Returns the grid point on the course that's nearest to this distance along it.
pub fn Course.point_near(self, distance: Int) -> Point {
  var reached = 0, taken = 0
  for step in @steps {
    if reached + step.length / 2 >= distance { break }
    reached += step.length
    taken += 1
  }

  grid.points_along(@start, @steps[..taken])[taken]
}

// All that's asked of a route's course.
pub spec fn Course.follows(self, route: Route, arrangement: Arrangement) -> Bool {
  pins = pins_on(route, arrangement)
  @calls_in_order(route) and @joins(pins) and @spaces_calls(route, pins) and @closes_as(route)
}

spec fn Course.closes_as(self, route: Route) -> Bool {
  @is_ring == route.is_ring() and (@laps == 1 or (@is_ring and repeats(@steps, @laps)))
}

// It calls at the stops that the route serves and no others, in the listed order, and none is
// earlier on the line than the one before it.
pub spec fn Course.calls_in_order(self, route: Route) -> Bool {
  @calls.map(call => call.stop)
      == route.visits.filter(visit => visit.is_served).map(visit => visit.stop)
    and every at in 1..@calls.size { @calls[at - 1].distance <= @calls[at].distance }
}

// The line starts at the first pin, goes to each in turn by the shortest way, and ends at the last.
spec fn Course.joins(self, pins: [Point?]) -> Bool {
  pins.size > 0
    and pins[0] == @start
    and pins[pins.size - 1] is not none
    and @steps.sum(step => step.length) == distance_to(pins, pins.size - 1)
    and every at, pin in pins {
      if pin is some(point) { reaches(@start, @steps, point, distance_to(pins, at)) }
    }
}

// Each call is at its due distance. A stop that's skipped has no call, but keeps its share.
spec fn Course.spaces_calls(self, route: Route, pins: [Point?]) -> Bool {
  every at, visit in route.visits {
    if visit.is_served {
      nth = route.visits[..at].count(earlier => earlier.is_served)
      @calls.get(nth) is some(call) and is_due(pins, at, call.distance)
    }
  }
}

// A pinned stop is exactly at its pin, and any other is evenly spaced between two pins.
spec fn is_due(pins: [Point?], at: Int, distance: Int) -> Bool {
  0 <= at < pins.size
    and if pins[at] is none {
      is_evenly_spaced(pins, at, distance)
    } else {
      distance == distance_to(pins, at)
    }
}

// The pin of each stop on a route's way, whether or not it's served.
spec fn pins_on(route: Route, arrangement: Arrangement) -> [Point?] {
  route.visits.map(visit => arrangement.pins.get(visit.stop) else none)
}

// The latest of these visits to have a pin, up to and including `at`.
spec fn last_pinned(pins: [Point?], at: Int) -> Point? {
  if not (0 <= at < pins.size) { return none }
  pins[at] else last_pinned(pins, at - 1)
}

// How far it is to a pinned visit, by the shortest line from each pin to the next.
spec fn distance_to(pins: [Point?], at: Int) -> Int {
  if not (0 < at < pins.size) { return 0 }
  (some(from), some(to)) =
    (last_pinned(pins, at - 1), pins[at]) else return distance_to(pins, at - 1)
  distance_to(pins, at - 1) + grid.distance_between(from, to)
}

// Whether the visit at `at` has its even share of the way from the pin before it to the pin after.
spec fn is_evenly_spaced(pins: [Point?], at: Int, distance: Int) -> Bool {
  opaque
  every from in 0..min(at, pins.size) {
    every to in max(at, 0)..pins.size {
      if is_street(pins, from, to) {
        distance == share(distance_to(pins, from), distance_to(pins, to), at - from, to - from)
      }
    }
  }
}

spec fn is_street(pins: [Point?], from: Int, to: Int) -> Bool {
  0 <= from < to < pins.size
    and pins[from] is not none
    and pins[to] is not none
    and every between in (from + 1)..to { pins[between] is none }
}

spec fn share(start: Int, end: Int, part: Int, parts: Int) -> Int {
  opaque
  start + (end - start) * part / max(parts, 1)
}

// Whether the course is exactly at this point, this far along it.
spec fn reaches(start: Point, steps: [Heading], point: Point, distance: Int) -> Bool {
  opaque
  any count in 0..=steps.size {
    grid.leads_to(start, steps[..count], point)
      and steps[..count].sum(step => step.length) == distance
  }
}

// Returns a course for each route. Every key stop must be pinned.
pub fn follow_all(network: Network, arrangement: Arrangement) -> List<Course> {
  claim result.size == network.routes.size
  claim every at, route in network.routes { result[at].follows(route, arrangement) }

  chosen = bends.choose(network, arrangement)
  network.routes.map(route => follow(route, arrangement, chosen))
}

fn follow(route: Route, arrangement: Arrangement, chosen: Map<Hop, Bend>) -> Course {
  spec pins = pins_on(route, arrangement)
  claim result.calls_in_order(route)
  claim result.joins(pins)
  claim result.spaces_calls(route, pins)
  claim result.closes_as(route)

  visits = route.visits
  start = arrangement.place_of(visits[0].stop)
  var steps = List<Heading>(), distances: List<Int> = [0], from = start
  for at in 1..visits.size {
    invariant 1 <= distances.size <= at and distances.is_sorted()
    invariant pins[distances.size - 1] == from and last_pinned(pins, at - 1) == from
    invariant every minor in distances.size..at { pins[minor] is none }
    invariant grid.leads_to(start, steps, from)
    invariant steps.sum(step => step.length) == distance_to(pins, at - 1)
    invariant distances[distances.size - 1] == distance_to(pins, at - 1)
    invariant are_due(pins, distances) and reaches_all(start, steps, pins, at)

    to = arrangement.pins[visits[at].stop] else continue
    last_pin = distances.size - 1
    bend = chosen.get((visits[last_pin].stop, visits[last_pin + 1].stop))
      else panic("every street has a bend")
    street = grid.steps_between(from, to, bend)
    ahead = spaced(distances[last_pin], street.sum(step => step.length), at - last_pin)
    proof a_street_is_evenly_spaced(pins, distances, ahead)
    proof a_street_reaches_its_pin(start, steps, street, pins, at, to)
    distances.append(ahead)
    steps.append(street)
    from = to
  }

  if distances.size != visits.size { panic("a route's last stop is pinned") }
  calls = calls_among(visits, distances)
  (skips_stops, is_ring) = (calls.size < visits.size, route.is_ring())
  laps = if is_ring { most_laps(steps) } else { 1 }
  Course { start, steps, calls, visits: distances, skips_stops, is_ring, laps }
}

fn repeats(steps: [Heading], laps: Laps) -> Bool {
  lap = steps.size / laps
  steps.size % laps == 0 and steps[lap..] == steps[..steps.size - lap]
}

fn most_laps(steps: [Heading]) -> Laps {
  claim result == 1 or repeats(steps, result)

  for laps in reverse 2..steps.size {
    if repeats(steps, laps) { return laps }
  }

  1
}

// Divides a street that begins at the distance `start` into equal gaps, and returns where each
// ends.
fn spaced(start: Int, length: Int, gaps: Int) -> List<Int> {
  require length >= 0 and gaps >= 1
  claim result.size == gaps and result[gaps - 1] == start + length

  // Every gap is the same, to within the unit of distance.
  claim 0 <= result[0] - start - length / gaps <= 1
  claim every at in 1..gaps { 0 <= result[at] - result[at - 1] - length / gaps <= 1 }
  claim every at in 0..gaps { result[at] == share(start, start + length, at + 1, gaps) }

  List.filled_by(gaps, at => start + length * (at + 1) / gaps)
}

fn calls_among(visits: [Visit], distances: [Int]) -> List<Call> {
  claim result.map(call => call.stop)
    == visits.filter(visit => visit.is_served).map(visit => visit.stop)
  claim every at, visit in visits {
    if visit.is_served {
      result.get(visits[..at].count(earlier => earlier.is_served))?.distance == distances[at]
    }
  }

  claim if distances.is_sorted() {
    every at in 1..result.size { result[at - 1].distance <= result[at].distance }
  }

  var calls = List<Call>()
  for at, visit in visits {
    invariant if distances.is_sorted() and at < distances.size and calls.last() is some(last) {
      last.distance <= distances[at]
    }

    invariant calls.size == visits[..at].count(earlier => earlier.is_served)
    invariant every done in 0..at {
      if visits[done].is_served {
        done < distances.size
          and calls.get(visits[..done].count(earlier => earlier.is_served))?.distance
            == distances[done]
      }
    }

    if visit.is_served {
      calls.push(Call { stop: visit.stop, distance: distances[at] })
    }
  }

  calls
}
