// Follows each route over the grid, and finds how far along that line each of its stops is.
import ./arrangement { Arrangement, Hop }
import ./bends
import ./grid { Bend, Heading, Point }
import ./network { Network, Route, StopId, Visit }

// A route's halt at a stop that it serves. `distance` is measured along its course.
pub data Call { stop: StopId, distance: Int }

pub data Course { start: Point, steps: List<Heading>, calls: List<Call>, skips_stops: Bool = false }

// Where the course is after this many steps.
pub spec fn Course.place_after(self, count: Int) -> (Int, Int) {
  opaque
  taken = @steps[..count.clamp(0, @steps.size)]
  (@start.x + taken.sum(step => step.dx), @start.y + taken.sum(step => step.dy))
}

pub spec fn Course.runs_through(self, points: [Point]) -> Bool {
  points.size == @steps.size + 1
    and every count in 0..points.size { @place_after(count) == (points[count].x, points[count].y) }
}

pub fn Course.points(self) -> List<Point> {
  claim @runs_through(result)

  grid.points_along(@start, @steps)
}

// Returns the grid point on the course that's nearest to this distance along it.
pub fn Course.point_near(self, distance: Int) -> Point {
  var reached = 0, taken = 0
  for step in @steps {
    if reached + step.length / 2 >= distance { break }
    reached += step.length
    taken += 1
  }

  grid.points_along(@start, @steps[..taken])[taken]
}

// Returns a course for each route. Every key stop must be pinned.
pub fn follow_all(network: Network, arrangement: Arrangement) -> List<Course> {
  chosen = bends.choose(network, arrangement)
  network.routes.map(route => follow(route, arrangement, chosen))
}

fn follow(route: Route, arrangement: Arrangement, chosen: Map<Hop, Bend>) -> Course {
  // The route calls at the stops that it serves and no others, in the listed order.
  claim result.calls.map(call => call.stop)
    == route.visits.filter(visit => visit.is_served).map(visit => visit.stop)

  // No stop is before the one that's listed ahead of it.
  claim every at in 1..result.calls.size {
    result.calls[at - 1].distance <= result.calls[at].distance
  }

  visits = route.visits
  start = arrangement.place_of(visits[0].stop)
  var steps = List<Heading>(), distances: List<Int> = [0], from = start
  for at in 1..visits.size {
    invariant 1 <= distances.size <= at and distances.is_sorted()

    to = arrangement.pins[visits[at].stop] else continue
    last_pin = distances.size - 1
    bend = chosen.get((visits[last_pin].stop, visits[last_pin + 1].stop))
      else panic("every street has a bend")
    street = grid.steps_between(from, to, bend)
    distances.append(spaced(distances[last_pin], street.sum(step => step.length), at - last_pin))
    steps.append(street)
    from = to
  }

  if distances.size != visits.size { panic("a route's last stop is pinned") }
  calls = calls_among(visits, distances)
  Course { start, steps, calls, skips_stops: calls.size < visits.size }
}

// Divides a street that begins at the distance `start` into equal gaps, and returns where each
// ends.
fn spaced(start: Int, length: Int, gaps: Int) -> List<Int> {
  require length >= 0 and gaps >= 1
  claim result.size == gaps and result[gaps - 1] == start + length

  // Every gap is the same, to within the unit of distance.
  claim 0 <= result[0] - start - length / gaps <= 1
  claim every at in 1..gaps { 0 <= result[at] - result[at - 1] - length / gaps <= 1 }

  List.filled_by(gaps, at => start + length * (at + 1) / gaps)
}

fn calls_among(visits: [Visit], distances: [Int]) -> List<Call> {
  var calls = List<Call>()
  for at, visit in visits {
    if visit.is_served {
      calls.push(Call { stop: visit.stop, distance: distances[at] })
    }
  }

  calls
}
