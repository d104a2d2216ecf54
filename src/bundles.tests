// These judge lanes by where they put each strand on the page, and use nothing of the ordering.
import ./arrangement { Arrangement }
import ./grid { Point }
import ./helpers { Tangle, arranged, is_circular, laps_again, network_of, town }
import ./network { Network }

// One step of a route, and how far its strand is to the right of the street's middle.
data Stride { route: Int, from: Point, to: Point, offset: Int }

fn strides(all: [Course]) -> List<Stride> {
  lanes = assign_lanes(all)
  var found = List<Stride>()
  for route, course in all {
    points = grid.points_along(course.start, course.steps)
    for step, lane in lanes[route] {
      offset = 2 * lane.position - (lane.count - 1)
      found.push(Stride { route, from: points[step], to: points[step + 1], offset })
    }
  }

  found
}

// Whether b's strand is on the right of a's, as a's bus sees it, or none if they don't share a
// step.
fn is_on_right(a: Stride, b: Stride) -> Bool? {
  if (a.from, a.to) == (b.from, b.to) { return b.offset > a.offset }
  if (a.from, a.to) == (b.to, b.from) { return -b.offset > a.offset }
  none
}

// On the `rings`, the first step comes after the last.
fn check_strands(courses: [Course], rings: Set<Int> = Set()) {
  all = strides(courses)
  var following = Map<Int, Int>(), first = 0
  for route, course in courses {
    last = first + course.steps.size - 1
    for at in first..last { following[at] = at + 1 }
    if rings.has(route) { following[last] = first }
    first = last + 1
  }

  preceding = Map.of_pairs(following.map((from, to) => (to, from)))
  for i, a in all {
    for j, b in all {
      if i == j { continue }
      side = is_on_right(a, b) else continue
      is_same_way = a.from == b.from
      expect a.offset != if is_same_way { b.offset } else { -b.offset }

      next_i = following.get(i) else continue
      next_j = (if is_same_way { following.get(j) } else { preceding.get(j) }) else continue

      // The end of the last lap has to get back to the start of the first.
      closes_a_lap = a.route == b.route and is_same_way and (next_i < i or next_j < j)
      if closes_a_lap and laps_again(courses[a.route]) { continue }
      if is_on_right(all[next_i], all[next_j]) is some(next_side) { expect next_side == side }
    }
  }
}

fn check_network(network: Network, pins: Arrangement) {
  var rings = Set<Int>()
  for at, route in network.routes {
    if is_circular(route) { rings.add(at) }
  }

  check_strands(courses.follow_all(network, pins), rings)
}

test "routes have their own strands, and keep their order while they're together" (tangle: Tangle) {
  network = tangle.network()
  check_network(network, tangle.arrangement(network))
}

test "routes keep their own strands and their order in a town's wide bundles" (seed: u64) {
  (network, pins) = town(seed)
  check_network(network, pins)
}

test "rings keep their own strands and their order, wherever their lists begin" (seed: u64) {
  (network, pins) = town(seed, true)
  check_network(network, pins)
}

test "walks that keep doubling back over each other keep their strands and their order" (
  walks: List<List<Heading>>,
) {
  check_strands(walks.first_items(5).map(walk => {
    var steps = List<Heading>(), at = Point { x: 0, y: 0 }
    for step in walk.first_items(40) {
      to = at.moved(step) else continue
      if not (0 <= to.x <= 2 and 0 <= to.y <= 1) { continue }
      steps.push(step)
      at = to
    }

    Course { start: Point { x: 0, y: 0 }, steps, calls: [], skips_stops: walk.size % 2 == 1 }
  }))
}

// The routes' numbers on the link that leads east from (x, 0), from north to south.
fn order_at(x: Int, routes: Str, pins: Str) -> List<Int> {
  network = network_of(routes)
  strides(courses.follow_all(network, arranged(network, pins)))
    .filter(s => s.from.y == 0 and s.to.y == 0 and min(s.from.x, s.to.x) == x)
    .sorted_by(s => if s.from.x < s.to.x { s.offset } else { -s.offset })
    .map(s => s.route + 1)
}

// A trunk from M to N, with branches to the north (A, D), straight on (B, E) and to the south (C,
// F).
const forks = "M0,0 N4,0 A-2,-2 B-2,0 C-2,2 D6,-2 E6,0 F6,2"

test "routes that needn't cross don't, whichever way they run and however they're listed" {
  north = each("AMND", "DNMA")
  middle = each("BMNE", "ENMB")
  south = each("CMNF", "FNMC")
  expect order_at(1, "{north} {middle} {south}", forks) == [1, 2, 3]
  expect order_at(1, "{south} {north} {middle}", forks) == [2, 3, 1]
  expect order_at(1, "{middle} {south} {north}", forks) == [3, 1, 2]
}

test "routes that have to cross do it at a fork, and not along the way" {
  routes = "AMNF CMND BMNE"
  for x in 1..4 {
    expect order_at(x, routes, forks) == order_at(0, routes, forks)
  }
}

test "twin routes move past another pair together" {
  order = order_at(1, each("AMND AMND CMNF CMNF BM NE", "AMND DNMA FNMC CMNF BM NE"), forks)
  expect order[..2].sorted() == [1, 2]
}

test "of two rings that begin together, the smaller one runs inside" {
  pins = "A2,0 M0,0 N4,0 B4,2 C0,2 D6,2 E6,4 F-2,4 G-2,2"
  (small, large) = ("ANBCMA", "ANDEFGMA")
  expect order_at(2, "{small} {large}", pins) == [2, 1]
  expect order_at(2, "{large} {small}", pins) == [1, 2]
}

test "an express takes an outer lane, unless that would add a crossing" {
  trunk = "M0,0 O2,0 N4,0"
  expect order_at(1, "MON MoN MON", trunk)[1] != 2
  expect order_at(1, "AMOND BMoNE CMONF", "{forks} O2,0") == [1, 2, 3]
}
